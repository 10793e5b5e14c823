import server/scenarios { anonymous, wait }
import ./bank { code_from, hire, join, operator, send_invitation }
import ./main { with_service }

test "an invitation works once" with scenarios {
  with_service(() => {
    code = code_from(operator(), "ann")
    expect join("ann", code).status() == 204
    expect join("ann", code).status() == 403
    expect send_invitation(operator(), "Ann").status() == 409
  })
}

test "an invitation lasts a week" with scenarios {
  with_service(() => {
    (hours, status) = each((167, 204), (169, 403))
    code = code_from(operator(), "ann")
    wait(1h * hours)
    expect join("ann", code).status() == status
  })
}

test "only the operator invites people" with scenarios {
  with_service(() => {
    expect send_invitation(hire("ann", "administrator").client, "puppet").status() == 403
    expect send_invitation(hire("urs", "auditor").client, "puppet").status() == 403
    expect send_invitation(anonymous(), "puppet").status() == 401
  })
}

test "a new password replaces the old one" with scenarios {
  with_service(() => {
    change = `{"password":"ann's password","new_password":"another password"}`
    expect hire("ann", "auditor").client.post("/password", change).status() == 200
    expect anonymous().post("/login", `{"name":"ann","password":"ann's password"}`).status() == 401
    expect anonymous().post("/login", `{"name":"ann","password":"another password"}`).status()
      == 200
  })
}

test "someone who hasn't joined can be invited again" with scenarios {
  with_service(() => {
    first = send_invitation(operator(), "ann")
    second = send_invitation(operator(), "ann")
    expect second.status() == 201
    expect second.text_at("id") == first.text_at("id")
    expect join("ann", first.text_at("code")).status() == 403
  })
}

test "a code that the operator kept can't replace the password that someone signs with"
    with scenarios {
  with_service(() => {
    kept = code_from(operator(), "urs")
    _ = hire("urs", "auditor")
    expect join("olga", kept).status() == 403
  })
}

test "a role applies at once, and so does leaving" with scenarios {
  with_service(() => {
    (olga, ann) = (operator(), hire("ann", "administrator"))
    expect ann.client.get("/people").status() == 403
    expect ann.client.put("/people/{ann.id}/role", `{"role":"auditor"}`).status() == 403
    expect olga.put("/people/{ann.id}/role", `{"role":"auditor"}`).status() == 200
    expect ann.client.get("/people").text_at("items.1.role") == "auditor"

    expect olga.delete("/people/{ann.id}").status() == 204
    expect ann.client.get("/people").status() == 401
    expect olga.put("/people/{ann.id}/role", `{"role":"auditor"}`).status() == 409
  })
}

test "auditors can page through what the operator did" with scenarios {
  with_service(() => {
    (ann, urs) = (hire("ann", "administrator"), hire("urs", "auditor"))
    expect ann.client.get("/history").status() == 403
    first = urs.client.get("/history?limit=2")
    expect first.text_at("items.1.by.name") == "olga" and first.text_at("items.1.subject") == "ann"

    second = urs.client.get("/history?from={first.text_at("next")}")
    expect second.text_at("items.0.detail") == "auditor" and second.json_at("next") == "null"
  })
}

test "removing someone ends their invitation" with scenarios {
  with_service(() => {
    invited = send_invitation(operator(), "ann")
    expect operator().delete("/people/{invited.text_at("id")}").status() == 204
    expect join("ann", invited.text_at("code")).status() == 403
    expect send_invitation(operator(), "ann").status() == 409
  })
}
