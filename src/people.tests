import server/scenarios { anonymous }
import ./bank { hire, operator }
import ./main { with_service }

test "an invitation works once" with scenarios {
  with_service(() => {
    code = operator().post("/people", `{"name":"ann","role":"auditor"}`).text_at("code")
    acceptance = json.object().put("code", code).put("password", "ann's password").finish()
    expect anonymous().post("/join", acceptance).status() == 204
    expect anonymous().post("/join", acceptance).status() == 403
    expect operator().post("/people", `{"name":"Ann","role":"auditor"}`).status() == 409
  })
}

test "only the operator invites people" with scenarios {
  with_service(() => {
    invitation = `{"name":"puppet","role":"auditor"}`
    expect hire("ann", "administrator").client.post("/people", invitation).status() == 403
    expect hire("urs", "auditor").client.post("/people", invitation).status() == 403
    expect anonymous().post("/people", invitation).status() == 401
  })
}

test "a new password replaces the old one" with scenarios {
  with_service(() => {
    change = `{"password":"ann's password","new_password":"another password"}`
    expect hire("ann", "auditor").client.post("/password", change).status() == 200
    expect anonymous().post("/login", `{"name":"ann","password":"ann's password"}`).status() == 401
    expect anonymous().post("/login", `{"name":"ann","password":"another password"}`).status()
      == 200
  })
}
