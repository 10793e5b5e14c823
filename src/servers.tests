import server/scenarios
import ./bank { assignment_to, enrollment, hire, operator, refusal, signed_by }
import ./main { with_service }

test "a server needs a new name and an administrator" with scenarios {
  with_service(() => {
    (olga, ann, urs) = (operator(), hire("ann", "administrator"), hire("urs", "auditor"))
    expect ann.client.post("/servers", enrollment("db", ann)).status() == 403
    expect refusal(olga.post("/servers", enrollment("db", urs))) == "409 not_an_administrator"
    expect olga.post("/servers", enrollment("db", ann)).status() == 201
    expect refusal(olga.post("/servers", enrollment("db", ann))) == "409 taken"
  })
}

test "an administrator has only their own servers, and an auditor sees all" with scenarios {
  with_service(() => {
    (ann, bo) = (hire("ann", "administrator"), hire("bo", "administrator"))
    (olga, urs) = (operator(), hire("urs", "auditor"))
    expect olga.post("/servers", enrollment("db", ann)).status() == 201
    expect ann.client.get("/servers").int_at("items.size") == 1
    expect urs.client.get("/servers").int_at("items.size") == 1
    expect bo.client.get("/servers").int_at("items.size") == 0
    for part in ["", "/custody", "/gaps", "/explanations"] {
      expect ann.client.get("/servers/db{part}").status() == 200
      expect bo.client.get("/servers/db{part}").status() == 404
    }

    expect bo.client.post("/servers/db/key", signed_by("bo")).status() == 404
    expect urs.client.post("/servers/db/key", signed_by("urs")).status() == 403
    expect olga.post("/servers/db/key", signed_by("olga")).status() == 403
    expect ann.client.post("/servers/db/key", signed_by("ann")).status() == 201

    expect ann.client.put("/servers/db/administrator", assignment_to(bo)).status() == 403
    handed_over = olga.put("/servers/db/administrator", assignment_to(bo))
    expect handed_over.text_at("former_administrators.0") == ann.id
    expect ann.client.get("/servers/db").status() == 404
    expect bo.client.get("/servers/db").status() == 200
  })
}
