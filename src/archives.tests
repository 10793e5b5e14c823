import server/scenarios
import ./bank { hire, operator, refusal, signed_by }
import ./main { with_service }

test "only the operator manages archives" with scenarios {
  with_service(() => {
    olga = operator()
    expect olga.post("/archives", `{"name":"basel"}`).status() == 201
    for user in [hire("ann", "administrator"), hire("urs", "auditor")] {
      expect user.client.post("/archives", `{"name":"mine"}`).status() == 403
      expect user.client.post("/archives/basel/key", signed_by(user.name)).status() == 403
      expect user.client.delete("/archives/basel").status() == 403
    }

    expect olga.post("/archives/basel/key", signed_by("someone else")).status() == 403
    expect olga.post("/archives/basel/key", signed_by("olga")).text_at("key").starts_with("key_")
  })
}

test "an archive's name has one spelling, and is never used again" with scenarios {
  with_service(() => {
    olga = operator()
    for name in ["", "Basel", "basel ", "a/b", ".."] {
      expect olga.post("/archives", json.object().put("name", name).finish()).status() == 400
    }

    expect olga.post("/archives", `{"name":"basel"}`).status() == 201
    expect olga.delete("/archives/basel").status() == 204
    expect olga.post("/archives", `{"name":"basel"}`).status() == 409
    expect olga.post("/archives/basel/key", signed_by("olga")).status() == 409
    expect olga.get("/archives").json_at("items")
      == `[{"name":"basel","is_withdrawn":true,"has_key":false}]`
  })
}

test "a withdrawn archive makes room for another" with scenarios {
  with_service(() => {
    olga = operator()
    for i in 0..16 {
      expect olga.post("/archives", json.object().put("name", "a{i}").finish()).status() == 201
    }

    expect refusal(olga.post("/archives", `{"name":"basel"}`)) == "409 too_many_archives"
    expect olga.delete("/archives/a0").status() == 204
    expect olga.post("/archives", `{"name":"basel"}`).status() == 201
  })
}
