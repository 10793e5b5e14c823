import server/scenarios
import ./bank {
  assignment_to, check_in, confirm, entry, explanation_body, hire, log_in, open_bank, refusal,
  retiring_with_a_gap, signed_by,
}
import ./main { with_service }

test "an approved explanation retires the server, and is on its statement" with scenarios {
  with_service(() => {
    bank = retiring_with_a_gap()
    expect bank.ann.explain().int_at("number") == 1
    expect bank.retire().text_at("stage") == "retiring"
    expect bank.urs.approve(1).status() == 200

    statement = bank.statement()
    expect statement.json_at("is_complete") == "false"
    expect statement.json_at("custody.gaps")
      == `[{"boot":1,"kind":"lost","records":[{"first":4,"last":5}]}]`
    expect statement.text_at("explanation.text") == "The disk failed."
    expect statement.text_at("explanation.author.name") == "ann"
    expect statement.text_at("explanation.decision.by.name") == "urs"
    expect refusal(bank.urs.reject(1)) == "409 retired"
  })
}

test "nobody who is or was responsible approves, even as an auditor" with scenarios {
  with_service(() => {
    (bank, bo) = (retiring_with_a_gap(), hire("bo", "administrator"))
    _ = bank.ann.explain()
    for user in [bank.ann, bo, log_in("olga")] { expect user.approve(1).status() == 403 }

    _ = bank.olga.put("/people/{bank.ann.id}/role", `{"role":"auditor"}`)
    expect refusal(bank.ann.approve(1)) == "403 own_server"

    _ = bank.olga.put("/servers/db/administrator", assignment_to(bo))
    expect bo.explain().int_at("number") == 2
    expect refusal(bank.ann.approve(2)) == "403 own_server"
    expect bank.urs.approve(2).status() == 200
  })
}

test "a signature takes the signer's own password" with scenarios {
  with_service(() => {
    bank = retiring_with_a_gap()
    unsigned = `{"text":"Trust me.","gaps_digest":"","password":"a guess"}`
    expect refusal(bank.ann.client.post("/servers/db/explanations", unsigned)) == "403 bad_password"
    _ = bank.ann.explain()
    approval = bank.urs.client.post("/servers/db/explanations/1/approval", signed_by("ann"))
    expect refusal(approval) == "403 bad_password"
  })
}

test "an explanation covers only the gaps that its author saw" with scenarios {
  with_service(() => {
    bank = retiring_with_a_gap()
    stale = explanation_body(bank.ann)
    _ = bank.ann.explain()
    _ = confirm(bank.basel, 1, [(9, 9)])
    expect refusal(bank.urs.approve(1)) == "409 gaps_changed"
    expect refusal(bank.ann.client.post("/servers/db/explanations", stale)) == "409 gaps_changed"

    _ = bank.ann.explain()
    expect refusal(bank.urs.approve(1)) == "409 superseded"
    expect bank.urs.approve(3).status() == 404
    expect bank.urs.approve(2).status() == 200
  })
}

test "records that turn up again have to be resent, and not explained" with scenarios {
  with_service(() => {
    bank = retiring_with_a_gap()
    _ = bank.ann.explain()
    _ = check_in(bank.db, [entry(1, 5, "final", [(4, 5)])])
    expect refusal(bank.urs.approve(1)) == "409 records_outstanding"

    bank.archive(4, 5)
    expect bank.retire().text_at("stage") == "retiring"
    expect bank.ann.explain().json_at("gaps") == "[]"
    expect bank.urs.approve(2).status() == 200
    expect bank.statement().json_at("is_complete") == "true"
  })
}

test "an approval waits for the incident, then for resends, and then needs the same gaps"
    with scenarios {
  with_service(() => {
    bank = retiring_with_a_gap()
    _ = (bank.ann.explain(), bank.ann.report_incident())
    _ = check_in(bank.db, [entry(1, 5, "final", [(4, 5)])])
    expect refusal(bank.urs.approve(1)) == "409 incident_undecided"
    expect bank.urs.reject_incident(1).status() == 200
    expect refusal(bank.urs.approve(1)) == "409 records_outstanding"
    bank.archive(4, 5)
    expect refusal(bank.urs.approve(1)) == "409 gaps_changed"

    expect bank.urs.reject(1).status() == 200
    expect bank.urs.client.get("/servers/db").text_at("stage") == "retiring"
  })
}

test "explanations are listed in pages of 1 to 200" with scenarios {
  with_service(() => {
    (bank, list) = (retiring_with_a_gap(), "/servers/db/explanations")
    for _ in 0..2 { _ = bank.ann.explain() }
    first = bank.urs.client.get("{list}?limit=1")
    expect first.int_at("items.size") == 1 and first.int_at("items.0.number") == 1
    second = bank.urs.client.get("{list}?limit=1&from={first.text_at("next")}")
    expect second.int_at("items.0.number") == 2 and second.json_at("next") == "null"
    expect [200, 0, 201].map(limit => bank.urs.client.get("{list}?limit={limit}").status())
      == [200, 400, 400]
  })
}

test "an explanation of no gaps is decided as any other is" with scenarios {
  with_service(() => {
    (bank, bo) = (open_bank(), hire("bo", "administrator"))
    _ = bank.ann.client.post("/servers/db/write-off", "")
    _ = check_in(bank.db, [entry(1, 0, "final", [])])
    _ = bank.retire()
    expect bank.ann.explain().status() == 201 and bank.urs.reject(1).status() == 200
    expect bank.retire().text_at("stage") == "retiring"

    expect bank.ann.explain().status() == 201
    _ = bank.olga.put("/servers/db/administrator", assignment_to(bo))
    _ = bank.olga.put("/people/{bank.ann.id}/role", `{"role":"auditor"}`)
    expect refusal(bank.ann.approve(2)) == "403 own_server"

    _ = confirm(bank.basel, 1, [(1, 1)])
    expect bank.urs.approve(2).status() == 409 and bank.statement().status() == 404
  })
}

test "a rejection is final, and a canceled retirement can't be approved" with scenarios {
  with_service(() => {
    bank = retiring_with_a_gap()
    _ = bank.ann.explain()
    expect bank.urs.reject(1).text_at("decision.comment") == "Say more."
    expect refusal(hire("vera", "auditor").approve(1)) == "409 already_decided"

    _ = bank.ann.explain()
    _ = bank.ann.client.delete("/servers/db/retirement")
    expect refusal(bank.urs.approve(2)) == "409 retirement_canceled"
    expect refusal(bank.urs.approve(1)) == "409 already_decided"
    expect refusal(bank.ann.explain()) == "409 not_retiring"
    expect bank.urs.client.get("/servers/db/explanations").int_at("items.size") == 2
  })
}

test "an explanation doesn't outlive a canceled retirement" with scenarios {
  with_service(() => {
    (bank, bo) = (open_bank(), hire("bo", "administrator"))
    bank.archive(1, 5)
    _ = (check_in(bank.db, [entry(1, 5, "open", [])]), bank.retire())
    signed = bank.ann.explain()
    expect bank.ann.client.delete("/servers/db/retirement").status() == 204
    for reply in [bank.urs.approve(1), bank.urs.reject(1)] {
      expect refusal(reply) == "409 retirement_canceled"
    }

    _ = bank.olga.put("/servers/db/administrator", assignment_to(bo))
    expect bo.client.post("/servers/db/retirement", "").status() == 202
    expect bank.attention() == "" and refusal(bank.urs.approve(1)) == "409 retirement_canceled"
    expect bank.urs.client.get("/servers/db/explanations").json_at("items") == "[{signed.body}]"
    expect signed.json_at("decision") == "null"

    expect bo.explain().int_at("number") == 2
    expect bo.client.post("/servers/db/retirement", "").status() == 202
    expect bank.attention() == "db: awaiting_decision"
    expect refusal(bank.urs.approve(1)) == "409 superseded" and bank.urs.approve(2).status() == 200
    expect bank.statement().int_at("explanation.number") == 2
    expect refusal(bank.urs.approve(1)) == "409 superseded"
  })
}

test "a cancellation leaves an incident to be decided" with scenarios {
  with_service(() => {
    bank = retiring_with_a_gap()
    _ = (bank.ann.report_incident(), bank.ann.explain())
    expect bank.ann.client.delete("/servers/db/retirement").status() == 204
    expect bank.urs.approve_incident(1).status() == 200
  })
}

test "the last explanation that's allowed can still be approved" with scenarios {
  with_service(() => {
    bank = retiring_with_a_gap()
    for _ in 0..100 { expect bank.ann.explain().status() == 201 }
    expect refusal(bank.ann.explain()) == "409 too_many_explanations"
    expect bank.urs.approve(100).status() == 200
  })
}

test "the longest text is accepted, however its JSON is escaped" with scenarios {
  with_service(() => {
    bank = retiring_with_a_gap()
    escaped = `\u003c`.repeat(20_000)  // This is how Go writes "<".
    body = explanation_body(bank.ann).replace("The disk failed.", escaped)
    expect bank.ann.client.post("/servers/db/explanations", body).text_at("text").size == 20_000

    rejection = "\{\"comment\":\"{escaped}\",\"password\":\"urs's password\"}"
    expect bank.urs.client.post("/servers/db/explanations/1/rejection", rejection).status() == 200
  })
}

expect Prose.of("") is none and Prose.of(" \n\u{a0}") is none
