import tasks
import server/scenarios { start }
import ./bank {
  Bank, assignment_to, check_in, confirm, enroll, entry, hire, incident_body, machine, open_bank,
  refusal, register, retiring_with_a_gap, signed_by,
}
import ./main { with_service }

fn retire_with_five_records() -> Bank {
  bank = open_bank()
  _ = check_in(bank.db, [entry(1, 5, "final", [(1, 5)])])
  _ = confirm(bank.basel, 1, [(1, 5)])
  expect refusal(bank.retire()) == "409 records_outstanding"
  expect bank.statement().status() == 404

  _ = confirm(bank.geneva, 1, [(1, 5)])
  expect bank.retire().text_at("stage") == "retired"
  bank
}

test "a server whose records are all archived retires with a complete statement" with scenarios {
  with_service(() => {
    statement = retire_with_five_records().statement()
    expect statement.json_at("is_complete") == "true" and statement.text_at("issued.name") == "ann"
    expect statement.json_at("custody.tally") == `{"known":5,"archived":5,"pending":0,"lost":0}`
    expect statement.text_at("custody.boots.0.receipts.1.archive") == "geneva"
  })
}

test "a retired server stays as it is" with scenarios {
  with_service(() => {
    bank = retire_with_five_records()
    bo = hire("bo", "administrator")
    expect check_in(bank.db, []).status() == 401
    for refused in [
      bank.retire(),
      bank.ann.client.delete("/servers/db/retirement"),
      bank.ann.client.post("/servers/db/write-off", ""),
      bank.ann.client.post("/servers/db/key", signed_by("ann")),
      bank.olga.put("/servers/db/administrator", assignment_to(bo)),
    ] {
      expect refusal(refused) == "409 retired"
    }
  })
}

test "later evidence flags a statement, and doesn't rewrite it" with scenarios {
  with_service(() => {
    bank = retire_with_five_records()
    issued = bank.statement().json_at("custody")
    _ = confirm(register(bank.olga, "lugano"), 1, [(1, 5)])
    expect bank.statement().json_at("has_changed") == "false"

    expect confirm(bank.basel, 1, [(6, 6)]).status() == 204
    expect bank.statement().json_at("has_changed") == "true"
    expect bank.statement().json_at("custody") == issued
  })
}

test "a statement is flagged when one of its two archives is withdrawn" with scenarios {
  with_service(() => {
    bank = retire_with_five_records()
    expect bank.olga.delete("/archives/geneva").status() == 204
    expect bank.statement().json_at("has_changed") == "true"
    expect bank.statement().int_at("custody.tally.archived") == 5
    expect bank.tally() == `{"known":5,"archived":0,"pending":5,"lost":0}`
  })
}

test "a retired server's records are lost once both of their archives are withdrawn"
    with scenarios {
  with_service(() => {
    bank = retire_with_five_records()
    for name in ["basel", "geneva"] { expect bank.olga.delete("/archives/{name}").status() == 204 }
    expect bank.urs.client.get("/servers/db/gaps").json_at("gaps")
      == `[{"boot":1,"kind":"lost","records":[{"first":1,"last":5}]}]`
    expect bank.tally() == `{"known":5,"archived":0,"pending":0,"lost":5}`
  })
}

test "of a boot that turns up after retirement, what no archive has is lost" with scenarios {
  with_service(() => {
    bank = retire_with_five_records()
    expect confirm(bank.basel, 2, [(3, 3)]).status() == 204
    expect bank.tally() == `{"known":8,"archived":5,"pending":1,"lost":2}`
    expect bank.statement().json_at("has_changed") == "true"
  })
}

test "a write-off covers a boot that an archive only reports afterward" with scenarios {
  with_service(() => {
    bank = open_bank()
    _ = check_in(bank.db, [entry(1, 0, "closed", [])])
    expect bank.ann.client.post("/servers/db/write-off", "").status() == 204
    _ = confirm(bank.basel, 2, [(4, 5)])
    expect bank.tally() == `{"known":5,"archived":0,"pending":2,"lost":3}`
    expect bank.retire().text_at("stage") == "retiring"
  })
}

test "a dead machine is written off, and waits with its gaps" with scenarios {
  with_service(() => {
    bank = open_bank()
    _ = check_in(bank.db, [entry(1, 5, "open", [(1, 5)])])
    expect bank.urs.client.post("/servers/db/write-off", "").status() == 403
    expect bank.ann.client.post("/servers/db/write-off", "").status() == 204

    waiting = bank.retire()
    expect waiting.status() == 202 and bank.statement().status() == 404
    expect List.filled_by(3, i => waiting.text_at("gaps.{i}.kind"))
      == ["lost", "open_boot", "no_sign_off"]
    expect bank.urs.client.get("/servers?stage=retiring").text_at("items.0.name") == "db"

    expect bank.ann.client.delete("/servers/db/retirement").status() == 204
    expect bank.urs.client.get("/servers?stage=retiring").int_at("items.size") == 0
  })
}

test "gaps that are mended need no explanation" with scenarios {
  with_service(() => {
    bank = open_bank()
    expect bank.retire().text_at("stage") == "retiring"
    _ = check_in(bank.db, [entry(1, 0, "final", [])])
    expect bank.retire().text_at("stage") == "retired"
  })
}

fn waits_with_no_gaps(reply: scenarios.Reply) -> Bool {
  reply.status() == 202 and reply.body == `{"stage":"retiring","gaps":[]}`
}

test "signing off in a dead machine's name doesn't get round the auditor" with scenarios {
  with_service(() => {
    bank = open_bank()
    _ = check_in(bank.db, [entry(1, 100, "open", [(1, 100)])])
    bank.archive(1, 100)
    _ = bank.ann.client.post("/servers/db/write-off", "")
    waiting = bank.retire()
    expect waiting.status() == 202
    expect waiting.json_at("gaps")
      == `[{"boot":1,"kind":"open_boot","records":[]},{"boot":2,"kind":"no_sign_off","records":[]}]`
    expect bank.ann.explain().status() == 201 and bank.urs.reject(1).status() == 200

    stand_in = machine("db", bank.ann.client.post("/servers/db/key", signed_by("ann")))
    expect check_in(stand_in, [entry(1, 100, "final", [])]).status() == 200
    expect waits_with_no_gaps(bank.retire()) and bank.statement().status() == 404

    explained = bank.ann.explain()
    expect explained.status() == 201 and explained.int_at("number") == 2
    expect bank.urs.approve(2).status() == 200

    statement = bank.statement()
    expect statement.json_at("is_complete") == "true"
    expect statement.json_at("has_changed") == "false"
    expect statement.json_at("custody.tally") == `{"known":100,"archived":100,"pending":0,"lost":0}`
    expect statement.int_at("explanation.number") == 2
    expect statement.json_at("explanation.decision.is_approved") == "true"
    expect statement.text_at("explanation.decision.by.name") == "urs"
  })
}

test "a write-off calls for an approval, whatever happens afterward" with scenarios {
  with_service(() => {
    (bank, bo) = (open_bank(), hire("bo", "administrator"))
    _ = bank.ann.client.post("/servers/db/write-off", "")
    _ = check_in(bank.db, [entry(1, 10, "final", [(1, 10)])])
    expect refusal(bank.retire()) == "409 records_outstanding"

    bank.archive(1, 10)
    expect waits_with_no_gaps(bank.retire())
    expect bank.ann.client.delete("/servers/db/retirement").status() == 204
    start([])
    expect bank.olga.put("/servers/db/administrator", assignment_to(bo)).status() == 200
    expect waits_with_no_gaps(bo.client.post("/servers/db/retirement", ""))
  })
}

test "an explanation calls for an approval, even once its gaps are mended" with scenarios {
  with_service(() => {
    bank = open_bank()
    _ = check_in(bank.db, [entry(1, 10, "final", [])])
    _ = confirm(bank.basel, 1, [(1, 10)])
    waiting = bank.retire()
    expect waiting.status() == 202 and waiting.text_at("gaps.0.kind") == "single_copy"
    expect bank.ann.explain().status() == 201

    _ = confirm(bank.geneva, 1, [(1, 10)])
    expect refusal(bank.urs.approve(1)) == "409 gaps_changed"
    expect waits_with_no_gaps(bank.retire())
  })
}

test "a server that was never written off or explained has nothing to explain" with scenarios {
  with_service(() => {
    bank = open_bank()
    _ = enroll(bank.olga, "db2", bank.ann)
    expect bank.ann.client.post("/servers/db2/write-off", "").status() == 204

    _ = check_in(bank.db, [entry(1, 10, "open", [(1, 10)])])
    bank.archive(1, 10)
    waiting = bank.retire()
    expect waiting.status() == 202 and waiting.int_at("gaps.size") == 2

    _ = check_in(bank.db, [entry(1, 10, "final", [])])
    expect refusal(bank.ann.explain()) == "409 no_gaps"
    retired = bank.retire()
    expect retired.status() == 200 and retired.text_at("stage") == "retired"
    expect bank.statement().json_at("is_complete") == "true"
    expect bank.statement().json_at("explanation") == "null"
    expect bank.statement().json_at("incidents") == "[]"
  })
}

test "an incident calls for an approval, and is decided before the explanation" with scenarios {
  with_service(() => {
    bank = open_bank()
    _ = check_in(bank.db, [entry(1, 10, "final", [])])
    _ = confirm(bank.basel, 1, [(1, 10)])
    expect bank.ann.report_incident().text_at("findings.0.kind") == "single_copy"
    _ = confirm(bank.geneva, 1, [(1, 10)])
    expect waits_with_no_gaps(bank.retire())
    explained = bank.ann.explain()
    expect explained.status() == 201 and explained.int_at("number") == 1
    expect refusal(bank.urs.approve(1)) == "409 incident_undecided"

    expect bank.urs.approve_incident(1).status() == 200 and bank.statement().status() == 404
    expect bank.urs.approve(1).status() == 200
    expect bank.statement().json_at("is_complete") == "true"
    expect bank.statement().json_at("incidents") == "[1]"

    _ = bank.olga.delete("/archives/geneva")
    expect bank.findings() == [] and refusal(bank.ann.report_incident()) == "409 retired"
    expect refusal(bank.urs.reject_incident(1)) == "409 retired"
  })
}

test "a rejected incident calls for an approval too" with scenarios {
  with_service(() => {
    bank = open_bank()
    _ = check_in(bank.db, [entry(1, 10, "final", [])])
    _ = bank.ann.report_incident()
    expect bank.urs.reject_incident(1).status() == 200
    bank.archive(1, 10)
    expect waits_with_no_gaps(bank.retire())
  })
}

test "a closed finding is still a gap, and the statement lists the approved incidents"
    with scenarios {
  with_service(() => {
    bank = open_bank()

    // The first is superseded and the third rejected, and each of the others closes a record.
    for number in 1..=11 {
      _ = check_in(bank.db, [entry(1, number, if number < 11 { "open" } else { "final" }, [])])
      _ = bank.ann.report_incident()
      if number == 3 {
        _ = bank.urs.reject_incident(3)
      } else if number > 1 {
        _ = bank.urs.approve_incident(number)
      }
    }

    expect bank.findings() == [] and bank.retire().status() == 202
    expect bank.ann.explain().json_at("gaps")
      == `[{"boot":1,"kind":"lost","records":[{"first":1,"last":11}]}]`
    expect bank.urs.approve(1).status() == 200
    expect bank.statement().json_at("is_complete") == "false"
    expect bank.statement().json_at("incidents") == "[2,4,5,6,7,8,9,10,11]"
  })
}

test "an incident that races a retirement either stops it or is refused" with scenarios {
  with_service(() => {
    bank = retiring_with_a_gap()
    _ = bank.ann.explain()
    incident = incident_body(bank.ann)
    replies = simulate(only: [], () => tasks.map_index(2, i => {
      if i == 0 {
        bank.urs.approve(1)
      } else {
        bank.ann.client.post("/servers/db/incidents", incident)
      }
    }))

    if replies[0].status() == 200 {
      expect refusal(replies[1]) == "409 retired"
    } else {
      expect refusal(replies[0]) == "409 incident_undecided" and replies[1].status() == 201
    }
  })
}
