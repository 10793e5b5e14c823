import tasks
import server/scenarios { power_loss, start }
import ./bank {
  assignment_to, check_in, confirm, entry, gap, hire, incident_body, log_in, open_bank, refusal,
  signed_by, with_a_loss,
}
import ./main { with_service }

test "a running server's loss is signed for, though records are outstanding" with scenarios {
  with_service(() => {
    bank = with_a_loss()
    signed = bank.ann.report_incident()
    expect signed.status() == 201 and signed.int_at("number") == 1
    expect signed.text_at("text") == "The disk filled up."
      and signed.text_at("author.name") == "ann"
    expect signed.json_at("findings") == json.encode(bank.findings())
    expect signed.json_at("decision") == "null"

    expect bank.ann.report_incident().int_at("number") == 2
    first = bank.urs.client.get("/servers/db/incidents?limit=1")
    expect first.json_at("items") == "[{signed.body}]"
    second = bank.urs.client.get("/servers/db/incidents?from={first.text_at("next")}")
    expect second.int_at("items.0.number") == 2 and second.json_at("next") == "null"
  })
}

test "only the server's administrator signs an incident, with their password" with scenarios {
  with_service(() => {
    (bank, bo) = (with_a_loss(), hire("bo", "administrator"))
    body = incident_body(bank.ann)
    expect bo.client.post("/servers/db/incidents", body.replace("ann's", "bo's")).status() == 404
    expect bo.client.get("/servers/db/incidents").status() == 404
    expect bank.urs.report_incident().status() == 403

    unsigned = bank.ann.client.post("/servers/db/incidents", body.replace("ann's", "bo's"))
    expect refusal(unsigned) == "403 bad_password"
  })
}

test "an incident is for findings that are open, and that its author saw" with scenarios {
  with_service(() => {
    bank = open_bank()
    expect refusal(bank.ann.report_incident()) == "409 no_findings"

    _ = check_in(bank.db, [entry(1, 5, "open", [])])
    stale = incident_body(bank.ann)
    _ = check_in(bank.db, [each(entry(1, 6, "open", []), entry(1, 5, "open", [(1, 5)]))])
    expect refusal(bank.ann.client.post("/servers/db/incidents", stale)) == "409 findings_changed"
  })
}

test "an incident's text is limited as an explanation's is" with scenarios {
  with_service(() => {
    bank = with_a_loss()
    (text, status) =
      each((`\u003c`.repeat(20_000), 201), ("x".repeat(20_001), 400), (Text(" "), 400))
    body = incident_body(bank.ann).replace("The disk filled up.", text)
    expect bank.ann.client.post("/servers/db/incidents", body).status() == status
  })
}

test "incidents have their own numbers, and their own limit" with scenarios {
  with_service(() => {
    bank = open_bank()
    _ = check_in(bank.db, [entry(1, 5, "final", [])])
    expect bank.retire().status() == 202 and bank.ann.explain().int_at("number") == 1
    for number in 1..=100 { expect bank.ann.report_incident().int_at("number") == number }
    expect refusal(bank.ann.report_incident()) == "409 too_many_incidents"
    expect bank.urs.approve_incident(100).status() == 200
    expect bank.ann.explain().int_at("number") == 2
  })
}

test "an approval closes the loss, and changes nothing else" with scenarios {
  with_service(() => {
    bank = with_a_loss()
    (auditor, running) = (bank.urs.client, [entry(1, 60, "open", [(51, 60)])])
    (custody, orders) = (auditor.get("/servers/db/custody").body, check_in(bank.db, running).body)
    _ = bank.ann.report_incident()
    expect bank.findings() == [gap(1, "lost", [(1, 50)])]
    approval = bank.urs.approve_incident(1)
    expect approval.status() == 200 and approval.text_at("decision.by.name") == "urs"

    power_loss()
    start([])
    expect bank.findings() == []
    expect auditor.get("/servers/db").text_at("stage") == "in_service"
    expect auditor.get("/servers/db").json_at("has_key") == "true"
    expect auditor.get("/servers/db/custody").body == custody
    expect bank.tally() == `{"known":60,"archived":0,"pending":10,"lost":50}`
    expect check_in(bank.db, running).body == orders
    expect bank.last_in_history(2) == ["ann reported_incident db 1", "urs approved_incident db 1"]
    expect refusal(bank.ann.report_incident()) == "409 no_findings"
  })
}

test "further records, or the same ones under another kind, are open" with scenarios {
  with_service(() => {
    bank = with_a_loss()
    stale = incident_body(bank.ann)
    _ = bank.ann.report_incident()
    _ = check_in(bank.db, [entry(1, 70, "open", [(61, 70)])])
    expect refusal(bank.ann.client.post("/servers/db/incidents", stale)) == "409 findings_changed"

    approval = bank.urs.approve_incident(1)
    expect approval.status() == 200
    expect approval.json_at("findings") == json.encode([gap(1, "lost", [(1, 50)])])
    expect bank.findings() == [gap(1, "lost", [(51, 60)])]

    _ = confirm(bank.basel, 1, [(1, 10)])
    expect bank.findings() == [gap(1, "lost", [(51, 60)]), gap(1, "single_copy", [(1, 10)])]

    // They were closed as lost for good.
    _ = bank.olga.delete("/archives/basel")
    expect bank.findings() == [gap(1, "lost", [(51, 60)])]
  })
}

test "a finding with no records is closed for just its boot and kind" with scenarios {
  with_service(() => {
    bank = open_bank()
    _ = check_in(bank.db, [entry(1, 5, "open", [])])
    bank.archive(1, 5)
    _ = check_in(bank.db, [entry(3, 0, "open", [])])
    expect bank.findings() == [gap(1, "open_boot"), gap(2, "missing_boot")]

    _ = bank.ann.report_incident()
    expect bank.urs.approve_incident(1).status() == 200 and bank.findings() == []
    _ = confirm(bank.basel, 2, [(1, 4)])
    expect bank.findings() == [gap(2, "single_copy", [(1, 4)]), gap(2, "open_boot")]
  })
}

test "only the latest incident is decided, once, by an auditor who never ran the server"
    with scenarios {
  with_service(() => {
    (bank, bo) = (with_a_loss(), hire("bo", "administrator"))
    for _ in 0..2 { _ = bank.ann.report_incident() }
    expect refusal(bank.urs.approve_incident(1)) == "409 superseded"
    expect bank.urs.approve_incident(3).status() == 404
    for user in [bank.ann, bo, log_in("olga")] { expect user.approve_incident(2).status() == 403 }
    unsigned = bank.urs.client.post("/servers/db/incidents/2/approval", signed_by("ann"))
    expect refusal(unsigned) == "403 bad_password"

    _ = bank.olga.put("/servers/db/administrator", assignment_to(bo))
    _ = bank.olga.put("/people/{bank.ann.id}/role", `{"role":"auditor"}`)
    for refused in [bank.ann.approve_incident(2), bank.ann.reject_incident(2)] {
      expect refusal(refused) == "403 own_server"
    }

    expect bank.urs.reject_incident(2).text_at("decision.comment") == "Say more."
    expect bank.last_in_history(1) == ["urs rejected_incident db 2"]
    expect refusal(bank.urs.approve_incident(2)) == "409 already_decided"
    expect bank.findings() == [gap(1, "lost", [(1, 50)])]
  })
}

test "an approval stands when its auditor takes the server over" with scenarios {
  with_service(() => {
    bank = with_a_loss()
    _ = bank.ann.report_incident()
    _ = bank.urs.approve_incident(1)
    _ = bank.olga.put("/people/{bank.urs.id}/role", `{"role":"administrator"}`)
    expect bank.olga.put("/servers/db/administrator", assignment_to(bank.urs)).status() == 200
    expect bank.findings() == []
  })
}

test "of an approval, a rejection and a check-in at once, no loss is closed unsigned"
    with scenarios {
  with_service(() => {
    (bank, vera) = (with_a_loss(), hire("vera", "auditor"))
    _ = bank.ann.report_incident()
    statuses = simulate(only: [], () => tasks.map_index(3, i => match i {
      0 => bank.urs.approve_incident(1).status()
      1 => vera.reject_incident(1).status()
      else => check_in(bank.db, [entry(1, 60, "open", [])]).status()
    }))

    expect statuses[..2].sorted() == [200, 409] and statuses[2] == 200
    expect bank.findings() == [gap(1, "lost", [(if statuses[0] == 200 { 51 } else { 1 }, 60)])]
  })
}
