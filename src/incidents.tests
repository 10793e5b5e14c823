import server/scenarios
import ./bank { check_in, entry, hire, incident_by, is_conflict, open_bank, with_a_loss }
import ./main { with_service }

test "a running server's loss is signed for, though records are outstanding" with scenarios {
  with_service(() => {
    bank = with_a_loss()
    signed = bank.ann.report_incident()
    expect signed.status() == 201 and signed.int_at("number") == 1
    expect signed.text_at("text") == "The disk filled up."
      and signed.text_at("author.name") == "ann"
    expect signed.json_at("findings") == json.encode(bank.findings())
    expect signed.json_at("decision") == "null"

    expect bank.ann.report_incident().int_at("number") == 2
    first = bank.urs.client.get("/servers/db/incidents?limit=1")
    expect first.json_at("items") == "[{signed.body}]"
    second = bank.urs.client.get("/servers/db/incidents?from={first.text_at("next")}")
    expect second.int_at("items.0.number") == 2 and second.json_at("next") == "null"
  })
}

test "only the server's administrator signs an incident, with their password" with scenarios {
  with_service(() => {
    (bank, bo) = (with_a_loss(), hire("bo", "administrator"))
    body = incident_by(bank.ann)
    expect bo.client.post("/servers/db/incidents", body.replace("ann's", "bo's")).status() == 404
    expect bo.client.get("/servers/db/incidents").status() == 404
    expect bank.urs.report_incident().status() == 403

    unsigned = bank.ann.client.post("/servers/db/incidents", body.replace("ann's", "bo's"))
    expect unsigned.text_at("error") == "bad_password"
  })
}

test "an incident is for findings that are open, and that its author saw" with scenarios {
  with_service(() => {
    bank = open_bank()
    expect is_conflict(bank.ann.report_incident(), "no_findings")

    _ = check_in(bank.db, [entry(1, 5, "open", [])])
    stale = incident_by(bank.ann)
    _ = check_in(bank.db, [each(entry(1, 6, "open", []), entry(1, 5, "open", [(1, 5)]))])
    expect is_conflict(bank.ann.client.post("/servers/db/incidents", stale), "findings_changed")
  })
}

test "an incident's text is limited as an explanation's is" with scenarios {
  with_service(() => {
    bank = with_a_loss()
    (text, status) =
      each((`\u003c`.repeat(20_000), 201), ("x".repeat(20_001), 400), (Text(" "), 400))
    body = incident_by(bank.ann).replace("The disk filled up.", text)
    expect bank.ann.client.post("/servers/db/incidents", body).status() == status
  })
}

test "incidents have their own numbers, and their own limit" with scenarios {
  with_service(() => {
    bank = open_bank()
    _ = check_in(bank.db, [entry(1, 5, "final", [])])
    expect bank.retire().status() == 202 and bank.ann.explain().int_at("number") == 1
    for number in 1..=100 { expect bank.ann.report_incident().int_at("number") == number }
    expect is_conflict(bank.ann.report_incident(), "too_many_incidents")
    expect bank.ann.explain().int_at("number") == 2
  })
}
