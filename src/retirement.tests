import server/scenarios
import ./bank {
  Bank, assignment_to, check_in, confirm, entry, hire, open_bank, register, signed_by,
}
import ./main { with_service }

fn retire_with_five_records() -> Bank {
  bank = open_bank()
  _ = check_in(bank.db, [entry(1, 5, "final", [(1, 5)])])
  _ = confirm(bank.basel, 1, [(1, 5)])
  expect bank.retire().text_at("error") == "records_outstanding"
  expect bank.statement().status() == 404

  _ = confirm(bank.geneva, 1, [(1, 5)])
  expect bank.retire().text_at("stage") == "retired"
  bank
}

test "a server whose records are all archived retires with a complete statement" with scenarios {
  with_service(() => {
    statement = retire_with_five_records().statement()
    expect statement.json_at("is_complete") == "true" and statement.text_at("issued.name") == "ann"
    expect statement.json_at("custody.tally") == `{"known":5,"archived":5,"pending":0,"lost":0}`
    expect statement.text_at("custody.boots.0.receipts.1.archive") == "geneva"
  })
}

test "a retired server stays as it is" with scenarios {
  with_service(() => {
    bank = retire_with_five_records()
    bo = hire("bo", "administrator")
    expect check_in(bank.db, []).status() == 401
    for refused in [
      bank.retire(),
      bank.ann.client.delete("/servers/db/retirement"),
      bank.ann.client.post("/servers/db/write-off", ""),
      bank.ann.client.post("/servers/db/key", signed_by("ann")),
      bank.olga.put("/servers/db/administrator", assignment_to(bo)),
    ] {
      expect refused.text_at("error") == "retired"
    }
  })
}

test "later evidence flags a statement, and doesn't rewrite it" with scenarios {
  with_service(() => {
    bank = retire_with_five_records()
    issued = bank.statement().json_at("custody")
    _ = confirm(register(bank.olga, "lugano"), 1, [(1, 5)])
    expect bank.statement().json_at("has_changed") == "false"

    expect confirm(bank.basel, 1, [(6, 6)]).status() == 204
    expect bank.statement().json_at("has_changed") == "true"
    expect bank.statement().json_at("custody") == issued
  })
}

test "a statement is flagged when one of its two archives is withdrawn" with scenarios {
  with_service(() => {
    bank = retire_with_five_records()
    expect bank.olga.delete("/archives/geneva").status() == 204
    expect bank.statement().json_at("has_changed") == "true"
    expect bank.statement().int_at("custody.tally.archived") == 5
    expect bank.tally() == `{"known":5,"archived":0,"pending":5,"lost":0}`
  })
}

test "a retired server's records are lost once both of their archives are withdrawn"
    with scenarios {
  with_service(() => {
    bank = retire_with_five_records()
    for name in ["basel", "geneva"] { expect bank.olga.delete("/archives/{name}").status() == 204 }
    expect bank.urs.client.get("/servers/db/gaps").json_at("gaps")
      == `[{"boot":1,"kind":"lost","records":[{"first":1,"last":5}]}]`
    expect bank.tally() == `{"known":5,"archived":0,"pending":0,"lost":5}`
  })
}

test "of a boot that turns up after retirement, what no archive has is lost" with scenarios {
  with_service(() => {
    bank = retire_with_five_records()
    expect confirm(bank.basel, 2, [(3, 3)]).status() == 204
    expect bank.tally() == `{"known":8,"archived":5,"pending":1,"lost":2}`
    expect bank.statement().json_at("has_changed") == "true"
  })
}

test "a write-off covers a boot that an archive only reports afterward" with scenarios {
  with_service(() => {
    bank = open_bank()
    _ = check_in(bank.db, [entry(1, 0, "closed", [])])
    expect bank.ann.client.post("/servers/db/write-off", "").status() == 204
    _ = confirm(bank.basel, 2, [(4, 5)])
    expect bank.tally() == `{"known":5,"archived":0,"pending":2,"lost":3}`
    expect bank.retire().text_at("stage") == "retiring"
  })
}

test "a dead machine is written off, and waits with its gaps" with scenarios {
  with_service(() => {
    bank = open_bank()
    _ = check_in(bank.db, [entry(1, 5, "open", [(1, 5)])])
    expect bank.urs.client.post("/servers/db/write-off", "").status() == 403
    expect bank.ann.client.post("/servers/db/write-off", "").status() == 204

    waiting = bank.retire()
    expect waiting.status() == 202 and bank.statement().status() == 404
    expect List.filled_by(3, i => waiting.text_at("gaps.{i}.kind"))
      == ["lost", "open_boot", "no_sign_off"]
    expect bank.urs.client.get("/servers?stage=retiring").text_at("items.0.name") == "db"

    expect bank.ann.client.delete("/servers/db/retirement").status() == 204
    expect bank.urs.client.get("/servers?stage=retiring").int_at("items.size") == 0
  })
}

test "gaps that are mended need no explanation" with scenarios {
  with_service(() => {
    bank = open_bank()
    expect bank.retire().text_at("stage") == "retiring"
    _ = check_in(bank.db, [entry(1, 0, "final", [])])
    expect bank.retire().text_at("stage") == "retired"
  })
}
