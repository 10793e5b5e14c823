import server/scenarios
import ./bank { check_in, confirm, entry, machine, open_bank, refusal, register, signed_by }
import ./main { with_service }

test "a server erases what two archives have confirmed, and resends the rest" with scenarios {
  with_service(() => {
    bank = open_bank()
    inventory = [entry(1, 10, "open", [(1, 10)])]
    expect confirm(bank.basel, 1, [(1, 10)]).status() == 204
    expect check_in(bank.db, inventory).json_at("boots.0.erase") == "[]"

    expect confirm(bank.geneva, 1, [(1, 6)]).status() == 204
    orders = check_in(bank.db, inventory)
    expect orders.json_at("boots.0.erase") == `[{"first":1,"last":6}]`
    expect orders.json_at("boots.0.keep") == `[{"first":7,"last":10}]`
    expect orders.json_at("boots.0.resend")
      == `[{"archive":"geneva","records":[{"first":7,"last":10}]}]`
  })
}

test "an archive can't pass for two, by a new key or by another's name" with scenarios {
  with_service(() => {
    bank = open_bank()
    expect confirm(bank.basel, 1, [(1, 5)]).status() == 204
    rekeyed = machine("basel", bank.olga.post("/archives/basel/key", signed_by("olga")))
    expect confirm(bank.basel, 1, [(1, 5)]).status() == 401
    expect confirm(rekeyed, 1, [(1, 5)]).status() == 204

    receipt = `{"server":"db","boot":1,"records":[{"first":1,"last":5}]}`
    expect rekeyed.post("/archives/geneva/receipts", receipt).status() == 403
    expect bank.db.post("/archives/geneva/receipts", receipt).status() == 403
    expect bank.olga.post("/archives/geneva/receipts", receipt).status() == 401
    expect check_in(bank.db, [entry(1, 5, "open", [(1, 5)])]).json_at("boots.0.erase") == "[]"
  })
}

test "a withdrawn archive's receipts stop counting, even for a repeated check-in" with scenarios {
  with_service(() => {
    bank = open_bank()
    (db, inventory) = (bank.db.with_header("idempotency-key", "k"), [entry(1, 5, "open", [(1, 5)])])
    bank.archive(1, 5)
    expect check_in(db, inventory).int_at("boots.0.erase.size") == 1

    expect bank.olga.delete("/archives/geneva").status() == 204
    expect confirm(bank.geneva, 1, [(1, 5)]).status() == 401
    expect check_in(db, inventory).int_at("boots.0.erase.size") == 0

    _ = confirm(register(bank.olga, "lugano"), 1, [(1, 5)])
    expect check_in(db, inventory).int_at("boots.0.erase.size") == 1
  })
}

test "a receipt needs records, and a server that's enrolled" with scenarios {
  with_service(() => {
    bank = open_bank()
    expect refusal(confirm(bank.basel, 1, [])) == "400 no_records"
    expect confirm(bank.basel, 1, [(2, 1)]).status() == 400
    receipt = `{"server":"web","boot":1,"records":[{"first":1,"last":5}]}`
    expect bank.basel.post("/archives/basel/receipts", receipt).status() == 404
  })
}

test "an archive that has too many holes can still fill them" with scenarios {
  with_service(() => {
    bank = open_bank()
    odd_records = List.filled_by(20_001, i => (2 * i + 1, 2 * i + 1))
    expect confirm(bank.basel, 1, odd_records).status() == 204
    expect refusal(confirm(bank.basel, 2, [(1, 1), (3, 3)])) == "409 too_many_holes"
    expect confirm(bank.geneva, 2, [(1, 1), (3, 3)]).status() == 204
    expect confirm(bank.basel, 1, [(2, 2)]).status() == 204
    expect confirm(bank.basel, 2, [(1, 1), (3, 3)]).status() == 204
  })
}

test "custody follows records from pending to archived or lost" with scenarios {
  with_service(() => {
    bank = open_bank()
    _ = check_in(bank.db, [entry(1, 10, "closed", [(1, 10)]), entry(2, 3, "open", [(1, 3)])])
    expect bank.tally() == `{"known":13,"archived":0,"pending":13,"lost":0}`

    bank.archive(1, 8)
    expect bank.tally() == `{"known":13,"archived":8,"pending":5,"lost":0}`

    // A boot that's left out is no longer on the server.
    _ = check_in(bank.db, [entry(2, 3, "open", [(1, 3)])])
    expect bank.tally() == `{"known":13,"archived":8,"pending":3,"lost":2}`

    // It turns up again.
    _ = check_in(bank.db, [entry(1, 10, "closed", [(10, 10)]), entry(2, 3, "open", [(1, 3)])])
    expect bank.tally() == `{"known":13,"archived":8,"pending":4,"lost":1}`

    _ = confirm(bank.basel, 4, [(1, 2)])
    custody = bank.urs.client.get("/servers/db/custody")
    expect custody.json_at("gaps.0") == `{"boot":1,"kind":"lost","records":[{"first":9,"last":9}]}`
    expect custody.json_at("gaps.2") == `{"boot":3,"kind":"missing_boot","records":[]}`
    expect custody.json_at("boots.2.receipts")
      == `[{"archive":"basel","records":[{"first":1,"last":2}]}]`
  })
}

test "a late receipt doesn't put back a boot that a check-in left out" with scenarios {
  with_service(() => {
    bank = open_bank()
    _ = check_in(bank.db, [entry(2, 0, "final", [])])
    _ = confirm(bank.basel, 1, [(4, 5)])
    expect bank.tally() == `{"known":5,"archived":0,"pending":2,"lost":3}`
    expect bank.retire().text_at("stage") == "retiring"
  })
}
