import server/scenarios
import ./bank { check_in, confirm, enroll, entry, open_bank, refusal, signed_by }
import ./main { with_service }

test "with no receipts, a server keeps everything and is then told to resend it" with scenarios {
  with_service(() => {
    bank = open_bank()
    inventory = [entry(1, 9, "open", [(5, 9), (1, 6)])]
    all = `[{"first":1,"last":9}]`
    first = check_in(bank.db, inventory)
    expect first.json_at("boots.0.erase") == "[]" and first.json_at("boots.0.resend") == "[]"
    expect first.json_at("boots.0.keep") == all

    second = check_in(bank.db, inventory)
    expect second.text_at("boots.0.resend.1.archive") == "geneva"
    expect second.json_at("boots.0.resend.1.records") == all
    expect bank.urs.client.get("/servers/db").text_at("last_check_in").starts_with("2027-")
  })
}

test "a check-in that makes no sense is refused" with scenarios {
  with_service(() => {
    bank = open_bank()
    for bad in [
      [entry(0, 1, "open", [])],
      [entry(20_001, 1, "open", [])],
      [entry(1, -1, "open", [])],
      [entry(1, 100_000_000_001, "open", [])],
      [entry(1, 5, "open", [(0, 2)])],
      [entry(1, 5, "open", [(3, 2)])],
      [entry(1, 5, "open", [(1, 6)])],
      [entry(1, 5, "crashed", [])],
    ] {
      expect check_in(bank.db, bad).status() == 400
    }

    twice = [entry(1, 5, "open", []), entry(1, 6, "open", [])]
    expect refusal(check_in(bank.db, twice)) == "400 repeated_boot"
  })
}

test "a check-in that contradicts an earlier one saves nothing" with scenarios {
  with_service(() => {
    bank = open_bank()
    expect check_in(bank.db, [entry(1, 9, "closed", [])]).status() == 200
    lower = check_in(bank.db, [entry(2, 7, "open", []), entry(1, 8, "closed", [])])
    expect refusal(lower) == "409 count_went_down"
    expect lower.text_at("message") == "Boot 1 was last reported as closed, with 9 records."
    expect refusal(check_in(bank.db, [entry(1, 9, "open", [])])) == "409 boot_is_closed"
    expect check_in(bank.db, [entry(2, 3, "open", [])]).status() == 200
  })
}

test "only a server's current key checks in for it" with scenarios {
  with_service(() => {
    bank = open_bank()
    (path, body) = ("/servers/db/check-ins", `{"boots":[]}`)
    expect enroll(bank.olga, "web", bank.ann).post(path, body).status() == 403
    expect bank.basel.post(path, body).status() == 403
    expect bank.ann.client.post(path, body).status() == 401
    expect bank.db.get("/servers/db").status() == 401

    expect bank.db.post(path, body).status() == 200
    expect bank.ann.client.post("/servers/db/key", signed_by("ann")).status() == 201
    expect bank.db.post(path, body).status() == 401
  })
}

test "machines' keys outlast a new password for the people who asked for them" with scenarios {
  with_service(() => {
    bank = open_bank()
    for (client, old_password) in [
      (bank.ann.client, "ann's password"),
      (bank.olga, "olga's password"),
    ] {
      change = json.object().put("password", old_password).put("new_password", "another password")
      expect client.post("/password", change.finish()).status() == 200
    }

    expect check_in(bank.db, []).status() == 200
    expect confirm(bank.basel, 1, [(1, 1)]).status() == 204
  })
}

test "a server that was written off, or had signed off, can come back" with scenarios {
  with_service(() => {
    bank = open_bank()
    _ = check_in(bank.db, [entry(1, 5, "final", [(1, 5)])])
    expect bank.ann.client.post("/servers/db/write-off", "").status() == 204
    expect bank.tally() == `{"known":5,"archived":0,"pending":0,"lost":5}`

    expect check_in(bank.db, [entry(1, 5, "closed", [(1, 5)])]).status() == 200
    expect bank.tally() == `{"known":5,"archived":0,"pending":5,"lost":0}`
    expect bank.urs.client.get("/servers/db/gaps").json_at("gaps")
      == `[{"boot":2,"kind":"no_sign_off","records":[]}]`
  })
}
