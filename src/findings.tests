import server/scenarios
import ./bank { check_in, confirm, entry, gap, hire, open_bank, retiring_with_a_gap, with_a_loss }
import ./main { with_service }

test "the two gaps of a running machine aren't findings" with scenarios {
  with_service(() => {
    bank = open_bank()
    expect bank.findings() == []

    _ = check_in(bank.db, [entry(1, 10, "open", [(1, 10)])])
    expect bank.findings() == []
    expect bank.urs.client.get("/servers/db/gaps").int_at("gaps.size") == 2
  })
}

test "a running server's loss is a finding, which only its readers see" with scenarios {
  with_service(() => {
    bank = with_a_loss()
    for reader in [bank.olga, bank.ann.client, bank.urs.client] {
      expect reader.get("/servers/db/findings").json_at("findings")
        == `[{"boot":1,"kind":"lost","records":[{"first":1,"last":50}]}]`
    }

    expect hire("bo", "administrator").client.get("/servers/db/findings").status() == 404
  })
}

test "an open boot is a finding once anyone knows of a later one" with scenarios {
  with_service(() => {
    bank = open_bank()
    _ = check_in(bank.db, [entry(1, 0, "open", [])])
    _ = confirm(bank.basel, 3, [(1, 1)])
    expect bank.findings() == [gap(1, "open_boot"), gap(2, "missing_boot")]
  })
}

test "a retiring server has findings, and a retired one has none" with scenarios {
  with_service(() => {
    bank = retiring_with_a_gap()
    _ = confirm(bank.basel, 1, [(6, 6)])
    expect bank.findings()
      == [gap(1, "lost", [(4, 5)]), gap(1, "single_copy", [(6, 6)]), gap(1, "undeclared", [(6, 6)])]

    _ = bank.ann.explain()
    expect bank.urs.approve(1).status() == 200 and bank.findings() == []
  })
}
