import json
import server/scenarios { start }
import ./bank {
  Bank, check_in, confirm, entry, gap, hire, open_bank, ranges, retiring_with_a_gap, with_a_loss,
}
import ./main { with_service }

test "the two gaps of a running machine aren't findings" with scenarios {
  with_service(() => {
    bank = open_bank()
    expect bank.findings() == []

    _ = check_in(bank.db, [entry(1, 10, "open", [(1, 10)])])
    expect bank.findings() == []
    expect bank.urs.client.get("/servers/db/gaps").int_at("gaps.size") == 2
  })
}

test "a running server's loss is a finding, which only its readers see" with scenarios {
  with_service(() => {
    bank = with_a_loss()
    for reader in [bank.olga, bank.ann.client, bank.urs.client] {
      expect reader.get("/servers/db/findings").json_at("findings")
        == `[{"boot":1,"kind":"lost","records":[{"first":1,"last":50}]}]`
    }

    expect hire("bo", "administrator").client.get("/servers/db/findings").status() == 404
  })
}

test "an open boot is a finding once anyone knows of a later one" with scenarios {
  with_service(() => {
    bank = open_bank()
    _ = check_in(bank.db, [entry(1, 0, "open", [])])
    _ = confirm(bank.basel, 3, [(1, 1)])
    expect bank.findings() == [gap(1, "open_boot"), gap(2, "missing_boot")]
  })
}

test "a retiring server has findings, and a retired one has none" with scenarios {
  with_service(() => {
    bank = retiring_with_a_gap()
    _ = confirm(bank.basel, 1, [(6, 6)])
    expect bank.findings()
      == [gap(1, "lost", [(4, 5)]), gap(1, "single_copy", [(6, 6)]), gap(1, "undeclared", [(6, 6)])]

    _ = bank.ann.explain()
    expect bank.urs.approve(1).status() == 200 and bank.findings() == []
  })
}

fn Bank.outstanding(self) -> Text {
  @urs.client.get("/servers/db/custody").json_at("outstanding")
}

fn of_boot_1(first: Int, last: Int) -> Text {
  "[{json.object().put("boot", 1).put("records", ranges([(first, last)])).finish()}]"
}

test "records that two check-ins have failed to count are a finding, until one holds them"
    with scenarios {
  with_service(() => {
    (bank, stuck) = (open_bank(), [entry(1, 10, "open", [])])
    bank.archive(1, 10)
    _ = (check_in(bank.db, stuck), confirm(bank.basel, 1, [(100, 100)]), check_in(bank.db, stuck))
    for _ in 0..2 {
      expect bank.tally() == `{"known":100,"archived":10,"pending":90,"lost":0}`
      expect bank.outstanding() == of_boot_1(11, 100) and bank.attention() == ""
      expect check_in(bank.db, [entry(1, 9, "open", [])]).status() == 409
    }

    start([])
    _ = check_in(bank.db, stuck)
    findings = [gap(1, "lost", [(11, 99)]), gap(1, "single_copy", [(100, 100)])]
    expect bank.tally() == `{"known":100,"archived":10,"pending":1,"lost":89}`
    expect bank.outstanding() == "[]" and bank.findings() == findings
    expect bank.attention() == "db: open_findings"
    expect bank.retire().status() == 202

    _ = confirm(bank.basel, 1, [(120, 120)])
    expect bank.outstanding() == of_boot_1(101, 120) and bank.findings() == findings

    expect check_in(bank.db, [entry(1, 120, "open", [(11, 120)])]).json_at("boots")
      == `[{"boot":1,"erase":[],"keep":[{"first":11,"last":120}],"resend":[]}]`
    expect bank.tally() == `{"known":120,"archived":10,"pending":110,"lost":0}`
    expect bank.findings().is_empty() and bank.attention() == ""
  })
}

test "an archive that stays ahead of a busy server makes no finding" with scenarios {
  with_service(() => {
    bank = open_bank()
    for n in [10, 20, 30] {
      _ = confirm(bank.basel, 1, [(1, n + 5)])
      _ = check_in(bank.db, [entry(1, n, "open", [(1, n)])])
      expect bank.outstanding() == of_boot_1(1, n + 5) and bank.findings().is_empty()
    }
  })
}
