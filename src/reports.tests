import ./boots { between, both, declared }

fn archived(produced: Int, ending: Ending) -> Boot {
  var boot = declared(produced, ending, Ranges())
  for archive in both() { boot.add_receipt(archive, Ranges.through(produced)) }
  boot
}

test "closed boots that are in two archives are complete" {
  report = report_on([archived(7, :closed), archived(0, :closed), archived(5, :final)], both())
  expect report.is_complete()
  expect report.tally == Tally { known: 12, archived: 12 }
  expect report.boots[2].receipts.map(receipt => receipt.archive) == ["basel", "geneva"]
}

test "a server that never checked in isn't complete" {
  expect report_on([], both()).gaps == [Gap { boot: 1, kind: :no_sign_off }]
}

test "boots that are missing, open or after the final one are gaps" {
  report = report_on([archived(3, :open), none, archived(3, :final), archived(1, :closed)], both())
  expect report.gaps == [
    Gap { boot: 1, kind: :open_boot },
    Gap { boot: 2, kind: :missing_boot },
    Gap { boot: 5, kind: :no_sign_off },
  ]
}

test "a server that understates its count leaves a gap, even if the archives have everything" {
  var boot = archived(5, :final)
  for archive in both() { boot.add_receipt(archive, between(6, 8)) }
  report = report_on([boot], both())
  expect report.tally == Tally { known: 8, archived: 8 }
  expect report.gaps == [Gap { boot: 1, kind: :undeclared, records: between(6, 8).list }]
}

test "what the server can resend is outstanding, and the rest of what's missing is a gap" {
  var boot = declared(10, :final, between(1, 2))
  boot.add_receipt("basel", between(1, 5))
  report = report_on([boot], both())
  expect report.tally == Tally { known: 10, pending: 5, lost: 5 }
  expect report.outstanding == [Outstanding { boot: 1, records: between(1, 2).list }]
  expect report.gaps == [
    Gap { boot: 1, kind: :lost, records: between(6, 10).list },
    Gap { boot: 1, kind: :single_copy, records: between(3, 5).list },
  ]
}
