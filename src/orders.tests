import ./boots { Declaration, between, both, declared }

test "only what two archives have confirmed is erased" {
  var boot = declared(30, :open, between(1, 30))
  boot.add_receipt("basel", between(1, 20))
  boot.add_receipt("geneva", between(11, 30))
  orders = orders_for(boot, both())
  expect orders.erase == between(11, 20)
  expect orders.keep == between(1, 10).union(between(21, 30))
  expect orders_for(boot, Set.of(["basel"])).erase.is_empty()
}

test "a record is resent from its second check-in, to each archive that lacks it" {
  var boot = declared(10, :open, between(1, 10))
  boot.add_receipt("basel", between(1, 6))
  expect orders_for(boot, both()).resend.is_empty()

  boot.declare(Declaration { produced: 15, ending: :open, held: between(1, 15) })
  expect orders_for(boot, both()).resend == [
    Resend { archive: "basel", records: between(7, 10) },
    Resend { archive: "geneva", records: between(1, 10) },
  ]
}

test "nothing is resent that's archived, or that the server no longer has" {
  var boot = declared(10, :open, between(1, 10))
  for archive in ["basel", "geneva"] { boot.add_receipt(archive, between(6, 10)) }
  boot.declare(Declaration { produced: 10, ending: :open, held: between(6, 10) })
  expect orders_for(boot, Set.of(["basel", "geneva", "lugano"])).resend.is_empty()
}

test "a withdrawn archive gets no resends, and what only it made safe is resent to the others" {
  var boot = declared(10, :open, between(1, 10))
  for archive in both() { boot.add_receipt(archive, between(1, 10)) }
  boot.declare(Declaration { produced: 10, ending: :open, held: between(1, 10) })
  expect orders_for(boot, Set.of(["basel", "lugano"])).resend
    == [Resend { archive: "lugano", records: between(1, 10) }]
  expect orders_for(boot, Set()) == Orders { erase: Ranges(), keep: between(1, 10), resend: [] }
}
