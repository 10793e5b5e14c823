import ./ranges { Range, Span, ranges_of, records_in, records_where, spans_have }

pub fn between(first: Int, last: Int) -> Ranges { Ranges.of([Range { first, last }]) }

pub fn declared(produced: Int, ending: Ending, held: Ranges) -> Boot {
  var boot = Boot()
  boot.declare(Declaration { produced, ending, held })
  boot
}

pub fn both() -> Set<Text> { Set.of(["basel", "geneva"]) }

test "a record is archived, outstanding, in a single archive or lost" {
  var boot = declared(40, :closed, between(11, 20))
  boot.add_receipt("basel", between(1, 30))
  boot.add_receipt("geneva", between(1, 10))
  expect boot.custody(both()) == Custody {
    archived: between(1, 10),
    outstanding: between(11, 20),
    single_copy: between(21, 30),
    lost: between(31, 40),
  }
}

test "an archive that repeats itself is still one archive" {
  var boot = declared(5, :open, between(1, 5))
  for _ in 0..2 { boot.add_receipt("basel", between(1, 5)) }
  expect boot.custody(both()).archived.is_empty()
}

test "records that only an archive knows of are lost once the server can't have them" {
  var boot = Boot()
  boot.add_receipt("basel", between(4, 5))
  expect boot.custody(both()).outstanding == between(1, 5)

  boot.leave_server()
  expect boot.custody(both()).lost == between(1, 3)
}

test "a check-in that leaves a boot out doesn't count toward the two, or start them again" {
  var boot = Boot()
  boot.add_receipt("basel", between(5, 5))
  for lost in [Ranges(), between(1, 4)] {
    boot.leave_server()
    boot.declare(Declaration { produced: 0, ending: :open, held: Ranges() })
    expect boot.custody(both()).lost == lost
  }
}

test "a server can't take back records, or reopen a boot" {
  var boot = declared(9, :closed, Ranges())
  held = Ranges()
  expect boot.declare(Declaration { produced: 8, ending: :closed, held }) fails :count_went_down
  expect boot.declare(Declaration { produced: 10, ending: :closed, held }) fails :boot_is_closed
  expect boot.declare(Declaration { produced: 9, ending: :open, held }) fails :boot_is_closed
  boot.declare(Declaration { produced: 9, ending: :final, held })
}

type Site = basel | geneva | lugano | withdrawn

test "custody agrees with looking at each record" (held: List<Span>, receipts: List<(Site, Span)>) {
  var boot = declared(24, :closed, ranges_of(held))
  for (site, span) in receipts { boot.add_receipt(site.name, ranges_of([span])) }
  custody = boot.custody(Set.of(["basel", "geneva", "lugano"]))

  expect records_in(custody.archived) == records_where(n => copies_in(receipts, n) >= 2)
  expect records_in(custody.outstanding)
    == records_where(n => copies_in(receipts, n) < 2 and spans_have(held, n))
  expect records_in(custody.single_copy)
    == records_where(n => copies_in(receipts, n) == 1 and not spans_have(held, n))
  expect records_in(custody.lost)
    == records_where(n => n <= 24 and copies_in(receipts, n) == 0 and not spans_have(held, n))
}

fn copies_in(receipts: [(Site, Span)], record: Int) -> Int {
  Site.all.count(site => {
    site != :withdrawn
      and receipts.any(((sender, span)) => sender == site and spans_have([span], record))
  })
}
