// Few enough numbers that generated ranges often overlap and touch.
type Small = Int where 1 <= it <= 24

pub data Span { one_end: Small, other_end: Small }

pub fn ranges_of(spans: [Span]) -> Ranges {
  Ranges.of(spans.map(span => {
    Range { first: min(span.one_end, span.other_end), last: max(span.one_end, span.other_end) }
  }))
}

pub fn spans_have(spans: [Span], record: Int) -> Bool {
  spans.any(span => (record - span.one_end) * (record - span.other_end) <= 0)
}

// Lists the records from 1 to 25 that pass the test.
pub fn records_where(passes: fn(Int) -> Bool) -> List<Int> {
  List.filled_by(25, i => i + 1).filter(record => passes(record))
}

pub fn records_in(set: Ranges) -> List<Int> {
  set.list.flat_map(range => List.filled_by(range.size(), i => range.first + i))
}

test "sets agree with plain lists of numbers" (left: List<Span>, right: List<Span>) {
  (a, b) = (ranges_of(left), ranges_of(right))
  (inside, outside) = a.split(b)
  expect records_in(a) == records_where(n => spans_have(left, n))
  expect records_in(a.union(b)) == records_where(n => spans_have(left, n) or spans_have(right, n))
  expect records_in(inside) == records_where(n => spans_have(left, n) and spans_have(right, n))
  expect records_in(outside) == records_where(n => spans_have(left, n) and not spans_have(right, n))
  expect a.size() == records_in(a).size
  expect a.highest() == (records_in(a).last() else 0)
}

test "ranges that touch are joined" {
  set = Ranges.of([Range { first: 4, last: 6 }, Range { first: 1, last: 3 }])
  expect set == Ranges.through(6)
}

test "the highest record number is like any other" {
  top = Ranges.of([Range { first: max_records, last: max_records }])
  expect Ranges.through(max_records).split(top) == (top, Ranges.through(max_records - 1))
}
