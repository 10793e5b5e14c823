// Sets of record numbers. They're kept as ranges, so a set costs as much as it has holes, however
// many records it has.
import json { Json }
import server/store

// The most records in one boot. A server's totals then stay exact in any JSON reader.
pub const max_records = 100_000_000_000

pub type RecordNumber = Int where 1 <= it <= max_records
pub type RecordCount = Int where 0 <= it <= max_records

// It includes both ends.
pub data Range { first: RecordNumber, last: RecordNumber }
  where first <= last, "`first` can't be after `last`"

pub Range is Json

pub fn Range.size(self) -> Int { @last - @first + 1 }

pub spec fn covers(ranges: [Range], record: Int) -> Bool {
  any range in ranges { range.first <= record <= range.last }
}

pub spec fn width(ranges: [Range]) -> Int { ranges.sum(range => range.last - range.first + 1) }

pub type Ranges { pub readonly list: List<Range> = [] }
  // The ranges are in order, and neither overlap nor touch.
  claim every i in 1..@list.size { @list[i - 1].last + 1 < @list[i].first }

pub Ranges is store.Row

pub spec fn Ranges.has(self, record: Int) -> Bool { covers(@list, record) }

pub spec fn Ranges.count(self) -> Int { width(@list) }

pub fn Ranges.new() -> Ranges { Ranges {} }

// The ranges may come in any order, and may overlap.
pub fn Ranges.of(ranges: [Range]) -> Ranges {
  claim every record: Int { result.has(record) == covers(ranges, record) }

  var sorted = copy ranges, set = Ranges {}
  sorted.sort_by_int(range => range.first)
  for done, range in sorted {
    invariant every record: Int { set.has(record) == covers(sorted[..done], record) }

    set.append(range)
  }

  set
}

// The records from 1 through `count`.
pub fn Ranges.through(count: RecordCount) -> Ranges {
  claim every record: Int { result.has(record) == (1 <= record <= count) }
  claim result.count() == count

  Ranges { list: if count == 0 { [] } else { [Range { first: 1, last: count }] } }
}

pub fn Ranges.is_empty(self) -> Bool {
  claim result or @has(@list[0].first)
  claim every record: Int { not (result and @has(record)) }

  @list.is_empty()
}

// The number of records.
pub fn Ranges.size(self) -> Int {
  claim result == @count()

  @list.sum(range => range.size())
}

// The highest record, or 0 if there's none.
pub fn Ranges.highest(self) -> RecordCount {
  claim every record: Int {
    if @has(record) { record <= result }
  }

  claim result == 0 or @has(result)

  @list.last()?.last else 0
}

pub fn Ranges.union(take self, other: Ranges) -> Ranges {
  claim every record: Int {
    result.has(record) == ((old self).has(record) or other.has(record))
  }

  Ranges.of(@list + other.list)
}

// Returns the records that `by` has too, and those that it doesn't.
pub fn Ranges.split(self, by: Ranges) -> (Ranges, Ranges) {
  claim every record: Int { result.0.has(record) == (@has(record) and by.has(record)) }
  claim every record: Int {
    result.1.has(record) == (@has(record) and not by.has(record))
  }

  claim result.0.count() + result.1.count() == @count()

  var inside = Ranges {}, outside = Ranges {}
  for done, range in @list {
    invariant every record: Int {
      inside.has(record) == (covers(@list[..done], record) and by.has(record))
    }

    invariant every record: Int {
      outside.has(record) == (covers(@list[..done], record) and not by.has(record))
    }

    deal(range, by, edit inside, edit outside)
  }

  (inside, outside)
}

// Adds each of the range's records to `inside` if `by` has it, and otherwise to `outside`.
fn deal(range: Range, by: Ranges, edit inside: Ranges, edit outside: Ranges) {
  proved require inside.highest() < range.first and outside.highest() < range.first
  claim every record: Int {
    inside.has(record)
      == ((old inside).has(record) or (range.first <= record <= range.last and by.has(record)))
  }

  claim every record: Int {
    outside.has(record)
      == ((old outside).has(record) or (range.first <= record <= range.last and not by.has(record)))
  }

  claim inside.count() + outside.count()
    == (old inside).count() + (old outside).count() + range.size()
  claim inside.highest() <= range.last and outside.highest() <= range.last

  var first: Int = range.first
  while first <= range.last {
    (is_inside, run_end) = by.run_from(first)
    piece = Range { first, last: min(run_end, range.last) }
    if is_inside { inside.append(piece) } else { outside.append(piece) }
    first = piece.last + 1
  }
}

// Returns whether the set has `first`, and the last record up to which that stays the same.
fn Ranges.run_from(self, first: RecordNumber) -> (Bool, RecordNumber) {
  claim first <= result.1
  claim every record: Int {
    if first <= record <= result.1 { @has(record) == result.0 }
  }

  next =
    @list.get(@list.partition_point(range => range.last < first)) else return (false, max_records)
  if next.first <= first { (true, next.last) } else { (false, next.first - 1) }
}

// Adds a range that starts no earlier than the last one does.
fn Ranges.append(edit self, range: Range) {
  proved require if @list.last() is some(top) { top.first <= range.first }
  claim every record: Int {
    @has(record) == ((old self).has(record) or range.first <= record <= range.last)
  }

  claim @list.last() is some(top) and top.first <= range.first
  claim @highest() == max((old self).highest(), range.last)
  claim if (old self).highest() < range.first { @count() == (old self).count() + range.size() }

  if @list.last() is some(top) and range.first <= top.last + 1 {
    @list[@list.size - 1] = Range { first: top.first, last: max(top.last, range.last) }
  } else {
    @list.push(range)
  }
}

// Adding up a set's ranges counts each of its records exactly once.
pub proof fn counts_each_record_once(set: Ranges) {
  claim set.count() == range_list(1, max_records + 1).count(record => set.has(record))

  width_is_a_count(set.list, max_records)
}

proof fn width_is_a_count(ranges: [Range], limit: Int) {
  require every i in 1..ranges.size { ranges[i - 1].last + 1 < ranges[i].first }
  require limit >= 0, every range in ranges { range.last <= limit }
  claim width(ranges) == range_list(1, limit + 1).count(record => covers(ranges, record))

  if ranges.last() is some(top) {
    earlier = ranges[..ranges.size - 1]
    width_is_a_count(earlier, top.first - 1)
    prove range_list(1, top.first).count(record => covers(ranges, record))
      == range_list(1, top.first).count(record => covers(earlier, record))
    prove range_list(top.first, top.last + 1).count(record => covers(ranges, record))
      == top.last + 1 - top.first
    prove range_list(top.last + 1, limit + 1).count(record => covers(ranges, record)) == 0
  }
}
