// What's known about one boot of one server, and where that leaves each of its records.
import json { Json }
import server/store
import ./ranges { Ranges, RecordCount }

// An open boot may produce more records. A final one is closed, and is the server's last.
pub type Ending = open | closed | final
pub Ending is Json

// What a server says about a boot: it produced the records from 1 through `produced`, and still has
// those in `held`.
pub data Declaration { produced: RecordCount, ending: Ending, held: Ranges }
  where held.highest() <= produced

pub type Boot {
  pub readonly known: RecordCount = 0,  // The highest record that anyone has spoken of.
  pub readonly produced: RecordCount = 0,
  pub readonly produced_earlier: RecordCount = 0,  // As of the check-in before the latest.
  pub readonly ending: Ending = :open,
  pub readonly held: Ranges = Ranges(),
  pub readonly is_on_server: Bool = true,  // False while its server says that it has none of it.
  pub readonly receipts: Map<Text, Ranges> = Map(),  // by archive

  // What `known` was at the latest check-in that listed the boot, and at the one before that.
  pub readonly known_at_check_in: RecordCount = 0,
  pub readonly known_earlier: RecordCount = 0,
}
  claim @held.highest() <= @produced <= @known
  claim @is_on_server or @held.list.is_empty()
  claim every _, received in @receipts { received.highest() <= @known }

pub Boot is store.Row

pub fn Boot.new() -> Boot { Boot {} }

// Either of these may mean that the server has used a boot's number twice, as after a restore from
// a snapshot. The archives' receipts would then be for other records than the ones that it holds.
pub type Contradiction = count_went_down | boot_is_closed

// A count never falls, and a closed boot stays closed, with the same count.
pub spec fn Boot.may_become(self, produced: Int, ending: Ending) -> Bool {
  produced >= @produced and (@ending == :open or (produced == @produced and ending != :open))
}

// This is what `earlier` becomes when its server makes the declaration.
pub spec fn Boot.follows(self, earlier: Boot, declaration: Declaration) -> Bool {
  @produced == declaration.produced
    and @ending == declaration.ending
    and @held == declaration.held
    and @is_on_server
    and @produced_earlier == earlier.produced
    and @known == max(earlier.known, declaration.produced)
    and @known_at_check_in == @known
    and @known_earlier == earlier.known_at_check_in
    and identical(@receipts, earlier.receipts)
}

pub fn Boot.declare(edit self, declaration: Declaration) fails Contradiction {
  claim succeeds == (old self).may_become(declaration.produced, declaration.ending)
  claim if fails { identical(self, old self) }
  claim if succeeds { @follows(old self, declaration) }
  claim @known == max(old @known, @produced) and identical(@receipts, old @receipts)

  if declaration.produced < @produced { fail Contradiction.count_went_down }
  if @ending != :open and (declaration.produced > @produced or declaration.ending == :open) {
    fail Contradiction.boot_is_closed
  }

  @known = max(@known, declaration.produced)
  @known_earlier = @known_at_check_in
  @known_at_check_in = @known
  @produced_earlier = @produced
  @produced = declaration.produced
  @ending = declaration.ending
  @held = declaration.held
  @is_on_server = true
}

// This is `earlier`, except that its server has none of it.
pub spec fn Boot.is_off_server_copy_of(self, earlier: Boot) -> Bool {
  not @is_on_server
    and @held.list.is_empty()
    and @known == earlier.known
    and @known_at_check_in == earlier.known_at_check_in
    and @known_earlier == earlier.known_earlier
    and @produced == earlier.produced
    and @produced_earlier == earlier.produced_earlier
    and @ending == earlier.ending
    and identical(@receipts, earlier.receipts)
}

// Notes that the server has nothing left of this boot.
pub fn Boot.leave_server(edit self) {
  claim @is_off_server_copy_of(old self)
  claim every record: Int { not @server_may_have(record) }

  @held = Ranges()
  @is_on_server = false
}

pub fn Boot.received_by(self, archive: Str) -> Ranges { @receipts.get(archive) else Ranges() }

pub fn Boot.add_receipt(edit self, archive: Str, received: Ranges) {
  claim every record: Int {
    @is_confirmed_by(archive, record)
      == ((old self).is_confirmed_by(archive, record) or received.has(record))
  }

  claim every other: Text {
    other == archive or @receipts.get(other) == (old @receipts).get(other)
  }

  claim @known == max(old @known, received.highest())

  @known = max(@known, received.highest())
  @receipts[archive] = @received_by(archive).union(received)
}

pub spec fn Boot.is_confirmed_by(self, archive: Str, record: Int) -> Bool {
  @receipts.get(archive) is some(received) and received.has(record)
}

// How many of the archives in use have confirmed the record.
pub spec fn Boot.copies(self, record: Int, in_use: Set<Text>) -> Int {
  @receipts.keys().count(archive => in_use.has(archive) and @is_confirmed_by(archive, record))
}

pub spec fn Boot.is_in_two_archives(self, record: Int, in_use: Set<Text>) -> Bool {
  any one in in_use {
    any other in in_use {
      one != other and @is_confirmed_by(one, record) and @is_confirmed_by(other, record)
    }
  }
}

// An archive may report an open boot's newest records before their server does. One check-in may
// already have been on its way, but a second would have counted them.
pub spec fn Boot.server_may_have(self, record: Int) -> Bool {
  @held.has(record)
    or (@is_on_server and @ending == :open and max(@produced, @known_earlier) < record <= @known)
}

// Proves how long a server is taken to have a record that it hasn't counted. Nothing calls this.
pub fn two_check_ins_settle_a_record(
  start: Boot,
  first: Declaration,
  archive: Str,
  received: Ranges,
  second: Declaration,
  record: Int,
) -> ProofOnly<Bool> fails Contradiction {
  claim if succeeds { result }

  var boot = copy start
  boot.declare(first)
  boot.add_receipt(archive, received)
  boot.declare(second)
  is_new = second.ending == :open and max(start.known, second.produced) < record <= boot.known
  proof_only(boot.server_may_have(record) == (second.held.has(record) or is_new))
}

// A boot's known records, by where they are. The middle two are the pending ones.
pub data Custody {
  archived: Ranges,
  outstanding: Ranges,  // Not archived, but the server can still send them.
  single_copy: Ranges,  // In one archive, and nowhere else.
  lost: Ranges,
}

pub fn Boot.custody(self, in_use: Set<Text>) -> Custody {
  claim every record: Int {
    result.archived.has(record) == (1 <= record <= @known and @copies(record, in_use) >= 2)
  }

  claim every record: Int {
    result.outstanding.has(record) == (@copies(record, in_use) < 2 and @server_may_have(record))
  }

  claim every record: Int {
    result.single_copy.has(record)
      == (@copies(record, in_use) == 1 and not @server_may_have(record))
  }

  claim every record: Int {
    result.lost.has(record)
      == (1 <= record <= @known and @copies(record, in_use) == 0 and not @server_may_have(record))
  }

  // Every known record is in exactly one of the four, and no other is in any.
  claim every record: Int {
    [result.archived, result.outstanding, result.single_copy, result.lost].count(
      set => set.has(record)
    ) == if 1 <= record <= @known { 1 } else { 0 }
  }

  claim result.archived.count()
      + result.outstanding.count()
      + result.single_copy.count()
      + result.lost.count()
    == @known

  (once, twice) = @confirmed(in_use)
  (archived, unarchived) = Ranges.through(@known).split(twice)
  (outstanding, stranded) = unarchived.split(@on_server())
  (single_copy, lost) = stranded.split(once)
  Custody { archived, outstanding, single_copy, lost }
}

// Returns the records that at least one archive in use has, and those that at least two have.
fn Boot.confirmed(self, in_use: Set<Text>) -> (Ranges, Ranges) {
  claim every record: Int { result.0.has(record) == (@copies(record, in_use) >= 1) }
  claim every record: Int { result.1.has(record) == (@copies(record, in_use) >= 2) }

  archives = @receipts.keys()
  var once = Ranges(), twice = Ranges()
  for done, archive in archives {
    invariant every record: Int {
      once.has(record)
        == (archives[..done].count(each => in_use.has(each) and @is_confirmed_by(each, record))
          >= 1)
    }

    invariant every record: Int {
      twice.has(record)
        == (archives[..done].count(each => in_use.has(each) and @is_confirmed_by(each, record))
          >= 2)
    }

    if not in_use.has(archive) { continue }
    received = @received_by(archive)
    twice = twice.union(received.split(once).0)
    once = once.union(received)
  }

  (once, twice)
}

fn Boot.on_server(self) -> Ranges {
  claim every record: Int { result.has(record) == @server_may_have(record) }

  if not @is_on_server or @ending != :open { return @held }
  (_, newest) = @undeclared().split(Ranges.through(@known_earlier))
  @held.union(newest)
}

// The records that an archive has reported, or that come before one, and the server hasn't.
pub fn Boot.undeclared(self) -> Ranges {
  claim every record: Int { result.has(record) == (@produced < record <= @known) }

  Ranges.through(@known).split(Ranges.through(@produced)).1
}

pub proof fn copies_are_separate(boot: Boot, record: Int, in_use: Set<Text>) {
  claim if boot.copies(record, in_use) >= 2 { boot.is_in_two_archives(record, in_use) }

  two_pass(
    boot.receipts.keys(),
    archive => in_use.has(archive) and boot.is_confirmed_by(archive, record),
  )
}

proof fn two_pass<T: Exact>(items: [T], passes: fn(T) -> Bool) {
  claim if items.count(passes) >= 2 {
    any j in 0..items.size {
      any i in 0..j { passes(items[i]) and passes(items[j]) }
    }
  }

  if items.size > 0 { two_pass(items[..items.size - 1], passes) }
}
