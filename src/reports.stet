// The account of all of a server's records, which is what auditors read.
import json { Json }
import ./boots { Boot, Custody, Ending }
import ./ranges { Range, Ranges, covers, max_records }

pub data Tally { known: Int = 0, archived: Int = 0, pending: Int = 0, lost: Int = 0 }

pub type GapKind =
  | lost          // Nobody has these records.
  | single_copy   // One archive has these records, and the server can't resend them.
  | undeclared    // Archives know of these records, which are past the count that closed the boot.
  | open_boot     // The boot was never closed, so it may have records that nobody knows of.
  | missing_boot  // A later boot is known, but nothing of this one.
  | no_sign_off   // The server hasn't declared a final boot, so this one may have happened.

// Something that no resend can mend. `records` is empty if nobody knows which are missing.
pub data Gap { boot: Int, kind: GapKind, records: List<Range> = [] }

pub data Outstanding { boot: Int, records: List<Range> }
pub data Receipt { archive: Text, records: List<Range> }
pub data BootReport { boot: Int, ending: Ending, tally: Tally, receipts: List<Receipt> }

pub data Report {
  tally: Tally = Tally {},
  outstanding: List<Outstanding> = [],
  gaps: List<Gap> = [],
  boots: List<BootReport> = [],
}

pub Report is Json
pub Gap is Json

pub fn Report.is_complete(self) -> Bool { @outstanding.is_empty() and @gaps.is_empty() }

// `boots` has a place for each boot from the first to the highest that's known.
pub fn report_on(boots: [Boot?], trusted: Set<Text>) -> Report {
  claim result.tally.known == boots.sum(boot => boot?.known else 0)
  claim result.tally.archived == boots.sum(boot => archived_in(boot, trusted))
  claim result.tally.lost == boots.sum(boot => lost_in(boot, trusted))
  claim adds_up(result.tally)
  claim every i in 0..boots.size {
    accounts_for(result.outstanding, result.gaps, i + 1, boots[i], trusted)
  }

  // A report calls a server's custody complete exactly when nothing could be missing.
  claim result.is_complete()
    == (is_signed_off(boots)
      and every boot in boots { boot is some(found) and is_whole(found, trusted) })

  var report = Report {}
  for done, boot in boots {
    // Each claim above holds of the boots so far.
    invariant report.tally.known == boots[..done].sum(each => each?.known else 0)
    invariant report.tally.archived == boots[..done].sum(each => archived_in(each, trusted))
    invariant report.tally.lost == boots[..done].sum(each => lost_in(each, trusted))
    invariant adds_up(report.tally)
    invariant every i in 0..done {
      accounts_for(report.outstanding, report.gaps, i + 1, boots[i], trusted)
    }

    invariant report.is_complete()
      == every each in boots[..done] { each is some(found) and is_whole(found, trusted) }

    report.add(report_on_boot(done + 1, boot, trusted))
  }

  if not is_signed_off(boots) {
    report.gaps.push(Gap { boot: boots.size + 1, kind: :no_sign_off })
  }

  report
}

fn is_signed_off(boots: [Boot?]) -> Bool {
  claim result == (boots.size > 0 and boots[boots.size - 1]?.ending == :final)

  boots.last() is some(some(boot)) and boot.ending == :final
}

fn report_on_boot(number: Int, slot: Boot?, trusted: Set<Text>) -> Report {
  claim result.tally.known == (slot?.known else 0) and adds_up(result.tally)
  claim result.tally.archived == archived_in(slot, trusted)
  claim result.tally.lost == lost_in(slot, trusted)
  claim accounts_for(result.outstanding, result.gaps, number, slot, trusted)
  claim result.is_complete() == (slot is some(found) and is_whole(found, trusted))

  boot = slot else return Report { gaps: [Gap { boot: number, kind: :missing_boot }] }
  custody = boot.custody(trusted)

  // The sizes of these sets are the numbers of records that the claims count.
  proof ranges.counts_each_record_once(custody.archived)
  proof ranges.counts_each_record_once(custody.lost)
  prove is_whole(boot, trusted)
    == (custody.outstanding.is_empty()
      and custody.single_copy.is_empty()
      and custody.lost.is_empty()
      and boot.ending != :open
      and boot.known == boot.produced)

  tally = Tally {
    known: boot.known,
    archived: custody.archived.size(),
    pending: custody.outstanding.size() + custody.single_copy.size(),
    lost: custody.lost.size(),
  }

  receipts = boot.receipts.keys()
    .filter(archive => trusted.has(archive))
    .sorted()
    .map(archive => Receipt { archive, records: boot.received_by(archive).list })
  Report {
    tally,
    outstanding: if custody.outstanding.is_empty() {
      []
    } else {
      [Outstanding { boot: number, records: custody.outstanding.list }]
    },
    gaps: gaps_in(number, boot, custody),
    boots: [BootReport { boot: number, ending: boot.ending, tally, receipts }],
  }
}

fn gaps_in(number: Int, boot: Boot, custody: Custody) -> List<Gap> {
  claim result.is_empty()
    == (custody.lost.is_empty()
      and custody.single_copy.is_empty()
      and boot.ending != :open
      and boot.known == boot.produced)
  claim every record: Int {
    if custody.lost.has(record) or custody.single_copy.has(record) {
      any gap in result { gap.boot == number and covers(gap.records, record) }
    }
  }

  ending_gaps = if boot.ending == :open {
    [Gap { boot: number, kind: :open_boot }]
  } else {
    gap_of(number, :undeclared, boot.undeclared())
  }

  gap_of(number, :lost, custody.lost)
    + gap_of(number, :single_copy, custody.single_copy)
    + ending_gaps
}

fn gap_of(boot: Int, kind: GapKind, records: Ranges) -> List<Gap> {
  if records.is_empty() { [] } else { [Gap { boot, kind, records: records.list }] }
}

fn Report.add(edit self, take other: Report) {
  @tally = Tally {
    known: @tally.known + other.tally.known,
    archived: @tally.archived + other.tally.archived,
    pending: @tally.pending + other.tally.pending,
    lost: @tally.lost + other.tally.lost,
  }

  @outstanding.append(other.outstanding)
  @gaps.append(other.gaps)
  @boots.append(other.boots)
}

spec fn adds_up(tally: Tally) -> Bool { tally.archived + tally.pending + tally.lost == tally.known }

spec fn archived_in(slot: Boot?, trusted: Set<Text>) -> Int {
  boot = slot else return 0
  range_list(1, max_records + 1)
    .count(record => record <= boot.known and boot.copies(record, trusted) >= 2)
}

spec fn lost_in(slot: Boot?, trusted: Set<Text>) -> Int {
  boot = slot else return 0
  range_list(1, max_records + 1).count(
    record => record <= boot.known
      and boot.copies(record, trusted) == 0
      and not boot.server_may_have(record)
  )
}

// The boot is closed, and two archives have every record that's known, which is as many as the
// server declared.
spec fn is_whole(boot: Boot, trusted: Set<Text>) -> Bool {
  boot.ending != :open and boot.known == boot.produced and every record: Int {
    if 1 <= record <= boot.known { boot.copies(record, trusted) >= 2 }
  }
}

// Each of the boot's known records is in two archives, or else is listed.
spec fn accounts_for(
  outstanding: [Outstanding],
  gaps: [Gap],
  number: Int,
  slot: Boot?,
  trusted: Set<Text>,
) -> Bool {
  every record: Int {
    if slot is some(boot) and 1 <= record <= boot.known and boot.copies(record, trusted) < 2 {
      if boot.server_may_have(record) {
        any item in outstanding { item.boot == number and covers(item.records, record) }
      } else {
        any gap in gaps { gap.boot == number and covers(gap.records, record) }
      }
    }
  }
}
