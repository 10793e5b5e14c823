// The account of all of a server's records, which is what auditors read.
import json { Json }
import ./boots { Boot, Custody, Ending }
import ./ranges { Range, Ranges, covers, max_records }

pub data Tally { known: Int = 0, archived: Int = 0, pending: Int = 0, lost: Int = 0 }

pub type GapKind =
  | lost          // Nobody has these records.
  | single_copy   // One archive has these records, and the server can't resend them.
  | undeclared    // Archives know of these records, which are past the count that closed the boot.
  | open_boot     // The boot was never closed, so it may have records that nobody knows of.
  | missing_boot  // A later boot is known, but nothing of this one.
  | no_sign_off   // The server hasn't declared a final boot, so this one may have happened.

// Something that no resend can mend. `records` is empty if nobody knows which are missing.
pub data Gap { boot: Int, kind: GapKind, records: List<Range> = [] }

pub data Outstanding { boot: Int, records: List<Range> }
pub data Receipt { archive: Text, records: List<Range> }
pub data BootReport { boot: Int, ending: Ending, tally: Tally, receipts: List<Receipt> }

pub data Report {
  tally: Tally = Tally {},
  outstanding: List<Outstanding> = [],
  gaps: List<Gap> = [],
  boots: List<BootReport> = [],
}

pub Report is Json
pub Gap is Json

pub fn Report.is_complete(self) -> Bool { @outstanding.is_empty() and @gaps.is_empty() }

pub spec fn Report.lists(self, number: Int, record: Int) -> Bool {
  (any item in @outstanding { item.boot == number and covers(item.records, record) })
    or any gap in @gaps { gap.boot == number and covers(gap.records, record) }
}

// `boots` has a place for each boot from the first to the highest that's known.
pub fn report_on(boots: [Boot?], in_use: Set<Text>) -> Report {
  claim result.tally.known == boots.sum(boot => boot?.known else 0)
  claim result.tally.archived == boots.sum(boot => archived_in(boot, in_use))
  claim result.tally.lost == boots.sum(boot => lost_in(boot, in_use))
  claim adds_up(result.tally)
  claim every i in 0..boots.size {
    accounts_for(result.outstanding, result.gaps, i + 1, boots[i], in_use)
  }

  // It lists nothing else, and gives each gap its true kind, once.
  claim every item in result.outstanding { is_true_outstanding(item, boots, in_use) }
  claim every gap in result.gaps { is_true_gap(gap, boots, in_use) }
  claim every i in 0..boots.size { has_gaps_of(result.gaps, i + 1, boots[i], in_use) }
  claim is_signed_off(boots) or any gap in result.gaps { gap.kind == :no_sign_off }
  claim has_no_repeats(result.outstanding, result.gaps)

  // Each known boot has one entry, with its own counts and the receipts that they rest on.
  claim every entry in result.boots { is_true_entry(entry, boots, in_use) }
  claim every i in 0..boots.size {
    boots[i] is none or any entry in result.boots { entry.boot == i + 1 }
  }

  claim is_in_order(result.boots)

  // A report calls a server's custody complete exactly when nothing could be missing.
  claim result.is_complete()
    == (is_signed_off(boots)
      and every boot in boots { boot is some(found) and is_whole(found, in_use) })

  var report = Report {}
  for done, boot in boots {
    // Each claim above holds of the boots so far.
    invariant report.tally.known == boots[..done].sum(each => each?.known else 0)
    invariant report.tally.archived == boots[..done].sum(each => archived_in(each, in_use))
    invariant report.tally.lost == boots[..done].sum(each => lost_in(each, in_use))
    invariant adds_up(report.tally)
    invariant every i in 0..done {
      accounts_for(report.outstanding, report.gaps, i + 1, boots[i], in_use)
    }

    invariant every item in report.outstanding {
      item.boot <= done and is_true_outstanding(item, boots, in_use)
    }

    invariant every gap in report.gaps { gap.boot <= done and is_true_gap(gap, boots, in_use) }
    invariant every i in 0..done { has_gaps_of(report.gaps, i + 1, boots[i], in_use) }
    invariant has_no_repeats(report.outstanding, report.gaps)
    invariant every entry in report.boots {
      entry.boot <= done and is_true_entry(entry, boots, in_use)
    }

    invariant every i in 0..done {
      boots[i] is none or any entry in report.boots { entry.boot == i + 1 }
    }

    invariant is_in_order(report.boots)
    invariant report.is_complete()
      == every each in boots[..done] { each is some(found) and is_whole(found, in_use) }

    report.add(report_on_boot(done + 1, boot, in_use))
  }

  if not is_signed_off(boots) {
    report.gaps.push(Gap { boot: boots.size + 1, kind: :no_sign_off })
  }

  report
}

// A record that isn't archived, and that its server can't resend, is in one of two kinds of gap.
pub proof fn stranded_is_a_gap(boots: [Boot?], in_use: Set<Text>, number: Int, record: Int) {
  require 1 <= number <= boots.size
  claim if boots[number - 1] is some(boot)
      and 1 <= record <= boot.known
      and boot.copies(record, in_use) < 2
      and not boot.server_may_have(record) {
    names(report_on(boots, in_use).gaps, number, :lost, record)
      or names(report_on(boots, in_use).gaps, number, :single_copy, record)
  }
}

fn is_signed_off(boots: [Boot?]) -> Bool {
  claim result == (boots.size > 0 and boots[boots.size - 1]?.ending == :final)

  boots.last() is some(some(boot)) and boot.ending == :final
}

fn report_on_boot(number: Int, slot: Boot?, in_use: Set<Text>) -> Report {
  claim result.tally.known == (slot?.known else 0) and adds_up(result.tally)
  claim result.tally.archived == archived_in(slot, in_use)
  claim result.tally.lost == lost_in(slot, in_use)
  claim accounts_for(result.outstanding, result.gaps, number, slot, in_use)
  claim every item in result.outstanding {
    item.boot == number and is_outstanding_in(slot, item, in_use)
  }

  claim every gap in result.gaps { gap.boot == number and is_gap_in(slot, gap, in_use) }
  claim has_gaps_of(result.gaps, number, slot, in_use)
  claim has_no_repeats(result.outstanding, result.gaps)
  claim result.boots.size == if slot is none { 0 } else { 1 }
  claim every entry in result.boots { entry.boot == number and is_entry_for(slot, entry, in_use) }
  claim result.is_complete() == (slot is some(found) and is_whole(found, in_use))

  boot = slot else return Report { gaps: [Gap { boot: number, kind: :missing_boot }] }
  custody = boot.custody(in_use)

  // The sizes of these sets are the numbers of records that the claims count.
  proof ranges.counts_each_record_once(custody.archived)
  proof ranges.counts_each_record_once(custody.lost)
  prove is_whole(boot, in_use)
    == (custody.outstanding.is_empty()
      and custody.single_copy.is_empty()
      and custody.lost.is_empty()
      and boot.ending != :open
      and boot.known == boot.produced)

  tally = Tally {
    known: boot.known,
    archived: custody.archived.size(),
    pending: custody.outstanding.size() + custody.single_copy.size(),
    lost: custody.lost.size(),
  }

  receipts = receipts_in(boot, in_use)
  Report {
    tally,
    outstanding: if custody.outstanding.is_empty() {
      []
    } else {
      [Outstanding { boot: number, records: custody.outstanding.list }]
    },
    gaps: gaps_in(number, boot, custody),
    boots: [BootReport { boot: number, ending: boot.ending, tally, receipts }],
  }
}

fn receipts_in(boot: Boot, in_use: Set<Text>) -> List<Receipt> {
  claim are_receipts_of(boot, result, in_use)

  boot.receipts.keys()
    .filter(archive => in_use.has(archive))
    .sorted()
    .map(archive => Receipt { archive, records: boot.received_by(archive).list })
}

fn gaps_in(number: Int, boot: Boot, custody: Custody) -> List<Gap> {
  claim result.is_empty()
    == (custody.lost.is_empty()
      and custody.single_copy.is_empty()
      and boot.ending != :open
      and boot.known == boot.produced)
  claim every record: Int {
    if custody.lost.has(record) or custody.single_copy.has(record) {
      any gap in result { gap.boot == number and covers(gap.records, record) }
    }
  }

  claim every gap in result {
    gap.boot == number and match gap.kind {
      :lost => is_listed_as(gap.records, custody.lost)
      :single_copy => is_listed_as(gap.records, custody.single_copy)
      :undeclared => boot.ending != :open and is_listed_as(gap.records, boot.undeclared())
      :open_boot => boot.ending == :open and gap.records.is_empty()
      :missing_boot | :no_sign_off => false
    }
  }

  claim custody.lost.is_empty() or has_gap(result, number, :lost)
  claim custody.single_copy.is_empty() or has_gap(result, number, :single_copy)
  claim if boot.ending == :open {
    has_gap(result, number, :open_boot)
  } else {
    boot.known == boot.produced or has_gap(result, number, :undeclared)
  }

  claim has_no_repeats([], result)

  ending_gaps = if boot.ending == :open {
    [Gap { boot: number, kind: :open_boot }]
  } else {
    gap_of(number, :undeclared, boot.undeclared())
  }

  gap_of(number, :lost, custody.lost)
    + gap_of(number, :single_copy, custody.single_copy)
    + ending_gaps
}

fn gap_of(boot: Int, kind: GapKind, records: Ranges) -> List<Gap> {
  if records.is_empty() { [] } else { [Gap { boot, kind, records: records.list }] }
}

fn Report.add(edit self, take other: Report) {
  @tally = Tally {
    known: @tally.known + other.tally.known,
    archived: @tally.archived + other.tally.archived,
    pending: @tally.pending + other.tally.pending,
    lost: @tally.lost + other.tally.lost,
  }

  @outstanding.append(other.outstanding)
  @gaps.append(other.gaps)
  @boots.append(other.boots)
}

spec fn adds_up(tally: Tally) -> Bool { tally.archived + tally.pending + tally.lost == tally.known }

spec fn archived_in(slot: Boot?, in_use: Set<Text>) -> Int {
  boot = slot else return 0
  range_list(1, max_records + 1)
    .count(record => record <= boot.known and boot.copies(record, in_use) >= 2)
}

spec fn lost_in(slot: Boot?, in_use: Set<Text>) -> Int {
  boot = slot else return 0
  range_list(1, max_records + 1).count(
    record => record <= boot.known
      and boot.copies(record, in_use) == 0
      and not boot.server_may_have(record)
  )
}

// The boot is closed, and two archives have every record that's known, which is as many as the
// server declared.
spec fn is_whole(boot: Boot, in_use: Set<Text>) -> Bool {
  boot.ending != :open and boot.known == boot.produced and every record: Int {
    if 1 <= record <= boot.known { boot.copies(record, in_use) >= 2 }
  }
}

// Each of the boot's known records is in two archives, or else is listed.
spec fn accounts_for(
  outstanding: [Outstanding],
  gaps: [Gap],
  number: Int,
  slot: Boot?,
  in_use: Set<Text>,
) -> Bool {
  every record: Int {
    if slot is some(boot) and 1 <= record <= boot.known and boot.copies(record, in_use) < 2 {
      if boot.server_may_have(record) {
        any item in outstanding { item.boot == number and covers(item.records, record) }
      } else {
        any gap in gaps { gap.boot == number and covers(gap.records, record) }
      }
    }
  }
}

spec fn is_listed_as(records: [Range], set: Ranges) -> Bool {
  not records.is_empty() and records == set.list
}

spec fn is_true_outstanding(item: Outstanding, boots: [Boot?], in_use: Set<Text>) -> Bool {
  1 <= item.boot <= boots.size and is_outstanding_in(boots[item.boot - 1], item, in_use)
}

spec fn is_outstanding_in(slot: Boot?, item: Outstanding, in_use: Set<Text>) -> Bool {
  slot is some(boot) and not item.records.is_empty() and every record: Int {
    covers(item.records, record)
      == (boot.copies(record, in_use) < 2 and boot.server_may_have(record))
  }
}

spec fn is_true_gap(gap: Gap, boots: [Boot?], in_use: Set<Text>) -> Bool {
  if gap.kind == :no_sign_off {
    gap.boot == boots.size + 1 and not is_signed_off(boots) and gap.records.is_empty()
  } else {
    1 <= gap.boot <= boots.size and is_gap_in(boots[gap.boot - 1], gap, in_use)
  }
}

// The boot has a gap of this kind, with just these records.
spec fn is_gap_in(slot: Boot?, gap: Gap, in_use: Set<Text>) -> Bool {
  boot = slot else return gap.kind == :missing_boot and gap.records.is_empty()
  match gap.kind {
    :lost | :single_copy | :undeclared => not gap.records.is_empty() and every record: Int {
      covers(gap.records, record) == belongs_in(gap.kind, boot, record, in_use)
    }
    :open_boot => boot.ending == :open and gap.records.is_empty()
    :missing_boot | :no_sign_off => false
  }
}

spec fn belongs_in(kind: GapKind, boot: Boot, record: Int, in_use: Set<Text>) -> Bool {
  1 <= record <= boot.known and match kind {
    :lost => boot.copies(record, in_use) == 0 and not boot.server_may_have(record)
    :single_copy => boot.copies(record, in_use) == 1 and not boot.server_may_have(record)
    :undeclared => boot.ending != :open and record > boot.produced
    :open_boot | :missing_boot | :no_sign_off => false
  }
}

// None of the boot's gaps is left out.
spec fn has_gaps_of(gaps: [Gap], number: Int, slot: Boot?, in_use: Set<Text>) -> Bool {
  boot = slot else return has_gap(gaps, number, :missing_boot)
  (boot.ending != :open or has_gap(gaps, number, :open_boot)) and every kind: GapKind {
    every record: Int {
      if belongs_in(kind, boot, record, in_use) { has_gap(gaps, number, kind) }
    }
  }
}

pub spec fn has_gap(gaps: [Gap], number: Int, kind: GapKind) -> Bool {
  any gap in gaps { gap.boot == number and gap.kind == kind }
}

pub spec fn names(gaps: [Gap], boot: Int, kind: GapKind, record: Int) -> Bool {
  any gap in gaps {
    gap.boot == boot and gap.kind == kind and covers(gap.records, record)
  }
}

spec fn has_no_repeats(outstanding: [Outstanding], gaps: [Gap]) -> Bool {
  (every j in 0..outstanding.size {
    every i in 0..j { outstanding[i].boot != outstanding[j].boot }
  })
    and every j in 0..gaps.size {
      every i in 0..j { gaps[i].boot != gaps[j].boot or gaps[i].kind != gaps[j].kind }
    }
}

spec fn is_true_entry(entry: BootReport, boots: [Boot?], in_use: Set<Text>) -> Bool {
  1 <= entry.boot <= boots.size and is_entry_for(boots[entry.boot - 1], entry, in_use)
}

spec fn is_entry_for(slot: Boot?, entry: BootReport, in_use: Set<Text>) -> Bool {
  slot is some(boot)
    and entry.ending == boot.ending
    and entry.tally.known == boot.known
    and entry.tally.archived == archived_in(slot, in_use)
    and entry.tally.lost == lost_in(slot, in_use)
    and adds_up(entry.tally)
    and are_receipts_of(boot, entry.receipts, in_use)
}

// These are the receipts of the archives in use, and no others.
spec fn are_receipts_of(boot: Boot, receipts: [Receipt], in_use: Set<Text>) -> Bool {
  (every receipt in receipts {
    in_use.has(receipt.archive) and boot.receipts.get(receipt.archive)?.list == receipt.records
  })
    and every archive in in_use {
      if boot.receipts.has(archive) {
        any receipt in receipts { receipt.archive == archive }
      }
    }
}

spec fn is_in_order(entries: [BootReport]) -> Bool {
  every i in 1..entries.size { entries[i - 1].boot < entries[i].boot }
}
