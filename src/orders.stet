// What a server is told to do with the records that it holds.
import ./boots { Boot }
import ./ranges { Ranges }

pub data Resend { archive: Text, records: Ranges }

// Records that are to be resent are among those to keep, since the resend may go missing too.
pub data Orders { erase: Ranges, keep: Ranges, resend: List<Resend> }

pub fn orders_for(boot: Boot, trusted: Set<Text>) -> Orders {
  claim every record: Int {
    result.erase.has(record) == (boot.held.has(record) and boot.copies(record, trusted) >= 2)
  }

  claim every record: Int {
    result.keep.has(record) == (boot.held.has(record) and not result.erase.has(record))
  }

  // A record is never erased on the word of one archive, or of one that's no longer trusted.
  claim every record: Int {
    if result.erase.has(record) { is_in_two_archives(boot, record, trusted) }
  }

  prove every record: Int {
    if boot.copies(record, trusted) >= 2 { is_in_two_archives(boot, record, trusted) }
  } by {
    copies_are_separate(boot, record, trusted)
  }

  (erase, keep) = boot.held.split(boot.custody(trusted).archived)

  // A record that's new in this check-in may still be on its way to the archives.
  (overdue, _) = keep.split(Ranges.through(boot.produced_earlier))
  resend = trusted.keys()
    .sorted()
    .map(archive => Resend { archive, records: overdue.split(boot.received_by(archive)).1 })
    .filter(order => not order.records.is_empty())
  Orders { erase, keep, resend }
}

spec fn is_in_two_archives(boot: Boot, record: Int, trusted: Set<Text>) -> Bool {
  any one in trusted {
    any other in trusted {
      one != other and boot.is_confirmed_by(one, record) and boot.is_confirmed_by(other, record)
    }
  }
}

proof fn copies_are_separate(boot: Boot, record: Int, trusted: Set<Text>) {
  claim if boot.copies(record, trusted) >= 2 { is_in_two_archives(boot, record, trusted) }

  two_pass(
    boot.receipts.keys(),
    archive => trusted.has(archive) and boot.is_confirmed_by(archive, record),
  )
}

proof fn two_pass<T: Exact>(items: [T], passes: fn(T) -> Bool) {
  claim if items.count(passes) >= 2 {
    any j in 0..items.size {
      any i in 0..j { passes(items[i]) and passes(items[j]) }
    }
  }

  if items.size > 0 { two_pass(items[..items.size - 1], passes) }
}
