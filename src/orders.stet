// What a server is told to do with the records that it holds.
import ./boots { Boot, copies_are_separate }
import ./ranges { Ranges }

pub data Resend { archive: Text, records: Ranges }

// Records that are to be resent are among those to keep, since the resend may go missing too.
pub data Orders { erase: Ranges, keep: Ranges, resend: List<Resend> }

pub fn orders_for(boot: Boot, in_use: Set<Text>) -> Orders {
  claim every record: Int {
    result.erase.has(record) == (boot.held.has(record) and boot.copies(record, in_use) >= 2)
  }

  claim every record: Int {
    result.keep.has(record) == (boot.held.has(record) and not result.erase.has(record))
  }

  // A record is never erased on the word of one archive, or of one that's been withdrawn.
  claim every record: Int {
    if result.erase.has(record) { boot.is_in_two_archives(record, in_use) }
  }

  // An overdue record is resent to each archive in use that lacks it, and nothing else is resent.
  claim every order in result.resend {
    in_use.has(order.archive) and not order.records.is_empty() and every record: Int {
      order.records.has(record) == is_owed(boot, record, order.archive, in_use)
    }
  }

  claim every archive in in_use {
    every record: Int {
      if is_owed(boot, record, archive, in_use) {
        any order in result.resend { order.archive == archive }
      }
    }
  }

  // A server is never asked for a record that it lacks, or that it's told to erase.
  claim every order in result.resend {
    every record: Int {
      if order.records.has(record) { result.keep.has(record) }
    }
  }

  prove every record: Int {
    if boot.copies(record, in_use) >= 2 { boot.is_in_two_archives(record, in_use) }
  } by {
    copies_are_separate(boot, record, in_use)
  }

  (erase, keep) = boot.held.split(boot.custody(in_use).archived)

  // A record that's new in this check-in may still be on its way to the archives.
  (overdue, _) = keep.split(Ranges.through(boot.produced_earlier))
  resend = in_use.keys()
    .sorted()
    .map(archive => Resend { archive, records: overdue.split(boot.received_by(archive)).1 })
    .filter(order => not order.records.is_empty())
  Orders { erase, keep, resend }
}

// The server has had the record since before this check-in, it isn't archived, and this archive
// lacks it.
pub spec fn is_owed(boot: Boot, record: Int, archive: Str, in_use: Set<Text>) -> Bool {
  boot.held.has(record)
    and record <= boot.produced_earlier
    and boot.copies(record, in_use) < 2
    and not boot.is_confirmed_by(archive, record)
}
