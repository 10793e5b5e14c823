// Makes a server's report from its stored boots, and proves that it leaves none of them out.
part of state

// Where the server's records are now.
pub fn State.report(self, name: Str) -> Report {
  claim result == report_on(@boots_of(name), @archives_in_use())

  // No stored record goes missing without the auditors being told.
  claim every number: BootNumber {
    every record: Int {
      if @boots.row((name, number)) is some(boot) and 1 <= record <= boot.known {
        @is_safe(boot, record) or result.lists(number, record)
      }
    }
  }

  // One that its server doesn't have either is a gap.
  claim every number: BootNumber {
    every record: Int {
      if @boots.row((name, number)) is some(boot)
          and 1 <= record <= boot.known
          and not boot.server_may_have(record) {
        @is_safe(boot, record)
          or names(result.gaps, number, :lost, record)
          or names(result.gaps, number, :single_copy, record)
      }
    }
  }

  // Auditors are never told to wait for a server that can't send anything.
  claim if @servers.row(name) is some(server)
      and (server.stage == :retired or server.is_written_off) {
    result.outstanding.is_empty()
  }

  (slots, in_use) = (@boots_of(name), @archives_in_use())
  prove every boot: Boot {
    every record: Int {
      if boot.copies(record, in_use) >= 2 { @is_safe(boot, record) }
    }
  } by {
    copies_are_separate(boot, record, in_use)
  }

  report = report_on(slots, in_use)
  prove every number: BootNumber {
    every record: Int {
      if @boots.row((name, number)) is some(boot) and 1 <= record <= boot.known {
        boot.copies(record, in_use) >= 2 or report.lists(number, record)
      }
    }
  } by {
    prove @stands_as(name, number, slots[number - 1])
  }

  prove every number: BootNumber {
    every record: Int {
      if @boots.row((name, number)) is some(boot)
          and 1 <= record <= boot.known
          and not boot.server_may_have(record) {
        boot.copies(record, in_use) >= 2
          or names(report.gaps, number, :lost, record)
          or names(report.gaps, number, :single_copy, record)
      }
    }
  } by {
    prove @stands_as(name, number, slots[number - 1])
    stranded_is_a_gap(slots, in_use, number, record)
  }

  report
}

// The highest of the server's boots that anyone has spoken of, or 0 if there's none.
pub fn State.highest_known_boot(self, name: Str) -> Int {
  claim result == 0 or @boots.row((name, result)) is not none
  claim every number: Int {
    if number > result { @boots.row((name, number)) is none }
  }

  @boots.all().under(name).keys().map(key => key.1).max() else 0
}

// Has a place for each of the server's boots, from the first to the highest that's known.
fn State.boots_of(self, name: Str) -> List<Boot?> {
  claim every i in 0..result.size { @stands_as(name, i + 1, result[i]) }
  claim every number: Int {
    if number > result.size { @boots.row((name, number)) is none }
  }

  claim result.is_empty() or result[result.size - 1] is not none

  is_gone = @servers.get(name) is some(server) and server.is_gone()
  List.filled_by(@highest_known_boot(name), i => {
    var boot = try @boots.get((name, i + 1))
    if is_gone { boot.leave_server() }
    boot
  })
}

// The slot has the stored boot, but a server that's retired or written off has none of its records.
spec fn State.stands_as(self, name: Str, number: Int, slot: Boot?) -> Bool {
  stored = @boots.row((name, number)) else return slot is none
  if @servers.row(name) is some(server) and (server.stage == :retired or server.is_written_off) {
    slot is some(boot) and boot.is_off_server_copy_of(stored)
  } else {
    identical(slot, some(stored))
  }
}
