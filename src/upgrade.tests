// What the scripts in test/ can't get an earlier release to write.
import ./boots { declared }
import ./ranges { Ranges }
import ./state { Stamp }

// The server's last check-in has a time that's `delay` after its write-off's.
fn is_still_written_off(delay: Duration, boot: Boot) -> Bool {
  var state = State {}
  by = Stamp { id: "ann", name: "ann", at: Moment.epoch() }
  state.history.put("1", Event { by, action: :wrote_off_server, subject: "db" })
  state.servers.put("db", Server { administrator: "ann", last_check_in: by.at + delay })
  state.boots.put(("db", 1), boot)
  mend_write_off(edit state, "db")
  state.servers.get("db")?.is_written_off == true
}

test "a write-off stands unless the time or a boot shows that the server has checked in since" {
  holding = declared(5, :closed, Ranges.through(5))
  var gone = copy holding
  gone.leave_server()
  expect is_still_written_off(each(-1h, 0s), gone) and not is_still_written_off(1us, gone)
  expect not is_still_written_off(each(-1h, 0s, 1us), holding)
}

test "a boot that a later release knows to have been listed stays on its server" {
  var state = State {}, begun = declared(0, :open, Ranges())
  begun.add_receipt("basel", Ranges.through(5))
  state.servers.put("db", Server { administrator: "ann", highest_listed_boot: 1 })
  for number in [1, 2] { state.boots.put(("db", number), begun) }
  state.boots.put(("db", 3), declared(0, :final, Ranges()))
  mend_highest_listed_boot(edit state, "db")
  expect state.servers.get("db")?.highest_listed_boot == 3
  expect state.boots.all().values().map(boot => boot.is_on_server) == [true, false, true]
}
