// The routes never break a rule in `State.rules`, so these tests break each one on purpose.
import ./boots { Ending, declared }
import ./ranges { Ranges }

// Ann is an administrator, and Urs is an auditor.
fn sample() -> State {
  var state = State {}
  state.people.put("ann", Person { name: "ann", role: :administrator })
  state.people.put("urs", Person { name: "urs", role: :auditor })
  state.history.put("1", Event { by: stamp_of("olga"), action: :invited, subject: "ann" })
  state.archives.put("basel", Archive { key_id: "key:basel" })
  state.archives.put("closed", Archive { is_withdrawn: true })
  server = Server { administrator: "ann", former_administrators: ["bo"], key_id: "key:db" }
  state.servers.put("db", server)
  state.boots.put(("db", 1), declared(5, :open, Ranges()))
  state.boots.put(("db", 2), confirmed("basel", 2))
  state
}

fn confirmed(archive: Str, count: Int) -> Boot {
  var boot = declared(5, :open, Ranges())
  boot.add_receipt(archive, Ranges.through(count))
  boot
}

fn stamp_of(name: Str) -> Stamp { Stamp { id: name, name, at: Moment.epoch() } }

// Olga is the operator.
fn allows(before: State, user_id: Str, make_edit: fn(edit State)) -> Bool {
  level = if user_id == "olga" { operator_level } else { 0 }
  var after = copy before, tx = saved_state.fake_tx(user_id, Moment.epoch(), level)
  make_edit(edit after)
  saved_state.run_rules(before, after, edit tx)
  tx.broken_rule is none
}

test "only the operator gives people their roles" {
  auditor = Person { name: "ann", role: :auditor }
  expect allows(sample(), "olga", state => state.people.put("ann", auditor))
  expect not allows(sample(), "ann", state => state.people.put("ann", auditor))
}

test "history is only added to" {
  event = Event { by: stamp_of("olga"), action: :invited, subject: "urs" }
  expect allows(sample(), "olga", state => state.history.put("2", event))
  expect not allows(sample(), "olga", state => state.history.put("1", event))
  expect not allows(sample(), "olga", state => state.history.remove("1"))
}

test "only the operator changes archives, and a withdrawal is final" {
  expect allows(sample(), "olga", state => state.archives.put("geneva", Archive {}))
  expect not allows(sample(), "ann", state => state.archives.put("geneva", Archive {}))
  expect not allows(sample(), "olga", state => state.archives.put("closed", Archive {}))
  expect not allows(sample(), "olga", state => state.archives.remove("basel"))
}

test "nobody's responsibility for a server is forgotten" {
  for (formers, is_allowed) in [
    (["bo", "ann"], true),
    (["bo", "x"], false),
    (["x", "ann"], false),
  ] {
    server = Server { administrator: "cy", former_administrators: formers.map(id => Text(id)) }
    expect allows(sample(), "olga", state => state.servers.put("db", server)) == is_allowed
  }

  expect not allows(sample(), "olga", state => state.servers.remove("db"))
}

test "a known record is never forgotten" {
  fewer = declared(4, :open, Ranges())
  expect not allows(sample(), "key:db", state => state.boots.put(("db", 1), fewer))
  expect not allows(sample(), "key:db", state => state.boots.remove(("db", 1)))
}

test "only a server says what it has produced" {
  for boot in [declared(6, :open, Ranges()), declared(5, :final, Ranges())] {
    expect allows(sample(), "key:db", state => state.boots.put(("db", 1), boot))
    expect not allows(sample(), "ann", state => state.boots.put(("db", 1), boot))
    expect not allows(sample(), "key:db", state => state.boots.put(("web", 1), boot))
  }
}

test "a boot is an enrolled server's, and is numbered from 1" {
  var boot = Boot()
  boot.add_receipt("basel", Ranges.through(1))
  expect allows(sample(), "key:basel", state => state.boots.put(("db", 3), boot))
  expect not allows(sample(), "key:basel", state => state.boots.put(("db", 0), boot))
  expect not allows(sample(), "key:basel", state => state.boots.put(("web", 1), boot))
}

// An archive knows of 9 records, so a lower count forgets none.
fn behind_its_archive(produced: Int, ending: Ending) -> Boot {
  var boot = declared(produced, ending, Ranges())
  boot.add_receipt("basel", Ranges.through(9))
  boot
}

fn allows_recount(ending: Ending, produced: Int, new_ending: Ending) -> Bool {
  var before = sample()
  before.boots.put(("db", 1), behind_its_archive(5, ending))
  later = behind_its_archive(produced, new_ending)
  allows(before, "key:db", state => state.boots.put(("db", 1), later))
}

test "a count never falls, and a closed boot stays as it closed" {
  expect allows_recount(:open, 6, :closed) and not allows_recount(:open, 4, :open)
  for ending in [Ending.closed, :final] {
    expect allows_recount(ending, 5, :closed) and allows_recount(ending, 5, :final)
    expect not allows_recount(ending, 5, :open)
    expect not allows_recount(ending, each(4, 6), ending)
  }
}

test "only a server says what it holds, unless its administrator writes it off" {
  holding = declared(5, :open, Ranges.through(5))
  var gone = declared(5, :open, Ranges())
  gone.leave_server()
  for (earlier, later, may_ann) in [
    (holding, declared(5, :open, Ranges.through(2)), false),
    (holding, gone, true),
    (gone, holding, false),
    (gone, declared(5, :open, Ranges()), false),
  ] {
    var before = sample()
    before.boots.put(("db", 1), earlier)
    for user_id in ["key:db", "ann", "bo", "urs", "olga", "key:basel", ""] {
      expect allows(before, user_id, state => state.boots.put(("db", 1), later))
        == (user_id == "key:db" or (user_id == "ann" and may_ann))
    }
  }
}

test "only an archive adds to its receipts, and none is taken back" {
  expect allows(sample(), "key:basel", state => state.boots.put(("db", 2), confirmed("basel", 3)))
  expect not allows(sample(), "key:db", state => state.boots.put(("db", 2), confirmed("basel", 3)))
  expect not allows(
    sample(),
    "key:basel",
    state => state.boots.put(("db", 2), confirmed("basel", 1)),
  )
  expect not allows(
    sample(),
    "key:basel",
    state => state.boots.put(("db", 1), confirmed("geneva", 1)),
  )
}

fn State.retire(edit self, name: Str, take report: Report) {
  _ = @servers.update(name, server => server.stage = :retired)
  @statements.put(name, Statement { report, issued: stamp_of("ann") })
}

// "idle" has signed off without producing a record, so its custody is complete.
fn with_idle_server() -> State {
  var state = sample()
  state.servers.put("idle", Server { administrator: "ann" })
  state.boots.put(("idle", 1), declared(0, :final, Ranges()))
  state
}

test "a retired server has a statement, and neither ever changes" {
  var before = with_idle_server()
  expect allows(before, "ann", state => state.retire("idle", before.report("idle")))
  expect not allows(
    before,
    "ann",
    state => _ = state.servers.update("idle", server => server.stage = :retired),
  )

  before.retire("idle", before.report("idle"))
  expect not allows(before, "olga", state => state.servers.put("idle", Server {
    administrator: "ann",
  }))

  expect not allows(before, "olga", state => state.statements.remove("idle"))
}

test "a statement accounts for every record, and is true" {
  before = with_idle_server()
  expect not allows(before, "ann", state => state.retire("db", before.report("db")))
  expect not allows(before, "ann", state => state.retire("db", before.report("idle")))
}

// Ann has explained the gaps of "db". Bo, who ran it before her, is now an auditor.
fn with_explanation() -> State {
  var state = sample()
  state.people.put("bo", Person { name: "bo", role: :auditor })
  _ = state.boots.update(("db", 1), boot => boot.leave_server())
  gaps = state.report("db").gaps
  state.explanations.put(("db", 1), Explanation { text: "Fire.", gaps, author: stamp_of("ann") })
  state
}

fn State.decide(edit self, by: Str, is_approved: Bool) {
  decision = Decision { is_approved, by: stamp_of(by), comment: none }
  _ = @explanations.update(("db", 1), explanation => explanation.decision = decision)
}

fn State.decide_and_retire(edit self, by: Str, is_approved: Bool) {
  @decide(by, is_approved)
  @retire("db", @report("db"))
  _ = @statements.update("db", statement => statement.explanation_number = 1)
}

test "only an auditor who never ran a server decides on its gaps" {
  for (by, is_allowed) in [("urs", true), ("ann", false), ("bo", false), ("olga", false)] {
    expect allows(with_explanation(), by, state => state.decide_and_retire(by, true)) == is_allowed
  }

  expect not allows(with_explanation(), "urs", state => state.decide("vera", false))
  expect not allows(with_explanation(), "urs", state => state.decide("urs", true))
}

test "a statement's gaps are the ones that were approved" {
  var before = with_explanation()
  expect not allows(before, "urs", state => state.decide_and_retire("urs", false))

  before.boots.put(("db", 3), declared(1, :closed, Ranges()))
  expect not allows(before, "urs", state => state.decide_and_retire("urs", true))
}

test "the administrator signs an explanation, and it's decided once" {
  var before = with_explanation()
  other = Explanation { text: "Flood.", gaps: [], author: stamp_of("ann") }
  expect allows(before, "ann", state => state.explanations.put(("db", 2), other))
  expect not allows(before, "urs", state => state.explanations.put(("db", 2), other))
  expect not allows(before, "ann", state => state.explanations.put(("db", 1), other))
  expect not allows(before, "ann", state => state.explanations.remove(("db", 1)))

  before.decide("urs", false)
  expect not allows(before, "urs", state => state.decide_and_retire("urs", true))
}
