// The routes never break a rule in `State.rules`, so these tests break each one on purpose.
import ./boots { Declaration, Ending, declared }
import ./ranges { Ranges }

// Olga and Otto are operators, Ann and Cy are administrators, and Urs is an auditor.
fn sample() -> State {
  var state = State {}
  for name in ["olga", "otto"] { state.people.put(name, Person { name, role: :operator }) }
  state.people.put("ann", Person { name: "ann", role: :administrator })
  state.people.put("cy", Person { name: "cy", role: :administrator })
  state.people.put("urs", Person { name: "urs", role: :auditor })
  state.history.put("1", Event { by: stamp_of("olga"), action: :invited, subject: "ann" })
  state.archives.put("basel", Archive { key_id: "key:basel", key_issuer: "olga" })
  state.archives.put("closed", Archive { is_withdrawn: true })
  server = Server { administrator: "ann", former_administrators: ["bo"], key_id: "key:db" }
  state.servers.put("db", server)
  state.boots.put(("db", 1), declared(5, :open, Ranges()))
  state.boots.put(("db", 2), confirmed("basel", 2))
  state
}

fn confirmed(archive: Str, count: Int) -> Boot {
  var boot = declared(5, :open, Ranges())
  boot.add_receipt(archive, Ranges.through(count))
  boot
}

fn stamp_of(name: Str) -> Stamp { Stamp { id: name, name, at: Moment.epoch() } }

// Returns the name of the first rule that the change breaks.
fn broken_by_just(before: State, user_id: Str, make_edit: fn(edit State)) -> Text? {
  level = if user_id is "olga" | "otto" { operator_level } else { 0 }
  var after = copy before, tx = saved_state.fake_tx(user_id, Moment.epoch(), level)
  make_edit(edit after)
  saved_state.run_rules(before, after, edit tx)
  tx.broken_rule.map(refusal => "{refusal.text()}")
}

// The same, for a change that's also put in the history.
fn broken_rule(before: State, user_id: Str, make_edit: fn(edit State)) -> Text? {
  broken_by_just(before, user_id, state => {
    make_edit(edit state)
    state.history.put("new", Event { by: stamp_of(user_id), action: :invited, subject: "" })
  })
}

fn allows(before: State, user_id: Str, make_edit: fn(edit State)) -> Bool {
  broken_rule(before, user_id, make_edit) is none
}

// `words` are from the rule's name, so that another rule can't pass a test in its place.
fn breaks(words: Str, before: State, user_id: Str, make_edit: fn(edit State)) -> Bool {
  broken_rule(before, user_id, make_edit) is some(rule) and rule.contains(words)
}

test "only an operator gives people their roles" {
  auditor = Person { name: "cy", role: :auditor }
  expect allows(sample(), "olga", state => state.people.put("cy", auditor))
  expect breaks("their roles", sample(), "cy", state => state.people.put("cy", auditor))
}

fn State.dismiss(edit self, id: Str) { _ = @people.update(id, person => person.has_left = true) }

test "an operator is one whom auditors can see, and who remains" {
  expect allows(sample(), "olga", state => state.dismiss("otto"))
  expect breaks("their roles", sample(), "otto", state => state.dismiss("otto"))

  var unlisted = sample(), removed = sample()
  unlisted.people.remove("otto")
  removed.dismiss("otto")
  for before in [unlisted, removed] {
    expect breaks("their roles", before, "otto", state => state.dismiss("olga"))
    expect breaks("archives", before, "otto", state => state.archives.put("geneva", Archive {}))
    expect breaks("assigns", before, "otto", state => state.hand_over("cy", ["bo", "ann"]))
  }
}

test "nobody is made an operator, and an operator can only leave" {
  (rule, otto) = ("made an operator", Person { name: "otto", role: :operator })
  var unlisted = sample(), removed = sample()
  unlisted.people.remove("otto")
  removed.dismiss("otto")
  expect allows(unlisted, "otto", state => state.people.put("otto", otto))
  expect breaks(rule, unlisted, "olga", state => state.people.put("otto", otto))
  expect breaks(rule, removed, each("olga", "otto"), state => state.people.put("otto", otto))
  expect breaks(rule, sample(), "olga", state => state.people.put("cy", otto))
  expect breaks(rule, sample(), "olga", state => state.people.remove("otto"))

  auditor = Person { ..otto, role: :auditor }
  expect breaks(rule, sample(), "olga", state => state.people.put("otto", auditor))
}

test "an archive's key ends with its issuer's job" {
  rule = "issuer's job"
  expect breaks(rule, sample(), "otto", state => state.dismiss("olga"))
  expect allows(sample(), "otto", state => {
    state.dismiss("olga")
    state.archives.put("basel", Archive {})
  })

  issued = Archive { key_id: "key:new", key_issuer: "otto" }
  expect allows(sample(), "otto", state => state.archives.put("basel", issued))
  expect breaks(rule, sample(), "olga", state => state.archives.put("basel", issued))

  unsigned = Archive { key_id: "key:new" }
  expect breaks(rule, sample(), "olga", state => state.archives.put("basel", unsigned))
}

test "history is only added to" {
  event = Event { by: stamp_of("olga"), action: :invited, subject: "urs" }
  expect allows(sample(), "olga", state => state.history.put("2", event))
  expect breaks("only added to", sample(), "olga", state => state.history.put("1", event))
  expect breaks("only added to", sample(), "olga", state => state.history.remove("1"))
}

test "only an operator changes archives, and a withdrawal is final" {
  expect allows(sample(), "olga", state => state.archives.put("geneva", Archive {}))
  expect breaks(
    "changes archives",
    sample(),
    "ann",
    state => state.archives.put("geneva", Archive {}),
  )
  expect breaks(
    "changes archives",
    sample(),
    "olga",
    state => state.archives.put("closed", Archive {}),
  )
  expect breaks("changes archives", sample(), "olga", state => state.archives.remove("basel"))
}

fn State.edit_server(edit self, make_edit: fn(edit Server)) { _ = @servers.update("db", make_edit) }

fn State.hand_over(edit self, to: Str, formers: [Str]) {
  @edit_server(server => {
    if to != server.administrator { server.key_id = none }
    server.administrator = to
    server.former_administrators = formers.map(id => Text(id))
  })
}

test "nobody's responsibility for a server is forgotten" {
  expect allows(sample(), "olga", state => state.hand_over("cy", ["bo", "ann"]))
  for formers in [["bo", "x"], ["x", "ann"]] {
    expect breaks("responsibility", sample(), "olga", state => state.hand_over("cy", formers))
  }

  expect breaks("responsibility", sample(), "olga", state => state.servers.remove("db"))
}

test "only an operator assigns a server, and only to an administrator" {
  (rule, web) = ("assigns a server", Server { administrator: "ann" })
  expect allows(sample(), "olga", state => state.servers.put("web", web))
  expect breaks(rule, sample(), "olga", state => state.hand_over("urs", ["bo", "ann"]))

  user_id = each("ann", "cy", "urs", "key:db", "")
  expect breaks(rule, sample(), user_id, state => state.servers.put("web", web))
  expect breaks(rule, sample(), user_id, state => state.hand_over("cy", ["bo", "ann"]))
  expect breaks(rule, sample(), user_id, state => state.hand_over("ann", ["bo", "urs"]))
}

fn State.set_key(edit self, key_id: Text?) { @edit_server(server => server.key_id = key_id) }

test "only its administrator gives a server a key, and retirement ends it" {
  rule = "gives a server a key"
  expect allows(sample(), "ann", state => state.set_key("key:new"))
  for user_id in ["olga", "bo", "cy", "urs", "key:db", ""] {
    expect breaks(rule, sample(), user_id, state => state.set_key("key:new"))
    expect breaks(rule, sample(), user_id, state => state.set_key(none))
  }

  var demoted = sample()
  demoted.people.put("ann", Person { name: "ann", role: :auditor })
  expect breaks(rule, demoted, "ann", state => state.set_key("key:new"))

  with_key = Server { administrator: "ann", key_id: "key:new" }
  expect breaks(rule, sample(), "olga", state => state.servers.put("web", with_key))
  expect breaks(rule, with_explanation(), "urs", state => {
    state.decide_and_retire("urs", true)
    state.set_key("key:db")
  })
}

test "a server's key ends with its administrator's job" {
  rule = "administrator's job"
  expect breaks(rule, sample(), "olga", state => {
    state.hand_over("cy", ["bo", "ann"])
    state.set_key("key:db")
  })

  for ann in [
    Person { name: "ann", role: :auditor },
    Person { name: "ann", role: :administrator, has_left: true },
  ] {
    expect breaks(rule, sample(), "olga", state => state.people.put("ann", ann))
    expect allows(sample(), "olga", state => {
      state.people.put("ann", ann)
      state.set_key(none)
    })
  }
}

fn State.set_stage(edit self, stage: Stage) { @edit_server(server => server.stage = stage) }

fn State.cancel_retirement(edit self) {
  @set_stage(:in_service)
  @note_cancellation(@explanations.count_under("db"))
}

fn State.note_cancellation(edit self, explanations: Int) {
  @edit_server(server => server.explanations_at_cancellation = explanations)
}

test "its administrator decides to retire a server, and an auditor only completes that" {
  (rule, idle) = ("decides to retire", with_idle_server())
  expect allows(sample(), "ann", state => state.set_stage(:retiring))
  expect allows(with_explanation(), "ann", state => state.cancel_retirement())
  for user_id in ["olga", "cy", "urs", "key:db", ""] {
    expect breaks(rule, sample(), user_id, state => state.set_stage(:retiring))
    expect breaks(rule, with_explanation(), user_id, state => state.cancel_retirement())
    expect breaks(rule, idle, user_id, state => state.retire("idle", idle.report("idle")))
  }

  var canceled = with_explanation()
  canceled.set_stage(:in_service)
  expect breaks(rule, canceled, "urs", state => state.decide_and_retire("urs", true))

  retiring = Server { administrator: "ann", stage: :retiring }
  expect breaks(rule, sample(), "olga", state => state.servers.put("web", retiring))
}

test "a known record is never forgotten" {
  fewer = declared(4, :open, Ranges())
  expect breaks("never forgotten", sample(), "key:db", state => state.boots.put(("db", 1), fewer))
  expect breaks("never forgotten", sample(), "key:db", state => state.boots.remove(("db", 1)))
}

test "only a server says what it has produced" {
  for boot in [declared(6, :open, Ranges()), declared(5, :final, Ranges())] {
    expect allows(sample(), "key:db", state => state.boots.put(("db", 1), boot))
    expect breaks("has produced", sample(), "ann", state => state.boots.put(("db", 1), boot))
    expect breaks(
      "enrolled server's",
      sample(),
      "key:db",
      state => state.boots.put(("web", 1), boot),
    )
  }
}

test "a boot is an enrolled server's, and is numbered from 1" {
  var boot = Boot()
  boot.add_receipt("basel", Ranges.through(1))
  expect allows(sample(), "key:basel", state => state.boots.put(("db", 3), boot))
  expect breaks("numbered from 1", sample(), "key:basel", state => state.boots.put(("db", 0), boot))
  expect breaks(
    "numbered from 1",
    sample(),
    "key:basel",
    state => state.boots.put(("web", 1), boot),
  )
}

// An archive knows of 9 records, so a lower count forgets none.
fn behind_its_archive(produced: Int, ending: Ending) -> Boot {
  var boot = declared(produced, ending, Ranges())
  boot.add_receipt("basel", Ranges.through(9))
  boot
}

fn refuses_recount(ending: Ending, produced: Int, new_ending: Ending) -> Bool {
  var before = sample()
  before.boots.put(("db", 1), behind_its_archive(5, ending))
  later = behind_its_archive(produced, new_ending)
  broken = broken_rule(before, "key:db", state => state.boots.put(("db", 1), later))
  expect broken is none or broken == "a count never falls, and a closed boot stays as it closed"
  broken is not none
}

test "a count never falls, and a closed boot stays as it closed" {
  expect not refuses_recount(:open, 6, :closed) and refuses_recount(:open, 4, :open)
  for ending in [Ending.closed, :final] {
    expect not refuses_recount(ending, 5, :closed) and not refuses_recount(ending, 5, :final)
    expect refuses_recount(ending, 5, :open)
    expect refuses_recount(ending, each(4, 6), ending)
  }
}

test "only a server says what it holds" {
  holding = declared(5, :open, Ranges.through(5))
  var gone = declared(5, :open, Ranges())
  gone.leave_server()
  for (earlier, later) in [
    (holding, declared(5, :open, Ranges.through(2))),
    (holding, gone),
    (gone, holding),
    (gone, declared(5, :open, Ranges())),
  ] {
    var before = sample()
    before.boots.put(("db", 1), earlier)
    for user_id in ["key:db", "ann", "bo", "urs", "olga", "key:basel", ""] {
      if user_id == "key:db" {
        expect allows(before, user_id, state => state.boots.put(("db", 1), later))
      } else {
        expect breaks("what it holds", before, user_id, state => state.boots.put(("db", 1), later))
      }
    }
  }
}

test "only a server's check-in counts against a record that's past its count" {
  var before = sample(), boot = behind_its_archive(0, :open)
  for _ in 0..2 {
    before.boots.put(("db", 1), boot)
    boot.declare(Declaration { produced: 0, ending: :open, held: Ranges() })
    expect allows(before, "key:db", state => state.boots.put(("db", 1), boot))
    for user_id in ["ann", "key:basel", ""] {
      expect breaks("what it holds", before, user_id, state => state.boots.put(("db", 1), boot))
    }
  }
}

fn State.set_written_off(edit self, is_written_off: Bool) {
  @edit_server(server => server.is_written_off = is_written_off)
}

fn State.note_write_off(edit self, name: Str) {
  @history.put("2", Event { by: stamp_of("ann"), action: :wrote_off_server, subject: name })
}

test "only its administrator writes a server off, and only the server undoes that" {
  var dead = sample()
  dead.set_written_off(true)
  expect allows(sample(), "ann", state => {
    state.set_written_off(true)
    state.note_write_off("db")
  })

  expect allows(dead, "key:db", state => state.set_written_off(false))

  rule = "writes a server off"
  for user_id in ["bo", "cy", "urs", "olga", "key:basel", ""] {
    expect breaks(rule, sample(), user_id, state => state.set_written_off(true))
    expect breaks(rule, dead, user_id, state => state.set_written_off(false))
  }

  expect breaks(rule, sample(), "key:db", state => state.set_written_off(true))
  expect breaks(rule, dead, "ann", state => state.set_written_off(false))
}

test "a write-off is on record for good" {
  expect breaks("on record", sample(), "ann", state => state.set_written_off(true))
  expect breaks("on record", sample(), "ann", state => {
    state.set_written_off(true)
    state.note_write_off("web")
  })
}

test "a boot that only an archive knows of is on its server unless a check-in left it out" {
  var before = sample()
  before.edit_server(server => server.highest_listed_boot = 4)
  var present = Boot()
  present.add_receipt("basel", Ranges.through(1))
  var gone = copy present
  gone.leave_server()
  for (number, right, wrong) in [(3, gone, present), (5, present, gone)] {
    expect allows(before, "key:basel", state => state.boots.put(("db", number), right))
    expect breaks(
      "what it holds",
      before,
      "key:basel",
      state => state.boots.put(("db", number), wrong),
    )
  }
}

fn State.reach_boot(edit self, number: Int) {
  @edit_server(server => server.highest_listed_boot = number)
}

test "only a server says which boot it has reached" {
  var before = sample()
  before.reach_boot(2)
  expect allows(before, "key:db", state => state.reach_boot(3))
  expect breaks("has reached", before, "key:db", state => state.reach_boot(1))
  expect breaks(
    "has reached",
    before,
    each("ann", "olga", "key:basel"),
    state => state.reach_boot(3),
  )
}

test "only an archive adds to its receipts, and none is taken back" {
  expect allows(sample(), "key:basel", state => state.boots.put(("db", 2), confirmed("basel", 3)))
  expect breaks(
    "its receipts",
    sample(),
    "key:db",
    state => state.boots.put(("db", 2), confirmed("basel", 3)),
  )
  expect breaks(
    "its receipts",
    sample(),
    "key:basel",
    state => state.boots.put(("db", 2), confirmed("basel", 1)),
  )
  expect breaks(
    "its receipts",
    sample(),
    "key:basel",
    state => state.boots.put(("db", 1), confirmed("geneva", 1)),
  )
}

fn State.retire(edit self, name: Str, take report: Report, by: Str = "ann") {
  _ = @servers.update(name, server => {
    server.stage = :retired
    server.key_id = none
  })

  @statements.put(name, Statement { report, issued: stamp_of(by) })
}

// "idle" has signed off without producing a record, so its custody is complete.
fn with_idle_server() -> State {
  var state = sample()
  state.servers.put("idle", Server { administrator: "ann" })
  state.boots.put(("idle", 1), declared(0, :final, Ranges()))
  state
}

test "a retired server has a statement, and neither ever changes" {
  var before = with_idle_server()
  expect allows(before, "ann", state => state.retire("idle", before.report("idle")))
  expect breaks(
    "has a statement",
    before,
    "ann",
    state => _ = state.servers.update("idle", server => server.stage = :retired),
  )

  before.retire("idle", before.report("idle"))
  expect breaks("has a statement", before, "olga", state => state.servers.put("idle", Server {
    administrator: "ann",
  }))

  expect breaks("accounts for", before, "olga", state => state.statements.remove("idle"))
}

test "a statement accounts for every record, and is true" {
  before = with_idle_server()
  expect breaks("accounts for", before, "ann", state => state.retire("db", before.report("db")))
  expect breaks("is true", before, "ann", state => state.retire("db", before.report("idle")))
}

// Ann has explained the gaps of "db". Bo, who ran it before her, is now an auditor.
fn with_explanation() -> State {
  var state = sample()
  state.people.put("bo", Person { name: "bo", role: :auditor })
  _ = state.boots.update(("db", 1), boot => boot.leave_server())
  state.set_stage(:retiring)
  gaps = state.report("db").gaps
  state.explanations.put(("db", 1), Explanation { text: "Fire.", gaps, author: stamp_of("ann") })
  state
}

fn State.decide(edit self, by: Str, is_approved: Bool) {
  decision = Decision { is_approved, by: stamp_of(by), comment: none }
  _ = @explanations.update(("db", 1), explanation => explanation.decision = decision)
}

fn State.decide_and_retire(edit self, by: Str, is_approved: Bool) {
  @decide(by, is_approved)
  @retire("db", @report("db"), by)
  _ = @statements.update("db", statement => statement.explanation_number = 1)
}

test "retiring a server doesn't turn its outstanding records into gaps that were approved" {
  var before = with_explanation()
  explained = before.report("db")
  before.boots.put(("db", 1), declared(5, :open, Ranges.through(5)))
  expect breaks("is true", before, "urs", state => {
    state.decide_and_retire("urs", true)
    expect state.report("db") == explained
    _ = state.statements.update("db", statement => statement.report = explained)
  })
}

test "only an auditor who never ran a server decides on its gaps" {
  expect allows(with_explanation(), "urs", state => state.decide_and_retire("urs", true))
  for by in ["ann", "bo", "olga"] {
    expect breaks("never ran", with_explanation(), by, state => state.decide_and_retire(by, true))
  }

  expect breaks("never ran", with_explanation(), "urs", state => state.decide("vera", false))
}

test "approving an explanation retires its server" {
  expect allows(with_explanation(), "urs", state => state.decide("urs", false))
  expect breaks("retires its server", with_explanation(), "urs", state => state.decide("urs", true))
}

test "only an outside auditor retires a server with any write-off, explanation or incident" {
  var written_off = with_idle_server(), explained = with_idle_server()
  written_off.note_write_off("idle")
  explanation = Explanation { text: "Fire.", gaps: [], author: stamp_of("ann") }
  explained.explanations.put(("idle", 1), explanation)
  var reported = with_idle_server()
  reported.incidents.put(("idle", 1), incident_by("ann"))
  for before in [written_off, explained, reported] {
    expect breaks("outside auditor", before, "ann", state => {
      state.retire("idle", before.report("idle"))
    })
  }
}

test "a statement's gaps are the ones that were approved" {
  var before = with_explanation()
  expect breaks("accounts for", before, "urs", state => state.decide_and_retire("urs", false))

  before.boots.put(("db", 3), declared(1, :closed, Ranges()))
  expect breaks("accounts for", before, "urs", state => state.decide_and_retire("urs", true))
}

test "the administrator signs an explanation, and it's decided once" {
  var before = with_explanation()
  other = Explanation { text: "Flood.", gaps: [], author: stamp_of("ann") }
  expect allows(before, "ann", state => state.explanations.put(("db", 2), other))
  expect breaks("decided once", before, "urs", state => state.explanations.put(("db", 2), other))
  expect breaks("decided once", before, "ann", state => state.explanations.put(("db", 1), other))
  expect breaks("decided once", before, "ann", state => state.explanations.remove(("db", 1)))

  before.decide("urs", false)
  expect breaks("decided once", before, "urs", state => state.decide_and_retire("urs", true))
}

test "explanations are numbered, and only the latest is decided" {
  var before = with_explanation()
  other = Explanation { text: "Flood.", gaps: [], author: stamp_of("ann") }
  expect breaks("numbered", before, "ann", state => state.explanations.put(("db", 3), other))

  before.explanations.put(("db", 2), other)
  expect breaks("the latest", before, "urs", state => state.decide("urs", false))
  expect breaks("the latest", before, "urs", state => state.decide_and_retire("urs", true))
}

test "an explanation that was signed before a cancellation is never decided" {
  rule = "before a cancellation"
  expect breaks(rule, with_explanation(), "ann", state => state.set_stage(:in_service))
  expect breaks(rule, with_explanation(), "ann", state => state.note_cancellation(1))

  var again = with_explanation()
  again.cancel_retirement()
  again.set_stage(:retiring)
  expect breaks(rule, again, "urs", state => state.decide("urs", false))
  expect breaks(rule, again, "urs", state => state.decide_and_retire("urs", true))
  expect breaks(rule, again, "ann", state => state.note_cancellation(0))
}

fn incident_by(author: Str) -> Incident {
  Incident { text: "Leak.", findings: [], author: stamp_of(author) }
}

fn with_incident() -> State {
  var state = with_explanation()
  state.incidents.put(("db", 1), incident_by("ann"))
  state
}

fn State.decide_incident(edit self, by: Str, is_approved: Bool) {
  decision = Decision { is_approved, by: stamp_of(by), comment: none }
  _ = @incidents.update(("db", 1), incident => incident.decision = decision)
}

test "the administrator signs an incident, and it's decided once" {
  (rule, before) = ("decided once", with_incident())
  expect allows(before, "ann", state => state.incidents.put(("db", 2), incident_by("ann")))
  for by in ["bo", "cy", "urs", "olga", "key:db", ""] {
    expect breaks(rule, before, by, state => state.incidents.put(("db", 2), incident_by(by)))
  }

  expect breaks(rule, before, "ann", state => state.incidents.put(("db", 2), incident_by("cy")))

  widened = Incident { ..incident_by("ann"), findings: before.report("db").gaps }
  expect breaks(rule, before, "ann", state => state.incidents.put(("db", 1), widened))
  expect breaks(rule, before, "ann", state => state.incidents.remove(("db", 1)))

  var rejected = with_incident()
  rejected.decide_incident("urs", false)
  expect breaks(rule, rejected, "urs", state => state.decide_incident("urs", true))
}

test "only an auditor who has never run a server decides on its incidents" {
  var before = with_incident()
  is_approved = each(false, true)
  expect allows(before, "urs", state => state.decide_incident("urs", is_approved))

  before.people.put("ann", Person { name: "ann", role: :auditor })
  for by in ["ann", "bo", "cy", "olga", "key:db", ""] {
    expect breaks("never ran", before, by, state => state.decide_incident(by, is_approved))
  }
}

test "incidents are numbered, and only the latest is decided" {
  var before = with_incident()
  rule = "incidents are numbered"
  expect breaks(rule, before, "ann", state => state.incidents.put(("db", 3), incident_by("ann")))

  before.incidents.put(("db", 2), incident_by("ann"))
  expect breaks(rule, before, "urs", state => state.decide_incident("urs", true))
}

test "a server isn't retired while its latest incident is undecided" {
  var before = with_incident()
  expect breaks("is undecided", before, "urs", state => state.decide_and_retire("urs", true))

  before.decide_incident("urs", each(false, true))
  expect allows(before, "urs", state => state.decide_and_retire("urs", true))
}

test "an incident comes before retirement, and changes no server, boot or archive" {
  rule = "an incident comes before"
  expect breaks(rule, sample(), "ann", state => {
    state.incidents.put(("db", 1), incident_by("ann"))
    state.set_stage(:retiring)
  })

  var retired = with_idle_server()
  retired.retire("idle", retired.report("idle"))
  expect breaks(rule, retired, "ann", state => state.incidents.put(("idle", 1), incident_by("ann")))
}

fn State.snooze(edit self, time: Duration = 1h) { @snoozes.put("db", Moment.epoch() + time) }

test "only an auditor who has never run a server changes its snooze" {
  var before = with_explanation()
  before.snooze()
  expect allows(before, "urs", state => state.snooze(2h))
  expect allows(before, "urs", state => state.snoozes.remove("db"))
  expect breaks("its snooze", before, "urs", state => state.snoozes.put("web", Moment.epoch()))

  before.people.put("ann", Person { name: "ann", role: :auditor })
  for by in ["ann", "bo", "cy", "olga", "key:db", ""] {
    expect breaks("its snooze", before, by, state => state.snooze(2h))
    expect breaks("its snooze", before, by, state => state.snoozes.remove("db"))
  }
}

test "a snooze runs out within 90 days" {
  expect allows(sample(), "urs", state => state.snooze(7_776_000s))
  expect breaks("runs out", sample(), "urs", state => state.snooze(7_776_001s))
}

test "a snooze has run out at the time that it ends" {
  var state = sample()
  state.snooze()
  until = Moment.epoch() + 1h
  expect state.snoozed_until("db", until - 1us) == until
  expect state.snoozed_until("db", until) is none
}

test "a snooze changes no evidence" {
  expect breaks("a snooze changes", with_incident(), "urs", state => {
    state.snooze()
    match each(0..3) {
      0 => state.decide("urs", false)
      1 => state.decide_incident("urs", true)
      else => state.edit_server(server => server.last_check_in = Moment.epoch())
    }
  })
}

test "a stamp has its maker's id, and the time" {
  (rule, idle) = ("a stamp has", with_idle_server())
  expect breaks(rule, idle, "ann", state => state.retire("idle", idle.report("idle"), by: "urs"))

  backdated = Stamp { ..stamp_of("ann"), at: Moment.epoch() - 24h }
  for by in [backdated, stamp_of("urs")] {
    event = Event { by, action: :wrote_off_server, subject: "db" }
    expect breaks(rule, sample(), "ann", state => state.history.put("2", event))
  }

  explanation = Explanation { text: "Fire.", gaps: [], author: backdated }
  expect breaks(rule, sample(), "ann", state => state.explanations.put(("db", 1), explanation))

  incident = Incident { ..incident_by("ann"), author: backdated }
  expect breaks(rule, sample(), "ann", state => state.incidents.put(("db", 1), incident))

  decision = Decision { is_approved: false, by: Stamp { ..backdated, id: "urs" }, comment: none }
  expect breaks(rule, with_explanation(), "urs", state => {
    _ = state.explanations.update(("db", 1), row => row.decision = decision)
  })
}

fn is_missed(before: State, user_id: Str, make_edit: fn(edit State)) -> Bool {
  broken_by_just(before, user_id, make_edit) == "what a person changes is in the history"
}

test "what a person changes is in the history" {
  auditor = Person { name: "cy", role: :auditor }
  expect is_missed(sample(), "olga", state => state.people.put("cy", auditor))
  expect is_missed(sample(), "olga", state => state.archives.put("geneva", Archive {}))
  expect is_missed(sample(), "olga", state => state.hand_over("cy", ["bo", "ann"]))
  expect is_missed(sample(), "ann", state => state.set_key("key:new"))
  expect is_missed(with_explanation(), "urs", state => state.decide("urs", false))
  expect is_missed(sample(), "ann", state => state.incidents.put(("db", 1), incident_by("ann")))
  expect is_missed(sample(), "urs", state => state.snooze())
  expect broken_by_just(sample(), "key:db", state => state.leave_server("db", kept: Set())) is none

  var revived = sample()
  revived.note_write_off("db")
  expect is_missed(revived, "ann", state => state.set_written_off(true))
}

fn State.set_flag(edit self, upgrade: Upgrade, is_set: Bool) {
  match upgrade {
    :operators_and_keys => @has_mended_operators_and_keys = is_set
    :write_offs_boots_and_cancellations => @has_mended_write_offs_boots_and_cancellations = is_set
  }
}

fn Upgrade.refuses(self, make_edit: fn(edit State)) -> Bool {
  var before = with_explanation()
  before.reach_boot(2)
  before.set_written_off(true)
  before.boots.put(("db", 3), Boot())
  broken = broken_by_just(before, "", state => {
    state.set_flag(self, true)
    make_edit(edit state)
  })

  broken is not none
}

test "earlier data is upgraded once, and no evidence changes" {
  upgrade = each(Upgrade.all)
  expect not upgrade.refuses(_ => {})
  expect upgrade.refuses(state => state.set_stage(:in_service))
  expect upgrade.refuses(state => state.dismiss("cy"))
  expect upgrade.refuses(state => state.people.remove("ann"))
  expect upgrade.refuses(state => state.people.put("ann", Person { name: "ann", role: :operator }))
  expect upgrade.refuses(state => state.history.remove("1"))
  expect upgrade.refuses(state => state.note_write_off("db"))
  expect upgrade.refuses(state => state.archives.put("closed", Archive {}))
  for number in [1, 3] {
    expect upgrade.refuses(state => state.boots.remove(("db", number)))
  }

  expect upgrade.refuses(state => state.decide("urs", false))
  expect upgrade.refuses(state => state.incidents.put(("db", 1), incident_by("")))
  expect upgrade.refuses(state => state.snooze())
  statement = Statement { report: Report {}, issued: stamp_of("") }
  expect upgrade.refuses(state => state.statements.put("db", statement))

  var upgraded = sample()
  upgraded.set_flag(upgrade, true)
  expect broken_by_just(upgraded, "", state => state.set_flag(upgrade, false)) is not none
}

test "the upgrade of operators and keys may end a key, and not give one" {
  upgrade = Upgrade.operators_and_keys
  expect not upgrade.refuses(state => state.set_key(none))
  expect upgrade.refuses(state => state.set_key("key:new"))
}

fn State.edit_boot(edit self, number: Int, make_edit: fn(edit Boot)) {
  _ = @boots.update(("db", number), make_edit)
}

test "the upgrade of write-offs and boots only fills in what earlier data left out" {
  upgrade = Upgrade.write_offs_boots_and_cancellations
  expect not upgrade.refuses(state => state.reach_boot(3))
  expect upgrade.refuses(state => state.reach_boot(1))
  expect upgrade.refuses(state => state.set_written_off(false))
  expect upgrade.refuses(state => state.set_key(none))

  expect not upgrade.refuses(state => state.edit_boot(3, boot => boot.leave_server()))
  expect upgrade.refuses(state => state.edit_boot(2, boot => boot.leave_server()))
  expect upgrade.refuses(state => state.edit_boot(3, boot => {
    boot.leave_server()
    boot.add_receipt("basel", Ranges.through(1))
  }))
}
