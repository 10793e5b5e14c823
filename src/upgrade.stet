// Brings data from an earlier release under today's rules, at the first start on it.
import server/rules
import server/saved_state { Tx }
import ./boots { Boot }
import ./machine_keys
import ./people
import ./state { database, Event, Person, Server, State, operator_level }

// Each upgrade came with another release, so data may have had some of them and not the rest.
// That's why each has its own flag. state/rules/upgrades.stet says what they may change.
pub fn run_all() {
  mend_operators_and_keys()
  mend_invitation_codes()
  mend_write_offs_boots_and_cancellations()
}

// Operators weren't among the people, and a key outlasted the job of whoever asked for it.
fn mend_operators_and_keys() {
  database.change(rules.no_caller(), (state, tx) => {
    if state.has_mended_operators_and_keys { return }
    tx.allow_when_full()
    list_operators(edit state, tx)
    note_key_issuers(edit state)
    end_outdated_keys(edit state, edit tx)
    state.has_mended_operators_and_keys = true
  })
}

// An invitation's code outlasted the operator who was given it.
fn mend_invitation_codes() {
  database.change(rules.no_caller(), (state, tx) => {
    if state.has_mended_invitation_codes { return }
    tx.allow_when_full()
    people.end_outdated_invitations(state, edit tx)
    state.has_mended_invitation_codes = true
  })
}

// A server didn't keep its write-off, its highest listed boot, or which explanations were canceled.
fn mend_write_offs_boots_and_cancellations() {
  database.change(rules.no_caller(), (state, tx) => {
    if state.has_mended_write_offs_boots_and_cancellations { return }
    tx.allow_when_full()
    for name in state.servers.all().keys() {
      mend_write_off(edit state, name)
      mend_highest_listed_boot(edit state, name)
    }

    mend_cancellations(edit state)
    state.has_mended_write_offs_boots_and_cancellations = true
  })
}

fn list_operators(edit state: State, tx: Tx) {
  for member in tx.members.list().items {
    if member.role >= operator_level {
      state.people.insert(member.id, Person { name: member.name, role: :operator })
    }
  }
}

fn note_key_issuers(edit state: State) {
  var issuers = Map<Text, Text>()
  for row in state.history.all() {
    event = row.value()
    if event.action == :issued_archive_key { issuers[event.subject] = event.by.id }
  }

  for name, id in issuers {
    _ = state.archives.update(name, archive => {
      if archive.key_id is not none { archive.key_issuer = id }
    })
  }
}

fn end_outdated_keys(edit state: State, edit tx: Tx) {
  standing = standing_keys(state)
  for name, server in state.servers.all().to_map() {
    if server.key_id is not none and not standing.has(name) {
      machine_keys.end_server_key(edit state, edit tx, name)
      tx.log_after_commit("ended the key of server {name}, which had outlasted its administrator")
    }
  }
}

// Who asked for each server's latest key, if they have had the job ever since. Only the history
// shows a server that was handed back, or a role that was restored.
fn standing_keys(state: State) -> Map<Text, Text> {
  var askers = Map<Text, Text>()
  for row in state.history.all() {
    event = row.value()
    match event.action {
      :issued_server_key => askers[event.subject] = event.by.name
      :handed_over_server => _ = askers.swap_remove(event.subject)
      :changed_role if event.detail == "administrator" => {}
      :changed_role | :removed_person => askers.retain((_, asker) => asker != event.subject)
      else => {}
    }
  }

  askers
}

// The first release kept a write-off only in the history, and by taking each boot off the server.
fn mend_write_off(edit state: State, name: Str) {
  write_offs = state.history.all_with_key(it => it.write_offs, name)
  latest = write_offs.reversed().limit(1).values().first() else return

  // Only a check-in puts a listed boot back, which shows even if the clock was set back meanwhile.
  if state.boots.all_with_key(it => it.on_server, name).values().any(was_listed) { return }
  _ = state.servers.update(name, server => {
    has_checked_in = server.last_check_in is some(at) and at > latest.by.at
    if not has_checked_in { server.is_written_off = true }
  })
}

// Nor did it keep the highest boot that was listed, so a receipt could put a lower one on the
// server.
fn mend_highest_listed_boot(edit state: State, name: Str) {
  server = state.servers.get(name) else return
  boots = state.boots.all().under(name).to_list()
  highest = boots.last_where(((_, boot)) => was_listed(boot))?.0.1 else return
  if highest <= server.highest_listed_boot { return }

  // Boots up to the saved number are right already, since the check-in that saved it saw to them.
  state.servers.put(name, Server { ..server, highest_listed_boot: highest })
  for (key, _) in boots {
    if server.highest_listed_boot < key.1 < highest {
      _ = state.boots.update(key, boot => if not was_listed(boot) { boot.leave_server() })
    }
  }
}

// A boot that only archives have reported is open, has produced nothing, and has a receipt. One
// that was listed may look the same, and then counts as unlisted.
fn was_listed(boot: Boot) -> Bool {
  boot.ending != :open or boot.produced > 0 or boot.receipts.is_empty()
}

// The history is in the order that things happened, even if the clock was set back.
fn mend_cancellations(edit state: State) {
  var signed = Map<Text, Int>(), canceled = Map<Text, Int>()
  for row in state.history.all() {
    Event { action, subject, .. } = row.value()
    if action == :explained_gaps { signed.increment(subject) }
    if action == :canceled_retirement and signed.get(subject) is some(count) {
      canceled[subject] = count
    }
  }

  for name, count in canceled {
    _ = state.servers.update(name, server => server.explanations_at_cancellation = count)
  }
}
