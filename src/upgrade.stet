// Brings data from an earlier release under today's rules, at the first start on it.
import server/rules
import server/saved_state { Tx }
import ./machine_keys
import ./people
import ./state { database, Person, State, operator_level }

pub fn run_once() {
  database.change(rules.no_caller(), (state, tx) => {
    if state.is_upgraded { return }
    tx.allow_when_full()
    list_operators(edit state, tx)
    note_key_issuers(edit state)
    end_outdated_keys(edit state, edit tx)
    state.is_upgraded = true
  })

  // A later release added this, so data that has had the change above may still need it.
  database.change(rules.no_caller(), (state, tx) => {
    if state.are_invitations_upgraded { return }
    tx.allow_when_full()
    people.end_outdated_invitations(state, edit tx)
    state.are_invitations_upgraded = true
  })
}

fn list_operators(edit state: State, tx: Tx) {
  for member in tx.members.list().items {
    if member.role >= operator_level {
      state.people.insert(member.id, Person { name: member.name, role: :operator })
    }
  }
}

fn note_key_issuers(edit state: State) {
  var issuers = Map<Text, Text>()
  for row in state.history.all() {
    event = row.value()
    if event.action == :issued_archive_key { issuers[event.subject] = event.by.id }
  }

  for name, id in issuers {
    _ = state.archives.update(name, archive => {
      if archive.key_id is not none { archive.key_issuer = id }
    })
  }
}

fn end_outdated_keys(edit state: State, edit tx: Tx) {
  standing = standing_keys(state)
  for name, server in state.servers.all().to_map() {
    if server.key_id is not none and not standing.has(name) {
      machine_keys.end_server_key(edit state, edit tx, name)
      tx.log_after_commit("ended the key of server {name}, which had outlasted its administrator")
    }
  }
}

// Who asked for each server's latest key, if they have had the job ever since. Only the history
// shows a server that was handed back, or a role that was restored.
fn standing_keys(state: State) -> Map<Text, Text> {
  var askers = Map<Text, Text>()
  for row in state.history.all() {
    event = row.value()
    match event.action {
      :issued_server_key => askers[event.subject] = event.by.name
      :handed_over_server => _ = askers.swap_remove(event.subject)
      :changed_role if event.detail == "administrator" => {}
      :changed_role | :removed_person => askers.retain((_, asker) => asker != event.subject)
      else => {}
    }
  }

  askers
}
