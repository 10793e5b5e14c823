// Brings data from an earlier release under today's rules, at the first start on it.
import server/rules
import server/saved_state { Tx }
import ./machine_keys
import ./state { database, State }

pub fn run_once() {
  database.change(rules.no_caller(), (state, tx) => {
    if state.is_upgraded { return }
    tx.allow_when_full()
    end_outdated_keys(edit state, edit tx)
    state.is_upgraded = true
  })
}

fn end_outdated_keys(edit state: State, edit tx: Tx) {
  standing = standing_keys(state)
  for name, server in state.servers.all().to_map() {
    if server.key_id is not none and not standing.has(name) {
      machine_keys.end_server_key(edit state, edit tx, name)
      tx.log_after_commit("ended the key of server {name}, which had outlasted its administrator")
    }
  }
}

// Who asked for each server's latest key, if they have had the job ever since. Only the history
// shows a server that was handed back, or a role that was restored.
fn standing_keys(state: State) -> Map<Text, Text> {
  var askers = Map<Text, Text>()
  for row in state.history.all() {
    event = row.value()
    match event.action {
      :issued_server_key => askers[event.subject] = event.by.name
      :handed_over_server => _ = askers.swap_remove(event.subject)
      :changed_role if event.detail == "administrator" => {}
      :changed_role | :removed_person => askers.retain((_, asker) => asker != event.subject)
      else => {}
    }
  }

  askers
}
