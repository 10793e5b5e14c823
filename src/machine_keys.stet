// The keys that servers and archives sign in with. Each machine has one at a time.
import json { Json }
import client/new_token { NewToken }
import server/account { Password }
import server/api_keys
import server/http { SignedIn }
import server/saved_state { Tx }
import ./state { State }

// For the routes that machines call. People's sessions don't work there.
pub const route_options = http.Options { caller_kinds: ["team_key"], max_body: 2_000_000 }

pub type Machine = server | archive

// A key outlasts the session that asks for it, so that takes the password.
pub data KeyRequest is Json { password: Password }

// Ends the machine's earlier key, and returns the caller id that the new one signs in as.
pub fn issue(
  edit tx: Tx,
  by: SignedIn<Text>,
  machine: Machine,
  name: Str,
  token: NewToken,
) -> Text {
  revoke(edit tx, machine, name)
  key = api_keys.add(edit tx, by, name, token, rights: :team(owner(machine, name)))
  "key:{key.id}"
}

pub fn revoke(edit tx: Tx, machine: Machine, name: Str) {
  api_keys.revoke_team_keys(edit tx, owner(machine, name))
}

pub fn end_server_key(edit state: State, edit tx: Tx, name: Str) {
  revoke(edit tx, :server, name)
  _ = state.servers.update(name, server => server.key_id = none)
}

// Ends the keys of the servers that this person administers.
pub fn end_server_keys(edit state: State, edit tx: Tx, person_id: Str) {
  for name in state.servers.all_with_key(it => it.keys, person_id).keys() {
    end_server_key(edit state, edit tx, name)
  }

  // The proof of `State.rules` can't see that the loop misses none.
  if state.servers.count_by(it => it.keys, person_id) != 0 { panic("a key was left") }
}

// Ends the archives' keys that this person asked for. The archives stay in use.
pub fn end_archive_keys(edit state: State, edit tx: Tx, person_id: Str) {
  for name in state.archives.all_with_key(it => it.keys, person_id).keys() {
    revoke(edit tx, :archive, name)
    _ = state.archives.update(name, archive => {
      archive.key_id = none
      archive.key_issuer = none
    })
  }

  if state.archives.count_by(it => it.keys, person_id) != 0 { panic("a key was left") }
}

fn owner(machine: Machine, name: Str) -> Text { "{machine.name}:{name}" }
