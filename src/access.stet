// Who may do what.
import error
import server/account { Password }
import server/http { SignedIn }
import server/members
import server/saved_state { Tx }
import ./state { Server, State, operator_level }

// Operators and auditors may read everything.
fn sees_everything(state: State, caller: SignedIn<Text>) -> Bool {
  caller.role >= operator_level or state.role_of(caller.id) == :auditor
}

pub fn check_sees_everything(state: State, caller: SignedIn<Text>) {
  if not sees_everything(state, caller) { fail error.forbidden(code: "not_allowed") }
}

// `State.rules` needs this in each of an operator's changes, even if the route takes `http.Staff`.
pub fn check_is_operator(state: State, tx: Tx) {
  if tx.role < operator_level or state.role_of(tx.user_id) != :operator {
    fail error.forbidden(code: "not_allowed")
  }
}

// Returns what the library needs to disable an account. An operator may remove anyone but
// themselves, so one always remains. `members.as_staff` wouldn't let them remove another operator.
pub fn permission_to_remove(state: State, tx: Tx, id: Str) -> members.Permission {
  check_is_operator(state, tx)
  if id == tx.user_id {
    fail error.conflict("An operator can't remove themselves.", code: "is_operator")
  }

  members.allowed_by_app()
}

// Returns what the library needs to end someone's code, if they haven't joined and the operator who
// last invited them has been removed.
pub fn permission_to_end_invitation(state: State, member: members.Member) -> members.Permission? {
  if not member.invited or member.disabled { return none }
  invitations = state.history.all_with_key(it => it.invitations, member.name).values()
  latest = invitations.last() else panic("every invitation is in the history")
  if state.role_of(latest.by.id) == :operator { none } else { members.allowed_by_app() }
}

fn administers(state: State, person_id: Str, server: Server) -> Bool {
  server.administrator == person_id and state.role_of(person_id) == :administrator
}

pub fn may_see(state: State, caller: SignedIn<Text>, server: Server) -> Bool {
  claim result
    == (caller.role >= operator_level
      or state.role_of(caller.id) == :auditor
      or (state.role_of(caller.id) == :administrator and server.administrator == caller.id))

  sees_everything(state, caller) or administers(state, caller.id, server)
}

// Another administrator's server gets 404, as if it didn't exist.
pub fn server_to_read(state: State, caller: SignedIn<Text>, name: Str) -> Server {
  claim succeeds == (state.servers.row(name) is some(row) and may_see(state, caller, row))

  server = error.found(state.servers.get(name))
  if not may_see(state, caller, server) { fail error.not_found() }
  server
}

pub fn server_to_administer(state: State, tx: Tx, name: Str) -> Server {
  if state.role_of(tx.user_id) != :administrator { fail error.forbidden(code: "not_allowed") }
  server = error.found(state.servers.get(name))
  if not administers(state, tx.user_id, server) { fail error.not_found() }
  server.check_not_retired()
  server
}

// Fails unless the change is being made with this server's key.
pub fn calling_server(state: State, tx: Tx, name: Str) -> Server {
  server = state.servers.get(name) else fail error.forbidden(code: "not_allowed")
  if server.key_id != tx.user_id { fail error.forbidden(code: "not_allowed") }
  server.check_not_retired()
  server
}

// Fails unless the change is being made with this archive's key.
pub fn check_is_archive(state: State, tx: Tx, name: Str) {
  if state.archives.get(name)?.key_id != tx.user_id { fail error.forbidden(code: "not_allowed") }
}

// Returns the server, if the change is made by an auditor who has never been responsible for it.
pub fn server_to_audit(state: State, tx: Tx, name: Str) -> Server {
  if state.role_of(tx.user_id) != :auditor { fail error.forbidden(code: "not_allowed") }
  server = error.found(state.servers.get(name))
  if server.was_ever_run_by(tx.user_id) {
    fail error.forbidden("You have been responsible for this server.", code: "own_server")
  }

  server
}

// This request has checked that the password is the caller's.
pub spec fn is_signed(caller: SignedIn<Text>, password: Password) -> Bool {
  members.confirm_password(_, caller, password, _) returned _
}
