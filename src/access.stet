// Who may do what. The operator's own routes say so by taking an `http.Staff`.
import error
import server/http { SignedIn }
import server/saved_state { Tx }
import ./state { State, operator_level }

// The operator and the auditors may read everything.
fn sees_everything(state: State, caller: SignedIn<Text>) -> Bool {
  caller.role >= operator_level or state.role_of(caller.id) == :auditor
}

pub fn check_sees_everything(state: State, caller: SignedIn<Text>) {
  if not sees_everything(state, caller) { fail error.forbidden(code: "not_allowed") }
}

pub fn check_is_operator(tx: Tx) {
  if tx.role < operator_level { fail error.forbidden(code: "not_allowed") }
}
