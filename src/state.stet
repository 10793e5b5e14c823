// The stored data, and the rules that every change to it has to pass.
import json { Json }
import server/saved_state
import server/store

// The operator isn't one of these. That account comes from the settings, and has no Person.
pub type Role = administrator | auditor
pub Role is Json

// The operator's role in server/members.
pub const operator_level = 1

pub data Person { name: Text, role: Role }

pub type State {
  pub people: store.Table<Text, Person> = store.Table(),  // by account id
}

pub State is store.Tables

pub const database = saved_state.Database<State>.new()

pub State is saved_state.Stored {
  keeps_members = true

  fn rules(before: State, after: State, edit tx: saved_state.Tx) {
    // A new table won't compile until it's listed here.
    State { people } = after
    is_operator = tx.role >= operator_level

    roles_by_operator = people.all_changes(before.people, (_, _, _) => is_operator)
    tx.guard_rule("only the operator gives people their roles", roles_by_operator)
  }
}
