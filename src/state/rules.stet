// The rules that every change to the stored data has to pass. Each subject has a file in rules/.
// They don't call access.stet, or one slip there would change both a route and its rule.
part of state

pub State is saved_state.Stored {
  keeps_members = true

  fn rules(before: State, after: State, edit tx: Tx) {
    // A new table won't compile until it's listed here. Give it a rule too.
    State {
      people: _,
      history: _,
      archives: _,
      servers: _,
      boots: _,
      holes: _,
      statements: _,
      explanations: _,
      incidents: _,
      snoozes: _,
      has_mended_operators_and_keys: _,
      has_mended_invitation_codes: _,
      has_mended_write_offs_boots_and_cancellations: _,
    } = after

    // No person makes an upgrade, so it has one rule in place of the others.
    if upgrade_between(before, after) is some(upgrade) {
      kept_upgrade = tx.keeps_rule(
        "earlier data is upgraded once, and no evidence changes",
        upgrade.allows(before, after),
      )
      proved require kept_upgrade
      return
    }

    keep_operator_rules(before, after, edit tx)
    keep_record_rules(before, after, edit tx)
    keep_write_off_rules(before, after, edit tx)
    keep_explanation_rules(before, after, edit tx)
    keep_incident_rules(before, after, edit tx)
    keep_retirement_rules(before, after, edit tx)
    keep_key_rules(before, after, edit tx)
    keep_snooze_rules(before, after, edit tx)
    keep_history_rules(before, after, edit tx)
  }
}

fn State.is_administrator_of(self, server: Server, id: Str) -> Bool {
  server.administrator == id and @role_of(id) == :administrator
}

// An auditor who has never been responsible for the server.
fn State.is_outside_auditor_of(self, server: Server, id: Str) -> Bool {
  @role_of(id) == :auditor and not server.was_ever_run_by(id)
}

// No row was added, edited or removed.
inline fn is_unchanged<K: store.SavedKey, V: Equal + Copy + Owned, By: store.Indexes<K, V>>(
  after: store.Table<K, V, store.InMemory, By>,
  before: store.Table<K, V, store.InMemory, By>,
) -> Bool {
  after.all_changes(before, (_, _, _) => false)
}
