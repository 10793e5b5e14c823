// Who snoozes a server, and for how long.
part of state

fn keep_snooze_rules(before: State, after: State, edit tx: Tx) {
  snoozed_by_outsider = after.snoozes.all_changes(before.snoozes, (name, _, _) => {
    server = after.servers.get(name) else return false
    before.is_outside_auditor_of(server, tx.user_id)
  })

  kept_snooze_outsider = tx.keeps_rule(
    "only an auditor who has never run a server changes its snooze",
    snoozed_by_outsider,
  )
  proved require kept_snooze_outsider

  snoozes_run_out = after.snoozes.all_changes(before.snoozes, (_, _, now) => {
    until = now else return true
    until <= tx.now + 24h * 90
  })

  kept_run_out = tx.keeps_rule("a snooze runs out within 90 days", snoozes_run_out)
  proved require kept_run_out

  // Counts, gaps, orders, findings and statements all come from these tables.
  snoozes_stand_apart = after.snoozes.all_changes(before.snoozes, (_, _, _) => {
    is_unchanged(after.servers, before.servers)
      and is_unchanged(after.boots, before.boots)
      and is_unchanged(after.archives, before.archives)
      and is_unchanged(after.statements, before.statements)
      and is_unchanged(after.explanations, before.explanations)
      and is_unchanged(after.incidents, before.incidents)
  })

  kept_snoozes_apart = tx.keeps_rule("a snooze changes no evidence", snoozes_stand_apart)
  proved require kept_snoozes_apart
}
