// When a server is retired and by whom, and what its statement says.
part of state

fn keep_retirement_rules(before: State, after: State, edit tx: Tx) {
  retires_with_statement = after.servers.all_changes(before.servers, (name, was, now) => {
    was?.stage != :retired and (now?.stage != :retired or after.statements.has(name))
  })

  kept_retirement =
    tx.keeps_rule("a retired server has a statement, and never changes", retires_with_statement)
  proved require kept_retirement

  all_accounted_for = after.statements.all_changes(before.statements, (name, was, now) => {
    was is none and now is some(statement) and after.is_accounted_for(name, statement)
  })

  kept_accounted_for =
    tx.keeps_rule("a statement accounts for every record, and never changes", all_accounted_for)
  proved require kept_accounted_for

  // It's the report from just before, since retiring turns whatever is outstanding into gaps.
  statements_are_true = after.statements.all_changes(before.statements, (name, _, now) => {
    now?.report == before.report(name)
      and is_unchanged(after.boots, before.boots)
      and is_unchanged(after.archives, before.archives)
  })

  kept_true = tx.keeps_rule("a statement is true when it's issued", statements_are_true)
  proved require kept_true

  stages_by_administrator = after.servers.all_changes(before.servers, (name, was, now) => {
    later = now else return false
    earlier = was else return later.stage == :in_service
    if later.stage == earlier.stage { return true }
    if later.stage == :retired and after.statements.get(name)?.explanation_number is not none {
      return earlier.stage == :retiring and before.role_of(tx.user_id) == :auditor
    }

    before.is_administrator_of(earlier, tx.user_id)
  })

  kept_stages = tx.keeps_rule(
    "its administrator decides to retire a server, and an auditor only completes that",
    stages_by_administrator,
  )
  proved require kept_stages

  retired_by_outsider = after.servers.all_changes(before.servers, (name, _, now) => {
    later = now else return false
    was_in_doubt = after.history.count_by(it => it.write_offs, name) > 0
      or after.explanations.count_under(name) > 0
      or after.incidents.count_under(name) > 0
    if later.stage != :retired or not was_in_doubt { return true }
    after.statements.get(name)?.explanation_number is not none
      and before.is_outside_auditor_of(later, tx.user_id)
  })

  kept_retired_by_outsider = tx.keeps_rule(
    "only an outside auditor retires a server with any write-off, explanation or incident",
    retired_by_outsider,
  )
  proved require kept_retired_by_outsider

  incidents_are_decided = after.servers.all_changes(before.servers, (name, _, now) => {
    now?.stage != :retired or not after.has_undecided_incident(name)
  })

  kept_decided = tx.keeps_rule(
    "a server isn't retired while its latest incident is undecided",
    incidents_are_decided,
  )
  proved require kept_decided
}

fn State.is_accounted_for(self, name: Str, statement: Statement) -> Bool {
  if @servers.get(name)?.stage != :retired { return false }
  number = statement.explanation_number else return statement.report.is_complete()
  explanation = @explanations.get((name, number)) else return false
  explanation.decision?.is_approved == true
    and explanation.gaps == statement.report.gaps
    and statement.report.outstanding.is_empty()
}
