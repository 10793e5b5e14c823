// Signing an explanation or an incident, and deciding on it.
part of state

// These hold for both.
fn keep_signing_rules<T: Signed>(
  before: State,
  after: State,
  rows_before: Numbered<T>,
  rows: Numbered<T>,
  edit tx: Tx,
) {
  signed_is_fixed = rows.all_changes(rows_before, ((name, _), was, now) => {
    later = now else return false
    earlier = was
      else return later.verdict() is none
        and later.signer().id == tx.user_id
        and before.servers.get(name) is some(server)
        and before.is_administrator_of(server, tx.user_id)
    earlier.verdict() is none and later == earlier.with_decision(later.verdict())
  })

  kept_signed = tx.keeps_rule(
    "the administrator signs an explanation or an incident, and it's decided once",
    signed_is_fixed,
  )
  proved require kept_signed

  decided_by_outsider = rows.all_changes(rows_before, ((name, _), _, now) => {
    row = now else return true
    decision = row.verdict() else return true
    server = after.servers.get(name) else return false
    decision.by.id == tx.user_id and before.is_outside_auditor_of(server, tx.user_id)
  })

  kept_outsider = tx.keeps_rule(
    "only an auditor who never ran a server decides on its explanations and incidents",
    decided_by_outsider,
  )
  proved require kept_outsider

  decides_latest = rows.all_changes(rows_before, ((name, number), was, _) => {
    count = rows_before.count_under(name)
    number == if was is none { count + 1 } else { count }
  })

  kept_latest = tx.keeps_rule(
    "explanations and incidents are numbered, and only the latest is decided",
    decides_latest,
  )
  proved require kept_latest
}

fn keep_explanation_rules(before: State, after: State, edit tx: Tx) {
  keep_signing_rules(before, after, before.explanations, after.explanations, edit tx)

  // So its approver can't become its administrator afterward.
  approval_retires = after.explanations.all_changes(before.explanations, ((name, _), _, now) => {
    now?.decision?.is_approved != true or after.servers.get(name)?.stage == :retired
  })

  kept_approval = tx.keeps_rule("approving an explanation retires its server", approval_retires)
  proved require kept_approval

  cancellations_are_noted = after.servers.all_changes(before.servers, (name, was, now) => {
    noted = now?.explanations_at_cancellation
    if was?.stage == :retiring and now?.stage == :in_service {
      return noted == after.explanations.count_under(name)
    }

    noted == (was?.explanations_at_cancellation else 0)
  })

  // Only an approval lets an explanation retire a server.
  canceled_stay_undecided = after.explanations.all_changes(
    before.explanations,
    ((name, number), _, now) => {
      server = after.servers.get(name) else return false
      now?.decision is none or number > server.explanations_at_cancellation
    },
  )

  kept_canceled = tx.keeps_rule(
    "an explanation that was signed before a cancellation is never decided",
    cancellations_are_noted and canceled_stay_undecided,
  )
  proved require kept_canceled
}

fn keep_incident_rules(before: State, after: State, edit tx: Tx) {
  keep_signing_rules(before, after, before.incidents, after.incidents, edit tx)

  // Counts, gaps and orders all come from these three tables.
  incidents_stand_apart = after.incidents.all_changes(before.incidents, ((name, _), _, _) => {
    after.servers.get(name)?.stage != :retired
      and is_unchanged(after.servers, before.servers)
      and is_unchanged(after.boots, before.boots)
      and is_unchanged(after.archives, before.archives)
  })

  kept_apart = tx.keeps_rule(
    "an incident comes before retirement, and changes no server, boot or archive",
    incidents_stand_apart,
  )
  proved require kept_apart
}
