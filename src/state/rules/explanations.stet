// Signing an explanation, and deciding on it.
part of state

fn keep_explanation_rules(before: State, after: State, edit tx: Tx) {
  signed_is_fixed = after.explanations.all_changes(before.explanations, ((name, _), was, now) => {
    later = now else return false
    earlier = was
      else return later.decision is none
        and later.author.id == tx.user_id
        and before.servers.get(name)?.administrator == tx.user_id
    earlier.decision is none and later == Explanation { ..earlier, decision: later.decision }
  })

  kept_signed =
    tx.keeps_rule("the administrator signs an explanation, and it's decided once", signed_is_fixed)
  proved require kept_signed

  // An approved server is retired, so its approver can't become its administrator afterward.
  decided_by_outsider = after.explanations.all_changes(before.explanations, ((name, _), _, now) => {
    decision = now?.decision else return true
    server = after.servers.get(name) else return false
    decision.by.id == tx.user_id
      and before.is_outside_auditor_of(server, tx.user_id)
      and (server.stage == :retired or not decision.is_approved)
  })

  kept_outsider =
    tx.keeps_rule("only an auditor who never ran a server decides on its gaps", decided_by_outsider)
  proved require kept_outsider

  decides_latest = after.explanations.all_changes(before.explanations, ((name, number), was, _) => {
    count = before.explanations.count_under(name)
    number == if was is none { count + 1 } else { count }
  })

  kept_latest =
    tx.keeps_rule("explanations are numbered, and only the latest is decided", decides_latest)
  proved require kept_latest

  cancellations_are_noted = after.servers.all_changes(before.servers, (name, was, now) => {
    noted = now?.explanations_at_cancellation
    if was?.stage == :retiring and now?.stage == :in_service {
      return noted == after.explanations.count_under(name)
    }

    noted == (was?.explanations_at_cancellation else 0)
  })

  // Only an approval lets an explanation retire a server.
  canceled_stay_undecided = after.explanations.all_changes(
    before.explanations,
    ((name, number), _, now) => {
      server = after.servers.get(name) else return false
      now?.decision is none or number > server.explanations_at_cancellation
    },
  )

  kept_canceled = tx.keeps_rule(
    "an explanation that was signed before a cancellation is never decided",
    cancellations_are_noted and canceled_stay_undecided,
  )
  proved require kept_canceled
}
