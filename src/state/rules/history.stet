// The history, and the stamps that say who did what.
part of state

fn keep_history_rules(before: State, after: State, edit tx: Tx) {
  kept_history = tx.keeps_rule(
    "history is only added to",
    after.history.all_old_rows(before.history, _ => false),
  )
  proved require kept_history

  stamps_are_true = after.history.all_changes(
    before.history,
    (_, _, now) => is_stamp_of(tx, now?.by),
  )
    and after.statements.all_changes(before.statements, (_, _, now) => is_stamp_of(tx, now?.issued))
    and are_stamped_by(tx, after.explanations, before.explanations)
    and are_stamped_by(tx, after.incidents, before.incidents)

  kept_stamps = tx.keeps_rule("a stamp has its maker's id, and the time", stamps_are_true)
  proved require kept_stamps

  // Of the changes to these tables, the history leaves out only check-ins and receipts.
  is_by_machine = is_unchanged(after.people, before.people)
    and is_unchanged(after.archives, before.archives)
    and is_unchanged(after.explanations, before.explanations)
    and is_unchanged(after.incidents, before.incidents)
    and is_unchanged(after.snoozes, before.snoozes)
    and after.servers.all_changes(before.servers, (_, was, now) => {
      earlier = was else return false
      later = now else return false
      Server { last_check_in, highest_listed_boot, is_written_off, .. } = later
      later == Server { ..earlier, last_check_in, highest_listed_boot, is_written_off }
        and earlier.key_id == tx.user_id
    })

  is_recorded = is_by_machine or after.history.size() > before.history.size()
  kept_recorded = tx.keeps_rule("what a person changes is in the history", is_recorded)
  proved require kept_recorded
}

fn is_stamp_of(tx: Tx, made: Stamp?) -> Bool { made?.id == tx.user_id and made?.at == tx.now }

// A new row has the stamp as its author's, and an edited one as its decision's.
fn are_stamped_by<T: Signed>(tx: Tx, rows: Numbered<T>, rows_before: Numbered<T>) -> Bool {
  rows.all_changes(rows_before, (_, was, now) => {
    row = now else return false
    is_stamp_of(tx, if was is none { row.signer() } else { row.verdict()?.by })
  })
}
