// What only an operator changes: people's roles, the archives, and who runs each server.
part of state

fn keep_operator_rules(before: State, after: State, edit tx: Tx) {
  // Only someone whom auditors see as an operator acts as one. They're still one after the change,
  // so whoever is removed, an operator remains.
  is_operator = tx.role >= operator_level and after.role_of(tx.user_id) == :operator

  roles_by_operator = after.people.all_changes(before.people, (_, _, _) => is_operator)
  kept_roles = tx.keeps_rule("only an operator gives people their roles", roles_by_operator)
  proved require kept_roles

  // An operator's row is added as their own change, by the start that makes their account.
  operators_are_fixed = after.people.all_changes(before.people, (id, was, now) => {
    later = now else return false
    earlier = was else return later.role != :operator or id == tx.user_id
    if earlier.role != :operator { return later.role != :operator }
    later == Person { ..earlier, has_left: true }
  })

  kept_operators =
    tx.keeps_rule("nobody is made an operator, and an operator can only leave", operators_are_fixed)
  proved require kept_operators

  archives_by_operator = after.archives.all_changes(before.archives, (_, was, now) => {
    is_operator and now is not none and was?.is_withdrawn != true
  })

  kept_archives = tx.keeps_rule(
    "only an operator changes archives, and a withdrawal is final",
    archives_by_operator,
  )
  proved require kept_archives

  remembers_administrators = after.servers.all_changes(before.servers, (_, was, now) => {
    earlier = was else return true
    later = now else return false
    later.was_ever_run_by(earlier.administrator)
      and earlier.former_administrators.all(id => later.was_ever_run_by(id))
  })

  kept_administrators =
    tx.keeps_rule("nobody's responsibility for a server is forgotten", remembers_administrators)
  proved require kept_administrators

  assigned_by_operator = after.servers.all_changes(before.servers, (_, was, now) => {
    later = now else return false
    is_same = was?.administrator == later.administrator
      and was?.former_administrators == later.former_administrators
    is_same or (is_operator and after.role_of(later.administrator) == :administrator)
  })

  kept_assignments = tx.keeps_rule(
    "only an operator assigns a server, and only to an administrator",
    assigned_by_operator,
  )
  proved require kept_assignments
}
