// Signing an incident, and deciding on it.
part of state

fn keep_incident_rules(before: State, after: State, edit tx: Tx) {
  incident_is_fixed = after.incidents.all_changes(before.incidents, ((name, _), was, now) => {
    later = now else return false
    earlier = was
      else return later.decision is none
        and before.servers.get(name) is some(server)
        and before.is_administrator_of(server, tx.user_id)
    earlier.decision is none and later == Incident { ..earlier, decision: later.decision }
  })

  kept_incident_fixed =
    tx.keeps_rule("the administrator signs an incident, and it's decided once", incident_is_fixed)
  proved require kept_incident_fixed

  incident_by_outsider = after.incidents.all_changes(before.incidents, ((name, _), _, now) => {
    if now?.decision is none { return true }
    server = after.servers.get(name) else return false
    before.is_outside_auditor_of(server, tx.user_id)
  })

  kept_incident_outsider = tx.keeps_rule(
    "only an auditor who has never run a server decides on its incidents",
    incident_by_outsider,
  )
  proved require kept_incident_outsider

  incidents_in_order = after.incidents.all_changes(before.incidents, ((name, number), was, _) => {
    count = before.incidents.count_under(name)
    number == if was is none { count + 1 } else { count }
  })

  kept_incident_order =
    tx.keeps_rule("incidents are numbered, and only the latest is decided", incidents_in_order)
  proved require kept_incident_order

  // Counts, gaps and orders all come from these three tables.
  incidents_stand_apart = after.incidents.all_changes(before.incidents, ((name, _), _, _) => {
    after.servers.get(name)?.stage != :retired
      and is_unchanged(after.servers, before.servers)
      and is_unchanged(after.boots, before.boots)
      and is_unchanged(after.archives, before.archives)
  })

  kept_apart = tx.keeps_rule(
    "an incident comes before retirement, and changes no server, boot or archive",
    incidents_stand_apart,
  )
  proved require kept_apart
}
