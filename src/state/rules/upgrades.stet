// What the upgrades in upgrade.stet may change.
part of state

// The upgrade of invitation codes isn't here, because it needs no exception. The codes are in the
// library's tables, so it changes none of State's, and passes the usual rules.
type Upgrade = operators_and_keys | write_offs_boots_and_cancellations

// A change is an upgrade if it changes that upgrade's flag. With a loop over `Upgrade.all` here,
// the rule isn't proved.
fn upgrade_between(before: State, after: State) -> Upgrade? {
  if after.has_mended_operators_and_keys != before.has_mended_operators_and_keys {
    return :operators_and_keys
  }

  if after.has_mended_write_offs_boots_and_cancellations
      != before.has_mended_write_offs_boots_and_cancellations {
    return :write_offs_boots_and_cancellations
  }

  none
}

fn State.has_had(self, upgrade: Upgrade) -> Bool {
  match upgrade {
    :operators_and_keys => @has_mended_operators_and_keys
    :write_offs_boots_and_cancellations => @has_mended_write_offs_boots_and_cancellations
  }
}

fn Upgrade.allows(self, before: State, after: State) -> Bool {
  after.has_had(self)
    and is_unchanged(after.history, before.history)
    and is_unchanged(after.statements, before.statements)
    and is_unchanged(after.explanations, before.explanations)
    and is_unchanged(after.incidents, before.incidents)
    and is_unchanged(after.snoozes, before.snoozes)
    and match self {
      :operators_and_keys => mends_only_operators_and_keys(before, after)
      :write_offs_boots_and_cancellations => mends_only_servers_and_boots(before, after)
    }
}

fn mends_only_operators_and_keys(before: State, after: State) -> Bool {
  lists_operators =
    after.people.all_changes(before.people, (_, was, now) => was is none and now?.role == :operator)

  notes_issuers = after.archives.all_changes(before.archives, (_, was, now) => {
    was is some(earlier) and now == Archive { ..earlier, key_issuer: now?.key_issuer }
  })

  ends_keys = after.servers.all_changes(before.servers, (_, was, now) => {
    was is some(earlier) and now == Server { ..earlier, key_id: none }
  })

  lists_operators and notes_issuers and ends_keys and is_unchanged(after.boots, before.boots)
}

fn mends_only_servers_and_boots(before: State, after: State) -> Bool {
  fills_in_servers = after.servers.all_changes(before.servers, (_, was, now) => {
    earlier = was else return false
    later = now else return false
    Server { highest_listed_boot, is_written_off, explanations_at_cancellation, .. } = later
    later == Server { ..earlier, highest_listed_boot, is_written_off, explanations_at_cancellation }
      and highest_listed_boot >= earlier.highest_listed_boot
      and (is_written_off or not earlier.is_written_off)
  })

  // A boot may leave its server only if that has counted none of its records, so no order changes.
  takes_off_empty_boots = after.boots.all_changes(before.boots, (_, was, now) => {
    var gone = was else return false
    gone.leave_server()
    gone.produced == 0 and now == gone
  })

  fills_in_servers
    and takes_off_empty_boots
    and is_unchanged(after.people, before.people)
    and is_unchanged(after.archives, before.archives)
}
