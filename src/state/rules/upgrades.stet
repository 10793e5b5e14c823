// What the first start on earlier data may change.
part of state

fn State.is_upgrade_of(self, before: State) -> Bool {
  @people.all_changes(before.people, (_, was, now) => was is none and now?.role == :operator)
    and is_unchanged(@history, before.history)
    and @archives.all_changes(before.archives, (_, was, now) => {
      was is some(earlier) and now == Archive { ..earlier, key_issuer: now?.key_issuer }
    })
    and @servers.all_changes(before.servers, (_, was, now) => {
      was is some(earlier) and now == Server { ..earlier, key_id: none }
    })
    and is_unchanged(@boots, before.boots)
    and is_unchanged(@statements, before.statements)
    and is_unchanged(@explanations, before.explanations)
    and is_unchanged(@incidents, before.incidents)
    and is_unchanged(@snoozes, before.snoozes)
}

// A boot may leave its server only if that has counted none of its records, so no order changes.
fn State.is_recovery_of(self, before: State) -> Bool {
  @servers.all_changes(before.servers, (_, was, now) => {
    earlier = was else return false
    later = now else return false
    Server { latest_boot, is_written_off, explanations_at_cancellation, .. } = later
    later == Server { ..earlier, latest_boot, is_written_off, explanations_at_cancellation }
      and latest_boot >= earlier.latest_boot
      and (is_written_off or not earlier.is_written_off)
  })
    and @boots.all_changes(before.boots, (_, was, now) => {
      var gone = was else return false
      gone.leave_server()
      gone.produced == 0 and now == gone
    })
    and is_unchanged(@people, before.people)
    and is_unchanged(@history, before.history)
    and is_unchanged(@archives, before.archives)
    and is_unchanged(@statements, before.statements)
    and is_unchanged(@explanations, before.explanations)
    and is_unchanged(@incidents, before.incidents)
    and is_unchanged(@snoozes, before.snoozes)
}
