// Who writes a server off, and what remembers it. retirement.stet has what follows from that.
part of state

fn keep_write_off_rules(before: State, after: State, edit tx: Tx) {
  write_offs_by_administrator = after.servers.all_changes(before.servers, (_, was, now) => {
    later = now else return false
    earlier = was else return not later.is_written_off
    if later.is_written_off == earlier.is_written_off { return true }
    if later.is_written_off { return before.is_administrator_of(earlier, tx.user_id) }
    earlier.key_id == tx.user_id
  })

  kept_write_offs = tx.keeps_rule(
    "only its administrator writes a server off, and only the server undoes that",
    write_offs_by_administrator,
  )
  proved require kept_write_offs

  // A check-in ends a write-off, so only the history remembers it.
  write_offs_on_record = after.servers.all_changes(before.servers, (name, was, now) => {
    is_new = now?.is_written_off == true and was?.is_written_off != true
    not is_new or after.history.count_by(it => it.write_offs, name) > 0
  })

  kept_on_record = tx.keeps_rule("a write-off is on record for good", write_offs_on_record)
  proved require kept_on_record
}
