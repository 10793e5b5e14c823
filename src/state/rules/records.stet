// What servers and archives have said about records, and who may add to that.
part of state

fn keep_record_rules(before: State, after: State, edit tx: Tx) {
  remembers_records = after.boots.all_changes(before.boots, (_, was, now) => {
    now is some(later) and later.known >= (was?.known else 0)
  })

  kept_records = tx.keeps_rule("a known record is never forgotten", remembers_records)
  proved require kept_records

  // A report would leave out any other boot.
  boots_have_places = after.boots.all_changes(before.boots, ((name, number), was, _) => {
    was is not none or (after.servers.has(name) and number >= 1)
  })

  kept_places =
    tx.keeps_rule("a boot is an enrolled server's, and is numbered from 1", boots_have_places)
  proved require kept_places

  counts_stand = after.boots.all_changes(before.boots, (_, was, now) => {
    earlier = was else return true
    later = now else return false
    if earlier.ending == :open { return later.produced >= earlier.produced }
    later.ending != :open and later.produced == earlier.produced
  })

  kept_counts =
    tx.keeps_rule("a count never falls, and a closed boot stays as it closed", counts_stand)
  proved require kept_counts

  counts_by_server = after.boots.all_changes(before.boots, ((name, _), was, now) => {
    (earlier, later) = (was else Boot(), now else Boot())
    is_same = later.produced == earlier.produced
      and later.produced_earlier == earlier.produced_earlier
      and later.ending == earlier.ending
    is_same or before.servers.get(name)?.key_id == tx.user_id
  })

  kept_counts_by_server = tx.keeps_rule("only a server says what it has produced", counts_by_server)
  proved require kept_counts_by_server

  // These fields decide between pending and lost, and so whether a server can retire.
  holdings_by_server = after.boots.all_changes(before.boots, ((name, number), was, now) => {
    server = before.servers.get(name) else return false
    (earlier, later) = (was else Boot(), now else Boot())
    was_on_server = was?.is_on_server else (number > server.highest_listed_boot)
    is_same = later.held == earlier.held
      and later.is_on_server == was_on_server
      and later.known_at_check_in == earlier.known_at_check_in
      and later.known_earlier == earlier.known_earlier
    is_same or (server.stage != :retired and server.key_id == tx.user_id)
  })

  kept_holdings = tx.keeps_rule("only a server says what it holds", holdings_by_server)
  proved require kept_holdings

  highest_by_server = after.servers.all_changes(before.servers, (_, was, now) => {
    (earlier, later) = (was?.highest_listed_boot else 0, now?.highest_listed_boot else 0)
    later == earlier or (later > earlier and was?.key_id == tx.user_id)
  })

  kept_highest_listed_boot =
    tx.keeps_rule("only a server says which boot it has reached", highest_by_server)
  proved require kept_highest_listed_boot

  receipts_by_archive = after.boots.all_changes(before.boots, (_, was, now) => {
    before.may_change_receipts(tx.user_id, was else Boot(), now else Boot())
  })

  kept_receipts = tx.keeps_rule(
    "only an archive adds to its receipts, and none is taken back",
    receipts_by_archive,
  )
  proved require kept_receipts
}

fn State.may_change_receipts(self, caller_id: Str, was: Boot, now: Boot) -> Bool {
  if was.receipts == now.receipts { return true }
  (was.receipts.keys() + now.receipts.keys()).all(archive => {
    (earlier, later) = (was.received_by(archive), now.received_by(archive))
    earlier == later
      or (@archives.get(archive)?.key_id == caller_id and earlier.split(later).1.is_empty())
  })
}
