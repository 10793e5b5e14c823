// Who gives a machine its key, and when that ends.
part of state

fn keep_key_rules(before: State, after: State, edit tx: Tx) {
  archive_keys_end = after.archives.all_changes(before.archives, (_, _, now) => {
    now?.key_id is none or now?.key_issuer == tx.user_id
  })
    and after.people.all_changes(before.people, (id, _, _) => {
      after.role_of(id) == :operator or after.archives.count_by(it => it.keys, id) == 0
    })

  kept_archive_keys_end =
    tx.keeps_rule("an archive's key ends with its issuer's job", archive_keys_end)
  proved require kept_archive_keys_end

  // Whoever has the key can say what the server produced.
  keys_by_administrator = after.servers.all_changes(before.servers, (_, was, now) => {
    later = now else return false
    if later.stage == :retired { return later.key_id is none }
    earlier = was else return later.key_id is none
    later.key_id == earlier.key_id
      or before.is_administrator_of(earlier, tx.user_id)
      or (later.key_id is none and not after.is_administrator_of(later, earlier.administrator))
  })

  kept_keys = tx.keeps_rule(
    "only its administrator gives a server a key, and retirement ends it",
    keys_by_administrator,
  )
  proved require kept_keys

  // By the rule above, a server's key was asked for by its administrator.
  server_keys_end = after.servers.all_changes(before.servers, (_, was, now) => {
    was?.administrator == now?.administrator or now?.key_id is none
  })
    and after.people.all_changes(before.people, (id, _, _) => {
      after.role_of(id) == :administrator or after.servers.count_by(it => it.keys, id) == 0
    })

  kept_server_keys_end =
    tx.keeps_rule("a server's key ends with its administrator's job", server_keys_end)
  proved require kept_server_keys_end
}
