# Reviews

## 2027-01-07, at 8ab3e98

**No bug was found.** All of this was tried on the built service:
- 45,000 random steps against a separate, record-by-record model, with withdrawals and restarts.
  Orders, counts, gaps, findings, refusals and the paged attention list all agreed with it.
- Malformed bodies and queries, odd names, the snooze's limits, and repeats with an idempotency key.
- The routes about a server as a stranger, another administrator, another server and an archive.
  None could tell it from a server that doesn't exist.
- Removing an operator who has open invitations, and starting with an operator's name that's taken.
- A kill during eight callers' receipts and check-ins, which lost no acknowledged receipt. A second
  process on the same data, and a journal that's cut short or missing, were refused at the start.
- Data from the release before snoozes, README.md's two examples, and both scripts in slow/, whose
  slowest request took 1.2 s. Removing an administrator with 12,000 keyed servers took 0.1 s.

### For the owner to decide

Each of these was seen, and could hurt someone. None breaks README.md or NOTES.md, and most follow
from a rule there. The worst are first.

1. **An administrator can clear findings alone, and get a complete statement.** A server reports
   boots 1 and 3 as open, and boot 1's records are archived. Its findings are `open_boot` and
   `missing_boot`. Its administrator asks for a key, closes boot 1, reports boots 2 and 3 as empty
   and 3 as `final`, and retires it: `is_complete` is true, and no auditor took part. Should a server
   that ever had a finding need an approval?
2. **Receipts that run ahead of a server get its new records erased.** Both archives confirm 1–100,
   and the server's last count was 10. Restored from a snapshot, it produces a different 11–50, and
   is told to erase them. Nothing is on the attention list. A restore that does lower the count gets
   409, but that isn't in the history, and shows only later, as `silent`.
3. **Records past an open boot's count never need attention while the server lists that boot.** It
   keeps reporting 10 produced and nothing held. Both archives have 1–10, and basel also confirms
   record 100. Then 11–99, which nobody has said they have, count as pending and not as lost. They're
   never resent, `overdue` or a finding, and the server isn't on the list.
4. **An approved incident also covers a later, real loss of the same records.** A live server that
   holds 1–10 is written off, and the incident is approved. It checks in with 1–10, and later without
   them. `/custody` has 10 lost, but the server isn't on the list until its retirement is explained.
5. **A snooze hides trouble that began after it,** other than open findings. A server is retired with
   a complete statement, and snoozed. An archive then reports 500 records of a later boot:
   `has_changed` is true, but it's off the list for up to 90 days. Likewise, a snoozed server with
   `lost` records leaves the list as soon as whoever has its key says that it holds them.
6. **A snooze doesn't hide a server with open findings,** though TICKET.md says that a snoozed server
   is left out. This is the open question in NOTES.md.
7. **Two limits have no way out.** Once the 100th explanation is rejected, the server can never be
   retired. After the 100th incident, the next loss keeps a running server on the list, snoozed or
   not.
8. **A mistaken receipt can't be undone.** One for boot 20,000 of a server in its first boot gave it
   19,999 findings.
9. **Text that shows as nothing isn't blank.** An incident's text and a snooze's comment may be just
   a zero-width space or a NUL.

## 2027-01-07, at 2c36281

**Two bugs were found,** both with data from the first release. This review looked where the one
above didn't, and found nothing else wrong. All of this was tried on the built service:
- 25 random histories written by the first release (72d6209), and then opened by this one. Keys,
  explanations, issued statements and the history came through as README.md says.
- Accounts: people's names, inviting again, codes, new passwords, logging out, machines' keys on
  people's routes, and secrets in the log or the data. 6,000 altered cursors showed nobody another's
  server.
- 185 races: an approval against a handover to its auditor, a receipt and a cancellation, new keys
  against a handover, three joins with one code, and a retirement against a withdrawal.
- Full memory, a data file that can't grow, and `DATA` behind a link or replaced while in use. None
  lost an acknowledged write. 30 copies of `DATA` made under load all opened, with their receipts.
- The most boots, archives and holes together with 100 incidents, through retirement and a restart.
  The slowest request took 1.6 s, and the restart 18 s.

### Bugs

For each, build 72d6209, and on it set up ann's server db and the archives basel and geneva, all with
keys. "Upgrade" is to stop that build, and start today's on its data. With the same steps all on
today's build, each gives the right answer.

1. **An upgrade forgets that a server is written off, so its lost records count as pending, with no
   finding.**
   - *Input:* db reports boot 1 as `closed`, with 10 produced and nothing held, and both archives
     confirm 1–10. ann writes db off. Upgrade. basel confirms 51–60 of boot 2. (It's the same if that
     receipt comes before the upgrade.)
   - *Right answer:* 50 lost, 10 pending and nothing outstanding. The findings are `lost` 1–50 and
     `single_copy` 51–60, db has `open_findings`, and asking to retire it gives 202. NOTES.md says
     that a written-off server "has no records, even of a boot that's reported later". README.md
     says that past write-offs "count as new ones do", and that past losses are open findings.
   - *What it did:* `/custody` has 0 lost and 60 pending, with 1–60 outstanding. `/findings` is
     empty, and so is `/attention`, until db shows there as just `silent`. An incident gets 409
     `no_findings`, and retirement gets 409 `records_outstanding`. Writing db off again puts it
     right, but only the message of 8fa038b mentions that.
2. **After an upgrade, a boot that the last check-in left out is taken to be on the server.**
   - *Input:* db reports only boot 2, as `final`, with 0 produced. Upgrade. basel confirms 51–60 of
     boot 1.
   - *Right answer:* 50 lost and 10 pending. The findings are `lost` 1–50, `single_copy` 51–60 and
     `open_boot`, and asking to retire db gives 202. NOTES.md says that a boot that a check-in leaves
     out is gone, "even if an archive only reports it later". README.md says that the first start
     brings earlier data under today's rules.
   - *What it did:* 0 lost and 60 pending, with 1–60 outstanding. The only finding is `open_boot`,
     and retirement gets 409 `records_outstanding`. Another check-in puts it right, but a machine
     that has signed off won't make one. Only the message of ec242a8 mentions that.

### For the owner to decide

Each of these was seen, and could hurt someone. The worst are first.

1. **A restore from a backup undoes withdrawals and removals.** geneva was withdrawn and bo removed
   after the backup. On the restored data, a server is told to erase records that only basel and
   geneva confirmed, and bo's session works. README.md says to back up `DATA`, but not what to do
   again after a restore, before machines are let in.
2. **A server that lists no boots never needs attention.** A check-in of `{"boots": []}` gets 200,
   and ends `silent`. So a machine whose logging has never worked has 0 known records, no finding,
   and no place on the list, unless an archive reports it.
3. **An explanation outlives a canceled retirement.** ann explains `open_boot` and `no_sign_off` at 5
   records, and cancels. The server is handed to bo and runs on to 90,000 archived records, and ann
   is removed. When bo asks to retire it, the gaps are the same, so her explanation awaits a decision
   again. It's approved, and is on the statement, though bo signed nothing.
4. **A new password leaves the keys that were asked for with the old one.** Someone who had ann's
   password gets a key for db. After she changes it, that key closes the running boot at 10 records,
   and the real machine's 20 gets 409 `boot_is_closed`, for good.
5. **One server's incidents can take 2.6 GB of memory,** where NOTES.md says about 220 MB. That was
   100 incidents, with no auditor, for 20,000 boots that 16 archives each had a hole in. In another
   run, with memory full, `/attention` got 503, also after a restart, while `/healthz` said `ok`.
