# Reviews

## 2027-01-07, at 8ab3e98

**No bug was found.** All of this was tried on the built service:
- 45,000 random steps against a separate, record-by-record model, with withdrawals and restarts.
  Orders, counts, gaps, findings, refusals and the paged attention list all agreed with it.
- Malformed bodies and queries, odd names, the snooze's limits, and repeats with an idempotency key.
- The routes about a server as a stranger, another administrator, another server and an archive.
  None could tell it from a server that doesn't exist.
- Removing an operator who has open invitations, and starting with an operator's name that's taken.
- A kill during eight callers' receipts and check-ins, which lost no acknowledged receipt. A second
  process on the same data, and a journal that's cut short or missing, were refused at the start.
- Data from the release before snoozes, README.md's two examples, and both scripts in slow/, whose
  slowest request took 1.2 s. Removing an administrator with 12,000 keyed servers took 0.1 s.

### For the owner to decide

Each of these was seen, and could hurt someone. None breaks README.md or NOTES.md, and most follow
from a rule there. The worst are first.

1. **An administrator can clear findings alone, and get a complete statement.** A server reports
   boots 1 and 3 as open, and boot 1's records are archived. Its findings are `open_boot` and
   `missing_boot`. Its administrator asks for a key, closes boot 1, reports boots 2 and 3 as empty
   and 3 as `final`, and retires it: `is_complete` is true, and no auditor took part. Should a server
   that ever had a finding need an approval?
2. **Receipts that run ahead of a server get its new records erased.** Both archives confirm 1–100,
   and the server's last count was 10. Restored from a snapshot, it produces a different 11–50, and
   is told to erase them. Nothing is on the attention list. A restore that does lower the count gets
   409, but that isn't in the history, and shows only later, as `silent`.
3. **Records past an open boot's count never need attention while the server lists that boot.** It
   keeps reporting 10 produced and nothing held. Both archives have 1–10, and basel also confirms
   record 100. Then 11–99, which nobody has said they have, count as pending and not as lost. They're
   never resent, `overdue` or a finding, and the server isn't on the list.
4. **An approved incident also covers a later, real loss of the same records.** A live server that
   holds 1–10 is written off, and the incident is approved. It checks in with 1–10, and later without
   them. `/custody` has 10 lost, but the server isn't on the list until its retirement is explained.
5. **A snooze hides trouble that began after it,** other than open findings. A server is retired with
   a complete statement, and snoozed. An archive then reports 500 records of a later boot:
   `has_changed` is true, but it's off the list for up to 90 days. Likewise, a snoozed server with
   `lost` records leaves the list as soon as whoever has its key says that it holds them.
6. **A snooze doesn't hide a server with open findings,** though TICKET.md says that a snoozed server
   is left out. This is the open question in NOTES.md.
7. **Two limits have no way out.** Once the 100th explanation is rejected, the server can never be
   retired. After the 100th incident, the next loss keeps a running server on the list, snoozed or
   not.
8. **A mistaken receipt can't be undone.** One for boot 20,000 of a server in its first boot gave it
   19,999 findings.
9. **Text that shows as nothing isn't blank.** An incident's text and a snooze's comment may be just
   a zero-width space or a NUL.
