# Notes

## Rules that must always hold

1. A server is told to erase a record only after two separate archives have confirmed it.
2. Every known record is counted exactly once: as archived, pending or lost.
3. A record that was once known is never forgotten, whatever a server or an archive says later. A
   boot's count never falls, and a closed boot stays closed, with the same count.
4. A report's gaps are exactly the true ones, since that list is what gets signed. So a record that
   isn't archived is a gap once its server is written off, has left its boot out, or has twice
   failed to count it, whichever release wrote the data. README.md gives the limits.
5. Nobody who is or was responsible for a server approves an explanation or an incident for it,
   snoozes it, or ends its snooze. That's anyone who was ever its administrator, even after they
   become an auditor.
6. A server is retired only when every record is archived, or is in a gap that an approved
   explanation covers. No explanation that was signed before a cancellation retires it.
7. A server that was ever written off or explained, or has any incident, is retired only by an
   auditor who was never responsible for it, and not while its latest incident is undecided.
8. Until its server is retired, a finding stays open, and keeps the server on the attention list,
   unless it's mended or an auditor who had never been responsible for the server approves an
   incident that names it. No snooze hides it.
9. What was signed, and a custody statement that was issued, never change.
10. No incident, snooze or upgrade changes a receipt, or what a server is told to erase, keep or
    resend. No incident or snooze changes a count or a gap either.
11. A server speaks only for itself, and an archive confirms only for itself. The one exception is
    that a server's administrator may write it off.
12. Only an operator assigns a server, and only its administrator gives it a key or asks to retire
    it.
13. A machine's key ends when whoever asked for it stops being responsible for that machine, and an
    invitation's code ends when the operator who was given it is removed.
14. Every change that a person makes to roles, archives, servers, explanations, incidents or snoozes
    is in the history.
15. Auditors can see every operator, and one always remains.
16. An administrator can read nothing about another's server, not even that it exists.

## Other rules

Records:
- Records are known by number alone. A server must never reuse one, as after a restore from a
  snapshot, since the service only notices if a count goes down or a closed boot changes.
- A check-in is refused whole, with 409, if it lowers a boot's count, raises a closed boot's, or
  reopens one. A server that loses its newest records has to keep its count, and leave them out of
  `held`.
- A `final` boot may be reported as `closed` later, for a machine that's kept after all.
- A check-in that's sent twice counts twice against a record past an open boot's count. One that
  leaves the boot out doesn't count, and neither it nor a write-off starts the two again.
- Lost isn't final: a later check-in or receipt can bring a record back, even after a write-off.
- A receipt makes every lower record of its boot known, and every lower boot. It's accepted even if
  its server is retired.
- A withdrawn archive's receipts still make records known, so that a withdrawal can't hide a gap. A
  mistaken receipt ends up as a gap to explain, and if it's for a boot that never happened, a server
  that has signed off has to check in again or be written off first.

Findings and the attention list:
- An incident with a stale digest gets `findings_changed`, even if nothing is open any more.
- A record is `overdue` by its age alone, even if there's no archive in use to resend it to.
- Nobody can take a changed statement off the attention list for good, but an auditor can snooze it.
- A snooze stands if its auditor is removed, changes role or takes the server over.
- A page of the attention list looks at up to 1,000 of the caller's servers, and fewer if they're
  large.

People:
- A name is never used again, for a person, a server or an archive.
- An operator can't be an administrator or an auditor, but is trusted: they see the code of each
  invitation and each archive's key that they ask for.
- An invitation lasts a week, and a session twelve hours. A forgotten password can't be reset, since
  whoever reset it could sign as its owner.
- Inviting someone again ends their old code, and the invitation is then that operator's. Someone
  who has joined stays when their operator is removed, whoever it was that used the code.
- A signature is a password that's entered again, and the service keeps who signed what, and when.
  It isn't a qualified electronic signature, and can't be checked outside the service.
- Archives are separate, and people different, if they were registered separately. The service can't
  tell if two archives share a disk, or one person has two accounts.

Limits:
- The limits are 16 archives in use, 20,000 boots for a server, 100 billion records in a boot,
  20,000 holes in one archive's copy of one server's log, 100 explanations and 100 incidents for a
  server, 20,000 bytes of text in one, and 2 MB in a check-in or a receipt.
- If a server's 100th explanation is rejected or ended by a cancellation, or its gaps change, it can
  never be retired. After its 100th incident, its further findings stay open until it's retired.
- People have no quotas, and nothing that they sign or do is ever removed. An administrator can add
  some 1,500 entries a second to the history. They can also fill gigabytes of memory with what they
  sign for each of their servers: one server's 100 incidents have been measured at 2.6 GB, and an
  explanation keeps its gaps in the same way. A full store refuses everyone's new data.
