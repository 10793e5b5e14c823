# Audit Log Custody Tracker

This HTTP service gives auditors evidence that no server's activity log has gone missing. Servers
say which numbered records they have produced, and independent archives say which ones they have
received. The service compares the two, and tells each server what to resend, keep or erase. It sees
only the records' numbers, and never the logs themselves.

When a server is retired, auditors get a custody statement. It's either complete, or lists gaps
whose explanation an independent auditor has approved. A loss can also be explained when it happens,
and one list shows the servers that need attention.

People have one of three roles. An **operator** invites people, registers archives and enrolls
servers. An **administrator** is responsible for some of the servers, and explains their losses. An
**auditor** reads everything, and approves or rejects those explanations.

## Running it

Build the service, and start it with its first operator:

    stet build
    OPERATOR_NAME=olga OPERATOR_PASSWORD='olga has a long password' tmp/main

It listens on 127.0.0.1:8080, and saves its data in the folder data/. The examples below start from
an empty one. Run them in a second terminal, with `curl` and `python3`. A line that begins with `#>`
shows the reply to the command above it.

### From enrollment to a complete statement

First, the operator Olga invites the administrator Ann, enrolls Ann's server db, and registers two
archives. Each machine gets a key.

```sh
# `call TOKEN PATH [BODY]` prints a reply, and `field NAME` picks one field from it.
call() {
  curl -s -w '\n' "127.0.0.1:8080$2" -H "Authorization:${1:+ Bearer $1}" ${3:+--json "$3"} | grep .
}
field() {
  python3 -c "import json, sys; v = json.load(sys.stdin)['$1']
print(v if isinstance(v, str) else json.dumps(v, separators=',:'))"
}
olgas='"password": "olga has a long password"' anns='"password": "ann has a long password"'

olga=$(call '' /login "{\"name\": \"olga\", $olgas}" | field token)
invited=$(call $olga /people '{"name": "ann", "role": "administrator"}')
ann_id=$(echo "$invited" | field id)
call '' /join "{\"code\": \"$(echo "$invited" | field code)\", $anns}"
ann=$(call '' /login "{\"name\": \"ann\", $anns}" | field token)

call $olga /servers "{\"name\": \"db\", \"administrator\": \"$ann_id\"}" | field stage
#> in_service
db=$(call $ann /servers/db/key "{$anns}" | field key)

call $olga /archives '{"name": "basel"}'
#> {"name":"basel","is_withdrawn":false,"has_key":false}
call $olga /archives '{"name": "geneva"}'
#> {"name":"geneva","is_withdrawn":false,"has_key":false}
basel=$(call $olga /archives/basel/key "{$olgas}" | field key)
geneva=$(call $olga /archives/geneva/key "{$olgas}" | field key)
```

The server reports that its last boot produced 100 records. It's told to keep them until both
archives have confirmed them, and then to erase them. Ann can then retire it.

```sh
records='[{"first": 1, "last": 100}]'
boots="[{\"boot\": 1, \"produced\": 100, \"ending\": \"final\", \"held\": $records}]"
call $db /servers/db/check-ins "{\"boots\": $boots}"
#> {"boots":[{"boot":1,"erase":[],"keep":[{"first":1,"last":100}],"resend":[]}]}

receipt="{\"server\": \"db\", \"boot\": 1, \"records\": $records}"
call $basel /archives/basel/receipts "$receipt"
call $geneva /archives/geneva/receipts "$receipt"
call $db /servers/db/check-ins "{\"boots\": $boots}"
#> {"boots":[{"boot":1,"erase":[{"first":1,"last":100}],"keep":[],"resend":[]}]}

call $ann /servers/db/retirement '{}'
#> {"stage":"retired","gaps":[]}
call $olga /servers/db/statement | field is_complete
#> true
call $olga /servers/db/statement | field custody | field tally
#> {"known":100,"archived":100,"pending":0,"lost":0}
```

### A loss that's found, explained and approved

Going on from there, the running server web has lost its first 50 records. The auditor Urs sees
that, Ann explains it, and Urs approves. The server leaves his list, and the records still count as
lost.

```sh
urss='"password": "urs has a long password"'
code=$(call $olga /people '{"name": "urs", "role": "auditor"}' | field code)
call '' /join "{\"code\": \"$code\", $urss}"
urs=$(call '' /login "{\"name\": \"urs\", $urss}" | field token)
call $olga /servers "{\"name\": \"web\", \"administrator\": \"$ann_id\"}" | field stage
#> in_service
web=$(call $ann /servers/web/key "{$anns}" | field key)

call $web /servers/web/check-ins \
  '{"boots": [{"boot": 1, "produced": 60, "ending": "open", "held": [{"first": 51, "last": 60}]}]}'
#> {"boots":[{"boot":1,"erase":[],"keep":[{"first":51,"last":60}],"resend":[]}]}
call $urs /attention | grep -o '"name":"[^"]*"\|"reasons":[^}]*'
#> "name":"web"
#> "reasons":["open_findings"]
call $urs /servers/web/findings | field findings
#> [{"boot":1,"kind":"lost","records":[{"first":1,"last":50}]}]

digest=$(call $ann /servers/web/findings | field findings_digest)
call $ann /servers/web/incidents \
  "{\"text\": \"The disk filled up.\", \"findings_digest\": \"$digest\", $anns}" | field number
#> 1
call $urs /servers/web/incidents/1/approval "{$urss}" | field decision | field is_approved
#> true
call $urs /attention
#> {"items":[],"next":null}
call $urs /servers/web/custody | field tally
#> {"known":60,"archived":0,"pending":10,"lost":50}
```

### Running it for real

`HOST` and `PORT` set the address, and `DATA` sets the folder, which you should back up. If other
machines call the service, put TLS in front of it, and set `HOSTS` to its names. For a server that's
at all the limits in NOTES.md, one request may take up to 1 GiB of memory, and hold up other writes
for about two seconds.

Two things need care:
- **Restoring a backup brings back the archives that were withdrawn, and the people who were
  removed, since it was made.** Withdraw and remove them again before you let machines in.
- **A new password doesn't end the keys that were asked for with the old one.** After a password has
  been stolen, ask for new keys.

**Operators** are added only by a start with an `OPERATOR_NAME` that nobody has had. Each is in
`GET /people`, and the history has `added_operator`. To replace one, start with a new name, and have
the new operator remove the old. Removing oneself, or changing an operator's role, gets 409
`is_operator`. Removing an operator ends the codes of their invitations that nobody has accepted.
Those people stay listed, the log names them, and they can be invited again.

## How records are tracked

A server numbers its boots from 1, and each boot's records from 1. Ranges include both ends.

A **check-in** lists every boot that the server holds records of, or has news about. For each, it
gives how many records were `produced`, the ranges still `held`, and an `ending`: `open`, `closed`
once the count is fixed, or `final` for a closed boot that is the machine's last. The reply divides
the held records into `erase` and `keep`, and says which of the kept ones to `resend` to which
archive. A boot that a check-in leaves out is taken to be gone from the server.

| A known record is | When |
|-|-|
| archived | Two archives have confirmed it |
| pending | It isn't archived, but its server or one archive has it |
| lost | Nobody has it |

**A record past an open boot's count** may be newer than the check-in, so at first it's taken to be
on the server. That ends once two accepted check-ins have listed its boot since it became known, and
it's still past the count. Unless it's archived, it's then a `lost` or `single_copy` gap, until a
later check-in holds it.

**Retirement** is refused while there are `outstanding` records, which the server can still send.
Otherwise, a server with gaps is `retiring` until its administrator signs an explanation and an
auditor approves it, which retires it. So is one that has ever been written off or had an
explanation or an incident signed, even if it has no gaps now. Any other server is retired at once.
Only the latest explanation can be decided, once, and it can be approved only while the server's
gaps are exactly the ones that it was written for.

A server that can't check in again is **written off** by its administrator. It's then taken to hold
nothing, even of a boot that an archive reports later, until it does check in.

**Canceling a retirement ends an undecided explanation for good.** It stays listed as it was signed,
with no decision. Approving or rejecting it gets 409 `retirement_canceled` at any stage, or
`superseded` once there's a later one. The server still needs an approval to retire. Incidents are
unaffected.

**The service can't tell a machine from a person who has its key,** and a server's administrator can
always get one. So an administrator who neither writes a dead machine off nor explains it can sign
off in its name, and get a complete statement with no auditor. That can clear `open_boot`,
`missing_boot` and `no_sign_off`, but can't hide a known record that isn't archived. The history
shows each key that was asked for.

| Gap | Meaning |
|-|-|
| `lost` | Nobody has these records |
| `single_copy` | One archive has these records, and the server can't resend them |
| `undeclared` | Archives know of records past the count that the server closed the boot with |
| `open_boot` | The boot was never closed, so it may have records that nobody knows of |
| `missing_boot` | A later boot is known, but nothing of this one |
| `no_sign_off` | The highest known boot isn't `final`, so the next one may have happened |

## Findings and incidents

A server's **findings** are its gaps, except the two that any running machine has: `no_sign_off`,
and `open_boot` for its highest known boot. A retired server has none.

Its administrator explains all the open findings in an **incident**, at any stage before retirement,
even while records are outstanding. A stale digest gets 409 `findings_changed`, and nothing open
gets 409 `no_findings`. An auditor who has never been responsible for the server approves or rejects
the latest incident, once, even if the findings have since grown or been mended.

An approval closes just the boots, kinds and records that were signed, for good. Further records, or
the same ones under another kind, are open. A closed finding is still a gap, which the final
explanation has to cover. Approving that gets 409 `incident_undecided` while the latest incident is
undecided, and the statement's `incidents` are the numbers of the approved ones.

`GET /attention` lists, by name, each server that the caller may read and that has any of these
`reasons`, as of the request, unless a snooze hides it. **A page may be short or even empty, so
follow `next` until it's null.**

| Reason | Meaning |
|-|-|
| `open_findings` | It has any |
| `awaiting_decision` | Its latest incident is undecided, or it's retiring and its latest explanation is, with no cancellation since |
| `overdue` | An outstanding record is old enough to be resent |
| `silent` | It isn't retired, and no check-in has ever listed a boot, or it has made none for more than `?silent_after=` seconds (1 to 31,536,000, by default 86,400) |
| `statement_changed` | Its statement has `has_changed` set |

## Snoozing a server

An auditor can put aside a server that they already know about, with `PUT /servers/:name/snooze`. It
takes 1 to 7,776,000 `seconds` (90 days) and a `comment` of 1 to 500 bytes that aren't all blank,
and no password. For that long, `GET /attention` leaves the server out for every reader, with or
without `?reason=`.

**A snooze never hides open findings,** whether they came before it or after. Until they're mended
or an incident for them is approved, the server stays on the list with all of its reasons, and
`?reason=open_findings` finds it. Any other `?reason=` leaves it out.

- Only an auditor who has never been responsible for the server may snooze it or end its snooze.
  Another auditor gets 403 `own_server`, and any other person 403 `not_allowed`.
- It works at any stage, even retired, and lasts through restarts, handovers and retirement. A new
  snooze replaces the old one, even if it's shorter.
- Wherever a server is shown, `snoozed_until` is the time that its snooze ends, or null if it has
  none or that has passed.
- `DELETE /servers/:name/snooze` ends it, with 204. With none running, it also gives 204, and
  changes nothing.
- The history has `snoozed_server`, with the comment as its `detail`, and `ended_snooze`. A snooze
  that runs out adds nothing.

## When a key ends

A server's key ends, for good, when the server is retired or handed to someone else, or its
administrator is removed or made an auditor. Its stage, records and gaps stay as they were, and it
gets 401 until its administrator asks for a new key.

An archive's key ends when it's withdrawn, or the operator who asked for the key is removed. In the
second case the archive stays in use, and its receipts still count.

Each server and archive shows `has_key`, so look there for the machines that need a new one.

## Data from an earlier release

The first start on it brings it under today's rules, whichever releases have opened it before, and
adds nothing to the history. An earlier release can't open it afterward, so take a backup first.
- **Keys:** a server's key ends at that start if, since it was asked for, the server was handed over
  or its administrator was removed or made an auditor, even if that was later undone. The log names
  those servers, and they show `has_key` false. Every other key goes on working, and ends as a new
  one does. So an archive's ends when the operator who asked for it is removed.
- **Operators** are all listed in `GET /people`, though with no `added_operator` in the history.
- **Past write-offs and explanations** count as new ones do, even if the server has checked in
  since. A server that's already retired stays retired, and its statement stays as it was issued,
  with no `incidents`.
- **A server that was written off** still is, unless the saved times or its boots show that it has
  checked in since. So an empty check-in in the same millisecond counts as before the write-off.
- **A boot that was left out** isn't on its server, whenever an archive reports it. The first
  release didn't save which boots were listed, so there's one rule for its data: **a boot that's
  open, has produced nothing and has a receipt counts as never listed.** So it's off the server if a
  higher one was listed, it shows nothing about lower ones, and a server with no other is `silent`.
  A check-in that lists it puts that right.
- **Past check-ins** don't count toward the two that a record past an open boot's count is allowed.
- **Past cancellations** end the explanations that were then undecided.
- **Past losses** are open findings, unless their server is retired.
- **Servers** have no snooze.
- **Invitations** that nobody has accepted end at that start if their operator was already removed,
  and the log names those people. Anyone who has joined with such a code stays.

## Routes

People send their session's token, and machines their key, as `Authorization: Bearer …`. Bodies are
JSON, and a refusal is `{"error": code, "message": …}`. A list is `{"items", "next"}`, and takes
`?limit=` and `?from=NEXT`. *Readers* are operators, auditors and a server's administrator.

| Who | Route | Body or reply |
|-|-|-|
| Anyone | `POST /join`, `POST /login` | `{code, password}`, `{name, password}` |
| People | `POST /logout`, `POST /password` | `{password, new_password}` for the second |
| Operator | `POST /people` | `{name, role}`, `administrator` or `auditor`. Replies with a `code` |
| | `PUT /people/:id/role`, `DELETE /people/:id` | `{role}` for the first |
| | `POST /archives` | `{name}` |
| | `POST /archives/:name/key` | `{password}`. Replies with a `key`, and ends the old one |
| | `DELETE /archives/:name` | Withdraws it for good, and its receipts stop counting |
| | `POST /servers` | `{name, administrator}`, which is a person's id |
| | `PUT /servers/:name/administrator` | `{administrator}` |
| Server | `POST /servers/:name/check-ins` | `{boots: [{boot, produced, ending, held}]}` |
| Archive | `POST /archives/:name/receipts` | `{server, boot, records}` |
| Administrator | `POST /servers/:name/key` | `{password}`. Replies with a `key`, and ends the old one |
| | `POST /servers/:name/write-off` | For a dead machine: it holds nothing any more |
| | `POST /servers/:name/retirement` | 200 if it's retired, or 202 with any gaps. `DELETE` cancels |
| | `POST /servers/:name/explanations` | `{text, gaps_digest, password}` |
| | `POST /servers/:name/incidents` | `{text, findings_digest, password}` |
| Auditor | `POST /servers/:name/explanations/:number/approval` | `{password}`, and a `comment` if wanted |
| | `POST /servers/:name/explanations/:number/rejection` | `{comment, password}` |
| | `POST /servers/:name/incidents/:number/approval`, `…/rejection` | As for an explanation |
| | `PUT /servers/:name/snooze` | `{seconds, comment}`. Replies with the server. `DELETE` ends it |
| Readers | `GET /servers`, `GET /servers/:name` | `?stage=` is `in_service`, `retiring` or `retired` |
| | `GET /attention` | Servers with their `reasons`. `?reason=` keeps those that have that one |
| | `GET /servers/:name/custody` | The counts, outstanding records, gaps and receipts now |
| | `GET /servers/:name/gaps` | The gaps now, and their `gaps_digest` |
| | `GET /servers/:name/findings` | The open findings, and their `findings_digest` |
| | `GET /servers/:name/explanations`, `…/incidents` | Each, with its signatures and decision |
| | `GET /servers/:name/statement` | Once it's retired |
| Operators, auditors | `GET /people`, `GET /archives`, `GET /history` | History is who changed what |
| Anyone | `GET /healthz` | |

## What's proved, and what's only tested

SPEC.md makes three promises, and each is proved:

1. **A server is told to erase records only after two separate archives confirm them.** Both have to
   be in use. Archives count as separate if they were registered separately.
2. **Every known record is counted exactly once as archived, pending or lost.** This holds for each
   boot, and for the server's totals.
3. **The administrator responsible for a server can never approve the explanation for its gaps.**
   Nor can anyone who was ever its administrator. This holds for every route, and for incidents too.

The proofs begin at a request that has been parsed, from a caller who has been identified, and end
at the reply before it's written as JSON. **Parsing, signing in, surviving crashes and what an
upgrade finds in earlier data are only tested.** `stet prove` checks the proofs, and
`stet test --scripts` runs the tests. The rest of this page has the details.

### What the proofs assume

The proofs take the server library's code on trust. They're about requests that run to their end,
and not those that a limit on size, time, memory or disk stops.

They also take each machine at its word, with one assumption. If an archive reports a record past an
open boot's count, the records from that count up to it are taken to be on the server, until it
closes the boot, leaves it out of a check-in, or lists it twice without counting them. **Until then,
those records aren't lost, overdue or a finding, even if nobody has them.**

### Proved of check-ins and receipts

- A server is told to erase exactly the records that it holds and that two different archives in
  use have confirmed, by the stored receipts. It's told to keep every other record that it holds.
- It's told to resend exactly the kept records that its previous report of the boot had counted, to
  each archive in use that lacks them.
- A well-formed check-in is accepted if it has the server's key and contradicts no earlier one.
  What's saved is what it declared, a boot that it leaves out is no longer on the server, and any
  write-off ends.
- After two check-ins that list a boot, the server is taken to have just the records that the second
  holds, and if the boot is open, those past its count that became known after the first.
- A receipt that's accepted confirms just the records that it names, for that archive and boot.

### Proved of a report

A report is what `/custody` and `/gaps` show, and what a statement keeps.
- It's made from all of the server's stored boots, each at its own number, and the archives in use.
  A server that's retired or written off is taken to hold none of them, so nothing is outstanding.
- Each known record is in exactly one of archived, pending and lost, and the totals count each once,
  for the server and for each boot. Each boot shows the receipts of just the archives in use.
- It lists every record that isn't archived, as outstanding or in a gap. Its outstanding records and
  gaps are exactly those that "How records are tracked" describes, each gap once and with its true
  kind. So only an `undeclared` gap can name an archived record.
- It's complete exactly when every boot is known and closed, the last is final, and two archives
  have every record, with none undeclared.
- A statement is shown as it was issued and signed, with `has_changed` set exactly when the counts
  or the gaps are now different. It lists just the approved incidents.

### Proved of findings and the attention list

- The open findings are exactly those that "Findings and incidents" describes, less the boots, kinds
  and records that the server's approved incidents name.
- A server has the reason `open_findings` exactly when it has any. So until it's retired, it has
  that reason while a known record is neither archived nor on the server, unless an approved
  incident names that record.
- A server with no snooze running is picked for the list exactly when it has a reason, or with
  `?reason=`, that reason.
- A snoozed server is picked exactly when it has open findings, and `?reason=` is absent or is
  `open_findings`.
- A listed server is shown with all of its reasons. That the pages show every server that's picked,
  and no other, is only tested.

### Proved of every route

These cover any route that's added later, and are also checked on every change.
- A boot is never removed, its counts never fall, and once closed it stays closed with the same
  count.
- Only a server's key changes what it has produced or holds, or counts a check-in against a record.
  A boot that only an archive knows of starts out as on the server exactly when it's past all that
  the server has listed.
- Only its administrator writes a server off, and only its key undoes that.
- Only an archive's key adds to its receipts, and no receipt is taken back.
- Only an operator changes people and archives, and a withdrawal is final.
- Only an operator assigns a server, and only to an administrator.
- An operator who makes such a change is listed among the people, and is still an operator
  afterward, so one always remains.
- Nobody makes someone else an operator, changes an operator's role, or brings back a removed
  operator.
- Only a server's administrator gives it a key, or starts or cancels its retirement.
- A handover leaves a server with no key.
- A server is retired only with a statement that is its report from just before, and that has
  nothing outstanding, and either no gaps or just those of an approved explanation.
- A server that was ever written off or explained, or has any incident, is retired only with an
  approved explanation, by an auditor who has never been its administrator. It isn't retired while
  its latest incident is undecided.
- Only an auditor who has never been the server's administrator decides on its explanation or
  incident, and only on the latest.
- No explanation is approved or rejected once a retirement has been canceled after it was signed.
  Finding the cancellations in earlier data is only tested.
- Only a server's administrator signs an incident for it. Signing or deciding one comes before
  retirement, and changes no server, boot or archive, so it changes no count, gap or order.
- Only an auditor who has never been the server's administrator snoozes it or ends its snooze, and
  no snooze is set for more than 90 days. Doing either changes no server, boot, archive, statement,
  explanation or incident, so it changes no count, gap or order.
- A statement, a retired server, a decision, what an explanation or an incident says, and the
  history's entries are never changed or removed. Whatever is signed, issued or added to the history
  has the id of the person who did it, and the time.
- A person's change to people, archives, servers, explanations, incidents or snoozes adds to the
  history. A server that's written off is named there for good, but otherwise what an entry says is
  only tested.

Two more rules rest on a check at every change, which saves nothing if it fails. Someone who stops
being an administrator has no server with a key, and no archive has a key that a removed operator
asked for.

### Proved of access

These cover the routes that exist today.
- An explanation, an incident, a decision or a new key is saved only after the caller's password has
  passed its check.
- Only operators, auditors and its administrator can read a server, or its custody, gaps, findings,
  explanations, incidents or statement. Anyone else gets just what they would if there were no data
  at all.
- `GET /servers` and `GET /attention` list only servers that the caller may read.

### Proved of an upgrade

- The upgrade of operators and keys changes no history, boot, explanation, incident, snooze or
  statement, and nothing of a server but to end its key.
- The upgrade of write-offs, listed boots and cancellations changes no history, person, archive,
  receipt, explanation, incident, snooze or statement, and nothing of a boot but to take one that
  has produced nothing off its server.

### Only tested

- Requests are parsed and replies are written correctly, and the few lines of each handler pass the
  caller and the request to the proved functions and send their answer.
- Valid requests other than check-ins are accepted, and save what was asked for, such as an
  explanation's text, an incident's findings, a withdrawal, a write-off or a snooze's length.
- A canceled explanation gets the refusals that "How records are tracked" gives.
- `snoozed_until` shows when a snooze ends, and ending no snooze changes nothing.
- A server has each reason other than `open_findings` when it should. Findings, reasons and a
  statement's incidents are in order.
- Passwords, sessions and invitations work, and each key stands for one machine.
- An ended key gets 401 and never works again, and `has_key` says so.
- A removed person can't sign in or read anything, a removed administrator or auditor can't be
  brought back, and a removed operator's unused codes end.
- A start lists the operator whom it adds.
- The first start on earlier data does what "Data from an earlier release" says.
  test/first_release.py, test/before_keys_ended.py and test/before_incidents.py start on data that
  earlier releases wrote.
- Retiring a server leaves its report as it was, so a new statement isn't flagged.
- The digests and the limits in NOTES.md are enforced, and only operators and auditors read people,
  archives and the history.
- Refused writes and the paging of lists give away nothing about another's server. Timing isn't
  tested.
- The service survives crashes and races.
- It copes with the largest sizes. test/largest.py takes the built service through a server of the
  largest size, and test/fleet.py through a large fleet. The scripts in slow/, which are run by
  hand, take it through a server with the most receipts, and one with the most incidents.
