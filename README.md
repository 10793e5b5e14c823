# Audit Log Custody Tracker

An HTTP service that reconciles what servers say they logged with what archives received. It tells
each server what to resend, keep or erase. When a server is retired, auditors get a custody
statement, which is either complete or has gaps that an independent auditor has approved an
explanation for. The service sees record numbers, and never the logs themselves.

## Running it

    stet build
    OPERATOR_NAME=olga OPERATOR_PASSWORD='olga has a long password' tmp/main

It listens on `HOST` and `PORT` (127.0.0.1:8080), and saves to the folder `DATA` (data/). The
operator's account is made the first time that its name is seen. Beyond one machine, put TLS in
front of it, set `HOSTS` to its names, and back up `DATA`.

This takes a server from enrollment to a complete statement:

```sh
# call TOKEN PATH [BODY], and field NAME to pick from its reply
call() { curl -s "127.0.0.1:8080$2" ${1:+-H "Authorization: Bearer $1"} ${3:+--json "$3"}; }
field() { python3 -c "import json, sys; print(json.load(sys.stdin)['$1'])"; }
olgas='"password": "olga has a long password"' anns='"password": "ann has a long password"'

olga=$(call '' /login "{\"name\": \"olga\", $olgas}" | field token)
invited=$(call $olga /people '{"name": "ann", "role": "administrator"}')
call '' /join "{\"code\": \"$(echo "$invited" | field code)\", $anns}"
ann=$(call '' /login "{\"name\": \"ann\", $anns}" | field token)
call $olga /servers "{\"name\": \"db\", \"administrator\": \"$(echo "$invited" | field id)\"}"
db=$(call $ann /servers/db/key "{$anns}" | field key)

records='[{"first": 1, "last": 100}]'
for archive in basel geneva; do
  call $olga /archives "{\"name\": \"$archive\"}"
  key=$(call $olga /archives/$archive/key "{$olgas}" | field key)
  call $key /archives/$archive/receipts "{\"server\": \"db\", \"boot\": 1, \"records\": $records}"
done

call $db /servers/db/check-ins \
  "{\"boots\": [{\"boot\": 1, \"produced\": 100, \"ending\": \"final\", \"held\": $records}]}"
call $ann /servers/db/retirement '{}'
call $olga /servers/db/statement
```

## How records are tracked

A server numbers its boots from 1, and each boot's records from 1. Ranges include both ends.

A **check-in** lists every boot that the server holds records of, or has news about. For each, it
gives how many records were `produced`, the ranges still `held`, and an `ending`: `open`, `closed`
once the count is fixed, or `final` for a closed boot that is the machine's last. The reply divides
the held records into `erase` and `keep`, and says which of the kept ones to `resend` to which
archive.

| A known record is | When |
|-|-|
| archived | Two archives have confirmed it |
| pending | It isn't archived, but its server or one archive has it |
| lost | Nobody has it |

**Retirement** is refused while there are `outstanding` records, which the server can still send.
Otherwise, a server with no gaps is retired at once. One with gaps is `retiring` until its
administrator signs an explanation and an auditor approves it, which retires it.

| Gap | Meaning |
|-|-|
| `lost` | Nobody has these records |
| `single_copy` | One archive has these records, and the server can't resend them |
| `undeclared` | Archives know of records past the count that the server closed the boot with |
| `open_boot` | The boot was never closed, so it may have records that nobody knows of |
| `missing_boot` | A later boot is known, but nothing of this one |
| `no_sign_off` | The highest known boot isn't `final`, so the next one may have happened |

## Routes

People send their session's token, and machines their key, as `Authorization: Bearer …`. Bodies are
JSON, and a refusal is `{"error": code, "message": …}`. A list is `{"items", "next"}`, and takes
`?limit=` and `?from=NEXT`. *Readers* are the operator, the auditors and a server's administrator.

| Who | Route | Body or reply |
|-|-|-|
| Anyone | `POST /join`, `POST /login` | `{code, password}`, `{name, password}` |
| People | `POST /logout`, `POST /password` | `{password, new_password}` for the second |
| Operator | `POST /people` | `{name, role}`, `administrator` or `auditor`. Replies with a `code` |
| | `PUT /people/:id/role`, `DELETE /people/:id` | `{role}` for the first |
| | `POST /archives` | `{name}` |
| | `POST /archives/:name/key` | `{password}`. Replies with a `key`, and ends the old one |
| | `DELETE /archives/:name` | Withdraws it for good, and its receipts stop counting |
| | `POST /servers` | `{name, administrator}`, which is a person's id |
| | `PUT /servers/:name/administrator` | `{administrator}` |
| Server | `POST /servers/:name/check-ins` | `{boots: [{boot, produced, ending, held}]}` |
| Archive | `POST /archives/:name/receipts` | `{server, boot, records}` |
| Administrator | `POST /servers/:name/key` | `{password}`. Replies with a `key`, and ends the old one |
| | `POST /servers/:name/write-off` | For a dead machine: it holds nothing any more |
| | `POST /servers/:name/retirement` | 200 if it's retired, or 202 with its gaps. `DELETE` cancels |
| | `POST /servers/:name/explanations` | `{text, gaps_digest, password}` |
| Auditor | `POST /servers/:name/explanations/:number/approval` | `{password}`, and a `comment` if wanted |
| | `POST /servers/:name/explanations/:number/rejection` | `{comment, password}` |
| Readers | `GET /servers`, `GET /servers/:name` | `?stage=` is `in_service`, `retiring` or `retired` |
| | `GET /servers/:name/custody` | The counts, outstanding records, gaps and receipts now |
| | `GET /servers/:name/gaps` | The gaps now, and their `gaps_digest` |
| | `GET /servers/:name/explanations` | Each, with its signatures and decision |
| | `GET /servers/:name/statement` | Once it's retired |
| Operator, auditors | `GET /people`, `GET /archives`, `GET /history` | History is who changed what |
| Anyone | `GET /healthz` | |

## What's proved, and what isn't

**Proved,** for any stored boots and any set of archives in use:
- The records to erase are exactly the held ones that two different archives in use have confirmed,
  and every other held record is kept.
- Each known record is in exactly one of archived, pending and lost, and a report's totals count
  each once.
- A report lists every record that isn't archived, as outstanding or in a gap. It's complete exactly
  when every boot is known and closed, the last is final, and two archives have every record, with
  none undeclared.

**Proved of every route,** taking the store's own code on trust:
- A boot is never removed, and its count of known records never falls.
- A server is retired only with a statement that has nothing outstanding, and either no gaps or just
  those of an approved explanation.
- Only an auditor who has never been the server's administrator decides on its explanation.
- A statement, a retired server, a decision, an explanation's text and gaps, and the history's
  entries are never changed or removed.

**Checked on every change,** which is refused if it fails: only a server's key changes its counts,
only an archive's key adds to its receipts, no receipt is taken back, only the operator changes
people and archives, and a statement matches the report on the stored boots as it's issued.

**Only tested:** fetching a server's boots and the archives in use for those proved functions,
reading requests and writing replies, which records to resend, the kind that a gap is given, the
list of receipts in a report, passwords, keys, who may read what, and surviving crashes and races.
test/largest.py takes the built service through a server of the largest size.
