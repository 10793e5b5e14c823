// An archive confirms the records that it has received.
import error
import json { Json }
import server/http { Request, Response, SignedIn }
import server/rules
import server/verbs { Verbs }
import ./access
import ./boots { Boot }
import ./machine_keys
import ./ranges { Range, Ranges }
import ./state { BootNumber, database, Name }

// A hole is the space between two of an archive's ranges in one boot. Limiting them for each
// archive and server bounds what's stored, and the time that a report takes.
const max_holes = 20_000

pub fn add_routes(edit router: http.Router<Text>) {
  router.with(machine_keys.route_options, group => {
    group.write("POST /archives/:name/receipts", receive)
  })
}

data NewReceipt is Json { server: Name, boot: BootNumber, records: List<Range> }

// A receipt for a retired server is accepted too, since it may be evidence against its statement.
fn receive(caller: SignedIn<Text>, request: Request, name: Str, sent: NewReceipt) -> Response {
  error.check(
    not sent.records.is_empty(),
    "A receipt needs at least one range.",
    code: "no_records",
  )
  received = Ranges.of(sent.records)

  // A repeat changes nothing, so there's no need to store its key.
  database.write(request, rules.caller(caller).ignore_idempotency_key(), (state, tx) => {
    access.check_is_archive(state, tx, name)
    if not state.servers.has(sent.server) { fail error.not_found() }
    var boot = state.boots.get((sent.server, sent.boot)) else Boot()
    holes_elsewhere = (state.holes.get((sent.server, name)) else 0) - holes_in(boot, name)
    boot.add_receipt(name, received)

    holes = holes_elsewhere + holes_in(boot, name)
    if holes > max_holes {
      fail error.conflict(
        "An archive's copy of a server's log may have {max_holes} holes.",
        code: "too_many_holes",
      )
    }

    state.boots.put((sent.server, sent.boot), boot)
    state.holes.put((sent.server, name), holes)
    http.empty(204)
  })
}

fn holes_in(boot: Boot, archive: Str) -> Int { max(boot.received_by(archive).list.size - 1, 0) }
