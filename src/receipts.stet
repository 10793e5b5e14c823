// An archive confirms the records that it has received.
import error
import json { Json }
import server/http { Request, Response, SignedIn }
import server/rules
import server/saved_state { Tx }
import server/verbs { Verbs }
import ./access
import ./boots { Boot }
import ./machine_keys
import ./ranges { Range, Ranges, covers }
import ./state { BootNumber, database, Name, State }

// A hole is the space between two of an archive's ranges in one boot. Limiting them for each
// archive and server bounds what's stored, and the time that a report takes.
const max_holes = 20_000

pub fn add_routes(edit router: http.Router<Text>) {
  router.with(machine_keys.route_options, group => {
    group.write("POST /archives/:name/receipts", receive)
  })
}

data NewReceipt is Json { server: Name, boot: BootNumber, records: List<Range> }
data Confirmation { server: Text, boot: BootNumber, records: Ranges }

// A receipt for a retired server is accepted too, since it may be evidence against its statement.
fn receive(caller: SignedIn<Text>, request: Request, name: Str, sent: NewReceipt) -> Response {
  confirmation = confirmation_in(sent)

  // A repeat changes nothing, so there's no need to store its key.
  database.write(request, rules.caller(caller).ignore_idempotency_key(), (state, tx) => {
    add_receipt(edit state, tx, name, confirmation)
    http.empty(204)
  })
}

fn confirmation_in(sent: NewReceipt) -> Confirmation {
  claim fails == sent.records.is_empty()
  claim if succeeds {
    result.server == sent.server
      and result.boot == sent.boot
      and every record: Int { result.records.has(record) == covers(sent.records, record) }
  }

  error.check(
    not sent.records.is_empty(),
    "A receipt needs at least one range.",
    code: "no_records",
  )
  Confirmation { server: sent.server, boot: sent.boot, records: Ranges.of(sent.records) }
}

fn add_receipt(edit state: State, tx: Tx, name: Str, sent: Confirmation) {
  // The archive has now confirmed the records that it sent, and nothing else is newly confirmed.
  claim if succeeds {
    every key: (Text, Int) {
      every archive: Text {
        every record: Int {
          is_confirmed(state, key, archive, record)
            == (is_confirmed(old state, key, archive, record)
              or (key == (sent.server, sent.boot) and archive == name and sent.records.has(record)))
        }
      }
    }
  }

  // The boot's records are known up to the highest that was sent.
  claim if succeeds {
    state.boots.row((sent.server, sent.boot))?.known
      == max((old state).boots.row((sent.server, sent.boot))?.known else 0, sent.records.highest())
  }

  access.check_is_archive(state, tx, name)
  server = error.found(state.servers.get(sent.server))
  var boot = state.boots.get((sent.server, sent.boot)) else server.unlisted_boot(sent.boot)
  holes_elsewhere = (state.holes.get((sent.server, name)) else 0) - holes_in(boot, name)
  boot.add_receipt(name, sent.records)

  holes = holes_elsewhere + holes_in(boot, name)
  if holes > max_holes {
    fail error.conflict(
      "An archive's copy of a server's log may have {max_holes} holes.",
      code: "too_many_holes",
    )
  }

  state.boots.put((sent.server, sent.boot), boot)
  state.holes.put((sent.server, name), holes)
}

spec fn is_confirmed(state: State, key: (Text, Int), archive: Str, record: Int) -> Bool {
  state.boots.row(key) is some(boot) and boot.is_confirmed_by(archive, record)
}

fn holes_in(boot: Boot, archive: Str) -> Int { max(boot.received_by(archive).list.size - 1, 0) }
