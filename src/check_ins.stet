// A server says what it has produced and what it still holds, and gets its orders.
import error
import json { Json }
import server/http { Request, Response, SignedIn }
import server/rules
import server/verbs { Verbs }
import ./access
import ./boots { Boot, Declaration, Ending }
import ./machine_keys
import ./orders { orders_for }
import ./ranges { Range, Ranges, RecordCount }
import ./state { BootNumber, database, State }

pub fn add_routes(edit router: http.Router<Text>) {
  router.with(machine_keys.route_options, group => {
    group.write("POST /servers/:name/check-ins", receive)
  })
}

// It's the server's whole inventory, so the server has nothing of a boot that it leaves out.
data CheckIn is Json { boots: List<BootEntry> }
data BootEntry { boot: BootNumber, produced: RecordCount, ending: Ending, held: List<Range> }

data OrdersView is Json { boots: List<BootOrders> }
data BootOrders { boot: Int, erase: List<Range>, keep: List<Range>, resend: List<ResendView> }
data ResendView { archive: Text, records: List<Range> }

fn receive(caller: SignedIn<Text>, request: Request, name: Str, sent: CheckIn) -> Response {
  declarations = declarations_in(sent)

  // A stored reply could order an erasure on the word of an archive that's since been withdrawn.
  database.write(request, rules.caller(caller).ignore_idempotency_key(), (state, tx) => {
    var server = access.calling_server(state, tx, name)
    server.last_check_in = tx.now
    state.servers.put(name, server)
    state.leave_server(name, number => not declarations.has(number))

    trusted = state.trusted_archives()
    var reply = OrdersView { boots: [] }
    for number, declaration in declarations {
      boot = declare(edit state, name, number, declaration)
      reply.boots.push(orders_view(number, boot, trusted))
    }

    http.json_of(200, reply)
  })
}

fn declarations_in(sent: CheckIn) -> Map<Int, Declaration> {
  var declarations = Map<Int, Declaration>()
  for entry in sent.boots {
    if declarations.has(entry.boot) {
      fail error.bad_request("Boot {entry.boot} is listed twice.", code: "repeated_boot")
    }

    held = Ranges.of(entry.held)
    if held.highest() > entry.produced {
      fail error.bad_request(
        "Boot {entry.boot} holds records that it hasn't produced.",
        code: "held_past_produced",
      )
    }

    declarations[entry.boot] = Declaration { produced: entry.produced, ending: entry.ending, held }
  }

  declarations
}

fn declare(edit state: State, name: Str, number: Int, declaration: Declaration) -> Boot {
  var boot = state.boots.get((name, number)) else Boot()
  boot.declare(declaration) catch contradiction {
    fail error.conflict(
      "Boot {number} was last reported as {boot.ending}, with {boot.produced} records.",
      code: "{contradiction}",
    )
  }

  state.boots.put((name, number), boot)
  boot
}

fn orders_view(number: Int, boot: Boot, trusted: Set<Text>) -> BootOrders {
  orders = orders_for(boot, trusted)
  BootOrders {
    boot: number,
    erase: orders.erase.list,
    keep: orders.keep.list,
    resend: orders.resend.map(order => ResendView {
      archive: order.archive,
      records: order.records.list,
    }),
  }
}
