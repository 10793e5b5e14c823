// A server says what it has produced and what it still holds, and gets its orders.
import error
import json { Json }
import server/http { Request, Response, SignedIn }
import server/rules
import server/saved_state { Tx }
import server/verbs { Verbs }
import ./access
import ./boots { Boot, Declaration, Ending }
import ./machine_keys
import ./orders { orders_for }
import ./ranges { Range, Ranges, RecordCount, covers }
import ./state { BootNumber, database, State }

pub fn add_routes(edit router: http.Router<Text>) {
  router.with(machine_keys.route_options, group => {
    group.write("POST /servers/:name/check-ins", receive)
  })
}

// It's the server's whole inventory, so the server has nothing of a boot that it leaves out.
data CheckIn is Json { boots: List<BootEntry> }
data BootEntry { boot: BootNumber, produced: RecordCount, ending: Ending, held: List<Range> }

data OrdersView is Json { boots: List<BootOrders> }
data BootOrders { boot: Int, erase: List<Range>, keep: List<Range>, resend: List<ResendView> }
data ResendView { archive: Text, records: List<Range> }

fn receive(caller: SignedIn<Text>, request: Request, name: Str, sent: CheckIn) -> Response {
  declarations = declarations_in(sent)

  // A stored reply could order an erasure on the word of an archive that's since been withdrawn.
  database.write(request, rules.caller(caller).ignore_idempotency_key(), (state, tx) => {
    answer(edit state, tx, name, declarations)
  })
}

fn answer(edit state: State, tx: Tx, name: Str, declarations: Map<Int, Declaration>) -> Response {
  // The reply has the orders for the state that's saved, for just the boots that were declared.
  claim if succeeds {
    identical(result, http.json_of(200, orders_view(state, name, declarations.keys())))
  }

  var server = access.calling_server(state, tx, name)
  server.last_check_in = tx.now
  state.servers.put(name, server)
  state.leave_server(name, number => not declarations.has(number))
  for number, declaration in declarations { declare(edit state, name, number, declaration) }
  http.json_of(200, orders_view(state, name, declarations.keys()))
}

fn declarations_in(sent: CheckIn) -> Map<Int, Declaration> {
  var declarations = Map<Int, Declaration>()
  for entry in sent.boots {
    if declarations.has(entry.boot) {
      fail error.bad_request("Boot {entry.boot} is listed twice.", code: "repeated_boot")
    }

    held = Ranges.of(entry.held)
    if held.highest() > entry.produced {
      fail error.bad_request(
        "Boot {entry.boot} holds records that it hasn't produced.",
        code: "held_past_produced",
      )
    }

    declarations[entry.boot] = Declaration { produced: entry.produced, ending: entry.ending, held }
  }

  declarations
}

fn declare(edit state: State, name: Str, number: Int, declaration: Declaration) {
  var boot = state.boots.get((name, number)) else Boot()
  boot.declare(declaration) catch contradiction {
    fail error.conflict(
      "Boot {number} was last reported as {boot.ending}, with {boot.produced} records.",
      code: "{contradiction}",
    )
  }

  state.boots.put((name, number), boot)
}

fn orders_view(state: State, name: Str, numbers: [Int]) -> OrdersView {
  claim result.boots.size == numbers.size
  claim every i, orders in result.boots {
    orders.boot == numbers[i]
      and state.boots.row((name, orders.boot)) is some(boot)
      and orders == boot_orders(orders.boot, boot, state.trusted_archives())
  }

  // No server is told to erase a record that the stored receipts don't put in two archives in use.
  claim every orders in result.boots {
    every record: Int {
      if covers(orders.erase, record) {
        state.boots.row((name, orders.boot)) is some(boot) and state.is_safe(boot, record)
      }
    }
  }

  trusted = state.trusted_archives()
  OrdersView {
    boots: numbers.map(number => {
      boot = state.boots.get((name, number)) else panic("a declared boot is stored")
      boot_orders(number, boot, trusted)
    }),
  }
}

fn boot_orders(number: Int, boot: Boot, trusted: Set<Text>) -> BootOrders {
  claim result.boot == number
  claim result.erase == orders_for(boot, trusted).erase.list
  claim result.keep == orders_for(boot, trusted).keep.list
  claim result.resend.map(order => (order.archive, order.records))
    == orders_for(boot, trusted).resend.map(order => (order.archive, order.records.list))
  claim every record: Int {
    if covers(result.erase, record) { boot.is_in_two_archives(record, trusted) }
  }

  orders = orders_for(boot, trusted)
  BootOrders {
    boot: number,
    erase: orders.erase.list,
    keep: orders.keep.list,
    resend: orders.resend.map(order => ResendView {
      archive: order.archive,
      records: order.records.list,
    }),
  }
}
