// A server says what it has produced and what it still holds, and gets its orders.
import error
import json { Json }
import server/http { Request, Response, SignedIn }
import server/rules
import server/saved_state { Tx }
import server/verbs { Verbs }
import ./access
import ./boots { Boot, Declaration, Ending }
import ./machine_keys
import ./orders { orders_for }
import ./ranges { Range, Ranges, RecordCount, covers }
import ./state { BootNumber, database, Server, State }

pub fn add_routes(edit router: http.Router<Text>) {
  router.with(machine_keys.route_options, group => {
    group.write("POST /servers/:name/check-ins", receive)
  })
}

// It's the server's whole inventory, so the server has nothing of a boot that it leaves out.
data CheckIn is Json { boots: List<BootEntry> }
data BootEntry { boot: BootNumber, produced: RecordCount, ending: Ending, held: List<Range> }

type Declarations = Map<BootNumber, Declaration>

data OrdersView is Json { boots: List<BootOrders> }
data BootOrders { boot: Int, erase: List<Range>, keep: List<Range>, resend: List<ResendView> }
data ResendView { archive: Text, records: List<Range> }

fn receive(caller: SignedIn<Text>, request: Request, name: Str, sent: CheckIn) -> Response {
  declarations = declarations_in(sent)

  // A stored reply could order an erasure on the word of an archive that's since been withdrawn.
  database.write(request, rules.caller(caller).ignore_idempotency_key(), (state, tx) => {
    answer(edit state, tx, name, declarations)
  })
}

fn answer(edit state: State, tx: Tx, name: Str, declarations: Declarations) -> Response {
  // The reply has the orders for the state that's saved, for just the boots that were declared.
  claim if succeeds {
    identical(result, http.json_of(200, orders_view(state, name, declarations.keys())))
  }

  // What's saved is what was declared, and the server has nothing of a boot that it left out.
  claim if succeeds {
    every number: BootNumber {
      (was, now) = ((old state).boots.row((name, number)), state.boots.row((name, number)))
      if declarations.get(number) is some(declaration) {
        now is some(boot) and boot.follows(was else Boot(), declaration)
      } else if was is some(earlier) {
        now is some(boot) and boot.is_off_server_copy_of(earlier)
      } else {
        now is none
      }
    }
  }

  // Any write-off ends. The highest boot that it has listed is saved, so that an earlier one that
  // it left out is known to be gone, even if no archive has reported that yet.
  claim if succeeds {
    state.servers.row(name) is some(saved)
      and not saved.is_written_off
      and (every number in declarations.keys() { number <= saved.highest_listed_boot })
      and (saved.highest_listed_boot == (old state).servers.row(name)?.highest_listed_boot
        or any number in declarations.keys() { number == saved.highest_listed_boot })
  }

  // It's accepted if it has the server's key, and contradicts nothing that the server has said.
  claim succeeds
    == ((old state).servers.row(name) is some(caller)
      and caller.key_id == tx.user_id
      and caller.stage != :retired
      and every number, declaration in declarations {
        ((old state).boots.row((name, number)) else Boot()).may_become(
          declaration.produced, declaration.ending,
        )
      })

  server = access.calling_server(state, tx, name)
  state.servers.put(name, checked_in(server, tx.now, declarations.keys()))
  state.leave_server(name, kept: Set.of(declarations.keys()))
  for number, declaration in declarations {
    // No receipt changes, which `State.rules` needs to know.
    invariant every key: (Text, Int) {
      identical(
        (state.boots.row(key) else Boot()).receipts,
        ((old state).boots.row(key) else Boot()).receipts,
      )
    }

    declare(edit state, name, number, declaration)
  }

  http.json_of(200, orders_view(state, name, declarations.keys()))
}

fn checked_in(server: Server, now: Moment, numbers: [BootNumber]) -> Server {
  earlier = server.highest_listed_boot
  Server {
    ..server,
    last_check_in: now,
    highest_listed_boot: max(earlier, numbers.max() else earlier),
    is_written_off: false,
  }
}

fn declarations_in(sent: CheckIn) -> Declarations {
  claim succeeds == is_well_formed(sent.boots)
  claim if succeeds { are_declared_in(result, sent.boots) }

  var declarations: Declarations = Map()
  for done, entry in sent.boots {
    invariant are_declared_in(declarations, sent.boots[..done])

    if declarations.has(entry.boot) {
      fail error.bad_request("Boot {entry.boot} is listed twice.", code: "repeated_boot")
    }

    held = Ranges.of(entry.held)
    if held.highest() > entry.produced {
      fail error.bad_request(
        "Boot {entry.boot} holds records that it hasn't produced.",
        code: "held_past_produced",
      )
    }

    prove every range in entry.held { held.has(range.last) }
    declarations[entry.boot] = Declaration { produced: entry.produced, ending: entry.ending, held }
  }

  declarations
}

spec fn is_well_formed(entries: [BootEntry]) -> Bool {
  every j, entry in entries {
    (every i in 0..j { entries[i].boot != entry.boot })
      and every range in entry.held { range.last <= entry.produced }
  }
}

// There's a declaration for each entry, in order, and it says what that entry does.
spec fn are_declared_in(declarations: Declarations, entries: [BootEntry]) -> Bool {
  declarations.keys() == entries.map(entry => entry.boot) and every entry in entries {
    declarations.get(entry.boot) is some(declaration)
      and declaration.produced == entry.produced
      and declaration.ending == entry.ending
      and every record: Int { declaration.held.has(record) == covers(entry.held, record) }
  }
}

fn declare(edit state: State, name: Str, number: BootNumber, declaration: Declaration) {
  var boot = state.boots.get((name, number)) else Boot()
  boot.declare(declaration) catch contradiction {
    fail error.conflict(
      "Boot {number} was last reported as {boot.ending}, with {boot.produced} records.",
      code: "{contradiction}",
    )
  }

  state.boots.put((name, number), boot)
}

fn orders_view(state: State, name: Str, numbers: [BootNumber]) -> OrdersView {
  claim result.boots.size == numbers.size
  claim every i, orders in result.boots {
    orders.boot == numbers[i]
      and state.boots.row((name, orders.boot)) is some(boot)
      and orders == boot_orders(orders.boot, boot, state.archives_in_use())
  }

  // No server is told to erase a record that the stored receipts don't put in two archives in use.
  claim every orders in result.boots {
    every record: Int {
      if covers(orders.erase, record) {
        state.boots.row((name, orders.boot)) is some(boot) and state.is_safe(boot, record)
      }
    }
  }

  in_use = state.archives_in_use()
  OrdersView {
    boots: numbers.map(number => {
      boot = state.boots.get((name, number)) else panic("a declared boot is stored")
      boot_orders(number, boot, in_use)
    }),
  }
}

fn boot_orders(number: Int, boot: Boot, in_use: Set<Text>) -> BootOrders {
  claim result.boot == number
  claim result.erase == orders_for(boot, in_use).erase.list
  claim result.keep == orders_for(boot, in_use).keep.list
  claim result.resend.map(order => (order.archive, order.records))
    == orders_for(boot, in_use).resend.map(order => (order.archive, order.records.list))
  claim every record: Int {
    if covers(result.erase, record) { boot.is_in_two_archives(record, in_use) }
  }

  orders = orders_for(boot, in_use)
  BootOrders {
    boot: number,
    erase: orders.erase.list,
    keep: orders.keep.list,
    resend: orders.resend.map(order => ResendView {
      archive: order.archive,
      records: order.records.list,
    }),
  }
}
