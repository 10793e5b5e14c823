// Tests of the whole service, which run it on a simulated network, disk and clock.
import tasks
import server/access_test { Customer }
import server/request_search
import server/scenarios { power_loss, start, wait }
import ./bank {
  assignment_to, check_in, confirm, enroll, entry, hire, log_in, machine, open_bank, operator,
  refusal, register, retiring_with_a_gap, signed_by,
}

pub fn with_service(scene: fn()) {
  settings = ["OPERATOR_NAME=olga", "OPERATOR_PASSWORD=olga's password"]
  scenarios.run(main, settings: settings, scene)
}

test "a statement and its signatures outlast a power failure" with scenarios {
  with_service(() => {
    bank = retiring_with_a_gap()
    _ = bank.ann.explain()
    _ = bank.urs.approve(1)
    issued = bank.statement().body

    power_loss()
    start([])
    expect bank.statement().body == issued
    expect check_in(bank.db, []).status() == 401
  })
}

test "a session lasts for a working day, and a machine's key goes on" with scenarios {
  with_service(() => {
    bank = open_bank()
    wait(13h)
    expect bank.urs.client.get("/servers").status() == 401
    expect check_in(bank.db, []).status() == 200
  })
}

test "whatever fails, an erasure that was ordered rests on saved receipts" with scenarios {
  set_time_limit(5m)
  with_service(() => {
    bank = open_bank()
    (receipts, orders) = simulate(() => {
      sent = tasks.map_index(2, i => confirm([bank.basel, bank.geneva][i], 1, [(1, 5)]))
      (sent, check_in(bank.db, [entry(1, 5, "open", [(1, 5)])]))
    })

    was_told_to_erase = orders.end is :status(200) and orders.int_at("boots.0.erase.size") > 0
    if was_told_to_erase or receipts.all(receipt => receipt.end is :status(204)) {
      expect bank.tally() == `{"known":5,"archived":5,"pending":0,"lost":0}`
    }
  })
}

test "receipts and a check-in for one boot at the same time are all kept" with scenarios {
  with_service(() => {
    bank = open_bank()
    statuses = simulate(only: [], () => tasks.map_index(4, i => match i {
      0 => confirm(bank.basel, 1, [(1, 2)]).status()
      1 => confirm(bank.basel, 1, [(3, 5)]).status()
      2 => confirm(bank.geneva, 1, [(1, 4)]).status()
      else => check_in(bank.db, [entry(1, 7, "closed", [(6, 6)])]).status()
    }))

    expect statuses == [204, 204, 204, 200]
    expect bank.tally() == `{"known":7,"archived":4,"pending":2,"lost":1}`
  })
}

test "of an approval and a rejection at the same time, one stands" with scenarios {
  with_service(() => {
    (bank, vera) = (retiring_with_a_gap(), hire("vera", "auditor"))
    _ = bank.ann.explain()
    statuses = simulate(only: [], () => tasks.map_index(2, i => {
      if i == 0 { bank.urs.approve(1).status() } else { vera.reject(1).status() }
    }))

    expect statuses.sorted() == [200, 409]
    expect bank.statement().status() == if statuses[0] == 200 { 200 } else { 404 }
  })
}

test "an approval that races a cancellation and a new request comes first, or is refused"
    with scenarios {
  with_service(() => {
    bank = retiring_with_a_gap()
    _ = bank.ann.explain()
    replies = simulate(only: [], () => tasks.map_index(2, i => {
      if i == 0 { return bank.urs.approve(1) }
      canceled = bank.ann.client.delete("/servers/db/retirement")
      _ = bank.retire()
      canceled
    }))

    if replies[1].status() == 204 {
      expect refusal(replies[0]) == "409 retirement_canceled" and bank.statement().status() == 404
    } else {
      expect replies[0].status() == 200 and refusal(replies[1]) == "409 retired"
    }
  })
}

test "a receipt that races an approval either stops it or flags the statement" with scenarios {
  with_service(() => {
    bank = retiring_with_a_gap()
    _ = bank.ann.explain()
    replies = simulate(only: [], () => tasks.map_index(2, i => {
      if i == 0 { bank.urs.approve(1) } else { confirm(bank.basel, 1, [(9, 9)]) }
    }))

    expect replies[1].status() == 204
    if replies[0].status() == 200 {
      expect bank.statement().json_at("has_changed") == "true"
    } else {
      expect refusal(replies[0]) == "409 gaps_changed"
    }
  })
}

// The "customers" that are kept apart are administrators, each with their own servers. This passes
// through every stage of a server's life, which gives the searches below requests to vary.
fn set_up_administrator(name: Str, with_keys: Bool) -> Customer {
  (olga, administrator, auditor) =
    (operator(), hire(name, "administrator"), hire("{name}-auditor", "auditor"))

  // Archives serve the whole bank, so their names aren't the administrator's secret.
  archives = List.filled_by(2, _ => register(olga, "a{olga.get("/archives").int_at("items.size")}"))
  (live, waiting, retired) = ("{name}-live", "{name}-waiting", "{name}-retired")
  for server in [live, waiting, retired] {
    _ = check_in(enroll(olga, server, administrator), [entry(1, 3, "open", [(1, 3)])])
    for archive in archives { _ = confirm(archive, 1, [(1, 2)], server) }
  }

  for server in [waiting, retired] {
    _ = administrator.client.post("/servers/{server}/write-off", "")
    _ = administrator.report_incident(server)
    _ = auditor.reject_incident(1, server)
    _ = administrator.report_incident(server)
    _ = administrator.client.post("/servers/{server}/retirement", "")
    _ = administrator.explain(server)
    _ = auditor.reject(1, server)
    _ = administrator.explain(server)
  }

  expect auditor.approve_incident(2, retired).status() == 200
  expect auditor.approve(2, retired).status() == 200
  for server in [waiting, retired] { expect auditor.snooze(3_600, server).status() == 200 }
  expect auditor.end_snooze(retired).status() == 204
  for to in [hire("{name}-deputy", "administrator"), administrator] {
    _ = olga.put("/servers/{live}/administrator", assignment_to(to))
  }

  // The handovers ended its first key.
  live_key = machine(live, administrator.client.post("/servers/{live}/key", signed_by(name)))
  _ = check_in(live_key, [entry(1, 3, "open", [(1, 3)])])

  spare = log_in(name).client
  Customer {
    people: if with_keys { [administrator.client, live_key] } else { [administrator.client] },
    staff: if with_keys { [olga, auditor.client, archives[0]] } else { [olga, auditor.client] },
    staff_only: [
      "/people/*",
      "/history",
      "/archives/*",
      "POST /servers",
      "/servers/:name/administrator",
      "/servers/:name/explanations/:number/*",
      "/servers/:name/incidents/:number/*",
      "/servers/:name/snooze",
    ],
    leavers: [(spare, spare.new_request("POST", "/logout", ""))],
  }
}

test "each route keeps administrators apart" with scenarios {
  set_time_limit(5m)

  exceptions: List<access_test.Exception> = [
    // An invitation works for whoever holds its code, signed in or not.
    :shared_input("POST /join", "code"),
    :outlives_removal("POST /join"),

    // This test takes a machine's key for a guest, since it can read nothing. check_ins.tests and
    // receipts.tests try each kind of caller there.
    :untested("POST /servers/:name/check-ins"),
  ]

  access_test.run(with_service, name => set_up_administrator(name, with_keys: false), exceptions)
}

test "no sequence of requests breaks a rule" (seed: request_search.Seed) with scenarios {
  set_time_limit(5m)
  request_search.run(with_service, seed, name => set_up_administrator(name, with_keys: true))
}
