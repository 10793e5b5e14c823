import tasks
import server/scenarios { Reply, anonymous, power_loss, start, wait }
import ./bank {
  Bank, assignment_to, check_in, entry, hire, log_in, open_bank, refusal, retiring_with_a_gap,
  signed_by,
}
import ./main { with_service }

fn Bank.snoozed_until(self) -> Text { @urs.client.get("/servers/db").json_at("snoozed_until") }

test "a snooze is shown wherever its server is, and outlasts a restart and a handover"
    with scenarios {
  with_service(() => {
    (bank, bo) = (open_bank(), hire("bo", "administrator"))
    expect bank.snoozed_until() == "null"
    snoozed = bank.urs.snooze(3_600)
    expect snoozed.status() == 200 and snoozed.is_time_near("snoozed_until", 1h)
    expect bank.last_in_history(1) == ["urs snoozed_server db Rack move"]

    power_loss()
    start([])
    expect bank.ann.client.get("/servers/db").body == snoozed.body
    expect bank.ann.client.get("/servers").json_at("items.0") == snoozed.body
    for shown in [
      bank.ann.client.post("/servers/db/key", signed_by("ann")),
      bank.olga.put("/servers/db/administrator", assignment_to(bo)),
      bo.client.get("/servers/db"),
    ] {
      expect shown.json_at("snoozed_until") == snoozed.json_at("snoozed_until")
    }
  })
}

test "a new snooze replaces a longer one, and runs out with nothing in the history" with scenarios {
  with_service(() => {
    bank = open_bank()
    expect bank.urs.snooze(7_776_000).is_time_near("snoozed_until", 24h * 90)
    expect bank.urs.snooze(2).json_at("snoozed_until") != "null"
    wait(3s)
    expect bank.snoozed_until() == "null"
    expect bank.urs.end_snooze().status() == 204
    expect bank.last_in_history(2)
      == ["urs snoozed_server db Rack move", "urs snoozed_server db Rack move"]
  })
}

test "any auditor ends a snooze, and ending none changes nothing" with scenarios {
  with_service(() => {
    (bank, vera) = (open_bank(), hire("vera", "auditor"))
    before = bank.urs.history()
    expect vera.end_snooze().status() == 204 and bank.urs.history() == before

    _ = bank.urs.snooze(3_600)
    expect vera.end_snooze().status() == 204
    expect bank.last_in_history(1) == ["vera ended_snooze db"]

    ended = bank.urs.history()
    power_loss()
    start([])
    expect bank.snoozed_until() == "null"
    expect vera.end_snooze().status() == 204 and bank.urs.history() == ended
  })
}

test "of snoozes and an end at the same time, the last in the history stands" with scenarios {
  with_service(() => {
    (bank, vera) = (open_bank(), hire("vera", "auditor"))
    replies = simulate(only: [], () => tasks.map_index(3, i => match i {
      0 => bank.urs.snooze(3_600)
      1 => vera.snooze(7_200)
      else => vera.end_snooze()
    }))

    expect replies.map(reply => reply.status()) == [200, 200, 204]
    deed = bank.urs.history().last() else panic("two snoozes were recorded")
    if deed.action == "ended_snooze" {
      expect bank.snoozed_until() == "null"
    } else {
      last = if deed.by.name == "urs" { replies[0] } else { replies[1] }
      expect bank.snoozed_until() == last.json_at("snoozed_until")
    }
  })
}

test "a snooze lasts through retirement, and whatever becomes of its auditor" with scenarios {
  with_service(() => {
    (bank, vera) = (retiring_with_a_gap(), hire("vera", "auditor"))
    until = vera.snooze(3_600).json_at("snoozed_until")
    _ = bank.olga.put("/people/{vera.id}/role", `{"role":"administrator"}`)
    expect bank.olga.put("/servers/db/administrator", assignment_to(vera)).status() == 200
    expect refusal(vera.snooze(7_200)) == "403 not_allowed"
    expect vera.explain().status() == 201 and bank.urs.approve(1).status() == 200
    expect bank.olga.delete("/people/{vera.id}").status() == 204
    expect bank.snoozed_until() == until
  })
}

test "a snooze changes no count and no order" with scenarios {
  with_service(() => {
    (bank, running) = (open_bank(), [entry(1, 10, "open", [(1, 10)])])
    _ = check_in(bank.db, running)
    (orders, custody) = (check_in(bank.db, running), bank.urs.client.get("/servers/db/custody"))
    all = `[{"first":1,"last":10}]`
    expect orders.json_at("boots.0.keep") == all
    expect orders.json_at("boots.0.resend")
      == `[{"archive":"basel","records":` + all + `},{"archive":"geneva","records":` + all + "}]"

    until = bank.urs.snooze(3_600).json_at("snoozed_until")
    expect bank.urs.client.get("/servers/db/custody").body == custody.body
    expect check_in(bank.db, running).body == orders.body
    expect bank.snoozed_until() == until
  })
}

test "a retired server is snoozed, and its statement reads as it did" with scenarios {
  with_service(() => {
    bank = open_bank()
    bank.archive(1, 10)
    _ = check_in(bank.db, [entry(1, 10, "final", [])])
    expect bank.retire().status() == 200
    _ = bank.olga.delete("/archives/geneva")
    statement = bank.statement()
    expect statement.json_at("has_changed") == "true"

    expect bank.urs.snooze(3_600).status() == 200
    expect bank.statement().body == statement.body
    expect bank.urs.end_snooze().status() == 204 and bank.snoozed_until() == "null"
  })
}

test "only an auditor who never ran a server snoozes it, or ends its snooze" with scenarios {
  with_service(() => {
    (bank, bo) = (open_bank(), hire("bo", "administrator"))
    for user in [bank.ann, bo, log_in("olga")] {
      for server in ["db", "web"] {
        expect refusal(user.snooze(3_600, server)) == "403 not_allowed"
        expect refusal(user.end_snooze(server)) == "403 not_allowed"
      }
    }

    for client in [bank.db, bank.basel, anonymous()] {
      usual = refusal(client.post("/servers/db/incidents/1/approval", signed_by("urs")))
      expect refusal(client.put("/servers/db/snooze", `{"seconds":1,"comment":"x"}`)) == usual
      expect refusal(client.delete("/servers/db/snooze")) == usual
    }

    expect bank.urs.snooze(3_600, "web").status() == 404
    expect bank.urs.end_snooze("web").status() == 404

    _ = bank.olga.put("/servers/db/administrator", assignment_to(bo))
    for user in [bank.ann, bo] {
      _ = bank.olga.put("/people/{user.id}/role", `{"role":"auditor"}`)
      expect refusal(user.snooze(3_600)) == "403 own_server"
      expect refusal(user.end_snooze()) == "403 own_server"
    }

    expect bank.snoozed_until() == "null"

    until = bank.urs.snooze(3_600).json_at("snoozed_until")
    expect refusal(bank.ann.end_snooze()) == "403 own_server" and bank.snoozed_until() == until
  })
}

fn Bank.snooze_with(self, comment: Str) -> Reply {
  body = json.object().put("seconds", 1).put("comment", comment)
  @urs.client.put("/servers/db/snooze", body.finish())
}

test "a snooze has 1 to 7,776,000 seconds, and up to 500 bytes of comment" with scenarios {
  with_service(() => {
    bank = open_bank()
    for seconds in [-1, 0, 7_776_001] { expect bank.urs.snooze(seconds).status() == 400 }
    for comment in [Text(""), "   ", "\t\n\u{a0}", "x".repeat(501), "é".repeat(251)] {
      expect bank.snooze_with(comment).status() == 400
    }

    for body in [
      "",
      `{"seconds":60}`,
      `{"comment":"x"}`,
      `{"seconds":60,"comment":null}`,
      `{"seconds":1.5,"comment":"x"}`,
      `{"seconds":"60","comment":"x"}`,
    ] {
      expect bank.urs.client.put("/servers/db/snooze", body).status() == 400
    }

    expect bank.snoozed_until() == "null"
    for comment in [Text(" x "), "é".repeat(250)] {
      expect bank.snooze_with(comment).status() == 200
      expect bank.last_in_history(1) == ["urs snoozed_server db {comment}"]
    }
  })
}
