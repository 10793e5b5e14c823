// A machine's key ends when whoever asked for it stops being responsible for that machine.
import tasks
import server/scenarios { start }
import ./bank {
  assignment_to, check_in, enroll, enrollment, entry, hire, machine, open_bank, signed_by,
}
import ./main { with_service }

test "a handover ends a server's key for good, and changes nothing else" with scenarios {
  with_service(() => {
    (bank, bo) = (open_bank(), hire("bo", "administrator"))
    running = [entry(1, 100, "open", [(1, 100)])]
    _ = check_in(bank.db, running)
    expect bank.olga.put("/servers/db/administrator", assignment_to(bank.ann)).status() == 200
    expect check_in(bank.db, running).status() == 200

    custody = bank.urs.client.get("/servers/db/custody").body
    handed_over = bank.olga.put("/servers/db/administrator", assignment_to(bo))
    expect check_in(bank.db, [entry(1, 100, "closed", [])]).status() == 401
    expect handed_over.json_at("has_key") == "false"
      and handed_over.text_at("stage") == "in_service"
    expect bank.urs.client.get("/servers/db/custody").body == custody

    expect bank.olga.put("/servers/db/administrator", assignment_to(bank.ann)).status() == 200
    expect check_in(bank.db, running).status() == 401

    issued = bank.ann.client.post("/servers/db/key", signed_by("ann"))
    expect issued.json_at("has_key") == "true"
    expect check_in(machine("db", issued), [entry(1, 150, "open", [(1, 150)])]).status() == 200
  })
}

test "an administrator's keys end for good with their job" with scenarios {
  with_service(() => {
    (bank, bo) = (open_bank(), hire("bo", "administrator"))
    servers = [bank.db, enroll(bank.olga, "db2", bank.ann), enroll(bank.olga, "web", bo)]
    anns_role = "/people/{bank.ann.id}/role"
    expect bank.olga.put(anns_role, `{"role":"administrator"}`).status() == 200
    expect servers.map(server => check_in(server, []).status()) == [200, 200, 200]

    expect bank.olga.put(anns_role, `{"role":"auditor"}`).status() == 200
    expect bank.olga.put(anns_role, `{"role":"administrator"}`).status() == 200
    expect servers.map(server => check_in(server, []).status()) == [401, 401, 200]

    expect bank.olga.delete("/people/{bo.id}").status() == 204
    if each(false, true) { start([]) }
    expect servers.map(server => check_in(server, []).status()) == [401, 401, 401]
    listed = bank.urs.client.get("/servers")
    for i in 0..3 { expect listed.json_at("items.{i}.has_key") == "false" }
  })
}

test "a successor's key outlasts the administrator who handed the server over" with scenarios {
  with_service(() => {
    (bank, bo) = (open_bank(), hire("bo", "administrator"))
    expect bank.olga.put("/servers/db/administrator", assignment_to(bo)).status() == 200
    db = machine("db", bo.client.post("/servers/db/key", signed_by("bo")))
    expect bank.olga.delete("/people/{bank.ann.id}").status() == 204
    expect check_in(db, []).status() == 200 and check_in(bank.db, []).status() == 401
  })
}

test "a key that's asked for just as its administrator's job ends doesn't work" with scenarios {
  set_time_limit(2m)
  with_service(() => {
    (bank, bo, ending) = (open_bank(), hire("bo", "administrator"), each(0..3))
    replies = simulate(only: [], () => tasks.map_index(2, i => {
      if i == 0 {
        return bank.ann.client.post("/servers/db/key", signed_by("ann"))
      }

      match ending {
        0 => bank.olga.put("/servers/db/administrator", assignment_to(bo))
        1 => bank.olga.put("/people/{bank.ann.id}/role", `{"role":"auditor"}`)
        else => bank.olga.delete("/people/{bank.ann.id}")
      }
    }))

    expect replies[1].status() == [200, 200, 204][ending]
    latest = if replies[0].status() == 201 { machine("db", replies[0]) } else { bank.db }
    expect check_in(latest, []).status() == 401
  })
}

test "each machine shows whether it has a key" with scenarios {
  with_service(() => {
    bank = open_bank()
    expect bank.olga.post("/archives", `{"name":"lugano"}`).json_at("has_key") == "false"
    expect bank.olga.post("/archives/lugano/key", signed_by("olga")).json_at("has_key") == "true"
    expect bank.olga.delete("/archives/geneva").status() == 204
    listed = bank.urs.client.get("/archives")
    expect List.filled_by(3, i => listed.json_at("items.{i}.has_key")) == ["true", "false", "true"]

    expect bank.olga.post("/servers", enrollment("web", bank.ann)).json_at("has_key") == "false"
    expect bank.urs.client.get("/servers/db").json_at("has_key") == "true"
    _ = check_in(bank.db, [entry(1, 0, "final", [])])
    expect bank.retire().status() == 200
    expect bank.urs.client.get("/servers/db").json_at("has_key") == "false"
  })
}
