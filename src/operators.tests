// Auditors can see every operator, and one always remains.
import json { Json }
import tasks
import server/scenarios { anonymous, start }
import ./bank {
  User, assignment_to, check_in, code_from, confirm, enrollment, entry, hire, join, log_in, machine,
  open_bank, refusal, send_invitation, signed_by,
}
import ./main { with_service }

fn start_with(name: Str) {
  start(["OPERATOR_NAME={name}", "OPERATOR_PASSWORD={name}'s password"])
}

data People is Json { items: List<Listed> }
data Listed { name: Text, role: Text, has_left: Bool }

// Each operator's name, and whether they have left.
fn operators(reader: User) -> List<(Text, Bool)> {
  json.decode<People>(reader.client.get("/people").body).items
    .filter(person => person.role == "operator")
    .map(person => (person.name, person.has_left))
}

fn entries(reader: User, action: Str) -> List<Text> {
  reader.history().filter(deed => deed.action == action).map(deed => deed.line())
}

test "operators are listed, and one removes another for good" with scenarios {
  with_service(() => {
    bank = open_bank()
    for _ in 0..2 { start_with("otto") }
    expect operators(bank.urs) == [("olga", false), ("otto", false)]
    expect entries(bank.urs, "added_operator")
      == ["olga added_operator olga", "otto added_operator otto"]

    (olga, otto) = (log_in("olga"), log_in("otto"))
    expect refusal(otto.client.delete("/people/{otto.id}")) == "409 is_operator"
    demotion = otto.client.put("/people/{olga.id}/role", `{"role":"auditor"}`)
    expect refusal(demotion) == "409 is_operator"
    handover = otto.client.put("/servers/db/administrator", assignment_to(olga))
    expect refusal(handover) == "409 not_an_administrator"

    expect otto.client.delete("/people/{olga.id}").status() == 204
    expect olga.client.get("/people").status() == 401
    expect entries(bank.urs, "removed_person") == ["otto removed_person olga"]
    expect refusal(otto.client.delete("/people/{olga.id}")) == "409 has_left"

    start_with(each("olga", "Olga"))
    login = anonymous().post("/login", `{"name":"olga","password":"olga's password"}`)
    expect login.status() == 403
    expect operators(bank.urs) == [("olga", true), ("otto", false)]
    expect entries(bank.urs, "added_operator").size == 2
  })
}

test "a removed operator's archive keys end, and the receipts still count" with scenarios {
  with_service(() => {
    bank = open_bank()
    running = [entry(1, 10, "open", [(1, 10)])]
    _ = check_in(bank.db, running)
    bank.archive(1, 10)

    start_with("otto")
    otto = log_in("otto").client
    basel = machine("basel", otto.post("/archives/basel/key", signed_by("otto")))
    expect otto.delete("/people/{log_in("olga").id}").status() == 204
    expect confirm(basel, 1, [(1, 10)]).status() == 204
    expect confirm(bank.geneva, 1, [(1, 10)]).status() == 401
    expect bank.urs.client.get("/archives").json_at("items.1")
      == `{"name":"geneva","is_withdrawn":false,"has_key":false}`
    expect check_in(bank.db, running).json_at("boots.0.erase") == `[{"first":1,"last":10}]`

    geneva = machine("geneva", otto.post("/archives/geneva/key", signed_by("otto")))
    expect confirm(geneva, 1, [(1, 10)]).status() == 204
  })
}

test "a removed operator's unused codes end, and the people whom they invited stay" with scenarios {
  with_service(() => {
    olga = log_in("olga")
    (evas, max) = (code_from(olga.client, "eva"), hire("max", "auditor"))
    start_with("otto")
    otto = log_in("otto")
    zoes = code_from(otto.client, "zoe")
    expect otto.client.delete("/people/{olga.id}").status() == 204

    if each(false, true) { start([]) }
    (refused, wrong) = (join("eva", evas), join("eva", "0".repeat(evas.size)))
    expect refused.status() == 403 and refused.body == wrong.body
    expect join("zoe", zoes).status() == 204
    expect max.client.get("/people").status() == 200
    people = json.decode<People>(log_in("max").client.get("/people").body).items
    expect people.has(Listed { name: "eva", role: "auditor", has_left: false })

    expect join("eva", code_from(otto.client, "eva")).status() == 204
    expect log_in("eva").client.get("/people").status() == 200
  })
}

test "an invitation is the operator's who made it last" with scenarios {
  with_service(() => {
    start_with("otto")
    (olga, otto) = (log_in("olga"), log_in("otto"))
    again = each("eva", "Eva")
    _ = (code_from(olga.client, "eva"), code_from(otto.client, "zoe@bank.example"))
    (evas, zoes) = (code_from(otto.client, again), code_from(olga.client, "zoe@bank.example"))
    expect otto.client.delete("/people/{olga.id}").status() == 204
    expect join("eva", evas).status() == 204 and join("zoe", zoes).status() == 403
  })
}

test "a code that races its operator's removal is either used first or ended" with scenarios {
  with_service(() => {
    start_with("otto")
    (olga, otto) = (log_in("olga"), log_in("otto"))
    code = code_from(olga.client, "eva")
    statuses = simulate(only: [], () => tasks.map_index(2, i => {
      (if i == 0 { otto.client.delete("/people/{olga.id}") } else { join("eva", code) }).status()
    }))

    login = anonymous().post("/login", `{"name":"eva","password":"eva's password"}`)
    expect statuses[0] == 204 and [(204, 200), (403, 401)].has((statuses[1], login.status()))
  })
}

test "of two operators who remove each other at once, one remains" with scenarios {
  with_service(() => {
    urs = hire("urs", "auditor")
    start_with("otto")
    both = [log_in("olga"), log_in("otto")]
    were_removed = simulate(only: [], () => tasks.map_index(2, i => {
      both[1 - i].client.delete("/people/{both[i].id}").status() == 204
    }))

    expect were_removed[0] != were_removed[1]
    expect operators(urs) == [("olga", were_removed[0]), ("otto", were_removed[1])]
    for i, user in both {
      expect user.client.get("/people").status() == if were_removed[i] { 401 } else { 200 }
    }
  })
}

test "no request makes an operator, or gives one another job" with scenarios {
  with_service(() => {
    (olga, urs) = (log_in("olga"), hire("urs", "auditor"))
    expect send_invitation(olga.client, "otto", "operator").status() == 400
    expect olga.client.put("/people/{urs.id}/role", `{"role":"operator"}`).status() == 400
    expect send_invitation(olga.client, "olga", "administrator").status() == 409
    expect refusal(olga.client.post("/servers", enrollment("db", olga)))
      == "409 not_an_administrator"
    expect urs.client.delete("/people/{olga.id}").status() == 403
    expect operators(urs) == [("olga", false)]
  })
}

test "a start with someone else's name adds no operator" with scenarios {
  with_service(() => {
    urs = hire("urs", "auditor")
    _ = send_invitation(log_in("olga").client, "ann", "administrator")
    start_with(each("urs", "ann"))
    expect operators(urs) == [("olga", false)]
    expect entries(urs, "added_operator") == ["olga added_operator olga"]
  })
}
