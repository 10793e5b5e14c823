import server/scenarios { TestClient, anonymous, start, wait }
import ./bank {
  Bank, Entry, User, assignment_to, attention_pages, check_in, confirm, enroll, entry, hire,
  open_bank, ranges, retiring_with_a_gap, with_a_loss,
}
import ./main { with_service }

test "a server is listed while it's silent, or its records are overdue" with scenarios {
  with_service(() => {
    (bank, running) = (open_bank(), [entry(1, 10, "open", [(1, 10)])])
    shown = bank.urs.client.get("/servers").json_at("items.0")
    expect bank.urs.client.get("/attention").json_at("items.0")
      == shown.replace("}", `,"reasons":["silent"]}`)

    _ = check_in(bank.db, running)
    expect bank.attention() == ""
    _ = check_in(bank.db, running)
    expect bank.attention() == "db: overdue"
    bank.archive(1, 10)
    expect bank.attention() == ""

    wait(2s)
    expect bank.attention("silent_after=1") == "db: silent"
      and bank.attention("silent_after=3") == ""
  })
}

test "a bad query gets 400, and only people read the list" with scenarios {
  with_service(() => {
    bank = open_bank()
    for query in [
      "silent_after=0", "silent_after=31536001", "silent_after=1.5", "reason=lost", "limit=0",
    ] {
      expect bank.urs.client.get("/attention?{query}").status() == 400
    }

    expect bank.attention("silent_after=31536000") == "db: silent"
    expect anonymous().get("/attention").status() == 401
    expect bank.db.get("/attention").status() == bank.db.get("/servers").status()
  })
}

test "a server is silent after more than a day" with scenarios {
  with_service(() => {
    _ = check_in(open_bank().db, [entry(1, 0, "open", [])])
    wait(24h - 1m)
    vera = hire("vera", "auditor").client
    expect attention_pages(vera, "") == [[]]
    wait(2m)
    expect attention_pages(vera, "") == [["db: silent"]]
  })
}

test "a server isn't silent at the very end of the time allowed" {
  server = Server { administrator: "", last_check_in: Moment.epoch(), highest_listed_boot: 1 }
  expect not is_silent(server, Moment.epoch())
}

test "a loss is listed until an incident for it is approved" with scenarios {
  with_service(() => {
    bank = with_a_loss()
    expect bank.attention() == "db: open_findings"
    expect attention_pages(hire("bo", "administrator").client, "") == [[]]

    for _ in 0..2 { _ = bank.ann.report_incident() }
    _ = bank.urs.reject_incident(2)
    expect bank.attention() == "db: open_findings"

    _ = bank.ann.report_incident()
    expect bank.attention() == "db: open_findings awaiting_decision"
    _ = bank.urs.approve_incident(3)
    expect bank.attention() == ""
    start([])
    expect bank.attention() == ""
  })
}

test "a filter shows all of a server's reasons, in order" with scenarios {
  with_service(() => {
    bank = with_a_loss()
    _ = check_in(bank.db, [entry(1, 60, "open", [(51, 60)])])
    _ = bank.ann.report_incident()
    wait(2s)
    expect bank.attention("reason=overdue&silent_after=1")
      == "db: open_findings awaiting_decision overdue silent"
    expect bank.attention("reason=silent") == ""

    // A dead machine has nothing to resend.
    _ = bank.ann.client.post("/servers/db/write-off", "")
    expect bank.attention() == "db: open_findings awaiting_decision"
  })
}

test "a withdrawal shows at once" with scenarios {
  with_service(() => {
    bank = open_bank()
    bank.archive(1, 10)
    (held, reason) = each((ranges([(1, 10)]), "overdue"), (ranges([]), "open_findings"))
    for _ in 0..2 {
      _ = check_in(bank.db, [Entry { boot: 1, produced: 10, ending: "open", held }])
    }

    expect bank.attention() == ""
    _ = bank.olga.delete("/archives/geneva")
    expect bank.attention() == "db: {reason}"
  })
}

test "records are overdue even with no archive to resend them to" with scenarios {
  with_service(() => {
    (bank, running) = (open_bank(), [entry(1, 10, "open", [(1, 10)])])
    for name in ["basel", "geneva"] { expect bank.olga.delete("/archives/{name}").status() == 204 }
    _ = check_in(bank.db, running)
    expect check_in(bank.db, running).json_at("boots")
      == `[{"boot":1,"erase":[],"keep":[{"first":1,"last":10}],"resend":[]}]`
    expect bank.attention() == "db: overdue"
  })
}

test "a retired server is listed only once its statement has changed" with scenarios {
  with_service(() => {
    bank = open_bank()
    _ = check_in(bank.db, [entry(1, 10, "final", [])])
    _ = confirm(bank.basel, 1, [(1, 10)])
    _ = bank.ann.report_incident()
    _ = confirm(bank.geneva, 1, [(1, 10)])
    expect bank.attention() == "db: awaiting_decision"

    _ = (bank.retire(), bank.ann.explain(), bank.urs.approve_incident(1), bank.urs.approve(1))
    wait(2s)
    expect bank.attention("silent_after=1") == ""
    _ = bank.olga.delete("/archives/geneva")
    expect bank.attention() == "db: statement_changed"
  })
}

test "an explanation awaits a decision only while its server is retiring" with scenarios {
  with_service(() => {
    bank = retiring_with_a_gap()
    expect bank.attention() == "db: open_findings"
    _ = bank.ann.explain()
    expect bank.attention() == "db: open_findings awaiting_decision"
    _ = bank.ann.client.delete("/servers/db/retirement")
    expect bank.attention() == "db: open_findings"
    _ = (bank.retire(), bank.ann.explain())
    expect bank.urs.reject(2).status() == 200 and bank.attention() == "db: open_findings"
  })
}

test "each reader pages through the servers that they may read" with scenarios {
  with_service(() => {
    bank = open_bank()
    _ = (enroll(bank.olga, "web", hire("bo", "administrator")), enroll(bank.olga, "db2", bank.ann))
    _ = check_in(bank.db, [entry(1, 10, "final", [])])
    expect bank.attention("limit=1") == "db: open_findings | db2: silent | web: silent"
    expect attention_pages(bank.ann.client, "limit=1") == [["db: open_findings"], ["db2: silent"]]
    expect attention_pages(bank.olga, "") == attention_pages(bank.urs.client, "")
    expect bank.attention("reason=silent") == "db2: silent, web: silent"

    _ = (bank.ann.report_incident(), bank.urs.approve_incident(1))
    waiting = bank.retire()
    expect waiting.status() == 202
    expect waiting.json_at("gaps") == `[{"boot":1,"kind":"lost","records":[{"first":1,"last":10}]}]`
    _ = bank.ann.explain()
    expect bank.attention("reason=awaiting_decision") == "db: awaiting_decision"
  })
}

test "a snoozed server is left out for every reader, until its snooze is ended" with scenarios {
  with_service(() => {
    (bank, bo) = (open_bank(), hire("bo", "administrator"))
    expect bank.attention() == "db: silent"
    expect bank.urs.client.get("/attention").json_at("items.0.snoozed_until") == "null"
    expect bank.ann.snooze(3_600).status() == 403 and bank.urs.snooze(0).status() == 400
    expect bank.attention() == "db: silent"

    _ = bank.urs.snooze(3_600)
    for _ in 0..2 {
      for reader in [bank.urs.client, bank.olga, bank.ann.client] {
        expect attention_pages(reader, "") == [[]]
          and attention_pages(reader, "reason=silent") == [[]]
      }

      start([])
    }

    expect bank.olga.put("/servers/db/administrator", assignment_to(bo)).status() == 200
    expect bank.attention() == ""
    _ = bank.urs.end_snooze()
    expect bank.attention() == "db: silent"
  })
}

test "a server is listed again when its latest snooze runs out" with scenarios {
  with_service(() => {
    bank = open_bank()
    _ = (bank.urs.snooze(7_776_000), bank.urs.snooze(2))
    expect bank.attention() == ""
    wait(3s)
    expect bank.attention() == "db: silent"
    expect bank.urs.client.get("/attention").json_at("items.0.snoozed_until") == "null"
  })
}

test "a snooze hides overdue records, and a changed statement" with scenarios {
  with_service(() => {
    bank = open_bank()
    for _ in 0..2 { _ = check_in(bank.db, [entry(1, 10, "open", [(1, 10)])]) }
    expect bank.attention() == "db: overdue"
    _ = bank.urs.snooze(3_600)
    expect bank.attention() == ""
    _ = bank.urs.end_snooze()

    bank.archive(1, 10)
    _ = (check_in(bank.db, [entry(1, 10, "final", [])]), bank.retire())
    _ = bank.olga.delete("/archives/geneva")
    expect bank.attention() == "db: statement_changed"
    _ = bank.urs.snooze(3_600)
    expect bank.attention() == ""
  })
}

test "no snooze hides open findings, whether they came before it or after" with scenarios {
  with_service(() => {
    bank = with_a_loss()
    snoozed = bank.urs.snooze(3_600)
    expect snoozed.status() == 200
    expect bank.urs.client.get("/attention").json_at("items.0")
      == snoozed.body.replace("}", `,"reasons":["open_findings"]}`)

    _ = check_in(bank.db, [entry(1, 60, "open", [(51, 60)])])
    expect bank.attention() == "db: open_findings overdue"
    expect bank.attention("reason=open_findings") == "db: open_findings overdue"
    expect bank.attention("reason=overdue") == ""

    _ = (bank.ann.report_incident(), bank.urs.approve_incident(1))
    expect bank.attention() == ""
    _ = check_in(bank.db, [entry(1, 60, "open", [])])
    expect bank.attention() == "db: open_findings"
  })
}

test "pages pass over a snoozed server" with scenarios {
  with_service(() => {
    (bank, bo) = (open_bank(), hire("bo", "administrator"))
    _ = (enroll(bank.olga, "db2", bank.ann), enroll(bank.olga, "web", bo))
    _ = bank.urs.snooze(3_600, "db2")
    expect bank.attention("limit=1") == "db: silent | web: silent"
    expect attention_pages(bank.ann.client, "limit=1") == [["db: silent"]]
    expect attention_pages(bo.client, "limit=1") == [["web: silent"]]
  })
}

// It has 19,999 missing boots, so five of these are as much as a page looks at.
fn enroll_costly(bank: Bank, name: Str, administrator: User) {
  _ = check_in(enroll(bank.olga, name, administrator), [entry(20_000, 0, "open", [])])
}

test "pages are short where servers are large, and reach each server once" with scenarios {
  with_service(() => {
    (bank, bo) = (open_bank(), hire("bo", "administrator"))
    for i in 0..11 { enroll_costly(bank, "big{i.zero_pad(2)}", bo) }
    all = List.filled_by(11, i => "big{i.zero_pad(2)}: open_findings") + ["db: silent"]
    for (limit, sizes) in [(50, "5 5 2"), (5, "5 5 2"), (4, "4 4 4")] {
      found = attention_pages(bank.urs.client, "limit={limit}")
      expect found.flat_map(page => page) == all
      expect found.map(page => "{page.size}").join(" ") == sizes
    }

    expect attention_pages(bank.urs.client, "reason=silent") == [[], [], ["db: silent"]]

    // Bo's servers neither shorten Ann's page nor give her a cursor.
    expect attention_pages(bank.ann.client, "") == [["db: silent"]]
  })
}

test "a server is silent until a check-in has listed a boot" with scenarios {
  with_service(() => {
    bank = open_bank()
    expect check_in(bank.db, []).status() == 200
    expect bank.urs.client.get("/servers/db").json_at("last_check_in") != "null"
    expect bank.attention() == "db: silent"
    expect bank.attention("silent_after=31536000") == "db: silent"
    bank.archive(1, 10)
    expect bank.attention() == "db: silent"

    _ = check_in(bank.db, [entry(1, 10, "open", [])])
    expect bank.attention() == ""
    wait(3s)
    _ = check_in(bank.db, [])
    expect bank.attention("silent_after=2") == ""
  })
}

type Happening =
  | lists_a_boot
  | lists_nothing
  | is_refused
  | is_confirmed
  | is_written_off
  | a_minute_passes

test "a server is silent unless it has shown a boot, and has been heard from lately" (
  happenings: List<Happening>,
) with scenarios {
  set_time_limit(2m)
  with_service(() => {
    bank = open_bank()
    var has_shown_boot = false, was_heard_lately = false
    for happening in happenings {
      match happening {
        :lists_a_boot => expect check_in(bank.db, [entry(1, 0, "open", [])]).status() == 200
        :lists_nothing => expect check_in(bank.db, []).status() == 200
        :is_refused => expect check_in(bank.db, [entry(1, 0, "open", [(1, 1)])]).status() == 400
        :is_confirmed => expect confirm(bank.basel, 1, [(1, 1)]).status() == 204
        :is_written_off => expect bank.ann.client.post("/servers/db/write-off", "").status() == 204
        :a_minute_passes => wait(1m)
      }

      if happening == :lists_a_boot { has_shown_boot = true }
      if happening is :lists_a_boot | :lists_nothing { was_heard_lately = true }
      if happening == :a_minute_passes { was_heard_lately = false }
      is_healthy = has_shown_boot and was_heard_lately
      expect bank.attention("reason=silent&silent_after=59").is_empty() == is_healthy
    }
  })
}
