// The steps that the scenes share.
import json
import server/scenarios { Reply, TestClient, anonymous, as_user }

pub data User { id: Text, name: Text, client: TestClient }

pub fn log_in(name: Str) -> User {
  login = json.object().put("name", name).put("password", password_of(name))
  reply = anonymous().post("/login", login.finish())
  User { id: reply.text_at("id"), name, client: as_user(name).with_login(reply) }
}

pub fn operator() -> TestClient { log_in("olga").client }

pub fn send_invitation(by: TestClient, name: Str, role: Str = "auditor") -> Reply {
  by.post("/people", json.object().put("name", name).put("role", role).finish())
}

// Invites someone, and returns the code that they join with.
pub fn code_from(by: TestClient, name: Str, role: Str = "auditor") -> Text {
  send_invitation(by, name, role).text_at("code")
}

// Uses the code, and chooses this person's password.
pub fn join(name: Str, code: Str) -> Reply {
  acceptance = json.object().put("code", code).put("password", password_of(name))
  anonymous().post("/join", acceptance.finish())
}

pub fn hire(name: Str, role: Str) -> User {
  expect join(name, code_from(operator(), name, role)).status() == 204
  log_in(name)
}

// The body of a request that only needs this person's password.
pub fn signed_by(name: Str) -> Text { json.object().put("password", password_of(name)).finish() }

pub fn password_of(name: Str) -> Text { "{name}'s password" }

pub fn enrollment(name: Str, administrator: User) -> Text {
  json.object().put("name", name).put("administrator", administrator.id).finish()
}

pub fn assignment_to(administrator: User) -> Text {
  json.object().put("administrator", administrator.id).finish()
}

// Ann administers the server "db", Urs audits, and there are two archives.
pub data Bank {
  olga: TestClient,
  ann: User,
  urs: User,
  db: TestClient,
  basel: TestClient,
  geneva: TestClient,
}

pub fn open_bank() -> Bank {
  (olga, ann) = (operator(), hire("ann", "administrator"))
  Bank {
    olga,
    ann,
    urs: hire("urs", "auditor"),
    db: enroll(olga, "db", ann),
    basel: register(olga, "basel"),
    geneva: register(olga, "geneva"),
  }
}

// Returns a client that has the new server's key.
pub fn enroll(olga: TestClient, name: Str, administrator: User) -> TestClient {
  expect olga.post("/servers", enrollment(name, administrator)).status() == 201
  machine(name, administrator.client.post("/servers/{name}/key", signed_by(administrator.name)))
}

// Returns a client that has the new archive's key.
pub fn register(olga: TestClient, name: Str) -> TestClient {
  expect olga.post("/archives", json.object().put("name", name).finish()).status() == 201
  machine(name, olga.post("/archives/{name}/key", signed_by("olga")))
}

pub fn machine(name: Str, issued: Reply) -> TestClient {
  as_user(name).with_header("authorization", "Bearer {issued.text_at("key")}")
}

// Unlike the service's own types, these can hold what it has to refuse.
pub data AnyRange is json.Json { first: Int, last: Int }
pub data Entry is json.Json { boot: Int, produced: Int, ending: Text, held: List<AnyRange> }

pub fn ranges(ends: [(Int, Int)]) -> List<AnyRange> {
  ends.map(((first, last)) => AnyRange { first, last })
}

pub fn entry(boot: Int, produced: Int, ending: Str, held: [(Int, Int)]) -> Entry {
  Entry { boot, produced, ending, held: ranges(held) }
}

pub fn check_in(server: TestClient, boots: List<Entry>) -> Reply {
  server.post("/servers/{server.name}/check-ins", json.object().put("boots", boots).finish())
}

pub fn confirm(archive: TestClient, boot: Int, ends: [(Int, Int)], server: Str = "db") -> Reply {
  receipt = json.object().put("server", server).put("boot", boot).put("records", ranges(ends))
  archive.post("/archives/{archive.name}/receipts", receipt.finish())
}

// Both archives confirm these records of db's first boot.
pub fn Bank.archive(self, first: Int, last: Int) {
  for archive in [@basel, @geneva] { expect confirm(archive, 1, [(first, last)]).status() == 204 }
}

pub fn Bank.tally(self) -> Text { @urs.client.get("/servers/db/custody").json_at("tally") }

pub fn Bank.retire(self) -> Reply { @ann.client.post("/servers/db/retirement", "") }
pub fn Bank.statement(self) -> Reply { @urs.client.get("/servers/db/statement") }

// Records 4 and 5 of the server's only boot are lost.
pub fn retiring_with_a_gap() -> Bank {
  bank = open_bank()
  _ = check_in(bank.db, [entry(1, 5, "final", [])])
  bank.archive(1, 3)
  expect bank.retire().status() == 202
  bank
}

// It's for the gaps that the server has now.
pub fn explanation_body(author: User, server: Str = "db") -> Text {
  json.object()
    .put("text", "The disk failed.")
    .put("gaps_digest", author.client.get("/servers/{server}/gaps").text_at("gaps_digest"))
    .put("password", password_of(author.name))
    .finish()
}

pub fn User.explain(self, server: Str = "db") -> Reply {
  @client.post("/servers/{server}/explanations", explanation_body(self, server))
}

pub fn User.approve(self, number: Int, server: Str = "db") -> Reply {
  @client.post("/servers/{server}/explanations/{number}/approval", signed_by(@name))
}

pub fn User.reject(self, number: Int, server: Str = "db") -> Reply {
  rejection = json.object().put("comment", "Say more.").put("password", password_of(@name))
  @client.post("/servers/{server}/explanations/{number}/rejection", rejection.finish())
}

// The server is running, and has lost its first 50 records.
pub fn with_a_loss() -> Bank {
  bank = open_bank()
  _ = check_in(bank.db, [entry(1, 50, "open", [(1, 50)])])
  _ = check_in(bank.db, [entry(1, 60, "open", [(51, 60)])])
  bank
}

pub data AnyGap is json.Json { boot: Int, kind: Text, records: List<AnyRange> }

pub fn gap(boot: Int, kind: Str, ends: [(Int, Int)] = []) -> AnyGap {
  AnyGap { boot, kind, records: ranges(ends) }
}

pub fn Bank.findings(self) -> List<AnyGap> {
  json.decode<List<AnyGap>>(@urs.client.get("/servers/db/findings").json_at("findings"))
}

// It's for the findings that are open now.
pub fn incident_body(author: User, server: Str = "db") -> Text {
  digest = author.client.get("/servers/{server}/findings").text_at("findings_digest")
  json.object()
    .put("text", "The disk filled up.")
    .put("findings_digest", digest)
    .put("password", password_of(author.name))
    .finish()
}

pub fn User.report_incident(self, server: Str = "db") -> Reply {
  @client.post("/servers/{server}/incidents", incident_body(self, server))
}

pub fn User.approve_incident(self, number: Int, server: Str = "db") -> Reply {
  @client.post("/servers/{server}/incidents/{number}/approval", signed_by(@name))
}

pub fn User.reject_incident(self, number: Int, server: Str = "db") -> Reply {
  rejection = json.object().put("comment", "Say more.").put("password", password_of(@name))
  @client.post("/servers/{server}/incidents/{number}/rejection", rejection.finish())
}

data Listing is json.Json { items: List<Listed>, next: Text? }
data Listed { name: Text, reasons: List<Text> }

// Follows `next` to the end. Each line of a page is a server's name and its reasons.
pub fn attention_pages(reader: TestClient, query: Str) -> List<List<Text>> {
  var found = List<List<Text>>(), from = ""
  loop {
    page = json.decode<Listing>(reader.get("/attention?from={from}&{query}").body)
    found.push(page.items.map(item => "{item.name}: {item.reasons.join(" ")}"))
    from = page.next else return found
  }
}

// The pages that Urs gets, with a bar between them.
pub fn Bank.attention(self, query: Str = "") -> Text {
  attention_pages(@urs.client, query).map(page => page.join(", ")).join(" | ")
}

pub fn User.snooze(self, seconds: Int, server: Str = "db") -> Reply {
  body = json.object().put("seconds", seconds).put("comment", "Rack move")
  @client.put("/servers/{server}/snooze", body.finish())
}

pub fn User.end_snooze(self, server: Str = "db") -> Reply {
  @client.delete("/servers/{server}/snooze")
}

pub data Doer { id: Text, name: Text, at: Moment }
pub data Deed { by: Doer, action: Text, subject: Text, detail: Text? }
data HistoryPage is json.Json { items: List<Deed>, next: Text? }

// All of it, from the oldest entry.
pub fn User.history(self) -> List<Deed> {
  page = json.decode<HistoryPage>(@client.get("/history?limit=200").body)
  expect page.next is none
  page.items
}

// Who, action, subject and any detail, as in "urs approved_incident db 1".
pub fn Deed.line(self) -> Text {
  words = "{@by.name} {@action} {@subject}"
  if @detail is some(detail) { "{words} {detail}" } else { words }
}

pub fn Bank.last_in_history(self, count: Int) -> List<Text> {
  @urs.history().last_items(count).map(deed => deed.line())
}

// The status and the error's code, as in "409 retired".
pub fn refusal(reply: Reply) -> Text { "{reply.status()} {reply.text_at("error")}" }
