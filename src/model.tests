// Plays a server and three archives against the service, and keeps the truth record by record.
import json { Json }
import server/scenarios
import ./bank { AnyRange, Bank, Entry, check_in, confirm, entry, open_bank, register }
import ./main { with_service }

type Site = basel | geneva | lugano
type Pick = Int where 0 <= it < 12

type Verdict = approved | rejected | undecided

type Step =
  | produce
  | deliver(Site, Pick)
  | run_ahead(Site, Pick)  // An archive confirms a record that the server hasn't produced.
  | lose(Pick)             // The server's disk loses a record.
  | reboot
  | check_in_and_erase
  | withdraw_lugano
  | write_off  // By mistake, since the server goes on.
  | report_incident(Verdict)
  | snooze
  | end_snooze

data Record {
  boot: Int,
  number: Int,
  is_produced: Bool = true,
  is_on_disk: Bool = true,
  is_reported: Bool = false,
  check_ins: Int = 0,  // How many have listed its boot since it became known.
  sites: List<Site> = [],
  closed_as: List<Text> = [],  // The kinds that approved incidents have named it under.
}

data World {
  boot: Int = 1,
  has_signed_off: Bool = false,
  records: List<Record> = [],
  is_lugano_in_use: Bool = true,
  was_written_off: Bool = false,
  incidents: List<Verdict> = [],
  is_snoozed: Bool = false,
}

data Orders is Json { boots: List<BootOrders> }
data BootOrders { erase: List<AnyRange>, keep: List<AnyRange>, resend: List<Resend> }
data Resend { archive: Text, records: List<AnyRange> }

data Gaps is Json { gaps: List<Gap> }
data Gap { boot: Int, kind: Text, records: List<AnyRange> }

data Attention is Json { items: List<Listed> }
data Listed { reasons: List<Text> }

fn includes(ranges: [AnyRange], number: Int) -> Bool {
  ranges.any(range => range.first <= number <= range.last)
}

fn World.is_in_use(self, site: Site) -> Bool { site != :lugano or @is_lugano_in_use }

fn World.copies(self, record: Record) -> Int { record.sites.count(site => @is_in_use(site)) }

// The archives that the record should be resent to.
fn World.owed(self, record: Record) -> List<Text> {
  if not record.is_on_disk or not record.is_reported or @copies(record) >= 2 { return [] }
  Site.all
    .filter(site => @is_in_use(site) and not record.sites.has(site))
    .map(site => Text(site.name))
}

fn World.is_closed(self, boot: Int) -> Bool { boot < @boot or @has_signed_off }

fn World.is_taken_to_be_on_server(self, record: Record) -> Bool {
  if record.is_produced { return record.is_on_disk }
  not @is_closed(record.boot) and record.check_ins < 2
}

// The kinds of gap that the record should be in.
fn World.gap_kinds(self, record: Record) -> List<Text> {
  var kinds = List<Text>()
  if @is_taken_to_be_on_server(record) { return kinds }
  if @copies(record) == 0 { kinds.push("lost") }
  if @copies(record) == 1 { kinds.push("single_copy") }
  if @is_closed(record.boot) and not record.is_produced { kinds.push("undeclared") }
  kinds
}

fn World.open_kinds(self, record: Record) -> List<Text> {
  @gap_kinds(record).filter(kind => not record.closed_as.has(kind))
}

fn World.has_open_findings(self) -> Bool {
  @records.any(record => not @open_kinds(record).is_empty())
}

// Why the server needs attention, just after a check-in.
fn World.reasons(self) -> List<Text> {
  if @is_snoozed and not @has_open_findings() { return [] }
  var reasons = List<Text>()
  if @has_open_findings() { reasons.push("open_findings") }
  if @incidents.last() == :undecided { reasons.push("awaiting_decision") }
  if @records.any(record => not @owed(record).is_empty()) { reasons.push("overdue") }
  reasons
}

fn World.produced_in(self, boot: Int) -> Int {
  @records.count(record => record.boot == boot and record.is_produced)
}

// Returns the position of a record of the running boot, which makes it and all before it known.
fn World.reach(edit self, number: Int) -> Int {
  for lower in @records.count(record => record.boot == @boot) + 1..=number {
    @records.push(Record { boot: @boot, number: lower, is_produced: false, is_on_disk: false })
  }

  @records.find_where(record => record.boot == @boot and record.number == number)
    else panic("it was just added")
}

fn World.produce(edit self) {
  at = @reach(@produced_in(@boot) + 1)
  @records[at].is_produced = true
  @records[at].is_on_disk = true
}

fn World.inventory(self) -> List<Entry> {
  last_ending = if @has_signed_off { "final" } else { "open" }
  List.filled_by(@boot, i => {
    held = @records.filter(record => record.boot == i + 1 and record.is_on_disk)
    ending = if i + 1 == @boot { last_ending } else { "closed" }
    entry(i + 1, @produced_in(i + 1), ending, held.map(record => (record.number, record.number)))
  })
}

fn World.deliver(edit self, archives: [scenarios.TestClient], site: Site, at: Int) {
  if @records[at].is_on_disk and @is_in_use(site) { @confirm(archives, site, at) }
}

fn World.run_ahead(edit self, archives: [scenarios.TestClient], site: Site, by: Int) {
  if not @is_in_use(site) { return }
  at = @reach(@produced_in(@boot) + by)
  @confirm(archives, site, at)
}

fn World.confirm(edit self, archives: [scenarios.TestClient], site: Site, at: Int) {
  Record { boot, number, .. } = copy @records[at]
  expect confirm(archives[Int(site)], boot, [(number, number)]).status() == 204
  @records[at].sites.push_unique(site)
}

// Checks in, compares the orders, counts, gaps and findings with the truth, and erases as it's
// told.
fn World.check_in(edit self, bank: Bank) -> Orders {
  orders = json.decode<Orders>(check_in(bank.db, @inventory()).body)
  for edit record in @records { record.check_ins += 1 }
  known = @records.size
  archived = @records.count(record => @copies(record) >= 2)
  lost = @records.count(record => @copies(record) == 0 and not @is_taken_to_be_on_server(record))
  tally = json.object()
    .put("known", known)
    .put("archived", archived)
    .put("pending", known - archived - lost)
    .put("lost", lost)
  expect bank.tally() == tally.finish()

  listed = json.decode<Attention>(bank.urs.client.get("/attention").body).items
  expect listed.flat_map(item => item.reasons) == @reasons()

  gaps = json.decode<Gaps>(bank.urs.client.get("/servers/db/gaps").body).gaps
  findings = bank.findings()
  for at in 0..known {
    record = copy @records[at]
    BootOrders { erase, keep, resend } = orders.boots[record.boot - 1]
    expect includes(erase, record.number) == (record.is_on_disk and @copies(record) >= 2)
    expect includes(keep, record.number) == (record.is_on_disk and @copies(record) < 2)
    expect resend
        .filter(order => includes(order.records, record.number))
        .map(order => order.archive)
      == @owed(record)
    expect gaps
        .filter(gap => gap.boot == record.boot and includes(gap.records, record.number))
        .map(gap => gap.kind)
      == @gap_kinds(record)
    expect findings
        .filter(gap => gap.boot == record.boot and includes(gap.records, record.number))
        .map(gap => gap.kind)
      == @open_kinds(record)

    @records[at].is_reported = record.is_produced
    if includes(erase, record.number) { @records[at].is_on_disk = false }
  }

  orders
}

fn World.report_incident(edit self, bank: Bank, verdict: Verdict) {
  _ = @check_in(bank)  // The service then knows all that has happened.
  signed = bank.ann.report_incident()
  expect signed.status() == if @has_open_findings() { 201 } else { 409 }
  if not @has_open_findings() { return }

  @incidents.push(verdict)
  match verdict {
    :approved => {
      expect bank.urs.approve_incident(@incidents.size).status() == 200
      for at, record in copy @records { @records[at].closed_as.append(@open_kinds(record)) }
    }
    :rejected => expect bank.urs.reject_incident(@incidents.size).status() == 200
    :undecided => {}
  }
}

test "orders, counts, findings and retirement agree with what really happened" (steps: List<Step>)
    with scenarios {
  set_time_limit(2m)
  with_service(() => {
    bank = open_bank()
    archives = [bank.basel, bank.geneva, register(bank.olga, "lugano")]
    var world = World { records: List.filled_by(3, i => Record { boot: 1, number: i + 1 }) }
    for step in steps {
      match step {
        :produce => world.produce()
        :deliver(site, pick) => world.deliver(archives, site, pick % world.records.size)
        :run_ahead(site, pick) => world.run_ahead(archives, site, 1 + pick % 3)
        :lose(pick) => world.records[pick % world.records.size].is_on_disk = false
        :reboot => world.boot += 1
        :check_in_and_erase => _ = world.check_in(bank)
        :withdraw_lugano => {
          _ = bank.olga.delete("/archives/lugano")
          world.is_lugano_in_use = false
        }
        :write_off => {
          expect bank.ann.client.post("/servers/db/write-off", "").status() == 204
          world.was_written_off = true
        }
        :report_incident(verdict) => world.report_incident(bank, verdict)
        :snooze => {
          expect bank.urs.snooze(7_776_000).status() == 200
          world.is_snoozed = true
        }
        :end_snooze => {
          expect bank.urs.end_snooze().status() == 204
          world.is_snoozed = false
        }
      }
    }

    // A server that signs off and obeys one round of resends has nothing left on its disk.
    world.has_signed_off = true
    _ = world.check_in(bank)
    orders = world.check_in(bank)
    for at, record in copy world.records {
      for order in orders.boots[record.boot - 1].resend {
        site = Site.from_name(order.archive) else panic("there's no such archive")
        if includes(order.records, record.number) { world.deliver(archives, site, at) }
      }
    }

    _ = world.check_in(bank)
    expect world.records.all(record => not record.is_on_disk)

    is_whole = world.records.all(record => record.is_produced and world.copies(record) >= 2)
    needs_approval = world.was_written_off or not world.incidents.is_empty() or not is_whole
    expect bank.retire().text_at("stage") == if needs_approval { "retiring" } else { "retired" }
  })
}
