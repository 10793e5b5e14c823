// The servers that somebody should look at, and why. Nothing is stored for this, so the list is
// true as of each request, and costs check-ins and receipts nothing.
import format
import json { Json }
import server/http { Request, Response, SignedIn }
import server/store
import server/verbs { Verbs }
import ./access
import ./findings { is_record_closed, open_findings }
import ./paging { Wanted }
import ./reports { Report }
import ./retirement
import ./servers { ServerView }
import ./state { BootNumber, database, Server, State }

// A page ends early once it has looked at this many servers, or done this much work. So it costs at
// most some tens of milliseconds more than one server's report, however large the fleet is.
const servers_per_page = 1_000
const work_per_page = 100_000

pub fn add_routes(edit router: http.Router<Text>) { router.read("GET /attention", list) }

// They're shown in this order.
type Reason = open_findings | awaiting_decision | overdue | silent | statement_changed

type SilentSeconds = Int where 1 <= it <= 31_536_000

data Filter is http.Query { reason: Reason?, silent_after: SilentSeconds = 86_400 }

data Item is Json { server: format.Flat<ServerView>, reasons: List<Reason> }

fn list(caller: SignedIn<Text>, request: Request, wanted: Wanted, filter: Filter) -> Response {
  now = Clock.now()
  silent_before = now - Duration.from_seconds(filter.silent_after)
  database.read(request, state => {
    paging.respond(page_for(state, caller, wanted, filter.reason, silent_before, now))
  })
}

fn page_for(
  state: State,
  caller: SignedIn<Text>,
  wanted: Wanted,
  only: Reason?,
  silent_before: Moment,
  now: Moment,
) -> store.Page<Item> {
  claim every item in result.items {
    state.servers.row(item.server.value.name) is some(server)
      and access.may_see(state, caller, server)
      and item.reasons == reasons_for(state, item.server.value.name, server, silent_before)
  }

  candidates = readable(state, caller, wanted.from, servers_per_page)
  var items = List<Item>(), work = 0
  for done, (name, server) in candidates.items {
    if work < work_per_page {
      work += work_for(state, name)
      item = item_for(state, name, server, only, silent_before, now) else continue
      if items.size < wanted.limit {
        items.push(item)
        continue
      }
    }

    // The next page begins with this server.
    return store.Page { items, next: readable(state, caller, wanted.from, done).next }
  }

  store.Page { items, next: candidates.next }
}

// A cursor shows a server's name, and a short page shows that there was work. So both have to come
// from just the servers that the caller may read.
fn readable(
  state: State,
  caller: SignedIn<Text>,
  from: Str,
  limit: Int,
) -> store.Page<(Text, Server)> {
  state.servers.all().page(from, limit, (name, server) => {
    if access.may_see(state, caller, server) { (name, server) } else { none }
  })
}

// About how many boots, findings and ranges have to be read to find the server's reasons.
fn work_for(state: State, name: Str) -> Int {
  var work = state.highest_known_boot(name)
  for row in state.boots.all().under(name) {
    work += row.read(boot => {
      boot.held.list.size + boot.receipts.values().sum(received => received.list.size)
    })
  }

  for row in state.incidents.all().under(name) {
    work += row.read(incident => incident.findings.sum(finding => 1 + finding.records.size))
  }

  work
}

// Returns none if the server doesn't belong on the list.
fn item_for(
  state: State,
  name: Str,
  server: Server,
  only: Reason?,
  silent_before: Moment,
  now: Moment,
) -> Item? {
  claim if not is_snoozed(state, name, now) {
    (result is not none) == match only {
      some(reason) => reasons_for(state, name, server, silent_before).has(reason)
      none => not reasons_for(state, name, server, silent_before).is_empty()
    }
  }

  claim if is_snoozed(state, name, now) {
    (result is not none)
      == ((only is none or only == :open_findings)
        and not open_findings(state, name, state.report(name).gaps).is_empty())
  }

  reasons = reasons_for(state, name, server, silent_before)
  if not reasons.any(reason => only is none or only == reason) { return none }

  // A snooze doesn't stand in for an incident, so it can't hide open findings (NOTES.md, rule 8).
  shows_findings = reasons.has(:open_findings) and (only is none or only == :open_findings)
  if state.snoozed_until(name, now) is not none and not shows_findings { return none }
  Item { server: format.Flat(servers.view(state, name, server, now)), reasons }
}

spec fn is_snoozed(state: State, name: Str, now: Moment) -> Bool {
  state.snoozes.row(name) is some(until) and now < until
}

fn reasons_for(state: State, name: Str, server: Server, silent_before: Moment) -> List<Reason> {
  claim result.has(:open_findings)
    == not open_findings(state, name, state.report(name).gaps).is_empty()

  // No record that's beyond a resend goes unnoticed, unless an auditor has approved an incident.
  claim every number: BootNumber {
    every record: Int {
      if state.servers.row(name)?.stage != :retired
          and state.boots.row((name, number)) is some(boot)
          and 1 <= record <= boot.known
          and not state.is_safe(boot, record)
          and not boot.server_may_have(record) {
        result.has(:open_findings)
          or is_record_closed(state, name, number, :lost, record)
          or is_record_closed(state, name, number, :single_copy, record)
      }
    }
  }

  report = state.report(name)
  Reason.all.filter(reason => match reason {
    :open_findings => not open_findings(state, name, report.gaps).is_empty()
    :awaiting_decision => state.has_undecided_incident(name)
      or (server.stage == :retiring and state.has_undecided_explanation(name, server))
    :overdue => is_overdue(state, name, report)
    :silent => server.stage != :retired and is_silent(server, silent_before)
    :statement_changed =>
      state.statements.read(name, issued => retirement.has_changed(issued.report, report)) == true
  })
}

// As in orders.stet, a record is old enough to be resent once an earlier check-in has counted it.
fn is_overdue(state: State, name: Str, report: Report) -> Bool {
  report.outstanding.any(item => {
    counted = state.boots.read((name, item.boot), boot => boot.produced_earlier)
      else panic("an outstanding record's boot is stored")
    item.records.any(range => range.first <= counted)
  })
}

// A running machine has a boot, so one that has never listed any isn't logging.
fn is_silent(server: Server, silent_before: Moment) -> Bool {
  last = server.last_check_in else return true
  not server.has_listed_a_boot() or last < silent_before
}
