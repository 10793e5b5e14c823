// Retiring a server, and the custody statement that it leaves.
import error
import json { Json }
import server/http { Request, Response, SignedIn }
import server/saved_state { Tx }
import server/verbs { Verbs }
import ./access
import ./machine_keys
import ./reports { Gap, Report }
import ./state { database, Decision, Server, Stage, Stamp, State, Statement, stamp }

pub fn add_routes(edit router: http.Router<Text>) {
  router.read("GET /servers/:name/statement", show_statement)
  router.write("POST /servers/:name/retirement", request_retirement)
  router.write("DELETE /servers/:name/retirement", cancel_retirement)
  router.write("POST /servers/:name/write-off", write_off)
}

data Outcome is Json { stage: Stage, gaps: List<Gap> }

fn request_retirement(caller: SignedIn<Text>, request: Request, name: Str) -> Response {
  database.write(request, caller, (state, tx) => {
    server = access.server_to_administer(state, tx, name)
    report = settled_report(state, name)
    if not needs_approval(state, name, report.gaps) {
      retire(edit state, edit tx, name, server, Statement { report, issued: stamp(tx) })
      return http.json_of(200, Outcome { stage: :retired, gaps: [] })
    }

    state.servers.put(name, Server { ..server, stage: :retiring })
    state.record(edit tx, :requested_retirement, name)
    http.json_of(202, Outcome { stage: :retiring, gaps: report.gaps })
  })
}

// Whoever has a server's key can make some gaps go away, and its administrator can always get one.
// So a server that was ever written off, or has any explanation or incident, needs an approval even
// if it has no gaps now.
pub fn needs_approval(state: State, name: Str, gaps: [Gap]) -> Bool {
  not gaps.is_empty()
    or state.history.count_by(it => it.write_offs, name) > 0
    or state.explanations.count_under(name) > 0
    or state.incidents.count_under(name) > 0
}

// Fails while there are records that a resend could save, since no explanation stands in for those.
pub fn settled_report(state: State, name: Str) -> Report {
  report = state.report(name)
  if report.outstanding.first() is some(first) {
    fail error.conflict(
      "The server still has to send records of boot {first.boot}.",
      code: "records_outstanding",
    )
  }

  report
}

pub fn retire(
  edit state: State,
  edit tx: Tx,
  name: Str,
  server: Server,
  take statement: Statement,
) {
  machine_keys.revoke(edit tx, :server, name)
  state.servers.put(name, Server { ..server, stage: :retired, key_id: none })
  state.statements.insert(name, statement)
  state.record(edit tx, :retired_server, name)
}

fn cancel_retirement(caller: SignedIn<Text>, request: Request, name: Str) -> Response {
  database.write(request, caller, (state, tx) => {
    server = access.server_to_administer(state, tx, name)
    check_is_retiring(server)
    explanations_at_cancellation = state.explanations.count_under(name)
    state.servers.put(name, Server { ..server, stage: :in_service, explanations_at_cancellation })
    state.record(edit tx, :canceled_retirement, name)
    http.empty(204)
  })
}

pub fn check_is_retiring(server: Server) {
  if server.stage != :retiring {
    fail error.conflict("This server isn't waiting to be retired.", code: "not_retiring")
  }
}

// For a machine that can't check in again. What only it had is then lost, and needs explaining.
fn write_off(caller: SignedIn<Text>, request: Request, name: Str) -> Response {
  database.write(request, caller, (state, tx) => {
    server = access.server_to_administer(state, tx, name)
    state.servers.put(name, Server { ..server, is_written_off: true })
    state.record(edit tx, :wrote_off_server, name)
    http.empty(204)
  })
}

pub data SignedExplanation { number: Int, text: Text, author: Stamp, decision: Decision? }

pub data StatementView {
  server: Text,
  issued: Stamp,
  is_complete: Bool,
  has_changed: Bool,  // A later receipt or withdrawal has changed the counts or the gaps.
  explanation: SignedExplanation?,
  incidents: List<Int>,  // The approved ones, which are fixed once the server is retired.
  custody: Report,
}

StatementView is Json { writes_null = true }

fn show_statement(caller: SignedIn<Text>, request: Request, name: Str) -> StatementView {
  database.read(request, state => statement_for(state, caller, name))
}

pub fn statement_for(state: State, caller: SignedIn<Text>, name: Str) -> StatementView {
  // It shows what was issued and signed, and says so if the counts or the gaps are now different.
  claim if succeeds {
    state.statements.row(name) is some(stored)
      and result.server == name
      and result.custody == stored.report
      and result.issued == stored.issued
      and result.is_complete
        == (stored.report.outstanding.is_empty() and stored.report.gaps.is_empty())
      and result.has_changed
        == (state.report(name).tally != stored.report.tally
          or state.report(name).gaps != stored.report.gaps)
      and result.explanation?.number == stored.explanation_number
      and result.incidents == state.approved_incidents(name)
  }

  claim if succeeds and result.explanation is some(shown) {
    state.explanations.row((name, shown.number)) is some(row)
      and shown.text == row.text
      and shown.author == row.author
      and shown.decision == row.decision
  }

  _ = access.server_to_read(state, caller, name)
  Statement { report, issued, explanation_number } = error.found(state.statements.get(name))
  StatementView {
    server: name,
    issued,
    is_complete: report.is_complete(),
    has_changed: has_changed(report, state.report(name)),
    explanation: explanation_number.map(number => signed_explanation(state, name, number)),
    incidents: state.approved_incidents(name),
    custody: report,
  }
}

pub fn has_changed(issued: Report, current: Report) -> Bool {
  current.tally != issued.tally or current.gaps != issued.gaps
}

fn signed_explanation(state: State, name: Str, number: Int) -> SignedExplanation {
  row = state.explanations.get((name, number)) else panic("explanations are never removed")
  SignedExplanation { number, text: row.text, author: row.author, decision: row.decision }
}
