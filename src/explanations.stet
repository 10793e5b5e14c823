// The administrator explains a retiring server's gaps, and an auditor approves or rejects that.
// Unlike an incident, an explanation ends if the retirement is canceled, can be approved only while
// its gaps are the server's, and retires the server when it is. signing.stet has what they share.
import error
import json { Json }
import server/account { Password }
import server/http { Request, Response, SignedIn }
import server/members
import server/saved_state { Tx }
import server/verbs { Verbs }
import ./access { is_signed }
import ./paging { Wanted }
import ./reports { Gap, Report }
import ./retirement
import ./signing { Approval, Rejection, digest_of }
import ./state {
  Action, database, Decision, Explanation, Prose, Server, Stamp, State, Statement, stamp,
}

pub fn add_routes(edit router: http.Router<Text>) {
  router.read("GET /servers/:name/gaps", show_gaps)
  router.read("GET /servers/:name/explanations", list)
  router.with(signing.route_options, group => {
    group.write("POST /servers/:name/explanations", explain)
    group.write("POST /servers/:name/explanations/:number/approval", approve)
    group.write("POST /servers/:name/explanations/:number/rejection", reject)
  })
}

pub data GapsView is Json { gaps: List<Gap>, gaps_digest: Text }

fn show_gaps(caller: SignedIn<Text>, request: Request, name: Str) -> GapsView {
  database.read(request, state => gaps_for(state, caller, name))
}

pub fn gaps_for(state: State, caller: SignedIn<Text>, name: Str) -> GapsView {
  claim if succeeds { result.gaps == state.report(name).gaps }

  _ = access.server_to_read(state, caller, name)
  gaps = state.report(name).gaps
  GapsView { gaps, gaps_digest: digest_of(gaps) }
}

data ExplanationView {
  number: Int,
  text: Text,
  author: Stamp,
  decision: Decision?,
  gaps: List<Gap>,
}

ExplanationView is Json { writes_null = true }

fn view(number: Int, explanation: Explanation) -> ExplanationView {
  Explanation { text, author, decision, gaps } = explanation
  ExplanationView { number, text, author, decision, gaps }
}

fn list(caller: SignedIn<Text>, request: Request, name: Str, wanted: Wanted) -> Response {
  database.read(request, state => list_for(state, caller, name, wanted))
}

pub fn list_for(state: State, caller: SignedIn<Text>, name: Str, wanted: Wanted) -> Response {
  _ = access.server_to_read(state, caller, name)
  signing.list(state.explanations, name, wanted, view)
}

data NewExplanation is Json { text: Prose, gaps_digest: Text, password: Password }

fn explain(caller: SignedIn<Text>, request: Request, name: Str, sent: NewExplanation) -> Response {
  claim before saved_state.Database<State>.write(_, _, _, _) { is_signed(caller, sent.password) }

  members.confirm_password(request, caller, sent.password, database)
  database.write(request, caller, (state, tx) => {
    retirement.check_is_retiring(access.server_to_administer(state, tx, name))
    gaps = retirement.settled_report(state, name).gaps
    if digest_of(gaps) != sent.gaps_digest { fail gaps_changed() }
    if not retirement.needs_approval(state, name, gaps) {
      fail error.conflict("There's nothing to explain.", code: "no_gaps")
    }

    explanation = Explanation { text: sent.text, gaps, author: stamp(tx) }
    number = signing.add(edit state.explanations, name, explanation)
    state.record(edit tx, :explained_gaps, name, "{number}")
    http.json_of(201, view(number, explanation))
  })
}

fn approve(
  caller: SignedIn<Text>,
  request: Request,
  name: Str,
  number: Int,
  sent: Approval,
) -> Response {
  claim before saved_state.Database<State>.write(_, _, _, _) { is_signed(caller, sent.password) }

  members.confirm_password(request, caller, sent.password, database)
  database.write(request, caller, (state, tx) => {
    decide(edit state, edit tx, name, number, is_approved: true, comment: sent.comment)
  })
}

fn reject(
  caller: SignedIn<Text>,
  request: Request,
  name: Str,
  number: Int,
  sent: Rejection,
) -> Response {
  claim before saved_state.Database<State>.write(_, _, _, _) { is_signed(caller, sent.password) }

  members.confirm_password(request, caller, sent.password, database)
  database.write(request, caller, (state, tx) => {
    decide(edit state, edit tx, name, number, is_approved: false, comment: sent.comment)
  })
}

// An approval retires the server in the same change, so its gaps can't change in between.
fn decide(
  edit state: State,
  edit tx: Tx,
  name: Str,
  number: Int,
  is_approved: Bool,
  comment: Prose?,
) -> Response {
  server = access.server_to_audit(state, tx, name)
  check_not_canceled(state, name, server, number)  // That's refused in the same way at every stage.
  server.check_not_retired()
  var explanation = signing.awaiting_decision(state.explanations, name, number)
  final_report = if is_approved {
    report_to_approve(state, name, server, explanation)
  } else {
    none
  }

  explanation.decision = Decision { is_approved, by: stamp(tx), comment }
  state.explanations.put((name, number), explanation)
  action: Action = if is_approved { :approved_explanation } else { :rejected_explanation }
  state.record(edit tx, action, name, "{number}")
  if take final_report is some(report) {
    statement = Statement { report, issued: stamp(tx), explanation_number: number }
    retirement.retire(edit state, edit tx, name, server, statement)
  }

  http.json_of(200, view(number, explanation))
}

fn check_not_canceled(state: State, name: Str, server: Server, number: Int) {
  if not state.is_canceled_explanation(name, server, number) { return }
  signing.check_is_latest(state.explanations, name, number)
  fail error.conflict(
    "The retirement that this was signed for was canceled.",
    code: "retirement_canceled",
  )
}

// Fails unless the server can be retired now, with just the gaps that were explained.
fn report_to_approve(state: State, name: Str, server: Server, explanation: Explanation) -> Report {
  retirement.check_is_retiring(server)
  if state.has_undecided_incident(name) {
    fail error.conflict("The latest incident has to be decided first.", code: "incident_undecided")
  }

  report = retirement.settled_report(state, name)
  if report.gaps != explanation.gaps { fail gaps_changed() }
  report
}

fn gaps_changed() -> error.Error {
  error.conflict("These aren't the gaps that the server has now.", code: "gaps_changed")
}
