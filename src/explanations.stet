// The administrator explains a retiring server's gaps, and an auditor approves or rejects that.
// Each signs by giving their password.
import error
import json { Json }
import server/account { Password }
import server/http { Request, Response, SignedIn }
import server/members
import server/saved_state
import server/verbs { Verbs }
import ./access { is_signed }
import ./paging { Wanted }
import ./reports { Gap }
import ./retirement
import ./signing { Approval, Rejection, digest_of }
import ./state { database, Decision, Explanation, Prose, Server, Stamp, State, Statement, stamp }

const max_explanations = 100

pub fn add_routes(edit router: http.Router<Text>) {
  router.read("GET /servers/:name/gaps", show_gaps)
  router.read("GET /servers/:name/explanations", list)
  router.with(signing.route_options, group => {
    group.write("POST /servers/:name/explanations", explain)
    group.write("POST /servers/:name/explanations/:number/approval", approve)
    group.write("POST /servers/:name/explanations/:number/rejection", reject)
  })
}

pub data GapsView is Json { gaps: List<Gap>, gaps_digest: Text }

fn show_gaps(caller: SignedIn<Text>, request: Request, name: Str) -> GapsView {
  database.read(request, state => gaps_for(state, caller, name))
}

pub fn gaps_for(state: State, caller: SignedIn<Text>, name: Str) -> GapsView {
  claim if succeeds { result.gaps == state.report(name).gaps }

  _ = access.server_to_read(state, caller, name)
  gaps = state.report(name).gaps
  GapsView { gaps, gaps_digest: digest_of(gaps) }
}

data ExplanationView {
  number: Int,
  text: Text,
  author: Stamp,
  decision: Decision?,
  gaps: List<Gap>,
}

ExplanationView is Json { writes_null = true }

fn view(number: Int, explanation: Explanation) -> ExplanationView {
  Explanation { text, author, decision, gaps } = explanation
  ExplanationView { number, text, author, decision, gaps }
}

fn list(caller: SignedIn<Text>, request: Request, name: Str, wanted: Wanted) -> Response {
  database.read(request, state => list_for(state, caller, name, wanted))
}

pub fn list_for(state: State, caller: SignedIn<Text>, name: Str, wanted: Wanted) -> Response {
  _ = access.server_to_read(state, caller, name)
  rows = state.explanations.all().under(name)
  paging.respond(rows.page(wanted.from, wanted.limit, ((_, number), row) => view(number, row)))
}

data NewExplanation is Json { text: Prose, gaps_digest: Text, password: Password }

fn explain(caller: SignedIn<Text>, request: Request, name: Str, sent: NewExplanation) -> Response {
  claim before saved_state.Database<State>.write(_, _, _, _) { is_signed(caller, sent.password) }

  members.confirm_password(request, caller, sent.password, database)
  database.write(request, caller, (state, tx) => {
    retirement.check_is_retiring(access.server_to_administer(state, tx, name))
    gaps = retirement.settled_report(state, name).gaps
    if digest_of(gaps) != sent.gaps_digest { fail gaps_changed() }
    if not retirement.needs_approval(state, name, gaps) {
      fail error.conflict("There's nothing to explain.", code: "no_gaps")
    }

    number = state.explanations.count_under(name) + 1
    if number > max_explanations {
      fail error.conflict(
        "A server may have {max_explanations} explanations.",
        code: "too_many_explanations",
      )
    }

    explanation = Explanation { text: sent.text, gaps, author: stamp(tx) }
    state.explanations.insert((name, number), explanation)
    state.record(edit tx, :explained_gaps, name, "{number}")
    http.json_of(201, view(number, explanation))
  })
}

// Approving retires the server in the same change, so its gaps can't change in between.
fn approve(
  caller: SignedIn<Text>,
  request: Request,
  name: Str,
  number: Int,
  sent: Approval,
) -> Response {
  claim before saved_state.Database<State>.write(_, _, _, _) { is_signed(caller, sent.password) }

  members.confirm_password(request, caller, sent.password, database)
  database.write(request, caller, (state, tx) => {
    server = access.server_to_audit(state, tx, name)
    var explanation = undecided(state, name, server, number)
    retirement.check_is_retiring(server)
    if state.has_undecided_incident(name) {
      fail error.conflict(
        "The latest incident has to be decided first.",
        code: "incident_undecided",
      )
    }

    report = retirement.settled_report(state, name)
    if report.gaps != explanation.gaps { fail gaps_changed() }

    explanation.decision = Decision { is_approved: true, by: stamp(tx), comment: sent.comment }
    state.explanations.put((name, number), explanation)
    state.record(edit tx, :approved_explanation, name, "{number}")
    statement = Statement { report, issued: stamp(tx), explanation_number: number }
    retirement.retire(edit state, edit tx, name, server, statement)
    http.json_of(200, view(number, explanation))
  })
}

fn reject(
  caller: SignedIn<Text>,
  request: Request,
  name: Str,
  number: Int,
  sent: Rejection,
) -> Response {
  claim before saved_state.Database<State>.write(_, _, _, _) { is_signed(caller, sent.password) }

  members.confirm_password(request, caller, sent.password, database)
  database.write(request, caller, (state, tx) => {
    var explanation = undecided(state, name, access.server_to_audit(state, tx, name), number)
    explanation.decision = Decision { is_approved: false, by: stamp(tx), comment: sent.comment }
    state.explanations.put((name, number), explanation)
    state.record(edit tx, :rejected_explanation, name, "{number}")
    http.json_of(200, view(number, explanation))
  })
}

fn undecided(state: State, name: Str, server: Server, number: Int) -> Explanation {
  stored = state.explanations.get((name, number))
  is_canceled = stored is some(row) and server.has_canceled(number, row)

  // A canceled one is refused in the same way at every stage.
  if not is_canceled { server.check_not_retired() }
  explanation = error.found(stored)
  is_latest = number == state.explanations.count_under(name)
  signing.check_awaits_decision("explanation", explanation.decision, is_latest)
  if is_canceled {
    fail error.conflict(
      "The retirement that this was signed for was canceled.",
      code: "retirement_canceled",
    )
  }

  explanation
}

fn gaps_changed() -> error.Error {
  error.conflict("These aren't the gaps that the server has now.", code: "gaps_changed")
}
