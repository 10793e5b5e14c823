// The administrator explains a server's open findings when they happen, and an auditor approves or
// rejects that. signing.stet has what incidents share with explanations.
import error
import json { Json }
import server/account { Password }
import server/http { Request, Response, SignedIn }
import server/members
import server/saved_state { Tx }
import server/verbs { Verbs }
import ./access { is_signed }
import ./findings { open_findings }
import ./paging { Wanted }
import ./reports { Gap }
import ./signing { Approval, Rejection, digest_of }
import ./state { Action, database, Decision, Incident, Prose, Stamp, State, stamp }

pub fn add_routes(edit router: http.Router<Text>) {
  router.read("GET /servers/:name/findings", show_findings)
  router.read("GET /servers/:name/incidents", list)
  router.with(signing.route_options, group => {
    group.write("POST /servers/:name/incidents", report)
    group.write("POST /servers/:name/incidents/:number/approval", approve)
    group.write("POST /servers/:name/incidents/:number/rejection", reject)
  })
}

pub data FindingsView is Json { findings: List<Gap>, findings_digest: Text }

fn show_findings(caller: SignedIn<Text>, request: Request, name: Str) -> FindingsView {
  database.read(request, state => findings_for(state, caller, name))
}

pub fn findings_for(state: State, caller: SignedIn<Text>, name: Str) -> FindingsView {
  claim if succeeds {
    result.findings == open_findings(state, name, state.report(name).gaps)
  }

  _ = access.server_to_read(state, caller, name)
  open = open_findings(state, name, state.report(name).gaps)
  FindingsView { findings: open, findings_digest: digest_of(open) }
}

data IncidentView {
  number: Int,
  text: Text,
  author: Stamp,
  decision: Decision?,
  findings: List<Gap>,
}

IncidentView is Json { writes_null = true }

fn view(number: Int, incident: Incident) -> IncidentView {
  Incident { text, author, decision, findings } = incident
  IncidentView { number, text, author, decision, findings }
}

fn list(caller: SignedIn<Text>, request: Request, name: Str, wanted: Wanted) -> Response {
  database.read(request, state => list_for(state, caller, name, wanted))
}

pub fn list_for(state: State, caller: SignedIn<Text>, name: Str, wanted: Wanted) -> Response {
  _ = access.server_to_read(state, caller, name)
  signing.list(state.incidents, name, wanted, view)
}

data NewIncident is Json { text: Prose, findings_digest: Text, password: Password }

fn report(caller: SignedIn<Text>, request: Request, name: Str, sent: NewIncident) -> Response {
  claim before saved_state.Database<State>.write(_, _, _, _) { is_signed(caller, sent.password) }

  members.confirm_password(request, caller, sent.password, database)
  database.write(request, caller, (state, tx) => {
    _ = access.server_to_administer(state, tx, name)
    findings = findings_to_sign(state, name, sent.findings_digest)
    incident = Incident { text: sent.text, findings, author: stamp(tx) }
    number = signing.add(edit state.incidents, name, incident)
    state.record(edit tx, :reported_incident, name, "{number}")
    http.json_of(201, view(number, incident))
  })
}

fn findings_to_sign(state: State, name: Str, digest: Str) -> List<Gap> {
  claim if succeeds {
    result == open_findings(state, name, state.report(name).gaps) and not result.is_empty()
  }

  open = open_findings(state, name, state.report(name).gaps)
  if digest_of(open) != digest {
    fail error.conflict("These aren't the findings that are open now.", code: "findings_changed")
  }

  if open.is_empty() {
    fail error.conflict("There's nothing to explain.", code: "no_findings")
  }

  open
}

// An approval closes just what was signed, so it doesn't matter what the findings are by now.
fn approve(
  caller: SignedIn<Text>,
  request: Request,
  name: Str,
  number: Int,
  sent: Approval,
) -> Response {
  claim before saved_state.Database<State>.write(_, _, _, _) { is_signed(caller, sent.password) }

  members.confirm_password(request, caller, sent.password, database)
  database.write(request, caller, (state, tx) => {
    decide(edit state, edit tx, name, number, is_approved: true, comment: sent.comment)
  })
}

fn reject(
  caller: SignedIn<Text>,
  request: Request,
  name: Str,
  number: Int,
  sent: Rejection,
) -> Response {
  claim before saved_state.Database<State>.write(_, _, _, _) { is_signed(caller, sent.password) }

  members.confirm_password(request, caller, sent.password, database)
  database.write(request, caller, (state, tx) => {
    decide(edit state, edit tx, name, number, is_approved: false, comment: sent.comment)
  })
}

fn decide(
  edit state: State,
  edit tx: Tx,
  name: Str,
  number: Int,
  is_approved: Bool,
  comment: Prose?,
) -> Response {
  access.server_to_audit(state, tx, name).check_not_retired()
  var incident = signing.awaiting_decision(state.incidents, name, number)
  incident.decision = Decision { is_approved, by: stamp(tx), comment }
  state.incidents.put((name, number), incident)
  action: Action = if is_approved { :approved_incident } else { :rejected_incident }
  state.record(edit tx, action, name, "{number}")
  http.json_of(200, view(number, incident))
}
