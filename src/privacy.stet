// Proves that asking about someone else's server reveals nothing. Nothing calls this code.
import error
import server/http { Response, SignedIn }
import ./explanations
import ./incidents
import ./paging { Wanted }
import ./retirement
import ./servers
import ./state { State, operator_level }

// The GET routes about one server. Add a case for each new one.
pub type Get =
  | server(now: Moment)
  | custody
  | gaps
  | explanations(Wanted)
  | statement
  | findings
  | incidents(Wanted)

type Outcome = replied(Response) | refused(error.Error)

fn reply_to(state: State, caller: SignedIn<Text>, name: Str, get: Get) -> Response {
  match get {
    :server(now) => http.json_of(200, servers.view_for(state, caller, name, now))
    :custody => http.json_of(200, servers.custody_for(state, caller, name))
    :gaps => http.json_of(200, explanations.gaps_for(state, caller, name))
    :explanations(wanted) => explanations.list_for(state, caller, name, wanted)
    :statement => http.json_of(200, retirement.statement_for(state, caller, name))
    :findings => http.json_of(200, incidents.findings_for(state, caller, name))
    :incidents(wanted) => incidents.list_for(state, caller, name, wanted)
  }
}

fn outcome_of(state: State, caller: SignedIn<Text>, name: Str, get: Get) -> Outcome {
  :replied(reply_to(state, caller, name, get) catch refusal { return :refused(refusal) })
}

// An outsider gets just what they'd get from a service that has no data at all.
pub fn outsider_learns_nothing(
  state: State,
  caller: SignedIn<Text>,
  name: Str,
  get: Get,
) -> ProofOnly<Bool> fails nothing {
  claim result

  // This doesn't call access.stet, or a mistake there would change the rule along with the code.
  is_reader = caller.role >= operator_level
    or state.people.get(caller.id)?.role == :auditor
    or state.servers.get(name)?.administrator == caller.id
  if is_reader { return proof_only(true) }

  actual = outcome_of(state, caller, name, get)
  without_data = outcome_of(State {}, caller, name, get)
  proof_only(identical(actual, without_data))
}
