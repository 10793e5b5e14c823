// A server's open findings.
import json { Json }
import server/http { Request, SignedIn }
import server/verbs { Verbs }
import ./access
import ./findings { open_findings }
import ./reports { Gap }
import ./signing { digest_of }
import ./state { database, State }

pub fn add_routes(edit router: http.Router<Text>) {
  router.read("GET /servers/:name/findings", show_findings)
}

pub data FindingsView is Json { findings: List<Gap>, findings_digest: Text }

fn show_findings(caller: SignedIn<Text>, request: Request, name: Str) -> FindingsView {
  database.read(request, state => findings_for(state, caller, name))
}

pub fn findings_for(state: State, caller: SignedIn<Text>, name: Str) -> FindingsView {
  _ = access.server_to_read(state, caller, name)
  open = open_findings(state, name, state.report(name).gaps)
  FindingsView { findings: open, findings_digest: digest_of(open) }
}
