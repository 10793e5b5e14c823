// The record of what people have done, so that auditors can check the operator's work too.
import server/http { Request, Response, SignedIn }
import server/verbs { Verbs }
import ./access
import ./paging { Wanted }
import ./state { database }

pub fn add_routes(edit router: http.Router<Text>) { router.read("GET /history", list) }

fn list(caller: SignedIn<Text>, request: Request, wanted: Wanted) -> Response {
  database.read(request, state => {
    access.check_sees_everything(state, caller)
    paging.respond(state.history.all().page(wanted.from, wanted.limit, (_, event) => event))
  })
}
