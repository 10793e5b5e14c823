// An auditor puts a server aside for a while. attention.stet decides what that hides.
import json { Json }
import unicode
import server/http { Request, Response, SignedIn }
import server/verbs { Verbs }
import ./access
import ./servers
import ./state { database }

pub fn add_routes(edit router: http.Router<Text>) {
  router.write("PUT /servers/:name/snooze", snooze)
  router.write("DELETE /servers/:name/snooze", end_snooze)
}

type SnoozeSeconds = Int where 1 <= it <= 7_776_000

type Comment = Text
  where it.size <= 500 and not unicode.trim(it).is_empty(), "can't be blank, or over 500 bytes"

data NewSnooze is Json { seconds: SnoozeSeconds, comment: Comment }

fn snooze(caller: SignedIn<Text>, request: Request, name: Str, sent: NewSnooze) -> Response {
  database.write(request, caller, (state, tx) => {
    server = access.server_to_audit(state, tx, name)
    state.snoozes.put(name, tx.now + Duration.from_seconds(sent.seconds))
    state.record(edit tx, :snoozed_server, name, sent.comment)
    http.json_of(200, servers.view(state, name, server, tx.now))
  })
}

fn end_snooze(caller: SignedIn<Text>, request: Request, name: Str) -> Response {
  database.write(request, caller, (state, tx) => {
    _ = access.server_to_audit(state, tx, name)
    if state.snoozed_until(name, tx.now) is not none {
      state.snoozes.remove(name)
      state.record(edit tx, :ended_snooze, name)
    }

    http.empty(204)
  })
}
