// Enrolling servers, and saying who is responsible for each.
import error
import json { Json }
import server/auth
import server/http { Request, Response, SignedIn, Staff }
import server/members
import server/saved_state
import server/store
import server/verbs { Verbs }
import ./access { is_signed }
import ./machine_keys { KeyRequest }
import ./paging { Wanted }
import ./reports { Report }
import ./state { database, Name, Server, Stage, State }

pub fn add_routes(edit router: http.Router<Text>) {
  router.read("GET /servers", list)
  router.read("GET /servers/:name", show)
  router.read("GET /servers/:name/custody", show_custody)
  router.write("POST /servers", enroll)
  router.write("PUT /servers/:name/administrator", hand_over)
  router.with(members.slow, group => group.write("POST /servers/:name/key", issue_key))
}

pub data ServerView {
  name: Text,
  stage: Stage,
  has_key: Bool,
  administrator: Text,
  former_administrators: List<Text>,
  last_check_in: Moment?,
  snoozed_until: Moment?,
}

ServerView is Json { writes_null = true }

pub fn view(state: State, name: Str, server: Server, now: Moment) -> ServerView {
  ServerView {
    name,
    stage: server.stage,
    has_key: server.key_id is not none,
    administrator: server.administrator,
    former_administrators: server.former_administrators,
    last_check_in: server.last_check_in,
    snoozed_until: state.snoozed_until(name, now),
  }
}

data Filter is http.Query { stage: Stage? }

fn list(caller: SignedIn<Text>, request: Request, wanted: Wanted, filter: Filter) -> Response {
  now = Clock.now()
  database.read(request, state => paging.respond(page_for(state, caller, wanted, filter, now)))
}

fn page_for(
  state: State,
  caller: SignedIn<Text>,
  wanted: Wanted,
  filter: Filter,
  now: Moment,
) -> store.Page<ServerView> {
  claim every item in result.items {
    state.servers.row(item.name) is some(server) and access.may_see(state, caller, server)
  }

  state.servers.all().page(wanted.from, wanted.limit, (name, server) => {
    is_wanted = filter.stage is none or filter.stage == server.stage
    if is_wanted and access.may_see(state, caller, server) {
      view(state, name, server, now)
    } else {
      none
    }
  })
}

fn show(caller: SignedIn<Text>, request: Request, name: Str) -> ServerView {
  now = Clock.now()
  database.read(request, state => view_for(state, caller, name, now))
}

pub fn view_for(state: State, caller: SignedIn<Text>, name: Str, now: Moment) -> ServerView {
  view(state, name, access.server_to_read(state, caller, name), now)
}

fn show_custody(caller: SignedIn<Text>, request: Request, name: Str) -> Report {
  database.read(request, state => custody_for(state, caller, name))
}

pub fn custody_for(state: State, caller: SignedIn<Text>, name: Str) -> Report {
  claim if succeeds { result == state.report(name) }

  _ = access.server_to_read(state, caller, name)
  state.report(name)
}

data NewServer is Json { name: Name, administrator: Text }

fn enroll(operator: Staff<Text>, request: Request, new: NewServer) -> Response {
  database.write(request, operator, (state, tx) => {
    access.check_is_operator(state, tx)
    if state.servers.has(new.name) {
      fail error.conflict("That name has been used.", code: "taken")
    }

    administrator_name = name_of_administrator(state, new.administrator)
    server = Server { administrator: new.administrator }
    state.servers.insert(new.name, server)
    state.record(edit tx, :enrolled_server, new.name, administrator_name)
    http.json_of(201, view(state, new.name, server, tx.now))
  })
}

data Handover is Json { administrator: Text }

fn hand_over(operator: Staff<Text>, request: Request, name: Str, to: Handover) -> Response {
  database.write(request, operator, (state, tx) => {
    access.check_is_operator(state, tx)
    var server = error.found(state.servers.get(name))
    server.check_not_retired()
    administrator_name = name_of_administrator(state, to.administrator)
    if to.administrator != server.administrator {
      tx.withhold_stored_responses(server.administrator)
      machine_keys.revoke(edit tx, :server, name)
      server.key_id = none
      server.former_administrators.push_unique(server.administrator)
      server.administrator = to.administrator
      state.servers.put(name, server)
      state.record(edit tx, :handed_over_server, name, administrator_name)
    }

    http.json_of(200, view(state, name, server, tx.now))
  })
}

fn name_of_administrator(state: State, id: Str) -> Text {
  if state.people.get(id) is some(person) and state.role_of(id) == :administrator {
    return person.name
  }

  fail error.conflict("No administrator has that id.", code: "not_an_administrator")
}

// The administrator asks for this, so the operator, who has the archives' keys, never sees it.
fn issue_key(caller: SignedIn<Text>, request: Request, name: Str, sent: KeyRequest) -> Response {
  claim before saved_state.Database<State>.write(_, _, _, _) { is_signed(caller, sent.password) }

  members.confirm_password(request, caller, sent.password, database)
  token = auth.new_prefixed_token("key_")
  response = database.write(request, caller, (state, tx) => {
    var server = access.server_to_administer(state, tx, name)
    server.key_id = machine_keys.issue(edit tx, caller, :server, name, token)
    state.servers.put(name, server)
    state.record(edit tx, :issued_server_key, name)
    http.json_of(201, view(state, name, server, tx.now))
  })

  response.with_token("key", token)
}
