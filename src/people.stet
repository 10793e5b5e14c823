// The people who use the service, whom the operators manage.
import error
import json { Json }
import server/auth
import server/http { Request, Response, SignedIn, Staff }
import server/members
import server/password_reset
import server/saved_state { Draft, Tx }
import server/verbs { Verbs }
import ./access
import ./machine_keys
import ./paging { Wanted }
import ./state { database, Person, Role, State, operator_level }

pub fn add_routes(edit router: http.Router<Text>) {
  router.read("GET /people", list)
  router.write("POST /people", invite)
  router.write("PUT /people/:id/role", change_role)
  router.write("DELETE /people/:id", remove)
}

data PersonView is Json { id: Text, name: Text, role: Role, has_left: Bool }

fn view(id: Str, person: Person) -> PersonView {
  PersonView { id, name: person.name, role: person.role, has_left: person.has_left }
}

fn list(caller: SignedIn<Text>, request: Request, wanted: Wanted) -> Response {
  database.read(request, state => {
    access.check_sees_everything(state, caller)
    paging.respond(
      state.people.all().page(wanted.from, wanted.limit, (id, person) => view(id, person))
    )
  })
}

// Adds the operator whom the settings name, unless that name has been used.
pub fn add_operator_from_settings() {
  members.add_admin_from_env_with(
    "OPERATOR_NAME",
    "OPERATOR_PASSWORD",
    database,
    operator_level,
    (Draft { state, tx }, member) => {
      if state.people.has(tx.user_id) { panic("a new account has a new id") }
      save(edit state, edit tx, tx.user_id, Person { name: member.name, role: :operator })
      access.check_is_operator(state, tx)
      state.record(edit tx, :added_operator, member.name)
    },
  )
}

// The roles that a request may give.
table GivenRole | stored: Role {
  administrator | :administrator
  auditor       | :auditor
}

GivenRole is Json

data Invitation is Json { name: Text, role: GivenRole }

// People choose their own passwords, since a password is what they sign with.
fn invite(operator: Staff<Text>, request: Request, invitation: Invitation) -> Response {
  Invitation { name, role } = invitation
  code = auth.new_token()
  response = database.write(request, operator, (state, tx) => {
    access.check_is_operator(state, tx)
    member =
      password_reset.invite_by_hand(edit tx, name, code, members.as_staff(operator), database)
    check_role_may_change(state, member.id)
    person = Person { name: member.name, role: role.stored }
    save(edit state, edit tx, member.id, person)  // Someone who hasn't joined may be invited again.
    state.record(edit tx, :invited, person.name, role.name)
    http.json_of(201, view(member.id, person))
  })

  response.with_token("code", code)
}

data NewRole is Json { role: GivenRole }

fn change_role(operator: Staff<Text>, request: Request, id: Str, new: NewRole) -> Response {
  database.write(request, operator, (state, tx) => {
    access.check_is_operator(state, tx)
    person = Person { ..present_person(state, id), role: new.role.stored }
    check_role_may_change(state, id)
    save(edit state, edit tx, id, person)
    state.record(edit tx, :changed_role, person.name, new.role.name)
    tx.withhold_stored_responses(id)
    http.json_of(200, view(id, person))
  })
}

// The account is disabled and not deleted, so that nobody else can take the name on its signatures.
fn remove(operator: Staff<Text>, request: Request, id: Str) -> Response {
  database.write(request, operator, (state, tx) => {
    permission = access.permission_to_remove(state, tx, id)
    person = Person { ..present_person(state, id), has_left: true }
    members.disable(edit tx, id, permission, database)
    save(edit state, edit tx, id, person)
    if person.role == :operator { end_outdated_invitations(state, edit tx) }
    state.record(edit tx, :removed_person, person.name)
    http.empty(204)
  })
}

// The keys that someone asked for end with their job.
fn save(edit state: State, edit tx: Tx, id: Str, person: Person) {
  state.people.put(id, person)
  if state.role_of(id) != :administrator { machine_keys.end_server_keys(edit state, edit tx, id) }
  if state.role_of(id) != :operator { machine_keys.end_archive_keys(edit state, edit tx, id) }
}

// An operator saw each of their codes, and could use one to join as someone else after leaving.
pub fn end_outdated_invitations(state: State, edit tx: Tx) {
  for member in tx.members.list().items {
    permission = access.permission_to_end_invitation(state, member) else continue
    members.end_sessions(edit tx, member.id, permission, database)  // This ends their code too.
    tx.log_after_commit("{member.name} needs a new invitation, since their operator was removed")
  }
}

fn check_role_may_change(state: State, id: Str) {
  if state.people.get(id)?.role == :operator {
    fail error.conflict("An operator's role can't be changed.", code: "is_operator")
  }
}

fn present_person(state: State, id: Str) -> Person {
  person = error.found(state.people.get(id))
  if person.has_left {
    fail error.conflict("This person has left.", code: "has_left")
  }

  person
}
