// The operator's routes for the people who use the service.
import json { Json }
import server/auth
import server/http { Request, Response, Staff }
import server/members
import server/password_reset
import server/verbs { Verbs }
import ./state { database, Person, Role }

pub fn add_routes(edit router: http.Router<Text>) { router.write("POST /people", invite) }

data PersonView is Json { id: Text, name: Text, role: Role }
data Invitation is Json { name: Text, role: Role }

// People choose their own passwords, since a password is what they sign with.
fn invite(operator: Staff<Text>, request: Request, invitation: Invitation) -> Response {
  Invitation { name, role } = invitation
  code = auth.new_token()
  response = database.write(request, operator, (state, tx) => {
    member =
      password_reset.invite_by_hand(edit tx, name, code, members.as_staff(operator), database)
    state.people.insert(member.id, Person { name: member.name, role })
    http.json_of(201, PersonView { id: member.id, name: member.name, role })
  })

  response.with_token("code", code)
}
