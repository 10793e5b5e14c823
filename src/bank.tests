// The steps that the scenes share.
import json
import server/scenarios { TestClient, anonymous, as_user }

pub data User { id: Text, name: Text, client: TestClient }

pub fn log_in(name: Str) -> User {
  login = json.object().put("name", name).put("password", password_of(name))
  reply = anonymous().post("/login", login.finish())
  User { id: reply.text_at("id"), name, client: as_user(name).with_login(reply) }
}

pub fn operator() -> TestClient { log_in("olga").client }

pub fn hire(name: Str, role: Str) -> User {
  invited = operator().post("/people", json.object().put("name", name).put("role", role).finish())
  acceptance = json.object().put("code", invited.text_at("code")).put("password", password_of(name))
  expect anonymous().post("/join", acceptance.finish()).status() == 204
  log_in(name)
}

// The body of a request that only needs this person's password.
pub fn signed_by(name: Str) -> Text { json.object().put("password", password_of(name)).finish() }

fn password_of(name: Str) -> Text { "{name}'s password" }

pub fn enrollment(name: Str, administrator: User) -> Text {
  json.object().put("name", name).put("administrator", administrator.id).finish()
}

pub fn assignment_to(administrator: User) -> Text {
  json.object().put("administrator", administrator.id).finish()
}
