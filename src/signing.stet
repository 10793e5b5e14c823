// What explanations and incidents have in common. An administrator signs one for a list of gaps,
// and an auditor approves or rejects it. Each signs by giving their password.
import codec
import error
import json { Json }
import sha256
import server/account { Password }
import server/http
import server/members
import ./paging { Wanted }
import ./reports { Gap }
import ./state { Numbered, Prose, Signed }

// A server may have this many explanations, and this many incidents.
const max_signed = 100

// There's room for the longest text and password, though JSON may take six bytes to write one.
pub const route_options = http.Options { ..members.slow, max_body: 256 << 10 }

// A text is sent with this, so that nobody signs for gaps that they haven't seen.
pub fn digest_of(gaps: List<Gap>) -> Text { codec.hex(sha256.sha256(json.encode(gaps))) }

pub data Approval is Json { comment: Prose?, password: Password }
pub data Rejection is Json { comment: Prose, password: Password }

// Saves it as the server's latest, and returns its number.
pub fn add<T: Signed>(edit rows: Numbered<T>, name: Str, take signed: T) -> Int {
  number = rows.count_under(name) + 1
  if number > max_signed {
    fail error.conflict("A server may have {max_signed} {T.noun}s.", code: "too_many_{T.noun}s")
  }

  rows.insert((name, number), signed)
  number
}

pub fn list<T: Signed, View: Json + Owned>(
  rows: Numbered<T>,
  name: Str,
  wanted: Wanted,
  view: fn(Int, T) -> View,
) -> http.Response {
  paging.respond(
    rows.all().under(name).page(wanted.from, wanted.limit, ((_, number), row) => view(number, row))
  )
}

// Only the latest is decided, and only once.
pub fn awaiting_decision<T: Signed>(rows: Numbered<T>, name: Str, number: Int) -> T {
  signed = error.found(rows.get((name, number)))
  if signed.verdict() is not none {
    fail error.conflict("This {T.noun} has been decided.", code: "already_decided")
  }

  check_is_latest(rows, name, number)
  signed
}

pub fn check_is_latest<T: Signed>(rows: Numbered<T>, name: Str, number: Int) {
  if number != rows.count_under(name) {
    fail error.conflict("A later {T.noun} replaces this one.", code: "superseded")
  }
}
