// What explanations and incidents have in common. An administrator signs one for a list of gaps,
// and an auditor approves or rejects it.
import codec
import error
import json { Json }
import sha256
import server/account { Password }
import server/http
import server/members
import ./reports { Gap }
import ./state { Decision, Prose }

// There's room for the longest text and password, though JSON may take six bytes to write one.
pub const route_options = http.Options { ..members.slow, max_body: 256 << 10 }

// A text is sent with this, so that nobody signs for gaps that they haven't seen.
pub fn digest_of(gaps: List<Gap>) -> Text { codec.hex(sha256.sha256(json.encode(gaps))) }

pub data Approval is Json { comment: Prose?, password: Password }
pub data Rejection is Json { comment: Prose, password: Password }

// Only the latest is decided, and only once.
pub fn check_awaits_decision(noun: Literal, decision: Decision?, is_latest: Bool) {
  if decision is not none {
    fail error.conflict("This {noun} has been decided.", code: "already_decided")
  }

  if not is_latest {
    fail error.conflict("A later {noun} replaces this one.", code: "superseded")
  }
}
