// The stored data. The files in state/ look things up in it, and say how it may change.
part state/queries, state/reporting, state/rules
part state/rules/operators, state/rules/records, state/rules/write_offs, state/rules/signing
part state/rules/retirement, state/rules/keys, state/rules/snoozes
part state/rules/history, state/rules/upgrades

import error
import json { Json }
import unicode
import server/saved_state { Tx }
import server/store
import ./boots { Boot, copies_are_separate }
import ./reports { Gap, Report, names, report_on, stranded_is_a_gap }

pub type Role = administrator | auditor | operator
pub Role is Json

// An operator's role in server/members.
pub const operator_level = 1

pub data Person { name: Text, role: Role, has_left: Bool = false }

// Who did something, and when.
pub data Stamp { id: Text, name: Text, at: Moment }
pub Stamp is Json

pub fn stamp(tx: Tx) -> Stamp {
  member = tx.members.get(tx.user_id) else panic("only a person's change is stamped")
  Stamp { id: tx.user_id, name: member.name, at: tx.now }
}

pub type Action =
  | invited
  | changed_role
  | removed_person
  | registered_archive
  | issued_archive_key
  | withdrew_archive
  | enrolled_server
  | handed_over_server
  | issued_server_key
  | wrote_off_server
  | requested_retirement
  | canceled_retirement
  | retired_server
  | explained_gaps
  | approved_explanation
  | rejected_explanation
  | added_operator
  | reported_incident
  | approved_incident
  | rejected_incident
  | snoozed_server
  | ended_snooze

// Something that a person did. `subject` is the name of the person, archive or server.
pub data Event { by: Stamp, action: Action, subject: Text, detail: Text? = none }
pub Event is Json

// Both are by subject.
pub data EventIndexes { write_offs: store.Index<Text>, invitations: store.Index<Text> }

pub EventIndexes is store.Indexes<Text, Event> {
  fn add_keys(edit self, _id: Text, event: Event) {
    if event.action == :wrote_off_server { @write_offs.add(event.subject) }
    if event.action == :invited { @invitations.add(event.subject) }
  }
}

const name_characters = ascii_set("abcdefghijklmnopqrstuvwxyz0123456789.-_")

// The name of a server or an archive.
pub type Name = Text
  where is_name(it),
    "must be up to 100 of a-z, 0-9, dot, dash and underscore, and not start with a dot"

fn is_name(text: Str) -> Bool {
  1 <= text.size <= 100
    and not text.starts_with(".")
    and text.bytes.all(byte => name_characters.has(byte))
}

// `key_id` is the caller id of its current key, and `key_issuer` is the operator who asked for
// that.
pub data Archive { key_id: Text? = none, is_withdrawn: Bool = false, key_issuer: Text? = none }

// The archives that have a key, by the operator who asked for it.
pub data ArchiveIndexes { keys: store.Index<Text> }

pub ArchiveIndexes is store.Indexes<Text, Archive> {
  fn add_keys(edit self, _name: Text, archive: Archive) {
    if archive.key_issuer is some(id) and not archive.is_withdrawn { @keys.add(id) }
  }
}

// A server is retiring while it waits for an approved explanation.
pub type Stage = in_service | retiring | retired
pub Stage is Json

pub data Server {
  administrator: Text,
  former_administrators: List<Text> = [],
  key_id: Text? = none,
  stage: Stage = :in_service,
  last_check_in: Moment? = none,
  highest_listed_boot: Int = 0,  // In any of its check-ins, or 0 if none has listed a boot.
  is_written_off: Bool = false,  // Until it checks in again.

  // How many explanations it had when its retirement was last canceled.
  explanations_at_cancellation: Int = 0,
}

// Earlier releases saved the field under this name.
pub Server is store.Row { highest_listed_boot as "latest_boot" }

// The servers that have a key, by the administrator who asked for it.
pub data ServerIndexes { keys: store.Index<Text> }

pub ServerIndexes is store.Indexes<Text, Server> {
  fn add_keys(edit self, _name: Text, server: Server) {
    if server.key_id is not none and server.stage != :retired { @keys.add(server.administrator) }
  }
}

// It has no records any more, whatever it last said that it held.
fn Server.is_gone(self) -> Bool { @stage == :retired or @is_written_off }

pub fn Server.has_listed_a_boot(self) -> Bool { @highest_listed_boot != 0 }

// A boot that only an archive knows of. If it came before one that the server has listed, the
// server left it out. Otherwise it may have begun since the last check-in.
pub fn Server.unlisted_boot(self, number: Int) -> Boot {
  var boot = Boot()
  if number <= @highest_listed_boot { boot.leave_server() }
  boot
}

pub fn Server.check_not_retired(self) {
  if @stage == :retired {
    fail error.conflict("This server is retired.", code: "retired")
  }
}

pub fn Server.was_ever_run_by(self, person_id: Str) -> Bool {
  claim result
    == (person_id == @administrator or any id in @former_administrators { id == person_id })

  person_id == @administrator or @former_administrators.has(person_id)
}

// A server numbers its boots from 1, so a boot that nobody reported is noticed.
pub type BootNumber = Int where 1 <= it <= 20_000

pub data BootIndexes { on_server: store.Index<Text> }

pub BootIndexes is store.Indexes<(Text, Int), Boot> {
  fn add_keys(edit self, key: (Text, Int), boot: Boot) {
    if boot.is_on_server { @on_server.add(key.0) }
  }
}

pub type Prose = Text
  where it.size <= 20_000 and not unicode.trim(it).is_empty(),
    "can't be blank, or over 20,000 bytes"

pub data Decision { is_approved: Bool, by: Stamp, comment: Prose? }
pub Decision is Json

pub data Explanation { text: Prose, gaps: List<Gap>, author: Stamp, decision: Decision? = none }

// An explanation of a server's open findings, which doesn't wait for its retirement.
pub data Incident { text: Prose, findings: List<Gap>, author: Stamp, decision: Decision? = none }

// An explanation or an incident, which an administrator signs and an auditor decides on.
pub trait Signed: Equal + Copy + Owned {
  const noun: Literal
  signer(self) -> Stamp
  verdict(self) -> Decision?
  with_decision(take self, decision: Decision?) -> Self
}

pub Explanation is Signed {
  noun = "explanation"
  fn signer(self) -> Stamp { @author }
  fn verdict(self) -> Decision? { @decision }
  fn with_decision(take self, decision: Decision?) -> Explanation {
    Explanation { ..self, decision }
  }
}

pub Incident is Signed {
  noun = "incident"
  fn signer(self) -> Stamp { @author }
  fn verdict(self) -> Decision? { @decision }
  fn with_decision(take self, decision: Decision?) -> Incident { Incident { ..self, decision } }
}

// By server and number, from 1.
pub type Numbered<T: Signed> = store.Table<(Text, Int), T>

// Where a server's records were when it was retired.
pub data Statement { report: Report, issued: Stamp, explanation_number: Int? = none }

pub type State {
  pub people: store.Table<Text, Person> = store.Table(),  // by account id
  pub history: store.Table<Text, Event, store.InMemory, EventIndexes> = store.Table(),

  // By name.
  pub archives: store.Table<Text, Archive, store.InMemory, ArchiveIndexes> = store.Table(),
  pub servers: store.Table<Text, Server, store.InMemory, ServerIndexes> = store.Table(),

  // By server and boot number.
  pub boots: store.Table<(Text, Int), Boot, store.InMemory, BootIndexes> = store.Table(),

  // By server and archive. It's only for the limit in receipts.stet.
  pub holes: store.Table<(Text, Text), Int> = store.Table(),

  pub statements: store.Table<Text, Statement> = store.Table(),  // by server

  // By server and number, from 1.
  pub explanations: store.Table<(Text, Int), Explanation> = store.Table(),
  pub incidents: store.Table<(Text, Int), Incident> = store.Table(),

  // When each server's latest snooze ends, which may have passed. It isn't part of the Server,
  // since a retired one never changes.
  pub snoozes: store.Table<Text, Moment> = store.Table(),

  // One for each of the upgrades in upgrade.stet, which sets them before any request is served.
  pub has_mended_operators_and_keys: Bool = false,
  pub has_mended_invitation_codes: Bool = false,
  pub has_mended_write_offs_boots_and_cancellations: Bool = false,
}

// Earlier releases saved the upgrades' flags under these names.
pub State is store.Tables {
  has_mended_operators_and_keys as "is_upgraded"
  has_mended_invitation_codes as "are_invitations_upgraded"
  has_mended_write_offs_boots_and_cancellations as "are_servers_upgraded"
}

pub const database = saved_state.Database<State>.new()
