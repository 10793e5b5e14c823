// The stored data, and the rules that every change to it has to pass.
part state/queries, state/reporting

import error
import json { Json }
import unicode
import server/saved_state { Tx }
import server/store
import ./boots { Boot, copies_are_separate }
import ./reports { Gap, Report, names, report_on, stranded_is_a_gap }

pub type Role = administrator | auditor | operator
pub Role is Json

// An operator's role in server/members.
pub const operator_level = 1

pub data Person { name: Text, role: Role, has_left: Bool = false }

// Who did something, and when.
pub data Stamp { id: Text, name: Text, at: Moment }
pub Stamp is Json

pub fn stamp(tx: Tx) -> Stamp {
  member = tx.members.get(tx.user_id) else panic("only a person's change is stamped")
  Stamp { id: tx.user_id, name: member.name, at: tx.now }
}

pub type Action =
  | invited
  | changed_role
  | removed_person
  | registered_archive
  | issued_archive_key
  | withdrew_archive
  | enrolled_server
  | handed_over_server
  | issued_server_key
  | wrote_off_server
  | requested_retirement
  | canceled_retirement
  | retired_server
  | explained_gaps
  | approved_explanation
  | rejected_explanation
  | added_operator
  | reported_incident
  | approved_incident
  | rejected_incident
  | snoozed_server
  | ended_snooze

// Something that a person did. `subject` is the name of the person, archive or server.
pub data Event { by: Stamp, action: Action, subject: Text, detail: Text? = none }
pub Event is Json

// Both are by subject.
pub data EventIndexes { write_offs: store.Index<Text>, invitations: store.Index<Text> }

pub EventIndexes is store.Indexes<Text, Event> {
  fn add_keys(edit self, _id: Text, event: Event) {
    if event.action == :wrote_off_server { @write_offs.add(event.subject) }
    if event.action == :invited { @invitations.add(event.subject) }
  }
}

const name_characters = ascii_set("abcdefghijklmnopqrstuvwxyz0123456789.-_")

// The name of a server or an archive.
pub type Name = Text
  where is_name(it),
    "must be up to 100 of a-z, 0-9, dot, dash and underscore, and not start with a dot"

fn is_name(text: Str) -> Bool {
  1 <= text.size <= 100
    and not text.starts_with(".")
    and text.bytes.all(byte => name_characters.has(byte))
}

// `key_id` is the caller id of its current key, and `key_issuer` is the operator who asked for
// that.
pub data Archive { key_id: Text? = none, is_withdrawn: Bool = false, key_issuer: Text? = none }

// The archives that have a key, by the operator who asked for it.
pub data ArchiveIndexes { keys: store.Index<Text> }

pub ArchiveIndexes is store.Indexes<Text, Archive> {
  fn add_keys(edit self, _name: Text, archive: Archive) {
    if archive.key_issuer is some(id) and not archive.is_withdrawn { @keys.add(id) }
  }
}

// A server is retiring while it waits for an approved explanation.
pub type Stage = in_service | retiring | retired
pub Stage is Json

pub data Server {
  administrator: Text,
  former_administrators: List<Text> = [],
  key_id: Text? = none,
  stage: Stage = :in_service,
  last_check_in: Moment? = none,
  latest_boot: Int = 0,          // The highest that any of its check-ins has listed.
  is_written_off: Bool = false,  // Until it checks in again.

  // How many explanations it had when its retirement was last canceled.
  explanations_at_cancellation: Int = 0,
}

// The servers that have a key, by the administrator who asked for it.
pub data ServerIndexes { keys: store.Index<Text> }

pub ServerIndexes is store.Indexes<Text, Server> {
  fn add_keys(edit self, _name: Text, server: Server) {
    if server.key_id is not none and server.stage != :retired { @keys.add(server.administrator) }
  }
}

// It has no records any more, whatever it last said that it held.
fn Server.is_gone(self) -> Bool { @stage == :retired or @is_written_off }

// A boot that only an archive knows of. If it came before one that the server has listed, the
// server left it out. Otherwise it may have begun since the last check-in.
pub fn Server.unlisted_boot(self, number: Int) -> Boot {
  var boot = Boot()
  if number <= @latest_boot { boot.leave_server() }
  boot
}

pub fn Server.check_not_retired(self) {
  if @stage == :retired {
    fail error.conflict("This server is retired.", code: "retired")
  }
}

// Canceling a retirement ends the explanations that were undecided, for good.
pub fn Server.has_canceled(self, number: Int, explanation: Explanation) -> Bool {
  number <= @explanations_at_cancellation and explanation.decision is none
}

pub fn Server.was_ever_run_by(self, person_id: Str) -> Bool {
  claim result
    == (person_id == @administrator or any id in @former_administrators { id == person_id })

  person_id == @administrator or @former_administrators.has(person_id)
}

// A server numbers its boots from 1, so a boot that nobody reported is noticed.
pub type BootNumber = Int where 1 <= it <= 20_000

pub data BootIndexes { on_server: store.Index<Text> }

pub BootIndexes is store.Indexes<(Text, Int), Boot> {
  fn add_keys(edit self, key: (Text, Int), boot: Boot) {
    if boot.is_on_server { @on_server.add(key.0) }
  }
}

pub type Prose = Text
  where it.size <= 20_000 and not unicode.trim(it).is_empty(),
    "can't be blank, or over 20,000 bytes"

pub data Decision { is_approved: Bool, by: Stamp, comment: Prose? }
pub Decision is Json

pub data Explanation { text: Prose, gaps: List<Gap>, author: Stamp, decision: Decision? = none }

// An explanation of a server's open findings, which doesn't wait for its retirement.
pub data Incident { text: Prose, findings: List<Gap>, author: Stamp, decision: Decision? = none }

// Where a server's records were when it was retired.
pub data Statement { report: Report, issued: Stamp, explanation_number: Int? = none }

pub type State {
  pub people: store.Table<Text, Person> = store.Table(),  // by account id
  pub history: store.Table<Text, Event, store.InMemory, EventIndexes> = store.Table(),

  // By name.
  pub archives: store.Table<Text, Archive, store.InMemory, ArchiveIndexes> = store.Table(),
  pub servers: store.Table<Text, Server, store.InMemory, ServerIndexes> = store.Table(),

  // By server and boot number.
  pub boots: store.Table<(Text, Int), Boot, store.InMemory, BootIndexes> = store.Table(),

  // By server and archive. It's only for the limit in receipts.stet.
  pub holes: store.Table<(Text, Text), Int> = store.Table(),

  pub statements: store.Table<Text, Statement> = store.Table(),  // by server

  // By server and number, from 1.
  pub explanations: store.Table<(Text, Int), Explanation> = store.Table(),
  pub incidents: store.Table<(Text, Int), Incident> = store.Table(),

  // When each server's latest snooze ends, which may have passed. It isn't part of the Server,
  // since a retired one never changes.
  pub snoozes: store.Table<Text, Moment> = store.Table(),

  // upgrade.stet sets these before any request is served.
  pub is_upgraded: Bool = false,
  pub are_invitations_upgraded: Bool = false,
  pub are_servers_upgraded: Bool = false,
}

pub State is store.Tables

pub const database = saved_state.Database<State>.new()

pub State is saved_state.Stored {
  keeps_members = true

  fn rules(before: State, after: State, edit tx: Tx) {
    // A new table won't compile until it's listed here.
    State {
      people,
      history,
      archives,
      servers,
      boots,
      holes: _,
      statements,
      explanations,
      incidents,
      snoozes,
      is_upgraded,
      are_invitations_upgraded: _,
      are_servers_upgraded,
    } = after

    // No person makes an upgrade, so each of these two has one rule in place of the others.
    if is_upgraded != before.is_upgraded {
      kept_upgrade = tx.keeps_rule(
        "earlier data is upgraded once, and no evidence changes",
        is_upgraded and after.is_upgrade_of(before),
      )
      proved require kept_upgrade
      return
    }

    if are_servers_upgraded != before.are_servers_upgraded {
      kept_recovery = tx.keeps_rule(
        "what earlier data left out of a server is recovered once, and no evidence changes",
        are_servers_upgraded and after.is_recovery_of(before),
      )
      proved require kept_recovery
      return
    }

    // Only someone whom auditors see as an operator acts as one. They're still one after the
    // change, so whoever is removed, an operator remains.
    is_operator = tx.role >= operator_level and after.role_of(tx.user_id) == :operator

    roles_by_operator = people.all_changes(before.people, (_, _, _) => is_operator)
    kept_roles = tx.keeps_rule("only an operator gives people their roles", roles_by_operator)
    proved require kept_roles

    // An operator's row is added as their own change, by the start that makes their account.
    operators_are_fixed = people.all_changes(before.people, (id, was, now) => {
      later = now else return false
      earlier = was else return later.role != :operator or id == tx.user_id
      if earlier.role != :operator { return later.role != :operator }
      later == Person { ..earlier, has_left: true }
    })

    kept_operators = tx.keeps_rule(
      "nobody is made an operator, and an operator can only leave",
      operators_are_fixed,
    )
    proved require kept_operators

    kept_history =
      tx.keeps_rule("history is only added to", history.all_old_rows(before.history, _ => false))
    proved require kept_history

    archives_by_operator = archives.all_changes(before.archives, (_, was, now) => {
      is_operator and now is not none and was?.is_withdrawn != true
    })

    kept_archives = tx.keeps_rule(
      "only an operator changes archives, and a withdrawal is final",
      archives_by_operator,
    )
    proved require kept_archives

    archive_keys_end = archives.all_changes(before.archives, (_, _, now) => {
      now?.key_id is none or now?.key_issuer == tx.user_id
    })
      and people.all_changes(before.people, (id, _, _) => {
        after.role_of(id) == :operator or archives.count_by(it => it.keys, id) == 0
      })

    kept_archive_keys_end =
      tx.keeps_rule("an archive's key ends with its issuer's job", archive_keys_end)
    proved require kept_archive_keys_end

    remembers_administrators = servers.all_changes(before.servers, (_, was, now) => {
      earlier = was else return true
      later = now else return false
      later.was_ever_run_by(earlier.administrator)
        and earlier.former_administrators.all(id => later.was_ever_run_by(id))
    })

    kept_administrators =
      tx.keeps_rule("nobody's responsibility for a server is forgotten", remembers_administrators)
    proved require kept_administrators

    remembers_records = boots.all_changes(before.boots, (_, was, now) => {
      now is some(later) and later.known >= (was?.known else 0)
    })

    kept_records = tx.keeps_rule("a known record is never forgotten", remembers_records)
    proved require kept_records

    // A report would leave out any other boot.
    boots_have_places = boots.all_changes(before.boots, ((name, number), was, _) => {
      was is not none or (servers.has(name) and number >= 1)
    })

    kept_places =
      tx.keeps_rule("a boot is an enrolled server's, and is numbered from 1", boots_have_places)
    proved require kept_places

    counts_stand = boots.all_changes(before.boots, (_, was, now) => {
      earlier = was else return true
      later = now else return false
      if earlier.ending == :open { return later.produced >= earlier.produced }
      later.ending != :open and later.produced == earlier.produced
    })

    kept_counts =
      tx.keeps_rule("a count never falls, and a closed boot stays as it closed", counts_stand)
    proved require kept_counts

    counts_by_server = boots.all_changes(before.boots, ((name, _), was, now) => {
      (earlier, later) = (was else Boot(), now else Boot())
      is_same = later.produced == earlier.produced
        and later.produced_earlier == earlier.produced_earlier
        and later.ending == earlier.ending
      is_same or before.servers.get(name)?.key_id == tx.user_id
    })

    kept_counts_by_server =
      tx.keeps_rule("only a server says what it has produced", counts_by_server)
    proved require kept_counts_by_server

    // These fields decide between pending and lost, and so whether a server can retire.
    holdings_by_server = boots.all_changes(before.boots, ((name, number), was, now) => {
      server = before.servers.get(name) else return false
      (earlier, later) = (was else Boot(), now else Boot())
      was_on_server = was?.is_on_server else (number > server.latest_boot)
      is_same = later.held == earlier.held
        and later.is_on_server == was_on_server
        and later.known_at_check_in == earlier.known_at_check_in
        and later.known_earlier == earlier.known_earlier
      is_same or (server.stage != :retired and server.key_id == tx.user_id)
    })

    kept_holdings = tx.keeps_rule("only a server says what it holds", holdings_by_server)
    proved require kept_holdings

    write_offs_by_administrator = servers.all_changes(before.servers, (_, was, now) => {
      later = now else return false
      earlier = was else return not later.is_written_off
      if later.is_written_off == earlier.is_written_off { return true }
      if later.is_written_off { return before.is_administrator_of(earlier, tx.user_id) }
      earlier.key_id == tx.user_id
    })

    kept_write_offs = tx.keeps_rule(
      "only its administrator writes a server off, and only the server undoes that",
      write_offs_by_administrator,
    )
    proved require kept_write_offs

    latest_by_server = servers.all_changes(before.servers, (_, was, now) => {
      (earlier, later) = (was?.latest_boot else 0, now?.latest_boot else 0)
      later == earlier or (later > earlier and was?.key_id == tx.user_id)
    })

    kept_latest_boot =
      tx.keeps_rule("only a server says which boot it has reached", latest_by_server)
    proved require kept_latest_boot

    receipts_by_archive = boots.all_changes(before.boots, (_, was, now) => {
      before.may_change_receipts(tx.user_id, was else Boot(), now else Boot())
    })

    kept_receipts = tx.keeps_rule(
      "only an archive adds to its receipts, and none is taken back",
      receipts_by_archive,
    )
    proved require kept_receipts

    retires_with_statement = servers.all_changes(before.servers, (name, was, now) => {
      was?.stage != :retired and (now?.stage != :retired or statements.has(name))
    })

    kept_retirement =
      tx.keeps_rule("a retired server has a statement, and never changes", retires_with_statement)
    proved require kept_retirement

    all_accounted_for = statements.all_changes(before.statements, (name, was, now) => {
      was is none and now is some(statement) and after.is_accounted_for(name, statement)
    })

    kept_accounted_for =
      tx.keeps_rule("a statement accounts for every record, and never changes", all_accounted_for)
    proved require kept_accounted_for

    // It's the report from just before, since retiring turns whatever is outstanding into gaps.
    statements_are_true = statements.all_changes(before.statements, (name, _, now) => {
      now?.report == before.report(name)
        and is_unchanged(boots, before.boots)
        and is_unchanged(archives, before.archives)
    })

    kept_true = tx.keeps_rule("a statement is true when it's issued", statements_are_true)
    proved require kept_true

    signed_is_fixed = explanations.all_changes(before.explanations, ((name, _), was, now) => {
      later = now else return false
      earlier = was
        else return later.decision is none
          and later.author.id == tx.user_id
          and before.servers.get(name)?.administrator == tx.user_id
      earlier.decision is none and later == Explanation { ..earlier, decision: later.decision }
    })

    kept_signed = tx.keeps_rule(
      "the administrator signs an explanation, and it's decided once",
      signed_is_fixed,
    )
    proved require kept_signed

    // An approved server is retired, so its approver can't become its administrator afterward.
    decided_by_outsider = explanations.all_changes(before.explanations, ((name, _), _, now) => {
      decision = now?.decision else return true
      server = servers.get(name) else return false
      decision.by.id == tx.user_id
        and before.is_outside_auditor_of(server, tx.user_id)
        and (server.stage == :retired or not decision.is_approved)
    })

    kept_outsider = tx.keeps_rule(
      "only an auditor who never ran a server decides on its gaps",
      decided_by_outsider,
    )
    proved require kept_outsider

    assigned_by_operator = servers.all_changes(before.servers, (_, was, now) => {
      later = now else return false
      is_same = was?.administrator == later.administrator
        and was?.former_administrators == later.former_administrators
      is_same or (is_operator and after.role_of(later.administrator) == :administrator)
    })

    kept_assignments = tx.keeps_rule(
      "only an operator assigns a server, and only to an administrator",
      assigned_by_operator,
    )
    proved require kept_assignments

    // Whoever has the key can say what the server produced.
    keys_by_administrator = servers.all_changes(before.servers, (_, was, now) => {
      later = now else return false
      if later.stage == :retired { return later.key_id is none }
      earlier = was else return later.key_id is none
      later.key_id == earlier.key_id
        or before.is_administrator_of(earlier, tx.user_id)
        or (later.key_id is none and not after.is_administrator_of(later, earlier.administrator))
    })

    kept_keys = tx.keeps_rule(
      "only its administrator gives a server a key, and retirement ends it",
      keys_by_administrator,
    )
    proved require kept_keys

    // By the rule above, a server's key was asked for by its administrator.
    server_keys_end = servers.all_changes(before.servers, (_, was, now) => {
      was?.administrator == now?.administrator or now?.key_id is none
    })
      and people.all_changes(before.people, (id, _, _) => {
        after.role_of(id) == :administrator or servers.count_by(it => it.keys, id) == 0
      })

    kept_server_keys_end =
      tx.keeps_rule("a server's key ends with its administrator's job", server_keys_end)
    proved require kept_server_keys_end

    stages_by_administrator = servers.all_changes(before.servers, (name, was, now) => {
      later = now else return false
      earlier = was else return later.stage == :in_service
      if later.stage == earlier.stage { return true }
      if later.stage == :retired and statements.get(name)?.explanation_number is not none {
        return earlier.stage == :retiring and before.role_of(tx.user_id) == :auditor
      }

      before.is_administrator_of(earlier, tx.user_id)
    })

    kept_stages = tx.keeps_rule(
      "its administrator decides to retire a server, and an auditor only completes that",
      stages_by_administrator,
    )
    proved require kept_stages

    // A check-in ends a write-off, so only the history remembers it.
    write_offs_on_record = servers.all_changes(before.servers, (name, was, now) => {
      is_new = now?.is_written_off == true and was?.is_written_off != true
      not is_new or history.count_by(it => it.write_offs, name) > 0
    })

    kept_on_record = tx.keeps_rule("a write-off is on record for good", write_offs_on_record)
    proved require kept_on_record

    retired_by_outsider = servers.all_changes(before.servers, (name, _, now) => {
      later = now else return false
      was_in_doubt = history.count_by(it => it.write_offs, name) > 0
        or explanations.count_under(name) > 0
        or incidents.count_under(name) > 0
      if later.stage != :retired or not was_in_doubt { return true }
      statements.get(name)?.explanation_number is not none
        and before.is_outside_auditor_of(later, tx.user_id)
    })

    kept_retired_by_outsider = tx.keeps_rule(
      "only an outside auditor retires a server with any write-off, explanation or incident",
      retired_by_outsider,
    )
    proved require kept_retired_by_outsider

    decides_latest = explanations.all_changes(before.explanations, ((name, number), was, _) => {
      count = before.explanations.count_under(name)
      number == if was is none { count + 1 } else { count }
    })

    kept_latest =
      tx.keeps_rule("explanations are numbered, and only the latest is decided", decides_latest)
    proved require kept_latest

    cancellations_are_noted = servers.all_changes(before.servers, (name, was, now) => {
      noted = now?.explanations_at_cancellation
      if was?.stage == :retiring and now?.stage == :in_service {
        return noted == explanations.count_under(name)
      }

      noted == (was?.explanations_at_cancellation else 0)
    })

    // Only an approval lets an explanation retire a server.
    canceled_stay_undecided = explanations.all_changes(
      before.explanations,
      ((name, number), _, now) => {
        server = servers.get(name) else return false
        now?.decision is none or number > server.explanations_at_cancellation
      },
    )

    kept_canceled = tx.keeps_rule(
      "an explanation that was signed before a cancellation is never decided",
      cancellations_are_noted and canceled_stay_undecided,
    )
    proved require kept_canceled

    incident_is_fixed = incidents.all_changes(before.incidents, ((name, _), was, now) => {
      later = now else return false
      earlier = was
        else return later.decision is none
          and before.servers.get(name) is some(server)
          and before.is_administrator_of(server, tx.user_id)
      earlier.decision is none and later == Incident { ..earlier, decision: later.decision }
    })

    kept_incident_fixed =
      tx.keeps_rule("the administrator signs an incident, and it's decided once", incident_is_fixed)
    proved require kept_incident_fixed

    incident_by_outsider = incidents.all_changes(before.incidents, ((name, _), _, now) => {
      if now?.decision is none { return true }
      server = servers.get(name) else return false
      before.is_outside_auditor_of(server, tx.user_id)
    })

    kept_incident_outsider = tx.keeps_rule(
      "only an auditor who has never run a server decides on its incidents",
      incident_by_outsider,
    )
    proved require kept_incident_outsider

    incidents_in_order = incidents.all_changes(before.incidents, ((name, number), was, _) => {
      count = before.incidents.count_under(name)
      number == if was is none { count + 1 } else { count }
    })

    kept_incident_order =
      tx.keeps_rule("incidents are numbered, and only the latest is decided", incidents_in_order)
    proved require kept_incident_order

    incidents_are_decided = servers.all_changes(before.servers, (name, _, now) => {
      now?.stage != :retired or not after.has_undecided_incident(name)
    })

    kept_decided = tx.keeps_rule(
      "a server isn't retired while its latest incident is undecided",
      incidents_are_decided,
    )
    proved require kept_decided

    // Counts, gaps and orders all come from these three tables.
    incidents_stand_apart = incidents.all_changes(before.incidents, ((name, _), _, _) => {
      servers.get(name)?.stage != :retired
        and is_unchanged(servers, before.servers)
        and is_unchanged(boots, before.boots)
        and is_unchanged(archives, before.archives)
    })

    kept_apart = tx.keeps_rule(
      "an incident comes before retirement, and changes no server, boot or archive",
      incidents_stand_apart,
    )
    proved require kept_apart

    snoozed_by_outsider = snoozes.all_changes(before.snoozes, (name, _, _) => {
      server = servers.get(name) else return false
      before.is_outside_auditor_of(server, tx.user_id)
    })

    kept_snooze_outsider = tx.keeps_rule(
      "only an auditor who has never run a server changes its snooze",
      snoozed_by_outsider,
    )
    proved require kept_snooze_outsider

    snoozes_run_out = snoozes.all_changes(before.snoozes, (_, _, now) => {
      until = now else return true
      until <= tx.now + 24h * 90
    })

    kept_run_out = tx.keeps_rule("a snooze runs out within 90 days", snoozes_run_out)
    proved require kept_run_out

    // Counts, gaps, orders, findings and statements all come from these tables.
    snoozes_stand_apart = snoozes.all_changes(before.snoozes, (_, _, _) => {
      is_unchanged(servers, before.servers)
        and is_unchanged(boots, before.boots)
        and is_unchanged(archives, before.archives)
        and is_unchanged(statements, before.statements)
        and is_unchanged(explanations, before.explanations)
        and is_unchanged(incidents, before.incidents)
    })

    kept_snoozes_apart = tx.keeps_rule("a snooze changes no evidence", snoozes_stand_apart)
    proved require kept_snoozes_apart

    stamps_are_true = history.all_changes(before.history, (_, _, now) => is_stamp_of(tx, now?.by))
      and statements.all_changes(before.statements, (_, _, now) => is_stamp_of(tx, now?.issued))
      and explanations.all_changes(before.explanations, (_, was, now) => {
        is_stamp_of(tx, if was is none { now?.author } else { now?.decision?.by })
      })
      and incidents.all_changes(before.incidents, (_, was, now) => {
        is_stamp_of(tx, if was is none { now?.author } else { now?.decision?.by })
      })

    kept_stamps = tx.keeps_rule("a stamp has its maker's id, and the time", stamps_are_true)
    proved require kept_stamps

    // Of the changes to these tables, the history leaves out only check-ins and receipts.
    is_by_machine = is_unchanged(people, before.people)
      and is_unchanged(archives, before.archives)
      and is_unchanged(explanations, before.explanations)
      and is_unchanged(incidents, before.incidents)
      and is_unchanged(snoozes, before.snoozes)
      and servers.all_changes(before.servers, (_, was, now) => {
        earlier = was else return false
        later = now else return false
        Server { last_check_in, latest_boot, is_written_off, .. } = later
        later == Server { ..earlier, last_check_in, latest_boot, is_written_off }
          and earlier.key_id == tx.user_id
      })

    is_recorded = is_by_machine or history.size() > before.history.size()
    kept_recorded = tx.keeps_rule("what a person changes is in the history", is_recorded)
    proved require kept_recorded
  }
}

fn State.is_upgrade_of(self, before: State) -> Bool {
  @people.all_changes(before.people, (_, was, now) => was is none and now?.role == :operator)
    and is_unchanged(@history, before.history)
    and @archives.all_changes(before.archives, (_, was, now) => {
      was is some(earlier) and now == Archive { ..earlier, key_issuer: now?.key_issuer }
    })
    and @servers.all_changes(before.servers, (_, was, now) => {
      was is some(earlier) and now == Server { ..earlier, key_id: none }
    })
    and is_unchanged(@boots, before.boots)
    and is_unchanged(@statements, before.statements)
    and is_unchanged(@explanations, before.explanations)
    and is_unchanged(@incidents, before.incidents)
    and is_unchanged(@snoozes, before.snoozes)
}

// A boot may leave its server only if that has counted none of its records, so no order changes.
fn State.is_recovery_of(self, before: State) -> Bool {
  @servers.all_changes(before.servers, (_, was, now) => {
    earlier = was else return false
    later = now else return false
    Server { latest_boot, is_written_off, explanations_at_cancellation, .. } = later
    later == Server { ..earlier, latest_boot, is_written_off, explanations_at_cancellation }
      and latest_boot >= earlier.latest_boot
      and (is_written_off or not earlier.is_written_off)
  })
    and @boots.all_changes(before.boots, (_, was, now) => {
      var gone = was else return false
      gone.leave_server()
      gone.produced == 0 and now == gone
    })
    and is_unchanged(@people, before.people)
    and is_unchanged(@history, before.history)
    and is_unchanged(@archives, before.archives)
    and is_unchanged(@statements, before.statements)
    and is_unchanged(@explanations, before.explanations)
    and is_unchanged(@incidents, before.incidents)
    and is_unchanged(@snoozes, before.snoozes)
}

fn is_stamp_of(tx: Tx, made: Stamp?) -> Bool { made?.id == tx.user_id and made?.at == tx.now }

fn State.is_administrator_of(self, server: Server, id: Str) -> Bool {
  server.administrator == id and @role_of(id) == :administrator
}

// An auditor who has never been responsible for the server.
fn State.is_outside_auditor_of(self, server: Server, id: Str) -> Bool {
  @role_of(id) == :auditor and not server.was_ever_run_by(id)
}

// No row was added, edited or removed.
inline fn is_unchanged<K: store.SavedKey, V: Equal + Copy + Owned, By: store.Indexes<K, V>>(
  after: store.Table<K, V, store.InMemory, By>,
  before: store.Table<K, V, store.InMemory, By>,
) -> Bool {
  after.all_changes(before, (_, _, _) => false)
}

fn State.is_accounted_for(self, name: Str, statement: Statement) -> Bool {
  if @servers.get(name)?.stage != :retired { return false }
  number = statement.explanation_number else return statement.report.is_complete()
  explanation = @explanations.get((name, number)) else return false
  explanation.decision?.is_approved == true
    and explanation.gaps == statement.report.gaps
    and statement.report.outstanding.is_empty()
}

fn State.may_change_receipts(self, caller_id: Str, was: Boot, now: Boot) -> Bool {
  if was.receipts == now.receipts { return true }
  (was.receipts.keys() + now.receipts.keys()).all(archive => {
    (earlier, later) = (was.received_by(archive), now.received_by(archive))
    earlier == later
      or (@archives.get(archive)?.key_id == caller_id and earlier.split(later).1.is_empty())
  })
}
