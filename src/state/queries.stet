// The lookups and small edits that the routes share.
part of state

// Returns none for someone who has left, and for a caller who isn't a Person.
pub fn State.role_of(self, id: Str) -> Role? {
  // The rules and the routes both call this, so only this claim would notice a mistake in it.
  claim every role: Role {
    (result == role) == (@people.row(id) is some(row) and row.role == role and not row.has_left)
  }

  person = try @people.get(id)
  if person.has_left { none } else { person.role }
}

pub fn State.record(edit self, edit tx: Tx, action: Action, subject: Str, detail: Text? = none) {
  @history.insert(tx.new_id(), Event { by: stamp(tx), action, subject, detail })
}

pub spec fn State.is_in_use(self, archive: Str) -> Bool {
  @archives.row(archive) is some(row) and not row.is_withdrawn
}

// Two different archives that are in use have confirmed this record of the boot.
pub spec fn State.is_safe(self, boot: Boot, record: Int) -> Bool {
  any one: Text {
    any other: Text {
      one != other
        and @is_in_use(one)
        and @is_in_use(other)
        and boot.is_confirmed_by(one, record)
        and boot.is_confirmed_by(other, record)
    }
  }
}

// The archives whose receipts count.
pub fn State.archives_in_use(self) -> Set<Text> {
  claim every name: Text { result.has(name) == @is_in_use(name) }

  Set.of(
    @archives.all()
      .to_list()
      .filter(((_, archive)) => not archive.is_withdrawn)
      .map(((name, _)) => name)
  )
}

// Only the latest counts, since an earlier one can't be decided any more.
fn is_latest_undecided<T: Signed>(rows: Numbered<T>, name: Str) -> Bool {
  rows.read((name, rows.count_under(name)), row => row.verdict() is none) == true
}

pub fn State.has_undecided_incident(self, name: Str) -> Bool {
  // The rules and the routes both call this, so only this claim would notice a mistake in it.
  claim result
    == (@incidents.row((name, @incidents.count_under(name))) is some(row) and row.decision is none)

  is_latest_undecided(@incidents, name)
}

pub fn State.has_undecided_explanation(self, name: Str, server: Server) -> Bool {
  is_latest_undecided(@explanations, name)
    and not @is_canceled_explanation(name, server, @explanations.count_under(name))
}

// Canceling a retirement ends the explanations that were undecided, for good.
pub fn State.is_canceled_explanation(self, name: Str, server: Server, number: Int) -> Bool {
  number <= server.explanations_at_cancellation
    and @explanations.read((name, number), row => row.decision is none) == true
}

pub spec fn State.is_approved(self, name: Str, number: Int) -> Bool {
  @incidents.row((name, number)) is some(incident) and incident.decision?.is_approved == true
}

// Their numbers, in ascending order.
pub fn State.approved_incidents(self, name: Str) -> List<Int> {
  claim every number: Int { result.has(number) == @is_approved(name, number) }

  numbers = @incidents.all().under(name).keys().map(key => key.1)
  numbers.filter(
    number => @incidents.read((name, number), row => row.decision?.is_approved == true) == true
  )
}

// Returns none if the server has no snooze, or it has run out.
pub fn State.snoozed_until(self, name: Str, now: Moment) -> Moment? {
  until = try @snoozes.get(name)
  if now < until { until } else { none }
}

// Notes that the server has nothing left of its boots, apart from those in `kept`.
pub fn State.leave_server(edit self, name: Str, kept: Set<Int>) {
  claim every key: (Text, Int) {
    if key.0 == name and not kept.has(key.1) and (old self).boots.row(key) is some(earlier) {
      @boots.row(key) is some(boot) and boot.is_off_server_copy_of(earlier)
    } else {
      identical(@boots.row(key), (old self).boots.row(key))
    }
  }

  keys = @boots.all_with_key(it => it.on_server, name).keys()
  for done, key in keys {
    invariant every other: (Text, Int) {
      if keys[..done].has(other) and not kept.has(other.1) {
        (old self).boots.row(other) is some(earlier)
          and @boots.row(other) is some(boot)
          and boot.is_off_server_copy_of(earlier)
      } else {
        identical(@boots.row(other), (old self).boots.row(other))
      }
    }

    if not kept.has(key.1) { _ = @boots.update(key, boot => boot.leave_server()) }
  }
}
