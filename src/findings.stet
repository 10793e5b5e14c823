// The gaps that are trouble even while a server is running, and that nobody has yet answered for.
import ./ranges { Range, Ranges, covers }
import ./reports { Gap, GapKind, has_gap, names }
import ./state { State }

// `gaps` are those of the server's report, which a caller may need for more than this.
pub fn open_findings(state: State, name: Str, gaps: [Gap]) -> List<Gap> {
  // A record of a finding is open unless an approved incident names it, under that boot and kind.
  claim every gap in gaps {
    every record: Int {
      if is_finding(state, name, gap) and covers(gap.records, record) {
        names(result, gap.boot, gap.kind, record)
          or is_record_closed(state, name, gap.boot, gap.kind, record)
      }
    }
  }

  // The same goes for a finding that has no records.
  claim every gap in gaps {
    if is_finding(state, name, gap) {
      has_gap(result, gap.boot, gap.kind) or is_closed(state, name, gap.boot, gap.kind)
    }
  }

  // Nothing else is open.
  claim every open in result {
    any gap in gaps {
      is_finding(state, name, gap) and is_open_part_of(state, name, open, gap)
    }
  }

  if state.servers.get(name)?.stage == :retired { return [] }
  (highest_known_boot, closed) = (state.highest_known_boot(name), closed_for(state, name))
  gaps.filter_map(gap => if is_normal(gap, highest_known_boot) {
    none
  } else {
    open_part(gap, closed)
  })
}

// Any running machine has these two gaps.
fn is_normal(gap: Gap, highest_known_boot: Int) -> Bool {
  gap.kind == :no_sign_off or (gap.kind == :open_boot and gap.boot == highest_known_boot)
}

// The records that approved incidents name, by boot and kind. Some kinds have none.
type Closed = Map<(Int, GapKind), List<Range>>

fn closed_for(state: State, name: Str) -> Closed {
  claim every boot: Int {
    every kind: GapKind {
      result.has((boot, kind)) == is_closed(state, name, boot, kind) and every record: Int {
        has_record(result, boot, kind, record) == is_record_closed(state, name, boot, kind, record)
      }
    }
  }

  numbers = state.approved_incidents(name)
  var closed: Closed = Map()
  for done, number in numbers {
    invariant every boot: Int {
      every kind: GapKind {
        closed.has((boot, kind))
          == any earlier in numbers[..done] { has_gap(signed_in(state, name, earlier), boot, kind) }
      }
    }

    invariant every boot: Int {
      every kind: GapKind {
        every record: Int {
          has_record(closed, boot, kind, record) == any earlier in numbers[..done] {
            names(signed_in(state, name, earlier), boot, kind, record)
          }
        }
      }
    }

    incident = state.incidents.get((name, number)) else panic("an approved incident is stored")
    close(edit closed, incident.findings)
  }

  closed
}

fn close(edit closed: Closed, findings: [Gap]) {
  claim every boot: Int {
    every kind: GapKind {
      closed.has((boot, kind)) == ((old closed).has((boot, kind)) or has_gap(findings, boot, kind))
    }
  }

  claim every boot: Int {
    every kind: GapKind {
      every record: Int {
        has_record(closed, boot, kind, record)
          == (has_record(old closed, boot, kind, record) or names(findings, boot, kind, record))
      }
    }
  }

  for finding in findings {
    closed.get_or_insert((finding.boot, finding.kind), []).extend(finding.records)
  }
}

fn open_part(finding: Gap, closed: Closed) -> Gap? {
  signed = closed.get((finding.boot, finding.kind)) else return finding
  (_, open) = Ranges.of(finding.records).split(Ranges.of(signed))
  if open.is_empty() { none } else { Gap { ..finding, records: open.list } }
}

spec fn is_finding(state: State, name: Str, gap: Gap) -> Bool {
  state.servers.row(name)?.stage != :retired and match gap.kind {
    :no_sign_off => false
    :open_boot => gap.boot != state.highest_known_boot(name)
    :lost | :single_copy | :undeclared | :missing_boot => true
  }
}

spec fn signed_in(state: State, name: Str, number: Int) -> [Gap] {
  incident = state.incidents.row((name, number)) else return []
  incident.findings
}

spec fn is_closed(state: State, name: Str, boot: Int, kind: GapKind) -> Bool {
  any number: Int {
    state.is_approved(name, number) and has_gap(signed_in(state, name, number), boot, kind)
  }
}

pub spec fn is_record_closed(
  state: State,
  name: Str,
  boot: Int,
  kind: GapKind,
  record: Int,
) -> Bool {
  any number: Int {
    state.is_approved(name, number) and names(signed_in(state, name, number), boot, kind, record)
  }
}

spec fn is_open_part_of(state: State, name: Str, open: Gap, gap: Gap) -> Bool {
  open.boot == gap.boot
    and open.kind == gap.kind
    and (not open.records.is_empty()
      or (gap.records.is_empty() and not is_closed(state, name, gap.boot, gap.kind)))
    and every record: Int {
      covers(open.records, record)
        == (covers(gap.records, record)
          and not is_record_closed(state, name, gap.boot, gap.kind, record))
    }
}

spec fn has_record(closed: Closed, boot: Int, kind: GapKind, record: Int) -> Bool {
  closed.get((boot, kind)) is some(records) and covers(records, record)
}
