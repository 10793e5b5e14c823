// The gaps that are trouble even while a server is running, and that nobody has yet answered for.
import ./ranges { Range, Ranges }
import ./reports { Gap, GapKind }
import ./state { State }

// `gaps` are those of the server's report, which a caller may need for more than this.
pub fn open_findings(state: State, name: Str, gaps: [Gap]) -> List<Gap> {
  if state.servers.get(name)?.stage == :retired { return [] }
  (highest_boot, closed) = (state.highest_boot(name), closed_for(state, name))
  gaps.filter_map(gap => if is_normal(gap, highest_boot) { none } else { open_part(gap, closed) })
}

// Any running machine has these two gaps.
fn is_normal(gap: Gap, highest_boot: Int) -> Bool {
  gap.kind == :no_sign_off or (gap.kind == :open_boot and gap.boot == highest_boot)
}

// The records that approved incidents name, by boot and kind. Some kinds have none.
type Closed = Map<(Int, GapKind), List<Range>>

fn closed_for(state: State, name: Str) -> Closed {
  var closed: Closed = Map()
  for number in state.approved_incidents(name) {
    incident = state.incidents.get((name, number)) else panic("an approved incident is stored")
    for finding in incident.findings {
      closed.get_or_insert((finding.boot, finding.kind), []).extend(finding.records)
    }
  }

  closed
}

fn open_part(finding: Gap, closed: Closed) -> Gap? {
  signed = closed.get((finding.boot, finding.kind)) else return finding
  (_, open) = Ranges.of(finding.records).split(Ranges.of(signed))
  if open.is_empty() { none } else { Gap { ..finding, records: open.list } }
}
