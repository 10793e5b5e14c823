// The gaps that are trouble even while a server is running, and that nobody has yet answered for.
import ./reports { Gap }
import ./state { State }

// `gaps` are those of the server's report, which a caller may need for more than this.
pub fn open_findings(state: State, name: Str, gaps: [Gap]) -> List<Gap> {
  if state.servers.get(name)?.stage == :retired { return [] }
  highest_boot = state.highest_boot(name)
  gaps.filter(gap => not is_normal(gap, highest_boot))
}

// Any running machine has these two gaps.
fn is_normal(gap: Gap, highest_boot: Int) -> Bool {
  gap.kind == :no_sign_off or (gap.kind == :open_boot and gap.boot == highest_boot)
}
