// The Audit Log Custody Tracker, which reconciles what servers say they logged with what archives
// received. NOTES.md lists the rules that must always hold, and README.md says what checks each.

import cores
import settings
import system
import server/auth
import server/config
import server/http
import server/members
import server/saved_state
import ./accounts
import ./archives
import ./attention
import ./check_ins
import ./explanations
import ./history
import ./incidents
import ./people
import ./privacy
import ./receipts
import ./retirement
import ./servers
import ./snoozes
import ./state { database, operator_level }
import ./upgrade

fn add_routes(edit router: http.Router<Text>) {
  accounts.add_routes(edit router)
  people.add_routes(edit router)
  history.add_routes(edit router)
  archives.add_routes(edit router)
  snoozes.add_routes(edit router)

  // These reconcile a server's whole log. The limits leave room for slow/fullest.py.
  router.with(http.Options { cpu: 5s, memory: 1 << 30 }, group => {
    servers.add_routes(edit group)
    check_ins.add_routes(edit group)
    receipts.add_routes(edit group)
    retirement.add_routes(edit group)
    explanations.add_routes(edit group)
    incidents.add_routes(edit group)
    attention.add_routes(edit group)
  })

  router.health("/healthz", () => true)
}

fn sign_in(request: http.SignInRequest) -> auth.SignIn<Text> {
  members.identify_caller(request, database.members())
}

fn main() {
  system.private_file_modes()  // so that this machine's other users can't read what it saves
  host = settings.host("HOST") else "127.0.0.1"
  port = settings.port("PORT") else 8080

  http_config = http.Config {
    max_body: 65_536,
    staff_role: operator_level,
    logged_params: ["id", "name"],
  }

  // Check the settings first, since opening the data may upgrade it, and that can't be undone.
  http_config.validate(host)
  store_options = saved_state.Options {
    members: members.Options { lifetime: 12h },
    max_change_bytes: 256 << 20,  // An approval saves the explanation and the whole statement.
  }

  with saved_state.Store = database.open(store_options) {
    upgrade.run_all()
    people.add_operator_from_settings()
    cores.each(config.core_count(port), _ => {
      http.serve(
        host,
        port,
        http_config,
        sign_in,
        http.coded_errors,
        add_routes,
        store: database.upkeep(),
      )
    })
  }
}
