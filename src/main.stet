// An HTTP service for contests in which searchers look for publications that predate a patent
// claim. NOTES.md lists the rules that must always hold, and README.md says what checks each one.

import cores
import settings
import system
import server/auth
import server/config
import server/http
import server/members
import server/private_rows
import server/saved_state
import ./access
import ./accounts
import ./charts
import ./contests
import ./evidence
import ./finds
import ./rulings
import ./secrecy
import ./settlement
import ./state { database }

// A contest's private rows can only be read through src/access.stet, whose claims say for whom.
claim never uses private_rows.read_as except [access.viewer_for, access.read_find]

// So every ruling is made where the claims say what it has to hold.
claim never uses evidence.rule_on except [rulings.save_ruling]

// Every account is made where the join code is checked.
claim never uses members.sign_up_by_name except [accounts.join]

fn add_routes(edit router: http.Router<Text>) {
  accounts.add_routes(edit router)
  contests.add_routes(edit router)
  finds.add_routes(edit router)
  rulings.add_routes(edit router)
  settlement.add_routes(edit router)
  charts.add_routes(edit router)
  router.health("/healthz", () => true)
}

fn sign_in(request: http.SignInRequest) -> auth.SignIn<Text> {
  members.identify_caller(request, database.members())
}

// HOSTS lists the names that the server answers to, DATA is the folder for its data, and JOIN_CODE
// is what a new member has to send, if it's set.
fn main() {
  system.private_file_modes()  // so that this machine's other users can't read what it saves
  host = settings.host("HOST") else "127.0.0.1"
  port = settings.port("PORT") else 8080
  admission = accounts.admission_from_settings()

  http_config = http.Config { max_body: 65_536, logged_params: ["contest"] }

  // Check the settings first, since opening the data may upgrade it, and that can't be undone.
  http_config.validate(host)
  with saved_state.Store = database.open(), settings.Given = settings.give(admission) {
    // Up to four cores serve requests. They share what's provided above, and each has its own
    // copy of anything that's created inside this call.
    cores.each(config.core_count(port), _ => {
      http.serve(
        host,
        port,
        http_config,
        sign_in,
        http.coded_errors,
        add_routes,
        store: database.upkeep(),
      )
    })
  }
}
