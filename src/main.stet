// A service that estimates how long sound lingers in a prayer hall, and proposes panels for it.
// NOTES.md lists the rules that must always hold, and README.md says what checks each of them.

import cores
import settings
import system
import server/account
import server/auth
import server/config
import server/http
import server/members
import server/private_rows
import server/saved_state
import ./accounts
import ./catalog_routes
import ./access
import ./design_routes
import ./estimate_routes
import ./hall_routes
import ./privacy
import ./promises
import ./proposal_routes
import ./roles
import ./state { database }

// A saved hall or design can only be read for its architect. That takes this claim and those in
// access.stet.
claim never uses private_rows.read_as except [access.viewer_for, access.writer_for]

// Whoever signs up does so by `join`, which has them wait to be admitted.
claim never uses account.sign_up_with_rules except [accounts.join]

// Only an admin removes someone else. That takes this claim and those in accounts.stet.
claim never uses members.remove_account except [accounts.remove, accounts.leave]

fn add_routes(edit router: http.Router<Text>) {
  accounts.add_routes(edit router)
  catalog_routes.add_routes(edit router)
  hall_routes.add_routes(edit router)
  estimate_routes.add_routes(edit router)
  proposal_routes.add_routes(edit router)
  design_routes.add_routes(edit router)
  router.health("/healthz", () => true)
}

fn sign_in(request: http.SignInRequest) -> auth.SignIn<Text> {
  members.identify_caller(request, database.members())
}

// HOSTS lists the names that the server answers to, and DATA is the folder for its data.
fn main() {
  system.private_file_modes()  // so that this machine's other users can't read what it saves
  host = settings.host("HOST") else "127.0.0.1"
  port = settings.port("PORT") else 8080

  http_config = http.Config {
    max_body: 65_536,
    calls_per_tenant: 8,  // so that one member's searches can't fill the server
    staff_role: roles.acoustician,
    logged_params: ["id", "name"],
  }

  // Check the settings first, since opening the data may upgrade it, and that can't be undone.
  http_config.validate(host)
  with saved_state.Store = database.open() {
    members.add_admin_from_env("ADMIN_NAME", "ADMIN_PASSWORD", database, role: roles.admin)

    // Up to four cores serve requests. They share what's provided above, and each has its own
    // copy of anything that's created inside this call.
    cores.each(config.core_count(port), _ => {
      http.serve(
        host,
        port,
        http_config,
        sign_in,
        http.coded_errors,
        add_routes,
        store: database.upkeep(),
      )
    })
  }
}
