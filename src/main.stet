// A broker of temporary administrator roles, on Postgres. Any number of copies can share the
// database. NOTES.md lists the rules that must always hold.

import cores
import keys
import settings
import system
import server/config
import server/db { Db }
import server/http
import ./access
import ./approvals
import ./audit
import ./callers { Account }
import ./clock
import ./database
import ./grants
import ./inputs
import ./losses
import ./people
import ./policies
import ./requests
import ./roles
import ./shifts

// Only approving takes the tables for issuing a grant and saving its approval.
claim never uses access.grants_to_issue except [approvals.give_approval]
claim never uses access.approvals except [approvals.give_approval]

// The rows for revoking could be added to as well, with no permit, so only revoking and shortening
// take those.
claim never uses access.grants_to_end_early except [grants.revoke_grant, grants.shorten_grant]
claim never uses access.lost_grants except [losses.revoke_grants]

// The people's rows for holding a token could be changed as well, so nothing else takes those.
claim never uses access.owner_to_hold except [callers.hold_token]
claim never uses access.givers_to_hold except [callers.hold_tokens_of_givers]

// The clock's rows need no caller, so only the clock takes them, to learn what has fallen due.
claim never uses access.grants_for_clock except [clock.saved]
claim never uses access.shifts_for_clock except [clock.saved]

fn add_routes(edit router: http.Router<Account>) {
  people.add_routes(edit router)
  roles.add_routes(edit router)
  policies.add_routes(edit router)
  shifts.add_routes(edit router)
  requests.add_routes(edit router)
  approvals.add_routes(edit router)
  audit.add_routes(edit router)
  grants.add_routes(edit router)
  router.health("/healthz", () => true)
}

// HOSTS lists the names that the server answers to, and DATABASE_URL names the database.
pub fn main() {
  system.private_file_modes()  // so that this machine's other users can't read what it saves
  host = settings.host("HOST") else "127.0.0.1"
  port = settings.port("PORT") else 8080
  operator_token =
    Keys.get("OPERATOR_TOKEN") else fail config.invalid("OPERATOR_TOKEN", "it isn't set")
  if not keys.has_min_size(operator_token, 16) {
    fail config.invalid("OPERATOR_TOKEN", "it's under 16 bytes, so it could be guessed")
  }

  http_config = http.Config { max_body: inputs.max_body }

  // Check the settings first, since a migration can't be undone.
  http_config.validate(host)

  // Changes are kept apart by a lock, which needs this level (see clock.stet).
  var opened = db.open_from_settings(db.all_read_committed())
  opened.migrate<database.Migrations>()

  cores.each(config.core_count(port), _ => {
    with Db = opened {
      http.serve(
        host,
        port,
        http_config,
        request => callers.sign_in(request, operator_token),
        http.json_errors,
        add_routes,
        order: inputs.NothingIgnored {},
      )
    }
  })
}
