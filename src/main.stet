// Quotes surrender charges on deferred annuities. Any number of copies can share the database.
// NOTES.md lists the rules that must always hold, and README.md says what checks each of them.

import cores
import settings
import system
import server/account
import server/config
import server/db { Db, Tx }
import server/http
import server/members
import server/session
import server/session_sql
import ./access
import ./calendar
import ./clients
import ./contracts
import ./database
import ./deposits
import ./history
import ./quotes
import ./staff
import ./valuations
import ./withdrawals

// No other route works out a quote, so none can send one without checking its contract again.
claim never uses history.History.quote except [
  quotes.show_quote,
  quotes.show_surrender_quote,
  history.History.withdraw,
]

fn add_routes(edit router: http.Router<Text>) {
  staff.add_routes(edit router)
  clients.add_routes(edit router)
  contracts.add_creating_route(edit router)

  // These work through a whole history, and the longest needs more than the usual 250 ms.
  router.with(http.Options { cpu: 5s }, group => {
    contracts.add_showing_route(edit group)
    deposits.add_routes(edit group)
    withdrawals.add_routes(edit group)
    valuations.add_routes(edit group)
    quotes.add_routes(edit group)
  })

  router.health("/healthz", () => true)
}

// HOSTS lists the names that the server answers to, and DATABASE_URL names the database.
fn main() {
  system.private_file_modes()  // so that this machine's other users can't read what it saves
  host = settings.host("HOST") else "127.0.0.1"
  port = settings.port("PORT") else 8080
  http_config = http.Config { max_body: 65_536, staff_role: access.staff_role }

  // Check the settings first, since a migration can't be undone.
  http_config.validate(host)
  time_zone = calendar.zone_from_settings()
  session.bearer_only()
  account.reserve_hash_memory()

  // Every change to a history holds its contract's lock, so a burst of them takes turns. If they
  // were serializable, they would conflict and be run again.
  var opened = db.open_from_settings(db.all_read_committed())
  opened.track_changes()  // This is what drops a contract's quotes when it changes.
  opened.migrate<database.Migrations>()

  with Db = opened {
    members.add_admin_from_env("ADMIN_NAME", "ADMIN_PASSWORD", access.accounts, access.admin_role)
  }

  // Up to four cores serve requests. They share what's created above, and the database's
  // connections.
  cores.each(config.core_count(port), _ => {
    with Db = opened,
        session.Sessions = session_sql.in_db(),
        settings.Given = settings.give(time_zone) {
      http.serve(host, port, http_config, access.sign_in, http.json_errors, add_routes)
    }
  })
}
