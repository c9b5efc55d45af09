// Follows a ship's chain of charters, to find the last safe day to file a claim and who is left
// holding its cost. NOTES.md lists the rules that must always hold.

import cores
import keys
import settings
import system
import server/config
import server/db { Db, Tx }
import server/http
import ./access { Role }
import ./accounts
import ./chains
import ./claims
import ./corrections
import ./database
import ./deliveries
import ./due
import ./gap_report
import ./holidays
import ./parties

fn add_routes(edit router: http.Router<access.Bearer>) {
  // A stranger can only ask whether the server is up, whatever routes are added later.
  claim before http.Router.adds(_, route, _) {
    route.entry is :credential | :staff or (route.text == "GET /healthz" and not route.writes)
  }

  accounts.add_routes(edit router)
  parties.add_routes(edit router)
  holidays.add_routes(edit router)
  chains.add_routes(edit router)
  claims.add_routes(edit router)
  deliveries.add_routes(edit router)
  corrections.add_routes(edit router)
  due.add_routes(edit router)
  gap_report.add_routes(edit router)
  router.health("/healthz", () => true)
}

// HOSTS lists the names that the server answers to, and DATABASE_URL names the database.
fn main() {
  system.private_file_modes()  // so that this machine's other users can't read what it saves
  host = settings.host("HOST") else "127.0.0.1"
  port = settings.port("PORT") else 8080
  admin_token = Keys.get("ADMIN_TOKEN") else fail config.invalid("ADMIN_TOKEN", "it isn't set")
  if not keys.has_min_size(admin_token, 16) {
    fail config.invalid("ADMIN_TOKEN", "it's under 16 bytes, so it could be guessed")
  }

  // The largest chain takes about 200 KB.
  http_config = http.Config { max_body: 512 << 10, staff_role: Int(Role.staff) }

  // Check the settings first, since a migration can't be undone.
  http_config.validate(host)

  // Transactions behave as if they ran one at a time, across all copies of the server. So what a
  // handler has checked is still true when it commits.
  var opened = db.open_from_settings(db.all_serializable())
  opened.migrate<database.Migrations>()

  // Up to four cores serve requests. They share what's created above, and the database's
  // connections.
  cores.each(config.core_count(port), _ => {
    with Db = opened {
      http.serve(
        host,
        port,
        http_config,
        request => access.sign_in(request, admin_token),
        http.json_errors,
        add_routes,
      )
    }
  })
}
