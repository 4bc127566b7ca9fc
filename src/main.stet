// The drive tuning registry: engineers publish gain sets for each drive model, and each drive
// fetches the one that it's due with its own key. Any number of copies can share the database.

import cores
import settings
import system
import server/config
import server/db { Db }
import server/http
import server/session
import server/session_sql
import ./access
import ./bench_and_holds
import ./database
import ./drive_keys
import ./drives
import ./engineers
import ./fetching
import ./gain_sets
import ./models
import ./publishing
import ./releases

fn add_routes(edit router: http.Router<Text>) {
  // Every other route needs a session or a key.
  claim before http.Router.adds(_, route, _) {
    route.entry is :credential | :staff
      or route.text == "POST /login"
      or route.text == "GET /healthz"
  }

  engineers.add_routes(edit router)
  models.add_routes(edit router)
  publishing.add_routes(edit router)
  releases.add_routes(edit router)
  gain_sets.add_routes(edit router)
  fetching.add_routes(edit router)
  bench_and_holds.add_routes(edit router)  // The access test has to reach these before revoking.
  drives.add_routes(edit router)
  drive_keys.add_routes(edit router)
  router.health("/healthz", () => true)
}

// HOSTS lists the names that the server answers to, and DATABASE_URL names the database.
fn main() {
  system.private_file_modes()  // so that this machine's other users can't read what it saves
  host = settings.host("HOST") else "127.0.0.1"
  port = settings.port("PORT") else 8080
  http_config = http.Config { max_body: 65_536, staff_role: access.admin_role }

  // Check these first, since a migration can't be undone. That a real name in HOSTS needs
  // STET_BEHIND_PROXY is only found later, by `serve`.
  http_config.validate(host)

  // Each statement sees all that was committed before it. So a handler first locks the model, unit
  // or drive that it changes, and what it then reads is up to date, and still true when it commits.
  // A serializable transaction wouldn't see a fetch that it had waited for.
  var opened = db.open_from_settings(db.all_read_committed())
  opened.migrate<database.Migrations>()
  with Db = opened { engineers.add_admin_from_settings() }

  cores.each(config.core_count(port), _ => {
    with Db = opened, session.Sessions = session_sql.in_db() {
      http.serve(host, port, http_config, access.sign_in, http.json_errors, add_routes)
    }
  })
}
