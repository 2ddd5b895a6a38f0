// A softball league's service, which seeds its playoffs by chains of victories. Any number of
// copies can share the database. NOTES.md lists the rules that must always hold.

import cores
import keys
import settings
import system
import server/config
import server/db { Db }
import server/http
import ./access { Role }
import ./database
import ./games
import ./league
import ./playoffs
import ./refusals
import ./seeds
import ./teams

fn add_routes(edit router: http.Router<access.Login>) {
  teams.add_routes(edit router)
  games.add_routes(edit router)
  league.add_routes(edit router)
  seeds.add_routes(edit router)
  playoffs.add_routes(edit router)
  router.health("/healthz", () => true)
}

// HOSTS lists the names that the server answers to, and DATABASE_URL names the database.
fn main() {
  system.private_file_modes()
  host = settings.host("HOST") else "127.0.0.1"
  port = settings.port("PORT") else 8080
  commissioner_token =
    Keys.get("COMMISSIONER_TOKEN") else fail config.invalid("COMMISSIONER_TOKEN", "it isn't set")
  if not keys.has_min_size(commissioner_token, 16) {
    fail config.invalid("COMMISSIONER_TOKEN", "it's under 16 bytes, so it could be guessed")
  }

  http_config = http.Config { max_body: 4096, staff_role: Int(Role.commissioner) }

  // Check the settings first, since a migration can't be undone.
  http_config.validate(host)

  // Transactions behave as if they ran one at a time, across all copies of the server. So what a
  // handler has checked is still true when it commits.
  var opened = db.open_from_settings(db.all_serializable())
  opened.migrate<database.Migrations>()

  cores.each(config.core_count(port), _ => {
    with Db = opened {
      http.serve(
        host,
        port,
        http_config,
        request => access.sign_in(request, commissioner_token),
        refusals.respond,
        add_routes,
        order: access.CaptainsBodyFirst { max_body: http_config.max_body },
      )
    }
  })
}
