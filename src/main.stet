// Songs Before the News finds a few songs that fill the gap before a bulletin. Any number of copies
// can share the database. NOTES.md lists what must always hold.
//
// - database.stet has the tables, and access.stet says who may do what.
// - The modules in `add_routes` have the routes. names.stet and song_keys.stet say when two names
//   or two songs are the same.
// - fills.stet answers the producer, with what search.stet proposes and rules.stet approves.
//   search.stet begins by saying how its parts fit together.
// - bookings.stet logs the producer's choice, if sequences.stet finds no problem with it.
// - Both read their rows through station.stet, and are proved to keep the rules in on_air.stet.

import cores
import keys
import settings
import system
import server/config
import server/db { Db, Tx }
import server/http
import ./access { Role }
import ./accounts
import ./bookings
import ./database
import ./edits
import ./fills
import ./merges
import ./plays
import ./policy
import ./song_keys
import ./songs

fn add_routes(edit router: http.Router<Text>) {
  claim never uses access.songs_at_startup

  accounts.add_routes(edit router)
  songs.add_routes(edit router)
  edits.add_routes(edit router)
  merges.add_routes(edit router)
  plays.add_routes(edit router)
  policy.add_routes(edit router)
  fills.add_routes(edit router)
  bookings.add_routes(edit router)
  router.health("/healthz", () => true)
}

// HOSTS lists the names that the server answers to, and DATABASE_URL names the database.
fn main() {
  system.private_file_modes()  // so that this machine's other users can't read what it saves
  host = settings.host("HOST") else "127.0.0.1"
  port = settings.port("PORT") else 8080
  admin_token = Keys.get("ADMIN_TOKEN") else fail config.invalid("ADMIN_TOKEN", "it isn't set")
  if not keys.has_min_size(admin_token, 16) {
    fail config.invalid("ADMIN_TOKEN", "it's under 16 bytes, so it could be guessed")
  }

  http_config = http.Config { max_body: 65_536, staff_role: Int(Role.admin) }

  // Check the settings first, since a migration can't be undone.
  http_config.validate(host)

  // Transactions behave as if they ran one at a time, across all copies of the server. So what a
  // handler has checked is still true when it commits.
  var opened = db.open_from_settings(db.all_serializable())
  opened.migrate<database.Migrations>()
  with Db = opened { song_keys.refresh() }

  // Up to four cores serve requests. They share what's created above, and the database's
  // connections. Each has its own copy of anything that's created inside this call
  // (`stet doc SERVICE.cores`).
  cores.each(config.core_count(port), _ => {
    with Db = opened {
      http.serve(
        host,
        port,
        http_config,
        request => access.sign_in(request, admin_token),
        http.json_errors,
        add_routes,
      )
    }
  })
}
