// A captioning service that merges and splits speakers across a series, and repairs their colors.
// Any number of copies can share the database. NOTES.md lists the rules that must always hold.

import cores
import keys
import settings
import system
import server/config
import server/db { Db, Tx }
import server/http
import ./access { Role }
import ./routes/accounts
import ./database
import ./overdue
import ./routes/episode_routes
import ./routes/proposal_routes
import ./routes/series_routes
import ./routes/speaker_routes
import ./store

// Speakers and captions are only written by the functions that make their callers prove the rules.
claim never uses store.write except [
  store.save,
  store.save_edit,
  store.save_episode,
  store.save_palette,
]

// No route replaces an episode without the guard against a stale copy.
claim never uses store.save_episode except [episode_routes.replace_episode]

claim never uses access.speakers_of except [store.write, store.load_cast]
claim never uses store.replace_captions except [store.save_episode]
claim never uses access.episodes_of except [store.write, store.replace_captions, store.last_change]

claim never uses access.captions_of except [
  store.write,
  store.replace_captions,
  store.load,
  store.load_episode,
  store.load_captions,
  store.episode_sizes,
]

fn add_routes(edit router: http.Router<Text>) {
  accounts.add_routes(edit router)
  series_routes.add_routes(edit router)
  speaker_routes.add_routes(edit router)
  episode_routes.add_routes(edit router)
  proposal_routes.add_routes(edit router)

  router.health("/healthz", () => true)
  router.background(overdue.keep_ending)
}

// HOSTS lists the names that the server answers to, and DATABASE_URL names the database.
fn main() {
  system.private_file_modes()  // so that this machine's other users can't read what it saves
  host = settings.host("HOST") else "127.0.0.1"
  port = settings.port("PORT") else 8080
  admin_token = Keys.get("ADMIN_TOKEN") else fail config.invalid("ADMIN_TOKEN", "it isn't set")
  if not keys.has_min_size(admin_token, 16) {
    fail config.invalid("ADMIN_TOKEN", "it's under 16 bytes, so it could be guessed")
  }

  http_config = http.Config {
    max_body: 65_536,
    time_limit: overdue.time_limit,
    staff_role: Int(Role.staff),
  }

  // Check the settings first, since a migration can't be undone.
  http_config.validate(host)

  access.allow_system_names()

  // Every change to a series begins by locking its row, so they take turns, across all copies of
  // the server.
  var opened =
    db.open_from_settings(db.all_read_committed(), plain: db.plain_of<database.Migrations>)
  opened.migrate<database.Migrations>()

  // A transaction is idle while its change is worked out, and while others have its core.
  opened.idle_transaction_timeout = store.series_cpu * 3

  // Up to four cores serve requests. They share what's created above, and the database's
  // connections. Each has its own copy of anything that's created inside this call.
  cores.each(config.core_count(port), _ => {
    with Db = opened {
      http.serve(
        host,
        port,
        http_config,
        request => access.sign_in(request, admin_token),
        http.json_errors,
        add_routes,
      )
    }
  })
}
