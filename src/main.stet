// A service where listeners define podcast playlists that fill themselves. README.md describes the
// API, and NOTES.md lists the rules that must always hold.

import cores
import settings
import system
import server/auth
import server/config
import server/http
import server/members
import server/private_rows
import server/saved_state
import ./access
import ./accounts
import ./annotations
import ./episodes
import ./explaining
import ./playback
import ./playlists
import ./preferences
import ./privacy
import ./progress
import ./shows
import ./state { database }

// A private row, such as a listener's progress, can only be read for its owner, unless it's a
// playlist that they've shared. That takes this claim and those in src/access.stet. It trusts
// sign-in, and doesn't hide keys or counts.
claim never uses private_rows.read_as except [
  access.viewer_for,
  access.writer_for,
  access.read_if_shared,
]

// Any route can search an index, so none may hold what's inside a private row.
claim never uses private_rows.Private.read_for_index

fn add_routes(edit router: http.Router<Text>) {
  accounts.add_routes(edit router)
  shows.add_routes(edit router)
  episodes.add_routes(edit router)
  progress.add_routes(edit router)
  preferences.add_routes(edit router)
  annotations.add_routes(edit router)
  playlists.add_routes(edit router)

  // The default isn't enough for a listener who is at every quota, with the longest texts.
  router.with(http.Options { memory: 1 << 30 }, group => {
    playback.add_routes(edit group)
    explaining.add_routes(edit group)
  })

  router.health("/healthz", () => true)
}

fn sign_in(request: http.SignInRequest) -> auth.SignIn<Text> {
  members.identify_caller(request, database.members())
}

// HOSTS lists the names that the server answers to, and DATA is the folder for its data.
fn main() {
  system.private_file_modes()  // so that this machine's other users can't read what it saves
  host = settings.host("HOST") else "127.0.0.1"
  port = settings.port("PORT") else 8080

  http_config = http.Config {
    max_body: 65_536,
    calls_per_tenant: 16,  // A large queue is costly, so one member can't ask for many at once.
    // The log shows each write's :id, so what's been heard uses another name.
    logged_params: ["id"],
  }

  // Check the settings first, since opening the data may upgrade it, and that can't be undone.
  http_config.validate(host)
  with saved_state.Store = database.open() {
    // Up to four cores serve requests. They share what's provided above, and each has its own
    // copy of anything that's created inside this call.
    cores.each(config.core_count(port), _ => {
      http.serve(
        host,
        port,
        http_config,
        sign_in,
        http.coded_errors,
        add_routes,
        store: database.upkeep(),
      )
    })
  }
}
