// Starts the server, which embeds the built page. Its settings are HOST, PORT, HOSTS, DATA and
// STET_BEHIND_PROXY.

import cores
import settings
import system
import server/backend
import server/built_page
import server/compression
import server/config
import server/earlier_pages
import server/http
import server/private_rows
import server/saved_state
import ./access
import ./games
import ./moves
import ./routes
import ./scores
import ./secrecy
import ./state { database }

// Only access.elephant can look at a saved elephant, and it claims whom it shows one to.
claim never uses private_rows.read_as except [access.elephant]

// secrecy.stet proves that these three keep the secret. To list another, prove it there too.
claim never uses access.elephant except [games.latest, games.show, scores.history]

// Every elephant comes from the draw in moves.start, which claims that it's fair.
claim never uses state.State.add_game except [moves.start]

// These answer from the State that they're given. A caller could pass a copy in which the guess has
// been made, or save what an insider is shown. An `add_routes` lets off every export in its file,
// so only src/secrecy.tests would catch a new one that did so there.
claim never uses games.latest except [games.add_routes]
claim never uses games.show except [games.add_routes]
claim never uses scores.history except [scores.board, moves.start]
claim never uses scores.board except [scores.add_routes]
claim never uses moves.start except [moves.add_routes]

// An insider's view has the latecomer's name beside the elephant, so its compressed size would tell
// an eavesdropper when the two match (stet doc server/compression).
claim never uses compression.gzip
claim never uses compression.compress_response

fn main() {
  system.private_file_modes()  // so that this machine's other users can't read what it saves
  host = settings.host("HOST") else "127.0.0.1"
  port = settings.port("PORT") else 8080
  routes.config().validate(host)  // so that a bad setting stops it before it upgrades the data
  var page = built_page.load()
  with saved_state.Store = database.open(state.store_options) {
    // After a deploy, a returning visitor then downloads only what has changed in the scripts.
    earlier_pages.remember(edit page, database.upload_folder().path)

    // Up to four cores serve requests. They share what's provided above, and each has its own
    // copy of anything that's created inside this call (stet doc SERVICE.cores).
    cores.each(config.core_count(port), _ => {
      http.serve(
        host,
        port,
        routes.config(),
        routes.identify,
        backend.error_response,
        store: database.upkeep(),
        router => {
          routes.add(edit router)

          router.public_page("GET /*", page)
          router.health("/healthz", () => true)
        },
      )
    })
  }
}
