// Starts the server, which embeds the built page. Its settings are HOST, PORT, HOSTS, DATA,
// STET_BEHIND_PROXY, ADMIN_NAME, ADMIN_EMAIL, ADMIN_PASSWORD and those in mail_settings.stet.

import cores
import settings
import system
import server/backend
import server/built_page
import server/compression
import server/config
import server/earlier_pages
import server/http
import server/private_rows
import server/saved_state
import ./book_proofs  // so that `stet prove` covers it
import ./books
import ./covers
import ./levels
import ./loops
import ./people
import ./report
import ./routes
import ./state { database }

// Nothing else can look inside the saved reference heights.
claim never uses private_rows.read_as except [
  state.State.own_plan,
  state.State.report,
  state.State.levels,
]

// Nothing else can have a closing error worked out, or the rises and heights that give it away.
claim never uses report.closing_error except [state.State.report]

claim never uses levels.Levels.new except [state.State.levels]

// These take their caller's word for who is asking, so a new caller has to be listed here.
claim never uses state.State.report except [books.one, covers.cover]

claim never uses state.State.levels except [books.one]

claim never uses state.State.own_plan except [
  loops.one,
  loops.update,
  loops.delete,
  state.State.are_related,
]

claim never uses state.State.are_related except [
  state.State.related_to_book,
  state.State.related_to_loop,
]

claim never uses state.State.related_to_book except [books.one]

// Other modules get a book's readings through this, and so could add them up. secrecy.stet covers
// the first two of these, and the others return nothing. A new call that goes another way has to be
// listed in access.tests before a trainee can use it.
claim never uses state.State.open_book except [
  books.one,
  covers.cover,
  state.State.write,
  state.State.remove_blank_book,
]

fn main() {
  system.private_file_modes()  // so that this machine's other users can't read what it saves
  host = settings.host("HOST") else "127.0.0.1"
  port = settings.port("PORT") else 8080
  routes.config().validate(host)  // so that a bad setting stops it before it upgrades the data
  var page = built_page.load()
  with saved_state.Store = database.open(state.store_options) {
    // After a deploy, a returning visitor then downloads only what has changed in the scripts.
    earlier_pages.remember(edit page, database.upload_folder().path)
    people.add_first_admin()

    // Up to four cores serve requests. They share what's provided above, and each has its own
    // copy of anything that's created inside this call (stet doc SERVICE.cores).
    cores.each(config.core_count(port), _ => {
      http.serve(
        host,
        port,
        routes.config(),
        routes.identify,
        backend.error_response,
        store: database.upkeep(),
        router => {
          routes.add(edit router)

          router.public_page("GET /*", page)
          router.health("/healthz", () => true)
        },
        order: compression.Gzipped(),
      )
    })
  }
}
