// Starts the server, which embeds the built page. Its settings are HOST, PORT, HOSTS, DATA,
// STET_BEHIND_PROXY, ADMIN_EMAIL, ADMIN_PASSWORD and those in mail_settings.stet.

import cores
import settings
import system
import server/backend
import server/built_page
import server/compression
import server/config
import server/earlier_pages
import server/http
import server/members
import server/private_rows
import server/saved_state
import ./access
import ./matching
import ./my_asks
import ./my_bottles
import ./my_shades
import ./people
import ./privacy
import ./routes
import ./rows/codes
import ./shelf
import ./state { database }

// Only these functions can look inside a private row.
claim never uses private_rows.read_as except [access.own_shades, access.code, matching.twins_of]

// No mutation but `set_worn` is given a shade list, and none a code, so none can copy one.
claim never uses access.own_shades except [
  access.check_may_list,
  my_shades.list,
  my_shades.set_worn,
  shelf.list,
  shelf.offers,
  shelf.bottle,
]

claim never uses access.code except [my_asks.list, my_bottles.list, shelf.bottle]

// An index's `add_keys` can look inside a row too.
claim never uses private_rows.Private.read_for_index except [codes.CodeIndexes.add_keys]

// Only these three look at other people's shades, and their claims give each count that they send.
claim never uses matching.twins_of except [shelf.list, shelf.offers, shelf.bottle]

// These two claim that only an admin gives a role.
claim never uses members.set_role except [people.set_role, people.Invitation.save]

fn main() {
  system.private_file_modes()  // so that this machine's other users can't read what it saves
  host = settings.host("HOST") else "127.0.0.1"
  port = settings.port("PORT") else 8080
  routes.config().validate(host)  // so that a bad setting stops it before it upgrades the data
  var page = built_page.load()
  with saved_state.Store = database.open(state.store_options) {
    // After a deploy, a returning visitor then downloads only what has changed in the scripts.
    earlier_pages.remember(edit page, database.upload_folder().path)
    people.add_first_admin()

    // Up to four cores serve requests. They share what's provided above, and each has its own
    // copy of anything that's created inside this call (stet doc SERVICE.cores).
    cores.each(config.core_count(port), _ => {
      http.serve(
        host,
        port,
        routes.config(),
        routes.identify,
        backend.error_response,
        store: database.upkeep(),
        router => {
          routes.add(edit router)

          router.public_page("GET /*", page)
          router.health("/healthz", () => true)
        },
        order: compression.Gzipped(),
      )
    })
  }
}
