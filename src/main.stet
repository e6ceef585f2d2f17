// Starts the server, which embeds the built page. Its settings are HOST, PORT, HOSTS, DATA,
// STET_BEHIND_PROXY, ADMIN_EMAIL, ADMIN_PASSWORD and those in mail_settings.stet.

import cores
import settings
import system
import server/backend
import server/built_page
import server/compression
import server/config
import server/earlier_pages
import server/http
import server/members
import server/private_rows
import server/saved_state
import ./access
import ./call_list
import ./lending
import ./people
import ./promises
import ./repairs
import ./rescheduling
import ./returns
import ./routes
import ./startup
import ./state { database }

// An export can only look inside a saved job through access.read_job. The rest send no replies.
claim never uses private_rows.read_as except [
  access.read_job,
  startup.catch_up,
  state.State.add_to_change,
  state.State.invariants,
  state.State.rules,
]

// By the rules in state.stet, then, only these two can end a loan.
claim never uses returns.Returns.record except [lending.take_back, repairs.hand_back]

// So no other change can give, move or withdraw a promised day.
claim never uses state.State.put_promise except [promises.set, rescheduling.move_day]

// So nothing else puts someone on a mechanic's list to call, and only closing it takes them off.
claim never uses state.State.add_call except [call_list.take_over, rescheduling.move_day]
claim never uses state.State.remove_call except [call_list.close]

// So there's no other way to disable or demote an admin. `invite` only sets an invitee's role.
claim never uses members.disable except [people.set_disabled]
claim never uses members.set_role except [people.set_role, people.Invitation.save]

fn main() {
  system.private_file_modes()  // so that this machine's other users can't read what it saves
  host = settings.host("HOST") else "127.0.0.1"
  port = settings.port("PORT") else 8080
  routes.config().validate(host)  // so that a bad setting stops it before it upgrades the data
  var page = built_page.load()
  with saved_state.Store = database.open(state.store_options) {
    // After a deploy, a returning visitor then downloads only what has changed in the scripts.
    earlier_pages.remember(edit page, database.upload_folder().path)
    startup.catch_up()
    people.add_first_admin()

    // Up to four cores serve requests. They share what's provided above, and each has its own
    // copy of anything that's created inside this call (stet doc SERVICE.cores).
    cores.each(config.core_count(port), _ => {
      http.serve(
        host,
        port,
        routes.config(),
        routes.identify,
        backend.error_response,
        store: database.upkeep(),
        router => {
          routes.add(edit router)

          router.public_page("GET /*", page)
          router.health("/healthz", () => true)
        },
        order: compression.Gzipped(),
      )
    })
  }
}
