// A service that checks cutover sheets for copper telephone cables, and records the work that's
// done. NOTES.md lists the rules that must always hold, and README.md says what keeps each.

import cores
import semaphore
import settings
import system
import server/auth
import server/config
import server/http
import server/members
import server/saved_state
import server/slots
import ./access { Role, startup_admin_role }
import ./account_routes
import ./amendment_routes
import ./room
import ./settlement_routes
import ./sheet_routes
import ./state { database }

fn add_routes(edit router: http.Router<Text>) {
  account_routes.add_routes(edit router)

  // A commit in a settlement of the largest size takes about a second. Only staff get this far.
  router.with(http.Options { cpu: 10s, memory: 1 << 30 }, group => {
    settlement_routes.add_routes(edit group)
    sheet_routes.add_routes(edit group)
    amendment_routes.add_routes(edit group)
  })

  router.health("/healthz", () => true)
}

fn sign_in(request: http.SignInRequest) -> auth.SignIn<Text> {
  members.identify_caller(request, database.members())
}

fn main() {
  system.private_file_modes()  // so that this machine's other users can't read what it saves
  host = settings.host("HOST") else "127.0.0.1"
  port = settings.port("PORT") else 8080
  folder = settings.path("DATA") else "data"
  http_config = http.Config { max_body: 65_536, staff_role: Int(Role.admin) }

  // Check the settings first, since opening the data may upgrade it, and that can't be undone.
  http_config.validate(host)
  with saved_state.Store = database.open(),
      settings.Given = settings.give(room.DataFolder { path: folder }),
      slots.Slots = slots.SlotTable.new(),
      room.Turn = semaphore.Semaphore.new(1),
      room.Arrivals = semaphore.Semaphore.new(room.plans_at_once()) {
    members.add_admin_from_env("ADMIN_NAME", "ADMIN_PASSWORD", database, startup_admin_role)
    cores.each(config.core_count(port), _ => {
      http.serve(
        host,
        port,
        http_config,
        sign_in,
        http.coded_errors,
        add_routes,
        store: database.upkeep(),
      )
    })
  }
}
