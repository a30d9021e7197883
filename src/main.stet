// The queue of one service center. NOTES.md lists what must always hold.
import cores
import settings
import system
import server/auth
import server/config
import server/http
import server/members
import server/saved_state
import ./accounts
import ./appointment_routes
import ./board_routes
import ./counter_routes
import ./day_end
import ./errand_routes
import ./hours_routes
import ./report_routes
import ./roles { Role }
import ./state { database }
import ./ticket_routes

fn add_routes(edit router: http.Router<Text>) {
  accounts.add_routes(edit router)
  errand_routes.add_routes(edit router)
  hours_routes.add_routes(edit router)
  ticket_routes.add_routes(edit router)
  counter_routes.add_routes(edit router)
  appointment_routes.add_routes(edit router)
  board_routes.add_routes(edit router)
  report_routes.add_routes(edit router)
  router.health("/healthz", () => true)
  router.background(() => day_end.watch_clock())
}

fn sign_in(request: http.SignInRequest) -> auth.SignIn<Text> {
  members.identify_caller(request, database.members())
}

pub fn main() {
  system.private_file_modes()  // so that this machine's other users can't read what it saves
  host = settings.host("HOST") else "127.0.0.1"
  port = settings.port("PORT") else 8080
  http_config = http.Config { max_body: 65_536, staff_role: Role.manager.rank }

  // Check the settings first, since opening the data may upgrade it, and that can't be undone.
  http_config.validate(host)
  with saved_state.Store = database.open() {
    accounts.add_admin()
    cores.each(config.core_count(port), _ => {
      http.serve(
        host,
        port,
        http_config,
        sign_in,
        http.coded_errors,
        add_routes,
        store: database.upkeep(),
      )
    })
  }
}
