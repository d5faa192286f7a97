// A service that collects the shards of benchmark runs. NOTES.md lists what must always hold.

import cores
import settings
import system
import server/auth
import server/config
import server/http
import server/members
import server/saved_state
import server/saved_state_disk
import server/work_queue
import ./access { admin_role }
import ./accounts
import ./classes
import ./comparison_job
import ./dashboard
import ./job_queue
import ./keys
import ./overload
import ./state { database }
import ./track_job
import ./track_updates { Portions }
import ./upload
import ./verdicts { Floor }
import ./withdrawal_routes

const default_floor: Floor = 2

fn add_routes(edit router: http.Router<Text>, floor: Floor, portions: Portions) {
  accounts.add_routes(edit router)
  keys.add_routes(edit router)
  upload.add_routes(edit router)
  dashboard.add_routes(edit router)
  withdrawal_routes.add_routes(edit router)
  classes.add_routes(edit router, floor)
  comparison_job.add_tasks(edit router, floor)
  track_job.add_tasks(edit router, floor, portions)
  router.health("/healthz", () => true)
}

fn sign_in(request: http.SignInRequest) -> auth.SignIn<Text> {
  members.identify_caller(request, database.members())
}

fn main() { serve(Portions {}) }

// Tests pass smaller portions, or tighter limits.
pub fn serve(portions: Portions, limits: http.Config = http.Config {}) {
  system.private_file_modes()  // so that this machine's other users can't read what it saves
  host = settings.host("HOST") else "127.0.0.1"
  port = settings.port("PORT") else 8080
  floor = settings.parsed("FLOOR_PERCENT", verdicts.parse_floor, "0 to 100, to two decimal places")
    else default_floor
  http_config = http.Config { ..limits, max_body: 65_536, staff_role: admin_role }

  // Check the settings first, since opening the data may upgrade it, and that can't be undone.
  http_config.validate(host)
  with saved_state.Store = saved_state_disk.open(database),
      comparison_job.Queue = work_queue.new(job_queue.capacity),
      track_job.Queue = work_queue.new(job_queue.capacity) {
    accounts.set_up_admin()
    cores.each(config.core_count(port), _ => {
      http.serve(
        host,
        port,
        http_config,
        sign_in,
        overload.error_response,
        router => add_routes(edit router, floor, portions),
        store: database.upkeep(),
      )
    })
  }
}
