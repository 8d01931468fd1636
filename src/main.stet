// Starts the server. NOTES.md lists what must always hold, and README.md describes the routes.

import cores
import settings
import system
import server/auth
import server/config
import server/http
import server/jobs
import server/members
import server/saved_state
import server/saved_state_disk
import ./access { JoinCode }
import ./accounts
import ./goal_routes
import ./guest_routes
import ./key_routes
import ./privacy
import ./report_routes
import ./site_routes
import ./state { State, database }
import ./traffic { DayKey, Quotas }
import ./view_routes

// A server may send each of a day's million views by itself, under its own idempotency key.
const store_options = saved_state.Options { max_idempotency_keys_per_caller: 2_000_000 }

fn add_routes(edit router: http.Router<Text>) {
  accounts.add_routes(edit router)
  site_routes.add_routes(edit router)
  guest_routes.add_routes(edit router)
  key_routes.add_routes(edit router)
  goal_routes.add_routes(edit router)
  view_routes.add_routes(edit router)
  report_routes.add_routes(edit router)
  router.background(() => jobs.when_due(database, s => s.traffic.closing_times(), close_day))
  router.background(
    () => jobs.when_due(database, s => s.traffic.discarded.times(it => it.purging), purge)
  )
  router.background(() => jobs.every(database, "settle", 1m, settle))
  router.health("/healthz", () => true)
}

fn close_day(edit state: State, edit _tx: saved_state.Tx, day: DayKey) {
  state.traffic.close_some(day)
}

fn purge(edit state: State, edit _tx: saved_state.Tx, id: Str) { state.traffic.purge_some(id) }

fn settle(edit state: State, edit tx: saved_state.Tx) { state.settled_at = tx.now }

fn sign_in(request: http.SignInRequest) -> auth.SignIn<Text> {
  members.identify_caller(request, database.members())
}

fn read_quotas() -> Quotas {
  // `settings.int` would take an empty value for no setting.
  if Env.get("SITE_DAY_BYTES") == "" { fail settings.invalid("SITE_DAY_BYTES", "can't be empty") }
  bytes_per_day = settings.int("SITE_DAY_BYTES", min: 1) else return Quotas {}
  Quotas { bytes_per_day }
}

// HOSTS lists the names that the server answers to, and DATA is the folder for its data.
pub fn main() {
  system.private_file_modes()  // so that this machine's other users can't read what it saves
  host = settings.host("HOST") else "127.0.0.1"
  port = settings.port("PORT") else 8080
  join_code = JoinCode { secret: settings.secret("JOIN_CODE") }
  quotas = read_quotas()

  http_config = http.Config { max_body: 65_536, logged_params: ["site_id", "key_id", "member_id"] }

  // Check the settings first, since opening the data may upgrade it, and that can't be undone.
  http_config.validate(host)
  with settings.Given = settings.give(join_code),
      settings.Given = settings.give(quotas),
      saved_state.Store = saved_state_disk.open(database, store_options) {
    // Up to four cores serve requests. They share what's provided above, and each has its own
    // copy of anything that's created inside this call.
    cores.each(config.core_count(port), _ => {
      http.serve(
        host,
        port,
        http_config,
        sign_in,
        http.coded_errors,
        add_routes,
        store: database.upkeep(),
      )
    })
  }
}
