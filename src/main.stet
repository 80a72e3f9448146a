// A service that groups a perfume retailer's stock list into product families. NOTES.md lists the
// rules that must always hold, and README.md says what checks each of them.

import cores
import settings
import system
import server/config
import server/http
import server/saved_state
import ./api/commits
import ./api/families
import ./api/refusals
import ./api/stock
import ./roles
import ./state { database }

// An import, a join or a commit may touch every line of the list, and has to be saved whole. The
// largest take a second or two, which is more than the usual limits allow.
const whole_list = http.Options { max_body: 32 << 20, cpu: 20s, memory: 1 << 30, time_limit: 2m }
const storage = saved_state.Options { max_change_bytes: 256 << 20 }

fn add_routes(edit router: http.Router<Text>) {
  router.with(whole_list, group => {
    stock.add_routes(edit group)
    families.add_routes(edit group)
    commits.add_routes(edit group)
  })

  router.health("/healthz", () => true)
}

// HOSTS lists the names that the server answers to, and DATA is the folder for its data.
fn main() {
  system.private_file_modes()  // so that this machine's other users can't read what it saves
  host = settings.host("HOST") else "127.0.0.1"
  port = settings.port("PORT") else 8080
  tokens = roles.tokens_from_env()
  http_config = http.Config { staff_role: roles.merchandiser, logged_params: ["id"] }

  // Check the settings first, since opening the data may upgrade it, and that can't be undone.
  http_config.validate(host)
  with saved_state.Store = database.open(storage) {
    cores.each(config.core_count(port), _ => {
      http.serve(
        host,
        port,
        http_config,
        request => tokens.sign_in(request),
        refusals.respond,
        add_routes,
        store: database.upkeep(),
      )
    })
  }
}
