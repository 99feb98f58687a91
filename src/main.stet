// A server that reconciles the products and cash of vending routes. SPEC.md has its interface, and
// NOTES.md the rules that must always hold.
import cores
import settings
import system
import server/config
import server/http
import server/saved_state
import server/saved_state_disk
import ./bag_routes
import ./callers
import ./machine_routes
import ./refusals
import ./state { database }
import ./visit_routes

const host = "127.0.0.1"

// The spec has its own rule for retries, so an idempotency-key header is ignored.
const store_options = saved_state.Options { idempotency_key_ttl: 0s }

fn add_routes(edit router: http.Router<Text>) {
  machine_routes.add_routes(edit router)
  visit_routes.add_routes(edit router)
  bag_routes.add_routes(edit router)
}

fn main() {
  system.private_file_modes()  // so that this machine's other users can't read what it saves
  port = settings.port("PORT") else 8080
  tokens = config.tokens_from_env("TOKENS")

  // Every call needs a bearer token, so a check of the host name would protect nothing, and would
  // give a stranger 421 in place of the spec's 401.
  http_config = http.Config { max_body: callers.max_body, any_host: http.any_host() }

  // Check the settings first, since opening the data may upgrade it, and that can't be undone.
  http_config.validate(host)
  with settings.Given = settings.give(tokens),
      saved_state.Store = saved_state_disk.open(database, store_options) {
    cores.each(config.core_count(port), _ => {
      http.serve(
        host,
        port,
        http_config,
        callers.sign_in,
        refusals.respond,
        add_routes,
        store: database.upkeep(),
        order: callers.SpecOrder {},
      )
    })
  }
}
