// A record of the treatments proposed for artworks, and of the consent and reviews that each needs.
// NOTES.md lists what must always hold, and README.md says what's proved and what's only tested.
import cores
import settings
import system
import server/auth
import server/config
import server/http
import server/members
import server/saved_state
import ./accounts
import ./artworks
import ./history
import ./privacy
import ./retries
import ./state { database }
import ./steps

fn add_routes(edit router: http.Router<Text>) {
  accounts.add_routes(edit router)
  artworks.add_routes(edit router)
  steps.add_routes(edit router)
  history.add_routes(edit router)
  router.health("/healthz", () => true)
}

fn sign_in(request: http.SignInRequest) -> auth.SignIn<Text> {
  members.identify_caller(request, database.members())
}

// HOSTS lists the names that the server answers to, and DATA is the folder for its data.
fn main() {
  system.private_file_modes()  // so that this machine's other users can't read what it saves
  host = settings.host("HOST") else "127.0.0.1"
  port = settings.port("PORT") else 8080

  // There's no `staff_role`, since all that staff write may use the room that a nearly full store
  // keeps back for a withdrawal, and the registrar can be on a team.
  http_config = http.Config {
    max_body: 512 << 10,  // The largest scope fits, even with every character escaped.
    max_kept_response: retries.max_stored_reply_bytes,
    logged_params: ["artwork", "name", "step"],
  }

  store_options = saved_state.Options { max_idempotency_keys_per_caller: retries.max_keys_per_day }

  // Check the settings first, since opening the data may upgrade it, and that can't be undone.
  http_config.validate(host)
  with saved_state.Store = database.open(store_options) {
    members.add_admin_from_env(
      "REGISTRAR_NAME",
      "REGISTRAR_PASSWORD",
      database,
      role: accounts.registrar_role,
    )

    cores.each(config.core_count(port), _ => {
      http.serve(
        host,
        port,
        http_config,
        sign_in,
        http.coded_errors,
        add_routes,
        store: database.upkeep(),
      )
    })
  }
}
