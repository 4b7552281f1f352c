// Divides the fills of combined orders among a firm's funds, and checks brokers' confirmations
// against the result. Any number of copies can share the database. NOTES.md lists the rules that
// must always hold, and README.md says what enforces each.

import cores
import error
import json
import keys
import settings
import system
import server/config
import server/db { Db, Tx }
import server/http
import ./access { Role }
import ./accounts
import ./allocations
import ./confirmations
import ./corrections
import ./database
import ./fills
import ./funds
import ./orders
import ./reconciliation
import ./requests
import ./terms
import ./tolerances
import ./unfilled

fn add_routes(edit router: http.Router<Text>) {
  accounts.add_routes(edit router)
  funds.add_routes(edit router)
  requests.add_routes(edit router)
  orders.add_routes(edit router)
  terms.add_routes(edit router)
  fills.add_routes(edit router)
  allocations.add_routes(edit router)
  corrections.add_routes(edit router)
  unfilled.add_routes(edit router)
  confirmations.add_routes(edit router)
  tolerances.add_routes(edit router)
  reconciliation.add_routes(edit router)
  router.health("/healthz", () => true)
}

// An error's own message is logged, so it can't hold text such as a reference or a date. One that
// has to has a sentence, whose `{placeholders}` are filled in here.
fn render_error(request: http.Request, e: error.Error) -> http.Response {
  (sentence, values) = e.sentence() else return http.json_errors(request, e)
  by_name = Map.of_pairs(values)
  var message = ""
  for piece in sentence.split('}') {
    (words, placeholder) = piece.cut('{')
    message += words
    if placeholder is some(name) {
      message += by_name.get(name) else panic("a placeholder has no value")
    }
  }

  http.json(e.status, json.object().put("error", message).put("code", e.client_code()).finish())
}

// HOSTS lists the names that the server answers to, and DATABASE_URL names the database.
fn main() {
  system.private_file_modes()  // so that this machine's other users can't read what it saves
  host = settings.host("HOST") else "127.0.0.1"
  port = settings.port("PORT") else 8080
  admin_token = Keys.get("ADMIN_TOKEN") else fail config.invalid("ADMIN_TOKEN", "it isn't set")
  if not keys.has_min_size(admin_token, 16) {
    fail config.invalid("ADMIN_TOKEN", "it's under 16 bytes, so it could be guessed")
  }

  http_config = http.Config { max_body: 65_536, staff_role: Int(Role.admin) }

  // Check the settings first, since a migration can't be undone.
  http_config.validate(host)

  // Transactions behave as if they ran one at a time, across all copies of the server. So what a
  // handler has checked is still true when it commits.
  var opened = db.open_from_settings(db.all_serializable())
  opened.migrate<database.Migrations>()

  // Up to four cores serve requests. They share what's created above, and the database's
  // connections. Each has its own copy of anything that's created inside this call.
  cores.each(config.core_count(port), _ => {
    with Db = opened {
      http.serve(
        host,
        port,
        http_config,
        request => access.sign_in(request, admin_token),
        render_error,
        add_routes,
      )
    }
  })
}
