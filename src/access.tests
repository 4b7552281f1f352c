import keys
import server/access_test { Customer }
import server/request_search
import server/scenarios { anonymous, fill_in_path, served_routes }
import ./main { Firm, admin, confirmation, hire, test_keys, with_firm, with_token }
import ./refuse_unknown { list_calls }

with scenarios, Keys, keys.KeyChecks = test_keys()

// The one role that may use a route, or none if it's for everyone who's signed in. A new route that
// writes has to be added here.
fn role_for(method: Str, path: Str) -> Text? {
  match "{method} {path}" {
    "GET /accounts" | "POST /accounts" | "POST /accounts/:id/token"
      | "DELETE /accounts/:id/token" => "admin"
    "POST /funds" | "PUT /funds/:code/manager" => "admin"
    "POST /requests" | "POST /requests/:id/withdraw" => "manager"
    "POST /orders" | "POST /orders/:id/close" | "POST /orders/:id/allocate" => "trader"
    "POST /orders/:id/fills" | "POST /fills/:id/cancel" => "trader"
    "POST /orders/:order_id/requests/:id/withdraw" | "POST /orders/:id/terms" => "trader"
    "POST /confirmations" | "POST /confirmations/:id/void" => "operations"
    "POST /confirmations/:id/restore" | "PUT /brokers/:code/tolerance" => "operations"
    else => if method == "GET" { none } else { panic("no role is listed for {method} {path}") }
  }
}

test "each route is open only to its role" {
  with_firm(firm => {
    people = [
      ("admin", admin()),
      ("manager", firm.manager),
      ("trader", firm.trader),
      ("operations", firm.operations),
    ]

    for (method, pattern) in served_routes() {
      if pattern == "/healthz" { continue }
      path = fill_in_path(pattern, ["99"])[0]
      expect anonymous().call(method, path, "").status() == 401
      for (role, client) in people {
        is_allowed = (role_for(method, pattern) else role) == role
        expect (client.call(method, path, "").status() == 403) == not is_allowed
      }
    }
  })
}

// Takes an order through every stage, for the search to copy and vary.
fn work_an_order(name: Str) -> Customer {
  firm = Firm {
    manager: hire("{name} manager", "manager"),
    trader: hire("{name} trader", "trader"),
    operations: hire("{name} operations", "operations"),
  }

  accounts = admin().get("/accounts")
  manager_id = accounts.int_at("items.{accounts.int_at("items.size") - 3}.id")
  for fund in ["A", "B"] {
    _ = admin().put("/funds/{fund}/manager", "\{\"manager_id\":{manager_id}}")
  }

  _ = firm.withdraw(firm.ask("A", 1, "sell").int_at("id"))
  _ = (firm.ask("A", 300), firm.place(), firm.fill("{name} 1", 150), firm.ask("B", 200))
  _ = (firm.fill("{name} 2", 100), firm.allocate(1), firm.load([confirmation(name, "A")]))
  _ = firm.change_terms(`"commission_per_share":0.01,"minimum_commission":2,"fee_per_million":27.8`)
  _ = (firm.cancel(1), firm.void(1), firm.restore(1), firm.tolerate("0.50"))
  _ = firm.withdraw_from_order(firm.ask("B", 1).int_at("id"))

  // The search can't tell from a ListQuery what a list's parameters are, so it's shown them.
  for call in list_calls() { _ = call.send(call.query, "") }
  Customer { people: [firm.trader, firm.manager, firm.operations, admin()] }
}

test "no run of requests breaks a rule or gets a 500" (seed: request_search.Seed) {
  set_time_limit(10m)
  request_search.run(scene => with_firm(_ => scene()), seed, work_an_order)
}
