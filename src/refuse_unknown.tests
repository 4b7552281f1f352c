import keys
import server/scenarios { Reply, TestClient, anonymous, fill_in_path, move_clock, served_routes }
import server/test_db
import ./main { Firm, admin, confirmation, is_refused_for, test_keys, with_firm }

with scenarios, Keys, keys.KeyChecks = test_keys()

test "asking to cancel part of a fill cancels none of it" {
  with_firm(firm => {
    _ = (firm.ask("A", 500), firm.place(), firm.fill("x1", 400), firm.allocate(1))
    expect is_refused_for(firm.trader.post("/fills/1/cancel", `{"shares":100}`), "shares")
    expect is_refused_for(firm.trader.post("/fills/1/cancel?shares=100", ""), "shares")
    expect firm.trader.post("/fills/1/cancel", "[]").status() == 400
    expect is_refused_for(firm.trader.post("/orders/1/close", `{"shares":100}`), "shares")

    expect firm.lines("/orders?open=true", "filled") == ["400"]
    expect firm.lines("/allocations", "fund shares") == ["A 400"]
    expect firm.lines("/reports/corrections", "id") == []

    expect firm.trader.post("/fills/1/cancel", "").status() == 200
    expect firm.trader.post("/orders/1/close", `{}`).status() == 200
  })
}

test "a list refuses a filter that it doesn't have" {
  with_firm(firm => {
    for (path, name) in [
      ("/allocations?symbol=ACME", "symbol"),
      ("/reports/corrections?trade_date=2027-01-04", "trade_date"),
      ("/reports/unconfirmed?fund=A", "fund"),
    ] {
      expect is_refused_for(firm.manager.get(path), name)
    }

    expect firm.manager.get("/allocations?order_id=1&fund=A&limit=1").status() == 200
  })
}

test "an empty filter lists everything, and one that's given twice is refused" {
  with_firm(firm => {
    _ = (firm.ask("A", 100), firm.ask("B", 100), firm.place())
    _ = (firm.fill("x1", 200), firm.allocate(1))
    expect firm.lines("/allocations?fund=", "fund") == ["A", "B"]
    expect is_refused_for(firm.manager.get("/allocations?fund=A&fund=B"), "fund")
  })
}

// A good call to a route, with every query parameter that the route takes. `id` is for its path.
pub data GoodCall { by: TestClient, route: Text, id: Text = "1", query: Text = "", body: Text = "" }

// Each write succeeds once those before it have been made. A new route has to be added here.
fn good_calls(firm: Firm) -> List<GoodCall> {
  Firm { manager, trader, operations } = firm
  request = `{"fund":"C","symbol":"ACME","side":"buy","shares":5}`
  order = `{"symbol":"ACME","side":"buy","broker":"BRK","lot_size":1}`
  fill = `{"reference":"x1","shares":100,"price":10,"executed_at":"2027-03-01T10:00:00Z"}`
  var calls: List<GoodCall> = [
    GoodCall { by: admin(), route: "POST /accounts", body: `{"name":"bo","role":"manager"}` },
    GoodCall { by: admin(), route: "POST /accounts/:id/token", id: "5" },
    GoodCall { by: admin(), route: "DELETE /accounts/:id/token", id: "5" },
    GoodCall { by: admin(), route: "POST /funds", body: `{"code":"D","name":"D","manager_id":2}` },
    GoodCall { by: admin(), route: "PUT /funds/:code/manager", id: "D", body: `{"manager_id":5}` },
    GoodCall { by: manager, route: "POST /requests", body: request },
    GoodCall { by: manager, route: "POST /requests/:id/withdraw", id: "2" },
    GoodCall { by: trader, route: "POST /orders", body: order },
    GoodCall { by: trader, route: "POST /orders/:order_id/requests/:id/withdraw" },
    GoodCall { by: trader, route: "POST /orders/:id/fills", body: fill },
    GoodCall { by: trader, route: "POST /orders/:id/allocate", body: `{"through":"2027-03-01"}` },
    GoodCall { by: trader, route: "POST /orders/:id/terms", body: `{"minimum_commission":1}` },
    GoodCall { by: trader, route: "POST /fills/:id/cancel" },
    GoodCall { by: trader, route: "POST /orders/:id/close" },
    GoodCall {
      by: operations,
      route: "POST /confirmations",
      body: "\{\"confirmations\":[{confirmation("c1", "A")}]}",
    },
    GoodCall { by: operations, route: "POST /confirmations/:id/void" },
    GoodCall { by: operations, route: "POST /confirmations/:id/restore" },
    GoodCall { by: operations, route: "PUT /brokers/:code/tolerance", body: `{"amount":1}` },
    GoodCall { by: manager, route: "GET /brokers/:code/tolerance" },
    GoodCall { by: manager, route: "GET /orders/:id" },
  ]

  calls + list_calls()
}

// The request search in access.tests starts from these too.
pub fn list_calls() -> List<GoodCall> {
  var calls = List<GoodCall>()
  for (paths, filters) in [
    ("/accounts /funds", ""),
    ("/requests", "&fund=A&symbol=ACME&order_id=1"),
    ("/orders", "&symbol=ACME&open=true"),
    ("/orders/:id/fills", "&trade_date=2027-03-01"),
    ("/allocations", "&order_id=1&fund=A&trade_date=2027-03-01"),
    ("/confirmations /reports/unconfirmed", "&order_id=1&trade_date=2027-03-01"),
    ("/reports/disagreements /reports/tolerated", "&order_id=1&trade_date=2027-03-01"),
    ("/reports/unfilled", "&fund=A&symbol=ACME&order_id=1&status=closed"),
    ("/reports/corrections", "&order_id=1&fill_id=1&fund=A"),
  ] {
    for path in paths.words() {
      calls.push(GoodCall { by: admin(), route: "GET {path}", query: "limit=1&after={filters}" })
    }
  }

  calls
}

pub fn GoodCall.send(self, query: Str, body: Str) -> Reply {
  [method, pattern] = @route.words().list() else panic("a route is a method and a path")
  @by.call(method, "{fill_in_path(pattern, [@id])[0]}?{query}", body)
}

// Gives `scene` a good call to each route in turn, which it has to end by making.
fn with_every_route(scene: fn(GoodCall)) {
  with_firm(firm => {
    calls = good_calls(firm)
    expect Set.of(calls.map(call => call.route) + ["GET /healthz"])
      == Set.of(served_routes().map(((method, pattern)) => "{method} {pattern}"))

    _ = firm.ask("A", 500)
    move_clock(2h)
    for call in calls { scene(call) }
  })
}

fn stored_rows() -> List<List<Text?>> {
  test_db.rows("""
    select t::text from account t union all select t::text from fund t
    union all select t::text from request t union all select t::text from block_order t
    union all select t::text from fill t union all select t::text from allocation t
    union all select t::text from correction t union all select t::text from confirmation t
    union all select t::text from tolerance t order by 1
    """)
}

// Most of these mean something to some route.
const stray_names =
  "limit after fund symbol order_id open trade_date status fill_id id code shares Fund x"

test "every route refuses a field or a parameter that it doesn't take, and changes nothing" {
  set_time_limit(2m)
  with_every_route(call => {
    before = stored_rows()
    for name in stray_names.words() {
      if not "&{call.query}".contains("&{name}=") {
        for value in ["=1", "=", ""] {
          expect is_refused_for(call.send("{call.query}&{name}{value}", call.body), name)
        }
      }

      if not call.body.contains("\"{name}\"") {
        rest = if call.body.is_empty() { "}" } else { ",{call.body[1..]}" }
        for value in ["1", "null"] {
          expect is_refused_for(call.send(call.query, "\{\"{name}\":{value}{rest}"), name)
        }
      }
    }

    for body in ["[]", "null", "100", `""`, " ", `{`, `{}{}`, "shares=100"] {
      expect call.send(call.query, body).status() == 400
    }

    expect stored_rows() == before
    expect call.send(call.query, call.body).status() is 200 | 201 | 204
    expect (stored_rows() == before) == call.route.starts_with("GET")
  })
}

test "every route that takes no body accepts an empty object, but not one with a version" {
  empty = each(`{}`, " \{ }\n")
  with_every_route(call => {
    if call.body.is_empty() {
      expect is_refused_for(call.send(call.query, `{"stet_version":1}`), "stet_version")
    }

    body = if call.body.is_empty() { empty } else { call.body }
    expect call.send(call.query, body).status() is 200 | 201 | 204
  })
}

test "a stranger or the wrong role is refused first, and the health check takes any query" {
  with_firm(firm => {
    expect anonymous().post("/fills/1/cancel?x=1", `{"x":1}`).status() == 401
    expect firm.manager.post("/fills/1/cancel?x=1", `{"x":1}`).status() == 403
    expect firm.manager.get("/accounts?x=1").status() == 403
    expect anonymous().get("/healthz?x=1").status() == 200
  })
}
