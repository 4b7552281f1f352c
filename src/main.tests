// Helpers for the scenes, which run the real server beside an empty database, on a simulated
// network and clock. The clock starts on Monday 2027-03-01, just after 09:00 UTC.
import json
import keys { FakeKeys }
import sql
import server/db { Schema }
import server/scenarios { Reply, TestClient, as_user, move_clock }
import server/test_db

const admin_token: Str = "the admin's token for tests"

// The test database accepts any client, so its password is empty.
pub fn test_keys() -> FakeKeys {
  FakeKeys.with_keys([("DATABASE_URL", "".bytes), ("ADMIN_TOKEN", admin_token.bytes)])
}

pub fn with_server(scene: fn()) { test_db.run(main, database.Migrations.steps, scene) }

// The server starts on a database that has had only some of its migrations, and has rows already.
pub fn with_upgraded_server(migrated: [db.Step], rows: [Sql], scene: fn(Firm)) {
  test_db.run(main, migrated, inserts: rows, () => scene(hire_firm()))
}

pub fn with_token(name: Str, token: Str) -> TestClient {
  as_user(name).with_header("authorization", "Bearer {token}")
}

pub fn admin() -> TestClient { with_token("admin", admin_token) }

pub fn hire(name: Str, role: Str) -> TestClient {
  body = json.object().put("name", name).put("role", role).finish()
  with_token(name, admin().post("/accounts", body).text_at("token"))
}

pub fn is_refused_for(reply: Reply, field: Str) -> Bool {
  reply.status() == 400 and reply.text_at("field") == field
}

pub data Firm { manager: TestClient, trader: TestClient, operations: TestClient }

// Their accounts are 2, 3 and 4.
fn hire_firm() -> Firm {
  Firm {
    manager: hire("ann", "manager"),
    trader: hire("tom", "trader"),
    operations: hire("olga", "operations"),
  }
}

// The manager runs the funds A, B and C.
pub fn with_firm(scene: fn(Firm)) {
  with_server(() => {
    firm = hire_firm()
    for code in ["A", "B", "C"] {
      fund = json.object().put("code", code).put("name", "Fund {code}").put("manager_id", 2)
      expect admin().post("/funds", fund.finish()).status() == 201
    }

    scene(firm)
  })
}

pub fn Firm.ask(self, fund: Str, shares: Int, side: Str = "buy", symbol: Str = "ACME") -> Reply {
  body = json.object().put("fund", fund).put("symbol", symbol).put("side", side)
  @manager.post("/requests", body.put("shares", shares).finish())
}

// By the fund's manager, while the request waits.
pub fn Firm.withdraw(self, request_id: Int) -> Reply {
  @manager.post("/requests/{request_id}/withdraw", "")
}

// By a trader, once it's in an order.
pub fn Firm.withdraw_from_order(self, request_id: Int, order_id: Int = 1) -> Reply {
  @trader.post("/orders/{order_id}/requests/{request_id}/withdraw", "")
}

// Places an order with the broker BRK. Its terms are written as members of a JSON object, so that a
// test can send bad ones.
pub fn Firm.place(
  self,
  side: Str = "buy",
  symbol: Str = "ACME",
  lot_size: Int = 100,
  time_zone: Str? = none,
  terms: Str = "",
) -> Reply {
  var members: List<Text> = [
    "\"symbol\":\"{symbol}\",\"side\":\"{side}\",\"broker\":\"BRK\",\"lot_size\":{lot_size}",
  ]

  if time_zone is some(zone) { members.push("\"time_zone\":\"{zone}\"") }
  if not terms.is_empty() { members.push(terms) }
  @trader.post("/orders", "\{{members.join(",")}}")
}

pub fn Firm.close(self, order_id: Int = 1) -> Reply { @trader.post("/orders/{order_id}/close", "") }

// Changes the first order's terms, which are written as for `place`.
pub fn Firm.change_terms(self, members: Str) -> Reply {
  @trader.post("/orders/1/terms", "\{{members}}")
}

// Records a fill, which by default is of the first order and has only just happened.
pub fn Firm.fill(
  self,
  reference: Str,
  shares: Int,
  price: Str = "10",
  at: Moment? = none,
  order_id: Int = 1,
) -> Reply {
  executed_at = at else Clock.now()
  @trader.post(
    "/orders/{order_id}/fills",
    "\{\"reference\":\"{reference}\",\"shares\":{shares},\"price\":{price},\"executed_at\":\"{executed_at}\"}",
  )
}

// Allocates an order's fills up to the end of a day in March.
pub fn Firm.allocate(self, day_of_month: Int, order_id: Int = 1) -> Reply {
  through = "2027-03-{day_of_month.zero_pad(2)}"
  @trader.post("/orders/{order_id}/allocate", json.object().put("through", through).finish())
}

// Returns a line for each of a list's items, with the values of some of its fields.
pub fn Firm.lines(self, path: Str, fields: Str) -> List<Text> {
  reply = @operations.get(path)
  List.filled_by(reply.int_at("items.size"), index => {
    fields.words().map(field => reply.json_at("items.{index}.{field}").replace("\"", "")).join(" ")
  })
}

pub fn Firm.allocations(self) -> List<Text> {
  @lines("/allocations", "trade_date fund shares price cost")
}

pub fn Firm.cancel(self, fill_id: Int) -> Reply { @trader.post("/fills/{fill_id}/cancel", "") }

// A confirmation as JSON, which by default is of 100 shares at 10.00, from the first order's first
// day. Its amounts are text, so that a test can spell them as it likes, or send bad ones.
pub fn confirmation(
  reference: Str,
  fund: Str,
  broker: Str = "BRK",
  order_id: Int = 1,
  trade_date: Str = "2027-03-01",
  symbol: Str = "ACME",
  side: Str = "buy",
  shares: Int = 100,
  price: Str = "10.00",
  cost: Str = "1000.00",
  commission: Str? = none,
  fee: Str? = none,
  net: Str? = none,
) -> Text {
  var members = "\"broker\":\"{broker}\",\"reference\":\"{reference}\",\"order_id\":{order_id}"
    + ",\"trade_date\":\"{trade_date}\",\"fund\":\"{fund}\",\"symbol\":\"{symbol}\""
    + ",\"side\":\"{side}\",\"shares\":{shares},\"price\":{price},\"cost\":{cost}"
  for (name, amount) in [("commission", commission), ("fee", fee), ("net", net)] {
    if amount is some(given) { members += ",\"{name}\":{given}" }
  }

  "\{{members}}"
}

pub fn Firm.load(self, confirmations: [Text]) -> Reply {
  @operations.post("/confirmations", "\{\"confirmations\":[{confirmations.join(",")}]}")
}

// A and B each have 100 shares at 10.00 on the 1st, from x1, and as many on the 2nd, from x2.
pub fn with_two_days(scene: fn(Firm)) {
  with_firm(firm => {
    _ = (firm.ask("A", 500), firm.ask("B", 500), firm.place(), firm.fill("x1", 200))
    move_clock(24h)
    _ = (firm.fill("x2", 200), firm.allocate(2))
    scene(firm)
  })
}

pub fn Firm.disagreements(self) -> List<Text> {
  @lines("/reports/disagreements", "reference problems")
}

pub fn Firm.tolerated(self) -> List<Text> {
  @lines("/reports/tolerated", "reference net_difference")
}

pub fn Firm.void(self, id: Int) -> Reply { @operations.post("/confirmations/{id}/void", "") }

pub fn Firm.restore(self, id: Int) -> Reply { @operations.post("/confirmations/{id}/restore", "") }

pub fn Firm.tolerate(self, amount: Str, broker: Str = "BRK") -> Reply {
  @operations.put("/brokers/{broker}/tolerance", "\{\"amount\":{amount}}")
}
