import keys
import server/scenarios { Reply }
import ./main { test_keys, with_firm }

with scenarios, Keys, keys.KeyChecks = test_keys()

fn is_refused_for(reply: Reply, field: Str) -> Bool {
  reply.status() == 400 and reply.text_at("field") == field
}

test "asking to cancel part of a fill cancels none of it" {
  with_firm(firm => {
    _ = (firm.ask("A", 500), firm.place(), firm.fill("x1", 400), firm.allocate(1))
    expect is_refused_for(firm.trader.post("/fills/1/cancel", `{"shares":100}`), "shares")
    expect is_refused_for(firm.trader.post("/fills/1/cancel?shares=100", ""), "shares")
    expect firm.trader.post("/fills/1/cancel", "[]").status() == 400
    expect is_refused_for(firm.trader.post("/orders/1/close", `{"shares":100}`), "shares")

    expect firm.lines("/orders?open=true", "filled") == ["400"]
    expect firm.lines("/allocations", "fund shares") == ["A 400"]
    expect firm.lines("/reports/corrections", "id") == []

    expect firm.trader.post("/fills/1/cancel", "").status() == 200
    expect firm.trader.post("/orders/1/close", `{}`).status() == 200
  })
}

test "a list refuses a filter that it doesn't have" {
  with_firm(firm => {
    for (path, name) in [
      ("/allocations?symbol=ACME", "symbol"),
      ("/reports/corrections?trade_date=2027-01-04", "trade_date"),
      ("/reports/unconfirmed?fund=A", "fund"),
    ] {
      expect is_refused_for(firm.manager.get(path), name)
    }

    expect firm.manager.get("/allocations?order_id=1&fund=A&limit=1").status() == 200
  })
}
