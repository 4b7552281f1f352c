import keys
import tasks
import server/scenarios
import ./main { test_keys, with_firm }

with scenarios, Keys, keys.KeyChecks = test_keys()

test "an order combines the waiting requests for its stock and side, and any that come later" {
  with_firm(firm => {
    for fund in ["A", "B", "C"] { _ = firm.ask(fund, 500) }
    _ = firm.manager.post("/requests/3/withdraw", "")
    _ = firm.ask("C", 70, "sell")
    _ = firm.ask("C", 80, symbol: "OTHER")
    expect firm.place().int_at("requested") == 1000

    expect firm.ask("C", 300).int_at("order_id") == 1
    expect firm.manager.get("/orders/1").int_at("requested") == 1300
    expect firm.manager.get("/requests?order_id=1").int_at("items.size") == 3
    expect firm.manager.post("/requests/1/withdraw", "").text_at("code") == "in_order"
  })
}

test "a stock has one open order at a time" {
  with_firm(firm => {
    _ = firm.ask("A", 1_000_000_000)
    expect firm.place().status() == 201 and firm.place().text_at("code") == "already_open"
    expect firm.ask("B", 1).text_at("code") == "order_full"
    expect firm.trader.post("/orders/1/close", "").is_time_near("closed_at", 0s)

    _ = firm.ask("B", 200)
    expect firm.place().int_at("requested") == 200
    expect firm.manager.get("/orders?symbol=ACME&open=true").int_at("items.size") == 1
    expect firm.manager.get("/orders?open=false").int_at("items.0.id") == 1
    expect firm.trader.post("/orders/9/close", "").status() == 404
  })
}

test "an order's time zone has to be a real one" {
  with_firm(firm => {
    expect firm.place("Wall Street").text_at("field") == "time_zone"
    expect firm.place("America/New_York").status() == 201
  })
}

test "requests that race with the placing of an order all end up in it" {
  with_firm(firm => {
    statuses = simulate(only: [], () => tasks.map_index(4, i => {
      if i % 2 == 0 { firm.ask("A", 100).status() } else { firm.place().status() }
    }))

    expect statuses.sorted() == [201, 201, 201, 409]
    expect firm.trader.get("/orders").int_at("items.0.requested") == 200
  })
}
