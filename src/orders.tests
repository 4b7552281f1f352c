import keys
import tasks
import server/scenarios
import ./main { is_refused_for, test_keys, with_firm }

with scenarios, Keys, keys.KeyChecks = test_keys()

test "an order combines the waiting requests for its stock and side, and any that come later" {
  with_firm(firm => {
    for fund in ["A", "B", "C"] { _ = firm.ask(fund, 500) }
    _ = firm.withdraw(3)
    _ = firm.ask("C", 70, "sell")
    _ = firm.ask("C", 80, symbol: "OTHER")
    expect firm.place().int_at("requested") == 1000

    expect firm.ask("C", 300).int_at("order_id") == 1
    expect firm.manager.get("/orders/1").int_at("requested") == 1300
    expect firm.lines("/requests?order_id=1", "id") == ["1", "2", "3", "6"]
    expect firm.withdraw(1).text_at("code") == "in_order"
  })
}

test "a stock has one open order at a time" {
  with_firm(firm => {
    _ = firm.ask("A", 1_000_000_000)
    expect firm.place().status() == 201 and firm.place().text_at("code") == "already_open"
    expect firm.ask("B", 1).text_at("code") == "order_full"
    expect firm.close().is_time_near("closed_at", 0s)

    _ = firm.ask("B", 200)
    expect firm.place().int_at("requested") == 200
    expect firm.manager.get("/orders?symbol=ACME&open=true").int_at("items.size") == 1
    expect firm.manager.get("/orders?open=false").int_at("items.0.id") == 1
    expect firm.close(9).status() == 404
  })
}

test "an order's time zone has to be a real one" {
  with_firm(firm => {
    expect is_refused_for(firm.place(time_zone: "Wall Street"), "time_zone")
    expect firm.place(time_zone: "America/New_York").status() == 201
  })
}

test "an order shows its terms, which are 0 if they're left out" {
  with_firm(firm => {
    _ = firm.place()
    most = `"commission_per_share":100,"minimum_commission":1000000,"fee_per_million":100000`
    expect firm.place("sell", terms: most).json_at("minimum_commission") == "1000000.00"
    _ = (firm.close(), firm.place(terms: `"commission_per_share":0.000001`))
    expect firm.lines("/orders", "commission_per_share minimum_commission fee_per_million")
      == ["0.000000 0.00 0.00", "100.000000 1000000.00 100000.00", "0.000001 0.00 0.00"]
  })
}

test "a bad term is refused by its name" {
  with_firm(firm => {
    for (field, values) in [
      ("commission_per_share", "-0.01 100.000001 0.0000001 null"),
      ("minimum_commission", "-0.01 1000000.01 0.001 null"),
      ("fee_per_million", "-0.01 100000.01 0.001 null"),
      ("commission", "1"),
    ] {
      for value in values.words() {
        expect is_refused_for(firm.place(terms: "\"{field}\":{value}"), field)
      }
    }

    expect firm.lines("/orders", "id") == []
  })
}

test "requests that race with the placing of an order all end up in it" {
  with_firm(firm => {
    statuses = simulate(only: [], () => tasks.map_index(4, i => {
      if i % 2 == 0 { firm.ask("A", 100).status() } else { firm.place().status() }
    }))

    expect statuses.sorted() == [201, 201, 201, 409]
    expect firm.trader.get("/orders").int_at("items.0.requested") == 200
  })
}
