import keys
import server/scenarios
import ./main { Firm, confirmation, test_keys, with_firm }

with scenarios, Keys, keys.KeyChecks = test_keys()

// A and B each have 100 shares at 10.00.
fn with_allocations(scene: fn(Firm)) {
  with_firm(firm => {
    _ = (firm.ask("A", 100), firm.ask("B", 100), firm.place())
    _ = (firm.fill("x1", 100, "9"), firm.fill("x2", 100, "11"), firm.allocate(1))
    scene(firm)
  })
}

test "a confirmation that differs in any field is reported, with what differs" {
  with_allocations(firm => {
    for index, (right, wrong, problem) in [
      (`"shares":100`, `"shares":101`, "shares"),
      ("10.00", "10.000001", "price"),
      ("1000.00", "999.99", "cost"),
      ("buy", "sell", "side"),
      ("ACME", "ACNE", "symbol"),
      ("03-01", "03-02", "no_allocation"),
      (`"A"`, `"NOSUCH"`, "no_allocation"),
      (`"order_id":1`, `"order_id":2`, "no_allocation"),
    ] {
      _ = firm.load([confirmation("c1", "A").replace(right, wrong)])
      expect firm.disagreements() == ["c1 [{problem}]"]
      _ = firm.void(index + 1)
    }

    _ = firm.load([confirmation("c1", "A"), confirmation("c2", "B").replace("BRK", "OTHER")])
    expect firm.disagreements() == ["c2 [broker]"]
  })
}

test "an allocation should be confirmed exactly once" {
  with_allocations(firm => {
    _ = firm.load([confirmation("c1", "A"), confirmation("c2", "A")])
    expect firm.disagreements() == ["c1 [duplicate]", "c2 [duplicate]"]
    expect firm.lines("/reports/unconfirmed", "fund") == ["B"]

    _ = firm.void(1)
    expect firm.disagreements() == []
    _ = firm.void(2)
    expect firm.lines("/reports/unconfirmed?order_id=1&trade_date=2027-03-01", "fund") == ["A", "B"]
  })
}

test "confirmations that agreed are reported once a fill is cancelled" {
  with_allocations(firm => {
    _ = firm.load([confirmation("c1", "A"), confirmation("c2", "B")])
    expect firm.disagreements() == []

    _ = firm.cancel(2)
    expect firm.disagreements() == ["c1 [price,cost]", "c2 [no_allocation]"]
    first = "/reports/disagreements?order_id=1&trade_date=2027-03-01&limit=1"
    expect firm.lines(first, "cost allocated_shares allocated_price allocated_cost")
      == ["1000.00 100 9.000000 900.00"]
  })
}
