import keys
import server/scenarios
import ./main { Firm, confirmation, test_keys, with_firm }

with scenarios, Keys, keys.KeyChecks = test_keys()

// A and B each have 100 shares at 10.00.
fn with_allocations(scene: fn(Firm)) {
  with_firm(firm => {
    _ = (firm.ask("A", 100), firm.ask("B", 100), firm.place())
    _ = (firm.fill("x1", 100, "9"), firm.fill("x2", 100, "11"), firm.allocate(1))
    scene(firm)
  })
}

test "a confirmation that differs in any field is reported, with what differs" {
  with_allocations(firm => {
    for index, (wrong, problem) in [
      (confirmation("c1", "A", shares: 101), "shares"),
      (confirmation("c1", "A", price: "10.000001"), "price"),
      (confirmation("c1", "A", cost: "999.99"), "cost"),
      (confirmation("c1", "A", side: "sell"), "side"),
      (confirmation("c1", "A", symbol: "ACNE"), "symbol"),
      (confirmation("c1", "A", trade_date: "2027-03-02"), "no_allocation"),
      (confirmation("c1", "NOSUCH"), "no_allocation"),
      (confirmation("c1", "A", order_id: 2), "no_allocation"),
    ] {
      _ = firm.load([wrong])
      expect firm.disagreements() == ["c1 [{problem}]"]
      _ = firm.void(index + 1)
    }

    _ = firm.load([confirmation("c1", "A"), confirmation("c2", "B", broker: "OTHER")])
    expect firm.disagreements() == ["c2 [broker]"]
  })
}

test "a wrong charge is reported, and a wrong net only if nothing that makes it up is" {
  with_allocations(firm => {
    for (wrong, problems) in [
      (confirmation("c1", "A", commission: "0.01"), "commission"),
      (confirmation("c1", "A", fee: "0.01", net: "1000"), "fee"),
      (confirmation("c1", "A", commission: "1", fee: "1", net: "7"), "commission,fee"),
      (confirmation("c1", "A", net: "999.99"), "net"),
    ] {
      _ = firm.load([wrong])
      expect firm.disagreements() == ["c1 [{problems}]"]
    }

    _ = firm.load([confirmation("c1", "A", cost: "1", commission: "1", fee: "1")])
    expect firm.disagreements() == ["c1 [cost,commission,fee]"]
  })
}

test "a commission on an order with no terms is reported, with both nets" {
  with_firm(firm => {
    _ = (firm.ask("A", 100), firm.place(), firm.fill("x1", 100), firm.allocate(1))
    first = confirmation("c1", "A")
    _ = firm.load([first])
    in_full = confirmation("c1", "A", commission: "0", fee: "0", net: "1000")
    expect firm.load([in_full]).int_at("unchanged") == 1
    expect firm.disagreements() == []

    expect firm.load([confirmation("c1", "A", commission: "5")]).int_at("replaced") == 1
    expect firm.load([first]).json_at("stale") == "[1]"
    fields = "problems commission allocated_commission allocated_fee net allocated_net"
    expect firm.lines("/reports/disagreements", fields)
      == ["[commission] 5.00 0.00 0.00 1005.00 1000.00"]
  })
}

test "the allocation's net is by the order's side, and a missing one by the confirmation's" {
  with_firm(firm => {
    _ = (firm.ask("A", 100, "sell"), firm.place("sell", terms: `"minimum_commission":5`))
    _ = (firm.fill("x1", 100), firm.allocate(1))
    _ = firm.load([confirmation("c1", "A", commission: "5")])
    expect firm.lines("/reports/disagreements", "problems net allocated_net")
      == ["[side,net] 1005.00 995.00"]
    _ = firm.load([confirmation("c1", "A", side: "sell", commission: "5")])
    expect firm.disagreements() == []
  })
}

test "an allocation should be confirmed exactly once" {
  with_allocations(firm => {
    _ = firm.load([confirmation("c1", "A"), confirmation("c2", "A")])
    expect firm.disagreements() == ["c1 [duplicate]", "c2 [duplicate]"]
    expect firm.lines("/reports/unconfirmed", "fund") == ["B"]

    _ = firm.void(1)
    expect firm.disagreements() == []
    _ = firm.void(2)
    expect firm.lines("/reports/unconfirmed?order_id=1&trade_date=2027-03-01", "fund") == ["A", "B"]
  })
}

test "confirmations that agreed are reported once a fill is cancelled" {
  with_allocations(firm => {
    _ = firm.load([confirmation("c1", "A"), confirmation("c2", "B")])
    expect firm.disagreements() == []

    _ = firm.cancel(2)
    expect firm.disagreements() == ["c1 [price,cost]", "c2 [no_allocation]"]
    first = "/reports/disagreements?order_id=1&trade_date=2027-03-01&limit=1"
    expect firm.lines(first, "cost allocated_shares allocated_price allocated_cost")
      == ["1000.00 100 9.000000 900.00"]
  })
}

// ## Tolerances

// A has 20,000 shares and B 10,000, at 10.006667 and a commission of a cent each.
fn with_rounded_price(scene: fn(Firm)) {
  with_firm(firm => {
    _ = (
      firm.ask("A", 20_000),
      firm.ask("B", 10_000),
      firm.place(terms: `"commission_per_share":0.01`),
    )
    _ = (firm.fill("x1", 10_000, "10.00"), firm.fill("x2", 20_000, "10.01"), firm.allocate(1))
    expect firm.lines("/allocations", "price cost commission")
      == ["10.006667 200133.33 200.00", "10.006667 100066.67 100.00"]
    scene(firm)
  })
}

test "a rounded price is tolerated once it's out by no more than the tolerance" {
  with_rounded_price(firm => {
    price = "10.0067"
    _ = firm.load([
      confirmation("A", "A", shares: 20_000, price: price, cost: "200134.00", commission: "200"),
      confirmation("B", "B", shares: 10_000, price: price, cost: "100067.00", commission: "100"),
    ])
    expect firm.disagreements() == ["A [price,cost]", "B [price,cost]"] and firm.tolerated() == []

    _ = firm.tolerate("0.33")
    expect firm.disagreements() == ["A [price,cost]"] and firm.tolerated() == ["B 0.33"]
    _ = firm.tolerate("0.66")
    expect firm.disagreements() == ["A [cost]"] and firm.tolerated() == ["B 0.33"]
    _ = firm.tolerate("0.67")
    expect firm.disagreements() == [] and firm.tolerated() == ["A 0.67", "B 0.33"]
    expect not firm.operations.get("/reports/tolerated").contains("problems")
    _ = firm.tolerate("0")
    expect firm.disagreements() == ["A [price,cost]", "B [price,cost]"] and firm.tolerated() == []
  })
}

// A confirmation of B's shares at the right price. The fund's code is its reference too.
fn for_b(cost: Str, commission: Str? = none, fee: Str? = none, net: Str? = none) -> Text {
  confirmation(
    "B",
    "B",
    shares: 10_000,
    price: "10.006667",
    cost: cost,
    commission: commission,
    fee: fee,
    net: net,
  )
}

test "each figure has the tolerance, and so does the net that they come to" {
  with_rounded_price(firm => {
    _ = firm.tolerate("1.00")
    for (said, reported, tolerated) in [
      (for_b(cost: "100066.67"), "B [commission]", ""),
      (for_b(cost: "100067.27", commission: "100.60"), "B [net]", ""),
      (for_b(cost: "100066.67", commission: "100", net: "100168.00"), "B [net]", ""),
      (for_b(cost: "100066.67", commission: "100", fee: "1.00"), "", "B 1.00"),
      (for_b(cost: "100066.67", commission: "100"), "", ""),
      (for_b(cost: "100066.67", commission: "100", fee: "1.01"), "B [fee]", ""),
      (for_b(cost: "100066.67", commission: "99"), "", "B -1.00"),
      (for_b(cost: "100066.67", commission: "100", net: "100166.66"), "", "B -0.01"),
      (for_b(cost: "100067.67", commission: "99"), "", "B 0.00"),
    ] {
      _ = firm.load([said])
      expect firm.disagreements().join("") == reported and firm.tolerated().join("") == tolerated
    }
  })
}

test "a price's difference isn't rounded, and counts for the allocated shares" {
  with_allocations(firm => {
    _ = firm.tolerate("0.01")
    _ = firm.load([confirmation("c1", "A", price: "9.9999")])
    expect firm.disagreements() == [] and firm.tolerated() == ["c1 0.00"]
    _ = firm.load([confirmation("c1", "A", price: "9.999899")])
    expect firm.disagreements() == ["c1 [price]"] and firm.tolerated() == []
    _ = firm.load([confirmation("c1", "A", shares: 1, price: "9.999899")])
    expect firm.disagreements() == ["c1 [shares,price]"]
  })
}

test "the tolerance is that of the order's broker, and excuses no other problem" {
  with_allocations(firm => {
    _ = firm.load([
      confirmation("c1", "A", cost: "1000.01"),
      confirmation("c2", "B", broker: "RIVAL", cost: "1000.01"),
    ])
    _ = firm.tolerate("1000", "RIVAL")
    expect firm.disagreements() == ["c1 [cost]", "c2 [broker,cost]"]
    _ = (firm.tolerate("0", "RIVAL"), firm.tolerate("1000"))
    expect firm.disagreements() == ["c2 [broker]"] and firm.tolerated() == ["c1 0.01"]

    _ = firm.load([confirmation("c3", "A", shares: 101)])
    expect firm.disagreements() == ["c1 [duplicate]", "c2 [broker]", "c3 [duplicate,shares]"]
    expect firm.tolerated() == []
    _ = (firm.void(1), firm.void(3))
    expect firm.tolerated() == []
  })
}

test "a confirmation moves between the reports as its day is allocated and its terms change" {
  with_firm(firm => {
    _ = (firm.ask("A", 100), firm.place(terms: `"commission_per_share":0.01`), firm.fill("x1", 100))
    _ = (firm.tolerate("0.50"), firm.load([confirmation("c1", "A", commission: "1")]))
    expect firm.disagreements() == ["c1 [no_allocation]"] and firm.tolerated() == []
    _ = firm.allocate(1)
    expect firm.disagreements() == [] and firm.tolerated() == []

    _ = firm.change_terms(`"commission_per_share":0.015`)
    expect firm.disagreements() == [] and firm.tolerated() == ["c1 -0.50"]
    _ = firm.change_terms(`"commission_per_share":0.0151`)
    expect firm.disagreements() == ["c1 [commission]"] and firm.tolerated() == []
    _ = firm.change_terms(`"commission_per_share":0.01`)
    expect firm.disagreements() == [] and firm.tolerated() == []
  })
}
