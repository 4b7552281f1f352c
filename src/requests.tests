import keys
import random
import tasks
import server/scenarios { move_clock }
import ./main { Firm, admin, hire, is_refused_for, test_keys, with_firm }

with scenarios, Keys, keys.KeyChecks = test_keys()

test "a manager asks and withdraws only for their own funds" {
  with_firm(firm => {
    other = Firm { ..firm, manager: hire("bo", "manager") }
    expect firm.ask("A", 500).status() == 201
    expect other.ask("A", 500).status() == 403
    expect other.withdraw(1).status() == 404

    // The fund's requests go with it to its new manager.
    expect admin().put("/funds/A/manager", `{"manager_id":5}`).status() == 200
    expect firm.withdraw(1).status() == 404
    expect other.withdraw(1).is_time_near("withdrawn_at", 0s)
  })
}

test "a request for a fund that doesn't exist says so" {
  with_firm(firm => {
    mistyped = firm.ask("NOPE", 500)
    expect is_refused_for(mistyped, "fund")
    expect mistyped.text_at("error") == "fund: there's no such fund"

    expect Firm { ..firm, manager: hire("bo", "manager") }.ask("A", 500).status() == 403
    expect Firm { ..firm, manager: firm.trader }.ask("NOPE", 500).status() == 403
    expect firm.lines("/requests", "id") == []
  })
}

test "a manager is forbidden a fund only if another may ask for it, and an unknown one is named" {
  with_firm(firm => {
    managers = [firm, Firm { ..firm, manager: hire("bo", "manager") }]
    _ = admin().put("/funds/B/manager", `{"manager_id":5}`)
    for fund in firm.lines("/funds", "code") {
      expect managers.map(one => one.ask(fund, 1).status()).sorted() == [201, 403]
    }

    // The larger size would be refused anyway, since it would make the order too large.
    for fund in ["D", "AB", "A.", "ACME", "a", ""] {
      for shares in [1, 1_000_000_000] {
        for reply in managers.map(one => one.ask(fund, shares)) {
          expect is_refused_for(reply, "fund")
        }
      }
    }

    expect firm.lines("/requests", "fund") == ["A", "B", "C"]
  })
}

test "a trader takes a request out of an order, unless there has been a fill since" {
  with_firm(firm => {
    _ = (firm.ask("A", 500), firm.place(), firm.fill("x1", 100), firm.ask("B", 50_000))
    expect firm.withdraw_from_order(1).text_at("code") == "has_fills"
    expect firm.withdraw_from_order(2, order_id: 2).status() == 404
    expect firm.withdraw_from_order(2).status() == 200

    expect firm.fill("x2", 401).text_at("code") == "overfilled"
    _ = (firm.fill("x2", 400), firm.allocate(1))
    expect firm.lines("/allocations", "fund shares") == ["A 500"]
  })
}

test "a withdrawn request shares in a fill from while it stood, though that's recorded late" {
  with_firm(firm => {
    _ = (firm.ask("A", 500), firm.ask("B", 500), firm.place())
    executed_at = Clock.now()
    expect firm.withdraw_from_order(2).status() == 200
    expect firm.fill("x1", 600, at: executed_at).status() == 201

    // The rest of B's request stays withdrawn.
    expect firm.fill("x2", 201).text_at("code") == "overfilled"
    _ = (firm.fill("x2", 200), firm.allocate(1))
    expect firm.lines("/allocations", "fund shares") == ["A 500", "B 300"]
  })
}

// A and B ask for 500 each, and B's manager withdraws before the order is placed. The scene is
// given a time at which both requests stood.
fn with_early_withdrawal(scene: fn(Firm, Moment)) {
  with_firm(firm => {
    _ = (firm.ask("A", 500), firm.ask("B", 500))
    both_stood_at = Clock.now()
    withdrawn_at = firm.withdraw(2).text_at("withdrawn_at")
    expect firm.place().int_at("requested") == 500
    scene(firm, both_stood_at)
    expect firm.lines("/requests?fund=B", "order_id withdrawn_at") == ["1 {withdrawn_at}"]
  })
}

test "a request that's withdrawn before its order is entered shares in a fill from while it stood" {
  with_early_withdrawal((firm, both_stood_at) => {
    _ = (firm.fill("x1", 400, at: both_stood_at), firm.allocate(1))
    expect firm.lines("/allocations", "fund shares cost") == ["A 200 2000.00", "B 200 2000.00"]
    expect firm.lines("/reports/unfilled", "fund unfilled") == ["A 300"]

    _ = firm.fill("x2", 300)
    expect firm.lines("/allocations", "fund shares cost") == ["A 500 5000.00", "B 200 2000.00"]
  })
}

test "a request that's withdrawn before its order is entered makes room in that order alone" {
  with_early_withdrawal((firm, both_stood_at) => {
    too_many = firm.fill("x1", 1100, at: both_stood_at)
    expect too_many.status() == 409 and too_many.text_at("code") == "overfilled"
    expect firm.fill("x1", 600, at: both_stood_at).status() == 201
    _ = firm.allocate(1)
    expect firm.lines("/allocations", "fund shares cost") == ["A 300 3000.00", "B 300 3000.00"]

    _ = (firm.close(), firm.place())
    in_second = firm.fill("y1", 100, at: both_stood_at, order_id: 2)
    expect in_second.status() == 409 and in_second.text_at("code") == "overfilled"
  })
}

test "a request that's withdrawn before its order is entered has no say in later fills" {
  with_firm(firm => {
    _ = (firm.ask("B", 100_000), firm.withdraw(1))
    _ = (firm.ask("A", 500), firm.ask("B", 500), firm.place())
    _ = (firm.fill("x1", 300), firm.allocate(1))
    expect firm.lines("/allocations", "fund shares") == ["A 200", "B 100"]
  })
}

// Two stocks have the same requests, withdrawals and fills. One's order is entered before them all,
// and the other's after them all. Then the fills are recorded, in any sequence.
test "when an order is entered makes no difference to who gets its fills" (seed: u64) {
  set_time_limit(5m)
  with_firm(firm => {
    var rng = random.new(seed), pairs = List<(Int, Int)>(), fills = List<(Int, Moment)>()
    _ = firm.place(symbol: "EARLY")
    for _ in 0..12 {
      if pairs.is_empty() or rng.below(3) == 0 {
        (fund, shares) = (["A", "B", "C"][rng.below(3)], 50 * (1 + rng.below(10)))
        early_id = firm.ask(fund, shares, symbol: "EARLY").int_at("id")
        pairs.push((early_id, firm.ask(fund, shares).int_at("id")))
      } else if rng.below(2) == 0 {
        (early_id, late_id) = pairs[rng.below(pairs.size)]
        expect firm.withdraw_from_order(early_id).status() == 200
        expect firm.withdraw(late_id).status() == 200
      } else {
        fills.push((50 * (1 + rng.below(6)), Clock.now()))
      }
    }

    expect firm.place().int_at("requested") == firm.trader.get("/orders/1").int_at("requested")
    rng.shuffle(edit fills)
    for index, (shares, at) in fills {
      statuses = [1, 2].map(id => firm.fill("x{index}", shares, at: at, order_id: id).status())
      expect statuses == [201, 201] or statuses == [409, 409]
    }

    allocated = [1, 2].map(id => {
      expect firm.allocate(1, order_id: id).status() == 200
      firm.lines("/allocations?order_id={id}", "fund shares cost")
    })

    expect allocated[0] == allocated[1]
  })
}

test "a fund can't leave a fill while the broker cancels and rebooks it" {
  with_firm(firm => {
    _ = (firm.ask("A", 500), firm.ask("B", 500), firm.place())
    executed_at = Clock.now()
    _ = (firm.fill("x1", 400, "50", at: executed_at), firm.allocate(1), firm.cancel(1))
    expect firm.withdraw_from_order(2).status() == 200
    _ = firm.fill("x2", 400, "50.01", at: executed_at)
    expect firm.lines("/allocations", "fund shares") == ["A 200", "B 200"]
  })
}

test "what a withdrawn request got counts toward the one that replaced it" {
  with_firm(firm => {
    _ = (firm.ask("A", 50_000), firm.place())
    executed_at = Clock.now()
    _ = (firm.withdraw_from_order(1), firm.ask("A", 500))
    _ = (firm.fill("x1", 400, at: executed_at), firm.allocate(1))
    expect firm.lines("/reports/unfilled", "request_id unfilled") == ["2 100"]
    expect firm.fill("x2", 101).text_at("code") == "overfilled"
  })
}

test "a withdrawn request that has shared in a fill counts toward its order's size" {
  with_firm(firm => {
    _ = (firm.ask("A", 1_000_000_000), firm.place())
    executed_at = Clock.now()
    _ = (firm.withdraw_from_order(1), firm.ask("B", 1))
    expect firm.fill("x1", 100, at: executed_at).text_at("code") == "order_full"

    _ = firm.withdraw_from_order(2)
    expect firm.fill("x1", 100, at: executed_at).status() == 201
    expect firm.ask("B", 1).text_at("code") == "order_full"
  })
}

test "a cancellation is refused if it would leave shares for a fund that had withdrawn" {
  with_firm(firm => {
    _ = (firm.ask("A", 500), firm.ask("B", 500), firm.place())
    monday = Clock.now()
    move_clock(27h)
    _ = firm.withdraw_from_order(2)
    _ = (firm.fill("x1", 10, at: monday), firm.fill("x2", 100, at: monday + 24h))
    move_clock(2h)
    too_many = firm.fill("x3", 491)
    expect too_many.status() == 409 and too_many.text_at("code") == "overfilled"
    expect firm.fill("x3", 490).status() == 201 and firm.allocate(2).status() == 200
    expect firm.lines("/allocations", "trade_date fund shares")
      == ["2027-03-01 A 10", "2027-03-02 A 490", "2027-03-02 B 100"]

    // Without x1, the lot in x2 goes to A and not to B, and then A hasn't room for x3.
    paths = ["/orders/1/fills", "/allocations", "/reports/corrections"]
    before = paths.map(path => firm.trader.get(path).body)
    refusal = firm.cancel(1)
    expect refusal.status() == 409 and refusal.text_at("code") == "no_room"
    expect refusal.text_at("error")
      == "Without that fill, a later one on 2027-03-02 would have shares that no fund was waiting for."
    expect paths.map(path => firm.trader.get(path).body) == before
  })
}

test "a late fill is refused if its leftover lot would go to a fund that then has no room" {
  with_firm(firm => {
    _ = (firm.ask("A", 500), firm.ask("B", 500), firm.place())
    both_stood_at = Clock.now()
    _ = (firm.withdraw_from_order(2), firm.fill("x1", 500))
    late = firm.fill("x2", 100, at: both_stood_at)
    expect late.status() == 409 and late.text_at("code") == "overfilled"
    _ = firm.allocate(1)
    expect firm.lines("/allocations", "fund shares") == ["A 500"]
  })
}

test "a request can't be backdated" {
  with_firm(firm => {
    body = `{"fund":"A","symbol":"ACME","side":"buy","shares":1,"asked_at":"2027-01-01T00:00:00Z"}`
    expect firm.manager.post("/requests", body).status() == 400
    expect firm.ask("A", 1).is_time_near("asked_at", 0s)
  })
}

test "the requests for one order come to at most a billion shares" {
  with_firm(firm => {
    for shares in [0, -100, 1_000_000_001] { expect firm.ask("A", shares).status() == 400 }
    expect firm.ask("A", 1_000_000_000).status() == 201
    expect firm.ask("B", 1).text_at("code") == "order_full"
    expect firm.ask("B", 1, "sell").status() == 201

    _ = firm.withdraw(1)
    expect firm.ask("B", 1).status() == 201
    expect firm.trader.get("/requests?fund=B&symbol=ACME").int_at("items.size") == 2
  })
}

test "a retry doesn't ask twice, even if a reply is lost" {
  with_firm(firm => {
    retrying = Firm { ..firm, manager: firm.manager.with_header("idempotency-key", "k") }
    _ = simulate(only: [:lost_reply], () => retrying.ask("A", 500))
    expect retrying.ask("A", 500).status() == 201
    expect firm.trader.get("/requests").int_at("items.size") == 1
  })
}

test "a request that's withdrawn as an earlier fill comes in shares in it, whichever is first" {
  with_firm(firm => {
    _ = (firm.ask("A", 500), firm.ask("B", 500), firm.place(), firm.allocate(1))
    executed_at = Clock.now()
    statuses = simulate(only: [], () => tasks.map_index(2, i => match i {
      0 => firm.withdraw_from_order(2).status()
      else => firm.fill("x1", 200, at: executed_at).status()
    }))

    is_withdrawn = firm.trader.get("/orders/1").int_at("requested") == 500
    expect statuses == [if is_withdrawn { 200 } else { 409 }, 201]
    expect firm.lines("/allocations", "fund shares") == ["A 100", "B 100"]
  })
}

test "a request that's withdrawn as its order is entered shares in a fill, whichever is first" {
  with_firm(firm => {
    _ = (firm.ask("A", 500), firm.ask("B", 500))
    executed_at = Clock.now()
    statuses = simulate(only: [], () => tasks.map_index(2, i => match i {
      0 => firm.withdraw(2).status()
      else => firm.place().status()
    }))

    is_withdrawn = firm.trader.get("/orders").int_at("items.0.requested") == 500
    expect statuses == [if is_withdrawn { 200 } else { 409 }, 201]

    // An order that has to be tried again gets a new id.
    id = firm.trader.get("/orders").int_at("items.0.id")
    _ = firm.fill("x1", 200, at: executed_at, order_id: id)
    _ = firm.allocate(1, order_id: id)
    expect firm.lines("/allocations", "fund shares") == ["A 100", "B 100"]
  })
}

test "a request that's made as a fill comes in has no part in it" {
  with_firm(firm => {
    _ = (firm.ask("A", 500), firm.place(), firm.allocate(1))
    executed_at = Clock.now()
    statuses = simulate(only: [], () => tasks.map_index(2, i => match i {
      0 => firm.ask("B", 500).status()
      else => firm.fill("x1", 200, at: executed_at).status()
    }))

    expect statuses == [201, 201] and firm.lines("/allocations", "fund shares") == ["A 200"]
  })
}
