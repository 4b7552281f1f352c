import keys
import server/scenarios { move_clock }
import ./main { Firm, test_keys, with_firm }

with scenarios, Keys, keys.KeyChecks = test_keys()

fn unfilled(firm: Firm, filter: Str = "") -> List<Text> {
  firm.lines("/reports/unfilled{filter}", "request_id status allocated unfilled")
}

test "a request is reported until it's filled, and again if the fill is cancelled" {
  with_firm(firm => {
    _ = (firm.ask("A", 200), firm.ask("B", 300), firm.withdraw(2))
    expect unfilled(firm) == ["1 waiting 0 200"]

    _ = (firm.place(), firm.fill("x1", 150), firm.allocate(1))
    expect unfilled(firm) == ["1 working 150 50"]

    _ = (firm.fill("x2", 50), firm.close())
    expect unfilled(firm) == []

    _ = firm.cancel(1)
    expect unfilled(firm) == ["1 closed 50 150"]
  })
}

test "a fund's oldest request is filled first" {
  with_firm(firm => {
    for shares in [100, 200, 300] { _ = firm.ask("A", shares) }
    _ = (firm.ask("B", 50, "sell"), firm.ask("A", 70, symbol: "OTHER"))
    _ = (firm.place(), firm.fill("x1", 200), firm.allocate(1))
    expect unfilled(firm, "?order_id=1") == ["2 working 100 100", "3 working 0 300"]
    expect unfilled(firm, "?fund=A&status=waiting") == ["5 waiting 0 70"]
    expect unfilled(firm, "?symbol=ACME&status=waiting") == ["4 waiting 0 50"]

    next = firm.manager.get("/reports/unfilled?limit=1").text_at("next")
    expect unfilled(firm, "?limit=1&after={next}") == ["3 working 0 300"]
  })
}

test "each status picks out just its own rows" {
  with_firm(firm => {
    _ = (firm.ask("A", 500), firm.place(), firm.close())
    _ = (firm.ask("A", 500), firm.place(), firm.fill("x1", 100, order_id: 2))
    _ = (firm.close(2), firm.ask("A", 500), firm.place())
    _ = (firm.fill("x1", 100, order_id: 3), firm.ask("A", 500, "sell"))
    statuses: List<Text> = ["closed", "unallocated", "working", "waiting"]
    expect firm.lines("/reports/unfilled", "status") == statuses
    for index, status in statuses {
      expect unfilled(firm, "?status={status}") == ["{index + 1} {status} 0 500"]
    }
  })
}

test "a closed order is unallocated until its fill is allocated or cancelled" {
  is_cancelled = each(false, true)
  with_firm(firm => {
    _ = (firm.ask("A", 500), firm.place(), firm.fill("x1", 300))
    expect unfilled(firm) == ["1 working 0 500"]

    _ = firm.close()
    expect unfilled(firm) == ["1 unallocated 0 500"]
    expect unfilled(firm, "?status=unallocated") == ["1 unallocated 0 500"]
    expect unfilled(firm, "?status=closed") == []

    _ = if is_cancelled { firm.cancel(1) } else { firm.allocate(1) }
    expect unfilled(firm) == [if is_cancelled { "1 closed 0 500" } else { "1 closed 300 200" }]
  })
}

test "only a trader takes a request out of an order that closed with no fills" {
  with_firm(firm => {
    _ = (firm.ask("A", 500), firm.place(), firm.close())
    expect unfilled(firm) == ["1 closed 0 500"]
    by_manager = firm.withdraw(1)
    expect by_manager.status() == 409 and by_manager.text_at("code") == "in_order"

    expect firm.withdraw_from_order(1).status() == 200
    expect unfilled(firm) == [] and firm.trader.get("/orders/1").int_at("requested") == 0
  })
}

// A manager asks again for whatever a closed row lacks.
test "an order's rows say closed just if allocating would give none of them more" {
  fills = [each("none", "standing", "cancelled"), each("none", "standing", "cancelled")]
  (days_allocated, is_recorded_late) = (each(0..=2), each(false, true))
  with_firm(firm => {
    _ = (firm.ask("A", 500), firm.ask("B", 50), firm.place())
    monday = Clock.now()
    move_clock(24h)
    if days_allocated > 0 { _ = firm.allocate(days_allocated) }
    if is_recorded_late { _ = firm.close() }
    for day, kind in fills {
      if kind == "none" { continue }
      id = firm.fill("x{day}", 100, at: monday + 24h * day).int_at("id")
      if kind == "cancelled" { _ = firm.cancel(id) }
    }

    // The next order's fill has no say in it.
    _ = (firm.close(), firm.ask("A", 500), firm.place())
    expect firm.fill("y1", 100, order_id: 2).status() == 201

    path = "/reports/unfilled?order_id=1"
    (statuses, figures) = (firm.lines(path, "status"), firm.lines(path, "unfilled"))
    for wanted in ["unallocated", "closed"] {
      expect firm.lines("{path}&status={wanted}", "status") == statuses.filter(s => s == wanted)
    }

    _ = firm.allocate(2)
    status = if firm.lines(path, "unfilled") == figures { "closed" } else { "unallocated" }
    expect statuses == [status, status] and firm.lines(path, "status") == ["closed", "closed"]
  })
}
