import keys
import tasks
import server/scenarios { move_clock }
import ./main { Firm, test_keys, with_firm }

with scenarios, Keys, keys.KeyChecks = test_keys()

fn corrections(firm: Firm, filter: Str = "") -> List<Text> {
  fields = "reason trade_date fund old_shares new_shares shares_change cost_change"
  firm.lines("/reports/corrections{filter}", fields)
}

test "a fill that's recorded late corrects its own day and the days after" {
  with_firm(firm => {
    _ = (firm.ask("A", 500), firm.ask("B", 500), firm.place())
    yesterday = Clock.now()
    move_clock(24h)
    expect firm.fill("x2", 100, "11").int_at("corrections") == 0
    _ = firm.allocate(2)
    expect corrections(firm) == []

    expect firm.fill("x1", 100, "10", at: yesterday).int_at("corrections") == 3
    expect corrections(firm) == [
      "late_fill 2027-03-01 A 0 100 100 1000.00",
      "late_fill 2027-03-02 A 100 0 -100 -1100.00",
      "late_fill 2027-03-02 B 0 100 100 1100.00",
    ]
    expect corrections(firm, "?order_id=1&fill_id=2&fund=B").size == 1
  })
}

test "a cancelled fill takes back shares, and reprices those that are left" {
  with_firm(firm => {
    _ = (firm.ask("A", 600), firm.ask("B", 300), firm.place())
    _ = (firm.fill("x1", 200, "10"), firm.fill("x2", 100, "13"), firm.allocate(1))
    expect firm.cancel(2).int_at("corrections") == 2
    expect corrections(firm) == [
      "cancelled_fill 2027-03-01 A 200 100 -100 -1200.00",
      "cancelled_fill 2027-03-01 B 100 100 0 -100.00",
    ]
    expect firm.lines("/reports/corrections?fund=B", "old_price new_price")
      == ["11.000000 10.000000"]

    expect firm.cancel(2).text_at("code") == "already_cancelled" and firm.cancel(3).status() == 404
    expect firm.cancel(1).int_at("corrections") == 2
    expect firm.allocations() == [] and firm.trader.get("/orders/1").int_at("filled") == 0
  })
}

test "a cancellation corrects later days, but not earlier ones, even once the order is closed" {
  with_firm(firm => {
    _ = (firm.ask("A", 500), firm.ask("B", 500), firm.ask("C", 500), firm.place())
    for day in 1..=3 {
      _ = (firm.fill("x{day}", 100), firm.allocate(day))
      move_clock(24h)
    }

    _ = (firm.close(), firm.cancel(2))
    expect corrections(firm) == [
      "cancelled_fill 2027-03-02 B 100 0 -100 -1000.00",
      "cancelled_fill 2027-03-03 B 0 100 100 1000.00",
      "cancelled_fill 2027-03-03 C 100 0 -100 -1000.00",
    ]
  })
}

test "a fill that's cancelled before it's allocated needs no corrections, and frees its demand" {
  with_firm(firm => {
    _ = (firm.ask("A", 100), firm.place(), firm.fill("x1", 100, "99"))
    expect firm.cancel(1).int_at("corrections") == 0
    expect firm.fill("x1", 100).text_at("code") == "already_recorded"
    _ = (firm.fill("x2", 100), firm.allocate(1))
    expect firm.allocations() == ["2027-03-01 A 100 10.000000 1000.00"]
  })
}

test "a fill that's cut and recorded again goes to the same requests, and not to a later one" {
  with_firm(firm => {
    _ = (firm.ask("A", 500), firm.ask("B", 500), firm.place())
    executed_at = Clock.now()
    _ = (firm.fill("x1", 400, at: executed_at), firm.allocate(1), firm.ask("C", 5000))
    _ = (firm.cancel(1), firm.fill("x2", 300, at: executed_at))
    expect firm.lines("/allocations", "fund shares cost") == ["A 200 2000.00", "B 100 1000.00"]
    expect firm.lines("/reports/corrections", "reason fund old_shares new_shares") == [
      "cancelled_fill A 200 0",
      "cancelled_fill B 200 0",
      "late_fill A 0 200",
      "late_fill B 0 100",
    ]
  })
}

const ten_or_a_cent_each: Str = `"commission_per_share":0.01,"minimum_commission":10`

test "a sale's net may be negative, and a late fill corrects its charges" {
  with_firm(firm => {
    for fund in ["A", "B", "C"] { _ = firm.ask(fund, 1000, "sell") }
    _ = (
      firm.place("sell", terms: ten_or_a_cent_each),
      firm.fill("x1", 300, "0.01"),
      firm.allocate(1),
    )
    fields = "shares cost commission net"
    expect firm.lines("/allocations", fields)
      == ["100 1.00 3.34 -2.34", "100 1.00 3.33 -2.33", "100 1.00 3.33 -2.33"]

    _ = firm.fill("x2", 900, "0.01")
    expect firm.lines("/allocations", fields) == List.filled<Text>(3, "400 4.00 4.00 0.00")
    expect firm.lines("/reports/corrections", "old_net new_net net_change")
      == ["-2.34 0.00 2.34", "-2.33 0.00 2.33", "-2.33 0.00 2.33"]
  })
}

test "a fund gets a correction even if only its commission changes" {
  with_firm(firm => {
    _ = (firm.ask("A", 1000), firm.ask("B", 1000), firm.place(terms: ten_or_a_cent_each))
    _ = (firm.fill("x1", 100), firm.fill("x2", 100), firm.allocate(1))
    expect firm.lines("/allocations", "shares commission") == ["100 5.00", "100 5.00"]

    expect firm.cancel(2).int_at("corrections") == 2 and firm.cancel(1).int_at("corrections") == 1
    fields = "fund shares_change cost_change old_commission new_commission net_change"
    expect firm.lines("/reports/corrections", fields) == [
      "A 0 0.00 5.00 10.00 5.00",
      "B -100 -1000.00 5.00 0.00 -1005.00",
      "A -100 -1000.00 10.00 0.00 -1010.00",
    ]
  })
}

test "cancelling, filling and allocating at the same time come to the same result" {
  with_firm(firm => {
    _ = (firm.ask("A", 500), firm.ask("B", 500), firm.place(), firm.fill("x1", 300, "99"))
    statuses = simulate(only: [], () => tasks.map_index(4, i => match i {
      0 => firm.allocate(1).status()
      1 => firm.fill("x2", 200).status()
      else => firm.cancel(1).status()
    }))

    expect statuses.sorted() == [200, 200, 201, 409]
    expect firm.lines("/allocations", "fund shares cost") == ["A 100 1000.00", "B 100 1000.00"]
  })
}

test "a cancellation and its corrections are saved together, whatever fails" {
  set_time_limit(5m)
  with_firm(firm => {
    _ = (firm.ask("A", 500), firm.place(), firm.fill("x1", 300), firm.allocate(1))
    _ = simulate(() => firm.cancel(1))
    is_cancelled = firm.trader.get("/orders/1").int_at("filled") == 0
    expect corrections(firm).size == if is_cancelled { 1 } else { 0 }
    expect firm.allocations().size == if is_cancelled { 0 } else { 1 }
  })
}

test "fills that are cancelled at the same time are corrected one after the other" {
  with_firm(firm => {
    _ = (firm.ask("A", 900), firm.place(), firm.allocate(1))
    for reference in ["x1", "x2", "x3"] { _ = firm.fill(reference, 100) }
    statuses = simulate(only: [], () => tasks.map_index(3, i => firm.cancel(i + 1).status()))
    expect statuses == [200, 200, 200]
    expect firm.lines("/reports/corrections", "old_shares new_shares")
      == ["0 100", "100 200", "200 300", "300 200", "200 100", "100 0"]
  })
}
