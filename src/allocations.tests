import keys
import server/scenarios { move_clock, wait }
import ./main { test_keys, with_firm }

with scenarios, Keys, keys.KeyChecks = test_keys()

test "each day's fills are divided by open demand, at that day's average price" {
  with_firm(firm => {
    _ = (firm.ask("A", 5000), firm.ask("B", 3000), firm.ask("C", 2000), firm.place())
    _ = (firm.fill("x1", 300, "10"), firm.fill("x2", 400, "10.015"))
    move_clock(24h)
    _ = firm.fill("x3", 700, "11")
    expect firm.allocations() == []

    expect firm.allocate(1).int_at("allocated") == 700
    expect firm.allocate(3).text_at("code") == "in_future"
    expect firm.allocate(2).int_at("allocated") == 1400
    expect firm.allocate(1).text_at("allocated_through") == "2027-03-02"

    // A had the leftover lot on the first day, so C has it on the second.
    expect firm.allocations() == [
      "2027-03-01 A 400 10.008571 4003.43",
      "2027-03-01 B 200 10.008571 2001.71",
      "2027-03-01 C 100 10.008571 1000.86",
      "2027-03-02 A 300 11.000000 3300.00",
      "2027-03-02 B 200 11.000000 2200.00",
      "2027-03-02 C 200 11.000000 2200.00",
    ]
    expect firm.lines("/allocations?order_id=1&fund=C&trade_date=2027-03-02", "shares") == ["200"]
  })
}

test "a fund has no part in an earlier fill, even one that's recorded after it asked" {
  with_firm(firm => {
    _ = (firm.ask("B", 1000), firm.place())
    earlier = Clock.now()
    wait(1s)
    _ = (firm.ask("A", 1000), firm.fill("x2", 600, "12"), firm.fill("x1", 500, "10", at: earlier))
    wait(1s)
    _ = (firm.ask("C", 1000), firm.allocate(1))
    expect firm.allocations()
      == ["2027-03-01 A 400 11.090909 4436.36", "2027-03-01 B 700 11.090909 7763.64"]
  })
}

test "a fund gains nothing by splitting its request, and a tie goes to whoever asked first" {
  with_firm(firm => {
    _ = (firm.ask("C", 100), firm.ask("A", 200), firm.ask("C", 100), firm.place())
    _ = (firm.fill("x1", 100), firm.allocate(1))
    expect firm.allocations() == ["2027-03-01 C 100 10.000000 1000.00"]
  })
}

test "a day's charges are split by shares, and added to a buy or taken from a sale" {
  (side, net_of_a, net_of_b) = each(("buy", "6031.67", "3015.83"), ("sell", "6016.33", "3008.17"))
  with_firm(firm => {
    _ = (firm.ask("A", 7000, side), firm.ask("B", 3000, side))
    _ = firm.place(side, terms: `"commission_per_share":0.0125,"fee_per_million":27.80`)
    _ = (firm.fill("x1", 500, "10.00"), firm.fill("x2", 400, "10.09"), firm.allocate(1))
    expect firm.lines(
      each("/allocations", "/reports/unconfirmed"),
      "fund shares cost commission fee net",
    ) == ["A 600 6024.00 7.50 0.17 {net_of_a}", "B 300 3012.00 3.75 0.08 {net_of_b}"]
  })
}

test "each day with a fill pays the minimum, and its odd cent goes to whoever asked first" {
  with_firm(firm => {
    _ = (firm.ask("C", 500), firm.ask("A", 500), firm.place(terms: `"minimum_commission":0.05`))
    _ = firm.fill("x1", 200)
    move_clock(48h)
    _ = (firm.fill("x2", 100), firm.allocate(3))
    expect firm.lines("/allocations", "trade_date fund commission")
      == ["2027-03-01 A 0.02", "2027-03-01 C 0.03", "2027-03-03 C 0.05"]
  })
}

test "a fee is worked out from the cost once that's rounded" {
  with_firm(firm => {
    _ = (firm.ask("A", 1), firm.place(terms: `"fee_per_million":25`))
    _ = (firm.fill("x1", 1, "199.995"), firm.allocate(1))
    expect firm.lines("/allocations", "cost fee net") == ["200.00 0.01 200.01"]
  })
}

test "the dearest terms fit the largest order at the highest price" {
  with_firm(firm => {
    _ = firm.ask("A", 1_000_000_000)
    _ = firm.place(terms: `"commission_per_share":100,"fee_per_million":100000`)
    _ = (firm.fill("x1", 1_000_000_000, "10000000"), firm.allocate(1))
    expect firm.lines("/allocations", "net") == ["11000100000000000.00"]
    _ = firm.cancel(1)
    expect firm.lines("/reports/corrections", "net_change") == ["-11000100000000000.00"]
  })
}

test "a fill for a day that's already allocated is allocated at once" {
  with_firm(firm => {
    _ = (firm.ask("A", 500), firm.ask("B", 500), firm.place(), firm.allocate(1))
    _ = (firm.fill("x1", 100, "10"), firm.fill("x2", 137, "11"))
    expect firm.lines("/allocations", "fund shares cost") == ["A 137 1449.19", "B 100 1057.81"]
  })
}
