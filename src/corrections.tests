import keys
import server/scenarios { move_clock }
import ./main { Firm, test_keys, with_firm }

with scenarios, Keys, keys.KeyChecks = test_keys()

fn corrections(firm: Firm, filter: Str = "") -> List<Text> {
  fields = "reason trade_date fund old_shares new_shares shares_change cost_change"
  firm.lines("/reports/corrections{filter}", fields)
}

test "a fill that's recorded late corrects its own day and the days after" {
  with_firm(firm => {
    _ = (firm.ask("A", 500), firm.ask("B", 500), firm.place())
    yesterday = Clock.now()
    move_clock(24h)
    expect firm.fill("x2", 100, "11").int_at("corrections") == 0
    _ = firm.allocate(2)
    expect corrections(firm) == []

    expect firm.fill("x1", 100, "10", at: yesterday).int_at("corrections") == 3
    expect corrections(firm) == [
      "late_fill 2027-03-01 A 0 100 100 1000.00",
      "late_fill 2027-03-02 A 100 0 -100 -1100.00",
      "late_fill 2027-03-02 B 0 100 100 1100.00",
    ]
    expect corrections(firm, "?order_id=1&fill_id=2&fund=B").size == 1
  })
}
