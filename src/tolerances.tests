import keys
import tasks
import server/scenarios
import ./main { Firm, is_refused_for, test_keys, with_firm }

with scenarios, Keys, keys.KeyChecks = test_keys()

fn tolerance_of(firm: Firm, broker: Str) -> Text {
  firm.manager.get("/brokers/{broker}/tolerance").body
}

test "a broker's tolerance is 0 until it's set, and needs no order" {
  with_firm(firm => {
    expect tolerance_of(firm, "BRK") == `{"amount":0.00}`
    for amount in ["0.01", "0.00", "1000.00"] {
      expect firm.tolerate(amount).status() == 204
      expect tolerance_of(firm, "BRK") == "\{\"amount\":{amount}}"
    }

    expect tolerance_of(firm, "OTHER") == `{"amount":0.00}`
  })
}

test "a bad amount, a bad code or a trader changes no tolerance" {
  with_firm(firm => {
    for amount in ["0.001", "-0.01", "1000.01", "null"] {
      expect is_refused_for(firm.tolerate(amount), "amount")
    }

    expect is_refused_for(firm.operations.put("/brokers/BRK/tolerance", `{}`), "amount")
    expect firm.tolerate("1", "brk").status() == 404
    expect firm.trader.put("/brokers/BRK/tolerance", `{"amount":1}`).status() == 403
    expect tolerance_of(firm, "BRK") == `{"amount":0.00}`
  })
}

test "of first tolerances that are set at once, one stands" {
  with_firm(firm => {
    statuses = simulate(only: [], () => tasks.map_index(3, i => firm.tolerate("{i + 1}").status()))
    expect statuses == [204, 204, 204]
    expect firm.manager.get("/brokers/BRK/tolerance").json_at("amount") is "1.00" | "2.00" | "3.00"
  })
}
