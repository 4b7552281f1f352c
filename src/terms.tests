import keys
import tasks
import server/scenarios { anonymous, move_clock }
import ./main {
  Firm, admin, confirmation, hire, is_refused_for, test_keys, with_firm, with_two_days,
}

with scenarios, Keys, keys.KeyChecks = test_keys()

fn terms_shown(firm: Firm) -> List<Text> {
  firm.lines("/orders", "commission_per_share minimum_commission fee_per_million")
}

test "a term that's given replaces the order's own, and the others stay" {
  with_firm(firm => {
    placed = firm.place(terms: `"commission_per_share":0.125,"fee_per_million":27.80`)
    expect placed.status() == 201 and not placed.contains("terms_changed")

    move_clock(1h)
    reply = firm.change_terms(`"commission_per_share":0.0125`)
    expect reply.status() == 200 and reply.body == firm.manager.get("/orders/1").body
    expect terms_shown(firm) == ["0.012500 0.00 27.80"]
    expect reply.is_time_near("terms_changed_at", 0s) and reply.int_at("terms_changed_by") == 3

    _ = (firm.ask("A", 7000), firm.ask("B", 3000))
    _ = (firm.fill("x1", 500, "10.00"), firm.fill("x2", 400, "10.09"), firm.allocate(1))
    expect firm.lines("/allocations", "fund shares cost commission fee net")
      == ["A 600 6024.00 7.50 0.17 6031.67", "B 300 3012.00 3.75 0.08 3015.83"]
  })
}

test "terms that were left out apply to a fill that's already recorded" {
  with_firm(firm => {
    for fund in ["A", "B", "C"] { _ = firm.ask(fund, 1000, "sell") }
    _ = firm.place("sell")
    _ = firm.fill("x1", 300, "20.00")
    _ = (firm.change_terms(`"commission_per_share":0.01,"minimum_commission":10`), firm.allocate(1))
    expect firm.lines("/allocations", "shares cost commission net")
      == ["100 2000.00 3.34 1996.66", "100 2000.00 3.33 1996.67", "100 2000.00 3.33 1996.67"]
    expect firm.lines("/reports/corrections", "id") == []
  })
}

test "a closed order takes new terms, and stays closed" {
  with_firm(firm => {
    _ = firm.place(terms: `"commission_per_share":0.02,"minimum_commission":25`)
    _ = (firm.ask("A", 1000), firm.fill("x1", 400))
    closed_at = firm.close().text_at("closed_at")
    reply = firm.change_terms(`"minimum_commission":0`)
    expect reply.status() == 200 and reply.text_at("closed_at") == closed_at

    _ = firm.allocate(1)
    expect firm.lines("/allocations", "commission net") == ["8.00 4008.00"]
    _ = firm.change_terms(`"minimum_commission":9`)
    expect firm.lines("/allocations", "commission net") == ["9.00 4009.00"]
  })
}

test "an order shows its latest change of terms, and the same terms again are no change" {
  with_firm(firm => {
    second = Firm { ..firm, trader: hire("tina", "trader") }
    placed = firm.place(terms: `"commission_per_share":0.01`)
    for same in ["", `"commission_per_share":0.010`] {
      reply = firm.change_terms(same)
      expect reply.status() == 200 and reply.body == placed.body
    }

    first = firm.change_terms(`"commission_per_share":0.02`)
    move_clock(1h)
    expect first.int_at("terms_changed_by") == 3
    expect second.change_terms(`"commission_per_share":0.02`).body == first.body

    latest = second.change_terms(`"commission_per_share":0.01`)
    expect latest.int_at("terms_changed_by") == 5 and latest.is_time_near("terms_changed_at", 0s)
    expect firm.lines("/orders", "terms_changed_by terms_changed_at")
      == ["5 {latest.text_at("terms_changed_at")}"]
  })
}

test "a bad term, a null or another field is refused by its name, and changes nothing" {
  with_firm(firm => {
    placed = firm.place(terms: `"commission_per_share":0.01`)
    for (field, values) in [
      ("commission_per_share", "-0.01 100.000001 0.0000001 0.01000000000000000001 null"),
      ("minimum_commission", `-0.01 1000000.01 0.001 null true {} []`),
      ("fee_per_million", "-0.01 100000.01 0.001 null"),
      ("broker", `"BRK" "RIVAL" null`),
      ("lot_size", "1"),
      ("time_zone", `"UTC"`),
      ("terms_changed_by", "1"),
    ] {
      good = if field == "commission_per_share" {
        "fee_per_million"
      } else {
        "commission_per_share"
      }

      for value in values.words() {
        expect is_refused_for(firm.change_terms("\"{good}\":0.02,\"{field}\":{value}"), field)
      }
    }

    for body in ["null", "[]", "1", `{"fee_per_million":1`] {
      expect firm.trader.post("/orders/1/terms", body).status() == 400
    }

    expect firm.trader.get("/orders/1").body == placed.body
  })
}

test "each term has its whole range" {
  with_firm(firm => {
    most = `"commission_per_share":100,"minimum_commission":1000000,"fee_per_million":100000`
    _ = (firm.place(), firm.change_terms(most))
    expect terms_shown(firm) == ["100.000000 1000000.00 100000.00"]
    _ = firm.change_terms(`"commission_per_share":0.000001,"fee_per_million":0`)
    expect terms_shown(firm) == ["0.000001 1000000.00 0.00"]
  })
}

test "only a trader changes terms, and only those of an order that exists" {
  with_firm(firm => {
    (placed, body) = (firm.place(), `{"minimum_commission":1}`)
    for client in [firm.manager, firm.operations, admin()] {
      expect client.post("/orders/1/terms", body).status() == 403
    }

    expect anonymous().post("/orders/1/terms", body).status() == 401
    expect firm.trader.post("/orders/2/terms", each(body, `{}`)).status() == 404
    expect firm.trader.get("/orders/1").body == placed.body
  })
}

// ## Days that are already allocated

test "new terms correct every allocated day, and its confirmations are checked against them" {
  with_two_days(firm => {
    before = firm.allocations()
    _ = firm.load([confirmation("c1", "A", commission: "1.25"), confirmation("c2", "B")])
    expect firm.disagreements() == ["c1 [commission]"]

    move_clock(24h)
    _ = (firm.fill("x3", 200), firm.change_terms(`"commission_per_share":0.0125`))
    expect firm.allocations() == before
    expect firm.lines("/allocations", "commission net") == List.filled<Text>(4, "1.25 1001.25")
    expect firm.disagreements() == ["c2 [commission]"]

    fields = "reason trade_date fund shares_change cost_change old_commission net_change"
    expect firm.lines("/reports/corrections", fields) == [
      "changed_terms 2027-03-01 A 0 0.00 0.00 1.25",
      "changed_terms 2027-03-01 B 0 0.00 0.00 1.25",
      "changed_terms 2027-03-02 A 0 0.00 0.00 1.25",
      "changed_terms 2027-03-02 B 0 0.00 0.00 1.25",
    ]
    expect not firm.operations.get("/reports/corrections").contains("fill_id")
    expect firm.lines("/reports/corrections?fill_id=1", "id") == []
  })
}

test "only an allocation whose charges change is corrected, each time that they do" {
  with_firm(firm => {
    _ = (firm.ask("C", 500), firm.ask("A", 500), firm.place(terms: `"commission_per_share":0.01`))
    _ = (firm.fill("x1", 200), firm.allocate(1))
    for minimum in ["2", "2.01", "2.01", "0"] {
      expect firm.change_terms("\"minimum_commission\":{minimum}").status() == 200
    }

    expect firm.lines("/reports/corrections", "fund old_commission new_commission")
      == ["C 1.00 1.01", "C 1.01 1.00"]
  })
}

// ## Races and failures

test "changes of terms at the same time all count, whatever else they race with" {
  with_firm(firm => {
    _ = (firm.ask("A", 500), firm.place(), firm.fill("x1", 300, "99"))
    statuses = simulate(only: [], () => tasks.map_index(5, i => match i {
      0 => firm.allocate(1).status()
      1 => firm.change_terms(`"commission_per_share":0.01`).status()
      2 => firm.fill("x2", 200).status()
      3 => firm.change_terms(`"fee_per_million":100`).status()
      else => firm.cancel(1).status()
    }))

    expect statuses == [200, 200, 201, 200, 200]
    expect firm.lines("/allocations", "shares cost commission fee") == ["200 2000.00 2.00 0.20"]
  })
}

test "new terms, their charges and their corrections are saved together, whatever fails" {
  set_time_limit(5m)
  with_firm(firm => {
    _ = (firm.ask("A", 500), firm.place(), firm.fill("x1", 300), firm.allocate(1))
    reply = simulate(() => firm.change_terms(`"minimum_commission":5`))
    order = firm.trader.get("/orders/1")
    is_changed = order.contains("terms_changed_at")
    expect is_changed or reply.end is not :status(200)

    commission = if is_changed { "5.00" } else { "0.00" }
    expect order.json_at("minimum_commission") == commission
    expect firm.lines("/allocations", "commission") == [commission]
    expect firm.lines("/reports/corrections", "id").size == if is_changed { 1 } else { 0 }
  })
}

test "a change that's sent again with its key doesn't undo a later one" {
  with_two_days(firm => {
    retrying = Firm { ..firm, trader: firm.trader.with_header("idempotency-key", "first change") }
    first = retrying.change_terms(`"minimum_commission":2`)
    _ = firm.change_terms(`"minimum_commission":4`)
    expect retrying.change_terms(`"minimum_commission":2`).body == first.body
    expect terms_shown(firm) == ["0.000000 4.00 0.00"]
    expect firm.lines("/reports/corrections", "id").size == 8
  })
}
