// The server starts on a database that an earlier build made and filled, and upgrades it.
import keys
import sql
import server/scenarios
import ./database { before_charges, cancel_all, first_release, is_refused, is_unmatched }
import ./main { Firm, confirmation, hire, test_keys, with_upgraded_server }

with scenarios, Keys, keys.KeyChecks = test_keys()

test "a database from before these rules takes them on, and its allocations can be corrected" {
  history: Sql = """
    insert into fund values ('A', 'Fund A', 1);
    insert into block_order (symbol, side, broker, lot_size, time_zone, placed_at, placed_by)
    values ('ACME', 'buy', 'BRK', 100, 'UTC', '2027-02-26Z', 1);
    insert into request (fund, symbol, side, shares, asked_at, asked_by, order_id)
    values ('A', 'ACME', 'buy', 500, '2027-02-26Z', 1, 1);
    insert into trading_day values (1, '2027-02-26');
    insert into fill (order_id, reference, shares, price, executed_at, trade_date, recorded_by)
    select 1, n, 100, 10, '2027-02-26 12:00Z', '2027-02-26', 1 from generate_series(1, 2) n;
    with allocated as (update block_order set allocated_through = '2027-02-26')
    insert into allocation values (1, '2027-02-26', 'A', 200, 10, 2000)
    """
  with_upgraded_server(first_release, history, () => {
    expect is_unmatched([cancel_all, "delete from allocation"])
    expect hire("tom", "trader").post("/fills/2/cancel", "").int_at("corrections") == 1
  })
}

test "what was stored before there were charges has none, and a net equal to its cost" {
  history: Sql = """
    insert into fund values ('A', 'Fund A', 1);
    insert into block_order (symbol, side, broker, lot_size, time_zone, placed_at, placed_by, allocated_through)
    values ('ACME', 'buy', 'BRK', 100, 'UTC', '2027-03-01Z', 1, '2027-03-01');
    insert into request (fund, symbol, side, shares, asked_at, asked_by, order_id)
    values ('A', 'ACME', 'buy', 500, '2027-03-01Z', 1, 1);
    insert into trading_day values (1, '2027-03-01');
    with filled as (
      insert into fill (order_id, reference, shares, price, executed_at, trade_date, recorded_by)
      values (1, 'x1', 100, 10, '2027-03-01 01:00Z', '2027-03-01', 1)),
    allocated as (insert into allocation values (1, '2027-03-01', 'A', 100, 10, 1000))
    insert into correction (order_id, trade_date, fund, fill_id, reason,
      old_shares, old_cost, new_shares, new_price, new_cost)
    values (1, '2027-03-01', 'A', 1, 'late_fill', 0, 0, 100, 10, 1000);
    insert into confirmation (broker, reference, order_id, trade_date, fund, symbol, side, shares,
      price, cost, loaded_by)
    values ('BRK', 'c1', 1, '2027-03-01', 'A', 'ACME', 'buy', 100, 10, 1000, 1)
    """
  with_upgraded_server(before_charges, history, () => {
    (tom, olga) = (hire("tom", "trader"), hire("olga", "operations"))
    firm = Firm { manager: tom, trader: tom, operations: olga }
    expect firm.lines("/orders", "commission_per_share minimum_commission fee_per_million")
      == ["0.000000 0.00 0.00"]
    for path in ["/allocations", "/confirmations"] {
      expect firm.lines(path, "commission fee net") == ["0.00 0.00 1000.00"]
    }

    expect firm.disagreements() == [] and firm.tolerated() == []
    expect firm.load([confirmation("c1", "A")]).int_at("unchanged") == 1
    expect firm.cancel(1).int_at("corrections") == 1
    expect firm.lines("/reports/corrections", "cost_change net_change")
      == ["1000.00 1000.00", "-1000.00 -1000.00"]

    // Such an order can be given terms.
    expect not tom.get("/orders/1").contains("terms_changed")
    _ = (firm.fill("x2", 100), firm.change_terms(`"minimum_commission":5`))
    expect firm.lines("/allocations", "commission net") == ["5.00 1005.00"]
  })
}

test "a request that an earlier build left out of a fill stays out" {
  history: Sql = """
    insert into fund values ('A', 'Fund A', 1), ('B', 'Fund B', 1);
    insert into block_order (symbol, side, broker, lot_size, time_zone, placed_at, placed_by)
    values ('ACME', 'buy', 'BRK', 100, 'UTC', '2027-02-26Z', 1);
    insert into request (fund, symbol, side, shares, asked_at, asked_by, order_id, withdrawn_at)
    values ('A', 'ACME', 'buy', 500, '2027-02-26Z', 1, 1, null),
      ('B', 'ACME', 'buy', 500, '2027-02-26Z', 1, 1, '2027-02-27Z');
    insert into trading_day values (1, '2027-02-26');
    insert into fill (order_id, reference, shares, price, executed_at, trade_date, recorded_by)
    values (1, 'x1', 400, 10, '2027-02-26 12:00Z', '2027-02-26', 1);
    with allocated as (update block_order set allocated_through = '2027-03-01')
    insert into allocation values (1, '2027-02-26', 'A', 400, 10, 4000)
    """
  with_upgraded_server(first_release, history, () => {
    tom = hire("tom", "trader")
    firm = Firm { manager: tom, trader: tom, operations: tom }
    expect firm.fill("x2", 101).text_at("code") == "overfilled"
    expect firm.fill("x2", 100).status() == 201
    expect firm.lines("/allocations", "fund shares") == ["A 400", "A 100"]
  })
}

test "a request that an earlier build left out of an order joins no later one" {
  // Only the first was waiting when an order for its stock and side was placed.
  history: Sql = """
    insert into fund values ('A', 'Fund A', 1), ('B', 'Fund B', 1);
    insert into block_order (symbol, side, broker, lot_size, time_zone, placed_at, placed_by, closed_at)
    values ('ACME', 'buy', 'BRK', 100, 'UTC', '2027-02-20Z', 1, '2027-02-21Z'),
      ('ACME', 'buy', 'BRK', 100, 'UTC', '2027-02-24Z', 1, '2027-02-25Z'),
      ('ACME', 'sell', 'BRK', 100, 'UTC', '2027-02-28Z', 1, null),
      ('OTHER', 'buy', 'BRK', 100, 'UTC', '2027-02-28Z', 1, null);
    insert into request (fund, symbol, side, shares, asked_at, asked_by, withdrawn_at)
    values ('A', 'ACME', 'buy', 500, '2027-02-22Z', 1, '2027-02-23Z'),
      ('B', 'ACME', 'buy', 500, '2027-02-26Z', 1, '2027-02-27Z')
    """
  with_upgraded_server(before_charges, history, () => {
    tom = hire("tom", "trader")
    firm = Firm { manager: tom, trader: tom, operations: tom }
    expect firm.place().int_at("id") == 5 and firm.lines("/requests?order_id=5", "fund") == ["B"]

    (a_stood_at, b_stood_at) = (Clock.now() - 24h * 7, Clock.now() - 24h * 3)
    expect firm.fill("x1", 100, at: a_stood_at, order_id: 5).text_at("code") == "overfilled"
    _ = (firm.fill("x1", 100, at: b_stood_at, order_id: 5), firm.allocate(1, order_id: 5))
    expect firm.lines("/allocations", "fund shares") == ["B 100"]
    expect not tom.get("/requests?fund=A").contains("order_id")
  })
}

test "the first admin loses a stored token, and can't be given another" {
  give_token: Sql = "update account set token_hash = sha256('token') where id = 1"
  with_upgraded_server(first_release, give_token, () => {
    expect is_refused("token_is_setting", [give_token])
  })
}

// Runs a scene as operations staff, on confirmations that an earlier build stored. Each row is a
// reference, a cost and whether it's been voided, and the rest is as in `confirmation`.
fn with_old_confirmations(rows: Sql, scene: fn(Firm)) {
  history: Sql = """
    insert into confirmation (broker, reference, order_id, trade_date, fund, symbol, side, shares,
      price, cost, loaded_by, voided_at)
    select 'BRK', reference, 1, '2027-03-01', 'A', 'ACME', 'buy', 100,
      10, cost, 1, case when is_voided then now() end
    from (values {rows}) old (reference, cost, is_voided)
    """
  with_upgraded_server(first_release, history, () => {
    olga = hire("olga", "operations")
    scene(Firm { manager: olga, trader: olga, operations: olga })
  })
}

test "of equal versions that an earlier build stored, the one in force or else the newest counts" {
  with_old_confirmations("('c1', 1000, true), ('c1', 1050, true), ('c1', 1000, false)", firm => {
    file = [confirmation("c1", "A")]
    expect firm.load(file).body == `{"added":0,"replaced":0,"unchanged":1,"stale":[]}`
    _ = firm.void(3)
    expect firm.load(file).body == `{"added":0,"replaced":0,"unchanged":0,"stale":[3]}`

    // Restoring one takes the place of its equal.
    _ = (firm.restore(3), firm.restore(1))
    expect firm.lines("/reports/disagreements", "id") == ["1"]
  })
}

test "a confirmation that was stored with a padded reference can be read, voided and restored" {
  with_old_confirmations("('c1 ', 1000, true), ('c1 ', 1050, false), (chr(10), 1, true)", firm => {
    expect firm.restore(1).status() == 204 and firm.restore(3).status() == 204
    expect firm.lines("/reports/disagreements", "id reference") == ["1 c1 ", `3 \n`]
    expect firm.void(1).status() == 204 and firm.lines("/reports/disagreements", "id") == ["3"]
    expect firm.lines("/confirmations", "reference") == ["c1 ", "c1 ", `\n`]
  })
}

test "so can one whose reference has an invisible character" {
  with_old_confirmations("('c1', 1000, false), (chr(65279) || 'c1', 1000, false)", firm => {
    expect firm.void(2).status() == 204 and firm.lines("/reports/disagreements", "id") == ["1"]
    expect firm.restore(2).status() == 204
    for path in ["/confirmations", "/reports/disagreements"] {
      expect firm.operations.get(path).text_at("items.1.reference") == "\u{feff}c1"
    }
  })
}

test "a fill that was stored with padding or an invisible character can be read and cancelled" {
  history: Sql = """
    insert into fund values ('A', 'Fund A', 1);
    insert into block_order (symbol, side, broker, lot_size, time_zone, placed_at, placed_by)
    values ('ACME', 'buy', 'BRK', 100, 'UTC', '2027-02-26Z', 1);
    insert into request (fund, symbol, side, shares, asked_at, asked_by, order_id)
    values ('A', 'ACME', 'buy', 500, '2027-02-26Z', 1, 1);
    insert into trading_day values (1, '2027-02-26');
    insert into fill (order_id, reference, shares, price, executed_at, trade_date, recorded_by)
    values (1, 'x1 ', 100, 10, '2027-02-26 12:00Z', '2027-02-26', 1),
      (1, 'x1' || chr(8203), 100, 10, '2027-02-26 12:00Z', '2027-02-26', 1)
    """
  with_upgraded_server(first_release, history, () => {
    tom = hire("tom", "trader")
    for index, reference in ["x1 ", "x1\u{200b}"] {
      expect tom.get("/orders/1/fills").text_at("items.{index}.reference") == reference
      expect tom.post("/fills/{index + 1}/cancel", "").text_at("reference") == reference
    }
  })
}
