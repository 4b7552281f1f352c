// The server starts on a database that an earlier build made and filled, and upgrades it.
import keys
import sql
import server/scenarios
import ./database { before_charges, cancel_all, first_release, is_refused, is_unmatched }
import ./main { confirmation, test_keys, with_upgraded_server }

with scenarios, Keys, keys.KeyChecks = test_keys()

// ## Old rows
// They use only the first release's columns, and the first admin made them all.

const old_funds: Sql =
  "insert into fund (code, name, manager_id) values ('A', 'A', 1), ('B', 'B', 1)"

// The funds A and B, and an open order to buy ACME, with A's request for 500. All of it, and all of
// the order's fills, are from 2027-02-26.
fn old_order() -> List<Sql> {
  [
    old_funds,
    """
      insert into block_order (symbol, side, broker, lot_size, time_zone, placed_at, placed_by)
      values ('ACME', 'buy', 'BRK', 100, 'UTC', '2027-02-26Z', 1)
      """,
    "insert into trading_day (order_id, trade_date) values (1, '2027-02-26')",
    old_request("A"),
  ]
}

fn old_request(
  fund: Str,
  order_id: Int? = 1,
  asked_at: Str = "2027-02-26Z",
  withdrawn_at: Str? = none,
) -> Sql {
  """
    insert into request (fund, symbol, side, shares, order_id, asked_at, asked_by, withdrawn_at)
    values ({fund}, 'ACME', 'buy', 500, {order_id}::bigint, {asked_at}::text::timestamptz, 1,
      {withdrawn_at}::text::timestamptz)
    """
}

fn old_fill(reference: Str, shares: Int) -> Sql {
  """
    insert into fill (order_id, reference, shares, price, executed_at, trade_date, recorded_by)
    values (1, {reference}, {shares}, 10, '2027-02-26 12:00Z', '2027-02-26', 1)
    """
}

// Allocates the order up to the day of the scene, and gives A these shares.
fn old_allocation(shares: Int) -> Sql {
  """
    with allocated as (update block_order set allocated_through = '2027-03-01')
    insert into allocation (order_id, trade_date, fund, shares, price, cost)
    values (1, '2027-02-26', 'A', {shares}, 10, {shares * 10})
    """
}

// It's for 100 of A's shares in that order.
fn old_confirmation(reference: Str, cost: Int = 1000, is_voided: Bool = false) -> Sql {
  """
    insert into confirmation (broker, reference, order_id, trade_date, fund, symbol, side, shares,
      price, cost, loaded_by, voided_at)
    values ('BRK', {reference}, 1, '2027-02-26', 'A', 'ACME', 'buy', 100,
      10, {cost}, 1, case when {is_voided} then now() end)
    """
}

// A file that has `old_confirmation("c1")` again.
fn old_file() -> List<Text> { [confirmation("c1", "A", trade_date: "2027-02-26")] }

// ## Rules and charges that are new to the database

test "a database from before these rules takes them on, and its allocations can be corrected" {
  rows = old_order() + [old_fill("x1", 100), old_fill("x2", 100), old_allocation(200)]
  with_upgraded_server(first_release, rows, firm => {
    expect is_unmatched([cancel_all, "delete from allocation"])
    expect firm.cancel(2).int_at("corrections") == 1
  })
}

test "the first admin loses a stored token, and can't be given another" {
  give_token: Sql = "update account set token_hash = sha256('token') where id = 1"
  with_upgraded_server(first_release, [give_token], _ => {
    expect is_refused("token_is_setting", [give_token])
  })
}

test "what was stored before there were charges has none, and a net equal to its cost" {
  // The day is allocated first, so the fill is late, and has to be saved with its correction.
  late_fill: List<Sql> = [
    "update block_order set allocated_through = '2027-03-01'",
    """
      with filled as ({old_fill("x1", 100)}),
      allocated as (
        insert into allocation (order_id, trade_date, fund, shares, price, cost)
        values (1, '2027-02-26', 'A', 100, 10, 1000))
      insert into correction (order_id, trade_date, fund, fill_id, reason,
        old_shares, old_cost, new_shares, new_price, new_cost)
      values (1, '2027-02-26', 'A', 1, 'late_fill', 0, 0, 100, 10, 1000)
      """,
  ]

  with_upgraded_server(before_charges, old_order() + late_fill + [old_confirmation("c1")], firm => {
    expect firm.lines("/orders", "commission_per_share minimum_commission fee_per_million")
      == ["0.000000 0.00 0.00"]
    for path in ["/allocations", "/confirmations"] {
      expect firm.lines(path, "commission fee net") == ["0.00 0.00 1000.00"]
    }

    expect firm.disagreements() == [] and firm.tolerated() == []
    expect firm.load(old_file()).int_at("unchanged") == 1
    expect firm.cancel(1).int_at("corrections") == 1
    expect firm.lines("/reports/corrections", "cost_change net_change")
      == ["1000.00 1000.00", "-1000.00 -1000.00"]

    // Such an order can be given terms.
    expect not firm.trader.get("/orders/1").contains("terms_changed")
    _ = (firm.fill("x2", 100), firm.change_terms(`"minimum_commission":5`))
    expect firm.lines("/allocations", "commission net") == ["5.00 1005.00"]
  })
}

// ## Requests that were passed over

test "a request that an earlier build left out of a fill stays out" {
  withdrawn = old_request("B", withdrawn_at: "2027-02-27Z")
  rows = old_order() + [withdrawn, old_fill("x1", 400), old_allocation(400)]
  with_upgraded_server(first_release, rows, firm => {
    expect firm.fill("x2", 101).text_at("code") == "overfilled"
    expect firm.fill("x2", 100).status() == 201
    expect firm.lines("/allocations", "fund shares") == ["A 400", "A 100"]
  })
}

test "a request that an earlier build left out of an order joins no later one" {
  // Only A's was waiting when an order for its stock and side was placed.
  rows: List<Sql> = [
    old_funds,
    """
      insert into block_order (symbol, side, broker, lot_size, time_zone, placed_at, placed_by, closed_at)
      values ('ACME', 'buy', 'BRK', 100, 'UTC', '2027-02-20Z', 1, '2027-02-21Z'),
        ('ACME', 'buy', 'BRK', 100, 'UTC', '2027-02-24Z', 1, '2027-02-25Z'),
        ('ACME', 'sell', 'BRK', 100, 'UTC', '2027-02-28Z', 1, null),
        ('OTHER', 'buy', 'BRK', 100, 'UTC', '2027-02-28Z', 1, null)
      """,
    old_request("A", order_id: none, asked_at: "2027-02-22Z", withdrawn_at: "2027-02-23Z"),
    old_request("B", order_id: none, asked_at: "2027-02-26Z", withdrawn_at: "2027-02-27Z"),
  ]

  with_upgraded_server(before_charges, rows, firm => {
    expect firm.place().int_at("id") == 5 and firm.lines("/requests?order_id=5", "fund") == ["B"]

    (a_stood_at, b_stood_at) = (Clock.now() - 24h * 7, Clock.now() - 24h * 3)
    expect firm.fill("x1", 100, at: a_stood_at, order_id: 5).text_at("code") == "overfilled"
    _ = (firm.fill("x1", 100, at: b_stood_at, order_id: 5), firm.allocate(1, order_id: 5))
    expect firm.lines("/allocations", "fund shares") == ["B 100"]
    expect not firm.trader.get("/requests?fund=A").contains("order_id")
  })
}

// ## Confirmations and fills that today's build wouldn't store

test "of equal versions that an earlier build stored, the one in force or else the newest counts" {
  rows = [
    old_confirmation("c1", is_voided: true),
    old_confirmation("c1", 1050, is_voided: true),
    old_confirmation("c1"),
  ]

  with_upgraded_server(first_release, rows, firm => {
    expect firm.load(old_file()).body == `{"added":0,"replaced":0,"unchanged":1,"stale":[]}`
    _ = firm.void(3)
    expect firm.load(old_file()).body == `{"added":0,"replaced":0,"unchanged":0,"stale":[3]}`

    // Restoring one takes the place of its equal.
    _ = (firm.restore(3), firm.restore(1))
    expect firm.lines("/reports/disagreements", "id") == ["1"]
  })
}

test "a confirmation that was stored with a padded reference can be read, voided and restored" {
  rows = [
    old_confirmation("c1 ", is_voided: true),
    old_confirmation("c1 ", 1050),
    old_confirmation("\n", 1, is_voided: true),
  ]

  with_upgraded_server(first_release, rows, firm => {
    expect firm.restore(1).status() == 204 and firm.restore(3).status() == 204
    expect firm.lines("/reports/disagreements", "id reference") == ["1 c1 ", `3 \n`]
    expect firm.void(1).status() == 204 and firm.lines("/reports/disagreements", "id") == ["3"]
    expect firm.lines("/confirmations", "reference") == ["c1 ", "c1 ", `\n`]
  })
}

test "so can one whose reference has an invisible character" {
  rows = [old_confirmation("c1"), old_confirmation("\u{feff}c1")]
  with_upgraded_server(first_release, rows, firm => {
    expect firm.void(2).status() == 204 and firm.lines("/reports/disagreements", "id") == ["1"]
    expect firm.restore(2).status() == 204
    for path in ["/confirmations", "/reports/disagreements"] {
      expect firm.operations.get(path).text_at("items.1.reference") == "\u{feff}c1"
    }
  })
}

test "a fill that was stored with padding or an invisible character can be read and cancelled" {
  references = ["x1 ", "x1\u{200b}"]
  rows = old_order() + references.map(reference => old_fill(reference, 100))
  with_upgraded_server(first_release, rows, firm => {
    for index, reference in references {
      expect firm.trader.get("/orders/1/fills").text_at("items.{index}.reference") == reference
      expect firm.cancel(index + 1).text_at("reference") == reference
    }
  })
}
