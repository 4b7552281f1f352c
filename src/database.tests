// No route should be able to break these rules, so the statements go straight to the database.
import keys
import sql
import server/scenarios { move_clock }
import server/test_db
import ./main { test_keys, with_firm }

with scenarios, Keys, keys.KeyChecks = test_keys()

// Runs the statements in one transaction, and returns why it was refused, if it was.
fn refusal(statements: [Sql]) -> Text? {
  with db.Pool = db.new_pool(), db.Db = test_db.of_scene() {
    db.transaction(tx => {
      for statement in statements { tx.execute(db.unchecked(statement)) }
    }) catch e {
      return e.operator_message()
    }
  }

  none
}

pub fn is_refused(rule: Str, statements: [Sql]) -> Bool {
  refusal(statements) is some(reason) and reason.contains(rule)
}

pub fn is_unmatched(statements: [Sql]) -> Bool {
  is_refused("changes_match_corrections", statements)
}

pub const cancel_all: Sql = "update fill set cancelled_at = now()"
const restore_all: Sql = "update fill set cancelled_at = null"

// Adds or replaces a fund's allocation on the first order's first day. The cost is 10 a share,
// unless it's given.
fn give(
  fund: Str,
  shares: Int,
  price: Str = "10",
  cost: Str? = none,
  commission: Str = "0",
  fee: Str = "0",
) -> Sql {
  """
    insert into allocation (order_id, trade_date, fund, shares, price, cost, commission, fee)
    values (1, '2027-03-01', {fund}, {shares}, {price}::text::numeric,
      coalesce({cost}::text::numeric, {shares * 10}), {commission}::text::numeric, {fee}::text::numeric)
    on conflict (order_id, trade_date, fund)
    do update set shares = excluded.shares, price = excluded.price, cost = excluded.cost,
      commission = excluded.commission, fee = excluded.fee
    """
}

// Allocates that day for the first time, which takes no corrections.
fn first_day(allocations: [Sql]) -> List<Sql> {
  mark: Sql = "update block_order set allocated_through = '2027-03-01'"
  [mark] + allocations
}

// A correction of a fund's shares on that day, at a price of 10.
fn correct(fund: Str, before: Int, after: Int) -> Sql {
  """
    insert into correction (order_id, trade_date, fund, fill_id, reason,
      old_shares, old_price, old_cost, new_shares, new_price, new_cost)
    select 1, '2027-03-01', {fund}, 1, 'late_fill',
      was, case when was > 0 then 10 end, was * 10, becomes, case when becomes > 0 then 10 end, becomes * 10
    from (select {before}::bigint as was, {after}::bigint as becomes) shares
    """
}

test "the database refuses a day that doesn't add up, and a change with no correction" {
  with_firm(firm => {
    _ = (firm.ask("A", 600), firm.ask("B", 300), firm.place())
    _ = (firm.fill("x1", 300), firm.allocate(1), firm.fill("x2", 300))

    expect is_refused("day_adds_up", [
      "update fill set shares = 301, price = 9.966777 where id = 1",
    ])
    expect is_refused("day_adds_up", ["update fill set price = 10.0001"])
    expect is_refused("day_adds_up", ["update fill set cancelled_at = now() where id = 1"])
    expect is_refused("day_adds_up", ["update block_order set allocated_through = null"])
    expect is_refused("day_adds_up", [give("C", 1, cost: "0")])

    expect is_unmatched(["update allocation set shares = 600 - shares"])
    expect is_unmatched([cancel_all, "delete from allocation"])
    expect is_unmatched([
      "with gone as (delete from allocation) update block_order set allocated_through = null",
    ])
    expect is_refused("correction_is_final", ["update correction set reason = 'cancelled_fill'"])
    expect is_refused("correction_is_kept", ["delete from correction"])

    // The tally wouldn't see this, but a table that a rule reads can't be truncated.
    expect refusal(["truncate allocation", cancel_all]) is not none
  })
}

test "an earlier correction doesn't cover a second change with the same figures" {
  with_firm(firm => {
    _ = (firm.ask("A", 600), firm.place(), firm.fill("x1", 100), firm.allocate(1))
    _ = (firm.fill("x2", 200), firm.cancel(2))
    expect is_unmatched([restore_all, give("A", 300)])
    expect refusal([restore_all, give("A", 300), correct("A", 100, 300)]) is none
  })
}

test "nor does it cover adding or dropping an allocation again" {
  with_firm(firm => {
    _ = (firm.ask("A", 600), firm.place(), firm.allocate(1), firm.fill("x1", 100), firm.cancel(1))
    expect is_unmatched([restore_all, give("A", 100)])
    expect refusal([restore_all, give("A", 100), correct("A", 0, 100)]) is none

    expect is_unmatched([cancel_all, "delete from allocation"])
    expect refusal([cancel_all, "delete from allocation", correct("A", 100, 0)]) is none
  })
}

test "adding to a day that's already allocated takes a correction" {
  with_firm(firm => {
    _ = (firm.ask("A", 100), firm.ask("B", 100), firm.place(), firm.fill("x1", 100))
    _ = (firm.fill("x2", 100), firm.cancel(2), firm.allocate(1))
    expect is_unmatched([restore_all, give("B", 100)])

    // It doesn't help to allocate a later day at the same time.
    next_day: Sql = "update block_order set allocated_through = '2027-03-02'"
    expect is_unmatched([next_day, restore_all, give("B", 100)])
    expect refusal([restore_all, give("B", 100), correct("B", 0, 100)]) is none
  })
}

test "a correction has to say what the allocation was, and what it is now" {
  with_firm(firm => {
    _ = (firm.ask("A", 600), firm.place(), firm.fill("x1", 100), firm.fill("x2", 200))
    _ = (firm.cancel(2), firm.allocate(1))
    expect is_unmatched([restore_all, give("A", 300), correct("A", 99, 300)])
    expect is_unmatched([correct("A", 100, 300)])
    expect is_unmatched([correct("B", 0, 300)])

    _ = firm.fill("x3", 100)
    expect is_unmatched([correct("A", 100, 200)])
  })
}

test "funds can't swap their allocations without new corrections" {
  with_firm(firm => {
    _ = (firm.ask("A", 600), firm.ask("B", 300), firm.place(), firm.fill("x1", 300))
    _ = firm.allocate(1)
    (there, back) = ([give("A", 100), give("B", 200)], [give("A", 200), give("B", 100)])
    expect refusal(there + [correct("A", 200, 100), correct("B", 100, 200)]) is none
    expect refusal(back + [correct("A", 100, 200), correct("B", 200, 100)]) is none
    expect is_unmatched(there)
  })
}

test "an allocated day stays allocated" {
  with_firm(firm => {
    _ = (firm.place(), firm.allocate(1))
    expect is_refused("days_stay_allocated", ["update block_order set allocated_through = null"])
    expect is_refused("days_stay_allocated", [
      "update block_order set allocated_through = '2027-02-28'",
    ])
  })
}

test "every fund has the day's average price, and its part of the cost" {
  with_firm(firm => {
    _ = (firm.ask("A", 600), firm.ask("B", 300), firm.place())
    _ = (firm.fill("x1", 100, "10"), firm.fill("x2", 200, "10.01"))
    for rows in [
      [give("A", 200, "77", "2001.33"), give("B", 100, "10.006667", "1000.67")],
      [give("A", 200, "10.006666", "2001.33"), give("B", 100, "10.006666", "1000.67")],
      [give("A", 200, "10.006668", "2001.33"), give("B", 100, "10.006668", "1000.67")],
      [give("A", 200, "10.006667", "2001.32"), give("B", 100, "10.006667", "1000.68")],
    ] {
      expect is_refused("day_has_one_price", first_day(rows))
    }

    right = [give("A", 200, "10.006667", "2001.33"), give("B", 100, "10.006667", "1000.67")]
    expect refusal(first_day(right)) is none

    // The day's cost is still the same to the cent, but its average price isn't.
    expect is_refused("day_has_one_price", ["update fill set price = price + 0.00001"])
  })
}

test "a price that's halfway between two millionths goes up" {
  with_firm(firm => {
    _ = (firm.ask("A", 2), firm.place(), firm.fill("x1", 1, "10"), firm.fill("x2", 1, "10.000001"))
    expect is_refused("day_has_one_price", first_day([give("A", 2)]))
    expect firm.allocate(1).status() == 200
    expect firm.allocations() == ["2027-03-01 A 2 10.000001 20.00"]
  })
}

// A has 200 shares and B 100. The pairs are their commissions and their fees.
fn charge(commissions: (Str, Str), fees: (Str, Str)) -> List<Sql> {
  first_day([
    give("A", 200, commission: commissions.0, fee: fees.0),
    give("B", 100, commission: commissions.1, fee: fees.1),
  ])
}

test "a day's charges are what its terms give, and every fund has its part of each" {
  with_firm(firm => {
    // These come to 0.045 and 0.015.
    _ = (firm.ask("A", 600), firm.ask("B", 300))
    _ = firm.place(terms: `"commission_per_share":0.00015,"fee_per_million":5`)
    _ = firm.fill("x1", 300)
    commissions = ("0.03", "0.02")
    fees = ("0.01", "0.01")
    for wrong in [("0", "0"), ("0.03", "0.01"), ("0.04", "0.02"), ("0.02", "0.03")] {
      expect is_refused("day_is_charged", charge(wrong, fees))
    }

    for wrong in [("0", "0"), ("0.01", "0"), ("0.02", "0.01"), ("0", "0.02")] {
      expect is_refused("day_is_charged", charge(commissions, wrong))
    }

    expect refusal(charge(commissions, fees)) is none

    // Nor can the terms be changed without the charges.
    expect is_refused("day_is_charged", ["update block_order set commission_per_share = 0.01"])
    expect is_refused("day_is_charged", ["update block_order set minimum_commission = 0.06"])
    expect is_refused("day_is_charged", ["update block_order set fee_per_million = 0"])
  })
}

test "a charge's odd cent can't move to another fund without corrections" {
  with_firm(firm => {
    _ = (firm.ask("A", 100), firm.ask("B", 100))
    _ = firm.place(terms: `"minimum_commission":0.01,"fee_per_million":5`)
    _ = (firm.fill("x1", 200), firm.allocate(1))
    expect is_unmatched(["update allocation set commission = 0.01 - commission"])
    expect is_unmatched(["update allocation set fee = 0.01 - fee"])
  })
}

// Gives the only allocation these shares, price, cost and commission, with a correction to match.
fn restate(reason: Str, fill_id: Int?, figures: Sql) -> List<Sql> {
  [
    """
      insert into correction (order_id, trade_date, fund, fill_id, reason,
        old_shares, old_price, old_cost, old_commission, new_shares, new_price, new_cost, new_commission)
      select order_id, trade_date, fund, {fill_id}::bigint, {reason}, shares, price, cost, commission, {figures}
      from allocation
      """,
    "update allocation set (shares, price, cost, commission) = ({figures})",
  ]
}

test "a correction for new terms changes only charges, and is the only kind with no fill" {
  with_firm(firm => {
    _ = (firm.ask("A", 600), firm.place(), firm.fill("x1", 100), firm.allocate(1))

    // Each is put back before the commit, so that it breaks no other rule.
    put_back = restate("late_fill", 1, "100, 10, 1000, 0")
    wrong: List<Sql> = ["101, 10, 1000, 0", "100, 10.000001, 1000, 0", "100, 10, 1000.01, 0"]
    for figures in wrong {
      expect is_refused("terms_only_charge", restate("changed_terms", none, figures) + put_back)
    }

    new_terms: List<Sql> = ["update block_order set minimum_commission = 5"]
    charged: Sql = "100, 10, 1000, 5"
    expect is_refused("names_its_fill", new_terms + restate("changed_terms", 1, charged))
    expect is_refused("names_its_fill", new_terms + restate("late_fill", none, charged))
    expect refusal(new_terms + restate("changed_terms", none, charged)) is none
    expect firm.lines("/reports/corrections", "reason net_change") == ["changed_terms 5.00"]
  })
}

test "new terms save nothing if they'd move shares, as they would after a swap by hand" {
  with_firm(firm => {
    _ = (firm.ask("A", 600), firm.ask("B", 300), firm.place(), firm.fill("x1", 300))
    order = firm.allocate(1)
    swapped = [give("A", 100), give("B", 200), correct("A", 200, 100), correct("B", 100, 200)]
    expect refusal(swapped) is none

    expect firm.change_terms(`"minimum_commission":3`).status() == 500
    expect firm.lines("/allocations", "shares commission") == ["100 0.00", "200 0.00"]
    expect firm.trader.get("/orders/1").body == order.body
  })
}

fn was_not_asked_for(statements: [Sql]) -> Bool {
  is_refused("shares_were_asked_for_in_time", statements)
}

test "a fund has no more than it asked for in that order" {
  with_firm(firm => {
    _ = (firm.ask("A", 100), firm.ask("B", 300), firm.ask("C", 200, "sell"), firm.place())
    _ = firm.withdraw_from_order(firm.ask("C", 200).int_at("id"))
    _ = firm.fill("x1", 200)
    expect was_not_asked_for(first_day([give("C", 200)]))
    expect was_not_asked_for(first_day([give("A", 101), give("B", 99)]))
    expect refusal(first_day([give("A", 100), give("B", 100)])) is none

    // Nor can the request be changed afterward.
    expect was_not_asked_for(["update request set shares = 99 where id = 1"])
    expect was_not_asked_for([
      "update request set withdrawn_at = (select executed_at from fill) where id = 1",
    ])
    expect was_not_asked_for(["update request set order_id = null where id = 1"])
    expect was_not_asked_for(["update request set side = 'sell' where id = 1"])
    expect was_not_asked_for(["update request set asked_at = now() where id = 1"])
    expect was_not_asked_for(["delete from request where id = 1"])
  })
}

test "funds that asked during the day have no more between them than the later fills" {
  with_firm(firm => {
    _ = (firm.ask("A", 900), firm.place(), firm.fill("x1", 300), firm.ask("B", 900))
    _ = (firm.ask("C", 900), firm.fill("x2", 200), firm.fill("x3", 100), firm.cancel(3))
    move_clock(24h)
    _ = firm.fill("x4", 500)
    b = give("B", 100)
    c = give("C", 100)
    expect was_not_asked_for(first_day([give("A", 299), give("B", 101), c]))
    expect refusal(first_day([give("A", 300), b, c])) is none

    // A request shares in a fill at the same instant, but not in one just before.
    asked_at: Sql = "(select asked_at from request where id = 3)"
    expect was_not_asked_for([
      "update fill set executed_at = {asked_at} - interval '1 microsecond' where id = 2",
    ])
    expect refusal(["update fill set executed_at = {asked_at} where id = 2"]) is none
  })
}

test "a withdrawn request covers no more than was filled while it stood" {
  with_firm(firm => {
    _ = (firm.ask("A", 900), firm.ask("B", 900), firm.place())
    executed_at = Clock.now()
    _ = firm.withdraw_from_order(2)
    _ = (firm.fill("x1", 100, at: executed_at), firm.fill("x2", 100, at: executed_at))
    _ = (firm.cancel(2), firm.fill("x3", 100))
    expect was_not_asked_for(first_day([give("A", 99), give("B", 101)]))
    expect refusal(first_day([give("A", 100), give("B", 100)])) is none
  })
}

test "a fund's second request doesn't cover shares from before it was made" {
  with_firm(firm => {
    _ = (firm.ask("A", 100), firm.ask("B", 900), firm.place(), firm.fill("x1", 200))
    move_clock(24h)
    _ = (firm.ask("A", 900), firm.fill("x2", 500))
    expect was_not_asked_for(first_day([give("A", 200)]))
    expect refusal(first_day([give("A", 100), give("B", 100)])) is none
  })
}

test "an order can't leave a waiting request behind, even a withdrawn one" {
  with_firm(firm => {
    _ = (firm.ask("A", 500), firm.withdraw(1))
    _ = (firm.ask("A", 500, "sell"), firm.ask("A", 500, symbol: "OTHER"))
    place: Sql = """
      insert into block_order (id, symbol, side, broker, lot_size, time_zone, placed_at, placed_by)
      values (1, 'ACME', 'buy', 'BRK', 100, 'UTC', now(), 3)
      """
    expect is_refused("order_takes_every_request", [place])
    expect refusal([place, "update request set order_id = 1 where id = 1"]) is none
  })
}
