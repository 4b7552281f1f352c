// No route should be able to break these rules, so the statements go straight to the database.
import keys
import sql
import server/scenarios
import server/test_db
import ./main { test_keys, with_firm }

with scenarios, Keys, keys.KeyChecks = test_keys()

fn is_refused(rule: Str, statement: Sql) -> Bool {
  with db.Pool = db.new_pool(), db.Db = test_db.of_scene() {
    _ = db.execute(db.unchecked(statement)) catch e { return e.operator_message().contains(rule) }
  }

  false
}

test "the database refuses a day that doesn't add up, and a change with no correction" {
  with_firm(firm => {
    _ = (firm.ask("A", 600), firm.ask("B", 300), firm.place())
    _ = (firm.fill("x1", 300), firm.allocate(1), firm.fill("x2", 300))

    expect is_refused("day_adds_up", "update fill set shares = 301, price = 9.966777 where id = 1")
    expect is_refused("day_adds_up", "update fill set price = 10.0001")
    expect is_refused("day_adds_up", "update fill set cancelled_at = now() where id = 1")
    expect is_refused("day_adds_up", "update block_order set allocated_through = null")
    expect is_refused(
      "day_adds_up",
      "insert into allocation values (1, '2027-03-01', 'C', 1, 10, 0)",
    )

    expect is_refused("changed_with_correction", "update allocation set shares = 600 - shares")
    expect is_refused(
      "dropped_with_correction",
      "with gone as (delete from allocation) update block_order set allocated_through = null",
    )
    expect is_refused("correction_is_final", "update correction set reason = 'cancelled_fill'")
    expect is_refused("correction_is_kept", "delete from correction")
  })
}
