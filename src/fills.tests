import keys
import tasks
import time
import server/scenarios { move_clock, wait }
import ./main { test_keys, with_firm }

with scenarios, Keys, keys.KeyChecks = test_keys()

test "a fill is recorded once, and only if there was demand for it at the time" {
  with_firm(firm => {
    _ = firm.place()
    expect firm.fill("x1", 100).text_at("code") == "overfilled"

    _ = firm.ask("A", 300)
    earlier = Clock.now()
    wait(1s)
    _ = firm.ask("B", 700)
    expect firm.fill("x1", 301, at: earlier).text_at("code") == "overfilled"
    expect firm.fill("x1", 800).status() == 201
    expect firm.fill("x1", 100).text_at("code") == "already_recorded"

    // This fits the demand at its own time, but would leave too little for the later fill.
    expect firm.fill("x2", 300, at: earlier).text_at("code") == "overfilled"
    expect firm.fill("x2", 200, at: earlier).status() == 201
    expect firm.manager.get("/orders/1").int_at("filled") == 1000
    expect firm.manager.get("/orders/1/fills").text_at("items.0.reference") == "x2"
  })
}

test "a fill's time and price have to be possible" {
  with_firm(firm => {
    _ = (firm.ask("A", 300), firm.place(time_zone: "America/New_York"))
    expect firm.fill("x", 1, at: Clock.now() + 1m).text_at("code") == "in_future"
    expect firm.fill("x", 1, at: time.parse("0000-01-01T00:00:00Z")).status() == 409
    for price in ["0", "-1", "1.0000001", "10000000.01"] {
      expect firm.fill("x", 1, price).status() == 400
    }
  })
}

test "a closed order takes only the fills that happened before it closed" {
  with_firm(firm => {
    _ = (firm.ask("A", 300), firm.place())
    earlier = Clock.now()
    _ = firm.close()
    wait(1s)
    expect firm.fill("x1", 100).text_at("code") == "closed"
    expect firm.fill("x1", 100, at: earlier).status() == 201
  })
}

test "a fill belongs to the day that it was in its market" {
  with_firm(firm => {
    _ = (firm.ask("A", 300), firm.place(time_zone: "Australia/Sydney"))
    expect firm.fill("x1", 100).text_at("trade_date") == "2027-03-01"
    move_clock(5h)
    expect firm.fill("x2", 100).text_at("trade_date") == "2027-03-02"
    expect firm.manager.get("/orders/1/fills?trade_date=2027-03-02").int_at("items.size") == 1
  })
}

test "a request is later than the recorded fills, even if the clock goes back" {
  with_firm(firm => {
    _ = (firm.ask("A", 100), firm.place())
    move_clock(1h)
    executed_at = Clock.now()
    expect firm.fill("x1", 100, at: executed_at).status() == 201
    move_clock(-30m)
    expect time.parse(firm.ask("B", 100).text_at("asked_at")) == executed_at + 1us
  })
}

test "fills that race can't overfill an order" {
  with_firm(firm => {
    _ = (firm.ask("A", 200), firm.place())
    statuses = simulate(only: [], () => tasks.map_index(3, i => firm.fill("x{i}", 100).status()))
    expect statuses.sorted() == [201, 201, 409]
  })
}
