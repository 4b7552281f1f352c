import ./amounts { Price }
import ./model { Divider, Fund }

fn hour(n: Int) -> Moment { Moment.epoch() + 1h * n }

// Each pair is some shares, and the hour at which the fund asked for them.
fn asking(asks: [(Quantity, Int)]) -> List<Ask> {
  asks.map(((shares, at)) => Ask { shares, asked_at: hour(at) })
}

fn fill(shares: Quantity, at: Int, price: Price = 10) -> Fill {
  Fill { shares, price, executed_at: hour(at) }
}

fn Ledger.shares_for(edit self, fills: [Fill]) -> List<Int> {
  @allocate_day(fills, Terms {}).map(allocation => allocation.shares)
}

test "a day's fills are divided together, and everyone pays their average" {
  var ledger = Ledger(100, [asking([(2000, 0)]), asking([(1000, 0)])])
  expect ledger.allocate_day([fill(100, 1, 10), fill(200, 2, 13)], Terms {}) == [
    Allocation { shares: 200, price: 12, cost: 2400, commission: 0, fee: 0 },
    Allocation { shares: 100, price: 12, cost: 1200, commission: 0, fee: 0 },
  ]
}

test "a fund that asks during the day shares only in the later fills" {
  var ledger = Ledger(100, [asking([(1000, 0)]), asking([(1000, 2)]), asking([(1000, 4)])])
  expect ledger.shares_for([fill(500, 1), fill(600, 3)]) == [700, 400, 0]
}

test "a fund's second request counts only from when it was made" {
  var ledger = Ledger(100, [asking([(500, 0), (9000, 2)]), asking([(500, 0)])])
  expect ledger.shares_for([fill(1000, 1), fill(100, 3)]) == [600, 500]
}

test "a request shares in a fill at the same instant" {
  var ledger = Ledger(100, [asking([(100, 1)])])
  expect ledger.shares_for([fill(100, 1)]) == [100]
}

test "a request shares in the fills up to its withdrawal, but not in one at that instant" {
  withdrawn = Ask { shares: 1000, asked_at: hour(0), withdrawn_at: hour(2) }
  var ledger = Ledger(100, [asking([(1000, 0)]), [withdrawn]])
  expect ledger.shares_for([fill(600, 1), fill(700, 2)]) == [1000, 300]
  expect ledger.allocate_day([fill(1, 25)], Terms {}) fails Overfilled {}
}

test "later demand can't absorb an earlier fill" {
  var ledger = Ledger(100, [asking([(100, 0)]), asking([(900, 2)])])
  expect ledger.allocate_day([fill(101, 1), fill(1, 3)], Terms {}) fails Overfilled {}
}

test "odd fills on either side of a new request still make whole lots" {
  var ledger = Ledger(100, [asking([(1000, 0)]), asking([(1000, 2)])])
  expect ledger.shares_for([fill(130, 1), fill(270, 3)]) == [300, 100]
}

test "a small fund isn't passed over every day" {
  // By each day's rounding alone, the large fund would win the first 80 lots.
  var ledger = Ledger(100, [asking([(9000, 0)]), asking([(1000, 0)])])
  days = List.filled_by(10, day => ledger.shares_for([fill(100, 24 * day + 1)]))
  expect days.map(shares => shares[1]) == [0, 0, 0, 0, 100, 0, 0, 0, 0, 0]
}

// ## Drawn orders

const fund_count = 4

type FundNumber = Int where 0 <= it < fund_count
type AskSize = Int where 1 <= it <= 60
type FillSize = Int where 1 <= it <= 25
type LotSize = Int where 1 <= it <= 10
type Step = ask(FundNumber, AskSize) | fill(FillSize) | next_day

test "the ledger agrees with a slow model" (lot: LotSize, steps: List<Step>) {
  // The ledger is told of every request at the start, and the model only as each arrives.
  var asks = List.filled(fund_count, List<Ask>())
  for at, step in steps {
    if step is :ask(fund, shares) { asks[fund].push(Ask { shares, asked_at: hour(at) }) }
  }

  var ledger = Ledger(lot, asks), fills = List<Fill>()
  var divider = Divider { lot, funds: List.filled(fund_count, Fund {}) }
  for at, step in steps + [Step.next_day] {
    match step {
      :ask(fund, shares) => {
        divider.divide()
        divider.funds[fund].open += shares
      }
      :fill(shares) => {
        if divider.undivided + shares > divider.funds.sum(fund => fund.open) {
          var overfilled = copy ledger
          expect overfilled.allocate_day(fills + [fill(shares, at)], Terms {}) fails Overfilled {}
          continue
        }

        fills.push(fill(shares, at))
        divider.undivided += shares
      }
      :next_day => {
        if fills.is_empty() { continue }
        divider.divide()
        expect ledger.shares_for(fills) == divider.funds.map(fund => fund.today)
        fills.clear()
        for edit fund in divider.funds { fund.today = 0 }
      }
    }
  }
}

test "whole lots in make whole lots out, however the fills are cut" (
  lot: LotSize,
  steps: List<Step>,
) {
  var asks = List.filled(fund_count, List<Ask>()), fills = List<Fill>(), asked = 0, filled = 0
  for at, step in steps {
    match step {
      :ask(fund, lots_wanted) => {
        asks[fund].push(Ask { shares: lots_wanted * lot, asked_at: hour(at) })
        asked += lots_wanted * lot
      }
      :fill(shares) if filled + shares <= asked => {
        fills.push(fill(shares, at))
        filled += shares
      }
      :fill(_) | :next_day => {}
    }
  }

  if fills.is_empty() { return }
  var ledger = Ledger(lot, asks)
  odd_lots = ledger.shares_for(fills).count(shares => shares % lot != 0)
  expect odd_lots == if filled % lot == 0 { 0 } else { 1 }
}

test "terms change nobody's shares, price or cost" (
  terms: Terms,
  lot: LotSize,
  asked: [AskSize; fund_count],
  days: List<(FillSize, Price)>,
) {
  var plain = Ledger(lot, asked.map(shares => asking([(100 * shares, 0)])))
  var charged = copy plain
  for at, (shares, price) in days.first_items(16) {
    fills = [fill(shares, 24 * at, price)]
    on_terms = charged.allocate_day(fills, terms)
    expect on_terms.map(allocation => Allocation { ..allocation, commission: 0, fee: 0 })
      == plain.allocate_day(fills, Terms {})
  }
}
