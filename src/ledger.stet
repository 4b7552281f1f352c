// Allocates an order's fills to its funds, one day at a time.
//
// A day is cut into rounds wherever a request arrives between two fills. Each round's shares are
// divided by the demand that was open when it began, so a fund has no part in an earlier round. The
// whole day is then priced at one average.
import ./amounts { Money, PerShare, Quantity, max_shares }
import ./lots { Claimant, per_share }
import ./pricing { Fill }

pub data Ask { shares: Quantity, asked_at: Moment }
pub data Allocation { shares: Int, price: PerShare, cost: Money }

// The fills come to more shares than the funds had asked for when they happened.
pub data Overfilled {}

// What a fund has had from the order so far. `today` and `shorted` are as in a Claimant.
pub data Position { asks: List<Ask>, allocated: Int = 0, today: Int = 0, shorted: Int = 0 }

pub type Ledger { lot: Quantity, pub readonly positions: List<Position> }

// Takes a list of asks for each fund. Ties go to the fund that's listed first.
pub fn Ledger.new(lot: Quantity, funds: [List<Ask>]) -> Ledger {
  require funds.sum(asks => asks.sum(ask => ask.shares)) <= max_shares

  Ledger { lot, positions: funds.map(asks => Position { asks }) }
}

fn Position.claimant_at(self, moment: Moment) -> Claimant {
  asked = @asks.sum(ask => if ask.asked_at <= moment { ask.shares } else { 0 })
  Claimant { wanted: asked - @allocated, today: @today, shorted: @shorted }
}

fn Ledger.divide_round(edit self, shares: Int, began_at: Moment) {
  claimants = @positions.map(position => position.claimant_at(began_at))
  demand = claimants.sum(claimant => claimant.wanted)
  if shares > demand { fail Overfilled {} }

  parts = lots.divide(shares, @lot, claimants)
  for index, edit position in @positions {
    exact = lots.proportion(shares, claimants[index].wanted, demand)
    position.shorted += exact - parts[index] * per_share
    position.allocated += parts[index]
    position.today += parts[index]
  }
}

// How many of the first fills happened before the demand next changed.
fn Ledger.round_size(self, fills: [Fill]) -> Int {
  began_at = fills[0].executed_at
  later_asks = @positions.flat_map(position => position.asks.map(ask => ask.asked_at))
  next_ask = later_asks.filter(asked_at => asked_at > began_at).min() else return fills.size
  fills.find_where(fill => fill.executed_at >= next_ask) else fills.size
}

// Returns an allocation for each fund, which may be of no shares. Give it the days in order.
pub fn Ledger.allocate_day(edit self, fills: [Fill]) -> List<Allocation> {
  require fills.size > 0
  require every i in 1..fills.size { fills[i - 1].executed_at <= fills[i].executed_at }

  for edit position in @positions { position.today = 0 }

  var start = 0
  while start < fills.size {
    end = start + @round_size(fills[start..])
    @divide_round(fills[start..end].sum(fill => fill.shares), fills[start].executed_at)
    start = end
  }

  day = pricing.totals(fills)
  shares = @positions.map(position => position.today)
  costs = pricing.split_cost(day, shares)
  List.filled_by(shares.size, index => {
    Allocation { shares: shares[index], price: day.average_price, cost: costs[index] }
  })
}
