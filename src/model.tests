// A slow model of the whole service, written from SPEC.md and NOTES.md. It keeps plain lists, and
// works every answer out afresh, with none of the program's code. history.tests compares the server
// with it, and ledger.tests compares the ledger with its Divider.
import json { Json }
import time { Date }

pub type Millionths = Decimal(6)
pub type Cents = Decimal(2)

pub data Stock { symbol: Text, side: Text }

pub data Request {
  id: Int,
  fund: Text,
  stock: Stock,
  shares: Int,
  asked_at: Moment,
  order_id: Int?,
  withdrawn_at: Moment? = none,
}

pub data Terms is Json {
  commission_per_share: Millionths,
  minimum_commission: Cents,
  fee_per_million: Cents,
}

pub data Order {
  id: Int,
  stock: Stock,
  lot: Int,
  terms: Terms,
  terms_changed_at: Moment? = none,
  ahead_of_utc: Duration,
  closed_at: Moment? = none,
  through: Date? = none,
}

pub data Fill {
  id: Int,
  order_id: Int,
  shares: Int,
  price: Millionths,
  executed_at: Moment,
  is_cancelled: Bool = false,
}

// These have the fields of the server's replies.
pub data Allocation is Json {
  order_id: Int,
  trade_date: Date,
  fund: Text,
  shares: Int,
  price: Millionths,
  cost: Cents,
  commission: Cents,
  fee: Cents,
  net: Cents,
}

pub data Correction is Json {
  order_id: Int,
  trade_date: Date,
  fund: Text,
  fill_id: Int?,
  reason: Text,
  old_shares: Int,
  old_price: Millionths?,
  old_cost: Cents,
  old_commission: Cents,
  old_fee: Cents,
  old_net: Cents,
  new_shares: Int,
  new_price: Millionths?,
  new_cost: Cents,
  new_commission: Cents,
  new_fee: Cents,
  new_net: Cents,
  net_change: Cents,
}

pub data Unfilled is Json { request_id: Int, status: Text, allocated: Int, unfilled: Int }

pub data Confirmation is Json {
  broker: Text,
  reference: Text,
  order_id: Int,
  trade_date: Date,
  fund: Text,
  symbol: Text,
  side: Text,
  shares: Int,
  price: Millionths,
  cost: Cents,
  commission: Cents,
  fee: Cents,
  net: Cents,
}

// A row of the disagreements has problems, and one of the tolerated has a difference.
pub data Finding is Json {
  broker: Text,
  reference: Text,
  problems: List<Text> = [],
  net_difference: Cents?,
  allocated_shares: Int?,
  allocated_price: Millionths?,
  allocated_cost: Cents?,
  allocated_commission: Cents?,
  allocated_fee: Cents?,
  allocated_net: Cents?,
}

pub data Loaded { added: Int = 0, replaced: Int = 0, unchanged: Int = 0, stale: List<Int> = [] }
pub Loaded is Json

// A confirmation that has been stored. Ids count from 1.
pub data Version { id: Int, said: Confirmation, is_in_force: Bool = true }

pub data Books {
  requests: List<Request> = [],
  orders: List<Order> = [],
  fills: List<Fill> = [],
  corrections: List<Correction> = [],
  versions: List<Version> = [],
  tolerances: Map<Text, Cents> = Map(),
}

pub type Place = (Int, Date, Text)

pub fn Allocation.place(self) -> Place { (@order_id, @trade_date, @fund) }
fn Confirmation.place(self) -> Place { (@order_id, @trade_date, @fund) }
pub fn Confirmation.key(self) -> (Text, Text) { (@broker, @reference) }

// What its net is taken to be, if that's left out.
pub fn Confirmation.implied_net(self) -> Cents { @cost + (@commission + @fee) * sign_of(@side) }

pub fn Order.date_at(self, moment: Moment) -> Date {
  Date.parse("{moment + @ahead_of_utc}"[..10]) else panic("a time begins with its date")
}

pub fn Request.stands_at(self, moment: Moment) -> Bool {
  @asked_at <= moment and not (@withdrawn_at is some(withdrawn_at) and withdrawn_at <= moment)
}

pub fn Books.requests_in(self, order_id: Int) -> List<Request> {
  @requests.filter(request => request.order_id == order_id)
}

pub fn Books.fills_in(self, order_id: Int) -> List<Fill> {
  @fills.filter(fill => fill.order_id == order_id and not fill.is_cancelled)
}

// ## Dividing an order's fills

// `shorted` is in billionths of a share.
pub data Fund { open: Int = 0, today: Int = 0, shorted: Int = 0 }

// Hands out shares one at a time, to any number of funds, which are in the order that they asked.
// `undivided` is what has been filled since the last division.
pub data Divider { lot: Int, funds: List<Fund> = [], undivided: Int = 0 }

fn Divider.give_one(edit self, fund: Int) {
  @funds[fund].open -= 1
  @funds[fund].today += 1
  @funds[fund].shorted -= 1_000_000_000
  @undivided -= 1
}

pub fn Divider.divide(edit self) {
  if @undivided == 0 { return }
  (shares, demand) = (@undivided, @funds.sum(fund => fund.open))
  for index in 0..@funds.size {
    @funds[index].shorted += shares * @funds[index].open * 1_000_000_000 / demand
    var part = shares * @funds[index].open / demand
    while part > 0 and (@funds[index].today + part) % @lot != 0 { part -= 1 }
    for _ in 0..part { @give_one(index) }
  }

  var waiting = List.filled_by(@funds.size, index => index)
  while @undivided > 0 {
    first = waiting.min_by(index => (@funds[index].today % @lot == 0, -@funds[index].shorted))
    next = first else panic("one turn each is enough")
    waiting.retain(index => index != next)
    while @undivided > 0 and @funds[next].open > 0 {
      @give_one(next)
      if @funds[next].today % @lot == 0 { break }
    }
  }
}

// The cents that rounding down leaves over go to those who lost most by it.
fn split_cents(cents: Int, shares: [Int]) -> List<Int> {
  var parts = shares.map(own => cents * own / shares.sum())
  indexes = List.filled_by(shares.size, index => index)
  line = indexes.sorted_by(index => -(cents * shares[index] % shares.sum()))
  for index in line[..cents - parts.sum()] { parts[index] += 1 }
  parts
}

// A buyer pays the charges on top of the cost, and a seller has them taken out.
fn sign_of(side: Str) -> Int {
  if side == "buy" { 1 } else { -1 }
}

// Goes through an order's fills as they happened. Returns the allocations of all of its days, or
// none if there wasn't the demand for some fill.
pub fn Order.divide(self, requests: [Request], fills: [Fill]) -> List<Allocation>? {
  var funds = List<Text>(), allocations = List<Allocation>(), standing = List<Request>()
  var divider = Divider { lot: @lot }
  in_order = fills.sorted_by(fill => fill.executed_at)
  for trade_date, day in in_order.group_by(fill => @date_at(fill.executed_at)) {
    for fill in day {
      now_standing = requests.filter(request => request.stands_at(fill.executed_at))
      if now_standing != standing {
        divider.divide()
        standing = now_standing
        for request in standing { funds.push_unique(request.fund) }
        divider.funds.grow_to(funds.size, Fund {})
        for index, fund in funds {
          asked = standing.filter(request => request.fund == fund).sum(request => request.shares)
          held = allocations.filter(earlier => earlier.fund == fund).sum(earlier => earlier.shares)
          divider.funds[index].open = max(asked - held - divider.funds[index].today, 0)
        }
      }

      divider.undivided += fill.shares
      if divider.undivided > divider.funds.sum(fund => fund.open) { return none }
    }

    divider.divide()
    shares = divider.funds.map(fund => fund.today)
    for edit fund in divider.funds { fund.today = 0 }

    value = day.sum(fill => fill.shares * fill.price.units)
    price = Millionths.units((2 * value + shares.sum()) / (2 * shares.sum()))
    cents = split_cents((value + 5000) / 10_000, shares)
    by_shares = (shares.sum() * @terms.commission_per_share.units + 5000) / 10_000
    commissions = split_cents(max(by_shares, @terms.minimum_commission.units), shares)
    fees =
      split_cents((cents.sum() * @terms.fee_per_million.units + 50_000_000) / 100_000_000, shares)
    for index, fund in funds {
      if shares[index] == 0 { continue }
      allocations.push(Allocation {
        order_id: @id,
        trade_date,
        fund,
        shares: shares[index],
        price,
        cost: Cents.units(cents[index]),
        commission: Cents.units(commissions[index]),
        fee: Cents.units(fees[index]),
        net: Cents.units(cents[index] + sign_of(@stock.side) * (commissions[index] + fees[index])),
      })
    }
  }

  allocations
}

test "the model divides among as many funds as have asked" {
  (stock, at) = (Stock { symbol: "ACME", side: "buy" }, Moment.epoch())
  terms = Terms { commission_per_share: 0, minimum_commission: 0, fee_per_million: 0 }
  order = Order { id: 1, stock, lot: 10, terms, ahead_of_utc: 0h }
  requests = List.filled_by(6, id => {
    Request { id, fund: "F{id}", stock, shares: 30, asked_at: at, order_id: 1 }
  })

  fill = Fill { id: 1, order_id: 1, shares: 110, price: 10, executed_at: at }
  divided = order.divide(requests, [fill]) else []
  expect divided.map(allocation => allocation.shares) == [20, 20, 20, 20, 20, 10]
}

// The first day on which some fill has shares that no fund was waiting for.
pub fn Order.day_without_room(self, requests: [Request], fills: [Fill]) -> Date? {
  days = fills.map(fill => @date_at(fill.executed_at))
  days
    .filter(day => {
      @divide(requests, fills.filter(fill => @date_at(fill.executed_at) <= day)) is none
    })
    .min()
}

// ## Allocations, corrections and unfilled requests

fn Books.allocations_in(self, order: Order) -> List<Allocation> {
  through = order.through else return []
  divided = order.divide(@requests_in(order.id), @fills_in(order.id)) else panic("it's overfilled")
  divided.filter(allocation => allocation.trade_date <= through)
}

pub fn Books.allocations(self) -> List<Allocation> {
  @orders.flat_map(order => @allocations_in(order)).sorted_by(allocation => allocation.place())
}

// Records a correction for each allocation that differs from `before`, and returns how many.
pub fn Books.correct(edit self, before: [Allocation], fill_id: Int?, reason: Str) -> Int {
  after = @allocations()
  places = Set.of((before + after).map(allocation => allocation.place())).keys().sorted()
  var count = 0
  for place in places {
    was = before.first_where(allocation => allocation.place() == place)
    now = after.first_where(allocation => allocation.place() == place)
    if was == now { continue }
    count += 1
    @corrections.push(Correction {
      order_id: place.0,
      trade_date: place.1,
      fund: place.2,
      fill_id,
      reason,
      old_shares: was?.shares else 0,
      old_price: was?.price,
      old_cost: was?.cost else 0,
      old_commission: was?.commission else 0,
      old_fee: was?.fee else 0,
      old_net: was?.net else 0,
      new_shares: now?.shares else 0,
      new_price: now?.price,
      new_cost: now?.cost else 0,
      new_commission: now?.commission else 0,
      new_fee: now?.fee else 0,
      new_net: now?.net else 0,
      net_change: (now?.net else 0) - (was?.net else 0),
    })
  }

  count
}

fn Books.has_allocated_all(self, order: Order) -> Bool {
  @allocations_in(order).sum(row => row.shares) == @fills_in(order.id).sum(fill => fill.shares)
}

pub fn Books.unfilled(self) -> List<Unfilled> {
  var held = Map<(Int, Text), Int>(), report = List<Unfilled>()
  for allocation in @allocations() {
    held.get_or_insert((allocation.order_id, allocation.fund), 0) += allocation.shares
  }

  for request in @requests {
    if request.withdrawn_at is not none { continue }
    edit left = held.get_or_insert((request.order_id else 0, request.fund), 0)
    allocated = min(left, request.shares)
    left -= allocated
    if allocated == request.shares { continue }
    status = match @orders.first_where(order => request.order_id == order.id) {
      none => "waiting"
      some(order) if order.closed_at is none => "working"
      some(order) => if @has_allocated_all(order) { "closed" } else { "unallocated" }
    }

    unfilled = request.shares - allocated
    report.push(Unfilled { request_id: request.id, status, allocated, unfilled })
  }

  report
}

// ## Confirmations

// Those in force, oldest first.
pub fn Books.confirmations(self) -> List<Confirmation> {
  @versions.filter(version => version.is_in_force).map(version => version.said)
}

// True if one in force has this broker and reference, and another order, day or fund.
pub fn Books.is_in_use(self, said: Confirmation) -> Bool {
  @confirmations().any(other => other.key() == said.key() and other.place() != said.place())
}

pub fn Books.has_stored(self, said: Confirmation) -> Bool {
  @versions.any(version => version.said == said)
}

pub fn Books.put_in_force(edit self, id: Int) {
  key = @versions[id - 1].said.key()
  for edit version in @versions {
    if version.said.key() == key { version.is_in_force = version.id == id }
  }
}

pub fn Books.load(edit self, file: [Confirmation]) -> Loaded {
  var loaded = Loaded {}
  for new in file {
    if @confirmations().has(new) {
      loaded.unchanged += 1
    } else if @versions.last_where(version => version.said == new) is some(version) {
      loaded.stale.push(version.id)
    } else {
      is_amended = @confirmations().any(earlier => earlier.key() == new.key())
      if is_amended { loaded.replaced += 1 } else { loaded.added += 1 }
      @versions.push(Version { id: @versions.size + 1, said: new })
      @put_in_force(@versions.size)
    }
  }

  loaded
}

// Every order is with the broker BRK.
fn Books.findings(self) -> List<Finding> {
  (allocations, in_force) = (@allocations(), @confirmations())
  tolerance = @tolerances.get("BRK") else 0
  var report = List<Finding>()
  for said in in_force {
    found = allocations.first_where(allocation => allocation.place() == said.place())
    var problems = List<Text>(), net_difference: Cents? = none
    if found is none { problems.push("no_allocation") }
    if in_force.count(other => other.place() == said.place()) > 1 { problems.push("duplicate") }

    if @orders.first_where(order => order.id == said.order_id) is some(order) {
      if said.broker != "BRK" { problems.push("broker") }
      if said.symbol != order.stock.symbol { problems.push("symbol") }
      if said.side != order.stock.side { problems.push("side") }
    }

    if found is some(allocation) {
      if said.shares != allocation.shares { problems.push("shares") }
      gaps_in_millionths = [
        ("price", (said.price.units - allocation.price.units) * allocation.shares),
        ("cost", (said.cost - allocation.cost).units * 10_000),
        ("commission", (said.commission - allocation.commission).units * 10_000),
        ("fee", (said.fee - allocation.fee).units * 10_000),
        ("net", (said.net - allocation.net).units * 10_000),
      ]

      for (name, gap) in gaps_in_millionths {
        if name == "net" and problems.any(other => other is "cost" | "commission" | "fee") { break }
        if gap.abs() > tolerance.units * 10_000 { problems.push(name) }
      }

      if problems.is_empty() and gaps_in_millionths.any(((_, gap)) => gap != 0) {
        net_difference = said.net - allocation.net
      }
    }

    if problems.is_empty() and net_difference is none { continue }
    report.push(Finding {
      broker: said.broker,
      reference: said.reference,
      problems,
      net_difference,
      allocated_shares: found?.shares,
      allocated_price: found?.price,
      allocated_cost: found?.cost,
      allocated_commission: found?.commission,
      allocated_fee: found?.fee,
      allocated_net: found?.net,
    })
  }

  report
}

pub fn Books.disagreements(self) -> List<Finding> {
  @findings().filter(row => not row.problems.is_empty())
}

pub fn Books.tolerated(self) -> List<Finding> { @findings().filter(row => row.problems.is_empty()) }

pub fn Books.unconfirmed(self) -> List<Allocation> {
  @allocations().filter(allocation => {
    not @confirmations().any(said => said.place() == allocation.place())
  })
}
