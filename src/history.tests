// Takes drawn histories through the routes, and compares every reply and report with the model's.
import format { Flat }
import json { Json }
import keys
import random
import time
import server/scenarios { Reply, move_clock }
import ./main { Firm, test_keys, with_firm }
import ./model {
  Allocation, Books, Cents, Confirmation, Fill, Finding, Millionths, Order, Request, Stock, Terms,
}

with scenarios, Keys, keys.KeyChecks = test_keys()

data History {
  firm: Firm,
  rng: random.Rng,
  books: Books = Books {},
  seen: Set<Text> = Set(),  // The things that have happened, to show that the histories reach them.
}

fn History.new(firm: Firm, seed: u64) -> History { History { firm, rng: random.new(seed) } }

fn History.pick<T: Copy + Owned>(edit self, choices: [T]) -> T? {
  if choices.is_empty() { none } else { choices[@rng.below(choices.size)] }
}

// Most of the activity is in one stock.
fn History.pick_stock(edit self) -> Stock {
  match @rng.below(8) {
    0 => Stock { symbol: "ACME", side: "sell" }
    1 => Stock { symbol: "OTHER", side: "buy" }
    else => Stock { symbol: "ACME", side: "buy" }
  }
}

// Half of the time, it's the one with the most requests.
fn History.pick_order(edit self) -> Int? {
  orders = @books.orders
  if @rng.below(2) == 0 {
    return orders.find_max_by(order => @books.requests_in(order.id).size)
  }

  @pick(List.filled_by(orders.size, index => index))
}

// Expects a refusal with this code, or if there's none, success. Returns true on success.
fn History.is_accepted(edit self, reply: Reply, refusal: Str?) -> Bool {
  code = refusal else {
    expect reply.status() is 200 | 201 | 204
    return true
  }

  expect reply.text_at("code") == code
  @seen.add(code)
  false
}

fn time_at(reply: Reply, field: Str) -> Moment {
  time.parse(reply.text_at(field)) else panic("{field} isn't a time")
}

// ## Steps

fn History.ask(edit self, stock: Stock) {
  fund = ["A", "B", "C"][@rng.below(3)]
  shares = if @rng.below(2) == 0 { 30 } else { 1 + @rng.below(60) }  // Equal ones make ties.
  sent_at = Clock.now()
  reply = @firm.ask(fund, shares, stock.side, stock.symbol)
  asked_at = time_at(reply, "asked_at")
  expect sent_at <= asked_at <= Clock.now()
  open = @books.orders.first_where(order => order.stock == stock and order.closed_at is none)
  request = Request { id: reply.int_at("id"), fund, stock, shares, asked_at, order_id: open?.id }
  @books.requests.push(request)
}

fn History.withdraw(edit self) {
  if @books.requests.is_empty() { return }
  index = max(@books.requests.size - 1 - @rng.below(4), 0)
  request = copy @books.requests[index]
  (reply, refusal): (Reply, Str?) = match request.order_id {
    some(order_id) if @rng.below(4) > 0 => {
      has_fills = @books.fills_in(order_id).any(fill => fill.executed_at >= request.asked_at)
      (@firm.withdraw_from_order(request.id, order_id), if has_fills { "has_fills" } else { none })
    }
    some(_) => (@firm.withdraw(request.id), "in_order")
    none => (@firm.withdraw(request.id), none)
  }

  if not @is_accepted(reply, if request.withdrawn_at is none { refusal } else { none }) { return }

  @books.requests[index].withdrawn_at = request.withdrawn_at else time_at(reply, "withdrawn_at")
  if request.order_id is not none { @seen.add("withdrawn_from_order") }
}

// Each term is now and then 0, and the minimum is about what a day's shares come to.
fn History.draw_terms(edit self) -> Terms {
  Terms {
    commission_per_share: Millionths.units(min(@rng.below(4), 1) * @rng.below(50_000)),
    minimum_commission: Cents.units(min(@rng.below(4), 1) * @rng.below(150)),
    fee_per_million: Cents.units(min(@rng.below(4), 1) * @rng.below(500_000)),
  }
}

fn History.place(edit self, stock: Stock) {
  lot = [1, 5, 10, 10][@rng.below(4)]
  (zone, ahead_of_utc) = if @rng.below(2) == 0 { ("UTC", 0h) } else { ("Asia/Tokyo", 9h) }
  terms = @draw_terms()
  members = json.encode(terms).trim_prefix(`{`).trim_suffix(`}`)
  reply = @firm.place(stock.side, stock.symbol, lot, zone, terms: members)
  is_open = @books.orders.any(order => order.stock == stock and order.closed_at is none)
  if not @is_accepted(reply, if is_open { "already_open" } else { none }) { return }

  id = reply.int_at("id")
  @books.orders.push(Order { id, stock, lot, terms, ahead_of_utc })
  for edit request in @books.requests {
    if request.stock != stock or request.order_id is not none { continue }
    request.order_id = id
    if request.withdrawn_at is not none { @seen.add("withdrawn_before_order") }
  }
}

fn History.close(edit self, index: Int) {
  edit order = @books.orders[index]
  reply = @firm.close(order.id)
  order.closed_at = order.closed_at else time_at(reply, "closed_at")
}

// Each term is left out half of the time.
fn History.change_terms(edit self) {
  (index, drawn) = (@rng.below(@books.orders.size), @draw_terms())
  order = copy @books.orders[index]
  var terms = order.terms, body = json.object()
  if @rng.below(2) == 0 {
    terms.commission_per_share = drawn.commission_per_share
    body = body.put("commission_per_share", drawn.commission_per_share)
  }

  if @rng.below(2) == 0 {
    terms.minimum_commission = drawn.minimum_commission
    body = body.put("minimum_commission", drawn.minimum_commission)
  }

  if @rng.below(2) == 0 {
    terms.fee_per_million = drawn.fee_per_million
    body = body.put("fee_per_million", drawn.fee_per_million)
  }

  untouched = @all_but_charges_of(order.id)
  reply = @firm.trader.post("/orders/{order.id}/terms", body.finish())
  expect reply.status() == 200 and @all_but_charges_of(order.id) == untouched
  if terms == order.terms {
    @seen.add("same_terms")
    return
  }

  before = @books.allocations()
  @books.orders[index] = Order {
    ..order,
    terms,
    terms_changed_at: time_at(reply, "terms_changed_at"),
  }

  if @books.correct(before, none, "changed_terms") > 0 {
    @seen.add(if order.closed_at is none { "changed_terms" } else { "changed_terms_once_closed" })
  }
}

// The server's own allocations, with one order's charges blanked out.
fn History.all_but_charges_of(self, order_id: Int) -> List<Allocation> {
  @listed<Allocation>("/allocations").map(row => {
    if row.order_id == order_id { Allocation { ..row, commission: 0, fee: 0, net: 0 } } else { row }
  })
}

data NewFill is Json { reference: Text, shares: Int, price: Millionths, executed_at: Moment }

// A late fill is at the very instant of a request or its withdrawal, just before it, or after it.
fn History.fill(edit self, is_late: Bool) {
  order = copy @books.orders[@pick_order() else return]
  requests = @books.requests_in(order.id)
  var executed_at = Clock.now()
  withdrawn = requests.filter(request => request.withdrawn_at is not none)  // These are rare.
  likely = if withdrawn.is_empty() or @rng.below(2) == 0 { requests } else { withdrawn }
  if is_late and @pick(likely) is some(request) {
    near = [request.asked_at, request.withdrawn_at else request.asked_at][@rng.below(2)]
    executed_at = min(near + [0us, -1us, 2h, 24h][@rng.below(4)], executed_at)
  }

  @record(order, 1 + @rng.below(25), executed_at)
}

fn History.record(edit self, order: Order, shares: Int, executed_at: Moment) {
  requests = @books.requests_in(order.id)
  price = Millionths.units(9_000_000 + @rng.below(2_000_000))
  new = NewFill { reference: "x{@books.fills.size}", shares, price, executed_at }
  reply = @firm.trader.post("/orders/{order.id}/fills", json.encode(new))
  fill = Fill { id: 0, order_id: order.id, shares, price, executed_at }
  refusal: Str? = if order.closed_at is some(closed_at) and executed_at > closed_at {
    "closed"
  } else if order.divide(requests, @books.fills_in(order.id) + [fill]) is none {
    "overfilled"
  } else {
    none
  }

  if not @is_accepted(reply, refusal) { return }
  (before, id) = (@books.allocations(), reply.int_at("id"))
  @books.fills.push(Fill { ..fill, id })
  @expect_corrections(reply, before, "late_fill")
  if requests.any(request => request.withdrawn_at is not none and request.stands_at(executed_at)) {
    @seen.add("fill_before_withdrawal")
  }
}

// Records a fill of all that the funds are waiting for, after trying one of a share more.
fn History.fill_to_the_brim(edit self, order: Order) {
  (requests, fills) = (@books.requests_in(order.id), @books.fills_in(order.id))
  var next = Fill { id: 0, order_id: order.id, shares: 1, price: 10, executed_at: Clock.now() }
  while order.divide(requests, fills + [next]) is not none { next.shares += 1 }
  @record(order, next.shares, next.executed_at)
  if next.shares > 1 { @record(order, next.shares - 1, next.executed_at) }
}

fn History.cancel(edit self, index: Int) {
  reply = @firm.cancel(@books.fills[index].id)
  fill = copy @books.fills[index]
  order = @books.orders.first_where(order => order.id == fill.order_id) else panic("it has one")
  others = @books.fills_in(order.id).filter(other => other.id != fill.id)
  refusal: Str? = if fill.is_cancelled {
    "already_cancelled"
  } else if order.day_without_room(@books.requests_in(order.id), others) is some(day) {
    expect reply.text_at("error").contains("{day}")
    @seen.add(
      if day == order.date_at(fill.executed_at) { "no_room_same_day" } else { "no_room_later" }
    )
    "no_room"
  } else {
    none
  }

  if not @is_accepted(reply, refusal) { return }
  before = @books.allocations()
  @books.fills[index].is_cancelled = true
  @expect_corrections(reply, before, "cancelled_fill")
}

fn History.expect_corrections(edit self, reply: Reply, before: [Allocation], reason: Str) {
  count = @books.correct(before, reply.int_at("id"), reason)
  expect reply.int_at("corrections") == count
  for correction in @books.corrections.last_items(count) {
    is_same_day = "{correction.trade_date}" == reply.text_at("trade_date")
    @seen.add(if is_same_day { reason } else { "{reason}_later_day" })
    if correction.old_shares == correction.new_shares
        and correction.old_commission != correction.new_commission {
      @seen.add("same_shares_recharged")
    }
  }
}

fn History.allocate(edit self) {
  index = @pick_order() else return
  edit order = @books.orders[index]
  through = order.date_at(Clock.now() - 24h * [0, 0, 1, 2][@rng.below(4)])
  body = json.object().put("through", "{through}").finish()
  expect @firm.trader.post("/orders/{order.id}/allocate", body).status() == 200
  order.through = max(order.through else through, through)
}

// Confirms an allocation as it now stands, and often gets something wrong.
fn History.draw_confirmation(edit self) -> Confirmation? {
  Allocation { order_id, trade_date, fund, shares, price, cost, commission, fee, net } =
    try @pick(@books.allocations())
  Stock { symbol, side } = copy (try @books.orders.first_where(order => order.id == order_id)).stock

  // The reference is mostly one of this allocation's own, and otherwise any that has been used.
  var reference = "{order_id} {trade_date} {fund} {@rng.below(2)}"
  if @rng.below(6) == 0 and @pick(copy @books.versions) is some(used) {
    reference = used.said.reference
  }

  var said = Confirmation {
    broker: "BRK",
    reference,
    order_id,
    trade_date,
    fund,
    symbol,
    side,
    shares,
    price,
    cost,
    commission,
    fee,
    net,
  }

  // It may be wrong about the trade, about a charge and about the net, each by a draw of its own.
  off_by = [-1, 1][@rng.below(2)]
  match @rng.below(18) {
    0 => said.broker = "RIVAL"
    1 => said.order_id += off_by
    2 => said.trade_date = try trade_date.plus_days(off_by)
    3 => said.fund = ["A", "NOSUCH"][@rng.below(2)]
    4 => said.symbol = "ACNE"
    5 => said.side = if said.side == "buy" { "sell" } else { "buy" }
    6 => said.shares = max(shares + off_by, 1)
    7 => said.price = Millionths.units(price.units + off_by)
    8 => said.cost = Cents.units(cost.units + off_by)
    else => {}
  }

  slip = Cents.units([-2, -1, 1, 2][@rng.below(4)])
  match @rng.below(12) {
    0 => said.commission = (commission + slip).abs()
    1 => said.fee = (fee + slip).abs()
    else => {}
  }

  if @rng.below(3) == 0 { said.net = said.implied_net() }
  if @rng.below(4) == 0 { said.net += slip }
  said
}

// Half of the time, it leaves out whatever it may.
fn History.write_out(edit self, said: Confirmation) -> Text {
  var text = json.encode(said)
  if @rng.below(2) == 0 { return text }
  for member in [`,"commission":0.00`, `,"fee":0.00`, ",\"net\":{said.implied_net()}"] {
    text = text.replace(member, "")
  }

  text
}

// A file may have one that was loaded before.
fn History.confirm(edit self) {
  var file = List<Confirmation>()
  if @rng.below(3) == 0 and @pick(copy @books.versions) is some(again) { file.push(again.said) }
  for _ in 0..2 { file.push(@draw_confirmation() else continue) }
  reply = @firm.load(file.map(said => @write_out(said)))
  refusal: Str? = if file.any(said => file.count(other => other.key() == said.key()) > 1) {
    "repeated_reference"
  } else if file.any(said => @books.is_in_use(said) and not @books.has_stored(said)) {
    "reference_in_use"
  } else {
    none
  }

  if not @is_accepted(reply, refusal) { return }
  loaded = @books.load(file)
  expect json.decode<model.Loaded>(reply.body) == loaded
  if loaded.replaced > 0 { @seen.add("replaced") }
  if not loaded.stale.is_empty() { @seen.add("stale") }
}

fn History.void(edit self) {
  version = @pick(copy @books.versions) else return
  expect @firm.void(version.id).status() == 204
  @books.versions[version.id - 1].is_in_force = false
}

fn History.restore(edit self) {
  version = @pick(@books.versions.filter(version => not version.is_in_force)) else return
  refusal: Str? = if @books.is_in_use(version.said) { "reference_in_use" } else { none }
  if not @is_accepted(@firm.restore(version.id), refusal) { return }
  @books.put_in_force(version.id)
  @seen.add("restored")
}

// A confirmation's slips are of a cent or two.
fn History.tolerate(edit self) {
  broker = ["BRK", "BRK", "RIVAL"][@rng.below(3)]
  amount = Cents.units([0, 1, 2, 100_000][@rng.below(4)])
  expect @firm.tolerate("{amount}", broker).status() == 204
  @books.tolerances[broker] = amount
}

fn History.take_step(edit self) {
  match @rng.below(61) {
    0..=7 => @ask(@pick_stock())
    8..=10 => @withdraw()
    11..=12 => @place(@pick_stock())
    13 => if @rng.below(2) == 0 { @close(@rng.below(@books.orders.size)) }
    14..=22 => @fill(is_late: false)
    23..=27 => @fill(is_late: true)
    28..=30 => if not @books.fills.is_empty() { @cancel(@rng.below(@books.fills.size)) }
    31..=34 => @allocate()
    35..=38 => @change_terms()
    39..=43 => @confirm()
    44..=45 => @void()
    46..=47 => @restore()
    48..=55 => @tolerate()
    else => move_clock([7h, 24h][@rng.below(2)])
  }
}

// ## Reports

data Listing<T> { items: List<T>, next: Text? }

Listing<T: Json> is Json

// Follows the pages to the end of a list.
fn History.listed<T: Json + Owned>(self, path: Str, query: Str = "limit=1000") -> List<T> {
  var items = List<T>(), after = ""
  loop {
    page = json.decode<Listing<T>>(@firm.operations.get("{path}?{query}&after={after}").body)
    items.append(page.items)
    after = page.next else return items
  }
}

data ShownTerms is Json { terms: Flat<Terms>, terms_changed_at: Moment? }
data ShownRequest is Json { order_id: Int?, withdrawn_at: Moment? }

fn History.compare(edit self, query: Str) {
  expect @listed<ShownRequest>("/requests", query).map(row => (row.order_id, row.withdrawn_at))
    == @books.requests.map(request => (request.order_id, request.withdrawn_at))
  expect @listed<ShownTerms>("/orders", query)
      .map(order => (order.terms.value, order.terms_changed_at))
    == @books.orders.map(order => (order.terms, order.terms_changed_at))
  expect @listed<Allocation>("/allocations", query) == @books.allocations()
  expect @listed<model.Correction>("/reports/corrections", query) == @books.corrections
  expect @listed<model.Unfilled>("/reports/unfilled", query) == @books.unfilled()
  expect @listed<Allocation>("/reports/unconfirmed", query) == @books.unconfirmed()
  if @books.unfilled().any(row => row.status == "unallocated") { @seen.add("unallocated") }

  disagreements = @books.disagreements()
  expect @listed<Finding>("/reports/disagreements", query) == disagreements
  for disagreement in disagreements { @seen.extend(disagreement.problems) }

  tolerated = @books.tolerated()
  expect @listed<Finding>("/reports/tolerated", query) == tolerated
  if not tolerated.is_empty() { @seen.add("tolerated") }
  if disagreements.size + tolerated.size < @books.confirmations().size { @seen.add("agreement") }
  @expect_nothing_hidden(disagreements + tolerated)
}

// Whatever the tolerance, a confirmation that differs at all is on just one of the two reports.
fn History.expect_nothing_hidden(self, reported: [Finding]) {
  allocations = @books.allocations()
  for said in @books.confirmations() {
    Confirmation { order_id, trade_date, fund, shares, price, cost, commission, fee, net, .. } =
      said
    if allocations.has(Allocation {
      order_id,
      trade_date,
      fund,
      shares,
      price,
      cost,
      commission,
      fee,
      net,
    }) {
      continue
    }

    expect reported.count(row => (row.broker, row.reference) == said.key()) == 1
  }
}

// Operations staff go through the reports one order and day at a time.
fn History.compare_by_day(self) {
  (disagreements, tolerated) = (@books.disagreements(), @books.tolerated())
  for (order_id, trade_date), file in @books.confirmations()
      .group_by(said => (said.order_id, said.trade_date)) {
    query = "order_id={order_id}&trade_date={trade_date}"
    expect @listed<Finding>("/reports/disagreements", query)
      == disagreements.filter(row => file.any(said => said.key() == (row.broker, row.reference)))
    expect @listed<Finding>("/reports/tolerated", query)
      == tolerated.filter(row => file.any(said => said.key() == (row.broker, row.reference)))
    expect @listed<Allocation>("/reports/unconfirmed", query) == @books.unconfirmed()
      .filter(row => row.order_id == order_id and row.trade_date == trade_date)
  }
}

// An unfilled request is listed under just the status that it shows.
fn History.compare_by_status(self) {
  unfilled = @books.unfilled()
  for status in ["waiting", "working", "unallocated", "closed"] {
    expect @listed<model.Unfilled>("/reports/unfilled", "status={status}")
      == unfilled.filter(row => row.status == status)
  }
}

// ## Histories

fn expect_reached(seen: Set<Text>, lines: [Str]) {
  expect lines.flat_map(line => line.words().list()).filter(name => not seen.has(name)) == []
}

// Returns the names of what happened.
fn run_history(seed: u64, steps: Int) -> Set<Text> {
  var seen = Set<Text>()
  with_firm(firm => {
    var history = History(firm, seed)
    history.ask(history.pick_stock())
    history.place(history.pick_stock())
    for _ in 0..steps {
      history.take_step()
      history.compare("limit=1000")
    }

    history.compare("limit=2")
    history.compare_by_day()
    history.compare_by_status()

    // An order seldom closes by chance while it has fills to allocate.
    for index in 0..history.books.orders.size { history.close(index) }
    history.compare("limit=1000")
    history.compare_by_status()
    seen = history.seen
  })

  seen
}

test "the server agrees with the model after each step of a history" (seed: u64) {
  set_time_limit(10m)
  _ = run_history(seed, steps: 75)
}

test "longer histories agree too, and reach each kind of refusal, correction and disagreement" {
  set_time_limit(10m)
  var seen = Set<Text>()
  for seed in 1..=5 { seen.add_all(run_history(u64(seed), steps: 187)) }
  expect_reached(seen, [
    "already_cancelled already_open closed has_fills in_order overfilled repeated_reference",
    "late_fill late_fill_later_day cancelled_fill cancelled_fill_later_day withdrawn_from_order",
    "fill_before_withdrawal replaced stale reference_in_use restored same_shares_recharged",
    "changed_terms changed_terms_once_closed same_terms withdrawn_before_order unallocated",
    "agreement tolerated no_allocation duplicate broker symbol side shares price cost commission fee net",
  ])
}

// A request is withdrawn, and then small fills turn up from while it stood. Each is cancelled with
// the order full, which is when the rounding decides whether there's room.
fn run_full_order(seed: u64) -> Set<Text> {
  var seen = Set<Text>()
  with_firm(firm => {
    var history = History(firm, seed)
    stock = Stock { symbol: "ACME", side: "buy" }
    for _ in 0..3 { history.ask(stock) }
    history.place(stock)
    (order, began_at) = (copy history.books.orders[0], Clock.now())
    move_clock(48h)
    history.withdraw()
    for _ in 0..8 {
      history.record(order, 1 + history.rng.below(8), began_at + 1h * history.rng.below(48))
    }

    for index in 0..history.books.fills.size {
      history.fill_to_the_brim(order)
      history.allocate()
      history.cancel(index)
      history.change_terms()
      history.compare("limit=1000")
      move_clock([0h, 7h][history.rng.below(2)])
    }

    seen = history.seen
  })

  seen
}

test "a full order refuses just the fills and cancellations that it has no room for" (seed: u64) {
  set_time_limit(10m)
  _ = run_full_order(seed)
}

test "full orders reach a refused cancellation, for a fill on its own day and on a later one" {
  set_time_limit(10m)
  var seen = Set<Text>()
  for seed in 1..=20 { seen.add_all(run_full_order(u64(seed))) }

  // Few seeds reach no_room, and these two reach a kind each. If a change to the draws loses one,
  // look for another among the first few hundred.
  for seed in [58, 99] { seen.add_all(run_full_order(u64(seed))) }
  expect_reached(seen, [
    "no_room no_room_same_day no_room_later overfilled in_order withdrawn_from_order",
    "fill_before_withdrawal late_fill cancelled_fill cancelled_fill_later_day",
    "changed_terms same_terms same_shares_recharged",
  ])
}
