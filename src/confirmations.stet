// Operations staff load what brokers say that each fund has traded.
import error
import format { Flat }
import json { Json }
import sql { Row }
import time { Date }
import server/db { Page, Tx }
import server/http { SignedIn }
import server/verbs { Verbs }
import ./access { Operations }
import ./amounts { Money, Price, Quantity }
import ./inputs { Code, Reference, Side }
import ./refuse_unknown { BodyOnly, ListQuery, PathOnly }

pub fn add_routes(edit router: http.Router<Text>) {
  router.with(http.Options { max_body: 8 << 20, cpu: 5s }, group => {
    group.change("POST /confirmations", load)
  })

  router.change("POST /confirmations/:id/void", void)
  router.change("POST /confirmations/:id/restore", restore)
  router.read("GET /confirmations", list_confirmations)
}

// The most is the largest order at the highest price.
type Cost = Money where 0 <= it <= 10_000_000_000_000_000
type Charge = Money where it >= 0

// One fund's trade in one order on one day. Once it's stored, it may have any text as its
// reference, and always has a net.
pub data Confirmation<R = Text, N = Money> {
  broker: Code,
  reference: R,
  order_id: Int,
  trade_date: Date,
  fund: Code,
  symbol: Code,
  side: Side,
  shares: Quantity,
  price: Price,
  cost: Cost,
  commission: Charge = 0,
  fee: Charge = 0,
  net: N,
}

pub Confirmation<R: Json, N: Json> is Json
pub Confirmation<R: Row, N: Row> is Row

type Sent = Confirmation<Reference, Money?>

// Returns none if that's too large for any amount.
fn net_from_figures(sent: Sent) -> Money? {
  cost: Money = sent.cost
  match sent.side {
    :buy => (try cost.checked_add(sent.commission)).checked_add(sent.fee)
    :sell => (cost - sent.commission).checked_sub(sent.fee)
  }
}

fn as_stored(sent: Sent, index: Int) -> Confirmation {
  net = sent.net else net_from_figures(sent)
  Confirmation<Text, Money> {
    broker: sent.broker,
    reference: sent.reference,
    order_id: sent.order_id,
    trade_date: sent.trade_date,
    fund: sent.fund,
    symbol: sent.symbol,
    side: sent.side,
    shares: sent.shares,
    price: sent.price,
    cost: sent.cost,
    commission: sent.commission,
    fee: sent.fee,
    net: error.check_field("confirmations[{index}].net", net, "would be too large"),
  }
}

fn Confirmation.key<R: Copy, N>(self) -> (Text, R) { (@broker, @reference) }
fn Confirmation.trade(self) -> (Int, Date, Text) { (@order_id, @trade_date, @fund) }

type Batch = List<Sent> where it.size <= 10_000, "may have at most 10,000 confirmations"

data Upload is Json { confirmations: Batch }
data Loaded is Json { added: Int, replaced: Int, unchanged: Int, stale: List<Int> }

pub data Stored { id: Int, confirmation: Flat<Confirmation>, loaded_at: Moment, voided_at: Moment? }

Stored is Json
pub Stored is Row

// A row that an earlier build stored has no net, and no charges.
pub fn versions() -> sql.Rows<Stored> {
  """
    select id, broker, reference, order_id, trade_date, fund, symbol, side, shares, price, cost,
      commission, fee, coalesce(net, cost) as net, loaded_at, voided_at
    from {access.confirmations()}
    """
}

data NewRow is Row { confirmation: Confirmation, loaded_by: Int }

// The confirmations in force that have the same broker and reference as one of these.
fn versions_in_force(edit tx: Tx, batch: [Confirmation]) -> Map<(Text, Text), Stored> {
  brokers: List<Text> = batch.map(confirmation => confirmation.broker)
  references: List<Text> = batch.map(confirmation => confirmation.reference)
  found = tx.all<Stored>("""
    select * from {versions()} where voided_at is null
      and (broker, reference) in (select * from unnest({brokers}::text[], {references}::text[]))
    """)
  Map.of(found, stored => (stored.confirmation.value.key(), stored))
}

// For each of these that equals a replaced or voided version, the id of the newest such version.
// `offset 0` has Postgres look each one up. If it expects few voided versions, it otherwise goes
// through the whole file for each.
fn voided_versions(edit tx: Tx, batch: [Confirmation]) -> Map<Confirmation, Int> {
  found = tx.all<Stored>("""
    select voided.* from unnest(
        {batch.map(said => said.broker)}::text[], {batch.map(said => said.reference)}::text[],
        {batch.map(said => said.order_id)}::bigint[], {batch.map(said => said.trade_date)}::date[],
        {batch.map(said => said.fund)}::text[], {batch.map(said => said.symbol)}::text[],
        {batch.map(said => said.side.name)}::text[], {batch.map(said => said.shares)}::bigint[],
        {batch.map(said => said.price)}::numeric[], {batch.map(said => said.cost)}::numeric[],
        {batch.map(said => said.commission)}::numeric[], {batch.map(said => said.fee)}::numeric[],
        {batch.map(said => said.net)}::numeric[])
      said (broker, reference, order_id, trade_date, fund, symbol, side, shares, price, cost, commission, fee, net)
    cross join lateral (
      select * from {versions()} where voided_at is not null
        and (broker, reference, order_id, trade_date, fund, symbol, side, shares, price, cost, commission, fee, net)
          = (said.broker, said.reference, said.order_id, said.trade_date, said.fund, said.symbol, said.side,
            said.shares, said.price, said.cost, said.commission, said.fee, said.net)
      offset 0) voided
    order by voided.id
    """)
  Map.of(found, stored => (stored.confirmation.value, stored.id))
}

// Voids the versions in force that these are about to replace, and returns how many there were.
// Fails with 409 if one of those is for another trade.
fn make_way(
  edit tx: Tx,
  staff: Operations,
  in_force: Map<(Text, Text), Stored>,
  successors: [Confirmation],
) -> Int {
  var replaced = List<Int>()
  for successor in successors {
    stored = in_force.get(successor.key()) else continue
    if stored.confirmation.value.trade() != successor.trade() {
      fail error.with_sentence(
        error.conflict(code: "reference_in_use"),
        `The reference "{reference}" is in use by confirmation {id}, which is for another order, day or fund.`,
        [("reference", successor.reference), ("id", "{stored.id}")],
      )
    }

    replaced.push(stored.id)
  }

  tx.execute("""
    update {access.confirmations_for(staff)} set voided_at = now(), voided_by = {staff.id}
    where id = any({replaced})
    """)
  replaced.size
}

// A confirmation that has been stored before changes nothing, whether or not it's still in force.
fn load(staff: Operations, edit tx: Tx, _: BodyOnly, upload: Upload) -> Loaded {
  batch = List.filled_by(upload.confirmations.size, i => as_stored(upload.confirmations[i], i))
  if Set.of(batch.map(confirmation => confirmation.key())).size < batch.size {
    fail error.bad_request(
      "Two confirmations have the same broker and reference.",
      code: "repeated_reference",
    )
  }

  in_force = versions_in_force(edit tx, batch)
  changed = batch.filter(said => in_force.get(said.key())?.confirmation.value != said)
  voided = voided_versions(edit tx, changed)
  stale = changed.filter_map(said => voided.get(said))
  new = changed.filter(said => not voided.has(said))

  replaced = make_way(edit tx, staff, in_force, new)
  new_rows = new.map(confirmation => NewRow { confirmation, loaded_by: staff.id })
  saved = tx.insert_all(access.confirmations_for(staff), new_rows)
  Loaded { added: saved - replaced, replaced, unchanged: batch.size - changed.size, stale }
}

// For one that the broker has withdrawn. It's kept, but no longer compared with anything.
fn void(staff: Operations, edit tx: Tx, id: Int, _: PathOnly) {
  tx.must_change("""
    update {access.confirmations_for(staff)}
    set voided_at = coalesce(voided_at, now()), voided_by = coalesce(voided_by, {staff.id})
    where id = {id}
    """)
}

// For a broker that amends back, or a void that was a mistake. The version keeps its id.
fn restore(staff: Operations, edit tx: Tx, id: Int, _: PathOnly) {
  stored = error.found(tx.find<Stored>(versions(), id))
  if stored.voided_at is none { return }

  restored = [stored.confirmation.value]
  in_force = versions_in_force(edit tx, restored)
  _ = make_way(edit tx, staff, in_force, restored)
  tx.must_change("""
    update {access.confirmations_for(staff)} set voided_at = null, voided_by = null where id = {id}
    """)
}

data Filter is http.Query { order_id: Int? = none, trade_date: Date? = none }

fn list_confirmations(_: SignedIn<Text>, query: ListQuery<Filter>) -> Page<Stored> {
  var rows = versions()
  if query.filter.order_id is some(order_id) { rows = rows.where("order_id = {order_id}") }
  if query.filter.trade_date is some(trade_date) { rows = rows.where("trade_date = {trade_date}") }
  db.page<Stored>(rows, "id", query.page())
}
