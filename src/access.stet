// Who is calling, and which rows they may change. A statement takes each table from one of these
// functions, and those for writing ask for a caller in the right role.

import error
import json { Json }
import keys
import sql { Row }
import server/auth
import server/http { SignedIn, Staff }
import server/row_ids
import server/tables
import server/verbs { NoDatabase }

// ## Callers

// The library knows a role by its number, and counts only the last of these as its `Staff`.
pub type Role = manager | trader | operations | admin
pub Role is Json
pub Role is Row

pub type Admin = Staff<Text>

pub check Manager { pub id: Int }

pub Manager is verbs.Caller<Text> {
  checks = ["manager"]
  fn admit(take by: SignedIn<Text>, _given: (), edit _tx: NoDatabase) -> Manager {
    Manager { id: id_in_role(by, :manager) }
  }
}

pub check Trader { pub id: Int }

pub Trader is verbs.Caller<Text> {
  checks = ["trader"]
  fn admit(take by: SignedIn<Text>, _given: (), edit _tx: NoDatabase) -> Trader {
    Trader { id: id_in_role(by, :trader) }
  }
}

pub check Operations { pub id: Int }

pub Operations is verbs.Caller<Text> {
  checks = ["operations"]
  fn admit(take by: SignedIn<Text>, _given: (), edit _tx: NoDatabase) -> Operations {
    Operations { id: id_in_role(by, :operations) }
  }
}

// The roles aren't ranked, so that an admin can't trade. An account's role never changes.
fn id_in_role(caller: SignedIn<Text>, role: Role) -> Int {
  if caller.role != Int(role) { fail error.forbidden() }
  caller.id.to_int() else panic("sign_in gives an account's number")
}

// The first migration adds this account.
pub const first_admin_id = 1

data TokenOwner is Row { id: Int, role: Role }

// The first admin's token is a setting. Every other is stored, as its hash.
pub fn sign_in(request: http.SignInRequest, admin_token: keys.Key) -> auth.SignIn<Text> {
  proof = auth.verify_key("ADMIN_TOKEN", request.bearer(), admin_token) catch e {
    return auth.key_unavailable(e)
  }

  if proof is not none {
    return auth.by_proof_lookup(proof, _ => :found("{first_admin_id}", Int(Role.admin)))
  }

  auth.by_hash(request.bearer(), hash => {
    owner = Accounts.whole().find_by_token<TokenOwner>("token_hash", hash) else return :unknown
    :found("{owner.id}", Int(owner.role))
  })
}

// ## Tables

pub type Accounts {}
Accounts is tables.Shared { name = "account" }

pub fn accounts_for(_: Admin) -> sql.Writable<Accounts, sql.Everyone> { Accounts.rows() }

pub type Funds {}

Funds is tables.Shared {
  name = "fund"
  fixed = ["code"]
}

// This allows an `Id<Funds>`. A change's reply needs the Id of each row whose text it shows.
pub Funds is row_ids.Table {
  fn column() -> row_ids.Column { Funds.whole().ids_in("code") }
}

pub fn funds() -> sql.Rows<Funds> { Funds.rows().read_only() }
pub fn funds_for(_: Admin) -> sql.Writable<Funds, sql.Everyone> { Funds.rows() }

pub type Requests {}

Requests is tables.Shared {
  name = "request"
  fixed = ["fund", "symbol", "side", "shares", "asked_at"]
}

pub Requests is row_ids.Table {
  Key = Int
  fn column() -> row_ids.Column { Requests.whole().ids_in("id") }
}

pub fn requests() -> sql.Rows<Requests> { Requests.rows().read_only() }

// Those of the manager's own funds. Adding one for another fund fails with 403.
pub fn own_requests(manager: Manager) -> sql.Writable<Requests, sql.Everyone> {
  Requests.rows()
    .restrict_to("fund in (select fund.code from {funds()} where fund.manager_id = {manager.id})")
}

pub fn requests_for(_: Trader) -> sql.Writable<Requests, sql.Everyone> { Requests.rows() }

pub type Orders {}

Orders is tables.Shared {
  name = "block_order"
  fixed = ["symbol", "side", "broker", "lot_size", "time_zone"]
}

pub Orders is row_ids.Table {
  Key = Int
  fn column() -> row_ids.Column { Orders.whole().ids_in("id") }
}

pub fn orders() -> sql.Rows<Orders> { Orders.rows().read_only() }
pub fn orders_for(_: Trader) -> sql.Writable<Orders, sql.Everyone> { Orders.rows() }

pub type Days {}
Days is tables.Shared { name = "trading_day" }

pub fn days() -> sql.Rows<Days> { Days.rows().read_only() }
pub fn days_for(_: Trader) -> sql.Writable<Days, sql.Everyone> { Days.rows() }

pub type Fills {}

Fills is tables.Shared {
  name = "fill"
  fixed = ["order_id", "reference", "shares", "price", "executed_at", "trade_date"]
}

pub Fills is row_ids.Table {
  Key = Int
  fn column() -> row_ids.Column { Fills.whole().ids_in("id") }
}

pub fn fills() -> sql.Rows<Fills> { Fills.rows().read_only() }
pub fn fills_for(_: Trader) -> sql.Writable<Fills, sql.Everyone> { Fills.rows() }

pub type Allocations {}
Allocations is tables.Shared { name = "allocation" }

pub fn allocations() -> sql.Rows<Allocations> { Allocations.rows().read_only() }
pub fn allocations_for(_: Trader) -> sql.Writable<Allocations, sql.Everyone> { Allocations.rows() }

pub type Corrections {}
Corrections is tables.Shared { name = "correction" }

pub fn corrections() -> sql.Rows<Corrections> { Corrections.rows().read_only() }
pub fn corrections_for(_: Trader) -> sql.Writable<Corrections, sql.Everyone> { Corrections.rows() }

pub type Confirmations {}
Confirmations is tables.Shared { name = "confirmation" }

pub fn confirmations() -> sql.Rows<Confirmations> { Confirmations.rows().read_only() }

pub fn confirmations_for(_: Operations) -> sql.Writable<Confirmations, sql.Everyone> {
  Confirmations.rows()
}

pub type Tolerances {}
Tolerances is tables.Shared { name = "tolerance" }

pub fn tolerances() -> sql.Rows<Tolerances> { Tolerances.rows().read_only() }

pub fn tolerances_for(_: Operations) -> sql.Writable<Tolerances, sql.Everyone> { Tolerances.rows() }
