// Who is calling, and which rows they may change. A statement takes each table from one of these
// functions, and those for writing ask for a caller in the right role.

import json { Json }
import keys
import sql { Row }
import server/auth
import server/http { Staff }
import server/row_ids
import server/tables

// ## Callers

// The library knows a role by its number, and counts only the last of these as its `Staff`.
pub type Role = manager | trader | operations | admin
pub Role is Json
pub Role is Row

pub type Admin = Staff<Text>

// The first migration adds this account.
const first_admin_id: Str = "1"

data TokenOwner is Row { id: Int, role: Role }

// The first admin's token is a setting. Every other is stored, as its hash.
pub fn sign_in(request: http.SignInRequest, admin_token: keys.Key) -> auth.SignIn<Text> {
  proof = auth.verify_key("ADMIN_TOKEN", request.bearer(), admin_token) catch e {
    return auth.key_unavailable(e)
  }

  if proof is not none {
    return auth.by_proof_lookup(proof, _ => :found(copy first_admin_id, Int(Role.admin)))
  }

  auth.by_hash(request.bearer(), hash => {
    owner = Accounts.whole().find_by_token<TokenOwner>("token_hash", hash) else return :unknown
    :found("{owner.id}", Int(owner.role))
  })
}

// ## Tables

pub type Accounts {}
Accounts is tables.Shared { name = "account" }

pub fn accounts_for(_: Admin) -> sql.Writable<Accounts, sql.Everyone> { Accounts.rows() }

pub type Funds {}

Funds is tables.Shared {
  name = "fund"
  fixed = ["code"]
}

// This allows an `Id<Funds>`. A change's reply needs the Id of each row whose text it shows.
pub Funds is row_ids.Table {
  fn column() -> row_ids.Column { Funds.whole().ids_in("code") }
}

pub fn funds() -> sql.Rows<Funds> { Funds.rows().read_only() }
pub fn funds_for(_: Admin) -> sql.Writable<Funds, sql.Everyone> { Funds.rows() }
