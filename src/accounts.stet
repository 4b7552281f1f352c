// An admin adds the firm's people, and hands out their tokens.
import error
import json { Json }
import sql { Row }
import server/auth
import server/db { Page, Tx }
import server/http
import server/verbs { Verbs }
import ./access { Admin, Role }
import ./inputs { Name }
import ./refuse_unknown { BodyOnly, ListQuery, NoFilter, PathOnly }

pub fn add_routes(edit router: http.Router<Text>) {
  // A token is never stored, so a retry can't be sent the same one.
  router.change("POST /accounts", add_account, key: :ignored)
  router.change("POST /accounts/:id/token", replace_token, key: :ignored)
  router.change("DELETE /accounts/:id/token", revoke_token)
  router.read("GET /accounts", list_accounts)
}

data NewAccount is Json { name: Name, role: Role }
data Account is Json, Row { id: Int, name: Text, role: Role }

fn add_account(admin: Admin, edit tx: Tx, _: BodyOnly, new: NewAccount) -> http.Response {
  token = auth.new_token()
  account = tx.execute_one<Account>("""
    insert into {access.accounts_for(admin)} (name, role, token_hash)
    values ({new.name}, {new.role}, {token.hash})
    on conflict (name) do nothing returning *
    """)
    else fail error.conflict("That name is taken.", code: "name_taken")

  http.json(201, json.encode(account)).with_token("token", token)
}

fn check_token_is_stored(id: Int) {
  if id == access.first_admin_id {
    fail error.conflict(
      "That account's token is the server's ADMIN_TOKEN setting, so change it there.",
      code: "token_is_setting",
    )
  }
}

// The account's last token stops working.
fn replace_token(admin: Admin, edit tx: Tx, id: Int, _: PathOnly) -> http.Response {
  check_token_is_stored(id)
  token = auth.new_token()
  tx.must_change(
    "update {access.accounts_for(admin)} set token_hash = {token.hash} where id = {id}"
  )
  http.json_with_token(201, "token", token)
}

// For someone who has left. The account stays, since the records of what they did refer to it.
fn revoke_token(admin: Admin, edit tx: Tx, id: Int, _: PathOnly) {
  check_token_is_stored(id)
  tx.must_change("update {access.accounts_for(admin)} set token_hash = null where id = {id}")
}

fn list_accounts(admin: Admin, query: ListQuery<NoFilter>) -> Page<Account> {
  db.page<Account>(access.accounts_for(admin), "id", query.page())
}
