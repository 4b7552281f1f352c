// The firm's funds, each with the portfolio manager who may ask for it.
import error
import json { Json }
import sql { Row }
import server/db { Page, Tx }
import server/http { Created, SignedIn }
import server/row_ids { Id }
import server/verbs { Verbs }
import ./access { Admin, Funds, Role }
import ./inputs { Code, Name }
import ./refuse_unknown { BodyOnly, ListQuery, NoFilter }

pub fn add_routes(edit router: http.Router<Text>) {
  router.change("POST /funds", add_fund)
  router.change("PUT /funds/:code/manager", hand_over)
  router.read("GET /funds", list_funds)
}

data Fund is Json, Row { code: Id<Funds>, name: Text, manager_id: Int }
data NewFund is Json { code: Code, name: Name, manager_id: Int }

fn check_is_manager(admin: Admin, edit tx: Tx, id: Int) {
  role = tx.one<Role>("select role from {access.accounts_for(admin)} where id = {id}")
  if role != some(Role.manager) {
    fail error.bad_request("manager_id isn't a portfolio manager's.", code: "not_a_manager")
  }
}

fn add_fund(admin: Admin, edit tx: Tx, _: BodyOnly, new: NewFund) -> Created<Fund> {
  check_is_manager(admin, edit tx, new.manager_id)
  fund = tx.execute_one<Fund>("""
    insert into {access.funds_for(admin)} (code, name, manager_id)
    values ({new.code}, {new.name}, {new.manager_id})
    on conflict (code) do nothing returning *
    """)
  Created(fund else fail error.conflict("That code is taken.", code: "code_taken"))
}

data NewManager is Json { manager_id: Int }

fn hand_over(admin: Admin, edit tx: Tx, code: Code, _: BodyOnly, new: NewManager) -> Fund {
  check_is_manager(admin, edit tx, new.manager_id)
  error.found(tx.execute_one<Fund>("""
    update {access.funds_for(admin)} set manager_id = {new.manager_id} where code = {code}
    returning *
    """))
}

fn list_funds(_: SignedIn<Text>, query: ListQuery<NoFilter>) -> Page<Fund> {
  db.page<Fund>(access.funds(), "code", query.page())
}
