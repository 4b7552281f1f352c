// How far a broker's figures may be out before that's a problem.
import json { Json }
import server/db { Tx }
import server/http { SignedIn }
import server/verbs { Verbs }
import ./access { Operations }
import ./amounts { Money }
import ./inputs { Code }
import ./refuse_unknown { BodyOnly, PathOnly }

pub fn add_routes(edit router: http.Router<Text>) {
  router.change("PUT /brokers/:code/tolerance", set_tolerance)
  router.read("GET /brokers/:code/tolerance", show_tolerance)
}

type Amount = Money where 0 <= it <= 1000
data Tolerance is Json { amount: Amount }

fn set_tolerance(staff: Operations, edit tx: Tx, code: Code, _: BodyOnly, new: Tolerance) {
  tx.execute("""
    insert into {access.tolerances_for(staff)} (broker, amount, set_at, set_by)
    values ({code}, {new.amount}, now(), {staff.id})
    on conflict (broker)
    do update set amount = excluded.amount, set_at = excluded.set_at, set_by = excluded.set_by
    """)
}

fn show_tolerance(_: SignedIn<Text>, code: Code, _: PathOnly) -> Tolerance {
  amount = db.one<Amount>("select amount from {access.tolerances()} where broker = {code}")
  Tolerance { amount: amount else 0 }
}
