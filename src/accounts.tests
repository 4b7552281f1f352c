import keys
import server/scenarios { TestClient, anonymous }
import ./main { admin, hire, test_keys, with_server, with_token }

with scenarios, Keys, keys.KeyChecks = test_keys()

test "only an admin adds an account, and each has its own name" {
  with_server(() => {
    body = `{"name":"bo","role":"trader"}`
    expect anonymous().post("/accounts", body).status() == 401
    expect hire("ann", "operations").post("/accounts", body).status() == 403
    expect hire("cy", "admin").post("/accounts", body).text_at("role") == "trader"
    expect admin().post("/accounts", body).text_at("code") == "name_taken"
  })
}

test "a token stops working once it's replaced or revoked" {
  with_server(() => {
    ann = hire("ann", "admin")
    expect ann.get("/accounts").text_at("items.1.name") == "ann"

    ann_again = with_token("ann", admin().post("/accounts/2/token", "").text_at("token"))
    expect ann.get("/accounts").status() == 401 and ann_again.get("/accounts").status() == 200

    expect admin().delete("/accounts/2/token").status() == 204
    expect ann_again.get("/accounts").status() == 401
    expect admin().delete("/accounts/3/token").status() == 404
  })
}

test "the first admin's token is a setting, so the routes refuse to replace or revoke it" {
  with_server(() => {
    for reply in [admin().delete("/accounts/1/token"), admin().post("/accounts/1/token", "")] {
      expect reply.status() == 409 and reply.text_at("code") == "token_is_setting"
    }
  })
}

type AccountId = Int where 1 <= it <= 5
type TokenChange = replace | revoke

test "an account has just the token that its last successful change left it" (
  changes: List<(AccountId, TokenChange)>,
) {
  set_time_limit(5m)
  with_server(() => {
    var holders: List<TestClient?> = [admin()]
    for role in Role.all { holders.push(hire("a {role.name}", role.name)) }

    boss = hire("boss", "admin")
    for (id, change) in changes {
      reply = match change {
        :replace => boss.post("/accounts/{id}/token", "")
        :revoke => boss.delete("/accounts/{id}/token")
      }

      is_done = reply.status() is 201 | 204
      if holders[id - 1] is some(holder) {
        expect holder.get("/funds").status() == if is_done { 401 } else { 200 }
      }

      if not is_done { continue }
      holders[id - 1] = none
      if change is :replace {
        holder = with_token("{id}", reply.text_at("token"))
        expect holder.get("/funds").status() == 200
        holders[id - 1] = holder
      }
    }
  })
}
