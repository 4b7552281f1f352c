import keys
import server/scenarios { anonymous }
import ./main { admin, hire, test_keys, with_server }

with scenarios, Keys, keys.KeyChecks = test_keys()

test "only an admin adds an account, and each has its own name" {
  with_server(() => {
    body = `{"name":"bo","role":"trader"}`
    expect anonymous().post("/accounts", body).status() == 401
    expect hire("ann", "operations").post("/accounts", body).status() == 403
    expect hire("cy", "admin").post("/accounts", body).text_at("role") == "trader"
    expect admin().post("/accounts", body).text_at("code") == "name_taken"
  })
}
