import keys
import server/scenarios
import ./main { admin, hire, test_keys, with_server }

with scenarios, Keys, keys.KeyChecks = test_keys()

test "a fund has its own code, and a portfolio manager" {
  with_server(() => {
    (ann, _, _) = (hire("ann", "manager"), hire("tom", "trader"), hire("bo", "manager"))
    growth = `{"code":"GROWTH","name":"Growth Fund","manager_id":2}`
    expect admin().post("/funds", growth.replace("2", "3")).text_at("code") == "not_a_manager"
    expect admin().post("/funds", growth.replace("GROWTH", "growth")).status() == 400
    expect admin().post("/funds", growth).status() == 201
    expect admin().post("/funds", growth).text_at("code") == "code_taken"

    expect admin().put("/funds/GROWTH/manager", `{"manager_id":3}`).status() == 400
    expect admin().put("/funds/VALUE/manager", `{"manager_id":4}`).status() == 404
    expect admin().put("/funds/GROWTH/manager", `{"manager_id":4}`).status() == 200
    expect ann.get("/funds").int_at("items.0.manager_id") == 4
  })
}
