import keys { KeyChecks }
import server/scenarios { anonymous }
import ./scenes { admin, hire, with_server }

with scenarios, Keys, KeyChecks = scenes.test_keys()

test "only the admin hands out tokens, and a new token ends the last one" {
  with_server(() => {
    tom = hire("tom", "toolroom")
    expect tom.put("/wheels/40", `{"copies":1}`).status() == 200
    expect anonymous().put("/wheels/40", `{"copies":1}`).status() == 401
    expect tom.post("/accounts", `{"name":"eve","role":"admin"}`).status() == 403
    expect tom.post("/accounts/2/token", "").status() == 403
    expect admin().post("/accounts/2/token", "").status() == 201
    expect tom.put("/wheels/40", `{"copies":1}`).status() == 401
  })
}

test "the admin looks up someone who has left, and ends their token" {
  with_server(() => {
    eva = hire("eva", "estimator")
    expect eva.get("/accounts").status() == 403
    expect admin().get("/accounts").json_at("items.1") == `{"id":2,"name":"eva","role":"estimator"}`
    expect admin().delete("/accounts/2/token").status() == 204
    expect eva.get("/orders").status() == 401
  })
}

test "the admin is never told that ADMIN_TOKEN was ended or replaced" {
  with_server(() => {
    expect admin().delete("/accounts/1/token").status() == 409
    expect admin().post("/accounts/1/token", "").text_at("code") == "token_is_a_setting"
    expect admin().get("/accounts").status() == 200
  })
}
