import keys { KeyChecks }
import server/scenarios
import ./requests { stock_up }
import ./scenes { hire, with_server }

with scenarios, Keys, KeyChecks = scenes.test_keys()

test "the toolroom records how many copies of a wheel it has" {
  with_server(() => {
    tom = hire("tom", "toolroom")
    expect tom.put("/wheels/40", `{"copies":1}`).int_at("copies") == 1
    expect tom.put("/wheels/40", `{"copies":2}`).int_at("copies") == 2
    expect tom.put("/wheels/40", `{"copies":0}`).status() == 400
    expect tom.put("/wheels/301", `{"copies":1}`).status() == 404
    expect hire("eva", "estimator").put("/wheels/40", `{"copies":3}`).status() == 403
  })
}

test "the shelf is listed by size, and a size can be removed" {
  with_server(() => {
    tom = hire("tom", "toolroom")
    stock_up(tom, [50, 40, 40, 30])
    expect tom.delete("/wheels/30").status() == 204
    expect tom.delete("/wheels/30").status() == 404
    expect hire("eva", "estimator").get("/wheels").json_at("items")
      == `[{"teeth":40,"copies":2,"free":2},{"teeth":50,"copies":1,"free":1}]`
  })
}
