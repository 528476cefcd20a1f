import keys { KeyChecks }
import server/scenarios
import ./scenes { hire, with_server }

with scenarios, Keys, KeyChecks = scenes.test_keys()

test "the toolroom records how many copies of a wheel it has" {
  with_server(() => {
    tom = hire("tom", "toolroom")
    expect tom.put("/wheels/40", `{"copies":1}`).int_at("copies") == 1
    expect tom.put("/wheels/40", `{"copies":2}`).int_at("copies") == 2
    expect tom.put("/wheels/40", `{"copies":0}`).status() == 400
    expect tom.put("/wheels/301", `{"copies":1}`).status() == 404
    expect hire("eva", "estimator").put("/wheels/40", `{"copies":3}`).status() == 403
  })
}
