import keys { KeyChecks }
import server/scenarios
import ./scenes { enter_order, hire, open_shop_a_and_b, with_server }

with scenarios, Keys, KeyChecks = scenes.test_keys()

const plain_order: Str = `{"teeth":37,"module_mm":2,"diameter_mm":78}`

test "an estimator enters a tooth count, a tooth size and a diameter" {
  with_server(() => {
    eva = hire("eva", "estimator")
    id = eva.post("/orders", plain_order).int_at("id")
    expect eva.get("/orders/{id}").body
      == `{"id":1,"teeth":37,"module_mm":2.0000,"angle_degrees":20.0000,"diameter_mm":78.0000}`
    expect eva.delete("/orders/{id}").status() == 204
    expect eva.get("/orders/{id}").status() == 404
  })
}

test "an angle is kept, and a misspelled one isn't taken for 20 degrees" {
  with_server(() => {
    eva = hire("eva", "estimator")
    with_angle = plain_order.replace("}", `,"angle_degrees":14.5}`)
    expect eva.post("/orders", with_angle).json_at("angle_degrees") == "14.5000"
    expect eva.post("/orders", with_angle.replace("angle_degrees", "angle")).status() == 400
    expect eva.post("/orders", plain_order.replace("37", "0")).status() == 400
  })
}

test "a retry doesn't enter an order twice, even if a reply is lost" {
  with_server(() => {
    eva = hire("eva", "estimator").with_header("idempotency-key", "k")
    _ = simulate(only: [:lost_reply], () => eva.post("/orders", plain_order))
    expect eva.post("/orders", plain_order).status() == 201
    expect eva.get("/orders").int_at("items.size") == 1
  })
}

test "a diameter that's too small for the teeth is refused, and the least one is given" {
  with_server(() => {
    tom = open_shop_a_and_b()
    for diameter in ["51", "499.9999"] {
      refused = enter_order(tom, 100, "5", diameter)
      expect refused.status() == 400
      expect refused.text_at("field") == "diameter_mm"
      expect refused.text_at("error").contains("500")
    }

    expect tom.get("/orders").int_at("items.size") == 0

    entered = enter_order(tom, 100, "5", "500")
    expect entered.status() == 201
    expect tom.get("/orders/{entered.int_at("id")}/setups").body == `{"outcome":"no_machine"}`
  })
}

test "the least diameter isn't rounded, and a blank may be far larger" {
  with_server(() => {
    eva = hire("eva", "estimator")
    expect enter_order(eva, 37, "2.1167", "78.3178").status() == 400
    expect enter_order(eva, 37, "2.1167", "78.3179").status() == 201
    expect enter_order(eva, 37, "2.1167", "20000").status() == 201
    expect enter_order(eva, 10_000, "100", "20000").status() == 400
  })
}
