import keys { KeyChecks }
import server/scenarios
import ./requests { ask, enter_helical, enter_order, spur, usual_helix }
import ./scenes { hire, with_server }
import ./shops

with scenarios, Keys, KeyChecks = scenes.test_keys()

const plain_order: Str = `{"teeth":37,"module_mm":2,"diameter_mm":78}`

test "an estimator enters a tooth count, a tooth size and a diameter" {
  with_server(() => {
    eva = hire("eva", "estimator")
    id = eva.post("/orders", plain_order).int_at("id")
    expect eva.get("/orders/{id}").body
      == `{"id":1,"teeth":37,"module_mm":2.0000,"angle_degrees":20.0000,"diameter_mm":78.0000}`
    expect eva.delete("/orders/{id}").status() == 204
    expect eva.get("/orders/{id}").status() == 404
  })
}

test "an angle is kept, and a misspelled one isn't taken for 20 degrees" {
  with_server(() => {
    eva = hire("eva", "estimator")
    with_angle = plain_order.replace("}", `,"angle_degrees":14.5}`)
    expect eva.post("/orders", with_angle).json_at("angle_degrees") == "14.5000"
    expect eva.post("/orders", with_angle.replace("angle_degrees", "angle")).status() == 400
    expect eva.post("/orders", plain_order.replace("37", "0")).status() == 400
  })
}

test "a retry doesn't enter an order twice, even if a reply is lost" {
  with_server(() => {
    eva = hire("eva", "estimator").with_header("idempotency-key", "k")
    _ = simulate(only: [:lost_reply], () => eva.post("/orders", plain_order))
    expect eva.post("/orders", plain_order).status() == 201
    expect eva.get("/orders").int_at("items.size") == 1
  })
}

test "an Idempotency-Key gives its order again, and can't be used for another" {
  with_server(() => {
    eva = hire("eva", "estimator").with_header("idempotency-key", "o")
    for _ in 0..2 {
      reply = eva.post("/orders", spur)
      expect (reply.status(), reply.int_at("id")) == (201, 1)
    }

    refused = eva.post("/orders", spur.replace("48", "47"))
    expect (refused.status(), refused.text_at("code")) == (409, "key_reused")
  })
}

test "a diameter that's too small for the teeth is refused, and the least one is given" {
  with_server(() => {
    tom = shops.one_wheel_short()
    for diameter in ["51", "499.9999"] {
      refused = enter_order(tom, 100, "5", diameter)
      expect refused.status() == 400
      expect refused.text_at("field") == "diameter_mm"
      expect refused.text_at("error").contains("500")
    }

    expect tom.get("/orders").int_at("items.size") == 0

    entered = enter_order(tom, 100, "5", "500")
    expect entered.status() == 201
    expect ask(tom, entered.int_at("id")).body == `{"outcome":"no_machine"}`
  })
}

test "the least diameter isn't rounded, and a blank may be far larger" {
  with_server(() => {
    eva = hire("eva", "estimator")
    expect enter_order(eva, 37, "2.1167", "78.3178").status() == 400
    expect enter_order(eva, 37, "2.1167", "78.3179").status() == 201
    expect enter_order(eva, 37, "2.1167", "20000").status() == 201
    expect enter_order(eva, 10_000, "100", "20000").status() == 400
  })
}

test "a helix reads back, with the usual tolerance unless it's given one" {
  with_server(() => {
    eva = hire("eva", "estimator")
    entered = enter_helical(eva)
    expect entered.json_at("helix")
      == `{"degrees":15.0000,"hand":"right","tolerance_degrees":0.0020}`
    expect eva.get("/orders/1").body == entered.body

    for helix in [
      `{"degrees":1.0000,"hand":"left","tolerance_degrees":0.0500}`,
      `{"degrees":60.0000,"hand":"right","tolerance_degrees":0.0001}`,
    ] {
      id = enter_helical(eva, helix, "300").int_at("id")
      expect eva.get("/orders").json_at("items.{id - 1}.helix") == helix
    }
  })
}

test "a helical gear's least diameter is over the cosine, and rounded" {
  with_server(() => {
    eva = hire("eva", "estimator")
    refused = enter_helical(eva, diameter: "99.3864")
    expect (refused.status(), refused.text_at("field")) == (400, "diameter_mm")
    expect refused.text_at("error").contains("99.3865")
    expect enter_helical(eva, diameter: "99.3865").status() == 201

    // At 15 degrees it was rounded down, and at 20 it's rounded up.
    for (degrees, least, too_small) in [("60", "192", "191.9999"), ("20", "102.1611", "102.161")] {
      helix = usual_helix.replace("15", degrees)
      expect enter_helical(eva, helix, least).status() == 201
      expect enter_helical(eva, helix, too_small).status() == 400
    }
  })
}

test "a helix that's outside its limits is refused" {
  with_server(() => {
    eva = hire("eva", "estimator")
    for helix in [
      `{"degrees":0.9999,"hand":"right"}`,
      `{"degrees":60.0001,"hand":"right"}`,
      `{"degrees":15.00001,"hand":"right"}`,
      `{"degrees":15}`,
      `{"hand":"right"}`,
      `{"degrees":15,"hand":"up"}`,
      `{"degrees":15,"hand":"right","tolerance_degrees":0}`,
      `{"degrees":15,"hand":"right","tolerance_degrees":0.0501}`,
      `{"degrees":15,"hand":"right","tolerance_degrees":0.00015}`,
      `{"degrees":15,"hand":"right","tolerance":0.001}`,
    ] {
      expect enter_helical(eva, helix, "300").status() == 400
    }
  })
}
