import keys { KeyChecks }
import server/scenarios { Reply, TestClient }
import ./requests {
  add_cutter, add_order, ask, enter_order, for_37, machine_json, put_on, stock_up,
}
import ./scenes { hire, with_server }
import ./shops

with scenarios, Keys, KeyChecks = scenes.test_keys()

const first_setup: Text = `{"machine_id":1,"machine":"Pfauter","machine_is_free":true,`
  + `"cutter_id":3,"cutter":"Hob","cutter_is_free":true,"wheels":{"a":24,"b":37,"c":40,"d":40}}`

test "the answer says what's lacking, until the shop has a setup" {
  with_server(() => {
    (tom, eva) = (hire("tom", "toolroom"), hire("eva", "estimator"))
    path = "/orders/{add_order(eva, 37)}/setups"
    _ = add_cutter(tom, "Wrong angle", angle: "14.5")
    _ = add_cutter(tom, "Wrong size", size: "2.25")
    expect eva.get(path).body == `{"outcome":"no_cutter"}`

    _ = add_cutter(tom, "Hob", "2.0", "20.00")
    expect eva.get(path).body == `{"outcome":"no_machine"}`

    _ = tom.post("/machines", machine_json("Pfauter"))
    expect eva.get(path).body == `{"outcome":"no_wheels","waiting_would_do":false}`

    stock_up(tom, [24, 37, 40])
    expect eva.get(path).body
      == `{"outcome":"missing_wheel","teeth":40,"owned":1,"in_use":0,"waiting_would_do":false,`
        + `"setup":`
        + first_setup
        + "}"

    stock_up(tom, [40, 40])
    expect eva.get(path).body == `{"outcome":"setups","total":1,"setups":[` + first_setup + "]}"
    expect eva.get("/orders/2/setups").status() == 404
  })
}

test "each machine is tried with its own constant, and lists as many setups as were asked for" {
  with_server(() => {
    tom = hire("tom", "toolroom")
    _ = add_cutter(tom, "Hob")
    _ = tom.post("/machines", machine_json("Pfauter", 24))
    _ = tom.post("/machines", machine_json("Lorenz", 29))
    stock_up(tom, [24, 29, 37, 41, 41, 43, 43])

    path = "/orders/{add_order(tom, 37)}/setups"
    expect tom.get(path).int_at("setups.size") == 4
    expect tom.get("{path}?per_machine=0").status() == 400

    short = tom.get("{path}?per_machine=1")
    expect (short.int_at("total"), short.int_at("setups.size")) == (4, 2)
    expect short.json_at("setups.1.wheels") == `{"a":29,"b":37,"c":41,"d":41}`
  })
}

test "an order that isn't for 20 degrees gets the cutter of its own angle and size" {
  with_server(() => {
    tom = hire("tom", "toolroom")
    _ = tom.post("/machines", machine_json("Pfauter"))
    stock_up(tom, [24, 37, 40, 40])
    _ = add_cutter(tom, "Standard", "1.75", "20")
    _ = add_cutter(tom, "Nearly", "1.75", "14.5001")
    _ = add_cutter(tom, "Coarser", "2", "14.5")

    order = `{"teeth":37,"module_mm":1.75,"angle_degrees":14.5,"diameter_mm":68.25}`
    path = "/orders/{tom.post("/orders", order).int_at("id")}/setups"
    expect tom.get(path).body == `{"outcome":"no_cutter"}`

    _ = add_cutter(tom, "Old English", "1.75", "14.5")
    found = tom.get(path)
    expect (found.int_at("total"), found.text_at("setups.0.cutter")) == (1, "Old English")

    // The toolroom can mount what was listed, but not with any of the other cutters.
    for cutter in 1..=3 {
      expect put_on(tom, for_37, cutter: cutter).text_at("code") == "wrong_cutter"
    }

    listed = found.int_at("setups.0.cutter_id")
    expect put_on(tom, for_37, cutter: listed).status() == 201
  })
}

// Enters an order of module 5, and mounts it on machine A.
fn keep_a_busy(client: TestClient, teeth: Int, diameter: Str, wheels: Train) {
  order = enter_order(client, teeth, "5", diameter).int_at("id")
  expect put_on(client, wheels, order: order, cutter: 2).status() == 201
}

fn missing_for_37(client: TestClient) -> Reply {
  reply = ask(client, add_order(client, 37, "78"))
  expect reply.text_at("outcome") == "missing_wheel"
  reply
}

test "in an idle shop, the missing wheel is for the oldest machine's first setup" {
  with_server(() => {
    missing = missing_for_37(shops.one_wheel_short())
    expect (missing.int_at("teeth"), missing.text_at("setup.machine")) == (24, "A")
    expect missing.json_at("setup.wheels") == `{"a":24,"b":37,"c":40,"d":40}`
  })
}

test "a wheel to buy is for a free machine before a busy one" {
  with_server(() => {
    tom = shops.one_wheel_short()
    keep_a_busy(tom, 24, "130", Train { a: 53, b: 53, c: 53, d: 53 })

    missing = missing_for_37(tom)
    expect (missing.int_at("teeth"), missing.text_at("setup.machine")) == (31, "B")
    expect missing.json_at("setup.wheels") == `{"a":31,"b":37,"c":40,"d":40}`
    expect missing.json_at("setup.machine_is_free") == "true"
    expect (missing.int_at("owned"), missing.json_at("waiting_would_do")) == (0, "false")
  })
}

test "a wheel that's in use, for a busy machine, comes before one to buy for a free machine" {
  with_server(() => {
    tom = shops.one_wheel_short()
    stock_up(tom, [24, 24])
    keep_a_busy(tom, 24, "130", Train { a: 24, b: 53, c: 53, d: 24 })

    missing = missing_for_37(tom)
    expect (missing.int_at("teeth"), missing.text_at("setup.machine")) == (24, "A")
    expect (missing.int_at("in_use"), missing.json_at("waiting_would_do")) == (2, "true")
  })
}

test "of two wheels that are in use, the one for a free machine is named" {
  with_server(() => {
    tom = shops.one_wheel_short()
    stock_up(tom, [24, 31])
    keep_a_busy(tom, 31, "165", Train { a: 53, b: 31, c: 24, d: 53 })

    missing = missing_for_37(tom)
    expect (missing.int_at("teeth"), missing.text_at("setup.machine")) == (31, "B")
    expect (missing.int_at("in_use"), missing.json_at("waiting_would_do")) == (1, "true")
  })
}
