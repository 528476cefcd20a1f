import keys { KeyChecks }
import tasks
import server/scenarios { Reply, TestClient, kill, start }
import ./requests {
  add_cutter, add_order, ask, for_15_degrees, for_37, machine_json, put_on, stock_up,
}
import ./scenes { hire, with_server }
import ./shops { lorenz, pfauter }

with scenarios, Keys, KeyChecks = scenes.test_keys()

test "mounted wheels aren't offered or mounted again until they're taken off" {
  with_server(() => {
    tom = shops.twins_for_37()
    id = put_on(tom, for_37).int_at("id")
    kill()
    start([])

    expect tom.get("/mounts").json_at("items.0.wheels") == json.encode(for_37)
    expect tom.get("/wheels").json_at("items.2") == `{"teeth":40,"copies":2,"free":0}`
    expect ask(tom).body == `{"outcome":"no_wheels","waiting_would_do":true}`

    stock_up(tom, [24, 24, 37, 37, 40, 40, 40])
    missing = ask(tom)
    expect ["teeth", "owned", "in_use"].map(field => missing.int_at(field)) == [40, 3, 2]
    expect missing.json_at("waiting_would_do") == "true"
    expect put_on(tom, for_37, machine: 2, cutter: 2).text_at("code") == "wheels_not_free"

    expect tom.delete("/mounts/{id}").status() == 204
    expect put_on(tom, for_37, machine: 2, cutter: 2).status() == 201
  })
}

fn free_copies(client: TestClient, sizes: Int) -> List<Int> {
  shelf = client.get("/wheels")
  List.filled_by(sizes, at => shelf.int_at("items.{at}.free"))
}

test "the wheels of two mounts are both counted, even if their trains are the same" {
  with_server(() => {
    tom = shops.twins_for_37()
    stock_up(tom, [24, 24, 24, 37, 37, 37, 40, 40, 40, 40, 40])
    first = put_on(tom, for_37).int_at("id")
    expect put_on(tom, for_37, machine: 2, cutter: 2).status() == 201
    expect free_copies(tom, 3) == [1, 1, 1]

    missing = ask(tom)
    expect ["teeth", "owned", "in_use"].map(field => missing.int_at(field)) == [40, 5, 4]

    _ = tom.post("/machines", machine_json("Three"))
    _ = add_cutter(tom, "Three")
    expect put_on(tom, for_37, machine: 3, cutter: 3).text_at("code") == "wheels_not_free"
    expect tom.put("/wheels/40", `{"copies":3}`).status() == 409

    // Taking one off frees its own wheels, and no others.
    _ = tom.delete("/mounts/{first}")
    expect free_copies(tom, 3) == [2, 2, 3]
    expect put_on(tom, for_37, machine: 3, cutter: 3).status() == 201
  })
}

test "a wheel is in use whichever place it's in, and whichever order it's mounted for" {
  with_server(() => {
    tom = shops.twins_for_37()
    stock_up(tom, [24, 24, 37, 37, 40, 40, 40, 74, 80])
    expect put_on(tom, Train { a: 24, b: 40, c: 40, d: 37 }).status() == 201

    for_160 = Train { a: 24, b: 80, c: 37, d: 74 }
    expect put_on(tom, for_160, order: add_order(tom, 160, "324"), machine: 2, cutter: 2).status()
      == 201
    expect free_copies(tom, 5) == [0, 0, 1, 0, 0]
    expect ask(tom).body == `{"outcome":"no_wheels","waiting_would_do":true}`
  })
}

test "a setup that's wrong for the order can't be mounted" {
  with_server(() => {
    tom = shops.twins_for_37()
    wrong_angle = add_cutter(tom, "Old", angle: "14.5").int_at("id")
    too_big = tom.post("/orders", `{"teeth":37,"module_mm":2,"diameter_mm":401}`).int_at("id")
    stock_up(tom, [120, 120])

    expect put_on(tom, for_37, cutter: wrong_angle).text_at("code") == "wrong_cutter"
    expect put_on(tom, for_37, order: too_big).text_at("code") == "gear_too_large"
    expect put_on(tom, Train { ..for_37, a: 37, b: 24 }).text_at("code") == "wrong_ratio"
    expect put_on(tom, Train { ..for_37, c: 120, d: 120 }).text_at("code") == "no_clearance"
    expect put_on(tom, Train { ..for_37, c: 41, d: 41 }).text_at("code") == "wheels_not_free"
    expect put_on(tom, for_37, machine: 3).status() == 404
    expect tom.get("/mounts").int_at("items.size") == 0
  })
}

test "a machine or a cutter is in one setup at a time" {
  with_server(() => {
    tom = shops.twins_for_37()
    stock_up(tom, [24, 24, 37, 37, 40, 40, 40, 40])
    expect put_on(tom, for_37).status() == 201
    expect put_on(tom, for_37, cutter: 2).text_at("code") == "machine_in_use"
    expect put_on(tom, for_37, machine: 2).text_at("code") == "cutter_in_use"
    expect put_on(tom, for_37, machine: 2, cutter: 2).status() == 201
  })
}

test "when two setters want the same wheels at once, only one gets them" {
  with_server(() => {
    setters = [shops.twins_for_37(), hire("uwe", "toolroom")]
    statuses =
      tasks.map_index(2, i => put_on(setters[i], for_37, machine: i + 1, cutter: i + 1).status())
    expect statuses.sorted() == [201, 409]
  })
}

fn changes_to_mounted_things(tom: TestClient) -> List<Reply> {
  [
    tom.put("/wheels/40", `{"copies":1}`),
    tom.delete("/wheels/37"),
    tom.put("/machines/1", machine_json("One", 48)),
    tom.delete("/machines/1"),
    tom.delete("/cutters/1"),
    tom.delete("/orders/1"),
  ]
}

test "nothing that a mounted setup relies on can be changed or removed" {
  with_server(() => {
    tom = shops.twins_for_37()
    id = put_on(tom, for_37).int_at("id")
    for reply in changes_to_mounted_things(tom) { expect reply.status() == 409 }

    _ = tom.delete("/mounts/{id}")
    expect changes_to_mounted_things(tom).map(reply => reply.status())
      == [200, 204, 200, 204, 204, 204]
  })
}

test "of a mount and a change that would spoil it, made at once, only one is done" {
  (path, body) =
    each(("/wheels/40", Text(`{"copies":1}`)), ("/machines/1", machine_json("One", 48)))
  with_server(() => {
    (tom, uwe) = (shops.twins_for_37(), hire("uwe", "toolroom"))
    statuses = simulate(only: [], () => tasks.map_index(2, i => {
      if i == 0 { put_on(tom, for_37).status() } else { uwe.put(path, body).status() }
    }))

    expect statuses == [201, 409] or statuses == [409, 200]
  })
}

test "a listed setup has a free cutter if there's one, and says what's busy" {
  with_server(() => {
    tom = shops.twins_for_37()
    stock_up(tom, [24, 24, 24, 37, 37, 37, 40, 40, 40, 40, 40, 40])
    _ = put_on(tom, for_37)
    found = ask(tom)
    expect found.json_at("setups.0.machine_is_free") == "false"
    expect found.json_at("setups.1.machine_is_free") == "true"
    expect (found.int_at("setups.1.cutter_id"), found.json_at("setups.1.cutter_is_free"))
      == (2, "true")

    _ = put_on(tom, for_37, machine: 2, cutter: 2)
    expect ask(tom).json_at("setups.0.cutter_is_free") == "false"
  })
}

test "an estimator can't mount a setup, take one off or remove a wheel" {
  with_server(() => {
    (tom, eva) = (shops.twins_for_37(), hire("eva", "estimator"))
    expect eva.delete("/wheels/24").status() == 403
    expect put_on(eva, for_37).status() == 403
    expect eva.delete("/mounts/{put_on(tom, for_37).int_at("id")}").status() == 403
  })
}

test "an answer shows the shop before a change to the mounts or after it, and never a mix" {
  is_taken_off = each(false, true)
  with_server(() => {
    (tom, eva) = (shops.twins_for_37(), hire("eva", "estimator"))
    stock_up(tom, [24, 24, 37, 37, 40, 40, 40])
    idle = ask(eva).body
    id = put_on(tom, for_37).int_at("id")
    busy = ask(eva).body
    if not is_taken_off { _ = tom.delete("/mounts/{id}") }

    replies = simulate(only: [], () => tasks.map_index(4, i => match i {
      0 => if is_taken_off { tom.delete("/mounts/{id}") } else { put_on(tom, for_37) }
      else => ask(eva)
    }))

    expect replies[0].status() == if is_taken_off { 204 } else { 201 }
    for reply in replies[1..] { expect reply.body == idle or reply.body == busy }
  })
}

test "a stored order with too small a diameter stays mounted, but only a large machine takes it" {
  shops.with_mistyped_order(() => {
    tom = hire("tom", "toolroom")
    for_100 = Train { a: 24, b: 40, c: 40, d: 100 }
    expect tom.get("/orders/1").json_at("diameter_mm") == "51.0000"
    expect tom.get("/orders").json_at("items.0.diameter_mm") == "51.0000"
    expect ask(tom).body == `{"outcome":"no_machine"}`
    expect tom.get("/mounts").json_at("items.0.wheels") == json.encode(for_100)

    stock_up(tom, [24, 24, 60])
    expect tom.delete("/orders/1").status() == 409
    expect tom.delete("/mounts/1").status() == 204
    refused = put_on(tom, for_100, cutter: 2)
    expect (refused.status(), refused.text_at("code")) == (409, "gear_too_large")

    // With a 31, B has the wheels too.
    stock_up(tom, [31])
    expect tom.put("/machines/1", machine_json("A").replace("400", "500")).status() == 200
    found = ask(tom)
    expect found.text_at("outcome") == "setups"
    for at in 0..found.int_at("total") { expect found.text_at("setups.{at}.machine") == "A" }

    expect tom.delete("/mounts/{put_on(tom, for_100, cutter: 2).int_at("id")}").status() == 204
    expect tom.delete("/orders/1").status() == 204
  })
}

test "a mount with several faults is told the first of them" {
  with_server(() => {
    (tom, wrong) = (shops.spur_on_pfauter(), Train { a: 30, b: 37, c: 45, d: 48 })
    expect put_on(tom, wrong, for_15_degrees, cutter: 9).status() == 404
    refused = put_on(tom, wrong, for_15_degrees)
    expect (refused.status(), refused.text_at("field")) == (400, "differential_wheels")

    for (machine, cutter, code) in [
      (pfauter, 1, "machine_in_use"),
      (lorenz, 1, "cutter_in_use"),
      (lorenz, 2, "wrong_ratio"),
    ] {
      reply = put_on(tom, wrong, machine: machine, cutter: cutter)
      expect reply.status() == 409 and reply.text_at("code") == code
    }
  })
}
