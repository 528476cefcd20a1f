// What a refusal says when a mount is in the way.
import keys { KeyChecks }
import tasks
import server/scenarios { Reply, TestClient }
import ./requests {
  enter_helical, for_15_degrees, for_helical, for_spur, helical, machine_json, put_on, spur,
  stock_up,
}
import ./scenes { hire, with_server }
import ./shops { lorenz, pfauter }

with scenarios, Keys, KeyChecks = scenes.test_keys()

// Mount 1 is on Lorenz with cutter 1, and mount 2 on Pfauter with cutter 2.
fn mount_spur_twice(tom: TestClient) {
  stock_up(tom, [48, 48, 75, 75, 80, 80, 90, 90])
  _ = tom.post("/orders", spur)
  expect put_on(tom, for_spur, machine: lorenz, cutter: 1).int_at("id") == 1
  expect put_on(tom, for_spur, machine: pfauter, cutter: 2).int_at("id") == 2
}

fn expect_in_the_way(reply: Reply, code: Str, mount: Int, machine: Str) {
  expect (reply.status(), reply.text_at("code")) == (409, code)
  message = reply.text_at("error")
  expect message.contains("mount {mount} ") and message.contains(machine)
}

fn everything(client: TestClient) -> List<Text> {
  ["/wheels", "/cutters", "/machines", "/orders", "/mounts"].map(path => client.get(path).body)
}

test "a refusal has a code, and names the oldest mount that's in the way and its machine" {
  with_server(() => {
    (tom, eva) = (shops.pfauter_and_lorenz(), hire("Eva", "estimator"))
    mount_spur_twice(tom)
    before = everything(tom)
    expect_in_the_way(eva.delete("/orders/1"), "order_in_use", 1, "Lorenz")
    expect_in_the_way(eva.put("/orders/1", spur.replace("48", "47")), "order_in_use", 1, "Lorenz")
    expect_in_the_way(tom.delete("/wheels/48"), "wheel_in_use", 1, "Lorenz")
    expect_in_the_way(tom.put("/wheels/48", `{"copies":1}`), "wheel_in_use", 1, "Lorenz")

    changed = machine_json("Pfauter", 48)
    expect_in_the_way(tom.delete("/machines/1"), "machine_in_use", 2, "Pfauter")
    expect_in_the_way(tom.put("/machines/1", changed), "machine_in_use", 2, "Pfauter")
    expect_in_the_way(tom.delete("/cutters/2"), "cutter_in_use", 2, "Pfauter")
    expect everything(tom) == before
    expect tom.delete("/wheels/37").status() == 204
  })
}

test "a correction's refusal passes over an older mount that would still be right" {
  with_server(() => {
    (tom, eva) = (shops.pfauter_and_lorenz(), hire("Eva", "estimator"))
    expect tom.put("/machines/1", machine_json("Pfauter").replace("400", "200")).status() == 200
    mount_spur_twice(tom)
    refused = eva.put("/orders/1", spur.replace("104", "300"))
    expect_in_the_way(refused, "order_in_use", 2, "Pfauter")
  })
}

test "a helical mount is named for its hand and for its differential wheels" {
  with_server(() => {
    (tom, eva) = (shops.pfauter_and_lorenz(), hire("Eva", "estimator"))
    _ = enter_helical(eva)
    _ = put_on(tom, for_helical, for_15_degrees, machine: lorenz)

    left = helical.replace("right", "left")
    expect_in_the_way(eva.put("/orders/1", left), "order_in_use", 1, "Lorenz")
    expect_in_the_way(tom.delete("/wheels/55"), "wheel_in_use", 1, "Lorenz")
  })
}

// Each is refused while the spur is on Pfauter with cutter 1.
fn spoilers() -> List<(Text, Text, Text, Text)> {
  [
    ("DELETE", "/orders/1", "", "order_in_use"),
    ("PUT", "/orders/1", spur.replace("48", "47"), "order_in_use"),
    ("DELETE", "/machines/1", "", "machine_in_use"),
    ("PUT", "/machines/1", machine_json("Pfauter", 48), "machine_in_use"),
    ("DELETE", "/cutters/1", "", "cutter_in_use"),
    ("DELETE", "/wheels/48", "", "wheel_in_use"),
  ]
}

test "a change that loses a race with a mount names it too" {
  (method, path, body, code) = each(spoilers())
  with_server(() => {
    (tom, uwe) = (shops.pfauter_and_lorenz(), hire("Uwe", "toolroom"))
    _ = tom.post("/orders", spur)
    (mounted, changed) = simulate(only: [], () => {
      tasks.all(() => put_on(tom, for_spur), () => uwe.call(method, path, body))
    })

    if mounted.status() == 201 {
      expect_in_the_way(changed, code, mounted.int_at("id"), "Pfauter")
    } else {
      expect changed.status() < 300 and mounted.status() < 500
    }
  })
}

test "a machine is named just as it was typed" {
  with_server(() => {
    tom = shops.pfauter_and_lorenz()
    expect tom.put("/machines/2", machine_json(`\"Fr\u00e4se\"  {mount}`)).status() == 200
    mount_spur_twice(tom)
    expect tom.delete("/cutters/1").text_at("error")
      == `That cutter is in use. The toolroom has to take mount 1 off "Fräse"  {mount} first.`
  })
}

test "a mount doesn't stop a change that leaves it as it is, and isn't named to a second mount" {
  with_server(() => {
    tom = shops.pfauter_and_lorenz()
    mount_spur_twice(tom)
    expect tom.put("/machines/1", machine_json("Pfauter")).status() == 200
    expect tom.put("/machines/1", machine_json("Lorenz")).text_at("code") == "name_taken"
    for copies in [`{"copies":3}`, `{"copies":2}`] {
      expect tom.put("/wheels/48", copies).status() == 200
    }

    expect put_on(tom, for_spur).body
      == `{"error":"That machine already has a setup on it.","code":"machine_in_use"}`
  })
}

test "a wheel's refusal names one mount after another, whichever train has the wheel" {
  with_server(() => {
    tom = shops.pfauter_and_lorenz()
    stock_up(tom, [75, 75, 80, 80, 90, 90])
    _ = enter_helical(tom)
    expect put_on(tom, for_helical, for_15_degrees, machine: lorenz).status() == 201
    _ = tom.post("/orders", spur)
    expect put_on(tom, for_spur, order: 2, cutter: 2).status() == 201

    expect_in_the_way(tom.delete("/wheels/90"), "wheel_in_use", 1, "Lorenz")
    expect tom.delete("/mounts/1").status() == 204
    expect_in_the_way(tom.delete("/wheels/90"), "wheel_in_use", 2, "Pfauter")
    expect tom.put("/wheels/90", `{"copies":1}`).status() == 200
    expect tom.get("/wheels").json_at("items.9") == `{"teeth":90,"copies":1,"free":0}`
  })
}

test "a refused change can be sent again under its Idempotency-Key, and is then done once" {
  with_server(() => {
    tom = shops.spur_on_pfauter()
    keyed = tom.with_header("idempotency-key", "k")
    expect_in_the_way(keyed.delete("/wheels/48"), "wheel_in_use", 1, "Pfauter")
    expect tom.delete("/mounts/1").status() == 204
    expect keyed.delete("/wheels/48").status() == 204

    stock_up(tom, [48])
    expect keyed.delete("/wheels/48").status() == 204
    expect tom.get("/wheels").json_at("items.3") == `{"teeth":48,"copies":1,"free":1}`
  })
}
