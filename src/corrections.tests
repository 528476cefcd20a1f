// Correcting an order, whether it's mounted or not.
import keys { KeyChecks }
import sql
import tasks
import server/scenarios { Reply, TestClient, anonymous, kill, start }
import ./requests {
  ask, for_15_degrees, for_helical, for_spur, helical, machine_json, plus, put_on, spur,
  spur_as_read, stock_up,
}
import ./scenes { hire, with_server }
import ./shops { lorenz, pfauter }

with scenarios, Keys, KeyChecks = scenes.test_keys()

fn helical_within(tolerance: Str) -> Text {
  helical.replace(`"hand"`, "\"tolerance_degrees\":{tolerance},\"hand\"")
}

// Returns the toolroom and an estimator, who has entered this as order 1.
fn shop_with_order(order: Str) -> (TestClient, TestClient) {
  (tom, eva) = (shops.pfauter_and_lorenz(), hire("eva", "estimator"))
  expect eva.post("/orders", order).int_at("id") == 1
  (tom, eva)
}

// Corrects order 1, which has to read back as the reply has it.
fn correct(client: TestClient, order: Str) -> Reply {
  reply = client.put("/orders/1", order)
  expect reply.status() == 200 and client.get("/orders/1").body == reply.body
  reply
}

fn missing_wheel(reply: Reply) -> Int {
  expect reply.text_at("outcome") == "missing_wheel"
  reply.int_at("teeth")
}

test "a corrected order keeps its number and its place, and one just like it stays as it was" {
  with_server(() => {
    mistyped = spur.replace("48", "47")
    (_, eva) = shop_with_order(mistyped)
    twin = eva.post("/orders", mistyped)
    expect missing_wheel(ask(eva, 1)) == 47 and missing_wheel(ask(eva, 2)) == 47

    expect correct(eva, spur).body == spur_as_read
    expect ask(eva, 1).int_at("total") == 6
    expect eva.get("/orders/2").int_at("teeth") == 47 and missing_wheel(ask(eva, 2)) == 47

    kill()
    start([])
    expect eva.get("/orders").json_at("items") == "[{spur_as_read},{twin.body}]"
  })
}

test "a spur can become a helical gear, with any tolerance, and a spur again" {
  with_server(() => {
    (_, eva) = shop_with_order(spur)
    expect correct(eva, helical).json_at("helix.tolerance_degrees") == "0.0020"
    expect ask(eva).int_at("total") == 2
    for at in 0..2 { expect ask(eva).text_at("setups.{at}.machine") == "Lorenz" }

    _ = correct(eva, helical_within("0.0017"))
    expect ask(eva).int_at("total") == 1
    expect ask(eva).json_at("setups.0.helix_degrees") == "15.000266"

    _ = correct(eva, helical_within("0.0002"))
    expect ask(eva).text_at("outcome") == "no_wheels"
    expect correct(eva, helical).json_at("helix.tolerance_degrees") == "0.0020"

    expect correct(eva, spur).body == spur_as_read
    expect ask(eva).int_at("total") == 6
  })
}

test "what a correction leaves out is as for a new order, and it can be sent again" {
  with_server(() => {
    (_, eva) = shop_with_order(plus(spur, `"customer":"Kranz","angle_degrees":14.5`))
    expect ask(eva).text_at("outcome") == "no_cutter"
    for _ in 0..2 {
      expect correct(eva, spur).body == spur_as_read
      expect ask(eva).int_at("total") == 6
    }
  })
}

test "a correction is refused just as a new order is, and then changes nothing" {
  with_server(() => {
    (_, eva) = shop_with_order(spur)
    too_small = [(spur.replace("48", "60"), "120"), (helical.replace("104", "99.3864"), "99.3865")]
    for (order, least) in too_small {
      refused = eva.put("/orders/1", order)
      expect (refused.status(), refused.text_at("field")) == (400, "diameter_mm")
      expect refused.text_at("error").contains(least)
      expect refused.body == eva.post("/orders", order).body
    }

    for order in [
      spur.replace("48", "0"),
      spur.replace(`"module_mm":2,`, ""),
      plus(spur, `"id":2`),
      plus(spur, `"customer":""`),
      plus(spur, `"customer":"a\u0000b"`),
      helical_within("0.0501"),
    ] {
      refused = eva.put("/orders/1", order)
      expect refused.status() == 400 and refused.body == eva.post("/orders", order).body
    }

    expect anonymous().put("/orders/1", helical).status() == 401
    expect eva.put("/orders/999", spur).status() == 404
    expect eva.put("/orders/999", spur.replace("48", "60")).status() == 400
    expect eva.get("/orders").json_at("items") == "[{spur_as_read}]"
  })
}

const undersized_spur: Sql =
  "insert into gear_order (teeth, module_mm, angle_degrees, diameter_mm) values (48, 2, 20, 10.4)"

test "an order that was stored with too small a diameter is corrected only to one that's accepted" {
  scenes.with_old_rows(:before_least_diameter, undersized_spur, () => {
    _ = shops.pfauter_and_lorenz()
    eva = hire("eva", "estimator")
    refused = eva.put("/orders/1", spur.replace("104", "10.4"))
    expect (refused.status(), refused.text_at("field")) == (400, "diameter_mm")
    expect eva.get("/orders/1").json_at("diameter_mm") == "10.4000"
    expect correct(eva, spur).body == spur_as_read
  })
}

// ## Mounted orders

fn equipment(client: TestClient) -> List<Text> {
  ["/mounts", "/wheels"].map(path => client.get(path).body)
}

fn is_stopped_by_mount(client: TestClient, order: Str) -> Bool {
  before = (client.get("/orders").body, equipment(client))
  reply = client.put("/orders/1", order)
  reply.status() == 409
    and reply.text_at("code") == "order_in_use"
    and (client.get("/orders").body, equipment(client)) == before
}

test "a mounted order can be corrected if its setup is still right, and the mount stays as it is" {
  with_server(() => {
    (tom, eva) = shop_with_order(plus(spur, `"customer":"Krnaz"`))
    expect put_on(tom, for_spur).status() == 201
    before = equipment(eva)
    for _ in 0..2 {
      reply = correct(eva, plus(spur.replace("104", "106"), `"customer":"Kranz"`))
      expect (reply.text_at("customer"), reply.json_at("diameter_mm")) == ("Kranz", "106.0000")
      expect equipment(eva) == before
    }

    _ = correct(eva, spur.replace("104", "400"))
  })
}

test "a correction that would make a mounted setup wrong waits until that's taken off" {
  with_server(() => {
    (tom, eva) = shop_with_order(spur)
    expect put_on(tom, for_spur).status() == 201
    spoilers = [
      spur.replace("48", "47"),
      spur.replace(":2,", ":2.0001,"),
      plus(spur, `"angle_degrees":14.5`),
      spur.replace("104", "400.0001"),
      helical,
    ]

    for order in spoilers { expect is_stopped_by_mount(eva, order) }
    expect eva.put("/orders/1", spur.replace("48", "60")).status() == 400

    other = eva.post("/orders", spur).int_at("id")
    expect eva.put("/orders/{other}", helical).status() == 200

    expect tom.delete("/mounts/1").status() == 204
    for order in spoilers { _ = correct(eva, order) }
  })
}

test "a mounted helix can be corrected so long as its wheels are within the tolerance" {
  with_server(() => {
    (tom, eva) = shop_with_order(helical)
    expect put_on(tom, for_helical, for_15_degrees, machine: lorenz, cutter: 2).status() == 201
    before = equipment(eva)
    for (within, beyond) in [
      (helical_within("0.0003"), helical_within("0.0002")),
      (helical.replace("15", "15.0022"), helical.replace("15", "15.0023")),
      (helical.replace("15", "14.9983"), helical.replace("15", "14.9982")),
      (helical, spur),
    ] {
      _ = correct(eva, within)
      expect is_stopped_by_mount(eva, beyond)
    }

    expect equipment(eva) == before
  })
}

test "a mounted order's hand can't be reversed until its setup is taken off" {
  with_server(() => {
    (tom, eva) = shop_with_order(helical)
    expect put_on(tom, for_helical, for_15_degrees, machine: lorenz, cutter: 2).status() == 201
    reversed = helical.replace("right", "left")
    expect is_stopped_by_mount(eva, reversed)
    expect correct(eva, plus(helical, `"customer":"Kranz"`)).text_at("helix.hand") == "right"

    expect tom.delete("/mounts/1").status() == 204
    expect correct(eva, reversed).text_at("helix.hand") == "left"
  })
}

test "a mount that an older build recorded keeps its order's hand too" {
  stored: Sql = """
    insert into machine values (1, 'B', 24, 1, 20, 127, 50, 180, 60, 200, 15, 400, 5,
      6, 1, 20, 127, 50, 180, 60, 200, 15);
    insert into cutter values (1, 'Hob m2', 2, 20);
    insert into wheel select unnest(array[30, 45, 55, 60, 75, 80, 85, 90]), 1;
    insert into gear_order values (1, null, 48, 2, 20, 104, 15, 'left', 0.002);
    insert into mount values (1, 1, 1, 1, 30, 45, 60, 80, 55, 75, 90, 85)
    """

  scenes.with_old_rows(:before_kept_hands, stored, () => {
    eva = hire("eva", "estimator")
    expect is_stopped_by_mount(eva, helical)
    _ = correct(eva, helical.replace("right", "left"))
  })
}

test "a correction has to suit every machine that the order is on" {
  (small, name) = each((pfauter, "Pfauter"), (lorenz, "Lorenz"))
  with_server(() => {
    (tom, eva) = shop_with_order(spur)
    record = machine_json(name).replace("400", "200")
    expect tom.put("/machines/{small}", record).status() == 200
    stock_up(tom, [48, 48, 75, 75, 80, 80, 90, 90])
    for id in [1, 2] {
      expect put_on(tom, for_spur, machine: id, cutter: id).status() == 201
    }

    _ = correct(eva, spur.replace("104", "200"))
    expect is_stopped_by_mount(eva, spur.replace("104", "201"))
    expect tom.delete("/mounts/{small}").status() == 204
    _ = correct(eva, spur.replace("104", "201"))
  })
}

test "a mounted order's mistyped diameter is corrected at once if its machine takes the gear" {
  scenes.with_old_rows(:before_least_diameter, undersized_spur, () => {
    (tom, eva) = (shops.pfauter_and_lorenz(), hire("eva", "estimator"))
    expect put_on(tom, for_spur).status() == 201
    expect correct(eva, spur).body == spur_as_read
  })
}

test "a mount stops a mistyped diameter's correction if the gear is too large for its machine" {
  shops.with_mistyped_order(() => {
    (tom, eva) = (hire("tom", "toolroom"), hire("eva", "estimator"))
    true_size = `{"teeth":100,"module_mm":5,"diameter_mm":510}`
    expect is_stopped_by_mount(eva, true_size)
    expect tom.delete("/mounts/1").status() == 204
    _ = correct(eva, true_size)
    expect ask(eva).text_at("outcome") == "no_machine"
  })
}

// ## At the same time

test "of a mount and a correction that would spoil it, made at once, only one is done" {
  with_server(() => {
    (tom, eva) = shop_with_order(spur)
    statuses = simulate(only: [], () => tasks.map_index(2, i => match i {
      0 => put_on(tom, for_spur).status()
      else => eva.put("/orders/1", spur.replace("48", "47")).status()
    }))

    shop = (eva.get("/mounts").int_at("items.size"), eva.get("/orders/1").int_at("teeth"))
    expect (statuses == [201, 409] and shop == (1, 48))
      or (statuses == [409, 200] and shop == (0, 47))
  })
}

test "two corrections at once leave one of them whole, and an answer is never of a mix" {
  orders = [plus(spur.replace("48", "47"), `"customer":"Kranz"`), helical]
  with_server(() => {
    (tom, eva) = shop_with_order(spur)
    afresh = orders.map(order => ask(eva, eva.post("/orders", order).int_at("id")).body)
    at_first = ask(eva).body
    replies = simulate(only: [], () => tasks.map_index(3, i => match i {
      0 => eva.put("/orders/1", orders[0])
      1 => tom.put("/orders/1", orders[1])
      else => ask(eva)
    }))

    expect replies.all(reply => reply.status() == 200)
    expect replies[2].body == at_first or afresh.has(replies[2].body)
    (order, answer) = (eva.get("/orders/1").body, ask(eva).body)
    expect [0, 1].any(i => order == replies[i].body and answer == afresh[i])
  })
}

test "a correction doesn't bring back an order that's being removed" {
  with_server(() => {
    (tom, eva) = shop_with_order(spur)
    statuses = simulate(only: [], () => tasks.map_index(2, i => match i {
      0 => tom.delete("/orders/1").status()
      else => eva.put("/orders/1", helical).status()
    }))

    expect statuses == [204, 200] or statuses == [204, 404]
    expect eva.get("/orders").int_at("items.size") == 0
  })
}
