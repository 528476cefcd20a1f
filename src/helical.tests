// Helical orders, from the answer to the mount.
import json
import keys { KeyChecks }
import sql
import tasks
import server/scenarios { Reply, TestClient, kill, start }
import ./requests {
  ask, enter_helical, for_15_degrees, for_helical, for_spur, machine_json, mount_json, plus, put_on,
  spur, spur_as_read, stock_up, usual_clearance, usual_differential, usual_helix,
}
import ./samples { train }
import ./scenes { hire, with_server }
import ./shops { lorenz, pfauter }
import ./trains { Train }

with scenarios, Keys, KeyChecks = scenes.test_keys()

const spur_id = 1
const helical_id = 2

fn shop_with_both_orders() -> TestClient {
  tom = shops.pfauter_and_lorenz()
  expect tom.post("/orders", spur).int_at("id") == spur_id
  expect enter_helical(tom).int_at("id") == helical_id
  tom
}

fn choice_at(reply: Reply, path: Str) -> Text {
  teeth = samples.choice_of(json.decode<Train>(reply.json_at(path)))
  "{teeth[0]}·{teeth[1]}/{teeth[2]}·{teeth[3]}"
}

fn setup_at(reply: Reply, path: Str) -> Text {
  index = reply.text_at("{path}.machine") + " " + choice_at(reply, "{path}.wheels")
  if not reply.contains("differential") and not reply.contains("helix") { return index }
  differential = choice_at(reply, "{path}.differential_wheels")
  "{index} {differential} " + reply.json_at("{path}.helix_degrees")
}

fn listed(reply: Reply) -> List<Text> {
  List.filled_by(reply.int_at("setups.size"), at => setup_at(reply, "setups.{at}"))
}

const first: Text = "Lorenz 30·60/45·80 55·90/75·85 15.000266"
const second: Text = "Lorenz 30·60/48·75 37·85/45·90 15.001702"

test "a helical order has the spur's index wheels, where they leave differential wheels" {
  with_server(() => {
    tom = shop_with_both_orders()
    expect ask(tom, spur_id).int_at("total") == 6
    expect listed(ask(tom, spur_id)) == ["Pfauter", "Lorenz"].flat_map(name => {
      ["30·60/45·80", "30·60/48·75", "48·75/80·90"].map(choice => "{name} {choice}")
    })

    expect ask(tom, helical_id).int_at("total") == 2
    expect listed(ask(tom, helical_id)) == [first, second]

    short = tom.get("/orders/{helical_id}/setups?per_machine=1")
    expect short.int_at("total") == 2 and listed(short) == [first]

    _ = tom.put("/machines/{lorenz}", machine_json("Lorenz"))
    expect ask(tom, helical_id).body == `{"outcome":"no_machine"}`
  })
}

fn ask_within(client: TestClient, tolerance: Str) -> Reply {
  helix = usual_helix.replace("}", ",\"tolerance_degrees\":{tolerance}}")
  ask(client, enter_helical(client, helix).int_at("id"))
}

test "a tighter tolerance leaves fewer setups, and a second copy of a wheel makes more" {
  with_server(() => {
    tom = shop_with_both_orders()
    expect listed(ask_within(tom, "0.0018")) == [first, second]
    expect listed(ask_within(tom, "0.0017")) == [first]
    expect ask_within(tom, "0.0002").body == `{"outcome":"no_wheels","waiting_would_do":false}`

    stock_up(tom, [90, 90])
    expect ask(tom, helical_id).int_at("total") == 3
    expect listed(ask(tom, helical_id))[2] == "Lorenz 48·75/80·90 37·85/45·90 15.001702"
  })
}

// The wheel, `owned`, `in_use` and `waiting_would_do`.
fn missing(reply: Reply) -> Text {
  expect reply.text_at("outcome") == "missing_wheel"
  ["teeth", "owned", "in_use", "waiting_would_do"].map(field => reply.json_at(field)).join(" ")
}

test "the missing wheel may belong to either train" {
  with_server(() => {
    tom = shop_with_both_orders()
    _ = tom.delete("/wheels/90")
    expect missing(ask(tom, helical_id)) == "40 0 0 false"
    expect setup_at(ask(tom, helical_id), "setup") == "Lorenz 30·60/45·80 48·55/40·85 15.000266"

    stock_up(tom, [90])
    _ = tom.delete("/wheels/45")
    expect missing(ask(tom, helical_id)) == "20 0 0 false"
    expect setup_at(ask(tom, helical_id), "setup") == "Lorenz 20·60/30·80 55·90/75·85 15.000266"
  })
}

fn mount_spur(client: TestClient) -> Reply { put_on(client, for_spur, order: spur_id) }

// Each machine is given the cutter that has its id.
fn mount_helical(
  client: TestClient,
  index: Train = for_helical,
  differential: Train? = for_15_degrees,
  machine: Int = lorenz,
) -> Reply {
  put_on(client, index, differential, helical_id, machine, cutter: machine)
}

test "a differential wheel that's in use is named before one to buy" {
  with_server(() => {
    tom = shop_with_both_orders()
    stock_up(tom, [75, 75, 80, 80])
    expect mount_spur(tom).status() == 201
    expect missing(ask(tom, helical_id)) == "90 1 1 true"
    expect setup_at(ask(tom, helical_id), "setup") == first
  })
}

test "a mount needs differential wheels that meet the rules, and only for a helical order" {
  with_server(() => {
    (tom, index, good) = (shop_with_both_orders(), train(30, 48, 60, 75), train(37, 90, 85, 45))
    for refused in [
      mount_helical(tom, index, none),
      put_on(tom, index, good, spur_id, lorenz, cutter: 2),
    ] {
      expect (refused.status(), refused.text_at("field")) == (400, "differential_wheels")
    }

    for (machine, differential, code) in [
      (lorenz, train(55, 80, 90, 85), "wrong_helix"),
      (lorenz, train(90, 37, 85, 45), "wrong_helix"),  // Its sine would be above 1.
      (lorenz, train(37, 45, 85, 90), "no_clearance"),
      (lorenz, for_15_degrees, "wheels_not_free"),
      (pfauter, good, "no_differential"),
    ] {
      refused = mount_helical(tom, index, differential, machine)
      expect refused.status() == 409 and refused.text_at("code") == code
    }

    expect mount_helical(tom, index, good).status() == 201
  })
}

test "differential wheels may be mounted though they aren't the nearest" {
  with_server(() => {
    tom = shop_with_both_orders()
    stock_up(tom, [45, 45])
    expect listed(ask(tom, helical_id)).has(first)
    expect mount_helical(tom, differential: train(37, 90, 85, 45)).status() == 201
  })
}

const must_wait: Str = `{"outcome":"no_wheels","waiting_would_do":true}`

test "differential wheels are in use until their mount is taken off" {
  with_server(() => {
    tom = shop_with_both_orders()
    mounted = mount_helical(tom)
    kill()
    start([])

    expect mounted.json_at("wheels") == json.encode(for_helical)
    expect mounted.json_at("differential_wheels") == json.encode(for_15_degrees)
    expect tom.get("/mounts").json_at("items.0") == mounted.body
    shelf = tom.get("/wheels")
    for at in 0..10 {
      expect shelf.int_at("items.{at}.free") == Int([37, 48].has(shelf.int_at("items.{at}.teeth")))
    }

    expect tom.delete("/wheels/55").status() == 409
    expect tom.put("/machines/{lorenz}", machine_json("Lorenz")).status() == 409
    expect ask(tom, spur_id).body == must_wait and ask(tom, helical_id).body == must_wait

    stock_up(tom, [80, 80])
    expect mount_spur(tom).text_at("code") == "wheels_not_free"
    expect tom.delete("/mounts/{mounted.int_at("id")}").status() == 204
    expect mount_spur(tom).status() == 201
  })
}

test "a wheel's copies can't go below what the trains of all mounts use" {
  with_server(() => {
    tom = shop_with_both_orders()
    stock_up(tom, [75, 75, 80, 80, 90, 90])
    expect mount_spur(tom).status() == 201 and mount_helical(tom).status() == 201
    expect tom.put("/wheels/90", `{"copies":1}`).status() == 409
  })
}

test "of a helical mount and a rival for a differential wheel, made at once, only one is done" {
  is_removal = each(false, true)
  with_server(() => {
    (tom, uwe) = (shop_with_both_orders(), hire("uwe", "toolroom"))
    stock_up(tom, [80, 80])
    statuses = simulate(only: [], () => tasks.map_index(2, i => match i {
      0 => mount_helical(tom).status()
      else => (if is_removal { uwe.delete("/wheels/55") } else { mount_spur(uwe) }).status()
    }))

    expect statuses == [201, 409] or statuses == [409, if is_removal { 204 } else { 201 }]
  })
}

test "a shop that was recorded before helical gears reads as it did, and can be given a differential" {
  // The spur is mounted on Pfauter.
  stored: Sql = """
    insert into machine (name, constant_numerator, constant_denominator, max_diameter_mm,
        max_module_mm, min_wheel, max_wheel, min_first_pair, max_first_pair, min_second_pair,
        max_second_pair, shaft_margin)
      values ('Pfauter', 24, 1, 400, 5, 20, 127, 50, 180, 60, 200, 15),
        ('Lorenz', 24, 1, 400, 5, 20, 127, 50, 180, 60, 200, 15);
    insert into cutter (name, module_mm, angle_degrees) values ('One', 2, 20), ('Two', 2, 20);
    insert into wheel (teeth, copies)
      select unnest(array[30, 37, 45, 48, 55, 60, 75, 80, 85, 90]), 1;
    insert into gear_order (teeth, module_mm, angle_degrees, diameter_mm) values (48, 2, 20, 104);
    insert into mount (order_id, machine_id, cutter_id, a, b, c, d) values (1, 1, 1, 48, 80, 75, 90)
    """

  scenes.with_old_rows(:before_helices, stored, () => {
    tom = hire("tom", "toolroom")
    for at, name in ["Pfauter", "Lorenz"] {
      expect tom.get("/machines").json_at("items.{at}")
        == "\{\"id\":{at + 1},\"name\":\"{name}\","
          + `"constant":{"numerator":24,"denominator":1},"clearance":`
          + usual_clearance
          + `,"max_diameter_mm":400.0000,"max_module_mm":5.0000}`
    }

    expect tom.get("/orders/{spur_id}").body == spur_as_read
    expect tom.get("/mounts").json_at("items.0")
      == `{"id":1,"order_id":1,"machine_id":1,"cutter_id":1,"wheels":{"a":48,"b":80,"c":75,"d":90}}`
    expect missing(ask(tom, spur_id)) == "80 1 1 true"
    expect setup_at(ask(tom, spur_id), "setup") == "Lorenz 30·60/45·80"

    with_differential = machine_json("Lorenz", differential: usual_differential)
    expect tom.put("/machines/{lorenz}", with_differential).status() == 200
    expect ask(tom, enter_helical(tom).int_at("id")).body == must_wait
  })
}

test "a helix, a differential or differential wheels that are null count as left out" {
  with_server(() => {
    tom = shops.pfauter_and_lorenz()
    expect tom.post("/orders", plus(spur, `"helix":null`)).status() == 201
    expect tom.get("/orders/1").body == spur_as_read and ask(tom).int_at("total") == 6

    record = machine_json("Lorenz", differential: "null")
    expect tom.put("/machines/{lorenz}", record).status() == 200
    expect not tom.get("/machines").contains("differential")

    mounted = tom.post("/mounts", plus(mount_json(for_spur), `"differential_wheels":null`))
    expect mounted.status() == 201 and not mounted.contains("differential")
    expect tom.get("/mounts").json_at("items.0") == mounted.body
  })
}
