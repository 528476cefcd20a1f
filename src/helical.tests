// Helical orders, from the answer to the mount.
import json
import keys { KeyChecks }
import server/scenarios { Reply, TestClient }
import ./scenes { add_cutter, add_order, enter_helical, hire, machine_json, stock_up, with_server }
import ./trains { Train }

with scenarios, Keys, KeyChecks = scenes.test_keys()

const spur = 1
const helical = 2

// Only machine B has a differential.
fn open_shop() -> TestClient {
  tom = hire("tom", "toolroom")
  _ = tom.post("/machines", machine_json("A"))
  _ = tom.post("/machines", machine_json("B", differential: scenes.usual_differential))
  for name in ["One", "Two"] { _ = add_cutter(tom, name) }
  stock_up(tom, [30, 37, 45, 48, 55, 60, 75, 80, 85, 90])
  expect add_order(tom, 48, "104") == spur
  expect enter_helical(tom).int_at("id") == helical
  tom
}

fn ask(client: TestClient, order: Int) -> Reply { client.get("/orders/{order}/setups") }

fn choice_at(reply: Reply, path: Str) -> Text {
  Train { a, b, c, d } = json.decode<Train>(reply.json_at(path))
  "{min(a, c)}·{max(a, c)}/{min(b, d)}·{max(b, d)}"
}

fn setup_at(reply: Reply, path: Str) -> Text {
  index = reply.text_at("{path}.machine") + " " + choice_at(reply, "{path}.wheels")
  if not reply.contains("differential") and not reply.contains("helix") { return index }
  differential = choice_at(reply, "{path}.differential_wheels")
  "{index} {differential} " + reply.json_at("{path}.helix_degrees")
}

fn listed(reply: Reply) -> List<Text> {
  List.filled_by(reply.int_at("setups.size"), at => setup_at(reply, "setups.{at}"))
}

const first: Text = "B 30·60/45·80 55·90/75·85 15.000266"
const second: Text = "B 30·60/48·75 37·85/45·90 15.001702"

test "a helical order has the spur's index wheels, where they leave differential wheels" {
  with_server(() => {
    tom = open_shop()
    expect ask(tom, spur).int_at("total") == 6
    expect listed(ask(tom, spur)) == ["A", "B"].flat_map(name => {
      ["30·60/45·80", "30·60/48·75", "48·75/80·90"].map(choice => "{name} {choice}")
    })

    expect ask(tom, helical).int_at("total") == 2
    expect listed(ask(tom, helical)) == [first, second]

    short = tom.get("/orders/{helical}/setups?per_machine=1")
    expect short.int_at("total") == 2 and listed(short) == [first]

    _ = tom.put("/machines/2", machine_json("B"))
    expect ask(tom, helical).body == `{"outcome":"no_machine"}`
  })
}

fn ask_within(client: TestClient, tolerance: Str) -> Reply {
  helix = scenes.usual_helix.replace("}", ",\"tolerance_degrees\":{tolerance}}")
  ask(client, enter_helical(client, helix).int_at("id"))
}

test "a tighter tolerance leaves fewer setups, and a second copy of a wheel makes more" {
  with_server(() => {
    tom = open_shop()
    expect listed(ask_within(tom, "0.0018")) == [first, second]
    expect listed(ask_within(tom, "0.0017")) == [first]
    expect ask_within(tom, "0.0002").body == `{"outcome":"no_wheels","waiting_would_do":false}`

    stock_up(tom, [90, 90])
    expect ask(tom, helical).int_at("total") == 3
    expect listed(ask(tom, helical))[2] == "B 48·75/80·90 37·85/45·90 15.001702"
  })
}

// The wheel, `owned`, `in_use` and `waiting_would_do`.
fn missing(reply: Reply) -> Text {
  expect reply.text_at("outcome") == "missing_wheel"
  ["teeth", "owned", "in_use", "waiting_would_do"].map(field => reply.json_at(field)).join(" ")
}

test "the missing wheel may belong to either train" {
  with_server(() => {
    tom = open_shop()
    _ = tom.delete("/wheels/90")
    expect missing(ask(tom, helical)) == "40 0 0 false"
    expect setup_at(ask(tom, helical), "setup") == "B 30·60/45·80 48·55/40·85 15.000266"

    stock_up(tom, [90])
    _ = tom.delete("/wheels/45")
    expect missing(ask(tom, helical)) == "20 0 0 false"
    expect setup_at(ask(tom, helical), "setup") == "B 20·60/30·80 55·90/75·85 15.000266"
  })
}
