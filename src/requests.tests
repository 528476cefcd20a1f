// Requests that tests of several modules send, and their bodies.
import json
import server/scenarios { Reply, TestClient }
import ./trains { Train }

// ## Equipment

pub fn add_cutter(client: TestClient, name: Str, size: Str = "2", angle: Str = "20") -> Reply {
  client.post("/cutters", "\{\"name\":\"{name}\",\"module_mm\":{size},\"angle_degrees\":{angle}}")
}

pub const usual_clearance: Text = `{"min_wheel":20,"max_wheel":127,"min_first_pair":50,`
  + `"max_first_pair":180,"min_second_pair":60,"max_second_pair":200,"shaft_margin":15}`

pub const usual_differential: Text =
  `{"constant":{"numerator":6},"clearance":` + usual_clearance + "}"

pub fn machine_json(name: Str, constant: Int = 24, differential: Str? = none) -> Text {
  more = if differential is some(fields) { ",\"differential\":{fields}" } else { "" }
  """
    \{"name":"{name}","constant":\{"numerator":{constant}},"max_diameter_mm":400,"max_module_mm":5,
    "clearance":{usual_clearance}{more}}
    """
}

// Records one copy of a wheel for each time that it's listed.
pub fn stock_up(client: TestClient, wheels: [Int]) {
  for teeth in wheels {
    copies = json.object().put("copies", wheels.count(each => each == teeth)).finish()
    expect client.put("/wheels/{teeth}", copies).status() == 200
  }
}

// ## Orders

pub const spur: Text = `{"teeth":48,"module_mm":2,"diameter_mm":104}`

// The spur, as order 1.
pub const spur_as_read: Str =
  `{"id":1,"teeth":48,"module_mm":2.0000,"angle_degrees":20.0000,"diameter_mm":104.0000}`

pub const usual_helix: Str = `{"degrees":15,"hand":"right"}`

pub const helical = plus(spur, "\"helix\":{usual_helix}")

// Adds these fields to a JSON object.
pub fn plus(object: Str, fields: Str) -> Text { object.trim_suffix("}") + ",{fields}}" }

pub fn add_order(client: TestClient, teeth: Int, diameter: Str = "100") -> Int {
  enter_order(client, teeth, "2", diameter).int_at("id")
}

pub fn enter_order(client: TestClient, teeth: Int, size: Str, diameter: Str) -> Reply {
  client.post("/orders", "\{\"teeth\":{teeth},\"module_mm\":{size},\"diameter_mm\":{diameter}}")
}

// Enters the spur's teeth, with a helix.
pub fn enter_helical(client: TestClient, helix: Str = usual_helix, diameter: Str = "104") -> Reply {
  client.post("/orders", plus(spur.replace("104", diameter), "\"helix\":{helix}"))
}

pub fn ask(client: TestClient, order: Int = 1) -> Reply { client.get("/orders/{order}/setups") }

// ## Mounts

// Index wheels for a machine whose constant is 24.
pub const for_37 = Train { a: 24, b: 37, c: 40, d: 40 }
pub const for_spur = Train { a: 48, b: 80, c: 75, d: 90 }
pub const for_helical = Train { a: 30, b: 45, c: 60, d: 80 }

// On the usual differential, these cut 15.000266 degrees with module 2.
pub const for_15_degrees = Train { a: 55, b: 75, c: 90, d: 85 }

pub fn mount_json(
  wheels: Train,
  differential: Train? = none,
  order: Int = 1,
  machine: Int = 1,
  cutter: Int = 1,
) -> Text {
  var body = json.object()
    .put("order_id", order)
    .put("machine_id", machine)
    .put("cutter_id", cutter)
    .put("wheels", wheels)
  if differential is some(train) { body = body.put("differential_wheels", train) }
  body.finish()
}

pub fn put_on(
  client: TestClient,
  wheels: Train,
  differential: Train? = none,
  order: Int = 1,
  machine: Int = 1,
  cutter: Int = 1,
) -> Reply {
  client.post("/mounts", mount_json(wheels, differential, order, machine, cutter))
}
