// Helpers for tests that run the real server beside an empty database.
import json
import keys { FakeKeys }
import server/db { Schema }
import server/scenarios { Reply, TestClient, as_user }
import server/test_db
import ./database
import ./main

const admin_token: Str = "the admin's token for tests"

// The test database accepts any client, so its password is empty.
pub fn test_keys() -> FakeKeys {
  FakeKeys.with_keys([("DATABASE_URL", "".bytes), ("ADMIN_TOKEN", admin_token.bytes)])
}

pub fn with_server(scene: fn()) { test_db.run(main.main, database.Migrations.steps, scene) }

pub fn with_token(name: Str, token: Str) -> TestClient {
  as_user(name).with_header("authorization", "Bearer {token}")
}

pub fn admin() -> TestClient { with_token("admin", admin_token) }

pub fn hire(name: Str, role: Str) -> TestClient {
  id = admin()
    .post("/accounts", json.object().put("name", name).put("role", role).finish())
    .int_at("id")
  with_token(name, admin().post("/accounts/{id}/token", "").text_at("token"))
}

pub fn add_cutter(client: TestClient, name: Str, size: Str = "2", angle: Str = "20") -> Reply {
  client.post("/cutters", "\{\"name\":\"{name}\",\"module_mm\":{size},\"angle_degrees\":{angle}}")
}

pub fn machine_json(name: Str, constant: Int = 24) -> Text {
  """
    \{"name":"{name}","constant":\{"numerator":{constant}},"max_diameter_mm":400,"max_module_mm":5,
    "clearance":\{"min_wheel":20,"max_wheel":127,"min_first_pair":50,"max_first_pair":180,
    "min_second_pair":60,"max_second_pair":200,"shaft_margin":15}}
    """
}

// Records one copy of a wheel for each time that it's listed.
pub fn stock_up(client: TestClient, wheels: [Int]) {
  for teeth in wheels {
    copies = json.object().put("copies", wheels.count(each => each == teeth)).finish()
    expect client.put("/wheels/{teeth}", copies).status() == 200
  }
}

pub fn add_order(client: TestClient, teeth: Int) -> Int {
  body = json.object().put("teeth", teeth).put("module_mm", 2).put("diameter_mm", 100).finish()
  client.post("/orders", body).int_at("id")
}
