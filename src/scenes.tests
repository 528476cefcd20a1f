// Helpers for tests that run the real server beside an empty database.
import json
import keys { FakeKeys }
import sql
import server/db { Schema }
import server/scenarios { Reply, TestClient, as_user }
import server/test_db
import ./database
import ./main
import ./requests { add_cutter, machine_json, stock_up, usual_differential }

const admin_token: Str = "the admin's token for tests"

// The test database accepts any client, so its password is empty.
pub fn test_keys() -> FakeKeys {
  FakeKeys.with_keys([("DATABASE_URL", "".bytes), ("ADMIN_TOKEN", admin_token.bytes)])
}

pub fn with_server(scene: fn()) { test_db.run(main.main, database.Migrations.steps, scene) }

pub fn with_token(name: Str, token: Str) -> TestClient {
  as_user(name).with_header("authorization", "Bearer {token}")
}

pub fn admin() -> TestClient { with_token("admin", admin_token) }

pub fn hire(name: Str, role: Str) -> TestClient {
  id = admin()
    .post("/accounts", json.object().put("name", name).put("role", role).finish())
    .int_at("id")
  with_token(name, admin().post("/accounts/{id}/token", "").text_at("token"))
}

// For 37 teeth, machine A lacks only a 24, and machine B only a 31. Cutter 1 is of module 2, and
// cutter 2 of module 5.
pub fn open_shop_a_and_b() -> TestClient {
  tom = hire("tom", "toolroom")
  _ = tom.post("/machines", machine_json("A", 24))
  _ = tom.post("/machines", machine_json("B", 31))
  _ = add_cutter(tom, "Hob m2", "2")
  _ = add_cutter(tom, "Hob m5", "5")
  stock_up(tom, [37, 40, 40, 53, 53, 53, 53])
  tom
}

// How many migrations the program had while it took any diameter.
const steps_before_least_diameter = 12

// Starts the server on what that program could store: the shop above, with a 24 and a 100, and
// order 1 mounted on A. That gear is at least 500 mm across, but was entered as 51.
pub fn with_mistyped_order(scene: fn()) {
  stored: Sql = """
    insert into machine (name, constant_numerator, constant_denominator, max_diameter_mm,
        max_module_mm, min_wheel, max_wheel, min_first_pair, max_first_pair, min_second_pair,
        max_second_pair, shaft_margin)
      values ('A', 24, 1, 400, 5, 20, 127, 50, 180, 60, 200, 15),
        ('B', 31, 1, 400, 5, 20, 127, 50, 180, 60, 200, 15);
    insert into cutter (name, module_mm, angle_degrees) values ('Hob m2', 2, 20), ('Hob m5', 5, 20);
    insert into wheel (teeth, copies) values (24, 1), (37, 1), (40, 2), (53, 4), (100, 1);
    insert into gear_order (teeth, module_mm, angle_degrees, diameter_mm) values (100, 5, 20, 51);
    insert into mount (order_id, machine_id, cutter_id, a, b, c, d)
      values (1, 1, 2, 24, 40, 40, 100)
    """

  with_rows_before_least_diameter(stored, scene)
}

pub fn with_rows_before_least_diameter(stored: Sql, scene: fn()) {
  earlier_steps = database.Migrations.steps[..steps_before_least_diameter]
  test_db.run(main.main, earlier_steps, inserts: [stored], scene)
}

// Machine A is the older, and only B has a differential. There's one copy of each wheel.
pub fn open_shop_with_differential() -> TestClient {
  tom = hire("tom", "toolroom")
  _ = tom.post("/machines", machine_json("A"))
  _ = tom.post("/machines", machine_json("B", differential: usual_differential))
  for name in ["One", "Two"] { _ = add_cutter(tom, name) }
  stock_up(tom, [30, 37, 45, 48, 55, 60, 75, 80, 85, 90])
  tom
}

const steps_before_helices = 15

// Starts the server on what the program stored then: a gear of 48 teeth is mounted on A.
pub fn with_shop_before_helices(scene: fn()) {
  stored: Sql = """
    insert into machine (name, constant_numerator, constant_denominator, max_diameter_mm,
        max_module_mm, min_wheel, max_wheel, min_first_pair, max_first_pair, min_second_pair,
        max_second_pair, shaft_margin)
      values ('A', 24, 1, 400, 5, 20, 127, 50, 180, 60, 200, 15),
        ('B', 24, 1, 400, 5, 20, 127, 50, 180, 60, 200, 15);
    insert into cutter (name, module_mm, angle_degrees) values ('One', 2, 20), ('Two', 2, 20);
    insert into wheel (teeth, copies)
      select unnest(array[30, 37, 45, 48, 55, 60, 75, 80, 85, 90]), 1;
    insert into gear_order (teeth, module_mm, angle_degrees, diameter_mm) values (48, 2, 20, 104);
    insert into mount (order_id, machine_id, cutter_id, a, b, c, d) values (1, 1, 1, 48, 80, 75, 90)
    """

  test_db.run(
    main.main,
    database.Migrations.steps[..steps_before_helices],
    inserts: [stored],
    scene,
  )
}

// How many migrations the program had while a mounted order's hand could change.
const steps_before_kept_hands = 21

pub fn with_rows_before_kept_hands(stored: Sql, scene: fn()) {
  earlier_steps = database.Migrations.steps[..steps_before_kept_hands]
  test_db.run(main.main, earlier_steps, inserts: [stored], scene)
}
