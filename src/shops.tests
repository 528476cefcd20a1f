// Shops that tests of several modules start from. Each function that records one returns Tom, of
// the toolroom.
import sql
import server/scenarios { TestClient }
import ./requests {
  add_cutter, add_order, for_spur, machine_json, put_on, spur, stock_up, usual_differential,
}
import ./scenes { hire }

pub const pfauter = 1
pub const lorenz = 2

// Both machines have the constant 24, and only Lorenz has a differential. There are two cutters of
// module 2, and one copy of each wheel that the spur and the helical order could use.
pub fn pfauter_and_lorenz() -> TestClient {
  tom = hire("Tom", "toolroom")
  _ = tom.post("/machines", machine_json("Pfauter"))
  _ = tom.post("/machines", machine_json("Lorenz", differential: usual_differential))
  for name in ["Hob m2", "Spare m2"] { _ = add_cutter(tom, name) }
  stock_up(tom, [30, 37, 45, 48, 55, 60, 75, 80, 85, 90])
  tom
}

// That shop, with the spur as order 1, and mounted on Pfauter with cutter 1.
pub fn spur_on_pfauter() -> TestClient {
  tom = pfauter_and_lorenz()
  _ = tom.post("/orders", spur)
  expect put_on(tom, for_spur).status() == 201
  tom
}

// Machines 1 and 2 are alike, and so are cutters 1 and 2.
pub fn twins(wheels: [Int], differential: Str? = none) -> TestClient {
  tom = hire("Tom", "toolroom")
  for name in ["One", "Two"] {
    _ = tom.post("/machines", machine_json(name, differential: differential))
    _ = add_cutter(tom, name)
  }

  stock_up(tom, wheels)
  tom
}

// The twins, where order 1 has 37 teeth.
pub fn twins_for_37(wheels: [Int] = [24, 37, 40, 40]) -> TestClient {
  tom = twins(wheels)
  _ = add_order(tom, 37)
  tom
}

// For 37 teeth, machine A lacks only a 24, and machine B only a 31. Cutter 1 is of module 2, and
// cutter 2 of module 5.
pub fn one_wheel_short() -> TestClient {
  tom = hire("Tom", "toolroom")
  _ = tom.post("/machines", machine_json("A", 24))
  _ = tom.post("/machines", machine_json("B", 31))
  _ = add_cutter(tom, "Hob m2", "2")
  _ = add_cutter(tom, "Hob m5", "5")
  stock_up(tom, [37, 40, 40, 53, 53, 53, 53])
  tom
}

// Starts the server on what a build that took any diameter could store: the shop above, with a 24
// and a 100, and order 1 mounted on A. That gear is at least 500 mm across, but was entered as
// 51.
pub fn with_mistyped_order(scene: fn()) {
  stored: Sql = """
    insert into machine (name, constant_numerator, constant_denominator, max_diameter_mm,
        max_module_mm, min_wheel, max_wheel, min_first_pair, max_first_pair, min_second_pair,
        max_second_pair, shaft_margin)
      values ('A', 24, 1, 400, 5, 20, 127, 50, 180, 60, 200, 15),
        ('B', 31, 1, 400, 5, 20, 127, 50, 180, 60, 200, 15);
    insert into cutter (name, module_mm, angle_degrees) values ('Hob m2', 2, 20), ('Hob m5', 5, 20);
    insert into wheel (teeth, copies) values (24, 1), (37, 1), (40, 2), (53, 4), (100, 1);
    insert into gear_order (teeth, module_mm, angle_degrees, diameter_mm) values (100, 5, 20, 51);
    insert into mount (order_id, machine_id, cutter_id, a, b, c, d)
      values (1, 1, 2, 24, 40, 40, 100)
    """

  scenes.with_old_rows(:before_least_diameter, stored, scene)
}
