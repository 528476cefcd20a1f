// These write to the tables directly, as a route that forgot its checks would.
import keys { KeyChecks }
import sql
import server/db { Db }
import server/scenarios
import server/test_db
import ./requests { enter_helical, for_15_degrees, for_helical, machine_json, usual_differential }
import ./samples { train }
import ./scenes { hire, with_server }
import ./shops
import ./trains { Train }

with scenarios, Keys, KeyChecks = scenes.test_keys()

// Returns "saved", or why the database refused.
fn verdict(statement: Sql) -> Text {
  with db.Pool = db.new_pool(), Db = test_db.of_scene() {
    db.transaction(tx => tx.execute(db.unchecked(statement))) catch e { return "{e.detail()}" }
    "saved"
  }
}

fn insert_mount(machine: Int, cutter: Int, wheels: Train, order: Int = 1) -> Text {
  verdict("""
    insert into mount (order_id, machine_id, cutter_id, a, b, c, d)
    values ({order}, {machine}, {cutter}, {wheels.a}, {wheels.b}, {wheels.c}, {wheels.d})
    """)
}

// These cut 37 teeth, and each place has a wheel of its own size.
const four_sizes = Train { a: 24, b: 74, c: 80, d: 40 }

// Order 1 has 37 teeth, and the shop has two sets of those wheels.
fn record_spur_twins() {
  _ = shops.twins_for_37(four_sizes.wheels()[..] + four_sizes.wheels())
}

const overdrawn: Str = "More copies of that wheel would be on machines than the shop owns."

test "the database counts a wheel in each of the four places, over all mounts" {
  teeth = four_sizes.wheels()[each(0..4)]
  with_server(() => {
    record_spur_twins()
    expect insert_mount(1, 1, four_sizes) == "saved"
    expect verdict("delete from wheel where teeth = {teeth}").contains("_fkey")

    expect verdict("update wheel set copies = 1 where teeth = {teeth}") == "saved"
    expect insert_mount(2, 2, four_sizes) == overdrawn

    expect verdict("update wheel set copies = 2 where teeth = {teeth}") == "saved"
    expect insert_mount(2, 2, four_sizes) == "saved"
    expect verdict("update wheel set copies = 1 where teeth = {teeth}") == overdrawn
  })
}

test "the database refuses a wheel that the shop doesn't own, in any place" {
  teeth = four_sizes.wheels()[each(0..4)]
  with_server(() => {
    record_spur_twins()
    expect verdict("delete from wheel where teeth = {teeth}") == "saved"
    expect insert_mount(1, 1, four_sizes).contains("_fkey")
  })
}

test "the database has a machine or a cutter in one mount at a time" {
  with_server(() => {
    record_spur_twins()
    expect insert_mount(1, 1, four_sizes) == "saved"
    expect insert_mount(1, 2, four_sizes).contains("mount_machine_id_key")
    expect insert_mount(2, 1, four_sizes).contains("mount_cutter_id_key")
  })
}

test "the database keeps a mounted machine's record as it is" {
  with_server(() => {
    record_spur_twins()
    expect insert_mount(1, 1, four_sizes) == "saved"
    expect verdict("update machine set max_wheel = 120 where id = 2") == "saved"
    expect verdict("update machine set max_wheel = 120 where id = 1")
      == "Take the setup off that machine before you change its record."
  })
}

fn is_unsuitable(reason: Str) -> Bool { reason.contains("mount_suits_its_order") }

// A machine's column, a value that four_sizes just meets, and one that it doesn't.
const limits: List<(Literal, Text, Text)> = [
  ("min_wheel", "24", "25"),
  ("max_wheel", "80", "79"),
  ("min_first_pair", "98", "99"),
  ("max_first_pair", "98", "97"),
  ("min_second_pair", "120", "121"),
  ("max_second_pair", "120", "119"),
  ("shaft_margin", "18", "19"),
  ("max_diameter_mm", "100", "99.9999"),
  ("max_module_mm", "2", "1.9999"),
  ("constant_numerator", "24", "25"),
  ("constant_denominator", "1", "2"),
]

test "the database mounts a setup at each of a machine's limits, and none past it" {
  (column, at_limit, past_it) = each(limits)
  with_server(() => {
    record_spur_twins()
    for (id, value) in [(1, at_limit), (2, past_it)] {
      expect verdict("update machine set {Sql.name(column)} = {value}::numeric where id = {id}")
        == "saved"
    }

    expect insert_mount(1, 1, four_sizes) == "saved"
    expect is_unsuitable(insert_mount(2, 2, four_sizes))
  })
}

// The last test's margin is the one between c and a's shaft.
test "the database keeps b clear of d's shaft" {
  with_server(() => {
    record_spur_twins()
    expect verdict("update machine set shaft_margin = 58 where id = 1") == "saved"
    expect verdict("update machine set shaft_margin = 59 where id = 2") == "saved"
    expect insert_mount(1, 1, train(80, 40, 24, 74)) == "saved"
    expect is_unsuitable(insert_mount(2, 2, train(80, 40, 24, 74)))
  })
}

test "the database lets nothing make a mounted setup wrong for its order" {
  with_server(() => {
    record_spur_twins()
    expect insert_mount(1, 1, four_sizes) == "saved"
    expect is_unsuitable(verdict("update gear_order set teeth = 38"))
    expect is_unsuitable(verdict("update gear_order set diameter_mm = 400.0001"))
    expect is_unsuitable(verdict("update gear_order set angle_degrees = 14.5"))
    expect is_unsuitable(verdict("update cutter set module_mm = 2.0001 where id = 1"))
    expect is_unsuitable(verdict("update mount set a = b, b = a"))
    expect verdict("update mount set a = c, c = a, b = d, d = b") == "saved"
  })
}

fn insert_order(teeth: Int, size: Str, diameter: Str) -> Text {
  verdict("""
    insert into gear_order (teeth, module_mm, angle_degrees, diameter_mm)
    values ({teeth}, {size}::numeric, 20, {diameter}::numeric)
    """)
}

fn is_impossible(reason: Str) -> Bool { reason.contains("diameter_holds_the_teeth") }

test "the database lets no order be given a diameter that's too small for its teeth" {
  with_server(() => {
    expect is_impossible(insert_order(37, "2.1167", "78.3178"))
    expect is_impossible(insert_order(10_000, "100", "20000"))
    expect insert_order(37, "2.1167", "78.3179") == "saved"
    expect is_impossible(verdict("update gear_order set module_mm = 2.1168"))
  })
}

test "the database mounts an order with a mistyped diameter only where its teeth fit" {
  shops.with_mistyped_order(() => {
    expect verdict("delete from mount") == "saved"
    expect verdict("update machine set max_diameter_mm = 500 where id = 1") == "saved"
    expect verdict("""
      update machine set max_diameter_mm = 499.9999, constant_numerator = 24 where id = 2
      """)
      == "saved"

    expect insert_mount(2, 2, train(24, 40, 40, 100)).contains("new_mount_takes_the_teeth")
    expect insert_mount(1, 2, train(24, 40, 40, 100)) == "saved"
    expect verdict("update mount set machine_id = 2").contains("moved_mount_takes_the_teeth")
  })
}

test "a mount with a mistyped diameter can be corrected, but no other can be given its order" {
  shops.with_mistyped_order(() => {
    expect verdict("update mount set a = c, c = a") == "saved"

    expect insert_order(100, "2", "204") == "saved"
    expect verdict("update mount set order_id = 2, cutter_id = 1") == "saved"
    expect verdict("update mount set order_id = 1, cutter_id = 2")
      .contains("moved_mount_takes_the_teeth")
  })
}

test "a constant with large terms doesn't overflow the database's arithmetic" {
  with_server(() => {
    record_spur_twins()
    expect verdict("update machine set constant_numerator = 960000, constant_denominator = 40000")
      == "saved"
    expect insert_mount(1, 1, four_sizes) == "saved"
  })
}

// Order 1 is helical, and the shop has two sets of the wheels for it.
fn record_helical_twins() {
  one_set = for_helical.wheels()[..] + for_15_degrees.wheels()
  _ = enter_helical(shops.twins(one_set + one_set, usual_differential))
}

fn insert_helical_mount(machine: Int, wheels: Train = for_15_degrees) -> Text {
  verdict("""
    insert into mount (order_id, machine_id, cutter_id, a, b, c, d,
      differential_a, differential_b, differential_c, differential_d)
    values (1, {machine}, {machine}, 30, 45, 60, 80,
      {wheels.a}, {wheels.b}, {wheels.c}, {wheels.d})
    """)
}

test "the database counts a wheel in each place of a differential" {
  teeth = for_15_degrees.wheels()[each(0..4)]
  with_server(() => {
    record_helical_twins()
    expect insert_helical_mount(1) == "saved"
    expect verdict("delete from wheel where teeth = {teeth}").contains("_fkey")

    expect verdict("update wheel set copies = 1 where teeth = {teeth}") == "saved"
    expect insert_helical_mount(2) == overdrawn

    expect verdict("update wheel set copies = 2 where teeth = {teeth}") == "saved"
    expect insert_helical_mount(2) == "saved"
    expect verdict("update wheel set copies = 1 where teeth = {teeth}") == overdrawn
  })
}

fn misses_helix(reason: Str) -> Bool { reason.contains("mount_cuts_its_helix") }

const differential_limits: List<(Literal, Int, Int)> = [
  ("differential_min_wheel", 55, 56),
  ("differential_max_wheel", 90, 89),
  ("differential_min_first_pair", 130, 131),
  ("differential_max_first_pair", 130, 129),
  ("differential_min_second_pair", 175, 176),
  ("differential_max_second_pair", 175, 174),
  ("differential_shaft_margin", 40, 41),
  ("differential_numerator", 6, 7),
  ("differential_denominator", 1, 9),
]

test "the database mounts differential wheels at each of their limits, and none past it" {
  (column, at_limit, past_it) = each(differential_limits)
  with_server(() => {
    record_helical_twins()
    for (id, value) in [(1, at_limit), (2, past_it)] {
      expect verdict("update machine set {Sql.name(column)} = {value} where id = {id}") == "saved"
    }

    expect insert_helical_mount(1) == "saved"
    expect misses_helix(insert_helical_mount(2))
  })
}

test "the database keeps a differential's b clear of d's shaft" {
  with_server(() => {
    record_helical_twins()
    expect verdict("update machine set differential_shaft_margin = 44 + id") == "saved"
    expect insert_helical_mount(1, train(90, 85, 55, 75)) == "saved"
    expect misses_helix(insert_helical_mount(2, train(90, 85, 55, 75)))
  })
}

test "the database lets nothing make a mounted helix wrong for its order" {
  with_server(() => {
    record_helical_twins()
    expect insert_helical_mount(1) == "saved"
    for (within, beyond) in [("15.0022", "15.0023"), ("14.9983", "14.9982")] {
      expect verdict("update gear_order set helix_degrees = {within}::numeric") == "saved"
      expect misses_helix(verdict("update gear_order set helix_degrees = {beyond}::numeric"))
    }

    expect misses_helix(verdict("""
      update gear_order set helix_degrees = null, helix_hand = null, helix_tolerance_degrees = null
      """))

    expect misses_helix(verdict("""
      update mount set differential_a = null, differential_b = null,
        differential_c = null, differential_d = null
      """))

    expect hire("tim", "toolroom").put("/machines/2", machine_json("Two")).status() == 200
    expect misses_helix(insert_helical_mount(2))
  })
}

test "the database keeps a mounted order's hand, and no other's" {
  with_server(() => {
    record_helical_twins()
    _ = enter_helical(scenes.admin())
    expect insert_helical_mount(1) == "saved"
    expect verdict("update gear_order set helix_hand = 'left' where id = 1")
      .contains("mounted_order_keeps_its_hand")
    expect verdict("update gear_order set helix_hand = 'left' where id = 2") == "saved"

    expect verdict("delete from mount") == "saved"
    expect verdict("update gear_order set helix_hand = 'left' where id = 1") == "saved"
  })
}

test "the database refuses part of a helix or a differential, and a blank too small for its helix" {
  with_server(() => {
    record_helical_twins()
    expect insert_helical_mount(1) == "saved"
    expect verdict("update gear_order set helix_hand = null").contains("helix_is_whole")
    expect verdict("update mount set differential_d = null").contains("differential_train_is_whole")
    expect verdict("update machine set differential_min_wheel = null where id = 2")
      .contains("differential_is_whole")

    expect verdict("update gear_order set diameter_mm = 99.3865") == "saved"
    expect verdict("update gear_order set diameter_mm = 99.3864")
      .contains("diameter_holds_the_helix")
  })
}
