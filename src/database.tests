// These write to the tables directly, as a route that forgot its checks would.
import keys { KeyChecks }
import sql
import server/db { Db }
import server/scenarios
import server/test_db
import ./scenes { add_cutter, add_order, hire, machine_json, stock_up, with_server }

with scenarios, Keys, KeyChecks = scenes.test_keys()

// Returns "saved", or why the database refused.
fn verdict(statement: Sql) -> Text {
  with db.Pool = db.new_pool(), Db = test_db.of_scene() {
    db.transaction(tx => tx.execute(db.unchecked(statement))) catch e { return "{e.detail()}" }
    "saved"
  }
}

fn insert_mount(machine: Int, cutter: Int, wheels: [Int; 4], order: Int = 1) -> Text {
  verdict("""
    insert into mount (order_id, machine_id, cutter_id, a, b, c, d)
    values ({order}, {machine}, {cutter}, {wheels[0]}, {wheels[1]}, {wheels[2]}, {wheels[3]})
    """)
}

// Each place has a wheel of its own size.
const for_37 = [24, 74, 80, 40]

// Makes machines 1 and 2, cutters 1 and 2, order 1, and two sets of the wheels for it.
fn open_shop() {
  tom = hire("tom", "toolroom")
  for name in ["One", "Two"] {
    _ = tom.post("/machines", machine_json(name))
    _ = add_cutter(tom, name)
  }

  stock_up(tom, [24, 24, 40, 40, 74, 74, 80, 80])
  _ = add_order(tom, 37)
}

const overdrawn: Str = "More copies of that wheel would be on machines than the shop owns."

test "the database counts a wheel in each of the four places, over all mounts" {
  teeth = for_37[each(0..4)]
  with_server(() => {
    open_shop()
    expect insert_mount(1, 1, for_37) == "saved"
    expect verdict("delete from wheel where teeth = {teeth}").contains("_fkey")

    expect verdict("update wheel set copies = 1 where teeth = {teeth}") == "saved"
    expect insert_mount(2, 2, for_37) == overdrawn

    expect verdict("update wheel set copies = 2 where teeth = {teeth}") == "saved"
    expect insert_mount(2, 2, for_37) == "saved"
    expect verdict("update wheel set copies = 1 where teeth = {teeth}") == overdrawn
  })
}

test "the database refuses a wheel that the shop doesn't own, in any place" {
  teeth = for_37[each(0..4)]
  with_server(() => {
    open_shop()
    expect verdict("delete from wheel where teeth = {teeth}") == "saved"
    expect insert_mount(1, 1, for_37).contains("_fkey")
  })
}

test "the database has a machine or a cutter in one mount at a time" {
  with_server(() => {
    open_shop()
    expect insert_mount(1, 1, for_37) == "saved"
    expect insert_mount(1, 2, for_37).contains("mount_machine_id_key")
    expect insert_mount(2, 1, for_37).contains("mount_cutter_id_key")
  })
}

test "the database keeps a mounted machine's record as it is" {
  with_server(() => {
    open_shop()
    expect insert_mount(1, 1, for_37) == "saved"
    expect verdict("update machine set max_wheel = 120 where id = 2") == "saved"
    expect verdict("update machine set max_wheel = 120 where id = 1")
      == "Take the setup off that machine before you change its record."
  })
}
