// Tests that find every route by themselves, including any that are added later.
import json
import keys { KeyChecks }
import server/access_test { Customer }
import server/request_search
import server/scenarios
import server/test_db
import ./scenes { add_cutter, add_order, admin, hire, machine_json, with_server }
import ./trains

with scenarios, Keys, KeyChecks = scenes.test_keys()

fn set_up_shop(name: Str) -> Customer {
  (tom, eva) = (hire("{name} tom", "toolroom"), hire("{name} eva", "estimator"))
  for (teeth, copies) in [(24, 6), (32, 4), (37, 6), (40, 12), (48, 6), (50, 1), (60, 1), (64, 6)] {
    _ = tom.put("/wheels/{teeth}", json.object().put("copies", copies).finish())
  }

  // One is taken off again, so that its request can be replayed.
  for (label, stays) in [("{name} one", true), ("{name} two", true), ("{name} idle", false)] {
    mount = json.object()
      .put("order_id", add_order(eva, 37))
      .put("machine_id", tom.post("/machines", machine_json(label)).int_at("id"))
      .put("cutter_id", add_cutter(tom, label).int_at("id"))
      .put("wheels", trains.Train { a: 24, b: 37, c: 40, d: 40 })
    id = tom.post("/mounts", mount.finish()).int_at("id")
    if not stays { expect tom.delete("/mounts/{id}").status() == 204 }
  }

  // These wheels cut 30 degrees exactly.
  helix = `{"degrees":30,"hand":"left","tolerance_degrees":0.01}`
  machine = machine_json("{name} three", differential: scenes.usual_differential)
  helical_mount = json.object()
    .put("order_id", scenes.enter_helical(eva, helix, "120").int_at("id"))
    .put("machine_id", tom.post("/machines", machine).int_at("id"))
    .put("cutter_id", add_cutter(tom, "{name} three").int_at("id"))
    .put("wheels", trains.Train { a: 32, b: 64, c: 48, d: 48 })
    .put("differential_wheels", trains.Train { a: 48, b: 32, c: 64, d: 64 })
  expect tom.post("/mounts", helical_mount.finish()).status() == 201

  _ = tom.get("/mounts?after={tom.get("/mounts?limit=1").text_at("next")}")

  // These aren't mounted, so they can be changed and removed.
  spare = tom.post("/machines", machine_json("{name} spare")).int_at("id")
  _ = tom.put("/machines/{spare}", machine_json("{name} spare", 48, scenes.usual_differential))
  _ = add_cutter(tom, "{name} spare")
  _ = eva.put("/orders/{add_order(eva, 41)}", `{"teeth":43,"module_mm":2,"diameter_mm":90}`)
  _ = tom.delete("/wheels/60")

  Customer {
    people: [tom, eva],
    staff: [admin()],
    staff_only: ["/accounts/*"],
    refused: [(eva, "POST PUT DELETE /* except /orders/*")],
    never_changes: [
      ([eva], "select * from wheel"),
      ([eva], "select * from cutter"),
      ([eva], "select * from machine"),
      ([eva], "select * from mount"),
      ([tom, eva], "select id, role, token_hash::text from account"),
    ],
  }
}

test "only the toolroom changes the shop's equipment, and only the admin its accounts" {
  set_time_limit(5m)
  access_test.run(with_server, set_up_shop, [:shared("/*")], read_rows: test_db.rows)
}

// A seed takes about a minute on a real Postgres, so this tries 8 of the 128.
test "no sequence of requests makes the server fail" {
  set_time_limit(5m)
  seed = request_search.Seed(each(0..8))
  request_search.run(with_server, seed, set_up_shop, requests: 250)
}
