// Tests that find every route by themselves, including any that are added later.
import json
import keys { KeyChecks }
import server/access_test { Customer }
import server/request_search
import server/scenarios
import server/test_db
import ./requests {
  add_cutter, add_order, enter_helical, for_37, machine_json, put_on, usual_differential,
}
import ./samples { train }
import ./scenes { admin, hire, with_server }

with scenarios, Keys, KeyChecks = scenes.test_keys()

fn set_up_shop(name: Str) -> Customer {
  (tom, eva) = (hire("{name} tom", "toolroom"), hire("{name} eva", "estimator"))
  for (teeth, copies) in [(24, 6), (32, 4), (37, 6), (40, 12), (48, 6), (50, 1), (60, 1), (64, 6)] {
    _ = tom.put("/wheels/{teeth}", json.object().put("copies", copies).finish())
  }

  // One is taken off again, so that its request can be replayed.
  for (label, stays) in [("{name} one", true), ("{name} two", true), ("{name} idle", false)] {
    order = add_order(eva, 37)
    machine = tom.post("/machines", machine_json(label)).int_at("id")
    cutter = add_cutter(tom, label).int_at("id")
    id = put_on(tom, for_37, none, order, machine, cutter).int_at("id")
    if not stays { expect tom.delete("/mounts/{id}").status() == 204 }
  }

  // These wheels cut 30 degrees exactly.
  helix = `{"degrees":30,"hand":"left","tolerance_degrees":0.01}`
  record = machine_json("{name} three", differential: usual_differential)
  order = enter_helical(eva, helix, "120").int_at("id")
  machine = tom.post("/machines", record).int_at("id")
  cutter = add_cutter(tom, "{name} three").int_at("id")
  (index, differential) = (train(32, 64, 48, 48), train(48, 32, 64, 64))
  expect put_on(tom, index, differential, order, machine, cutter).status() == 201

  _ = tom.get("/mounts?after={tom.get("/mounts?limit=1").text_at("next")}")

  // These aren't mounted, so they can be changed and removed.
  spare = tom.post("/machines", machine_json("{name} spare")).int_at("id")
  _ = tom.put("/machines/{spare}", machine_json("{name} spare", 48, usual_differential))
  _ = add_cutter(tom, "{name} spare")
  _ = eva.put("/orders/{add_order(eva, 41)}", `{"teeth":43,"module_mm":2,"diameter_mm":90}`)
  _ = tom.delete("/wheels/60")

  Customer {
    people: [tom, eva],
    staff: [admin()],
    staff_only: ["/accounts/*"],
    refused: [(eva, "POST PUT DELETE /* except /orders/*")],
    never_changes: [
      ([eva], "select * from wheel"),
      ([eva], "select * from cutter"),
      ([eva], "select * from machine"),
      ([eva], "select * from mount"),
      ([tom, eva], "select id, role, token_hash::text from account"),
    ],
  }
}

test "only the toolroom changes the shop's equipment, and only the admin its accounts" {
  set_time_limit(5m)
  access_test.run(with_server, set_up_shop, [:shared("/*")], read_rows: test_db.rows)
}

// A seed takes about a minute on a real Postgres, so this tries 8 of the 128.
test "no sequence of requests makes the server fail" {
  set_time_limit(5m)
  seed = request_search.Seed(each(0..8))
  request_search.run(with_server, seed, set_up_shop, requests: 250)
}
