import keys { KeyChecks }
import tasks
import server/scenarios
import ./scenes { hire, machine_json, with_server }

with scenarios, Keys, KeyChecks = scenes.test_keys()

test "the toolroom adds, corrects and removes a machine" {
  with_server(() => {
    (tom, eva) = (hire("tom", "toolroom"), hire("eva", "estimator"))
    id = tom.post("/machines", machine_json("Pfauter")).int_at("id")
    expect tom.put("/machines/{id}", machine_json("Pfauter", 48)).status() == 200

    listed = eva.get("/machines")
    expect listed.json_at("items.0.constant") == `{"numerator":48,"denominator":1}`
    expect listed.int_at("items.0.clearance.max_second_pair") == 200

    expect tom.delete("/machines/{id}").status() == 204
    expect tom.put("/machines/{id}", machine_json("Pfauter")).status() == 404
  })
}

test "no two machines have one name" {
  with_server(() => {
    tom = hire("tom", "toolroom")
    statuses = tasks.map_index(2, _ => tom.post("/machines", machine_json("Pfauter")).status())
    expect statuses.sorted() == [201, 409]

    id = tom.post("/machines", machine_json("Lorenz")).int_at("id")
    expect tom.put("/machines/{id}", machine_json("Pfauter")).text_at("code") == "name_taken"
  })
}

test "a minimum can't be above its maximum, and a constant can't be zero" {
  with_server(() => {
    tom = hire("tom", "toolroom")
    for (good, bad) in [(":20,", ":128,"), (":50,", ":181,"), (":60,", ":201,"), (":24}", ":0}")] {
      expect tom.post("/machines", machine_json("Pfauter").replace(good, bad)).status() == 400
    }
  })
}

test "the shop has at most 100 machines" {
  with_server(() => {
    tom = hire("tom", "toolroom")
    for i in 0..99 {
      expect tom.post("/machines", machine_json("M{i}")).status() == 201
    }

    statuses = tasks.map_index(2, i => tom.post("/machines", machine_json("N{i}")).status())
    expect statuses.sorted() == [201, 409]
  })
}
