import keys { KeyChecks }
import tasks
import server/scenarios
import ./requests { machine_json, usual_differential }
import ./scenes { hire, with_server }
import ./shops

with scenarios, Keys, KeyChecks = scenes.test_keys()

test "the toolroom adds, corrects and removes a machine" {
  with_server(() => {
    (tom, eva) = (hire("tom", "toolroom"), hire("eva", "estimator"))
    id = tom.post("/machines", machine_json("Pfauter")).int_at("id")
    expect tom.put("/machines/{id}", machine_json("Pfauter", 48)).status() == 200

    listed = eva.get("/machines")
    expect listed.json_at("items.0.constant") == `{"numerator":48,"denominator":1}`
    expect listed.int_at("items.0.clearance.max_second_pair") == 200

    expect tom.delete("/machines/{id}").status() == 204
    expect tom.put("/machines/{id}", machine_json("Pfauter")).status() == 404
  })
}

test "a minimum can't be above its maximum, and a constant can't be zero" {
  with_server(() => {
    tom = hire("tom", "toolroom")
    for (good, bad) in [(":20,", ":128,"), (":50,", ":181,"), (":60,", ":201,"), (":24}", ":0}")] {
      expect tom.post("/machines", machine_json("Pfauter").replace(good, bad)).status() == 400
    }
  })
}

test "the shop has at most 100 machines" {
  with_server(() => {
    tom = hire("tom", "toolroom")
    for i in 0..99 {
      expect tom.post("/machines", machine_json("M{i}")).status() == 201
    }

    statuses = tasks.map_index(2, i => tom.post("/machines", machine_json("N{i}")).status())
    expect statuses.sorted() == [201, 409]
  })
}

// No two of its numbers are the same, so that a mix-up of columns would show.
const odd_differential: Text = `{"constant":{"numerator":15,"denominator":2},"clearance":`
  + `{"min_wheel":21,"max_wheel":120,"min_first_pair":51,"max_first_pair":181,`
  + `"min_second_pair":61,"max_second_pair":201,"shaft_margin":16}}`

test "a differential reads back, and a PUT without it removes it" {
  with_server(() => {
    tom = hire("tom", "toolroom")
    added = tom.post("/machines", machine_json("B", differential: odd_differential))
    expect added.json_at("differential") == odd_differential
    expect tom.get("/machines").json_at("items.0") == added.body

    expect not tom.put("/machines/1", machine_json("B")).contains("differential")
    expect not tom.get("/machines").contains("differential")

    _ = tom.put("/machines/1", machine_json("B", differential: usual_differential))
    expect tom.get("/machines").json_at("items.0.differential.constant")
      == `{"numerator":6,"denominator":1}`
  })
}

test "a differential has the same limits as its machine" {
  with_server(() => {
    tom = hire("tom", "toolroom")
    for (good, bad) in [
      (":20,", ":128,"),
      (":127,", ":301,"),
      (":6}", ":0}"),
      (":6}", ":1000001}"),
    ] {
      differential = usual_differential.replace(good, bad)
      expect tom.post("/machines", machine_json("B", 24, differential)).status() == 400
    }

    expect tom.post("/machines", machine_json("B", 24, `{"constant":{"numerator":6}}`)).status()
      == 400
  })
}

test "a change to a machine with several faults is told the first of them" {
  with_server(() => {
    tom = shops.spur_on_pfauter()
    expect tom.put("/machines/9", machine_json("")).status() == 400
    expect tom.put("/machines/9", machine_json(" ")).status() == 404

    blank = tom.put("/machines/1", machine_json(" "))
    expect (blank.status(), blank.text_at("field")) == (400, "name")
    taken = tom.put("/machines/1", machine_json("lorenz"))
    expect (taken.status(), taken.text_at("code")) == (409, "name_taken")

    mounted = tom.put("/machines/1", machine_json("PFAUTER"))
    expect (mounted.status(), mounted.text_at("code")) == (409, "machine_in_use")
    expect mounted.text_at("error")
      == "That machine is in use. The toolroom has to take mount 1 off Pfauter first."
  })
}
