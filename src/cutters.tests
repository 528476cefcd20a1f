import keys { KeyChecks }
import server/scenarios
import ./requests
import ./scenes { hire, with_server }
import ./shops

with scenarios, Keys, KeyChecks = scenes.test_keys()

test "the toolroom adds and removes cutters, and everyone sees them" {
  with_server(() => {
    (tom, eva) = (hire("tom", "toolroom"), hire("eva", "estimator"))
    id = requests.add_cutter(tom, "Hob 1", "1.75", "14.5").int_at("id")
    expect eva.get("/cutters").json_at("items")
      == `[{"id":1,"name":"Hob 1","module_mm":1.7500,"angle_degrees":14.5000}]`
    expect eva.delete("/cutters/{id}").status() == 403
    expect tom.delete("/cutters/{id}").status() == 204
    expect tom.delete("/cutters/{id}").status() == 404
  })
}

test "a size or an angle is refused rather than rounded" {
  with_server(() => {
    tom = hire("tom", "toolroom")
    for (size, angle) in [("2.00001", "20"), ("2", "20.00001"), ("0", "20"), ("2", "90")] {
      expect requests.add_cutter(tom, "Hob", size, angle).status() == 400
    }
  })
}

test "a page has 1 to 300 cutters, and only starts after a real cursor" {
  with_server(() => {
    tom = shops.pfauter_and_lorenz()
    expect tom.get("/cutters?limit=300").status() == 200
    for limit in [0, 301] {
      refused = tom.get("/cutters?limit={limit}")
      expect (refused.status(), refused.text_at("field")) == (400, "limit")
    }

    expect tom.get("/cutters?after=x").status() == 400
  })
}
