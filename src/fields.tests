import keys { KeyChecks }
import tasks
import server/scenarios { Reply, TestClient }
import ./scenes { add_cutter, hire, machine_json, with_server }

with scenarios, Keys, KeyChecks = scenes.test_keys()

// Each row has ways to type one name, as they're written in JSON.
const spellings: [[Str; 4]; 3] = [
  [`Fr\u00e4se 1`, `Fra\u0308se 1`, ` Fr\u00e4se 1 `, `FR\u00c4SE 1`],
  [`Fr\u00e4se 2`, `FRA\u0308SE 2\n`, `Fr\u00e4se 2\u00a0`, `fr\u00e4se 2`],
  [`Frase 1`, `frase 1`, `Frase 1 `, `\tFrase 1`],
]

type Equipment = cutter | machine

fn record(client: TestClient, kind: Equipment, name: Str) -> Reply {
  match kind {
    :cutter => add_cutter(client, name)
    :machine => client.post("/machines", machine_json(name))
  }
}

test "a name is refused exactly when it's taken, however either was typed" {
  first_way = each(0..4)
  with_server(() => {
    tom = hire("tom", "toolroom")
    for kind in Equipment.all {
      for ways in spellings {
        expect record(tom, kind, ways[first_way]).status() == 201
        for typed in ways { expect record(tom, kind, typed).status() == 409 }
      }
    }
  })
}

test "a machine can be given any name but another machine's" {
  first_way = each(0..4)
  with_server(() => {
    tom = hire("tom", "toolroom")
    _ = record(tom, :machine, spellings[0][first_way])
    path = "/machines/{record(tom, :machine, "Pfauter").int_at("id")}"
    for name, ways in spellings {
      for typed in ways {
        expect tom.put(path, machine_json(typed)).status() == if name == 0 { 409 } else { 200 }
      }
    }
  })
}

test "of several who record one name at once, only one succeeds" {
  kind = each(Equipment.all)
  with_server(() => {
    tom = hire("tom", "toolroom")
    statuses = tasks.map_index(3, way => record(tom, kind, spellings[0][way]).status())
    expect statuses.sorted() == [201, 409, 409]
  })
}
