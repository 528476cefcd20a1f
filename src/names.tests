import json
import keys { KeyChecks }
import sql
import tasks
import server/scenarios { Reply, TestClient }
import ./requests { add_cutter, machine_json, plus, spur }
import ./scenes { hire, with_server }

with scenarios, Keys, KeyChecks = scenes.test_keys()

// Each row has ways to type one name, as they're written in JSON.
const spellings: [[Str; 4]; 3] = [
  [`Fr\u00e4se 1`, `Fra\u0308se 1`, ` Fr\u00e4se 1 `, `FR\u00c4SE 1`],
  [`Fr\u00e4se 2`, `FRA\u0308SE 2\n`, `Fr\u00e4se 2\u00a0`, `fr\u00e4se 2`],
  [`Frase 1`, `frase 1`, `Frase 1 `, `\tFrase 1`],
]

fn record(client: TestClient, kind: Equipment, name: Str) -> Reply {
  match kind {
    :cutter => add_cutter(client, name)
    :machine => client.post("/machines", machine_json(name))
  }
}

test "no two cutters have one name, even if their teeth differ" {
  with_server(() => {
    tom = hire("tom", "toolroom")
    _ = add_cutter(tom, "Hob 1", "1.75", "14.5")
    expect add_cutter(tom, "Hob 1", "2", "20").body
      == `{"error":"Another cutter has that name.","code":"name_taken"}`
  })
}

test "no two machines have one name" {
  with_server(() => {
    tom = hire("tom", "toolroom")
    statuses = tasks.map_index(2, _ => tom.post("/machines", machine_json("Pfauter")).status())
    expect statuses.sorted() == [201, 409]

    id = tom.post("/machines", machine_json("Lorenz")).int_at("id")
    expect tom.put("/machines/{id}", machine_json("Pfauter")).body
      == `{"error":"Another machine has that name.","code":"name_taken"}`
  })
}

test "a cutter isn't recorded again because its umlaut was typed another way" {
  with_server(() => {
    tom = hire("tom", "toolroom")
    expect add_cutter(tom, `Fr\u00e4ser`).status() == 201
    expect add_cutter(tom, `Fra\u0308ser`).status() == 409
  })
}

test "a name is refused exactly when it's taken, however either was typed" {
  first_way = each(0..4)
  with_server(() => {
    tom = hire("tom", "toolroom")
    for kind in Equipment.all {
      for ways in spellings {
        expect record(tom, kind, ways[first_way]).status() == 201
        for typed in ways { expect record(tom, kind, typed).status() == 409 }
      }
    }
  })
}

test "a machine can be given any name but another machine's" {
  first_way = each(0..4)
  with_server(() => {
    tom = hire("tom", "toolroom")
    _ = record(tom, :machine, spellings[0][first_way])
    path = "/machines/{record(tom, :machine, "Pfauter").int_at("id")}"
    for name, ways in spellings {
      for typed in ways {
        expect tom.put(path, machine_json(typed)).status() == if name == 0 { 409 } else { 200 }
      }
    }
  })
}

test "of several who record one name at once, only one succeeds" {
  kind = each(Equipment.all)
  with_server(() => {
    tom = hire("tom", "toolroom")
    statuses = tasks.map_index(3, way => record(tom, kind, spellings[0][way]).status())
    expect statuses.sorted() == [201, 409, 409]
  })
}

test "a pasted name is taken whatever its spaces, and whatever can't be seen in it" {
  with_server(() => {
    tom = hire("tom", "toolroom")
    _ = add_cutter(tom, "Hob m2")
    for typed in ["Hob  m2", `Hob\u00a0m2`, `Hob\tm2`, `Hob m2\u200b`, `\ufeffHob m2`] {
      expect is_taken(add_cutter(tom, typed))
    }

    _ = record(tom, :machine, "Pfauter")
    expect is_taken(record(tom, :machine, `Pfau\u00adter`))
    for typed in ["Hobm2", "Hob m 2"] { expect add_cutter(tom, typed).status() == 201 }
  })
}

fn is_taken(reply: Reply) -> Bool {
  reply.status() == 409 and reply.text_at("code") == "name_taken"
}

fn is_blank(reply: Reply) -> Bool { reply.status() == 400 and reply.text_at("field") == "name" }

fn add_account(name: Str) -> Reply {
  scenes.admin().post("/accounts", "\{\"name\":\"{name}\",\"role\":\"estimator\"}")
}

test "a cutter, a machine or an account can't be named with nothing that shows" {
  typed = each(" ", `\u200b`)
  with_server(() => {
    tom = hire("tom", "toolroom")
    for kind in Equipment.all { expect is_blank(record(tom, kind, typed)) }
    expect is_blank(add_account(typed))

    // A customer's name is free.
    expect tom.post("/orders", plus(spur, "\"customer\":\"{typed}\"")).status() == 201
  })
}

test "blank names and twins that an older build stored stay as they were typed" {
  stored: Sql = """
    insert into cutter (name, module_mm, angle_degrees)
      select unnest(array['Hob m2', ' ', 'Hob  m2']), 2, 20;
    insert into machine
      select id, name, 24, 1, 20, 127, 50, 180, 60, 200, 15, 400, 5
      from unnest(array['Old one', 'Old  one', ' ']) with ordinality as typed (name, id);
    insert into account (name, role) values (' ', 'estimator')
    """

  scenes.with_old_rows(:before_visible_names, stored, () => {
    tom = hire("tom", "toolroom")
    for at, name in ["Hob m2", " ", "Hob  m2"] {
      expect tom.get("/cutters").text_at("items.{at}.name") == name
    }

    for at, name in ["Old one", "Old  one", " "] {
      expect tom.get("/machines").text_at("items.{at}.name") == name
      expect tom.put("/machines/{at + 1}", machine_json(name).replace("400", "300")).status() == 200
    }

    expect scenes.admin().get("/accounts").text_at("items.1.name") == " "
    expect tom.delete("/cutters/2").status() == 204
  })
}

test "a machine that already shares its name can still be corrected" {
  stored: Sql = """
    insert into machine
      select id, name, 24, 1, 20, 127, 50, 180, 60, 200, 15, 400, 5
      from unnest(array['One', 'ONE']) with ordinality as typed (name, id)
    """

  scenes.with_old_rows(:before_visible_names, stored, () => {
    expect hire("tom", "toolroom").put("/machines/2", machine_json("ONE", 48)).status() == 200
  })
}

// ## Drawn names

// What's typed, as it's written in JSON, and what a person reads there.
table Piece          | typed: Str      | read: Str {
  letter             | "a"             | "a"
  capital            | "A"             | "a"
  digit              | "2"             | "2"
  umlaut             | `\u00f6`        | `\u00f6`
  interrupted_umlaut | `O\u200d\u0308` | `\u00f6`
  space              | " "             | " "
  tab                | `\t`            | " "
  next_line          | `\u0085`        | " "
  no_break_space     | `\u00a0`        | " "
  narrow_space       | `\u202f`        | " "
  wide_space         | `\u3000`        | " "
  zero_width_space   | `\u200b`        | ""
  soft_hyphen        | `\u00ad`        | ""
  byte_order_mark    | `\ufeff`        | ""
  direction_mark     | `\u200e`        | ""
  variation_selector | `\ufe0f`        | ""
  hangul_filler      | `\u3164`        | ""
  language_tag       | `\udb40\udc01`  | ""
  annotation_anchor  | `\ufff9`        | ""
  delete             | `\u007f`        | ""
}

type Pieces = List<Piece> where 1 <= it.size <= 12

test "a name counts as what a person reads in it, and is kept as it was typed" (pieces: Pieces) {
  typed = pieces.map(piece => piece.typed).join("")
  words = pieces.map(piece => piece.read).join("").words().map(word => Text(word))
  with_server(() => {
    tom = hire("tom", "toolroom")
    other = "/machines/{record(tom, :machine, "Pfauter").int_at("id")}"
    if words.is_empty() {
      for kind in Equipment.all { expect is_blank(record(tom, kind, typed)) }
      expect is_blank(tom.put(other, machine_json(typed))) and is_blank(add_account(typed))
      return
    }

    for kind in Equipment.all {
      expect record(tom, kind, typed).text_at("name") == json.decode<Text>("\"{typed}\"")
      expect is_taken(record(tom, kind, words.join(" ")))
      if words.size > 1 { expect record(tom, kind, words.join("")).status() == 201 }
    }

    expect is_taken(tom.put(other, machine_json(words.join(" "))))
    expect add_account(typed).status() == 201
  })
}
