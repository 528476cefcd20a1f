// The change gears that the shop owns. Wheels with the same number of teeth are interchangeable.
import json { Json }
import sql { Row }
import server/db { Tx }
import server/http
import server/row
import server/verbs { Verbs }
import ./access { Bearer, Employee, Toolroom }
import ./mounts { Mount }
import ./shelf { Copies, Shelf }
import ./trains { Wheel }

pub fn add_routes(edit router: http.Router<Bearer>) {
  router.query("GET /wheels", list_wheels)
  router.change("PUT /wheels/:teeth", set_copies)
  router.change("DELETE /wheels/:teeth", remove_wheel)
}

data Availability { teeth: Wheel, copies: Copies, free: Int }
data Inventory is Json { items: List<Availability> }

fn list_wheels(_: Employee, edit tx: Tx) -> Inventory {
  current = mounts.load_all(edit tx)
  stock = load_shelf(edit tx, current)
  Inventory {
    items: stock.owned.map((teeth, copies) => Availability {
      teeth,
      copies,
      free: stock.free(teeth),
    }),
  }
}

data Count is Json { copies: Copies }
data Stock is Json, Row { teeth: Wheel, copies: Copies }

fn set_copies(toolroom: Toolroom, edit tx: Tx, teeth: Wheel, count: Count) -> Stock {
  refuse_if_too_few(edit tx, teeth, count.copies)
  row.required(tx.execute_one<Stock>("""
    insert into {access.wheels_for_toolroom(toolroom)} (teeth, copies)
    values ({teeth}, {count.copies})
    on conflict (teeth) do update set copies = excluded.copies returning *
    """))
}

fn remove_wheel(toolroom: Toolroom, edit tx: Tx, teeth: Wheel) {
  refuse_if_too_few(edit tx, teeth, 0)
  tx.must_change("delete from {access.wheels_for_toolroom(toolroom)} where teeth = {teeth}")
}

fn refuse_if_too_few(edit tx: Tx, teeth: Wheel, copies: Int) {
  using = mounts.load_all(edit tx).filter(mount => mount.copies_of(teeth) > 0)
  if copies < using.sum(mount => mount.copies_of(teeth)) {
    mounts.refuse_if_any(edit tx, :wheel, using)
  }
}

// `current` has to be all of the mounts, since a wheel that's on none of them counts as free.
pub fn load_shelf(edit tx: Tx, current: [Mount]) -> Shelf {
  owned = tx.all<Stock>("select * from {access.wheels()} order by teeth")
  Shelf(Map.of(owned, stock => (stock.teeth, stock.copies)), current.flat_map(Mount.trains))
}
