// The change gears that the shop owns. Wheels with the same number of teeth are interchangeable.
import json { Json }
import sql { Row }
import server/db { Tx }
import server/http
import server/row
import server/verbs { Verbs }
import ./access { Toolroom }
import ./shelf { Copies, Shelf }
import ./trains { Wheel }

pub fn add_routes(edit router: http.Router<Text>) {
  router.change("PUT /wheels/:teeth", set_copies)
}

data Count is Json { copies: Copies }
data Stock is Json, Row { teeth: Wheel, copies: Copies }

fn set_copies(toolroom: Toolroom, edit tx: Tx, teeth: Wheel, count: Count) -> Stock {
  row.required(tx.execute_one<Stock>("""
    insert into {access.wheels_for_toolroom(toolroom)} (teeth, copies)
    values ({teeth}, {count.copies})
    on conflict (teeth) do update set copies = excluded.copies returning *
    """))
}

pub fn load_shelf(edit tx: Tx) -> Shelf {
  owned = tx.all<Stock>("select * from {access.wheels()} order by teeth")
  Shelf(Map.of(owned, stock => (stock.teeth, stock.copies)), [])
}
