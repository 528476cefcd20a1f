// The shop's cutters. Each row is one tool.
import json { Json }
import sql { Row }
import server/db { Page, Tx }
import server/http { Created }
import server/row
import server/row_ids { Id }
import server/verbs { Verbs }
import ./access { Bearer, Cutters, Employee, Toolroom }
import ./fields { Angle, Module, Paging }
import ./mounts
import ./names { Name }

pub fn add_routes(edit router: http.Router<Bearer>) {
  router.read("GET /cutters", list_cutters)
  router.change("POST /cutters", add_cutter)
  router.change("DELETE /cutters/:id", remove_cutter)
}

pub data Cutter is Json, Row {
  id: Id<Cutters>,
  name: Name,
  module_mm: Module,
  angle_degrees: Angle,
}

fn list_cutters(_: Employee, paging: Paging) -> Page<Cutter> {
  db.page<Cutter>(access.cutters(), "id", paging.page())
}

data NewCutter is Json { name: Name, module_mm: Module, angle_degrees: Angle }

fn add_cutter(toolroom: Toolroom, edit tx: Tx, new: NewCutter) -> Created<Cutter> {
  names.check_available(:cutter, new.name, () => {
    tx.all<Text>("select name from {access.cutters()}")
  })

  Created(row.required(tx.execute_one<Cutter>("""
    insert into {access.cutters_for_toolroom(toolroom)} (name, module_mm, angle_degrees)
    values ({new.name}, {new.module_mm}, {new.angle_degrees}) returning *
    """)))
}

fn remove_cutter(toolroom: Toolroom, edit tx: Tx, id: Id<Cutters>) {
  in_the_way = mounts.load_all(edit tx).filter(mount => mount.cutter_id == id)
  mounts.refuse_if_any(edit tx, :cutter, in_the_way)
  tx.must_change("delete from {access.cutters_for_toolroom(toolroom)} where id = {id}")
}
