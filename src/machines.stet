// The shop's machines, with their ratio constants and limits.
import error
import json { Json }
import sql { Row }
import server/db { Page, Tx }
import server/http { Created }
import server/row
import server/row_ids { Id }
import server/verbs { Verbs }
import ./access { Employee, Machines, Toolroom }
import ./fields { Diameter, Module, Name, Paging }
import ./trains { Clearance, Constant }

pub fn add_routes(edit router: http.Router<Text>) {
  router.read("GET /machines", list_machines)
  router.change("POST /machines", add_machine)
  router.change("PUT /machines/:id", replace_machine)
  router.change("DELETE /machines/:id", remove_machine)
}

// A search tries every machine, so this bounds its work.
const max_machines = 100

pub data Machine is Json, Row {
  id: Id<Machines>,
  name: Name,
  constant: Constant,
  clearance: Clearance,
  max_diameter_mm: Diameter,
  max_module_mm: Module,
}

data NewMachine is Json, Row {
  name: Name,
  constant: Constant,
  clearance: Clearance,
  max_diameter_mm: Diameter,
  max_module_mm: Module,
}

fn list_machines(_: Employee, paging: Paging) -> Page<Machine> {
  db.page<Machine>(access.machines(), "id", paging.page())
}

fn check_name(name: Name, others: [Text]) {
  if fields.is_among(name, others) {
    fail error.conflict("Another machine has that name.", code: "name_taken")
  }
}

fn add_machine(toolroom: Toolroom, edit tx: Tx, new: NewMachine) -> Created<Machine> {
  names = tx.all<Text>("select name from {access.machines()}")
  check_name(new.name, names)
  if names.size >= max_machines {
    fail error.conflict("The shop has as many machines as it may.", code: "too_many_machines")
  }

  tx.insert(access.machines_for_toolroom(toolroom), new)
  Created(
    row.required(tx.one<Machine>("select * from {access.machines()} where name = {new.name}"))
  )
}

fn replace_machine(toolroom: Toolroom, edit tx: Tx, id: Id<Machines>, new: NewMachine) -> Machine {
  before = error.found(tx.find<Machine>(access.machines(), id))
  if new.name != before.name {
    check_name(new.name, tx.all<Text>("select name from {access.machines()} where id <> {id}"))
  }

  NewMachine { name, constant, clearance, max_diameter_mm, max_module_mm } = new
  after = Machine { id, name, constant, clearance, max_diameter_mm, max_module_mm }
  tx.save(access.machines_for_toolroom(toolroom), before, after)
  after
}

fn remove_machine(toolroom: Toolroom, edit tx: Tx, id: Id<Machines>) {
  tx.must_change("delete from {access.machines_for_toolroom(toolroom)} where id = {id}")
}
