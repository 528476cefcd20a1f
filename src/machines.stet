// The shop's machines, with their ratio constants and limits.
import error
import json { Json }
import sql { Row }
import server/db { Page, Tx }
import server/http { Created }
import server/row
import server/row_ids { Id }
import server/verbs { Verbs }
import ./access { Bearer, Employee, Machines, Toolroom }
import ./fields { Diameter, Module, Paging }
import ./mounts
import ./names { Name }
import ./trains { Clearance, Constant, Differential, Margin, PairTeeth, Term, Wheel }

pub fn add_routes(edit router: http.Router<Bearer>) {
  router.read("GET /machines", list_machines)
  router.change("POST /machines", add_machine)
  router.change("PUT /machines/:id", replace_machine)
  router.change("DELETE /machines/:id", remove_machine)
}

// A search tries every machine, so this bounds its work.
const max_machines = 100

pub data Machine is Json {
  id: Id<Machines>,
  name: Name,
  constant: Constant,
  clearance: Clearance,
  max_diameter_mm: Diameter,
  max_module_mm: Module,
  differential: Differential? = none,
}

data NewMachine is Json {
  name: Name,
  constant: Constant,
  clearance: Clearance,
  max_diameter_mm: Diameter,
  max_module_mm: Module,
  differential: Differential? = none,
}

// A row can't hold an optional record, so a differential is stored as columns that are all null, or
// none of them.
data Columns is Row {
  name: Name,
  constant: Constant,
  clearance: Clearance,
  max_diameter_mm: Diameter,
  max_module_mm: Module,
  differential_numerator: Term?,
  differential_denominator: Term?,
  differential_min_wheel: Wheel?,
  differential_max_wheel: Wheel?,
  differential_min_first_pair: PairTeeth?,
  differential_max_first_pair: PairTeeth?,
  differential_min_second_pair: PairTeeth?,
  differential_max_second_pair: PairTeeth?,
  differential_shaft_margin: Margin?,
}

fn NewMachine.columns(self) -> Columns {
  constant = @differential?.constant
  room = @differential?.clearance
  Columns {
    name: @name,
    constant: @constant,
    clearance: @clearance,
    max_diameter_mm: @max_diameter_mm,
    max_module_mm: @max_module_mm,
    differential_numerator: constant?.numerator,
    differential_denominator: constant?.denominator,
    differential_min_wheel: room?.min_wheel,
    differential_max_wheel: room?.max_wheel,
    differential_min_first_pair: room?.min_first_pair,
    differential_max_first_pair: room?.max_first_pair,
    differential_min_second_pair: room?.min_second_pair,
    differential_max_second_pair: room?.max_second_pair,
    differential_shaft_margin: room?.shaft_margin,
  }
}

fn Columns.differential(self) -> Differential? {
  Differential {
    constant: Constant {
      numerator: try @differential_numerator,
      denominator: try @differential_denominator,
    },
    clearance: Clearance {
      min_wheel: try @differential_min_wheel,
      max_wheel: try @differential_max_wheel,
      min_first_pair: try @differential_min_first_pair,
      max_first_pair: try @differential_max_first_pair,
      min_second_pair: try @differential_min_second_pair,
      max_second_pair: try @differential_max_second_pair,
      shaft_margin: try @differential_shaft_margin,
    },
  }
}

pub data MachineRow is Row { id: Id<Machines>, columns: Columns }

pub fn MachineRow.machine(self) -> Machine {
  Columns { name, constant, clearance, max_diameter_mm, max_module_mm, .. } = @columns
  differential = @columns.differential()
  Machine { id: @id, name, constant, clearance, max_diameter_mm, max_module_mm, differential }
}

fn list_machines(_: Employee, paging: Paging) -> Page<Machine> {
  page = db.page<MachineRow>(access.machines(), "id", paging.page())
  Page { items: page.items.map(MachineRow.machine), next: page.next }
}

fn refuse_if_mounted(edit tx: Tx, id: Id<Machines>) {
  in_the_way = mounts.load_all(edit tx).filter(mount => mount.machine_id == id)
  mounts.refuse_if_any(edit tx, :machine, in_the_way)
}

fn add_machine(toolroom: Toolroom, edit tx: Tx, new: NewMachine) -> Created<Machine> {
  others = tx.all<Text>("select name from {access.machines()}")
  names.check_available(:machine, new.name, () => others)
  if others.size >= max_machines {
    fail error.conflict("The shop has as many machines as it may.", code: "too_many_machines")
  }

  columns = new.columns()
  tx.insert(access.machines_for_toolroom(toolroom), columns)

  // An insert by record returns nothing, so this asks for the id that it was given.
  id = row.required(tx.one<Id<Machines>>("select currval('machine_id_seq')"))
  Created(MachineRow { id, columns }.machine())
}

fn replace_machine(toolroom: Toolroom, edit tx: Tx, id: Id<Machines>, new: NewMachine) -> Machine {
  before = error.found(tx.find<MachineRow>(access.machines(), id))
  if new.name != before.columns.name {
    names.check_available(:machine, new.name, () => {
      tx.all<Text>("select name from {access.machines()} where id <> {id}")
    })
  }

  after = MachineRow { id, columns: new.columns() }
  if after != before { refuse_if_mounted(edit tx, id) }
  tx.save(access.machines_for_toolroom(toolroom), before, after)
  after.machine()
}

fn remove_machine(toolroom: Toolroom, edit tx: Tx, id: Id<Machines>) {
  refuse_if_mounted(edit tx, id)
  tx.must_change("delete from {access.machines_for_toolroom(toolroom)} where id = {id}")
}
