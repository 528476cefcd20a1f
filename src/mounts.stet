// What's on each machine now. A mount holds its machine, its cutter and its wheels until it's
// taken off.
import error
import json { Json }
import sql { Row }
import server/db { Page, Tx }
import server/http { Created }
import server/row
import server/row_ids { Id }
import server/verbs { Verbs }
import ./access { Bearer, Cutters, Employee, Machines, Mounts, Orders, Toolroom }
import ./cutters { Cutter }
import ./fields { Angle, Module, Paging }
import ./judging { Setup }
import ./machines { Machine, MachineRow }
import ./names { Name }
import ./orders { Order }
import ./refusals { RecordKind }
import ./rules
import ./shelf { Shelf }
import ./trains { Gearing, Train, Wheel }
import ./wheels

pub fn add_routes(edit router: http.Router<Bearer>) {
  router.read("GET /mounts", list_mounts)
  router.change("POST /mounts", mount)
  router.change("DELETE /mounts/:id", take_off)
}

pub data Mount is Json {
  id: Id<Mounts>,
  order_id: Id<Orders>,
  machine_id: Id<Machines>,
  cutter_id: Id<Cutters>,
  wheels: Train,
  differential_wheels: Train? = none,
}

pub fn Mount.trains(self) -> List<Train> {
  if @differential_wheels is some(differential) { [@wheels, differential] } else { [@wheels] }
}

pub fn Mount.copies_of(self, wheel: Wheel) -> Int {
  @trains().sum(train => shelf.copies_in(train, wheel))
}

// A row can't hold an optional record, so differential wheels are stored as columns that are all
// null, or none of them.
data MountRow is Row {
  id: Id<Mounts>,
  order_id: Id<Orders>,
  machine_id: Id<Machines>,
  cutter_id: Id<Cutters>,
  wheels: Train,
  differential_a: Wheel?,
  differential_b: Wheel?,
  differential_c: Wheel?,
  differential_d: Wheel?,
}

fn MountRow.differential_wheels(self) -> Train? {
  Train {
    a: try @differential_a,
    b: try @differential_b,
    c: try @differential_c,
    d: try @differential_d,
  }
}

fn MountRow.mount(self) -> Mount {
  Mount {
    id: @id,
    order_id: @order_id,
    machine_id: @machine_id,
    cutter_id: @cutter_id,
    wheels: @wheels,
    differential_wheels: @differential_wheels(),
  }
}

fn list_mounts(_: Employee, paging: Paging) -> Page<Mount> {
  page = db.page<MountRow>(access.mounts(), "id", paging.page())
  Page { items: page.items.map(MountRow.mount), next: page.next }
}

// There's at most one for each machine.
pub fn load_all(edit tx: Tx) -> List<Mount> {
  tx.all<MountRow>("select * from {access.mounts()} order by id").map(MountRow.mount)
}

// Refuses a change to this kind of record if any mount is in its way, and names the oldest.
pub fn refuse_if_any(edit tx: Tx, kind: RecordKind, in_the_way: [Mount]) {
  claim fails == not in_the_way.is_empty()

  oldest = in_the_way.min_by(mount => mount.id.value) else return
  fail refusals.in_the_way(kind, oldest.id, load_machine(edit tx, oldest.machine_id).name)
}

pub fn load_machine(edit tx: Tx, id: Id<Machines>) -> Machine {
  error.found(tx.find<MachineRow>(access.machines(), id)).machine()
}

// Returns each of this order's mounts, with its setup. An order may be on several machines.
pub fn load_setups(edit tx: Tx, order_id: Id<Orders>) -> List<(Mount, Setup)> {
  rows = tx.all<MountRow>("select * from {access.mounts()} where order_id = {order_id} order by id")
  rows.map(MountRow.mount).map(mount => {
    gearing = Gearing { index: mount.wheels, differential: mount.differential_wheels }
    (mount, load_setup(edit tx, mount.machine_id, mount.cutter_id, gearing))
  })
}

data MachineAndCutter is Row {
  machine: MachineRow,
  cutter_name: Name,
  module_mm: Module,
  angle_degrees: Angle,
}

// This is one statement, since a correction sends it for each machine that its order is on.
fn load_setup(
  edit tx: Tx,
  machine_id: Id<Machines>,
  cutter_id: Id<Cutters>,
  gearing: Gearing,
) -> Setup {
  found = tx.one<MachineAndCutter>("""
    select * from {access.machines()},
      (select name as cutter_name, module_mm, angle_degrees from {access.cutters()}
        where id = {cutter_id}) tool
    where id = {machine_id}
    """)

  MachineAndCutter { machine, cutter_name, module_mm, angle_degrees } = error.found(found)
  cutter = Cutter { id: cutter_id, name: cutter_name, module_mm, angle_degrees }
  Setup { machine: machine.machine(), cutter, gearing }
}

data NewMount is Json {
  order_id: Id<Orders>,
  machine_id: Id<Machines>,
  cutter_id: Id<Cutters>,
  wheels: Train,
  differential_wheels: Train? = none,
}

// The shop may have changed since the setup was listed, so it's judged afresh.
fn mount(toolroom: Toolroom, edit tx: Tx, new: NewMount) -> Created<Mount> {
  order = orders.load(edit tx, new.order_id)
  gearing = Gearing { index: new.wheels, differential: new.differential_wheels }
  setup = load_setup(edit tx, new.machine_id, new.cutter_id, gearing)

  if (order.helix is none) != (new.differential_wheels is none) {
    mismatch = error.bad_request("must be given for a helical order, and for no other")
    fail error.with_field(mismatch, "differential_wheels")
  }

  current = load_all(edit tx)
  if current.any(other => other.machine_id == new.machine_id) {
    fail error.conflict("That machine already has a setup on it.", code: "machine_in_use")
  }

  if current.any(other => other.cutter_id == new.cutter_id) {
    fail error.conflict("That cutter is on another machine.", code: "cutter_in_use")
  }

  stock = wheels.load_shelf(edit tx, current)
  if judging.fault(setup, order, stock) is some(fault) {
    fail error.conflict(fault.message, code: fault.code)
  }

  Created(save(toolroom, edit tx, order, setup, stock))
}

fn save(toolroom: Toolroom, edit tx: Tx, order: Order, setup: Setup, stock: Shelf) -> Mount {
  proved require rules.is_right(setup, order) and rules.is_on_shelf(setup.gearing, stock)

  Train { a, b, c, d } = setup.gearing.index
  differential = setup.gearing.differential
  added = tx.execute_one<MountRow>("""
    insert into {access.mounts_for_toolroom(toolroom)} (order_id, machine_id, cutter_id, a, b, c, d,
      differential_a, differential_b, differential_c, differential_d)
    values ({order.id}, {setup.machine.id}, {setup.cutter.id}, {a}, {b}, {c}, {d},
      {differential?.a}, {differential?.b}, {differential?.c}, {differential?.d})
    returning *
    """)

  row.required(added).mount()
}

fn take_off(toolroom: Toolroom, edit tx: Tx, id: Id<Mounts>) {
  tx.must_change("delete from {access.mounts_for_toolroom(toolroom)} where id = {id}")
}
