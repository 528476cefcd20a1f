// The rules of NOTES.md, in the terms that the claims use. None of this runs, and it calls none of
// the code that it judges, so that one slip can't change both. The one exception is the sine
// behind angles.angle_of, which is only tested.
import server/row_ids { Id }
import ./access { Machines }
import ./angles
import ./cutters { Cutter }
import ./helices { Band, Goal }
import ./judging { Setup }
import ./machines { Machine }
import ./orders { Order }
import ./planning { Shop }
import ./shelf { Copies, Shelf }
import ./trains { Clearance, Constant, Gearing, Train, Wheel, largest_wheel }

// a/b × c/d equals the constant over the tooth count, with both sides multiplied out.
pub spec fn is_exact(train: Train, constant: Constant, teeth: Int) -> Bool {
  (train.a * train.c) * (constant.denominator * teeth) == (train.b * train.d) * constant.numerator
}

pub spec fn has_room(train: Train, room: Clearance) -> Bool {
  room.min_wheel <= train.a <= room.max_wheel
    and room.min_wheel <= train.b <= room.max_wheel
    and room.min_wheel <= train.c <= room.max_wheel
    and room.min_wheel <= train.d <= room.max_wheel
    and room.min_first_pair <= train.a + train.b <= room.max_first_pair
    and room.min_second_pair <= train.c + train.d <= room.max_second_pair
    and train.a + train.b >= train.c + room.shaft_margin
    and train.c + train.d >= train.b + room.shaft_margin
}

// The two trains have the same drivers and the same driven wheels, though perhaps in other places.
pub spec fn is_rearranged(one: Train, other: Train) -> Bool {
  ((one.a, one.c) == (other.a, other.c) or (one.a, one.c) == (other.c, other.a))
    and ((one.b, one.d) == (other.b, other.d) or (one.b, one.d) == (other.d, other.b))
}

pub spec fn works(train: Train, teeth: Int, constant: Constant, room: Clearance) -> Bool {
  is_exact(train, constant, teeth) and has_room(train, room)
}

// a/b × c/d × module ÷ the differential's constant, in angles.stet's scale.
pub spec fn sine(train: Train, goal: Goal) -> Int {
  constant = goal.differential.constant
  ((train.a * train.c) * (goal.module_mm.units * constant.denominator * angles.one))
    / ((train.b * train.d) * (constant.numerator * 10_000))
}

pub spec fn angle_cut(train: Train, goal: Goal) -> Int { angles.angle_of(sine(train, goal)) }

// In millionths of a degree, where an order's angles are in ten-thousandths.
pub spec fn deviation(train: Train, goal: Goal) -> Int {
  (angle_cut(train, goal) - goal.helix.degrees.units * 100).abs()
}

pub spec fn is_within(reach: Int, train: Train, goal: Goal) -> Bool {
  sine(train, goal) <= angles.one and deviation(train, goal) <= reach
}

pub spec fn cuts_helix(train: Train, goal: Goal) -> Bool {
  is_within(goal.helix.tolerance_degrees.units * 100, train, goal)
}

pub spec fn meets(train: Train, goal: Goal) -> Bool {
  cuts_helix(train, goal) and has_room(train, goal.differential.clearance)
}

pub spec fn is_band(band: Band, reach: Int, goal: Goal) -> Bool {
  every train: Train {
    (band.least <= sine(train, goal) < band.limit) == is_within(reach, train, goal)
  }
}

// Of the differential wheels that would do, those with the least of these are offered.
pub spec fn distance(train: Train, goal: Goal) -> (Int, Int) {
  (deviation(train, goal), rank(train))
}

pub spec fn is_listed(train: Train, list: [Train]) -> Bool {
  any listed in list { is_rearranged(listed, train) }
}

pub spec fn copies_used(wheel: Int, train: Train) -> Int {
  (if train.a == wheel { 1 } else { 0 })
    + (if train.b == wheel { 1 } else { 0 })
    + (if train.c == wheel { 1 } else { 0 })
    + (if train.d == wheel { 1 } else { 0 })
}

pub spec fn free_copies(wheel: Wheel, owned: Map<Wheel, Copies>, mounted: [Train]) -> Int {
  (owned.get(wheel) else 0) - mounted.sum(train => copies_used(wheel, train))
}

pub spec fn copies_needed(wheel: Int, gearing: Gearing) -> Int {
  copies_used(wheel, gearing.index)
    + (if gearing.differential is some(train) { copies_used(wheel, train) } else { 0 })
}

// How many more copies of the wheel both trains use than are free.
pub spec fn excess(wheel: Wheel, gearing: Gearing, shelf: Shelf) -> Int {
  copies_needed(wheel, gearing) - free_copies(wheel, shelf.owned, shelf.mounted)
}

pub spec fn is_on_shelf(gearing: Gearing, shelf: Shelf) -> Bool {
  every wheel in 1..largest_wheel + 1 { excess(wheel, gearing, shelf) <= 0 }
}

// The wheels aren't all on the shelf, and would be with one more copy of `missing`.
pub spec fn lacks_only(missing: Wheel, gearing: Gearing, shelf: Shelf) -> Bool {
  copies_needed(missing, gearing) > 0
    and excess(missing, gearing, shelf) == 1
    and every wheel in 1..largest_wheel + 1 {
      wheel == missing or excess(wheel, gearing, shelf) <= 0
    }
}

pub spec fn goal_of(order: Order, machine: Machine) -> Goal? {
  Goal {
    helix: try order.helix,
    module_mm: order.module_mm,
    differential: try machine.differential,
  }
}

// A helical order needs differential wheels, and any other must have none.
pub spec fn gives_helix(differential: Train?, order: Order, machine: Machine) -> Bool {
  train = differential else return order.helix is none
  goal_of(order, machine) is some(goal) and meets(train, goal)
}

pub spec fn is_as_near(chosen: Gearing, other: Gearing, order: Order, machine: Machine) -> Bool {
  if goal_of(order, machine) is some(goal)
      and chosen.differential is some(train)
      and other.differential is some(rival) {
    distance(train, goal) <= distance(rival, goal)
  }
}

pub spec fn cuts(gearing: Gearing, order: Order, machine: Machine) -> Bool {
  works(gearing.index, order.teeth, machine.constant, machine.clearance)
    and gives_helix(gearing.differential, order, machine)
}

pub spec fn can_run(gearing: Gearing, order: Order, machine: Machine, shelf: Shelf) -> Bool {
  cuts(gearing, order, machine) and is_on_shelf(gearing, shelf)
}

// No free differential wheels would do better beside the same choice of index wheels.
pub spec fn is_nearest(gearing: Gearing, order: Order, machine: Machine, shelf: Shelf) -> Bool {
  every other: Gearing {
    if can_run(other, order, machine, shelf) and is_rearranged(gearing.index, other.index) {
      is_as_near(gearing, other, order, machine)
    }
  }
}

pub spec fn has_no_setup(order: Order, machine: Machine, shelf: Shelf) -> Bool {
  every gearing: Gearing { not can_run(gearing, order, machine, shelf) }
}

pub spec fn is_cutter_for(cutter: Cutter, order: Order) -> Bool {
  cutter.module_mm == order.module_mm and cutter.angle_degrees == order.angle_degrees
}

// No gear is smaller than teeth × module, whatever diameter was entered for it.
pub spec fn is_machine_for(machine: Machine, order: Order) -> Bool {
  machine.max_diameter_mm >= order.diameter_mm
    and machine.max_diameter_mm.units >= order.teeth * order.module_mm.units
    and machine.max_module_mm >= order.module_mm
    and (order.helix is none or machine.differential is not none)
}

// All that an order asks of a setup, apart from having its wheels.
pub spec fn is_right(setup: Setup, order: Order) -> Bool {
  is_cutter_for(setup.cutter, order)
    and is_machine_for(setup.machine, order)
    and cuts(setup.gearing, order, setup.machine)
}

pub spec fn suits(setup: Setup, order: Order, shop: Shop) -> Bool {
  is_right(setup, order) and shop.cutters.has(setup.cutter) and shop.machines.has(setup.machine)
}

pub spec fn could_run_with(
  missing: Wheel,
  gearing: Gearing,
  order: Order,
  machine: Machine,
  shelf: Shelf,
) -> Bool {
  cuts(gearing, order, machine) and lacks_only(missing, gearing, shelf)
}

pub spec fn is_mounted(wheel: Wheel, shelf: Shelf) -> Bool {
  shelf.mounted.sum(train => copies_used(wheel, train)) > 0
}

// A wheel that's on a machine only has to be waited for, and any other has to be bought.
pub spec fn is_as_handy(named: Wheel, other: Wheel, shelf: Shelf) -> Bool {
  is_mounted(named, shelf) or not is_mounted(other, shelf)
}

// No other differential wheels would do better beside the same choice of index wheels, unless the
// wheel that's then missing has to be bought and the named one doesn't.
pub spec fn is_nearest_miss(
  named: Wheel,
  gearing: Gearing,
  order: Order,
  machine: Machine,
  shelf: Shelf,
) -> Bool {
  every wheel: Wheel, other: Gearing {
    if could_run_with(wheel, other, order, machine, shelf)
        and is_rearranged(gearing.index, other.index)
        and is_as_handy(wheel, named, shelf) {
      is_as_near(gearing, other, order, machine)
    }
  }
}

pub spec fn is_busy(machine_id: Id<Machines>, shop: Shop) -> Bool {
  any mount in shop.mounts { mount.machine_id == machine_id }
}

// Of the wheels that would each complete a setup, the one with the least of these is named. False
// is less than true, and an older machine has a lower id.
pub spec fn precedence(
  wheel: Wheel,
  machine_id: Id<Machines>,
  index: Train,
  shop: Shop,
) -> (Bool, Bool, Int, Int) {
  (not is_mounted(wheel, shop.shelf), is_busy(machine_id, shop), machine_id.value, rank(index))
}

// ## Outcomes

pub spec fn has_cutter(order: Order, shop: Shop) -> Bool {
  any cutter in shop.cutters { is_cutter_for(cutter, order) }
}

pub spec fn has_machine(order: Order, shop: Shop) -> Bool {
  any machine in shop.machines { is_machine_for(machine, order) }
}

pub spec fn can_cut(order: Order, shop: Shop) -> Bool {
  any setup: Setup {
    suits(setup, order, shop) and is_on_shelf(setup.gearing, shop.shelf)
  }
}

pub spec fn one_wheel_would_do(order: Order, shop: Shop) -> Bool {
  any wheel: Wheel, setup: Setup {
    suits(setup, order, shop) and lacks_only(wheel, setup.gearing, shop.shelf)
  }
}

// Only wheels are lacking, and no one wheel would be enough.
pub spec fn lacks_wheels(order: Order, shop: Shop) -> Bool {
  has_cutter(order, shop)
    and has_machine(order, shop)
    and not can_cut(order, shop)
    and not one_wheel_would_do(order, shop)
}

pub spec fn is_owned(gearing: Gearing, shelf: Shelf) -> Bool {
  every wheel in 1..largest_wheel + 1 {
    copies_needed(wheel, gearing) <= (shelf.owned.get(wheel) else 0)
  }
}

// The shop would have the wheels for some machine if nothing were mounted.
pub spec fn owns_wheels(order: Order, shop: Shop) -> Bool {
  any machine in shop.machines, gearing: Gearing {
    is_machine_for(machine, order)
      and cuts(gearing, order, machine)
      and is_owned(gearing, shop.shelf)
  }
}

pub proof fn a_busy_wheel_comes_back(wheel: Wheel, setup: Setup, order: Order, shop: Shop) {
  require suits(setup, order, shop), lacks_only(wheel, setup.gearing, shop.shelf)
  claim if is_mounted(wheel, shop.shelf) { owns_wheels(order, shop) }

  prove every other: Wheel {
    shop.shelf.mounted.sum(train => copies_used(other, train)) >= 0
  }

  prove if is_mounted(wheel, shop.shelf) { is_owned(setup.gearing, shop.shelf) }
}

pub proof fn an_idle_shop_cuts_with_what_it_owns(order: Order, shop: Shop) {
  claim if shop.shelf.mounted.is_empty() and has_cutter(order, shop) and owns_wheels(order, shop) {
    can_cut(order, shop)
  }

  if shop.shelf.mounted.is_empty()
      and shop.cutters.first_where(each => is_cutter_for(each, order)) is some(cutter) {
    prove every machine in shop.machines, gearing: Gearing {
      if is_machine_for(machine, order)
          and cuts(gearing, order, machine)
          and is_owned(gearing, shop.shelf) {
        suits(Setup { machine, cutter, gearing }, order, shop)
          and is_on_shelf(gearing, shop.shelf)
          and can_cut(order, shop)
      }
    }
  }
}

// ## Lists

// A train's place in a machine's list. It has three digits for each wheel: the smaller driver, the
// larger, and then the same for the driven wheels. So 40/37 × 24/40 is 024_040_037_040, and two
// trains have the same rank only if one is the other rearranged.
pub spec fn rank(train: Train) -> Int {
  min(train.a, train.c) * 1_000_000_000
    + max(train.a, train.c) * 1_000_000
    + min(train.b, train.d) * 1000
    + max(train.b, train.d)
}

pub proof fn ranks_tell_choices_apart(one: Train, other: Train) {
  claim (rank(one) == rank(other)) == is_rearranged(one, other)
}

pub spec fn is_in_order(list: [Train]) -> Bool {
  every later in 0..list.size, earlier in 0..later { rank(list[earlier]) < rank(list[later]) }
}

pub spec fn is_in_index_order(list: [Gearing]) -> Bool {
  every later in 0..list.size, earlier in 0..later {
    rank(list[earlier].index) < rank(list[later].index)
  }
}

pub spec fn has_index_of(gearing: Gearing, list: [Gearing]) -> Bool {
  any listed in list { is_rearranged(listed.index, gearing.index) }
}

pub const rank_limit = 1_000_000_000_000

pub spec fn can_run_rank(number: Int, order: Order, machine: Machine, shelf: Shelf) -> Bool {
  any gearing: Gearing {
    rank(gearing.index) == number and can_run(gearing, order, machine, shelf)
  }
}

// The rank of each choice of free wheels that works on this machine, once, and lowest first.
pub spec fn choices(order: Order, machine: Machine, shelf: Shelf) -> List<Int> {
  range_list(0, rank_limit).filter(number => can_run_rank(number, order, machine, shelf))
}

pub spec fn machines_for(order: Order, shop: Shop) -> List<Machine> {
  shop.machines.filter(machine => is_machine_for(machine, order))
}

// A line of an estimator's list.
pub spec data Line { machine_id: Id<Machines>, rank: Int }

// Each machine in turn, with as many of its first choices as the limit allows.
pub spec fn lines(order: Order, usable: [Machine], shelf: Shelf, limit: Size) -> List<Line> {
  usable.flat_map(machine => {
    choices(order, machine, shelf)
      .first_items(limit)
      .map(rank => Line { machine_id: machine.id, rank })
  })
}

pub spec fn line_of(setup: Setup) -> Line {
  Line { machine_id: setup.machine.id, rank: rank(setup.gearing.index) }
}

pub spec fn total(order: Order, usable: [Machine], shelf: Shelf) -> Int {
  usable.sum(machine => choices(order, machine, shelf).size)
}

pub spec fn has_distinct_ids(machines: [Machine]) -> Bool {
  every later in 0..machines.size, earlier in 0..later {
    machines[earlier].id != machines[later].id
  }
}

// No machine is offered the same drivers and driven wheels twice, even in other places.
pub spec fn has_no_repeats(setups: [Setup]) -> Bool {
  every later in 0..setups.size, earlier in 0..later {
    setups[earlier].machine.id != setups[later].machine.id
      or not is_rearranged(setups[earlier].gearing.index, setups[later].gearing.index)
  }
}
