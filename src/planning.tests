import server/row_ids { Id }
import ./access { Cutters, Machines, Orders }
import ./fields { Angle, Diameter, Module }
import ./helices { Helix }
import ./samples
import ./trains { Clearance, Constant, Differential, Term, ToothCount, Train, Wheel }

fn machine(id: Int, numerator: Term = 24, max_diameter_mm: Diameter = 400) -> Machine {
  Machine {
    id: Id<Machines>(id),
    name: "Machine {id}",
    constant: Constant { numerator },
    clearance: Clearance {
      min_wheel: 20,
      max_wheel: 127,
      min_first_pair: 50,
      max_first_pair: 180,
      min_second_pair: 60,
      max_second_pair: 200,
      shaft_margin: 15,
    },
    max_diameter_mm,
    max_module_mm: 5,
  }
}

fn cutter(id: Int, module_mm: Module = 2, angle_degrees: Angle = 20) -> Cutter {
  Cutter { id: Id<Cutters>(id), name: "Hob {id}", module_mm, angle_degrees }
}

fn order(teeth: ToothCount, module_mm: Module = 2, diameter_mm: Diameter = 100) -> Order {
  Order { id: Id<Orders>(1), customer: none, teeth, module_mm, angle_degrees: 20, diameter_mm }
}

fn shop_with(wheels: [Wheel], mounted: List<Train> = []) -> Shop {
  stock = samples.shelf_with(wheels, mounted)
  Shop { cutters: [cutter(1)], machines: [machine(1)], shelf: stock, mounts: [] }
}

fn listed(found: Plan) -> List<Setup> {
  :setups(listing) = found else return []
  listing.setups
}

test "a setup has the ratio, from wheels that are free" {
  train = Train { a: 24, b: 37, c: 40, d: 40 }
  expect listed(plan(order(37), shop_with([24, 37, 40, 40]), 10))
    == [Setup { machine: machine(1), cutter: cutter(1), gearing: Gearing { index: train } }]
  expect listed(plan(order(37), shop_with([24, 37, 40]), 10)).is_empty()
  expect listed(plan(order(37), shop_with([24, 37, 40, 40], [train]), 10)).is_empty()
}

test "a cutter has to match both the size and the angle" {
  var shop = shop_with([24, 37, 40, 40])
  shop.cutters = [cutter(1, 2, 14.5), cutter(2, 2.0001, 20)]
  expect plan(order(37), shop, 10) is :no_cutter
  shop.cutters.push(cutter(3))
  expect listed(plan(order(37), shop, 10))[0].cutter == cutter(3)
}

test "a machine has to take the blank and the tooth size" {
  var shop = shop_with([24, 37, 40, 40])
  shop.cutters = [cutter(1, 5), cutter(2, 5.5)]
  expect plan(order(37, 5, 400), shop, 10) is :setups(_)
  expect plan(order(37, 5, 400.0001), shop, 10) is :no_machine
  expect plan(order(37, 5.5, 400), shop, 10) is :no_machine
}

test "the limit is for each machine, and the total ignores it" {
  var shop = shop_with([24, 37, 40, 40, 45, 45, 50, 50])
  shop.machines = [machine(1), machine(2, max_diameter_mm: 50), machine(3)]
  expect plan(order(37), shop, 2) is :setups(Listing { total: 6, .. })
  expect listed(plan(order(37), shop, 2)).map(setup => setup.machine.id.value) == [1, 1, 3, 3]
}

fn missing(found: Plan) -> Wheel? {
  :missing_wheel(miss) = found else return none
  miss.wheel
}

test "the one wheel that's missing is named, even if it's a second copy" {
  expect missing(plan(order(37), shop_with([24, 40, 40]), 10)) == 37
  expect missing(plan(order(37), shop_with([24, 40, 80]), 10)) == 74
  expect missing(plan(order(37), shop_with([24, 37, 40]), 10)) == 40
}

test "no wheel is named if two are missing, or if the machine couldn't take it" {
  expect plan(order(37), shop_with([24, 40]), 10) is :no_wheels
  expect plan(order(37), shop_with([]), 10) is :no_wheels
  expect plan(order(131), shop_with([24, 40, 40]), 10) is :no_wheels
}

test "a wheel that's in use is named before one that has to be bought" {
  expect missing(plan(order(37), shop_with([24, 37, 40, 50]), 10)) == 40

  elsewhere = Train { a: 50, b: 101, c: 103, d: 107 }
  shop = shop_with([24, 37, 40, 50, 50, 101, 103, 107], [elsewhere])
  expect missing(plan(order(37), shop, 10)) == 50
}

test "waiting helps only if the shop owns the wheels, for a machine that takes the gear" {
  busy = shop_with([24, 37, 40, 40], [Train { a: 24, b: 37, c: 40, d: 40 }])
  expect owns_wheels_for(order(37), busy)
  expect not owns_wheels_for(order(41), busy)
  expect not owns_wheels_for(order(37, diameter_mm: 401), busy)
}

test "a machine has to take teeth × module in every outcome, whatever diameter was entered" {
  train = Train { a: 24, b: 40, c: 40, d: 100 }
  var shop = each(
    shop_with([24, 40, 40, 100]),
    shop_with([24, 40, 40, 100], [train]),
    shop_with([24, 40, 40]),
  )

  shop.cutters = [cutter(1, 5)]
  shop.machines = [machine(1, max_diameter_mm: 499.9999)]
  (mistyped, exact) = (order(100, 5, 51), order(100, 5, 500))
  expect plan(mistyped, shop, 10) is :no_machine
  expect not owns_wheels_for(mistyped, shop)

  shop.machines.push(machine(2, each(24, 31), 500))
  expect plan(mistyped, shop, 10) is not :no_machine
  expect plan(mistyped, shop, 10) == plan(exact, shop, 10)
  expect owns_wheels_for(mistyped, shop) == owns_wheels_for(exact, shop)
}

// For 48 teeth and 15 degrees, on a machine whose differential has the constant 6.
fn helical_miss(wheels: [Wheel], mounted: Train) -> (Wheel, Gearing)? {
  var shop = shop_with(wheels + mounted.wheels(), [mounted])
  shop.machines[0].differential = Differential {
    constant: Constant { numerator: 6 },
    clearance: machine(1).clearance,
  }

  helical = Order { ..order(48), helix: Helix { degrees: 15, hand: :right } }
  :missing_wheel(miss) = plan(helical, shop, 10) else return none
  (miss.wheel, miss.setup.gearing)
}

const off_by_0_0017 = Gearing {
  index: Train { a: 30, b: 45, c: 60, d: 80 },
  differential: Train { a: 37, b: 90, c: 85, d: 45 },
}

test "the missing wheel may be a second copy, of a size that both trains need" {
  expect helical_miss([30, 37, 45, 60, 80, 85, 90], Train { a: 45, b: 101, c: 103, d: 107 })
    == (45, off_by_0_0017)
}

test "a differential wheel that's in use is named before one to buy that would cut a nearer angle" {
  // A 40 would give the same index wheels 48·55/40·85, which is off by only 0.0003 degrees.
  free: List<Wheel> = [30, 37, 45, 45, 48, 55, 60, 80, 85]
  expect helical_miss(free, Train { a: 90, b: 101, c: 103, d: 107 }) == (90, off_by_0_0017)
}
