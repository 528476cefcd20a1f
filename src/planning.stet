// Decides how the shop can cut an order, from plain values.
import error { Sentence }
import ./cutters { Cutter }
import ./machines { Machine }
import ./orders { Order }
import ./rules
import ./search
import ./shelf { Shelf }
import ./trains { Train, Wheel }

pub data Shop { cutters: List<Cutter>, machines: List<Machine>, shelf: Shelf }
pub data Setup { machine: Machine, cutter: Cutter, train: Train }

// `total` also counts the setups that the limit left out.
pub data Listing { setups: List<Setup> = [], total: Int = 0 }

// A setup that one more copy of `wheel` would complete.
pub data NearMiss { wheel: Wheel, setup: Setup }

pub type Plan =
  | setups(Listing)
  | missing_wheel(NearMiss)
  | no_cutter
  | no_machine
  | no_wheels  // No one wheel would be enough.

pub type PerMachine = Int where 1 <= it <= 200

fn matches(cutter: Cutter, order: Order) -> Bool {
  cutter.module_mm == order.module_mm and cutter.angle_degrees == order.angle_degrees
}

fn takes(machine: Machine, order: Order) -> Bool {
  order.diameter_mm <= machine.max_diameter_mm and order.module_mm <= machine.max_module_mm
}

pub table Fault   | code: Sentence    | message: Sentence {
  wrong_cutter    | "wrong_cutter"    | "The cutter's tooth size or angle isn't the order's."
  gear_too_large  | "gear_too_large"  | "The machine can't take that blank or tooth size."
  wrong_ratio     | "wrong_ratio"     | "The wheels don't give the ratio exactly."
  no_clearance    | "no_clearance"    | "The wheels don't fit the machine."
  wheels_not_free | "wheels_not_free" | "There aren't enough free copies of those wheels."
}

// Says what's wrong with a setup that someone proposes, if anything is.
pub fn fault(setup: Setup, order: Order, stock: Shelf) -> Fault? {
  claim (result is none) == (rules.is_right(setup, order) and rules.is_on_shelf(setup.train, stock))

  if not matches(setup.cutter, order) { return :wrong_cutter }
  if not takes(setup.machine, order) { return :gear_too_large }
  if not setup.train.cuts(order.teeth, setup.machine.constant) { return :wrong_ratio }
  if not setup.train.fits(setup.machine.clearance) { return :no_clearance }
  if stock.shortage(setup.train) is not :nothing { return :wheels_not_free }
  none
}

// Any cutter that matches would do as well as another, so every setup has the first of them.
pub fn plan(order: Order, shop: Shop, limit: PerMachine) -> Plan {
  claim if result is :setups(listing) {
    not listing.setups.is_empty() and every setup in listing.setups {
      rules.suits(setup, order, shop) and rules.is_on_shelf(setup.train, shop.shelf)
    }
  }

  // No order is turned down that could be cut, and no machine that could cut it is left out.
  claim every setup: Setup {
    if rules.suits(setup, order, shop) and rules.is_on_shelf(setup.train, shop.shelf) {
      result is :setups(listing)
        and any listed in listing.setups { listed.machine == setup.machine }
    }
  }

  claim if result is :missing_wheel(miss) {
    rules.suits(miss.setup, order, shop)
      and rules.lacks_only(miss.wheel, miss.setup.train, shop.shelf)
  }

  // If one wheel would do, one is named. Nobody is sent to buy one if waiting for another would do.
  claim every wheel: Wheel, setup: Setup {
    if rules.suits(setup, order, shop) and rules.lacks_only(wheel, setup.train, shop.shelf) {
      result is :setups(_)
        or (result is :missing_wheel(miss) and rules.is_as_handy(miss.wheel, wheel, shop.shelf))
    }
  }

  // An estimator turns the order down on these, so each is given exactly when it's true.
  claim (result is :no_cutter) == not rules.has_cutter(order, shop)
  claim (result is :no_machine)
    == (rules.has_cutter(order, shop) and not rules.has_machine(order, shop))
  claim (result is :no_wheels)
    == (rules.has_cutter(order, shop)
      and rules.has_machine(order, shop)
      and not rules.can_cut(order, shop)
      and not rules.one_wheel_would_do(order, shop))

  cutter = shop.cutters.first_where(each => matches(each, order)) else return :no_cutter
  usable = shop.machines.filter(machine => takes(machine, order))
  if usable.is_empty() { return :no_machine }

  listing = list_setups(order, cutter, usable, shop.shelf, limit)
  if not listing.setups.is_empty() { return :setups(listing) }

  :missing_wheel(find_near_miss(order, cutter, usable, shop.shelf) else return :no_wheels)
}

// Says whether some machine would have the wheels for this order if every setup were taken off.
pub fn owns_wheels_for(order: Order, shop: Shop) -> Bool {
  claim result == rules.owns_wheels(order, shop)

  all_free = Shelf(shop.shelf.owned, [])
  shop.machines.any(machine => {
    takes(machine, order) and not free_trains(order, machine, all_free).is_empty()
  })
}

fn list_setups(
  order: Order,
  cutter: Cutter,
  usable: [Machine],
  stock: Shelf,
  limit: PerMachine,
) -> Listing {
  claim every setup in result.setups {
    setup.cutter == cutter
      and usable.has(setup.machine)
      and rules.can_run(setup.train, order, setup.machine, stock)
  }

  claim every machine in usable, train: Train {
    if rules.can_run(train, order, machine, stock) {
      any listed in result.setups { listed.machine == machine }
    }
  }

  var listing = Listing {}
  for at, machine in usable {
    invariant every done in usable[..at], train: Train {
      if rules.can_run(train, order, done, stock) {
        any listed in listing.setups { listed.machine == done }
      }
    }

    found = free_trains(order, machine, stock)
    listing.total += found.size
    listing.setups.append(found.first_items(limit).map(train => Setup { machine, cutter, train }))
  }

  listing
}

fn free_trains(order: Order, machine: Machine, stock: Shelf) -> List<Train> {
  claim every train in result { rules.can_run(train, order, machine, stock) }
  claim every train: Train {
    if rules.can_run(train, order, machine, stock) { rules.is_listed(train, result) }
  }

  search.exact_trains(order.teeth, machine.constant, machine.clearance)
    .filter(train => stock.shortage(train) is :nothing)
}

// Prefers a wheel that will come off a machine to one that has to be bought.
fn find_near_miss(order: Order, cutter: Cutter, usable: [Machine], stock: Shelf) -> NearMiss? {
  claim if result is some(miss) { is_near_miss(miss, order, cutter, usable, stock) }
  claim every machine in usable, wheel: Wheel, train: Train {
    if rules.could_run_with(wheel, train, order, machine, stock) {
      result is some(miss) and rules.is_as_handy(miss.wheel, wheel, stock)
    }
  }

  var to_buy: NearMiss? = none
  for at, machine in usable {
    invariant if to_buy is some(miss) { is_near_miss(miss, order, cutter, usable, stock) }
    invariant every done in usable[..at], wheel: Wheel, train: Train {
      if rules.could_run_with(wheel, train, order, done, stock) {
        to_buy is not none and not rules.is_mounted(wheel, stock)
      }
    }

    (wheel, train) = lacking_one(order, machine, stock) else continue
    miss = NearMiss { wheel, setup: Setup { machine, cutter, train } }
    if stock.in_use(wheel) > 0 { return miss }
    if to_buy is none { to_buy = miss }
  }

  to_buy
}

spec fn is_near_miss(
  miss: NearMiss,
  order: Order,
  cutter: Cutter,
  usable: [Machine],
  stock: Shelf,
) -> Bool {
  miss.setup.cutter == cutter
    and usable.has(miss.setup.machine)
    and rules.could_run_with(miss.wheel, miss.setup.train, order, miss.setup.machine, stock)
}

// Returns a train that lacks one wheel, and that wheel, which is one that's in use if it can be.
fn lacking_one(order: Order, machine: Machine, stock: Shelf) -> (Wheel, Train)? {
  claim if result is some((wheel, train)) {
    rules.could_run_with(wheel, train, order, machine, stock)
  }

  claim every wheel: Wheel, train: Train {
    if rules.could_run_with(wheel, train, order, machine, stock) {
      result is some((named, _)) and rules.is_as_handy(named, wheel, stock)
    }
  }

  misses = search.exact_trains(order.teeth, machine.constant, machine.clearance)
    .filter_map(train => if stock.shortage(train) is :one(wheel) {
      some((wheel, train))
    } else {
      none
    })

  misses.first_where(((wheel, _)) => stock.in_use(wheel) > 0) else misses.first()
}
