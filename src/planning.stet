// Decides how the shop can cut an order, from plain values: by the setups that listings.stet lists,
// or else with the one wheel that near_misses.stet finds.
import ./cutters { Cutter }
import ./gearings
import ./judging { Setup }
import ./listings { Listing, PerMachine }
import ./machines { Machine }
import ./mounts { Mount }
import ./near_misses { NearMiss }
import ./orders { Order }
import ./rules
import ./shelf { Shelf }
import ./trains { Gearing, Wheel }

pub data Shop { cutters: List<Cutter>, machines: List<Machine>, shelf: Shelf, mounts: List<Mount> }

pub fn Shop.is_busy(self, machine: Machine) -> Bool {
  @mounts.any(mount => mount.machine_id == machine.id)
}

pub type Plan =
  | setups(Listing)
  | missing_wheel(NearMiss)
  | no_cutter
  | no_machine
  | no_wheels  // No one wheel would be enough.

// Any cutter that matches would do as well as another, so every setup has the first of them.
pub fn plan(order: Order, shop: Shop, limit: PerMachine) -> Plan {
  claim if result is :setups(listing) {
    not listing.setups.is_empty() and every setup in listing.setups {
      rules.suits(setup, order, shop) and rules.is_on_shelf(setup.gearing, shop.shelf)
    }
  }

  // Which setups are listed, in what order, and how many there are in all.
  claim if result is :setups(listing) {
    usable = rules.machines_for(order, shop)
    listing.setups.map(rules.line_of) == rules.lines(order, usable, shop.shelf, limit)
      and listing.total == rules.total(order, usable, shop.shelf)
  }

  // Which differential wheels each setup has.
  claim if result is :setups(listing) {
    every setup in listing.setups {
      rules.is_nearest(setup.gearing, order, setup.machine, shop.shelf)
    }
  }

  claim if result is :missing_wheel(miss) {
    rules.is_nearest_miss(miss.wheel, miss.setup.gearing, order, miss.setup.machine, shop.shelf)
  }

  // An estimator is never shown one setup as if it were two.
  claim if result is :setups(listing) and rules.has_distinct_ids(shop.machines) {
    rules.has_no_repeats(listing.setups)
  }

  // No order is turned down that could be cut, and no machine that could cut it is left out.
  claim every setup: Setup {
    if rules.suits(setup, order, shop) and rules.is_on_shelf(setup.gearing, shop.shelf) {
      result is :setups(listing)
        and any listed in listing.setups { listed.machine == setup.machine }
    }
  }

  claim if result is :missing_wheel(miss) {
    rules.suits(miss.setup, order, shop)
      and rules.lacks_only(miss.wheel, miss.setup.gearing, shop.shelf)
  }

  // If one wheel would do, one is named. Nobody is sent to buy one if waiting for another would do.
  claim every wheel: Wheel, setup: Setup {
    if rules.suits(setup, order, shop) and rules.lacks_only(wheel, setup.gearing, shop.shelf) {
      result is :setups(_)
        or (result is :missing_wheel(miss) and rules.is_as_handy(miss.wheel, wheel, shop.shelf))
    }
  }

  // Which wheel is named, and with which setup, where several would do.
  claim every wheel: Wheel, setup: Setup {
    if result is :missing_wheel(miss)
        and rules.has_distinct_ids(shop.machines)
        and rules.suits(setup, order, shop)
        and rules.lacks_only(wheel, setup.gearing, shop.shelf) {
      rules.precedence(miss.wheel, miss.setup.machine.id, miss.setup.gearing.index, shop)
        <= rules.precedence(wheel, setup.machine.id, setup.gearing.index, shop)
    }
  }

  // Nobody is told to buy a wheel for a busy machine when one wheel would do on a free one.
  claim every wheel: Wheel, setup: Setup {
    if result is :missing_wheel(miss)
        and rules.suits(setup, order, shop)
        and rules.lacks_only(wheel, setup.gearing, shop.shelf)
        and not rules.is_busy(setup.machine.id, shop) {
      rules.is_mounted(miss.wheel, shop.shelf) or not rules.is_busy(miss.setup.machine.id, shop)
    }
  }

  // An estimator takes the order or turns it down by the outcome, so each is given exactly when
  // it's true.
  claim (result is :setups(_)) == rules.can_cut(order, shop)
  claim (result is :missing_wheel(_))
    == (not rules.can_cut(order, shop) and rules.one_wheel_would_do(order, shop))
  claim (result is :no_cutter) == not rules.has_cutter(order, shop)
  claim (result is :no_machine)
    == (rules.has_cutter(order, shop) and not rules.has_machine(order, shop))
  claim (result is :no_wheels) == rules.lacks_wheels(order, shop)

  cutter = shop.cutters.first_where(each => judging.matches(each, order)) else return :no_cutter
  usable = shop.machines.filter(machine => judging.takes(machine, order))
  if usable.is_empty() { return :no_machine }
  prove if rules.has_distinct_ids(shop.machines) { rules.has_distinct_ids(usable) }

  listing = listings.list_setups(order, cutter, usable, shop.shelf, limit)
  if not listing.setups.is_empty() {
    // This saves the prover a long search.
    prove rules.suits(listing.setups[0], order, shop) and rules.can_cut(order, shop)
    return :setups(listing)
  }

  miss = near_misses.best_in_shop(order, cutter, usable, shop) else return :no_wheels
  prove every wheel: Wheel, setup: Setup {
    if rules.suits(setup, order, shop) and rules.lacks_only(wheel, setup.gearing, shop.shelf) {
      near_misses.is_as_good(miss, wheel, setup.machine, setup.gearing, shop)
    }
  } by {
    prove usable.has(setup.machine)
    prove rules.could_run_with(wheel, setup.gearing, order, setup.machine, shop.shelf)
  }

  prove every machine in shop.machines {
    if rules.has_distinct_ids(shop.machines) and machine.id == miss.setup.machine.id {
      machine == miss.setup.machine
    }
  }

  :missing_wheel(miss)
}

// Says whether some machine would have the wheels for this order if every setup were taken off.
pub fn owns_wheels_for(order: Order, shop: Shop) -> Bool {
  claim result == rules.owns_wheels(order, shop)

  all_free = Shelf(shop.shelf.owned, [])
  prove every gearing: Gearing {
    rules.is_on_shelf(gearing, all_free) == rules.is_owned(gearing, shop.shelf)
  }

  shop.machines.any(
    machine => judging.takes(machine, order) and has_setup(order, machine, all_free)
  )
}

fn has_setup(order: Order, machine: Machine, stock: Shelf) -> Bool {
  claim result == not rules.has_no_setup(order, machine, stock)

  exact = gearings.index_trains(order, machine)
  not gearings.within_leeway(exact, order, machine, stock, :nothing, 1).is_empty()
}
