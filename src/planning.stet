// Decides how the shop can cut an order, from plain values.
import ./cutters { Cutter }
import ./machines { Machine }
import ./orders { Order }
import ./rules
import ./search
import ./shelf { Shelf }
import ./trains { Train }

pub data Shop { cutters: List<Cutter>, machines: List<Machine>, shelf: Shelf }
pub data Setup { machine: Machine, cutter: Cutter, train: Train }

// `total` also counts the setups that the limit left out.
pub data Listing { setups: List<Setup> = [], total: Int = 0 }

pub type Plan = setups(Listing) | no_cutter | no_machine | no_wheels

pub type PerMachine = Int where 1 <= it <= 200

fn matches(cutter: Cutter, order: Order) -> Bool {
  cutter.module_mm == order.module_mm and cutter.angle_degrees == order.angle_degrees
}

fn takes(machine: Machine, order: Order) -> Bool {
  order.diameter_mm <= machine.max_diameter_mm and order.module_mm <= machine.max_module_mm
}

// Any cutter that matches would do as well as another, so every setup has the first of them.
pub fn plan(order: Order, shop: Shop, limit: PerMachine) -> Plan {
  claim if result is :setups(listing) {
    not listing.setups.is_empty() and every setup in listing.setups {
      rules.suits(setup, order, shop) and rules.is_on_shelf(setup.train, shop.shelf)
    }
  }

  // No order is turned down that could be cut, and no machine that could cut it is left out.
  claim every setup: Setup {
    if rules.suits(setup, order, shop) and rules.is_on_shelf(setup.train, shop.shelf) {
      result is :setups(listing)
        and any listed in listing.setups { listed.machine == setup.machine }
    }
  }

  cutter = shop.cutters.first_where(each => matches(each, order)) else return :no_cutter
  usable = shop.machines.filter(machine => takes(machine, order))
  if usable.is_empty() { return :no_machine }

  listing = list_setups(order, cutter, usable, shop.shelf, limit)
  if listing.setups.is_empty() { :no_wheels } else { :setups(listing) }
}

fn list_setups(
  order: Order,
  cutter: Cutter,
  usable: [Machine],
  stock: Shelf,
  limit: PerMachine,
) -> Listing {
  claim every setup in result.setups {
    setup.cutter == cutter
      and usable.has(setup.machine)
      and rules.can_run(setup.train, order, setup.machine, stock)
  }

  claim every machine in usable, train: Train {
    if rules.can_run(train, order, machine, stock) {
      any listed in result.setups { listed.machine == machine }
    }
  }

  var listing = Listing {}
  for at, machine in usable {
    invariant every setup in listing.setups {
      setup.cutter == cutter
        and usable.has(setup.machine)
        and rules.can_run(setup.train, order, setup.machine, stock)
    }

    invariant every done in usable[..at], train: Train {
      if rules.can_run(train, order, done, stock) {
        any listed in listing.setups { listed.machine == done }
      }
    }

    found = free_trains(order, machine, stock)
    listing.total += found.size
    listing.setups.append(found.first_items(limit).map(train => Setup { machine, cutter, train }))
  }

  listing
}

fn free_trains(order: Order, machine: Machine, stock: Shelf) -> List<Train> {
  claim every train in result { rules.can_run(train, order, machine, stock) }
  claim every train: Train {
    if rules.can_run(train, order, machine, stock) { rules.is_listed(train, result) }
  }

  search.exact_trains(order.teeth, machine.constant, machine.clearance)
    .filter(train => stock.shortage(train) is :nothing)
}
