// Finds the one wheel that's missing, when the free wheels make no setup.
import ./cutters { Cutter }
import ./gearings
import ./judging { Setup }
import ./machines { Machine }
import ./orders { Order }
import ./planning { Shop }
import ./rules
import ./shelf { Leeway, Shelf }
import ./trains { Gearing, Train, Wheel }

// A setup that one more copy of `wheel` would complete.
pub data NearMiss { wheel: Wheel, setup: Setup }

// Prefers a wheel that will come off a machine to one that has to be bought, then a free machine to
// a busy one, and then the oldest.
pub fn best_in_shop(order: Order, cutter: Cutter, usable: [Machine], shop: Shop) -> NearMiss? {
  proved require every machine in usable { rules.has_no_setup(order, machine, shop.shelf) }
  claim if result is some(miss) { is_near_miss(miss, order, cutter, usable, shop.shelf) }
  claim every machine in usable, wheel: Wheel, gearing: Gearing {
    if rules.could_run_with(wheel, gearing, order, machine, shop.shelf) {
      result is some(miss)
        and rules.is_as_handy(miss.wheel, wheel, shop.shelf)
        and is_as_good(miss, wheel, machine, gearing, shop)
    }
  }

  best_first = usable.sorted_by(machine => (shop.is_busy(machine), machine.id.value))
  var to_buy: NearMiss? = none
  for at, machine in best_first {
    invariant if to_buy is some(miss) {
      is_near_miss(miss, order, cutter, best_first[..at], shop.shelf)
    }

    invariant every done in best_first[..at], wheel: Wheel, gearing: Gearing {
      if rules.could_run_with(wheel, gearing, order, done, shop.shelf) {
        not rules.is_mounted(wheel, shop.shelf)
          and to_buy is some(miss)
          and is_as_good(miss, wheel, done, gearing, shop)
      }
    }

    (wheel, gearing) = best_on_machine(order, machine, shop.shelf) else continue
    miss = NearMiss { wheel, setup: Setup { machine, cutter, gearing } }
    if shop.shelf.in_use(wheel) > 0 { return miss }
    if to_buy is none { to_buy = miss }
  }

  to_buy
}

// This is rules.precedence's order, except that it compares trains only on one and the same
// machine. So it holds even if two machines share an id.
pub spec fn is_as_good(
  miss: NearMiss,
  wheel: Wheel,
  machine: Machine,
  gearing: Gearing,
  shop: Shop,
) -> Bool {
  rival = if machine == miss.setup.machine { gearing } else { miss.setup.gearing }
  rules.precedence(miss.wheel, miss.setup.machine.id, miss.setup.gearing.index, shop)
    <= rules.precedence(wheel, machine.id, rival.index, shop)
}

spec fn is_near_miss(
  miss: NearMiss,
  order: Order,
  cutter: Cutter,
  usable: [Machine],
  stock: Shelf,
) -> Bool {
  miss.setup.cutter == cutter
    and usable.has(miss.setup.machine)
    and rules.could_run_with(miss.wheel, miss.setup.gearing, order, miss.setup.machine, stock)
    and rules.is_nearest_miss(miss.wheel, miss.setup.gearing, order, miss.setup.machine, stock)
}

// Returns the first gearing that lacks only a wheel that's in use, or else the first that lacks any
// one wheel, and that wheel.
fn best_on_machine(order: Order, machine: Machine, stock: Shelf) -> (Wheel, Gearing)? {
  proved require rules.has_no_setup(order, machine, stock)
  claim if result is some((wheel, gearing)) {
    rules.could_run_with(wheel, gearing, order, machine, stock)
      and rules.is_nearest_miss(wheel, gearing, order, machine, stock)
  }

  claim every wheel: Wheel, gearing: Gearing {
    if rules.could_run_with(wheel, gearing, order, machine, stock) {
      result is some((named, chosen))
        and (not rules.is_mounted(named, stock), rules.rank(chosen.index))
          <= (not rules.is_mounted(wheel, stock), rules.rank(gearing.index))
    }
  }

  exact = gearings.index_trains(order, machine)
  first_within_leeway(exact, order, machine, stock, :one_in_use)
    else first_within_leeway(exact, order, machine, stock, :any_one)
}

fn first_within_leeway(
  exact: [Train],
  order: Order,
  machine: Machine,
  stock: Shelf,
  leeway: Leeway,
) -> (Wheel, Gearing)? {
  proved require gearings.are_index_trains(exact, order, machine)

  gearing = try gearings.within_leeway(exact, order, machine, stock, leeway, 1).first()
  :one(wheel) = stock.shortage(gearing) else panic("a wheel is only sought if there's no setup")
  (wheel, gearing)
}
