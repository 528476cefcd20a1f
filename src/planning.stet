// Decides how the shop can cut an order, from plain values.
import error { Sentence }
import ./cutters { Cutter }
import ./machines { Machine }
import ./mounts { Mount }
import ./orders { Order }
import ./rules
import ./search
import ./shelf { Shelf }
import ./trains { Train, Wheel }

pub data Shop { cutters: List<Cutter>, machines: List<Machine>, shelf: Shelf, mounts: List<Mount> }

pub fn Shop.is_busy(self, machine: Machine) -> Bool {
  @mounts.any(mount => mount.machine_id == machine.id)
}

pub data Setup { machine: Machine, cutter: Cutter, train: Train }

// `total` also counts the setups that the limit left out.
pub data Listing { setups: List<Setup> = [], total: Int = 0 }

// A setup that one more copy of `wheel` would complete.
pub data NearMiss { wheel: Wheel, setup: Setup }

pub type Plan =
  | setups(Listing)
  | missing_wheel(NearMiss)
  | no_cutter
  | no_machine
  | no_wheels  // No one wheel would be enough.

pub type PerMachine = Int where 1 <= it <= 200

fn matches(cutter: Cutter, order: Order) -> Bool {
  cutter.module_mm == order.module_mm and cutter.angle_degrees == order.angle_degrees
}

fn takes(machine: Machine, order: Order) -> Bool {
  order.diameter_mm <= machine.max_diameter_mm
    and orders.pitch_diameter(order.teeth, order.module_mm) <= machine.max_diameter_mm
    and order.module_mm <= machine.max_module_mm
    and order.helix is none  // A setup has no differential wheels yet.
}

pub table Fault   | code: Sentence    | message: Sentence {
  wrong_cutter    | "wrong_cutter"    | "The cutter's tooth size or angle isn't the order's."
  gear_too_large  | "gear_too_large"  | "The machine can't take that blank or tooth size."
  wrong_ratio     | "wrong_ratio"     | "The wheels don't give the ratio exactly."
  no_clearance    | "no_clearance"    | "The wheels don't fit the machine."
  wheels_not_free | "wheels_not_free" | "There aren't enough free copies of those wheels."
}

// Says what's wrong with a setup that someone proposes, if anything is.
pub fn fault(setup: Setup, order: Order, stock: Shelf) -> Fault? {
  claim (result is none) == (rules.is_right(setup, order) and rules.is_on_shelf(setup.train, stock))

  if not matches(setup.cutter, order) { return :wrong_cutter }
  if not takes(setup.machine, order) { return :gear_too_large }
  if not setup.train.cuts(order.teeth, setup.machine.constant) { return :wrong_ratio }
  if not setup.train.fits(setup.machine.clearance) { return :no_clearance }
  if stock.shortage(setup.train) is not :nothing { return :wheels_not_free }
  none
}

// Any cutter that matches would do as well as another, so every setup has the first of them.
pub fn plan(order: Order, shop: Shop, limit: PerMachine) -> Plan {
  claim if result is :setups(listing) {
    not listing.setups.is_empty() and every setup in listing.setups {
      rules.suits(setup, order, shop) and rules.is_on_shelf(setup.train, shop.shelf)
    }
  }

  // Which setups are listed, in what order, and how many there are in all.
  claim if result is :setups(listing) {
    usable = rules.machines_for(order, shop)
    listing.setups.map(rules.line_of) == rules.lines(order, usable, shop.shelf, limit)
      and listing.total == rules.total(order, usable, shop.shelf)
  }

  // An estimator is never shown one setup as if it were two.
  claim if result is :setups(listing) and rules.has_distinct_ids(shop.machines) {
    rules.has_no_repeats(listing.setups)
  }

  // No order is turned down that could be cut, and no machine that could cut it is left out.
  claim every setup: Setup {
    if rules.suits(setup, order, shop) and rules.is_on_shelf(setup.train, shop.shelf) {
      result is :setups(listing)
        and any listed in listing.setups { listed.machine == setup.machine }
    }
  }

  claim if result is :missing_wheel(miss) {
    rules.suits(miss.setup, order, shop)
      and rules.lacks_only(miss.wheel, miss.setup.train, shop.shelf)
  }

  // If one wheel would do, one is named. Nobody is sent to buy one if waiting for another would do.
  claim every wheel: Wheel, setup: Setup {
    if rules.suits(setup, order, shop) and rules.lacks_only(wheel, setup.train, shop.shelf) {
      result is :setups(_)
        or (result is :missing_wheel(miss) and rules.is_as_handy(miss.wheel, wheel, shop.shelf))
    }
  }

  // Which wheel is named, and with which setup, where several would do.
  claim every wheel: Wheel, setup: Setup {
    if result is :missing_wheel(miss)
        and rules.has_distinct_ids(shop.machines)
        and rules.suits(setup, order, shop)
        and rules.lacks_only(wheel, setup.train, shop.shelf) {
      rules.precedence(miss.wheel, miss.setup.machine.id, miss.setup.train, shop)
        <= rules.precedence(wheel, setup.machine.id, setup.train, shop)
    }
  }

  // Nobody is told to buy a wheel for a busy machine when one wheel would do on a free one.
  claim every wheel: Wheel, setup: Setup {
    if result is :missing_wheel(miss)
        and rules.suits(setup, order, shop)
        and rules.lacks_only(wheel, setup.train, shop.shelf)
        and not rules.is_busy(setup.machine.id, shop) {
      rules.is_mounted(miss.wheel, shop.shelf) or not rules.is_busy(miss.setup.machine.id, shop)
    }
  }

  // An estimator takes the order or turns it down by the outcome, so each is given exactly when
  // it's true.
  claim (result is :setups(_)) == rules.can_cut(order, shop)
  claim (result is :missing_wheel(_))
    == (not rules.can_cut(order, shop) and rules.one_wheel_would_do(order, shop))
  claim (result is :no_cutter) == not rules.has_cutter(order, shop)
  claim (result is :no_machine)
    == (rules.has_cutter(order, shop) and not rules.has_machine(order, shop))
  claim (result is :no_wheels) == rules.lacks_wheels(order, shop)

  cutter = shop.cutters.first_where(each => matches(each, order)) else return :no_cutter
  usable = shop.machines.filter(machine => takes(machine, order))
  if usable.is_empty() { return :no_machine }

  listing = list_setups(order, cutter, usable, shop.shelf, limit)
  if not listing.setups.is_empty() {
    // This saves the prover a long search.
    prove rules.suits(listing.setups[0], order, shop) and rules.can_cut(order, shop)
    return :setups(listing)
  }

  miss = find_near_miss(order, cutter, usable, shop) else return :no_wheels
  :missing_wheel(miss)
}

// Says whether some machine would have the wheels for this order if every setup were taken off.
pub fn owns_wheels_for(order: Order, shop: Shop) -> Bool {
  claim result == rules.owns_wheels(order, shop)

  all_free = Shelf(shop.shelf.owned, [])
  prove every train: Train {
    rules.is_on_shelf(train, all_free) == rules.is_owned(train, shop.shelf)
  }

  shop.machines.any(machine => {
    takes(machine, order) and not free_trains(order, machine, all_free).is_empty()
  })
}

fn list_setups(
  order: Order,
  cutter: Cutter,
  usable: [Machine],
  stock: Shelf,
  limit: PerMachine,
) -> Listing {
  claim every setup in result.setups {
    setup.cutter == cutter
      and usable.has(setup.machine)
      and rules.can_run(setup.train, order, setup.machine, stock)
  }

  claim every machine in usable, train: Train {
    if rules.can_run(train, order, machine, stock) {
      any listed in result.setups { listed.machine == machine }
    }
  }

  claim result.setups.map(rules.line_of) == rules.lines(order, usable, stock, limit)
  claim result.total == rules.total(order, usable, stock)
  claim if rules.has_distinct_ids(usable) { rules.has_no_repeats(result.setups) }

  var listing = Listing {}
  for at, machine in usable {
    invariant listing.setups.map(rules.line_of) == rules.lines(order, usable[..at], stock, limit)
    invariant if rules.has_distinct_ids(usable) { rules.has_no_repeats(listing.setups) }
    invariant every setup in listing.setups { usable[..at].has(setup.machine) }
    invariant listing.total == rules.total(order, usable[..at], stock)

    // No machine so far has been left out.
    invariant every done in usable[..at], train: Train {
      if rules.can_run(train, order, done, stock) {
        any listed in listing.setups { listed.machine == done }
      }
    }

    found = free_trains(order, machine, stock)
    listing.total += found.size
    spec earlier = listing.setups
    listing.setups.append(found.first_items(limit).map(train => Setup { machine, cutter, train }))

    // The prover takes a minute to find these by itself.
    prove every listed in earlier { listing.setups.has(listed) }
    prove every train: Train {
      if rules.can_run(train, order, machine, stock) {
        earlier.size < listing.setups.size and listing.setups[earlier.size].machine == machine
      }
    }
  }

  listing
}

fn free_trains(order: Order, machine: Machine, stock: Shelf) -> List<Train> {
  claim every train in result { rules.can_run(train, order, machine, stock) }
  claim every train: Train {
    if rules.can_run(train, order, machine, stock) { rules.is_listed(train, result) }
  }

  claim rules.is_in_order(result)
  claim result.map(rules.rank) == rules.choices(order, machine, stock)

  found = search.exact_trains(order.teeth, machine.constant, machine.clearance)
    .filter(train => stock.shortage(train) is :nothing)
  proof are_the_choices(found, order, machine, stock)
  found
}

// Only one list has every choice, and nothing else, in order.
proof fn are_the_choices(found: [Train], order: Order, machine: Machine, stock: Shelf) {
  require rules.is_in_order(found)
  require every train in found { rules.can_run(train, order, machine, stock) }
  require every train: Train {
    if rules.can_run(train, order, machine, stock) { rules.is_listed(train, found) }
  }

  claim found.map(rules.rank) == rules.choices(order, machine, stock)

  ranks = found.map(rules.rank)
  all = rules.choices(order, machine, stock)
  prove every train in found { all.has(rules.rank(train)) } by {
    prove range_list(0, rules.rank_limit)[rules.rank(train)] == rules.rank(train)
  }

  prove every train: Train {
    if rules.can_run(train, order, machine, stock) { ranks.has(rules.rank(train)) }
  }

  // So nothing but a choice was found.
  prove every number in ranks { all.has(number) }

  // And every choice was. Both lists are in rising order, so they're the same.
  prove every number in all { ranks.has(number) }
  same_members_sorted(ranks, all, (one, other) => one < other)
}

// Prefers a wheel that will come off a machine to one that has to be bought, then a free machine to
// a busy one, and then the oldest.
fn find_near_miss(order: Order, cutter: Cutter, usable: [Machine], shop: Shop) -> NearMiss? {
  claim if result is some(miss) { is_near_miss(miss, order, cutter, usable, shop.shelf) }
  claim every machine in usable, wheel: Wheel, train: Train {
    if rules.could_run_with(wheel, train, order, machine, shop.shelf) {
      result is some(miss)
        and rules.is_as_handy(miss.wheel, wheel, shop.shelf)
        and is_as_good(miss, wheel, machine, train, shop)
    }
  }

  best_first = usable.sorted_by(machine => (shop.is_busy(machine), machine.id.value))
  var to_buy: NearMiss? = none
  for at, machine in best_first {
    invariant if to_buy is some(miss) {
      is_near_miss(miss, order, cutter, best_first[..at], shop.shelf)
    }

    invariant every done in best_first[..at], wheel: Wheel, train: Train {
      if rules.could_run_with(wheel, train, order, done, shop.shelf) {
        not rules.is_mounted(wheel, shop.shelf)
          and to_buy is some(miss)
          and is_as_good(miss, wheel, done, train, shop)
      }
    }

    (wheel, train) = lacking_one(order, machine, shop.shelf) else continue
    miss = NearMiss { wheel, setup: Setup { machine, cutter, train } }
    if shop.shelf.in_use(wheel) > 0 { return miss }
    if to_buy is none { to_buy = miss }
  }

  to_buy
}

// This is rules.precedence's order, except that it compares trains only on one and the same
// machine. So it holds even if two machines share an id.
spec fn is_as_good(
  miss: NearMiss,
  wheel: Wheel,
  machine: Machine,
  train: Train,
  shop: Shop,
) -> Bool {
  rival = if machine == miss.setup.machine { train } else { miss.setup.train }
  rules.precedence(miss.wheel, miss.setup.machine.id, miss.setup.train, shop)
    <= rules.precedence(wheel, machine.id, rival, shop)
}

spec fn is_near_miss(
  miss: NearMiss,
  order: Order,
  cutter: Cutter,
  usable: [Machine],
  stock: Shelf,
) -> Bool {
  miss.setup.cutter == cutter
    and usable.has(miss.setup.machine)
    and rules.could_run_with(miss.wheel, miss.setup.train, order, miss.setup.machine, stock)
}

// Returns the first train that lacks only a wheel that's in use, or else the first that lacks any
// one wheel, and that wheel.
fn lacking_one(order: Order, machine: Machine, stock: Shelf) -> (Wheel, Train)? {
  claim if result is some((wheel, train)) {
    rules.could_run_with(wheel, train, order, machine, stock)
  }

  claim every wheel: Wheel, train: Train {
    if rules.could_run_with(wheel, train, order, machine, stock) {
      result is some((named, chosen))
        and (not rules.is_mounted(named, stock), rules.rank(chosen))
          <= (not rules.is_mounted(wheel, stock), rules.rank(train))
    }
  }

  misses = search.exact_trains(order.teeth, machine.constant, machine.clearance)
    .filter_map(train => if stock.shortage(train) is :one(wheel) {
      some((wheel, train))
    } else {
      none
    })

  prove every later in 0..misses.size, earlier in 0..later {
    rules.rank(misses[earlier].1) < rules.rank(misses[later].1)
  }

  prove every wheel: Wheel, train: Train {
    if rules.could_run_with(wheel, train, order, machine, stock) {
      any miss in misses { miss.0 == wheel and rules.rank(miss.1) == rules.rank(train) }
    }
  }

  misses.first_where(((wheel, _)) => stock.in_use(wheel) > 0) else misses.first()
}
