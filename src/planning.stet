// Decides how the shop can cut an order, from plain values.
import ./cutters { Cutter }
import ./differentials
import ./judging { Setup }
import ./machines { Machine }
import ./mounts { Mount }
import ./orders { Order }
import ./rules
import ./search
import ./shelf { Leeway, Shelf }
import ./trains { Gearing, Train, Wheel }

pub data Shop { cutters: List<Cutter>, machines: List<Machine>, shelf: Shelf, mounts: List<Mount> }

pub fn Shop.is_busy(self, machine: Machine) -> Bool {
  @mounts.any(mount => mount.machine_id == machine.id)
}

// `total` also counts the setups that the limit left out.
pub data Listing { setups: List<Setup> = [], total: Int = 0 }

// A setup that one more copy of `wheel` would complete.
pub data NearMiss { wheel: Wheel, setup: Setup }

pub type Plan =
  | setups(Listing)
  | missing_wheel(NearMiss)
  | no_cutter
  | no_machine
  | no_wheels  // No one wheel would be enough.

pub type PerMachine = Int where 1 <= it <= 200

// Any cutter that matches would do as well as another, so every setup has the first of them.
pub fn plan(order: Order, shop: Shop, limit: PerMachine) -> Plan {
  claim if result is :setups(listing) {
    not listing.setups.is_empty() and every setup in listing.setups {
      rules.suits(setup, order, shop) and rules.is_on_shelf(setup.gearing, shop.shelf)
    }
  }

  // Which setups are listed, in what order, and how many there are in all.
  claim if result is :setups(listing) {
    usable = rules.machines_for(order, shop)
    listing.setups.map(rules.line_of) == rules.lines(order, usable, shop.shelf, limit)
      and listing.total == rules.total(order, usable, shop.shelf)
  }

  // Which differential wheels each setup has.
  claim if result is :setups(listing) {
    every setup in listing.setups {
      rules.is_nearest(setup.gearing, order, setup.machine, shop.shelf)
    }
  }

  claim if result is :missing_wheel(miss) {
    rules.is_nearest_miss(miss.wheel, miss.setup.gearing, order, miss.setup.machine, shop.shelf)
  }

  // An estimator is never shown one setup as if it were two.
  claim if result is :setups(listing) and rules.has_distinct_ids(shop.machines) {
    rules.has_no_repeats(listing.setups)
  }

  // No order is turned down that could be cut, and no machine that could cut it is left out.
  claim every setup: Setup {
    if rules.suits(setup, order, shop) and rules.is_on_shelf(setup.gearing, shop.shelf) {
      result is :setups(listing)
        and any listed in listing.setups { listed.machine == setup.machine }
    }
  }

  claim if result is :missing_wheel(miss) {
    rules.suits(miss.setup, order, shop)
      and rules.lacks_only(miss.wheel, miss.setup.gearing, shop.shelf)
  }

  // If one wheel would do, one is named. Nobody is sent to buy one if waiting for another would do.
  claim every wheel: Wheel, setup: Setup {
    if rules.suits(setup, order, shop) and rules.lacks_only(wheel, setup.gearing, shop.shelf) {
      result is :setups(_)
        or (result is :missing_wheel(miss) and rules.is_as_handy(miss.wheel, wheel, shop.shelf))
    }
  }

  // Which wheel is named, and with which setup, where several would do.
  claim every wheel: Wheel, setup: Setup {
    if result is :missing_wheel(miss)
        and rules.has_distinct_ids(shop.machines)
        and rules.suits(setup, order, shop)
        and rules.lacks_only(wheel, setup.gearing, shop.shelf) {
      rules.precedence(miss.wheel, miss.setup.machine.id, miss.setup.gearing.index, shop)
        <= rules.precedence(wheel, setup.machine.id, setup.gearing.index, shop)
    }
  }

  // Nobody is told to buy a wheel for a busy machine when one wheel would do on a free one.
  claim every wheel: Wheel, setup: Setup {
    if result is :missing_wheel(miss)
        and rules.suits(setup, order, shop)
        and rules.lacks_only(wheel, setup.gearing, shop.shelf)
        and not rules.is_busy(setup.machine.id, shop) {
      rules.is_mounted(miss.wheel, shop.shelf) or not rules.is_busy(miss.setup.machine.id, shop)
    }
  }

  // An estimator takes the order or turns it down by the outcome, so each is given exactly when
  // it's true.
  claim (result is :setups(_)) == rules.can_cut(order, shop)
  claim (result is :missing_wheel(_))
    == (not rules.can_cut(order, shop) and rules.one_wheel_would_do(order, shop))
  claim (result is :no_cutter) == not rules.has_cutter(order, shop)
  claim (result is :no_machine)
    == (rules.has_cutter(order, shop) and not rules.has_machine(order, shop))
  claim (result is :no_wheels) == rules.lacks_wheels(order, shop)

  cutter = shop.cutters.first_where(each => judging.matches(each, order)) else return :no_cutter
  usable = shop.machines.filter(machine => judging.takes(machine, order))
  if usable.is_empty() { return :no_machine }
  prove if rules.has_distinct_ids(shop.machines) { rules.has_distinct_ids(usable) }

  listing = list_setups(order, cutter, usable, shop.shelf, limit)
  if not listing.setups.is_empty() {
    // This saves the prover a long search.
    prove rules.suits(listing.setups[0], order, shop) and rules.can_cut(order, shop)
    return :setups(listing)
  }

  miss = find_near_miss(order, cutter, usable, shop) else return :no_wheels
  prove every wheel: Wheel, setup: Setup {
    if rules.suits(setup, order, shop) and rules.lacks_only(wheel, setup.gearing, shop.shelf) {
      is_as_good(miss, wheel, setup.machine, setup.gearing, shop)
    }
  } by {
    prove usable.has(setup.machine)
    prove rules.could_run_with(wheel, setup.gearing, order, setup.machine, shop.shelf)
  }

  prove every machine in shop.machines {
    if rules.has_distinct_ids(shop.machines) and machine.id == miss.setup.machine.id {
      machine == miss.setup.machine
    }
  }

  :missing_wheel(miss)
}

// Says whether some machine would have the wheels for this order if every setup were taken off.
pub fn owns_wheels_for(order: Order, shop: Shop) -> Bool {
  claim result == rules.owns_wheels(order, shop)

  all_free = Shelf(shop.shelf.owned, [])
  prove every gearing: Gearing {
    rules.is_on_shelf(gearing, all_free) == rules.is_owned(gearing, shop.shelf)
  }

  shop.machines.any(
    machine => judging.takes(machine, order) and has_setup(order, machine, all_free)
  )
}

fn has_setup(order: Order, machine: Machine, stock: Shelf) -> Bool {
  claim result == not rules.has_no_setup(order, machine, stock)

  found = gearings(index_trains(order, machine), order, machine, stock, :nothing, 1)
  not found.is_empty()
}

fn list_setups(
  order: Order,
  cutter: Cutter,
  usable: [Machine],
  stock: Shelf,
  limit: PerMachine,
) -> Listing {
  claim every setup in result.setups {
    setup.cutter == cutter
      and usable.has(setup.machine)
      and rules.can_run(setup.gearing, order, setup.machine, stock)
      and rules.is_nearest(setup.gearing, order, setup.machine, stock)
  }

  claim every machine in usable, gearing: Gearing {
    if rules.can_run(gearing, order, machine, stock) {
      any listed in result.setups { listed.machine == machine }
    }
  }

  claim result.setups.map(rules.line_of) == rules.lines(order, usable, stock, limit)
  claim result.total == rules.total(order, usable, stock)
  claim if rules.has_distinct_ids(usable) { rules.has_no_repeats(result.setups) }

  var listing = Listing {}
  for at, machine in usable {
    invariant listing.setups.map(rules.line_of) == rules.lines(order, usable[..at], stock, limit)
    invariant if rules.has_distinct_ids(usable) { rules.has_no_repeats(listing.setups) }
    invariant every setup in listing.setups { usable[..at].has(setup.machine) }
    invariant listing.total == rules.total(order, usable[..at], stock)

    // No machine so far has been left out.
    invariant every done in usable[..at], gearing: Gearing {
      if rules.can_run(gearing, order, done, stock) {
        any listed in listing.setups { listed.machine == done }
      }
    }

    found = free_gearings(order, machine, stock)
    listing.total += found.size
    spec earlier = listing.setups
    listing.setups.append(found.first_items(limit)
      .map(gearing => Setup { machine, cutter, gearing }))

    // The prover takes a minute to find these by itself.
    prove every listed in earlier { listing.setups.has(listed) }
    prove every gearing: Gearing {
      if rules.can_run(gearing, order, machine, stock) {
        earlier.size < listing.setups.size and listing.setups[earlier.size].machine == machine
      }
    }
  }

  listing
}

fn index_trains(order: Order, machine: Machine) -> List<Train> {
  claim are_index_trains(result, order, machine)

  search.exact_trains(order.teeth, machine.constant, machine.clearance)
}

spec fn are_index_trains(exact: [Train], order: Order, machine: Machine) -> Bool {
  rules.is_in_order(exact)
    and (every train in exact {
      rules.works(train, order.teeth, machine.constant, machine.clearance)
    })
    and every train: Train {
      if rules.works(train, order.teeth, machine.constant, machine.clearance) {
        rules.is_listed(train, exact)
      }
    }
}

// Returns a gearing for each of these index trains that has one within the leeway, until it has
// `limit` of them.
fn gearings(
  exact: [Train],
  order: Order,
  machine: Machine,
  stock: Shelf,
  leeway: Leeway,
  limit: Size,
) -> List<Gearing> {
  proved require are_index_trains(exact, order, machine)
  claim rules.is_in_index_order(result)
  claim every gearing in result {
    rules.cuts(gearing, order, machine) and stock.allows(stock.shortage(gearing), leeway)
  }

  claim every gearing: Gearing {
    if rules.cuts(gearing, order, machine) and stock.allows(stock.shortage(gearing), leeway) {
      rules.has_index_of(gearing, result)
        or (result.size == limit
          and limit < exact.size
          and every listed in result { rules.rank(listed.index) < rules.rank(gearing.index) })
    }
  }

  claim every gearing in result, other: Gearing {
    if rules.cuts(other, order, machine)
        and stock.allows(stock.shortage(other), leeway)
        and rules.is_rearranged(gearing.index, other.index) {
      rules.is_as_near(gearing, other, order, machine)
    }
  }

  if order.helix is none {
    return exact
      .filter(index => stock.allows(stock.shortage(Gearing { index }), leeway))
      .first_items(limit)
      .map(index => Gearing { index })
  }

  goal = judging.goal_for(order, machine) else return []
  found = differentials.pair_up(exact, goal, stock, leeway, limit)
  prove every index: Train, other: Gearing {
    if rules.cuts(other, order, machine)
        and stock.allows(stock.shortage(other), leeway)
        and rules.is_rearranged(index, other.index) {
      other.differential is some(train)
        and differentials.completes(train, index, goal, stock, leeway)
    }
  } by {
    shelf.places_do_not_matter(Gearing { ..other, index }, other, stock)
  }

  found
}

fn free_gearings(order: Order, machine: Machine, stock: Shelf) -> List<Gearing> {
  claim every gearing in result { rules.can_run(gearing, order, machine, stock) }
  claim every gearing in result { rules.is_nearest(gearing, order, machine, stock) }
  claim every gearing: Gearing {
    if rules.can_run(gearing, order, machine, stock) { rules.has_index_of(gearing, result) }
  }

  claim rules.is_in_index_order(result)
  claim result.map(gearing => rules.rank(gearing.index)) == rules.choices(order, machine, stock)

  exact = index_trains(order, machine)
  found = gearings(exact, order, machine, stock, :nothing, exact.size)
  proof are_the_choices(found, order, machine, stock)
  found
}

// Only one list has every choice, and nothing else, in order.
proof fn are_the_choices(found: [Gearing], order: Order, machine: Machine, stock: Shelf) {
  require rules.is_in_index_order(found)
  require every gearing in found { rules.can_run(gearing, order, machine, stock) }
  require every gearing: Gearing {
    if rules.can_run(gearing, order, machine, stock) { rules.has_index_of(gearing, found) }
  }

  claim found.map(gearing => rules.rank(gearing.index)) == rules.choices(order, machine, stock)

  ranks = found.map(gearing => rules.rank(gearing.index))
  all = rules.choices(order, machine, stock)
  prove every gearing in found { all.has(rules.rank(gearing.index)) } by {
    prove range_list(0, rules.rank_limit)[rules.rank(gearing.index)] == rules.rank(gearing.index)
  }

  prove every gearing: Gearing {
    if rules.can_run(gearing, order, machine, stock) { ranks.has(rules.rank(gearing.index)) }
  }

  // So nothing but a choice was found.
  prove every number in ranks { all.has(number) }

  // And every choice was. Both lists are in rising order, so they're the same.
  prove every number in all { ranks.has(number) }
  same_members_sorted(ranks, all, (one, other) => one < other)
}

// Prefers a wheel that will come off a machine to one that has to be bought, then a free machine to
// a busy one, and then the oldest.
fn find_near_miss(order: Order, cutter: Cutter, usable: [Machine], shop: Shop) -> NearMiss? {
  proved require every machine in usable { rules.has_no_setup(order, machine, shop.shelf) }
  claim if result is some(miss) { is_near_miss(miss, order, cutter, usable, shop.shelf) }
  claim every machine in usable, wheel: Wheel, gearing: Gearing {
    if rules.could_run_with(wheel, gearing, order, machine, shop.shelf) {
      result is some(miss)
        and rules.is_as_handy(miss.wheel, wheel, shop.shelf)
        and is_as_good(miss, wheel, machine, gearing, shop)
    }
  }

  best_first = usable.sorted_by(machine => (shop.is_busy(machine), machine.id.value))
  var to_buy: NearMiss? = none
  for at, machine in best_first {
    invariant if to_buy is some(miss) {
      is_near_miss(miss, order, cutter, best_first[..at], shop.shelf)
    }

    invariant every done in best_first[..at], wheel: Wheel, gearing: Gearing {
      if rules.could_run_with(wheel, gearing, order, done, shop.shelf) {
        not rules.is_mounted(wheel, shop.shelf)
          and to_buy is some(miss)
          and is_as_good(miss, wheel, done, gearing, shop)
      }
    }

    (wheel, gearing) = lacking_one(order, machine, shop.shelf) else continue
    miss = NearMiss { wheel, setup: Setup { machine, cutter, gearing } }
    if shop.shelf.in_use(wheel) > 0 { return miss }
    if to_buy is none { to_buy = miss }
  }

  to_buy
}

// This is rules.precedence's order, except that it compares trains only on one and the same
// machine. So it holds even if two machines share an id.
spec fn is_as_good(
  miss: NearMiss,
  wheel: Wheel,
  machine: Machine,
  gearing: Gearing,
  shop: Shop,
) -> Bool {
  rival = if machine == miss.setup.machine { gearing } else { miss.setup.gearing }
  rules.precedence(miss.wheel, miss.setup.machine.id, miss.setup.gearing.index, shop)
    <= rules.precedence(wheel, machine.id, rival.index, shop)
}

spec fn is_near_miss(
  miss: NearMiss,
  order: Order,
  cutter: Cutter,
  usable: [Machine],
  stock: Shelf,
) -> Bool {
  miss.setup.cutter == cutter
    and usable.has(miss.setup.machine)
    and rules.could_run_with(miss.wheel, miss.setup.gearing, order, miss.setup.machine, stock)
    and rules.is_nearest_miss(miss.wheel, miss.setup.gearing, order, miss.setup.machine, stock)
}

// Returns the first gearing that lacks only a wheel that's in use, or else the first that lacks any
// one wheel, and that wheel.
fn lacking_one(order: Order, machine: Machine, stock: Shelf) -> (Wheel, Gearing)? {
  proved require rules.has_no_setup(order, machine, stock)
  claim if result is some((wheel, gearing)) {
    rules.could_run_with(wheel, gearing, order, machine, stock)
      and rules.is_nearest_miss(wheel, gearing, order, machine, stock)
  }

  claim every wheel: Wheel, gearing: Gearing {
    if rules.could_run_with(wheel, gearing, order, machine, stock) {
      result is some((named, chosen))
        and (not rules.is_mounted(named, stock), rules.rank(chosen.index))
          <= (not rules.is_mounted(wheel, stock), rules.rank(gearing.index))
    }
  }

  exact = index_trains(order, machine)
  first_lacking(exact, order, machine, stock, :one_in_use)
    else first_lacking(exact, order, machine, stock, :any_one)
}

fn first_lacking(
  exact: [Train],
  order: Order,
  machine: Machine,
  stock: Shelf,
  leeway: Leeway,
) -> (Wheel, Gearing)? {
  proved require are_index_trains(exact, order, machine)

  gearing = try gearings(exact, order, machine, stock, leeway, 1).first()
  :one(wheel) = stock.shortage(gearing) else panic("a wheel is only sought if there's no setup")
  (wheel, gearing)
}
