// Lists the setups that the free wheels make, machine by machine.
import ./cutters { Cutter }
import ./gearings
import ./judging { Setup }
import ./machines { Machine }
import ./orders { Order }
import ./rules
import ./shelf { Shelf }
import ./trains { Gearing }

pub type PerMachine = Int where 1 <= it <= 200

// `total` also counts the setups that the limit left out.
pub data Listing { setups: List<Setup> = [], total: Int = 0 }

pub fn list_setups(
  order: Order,
  cutter: Cutter,
  usable: [Machine],
  stock: Shelf,
  limit: PerMachine,
) -> Listing {
  claim every setup in result.setups {
    setup.cutter == cutter
      and usable.has(setup.machine)
      and rules.can_run(setup.gearing, order, setup.machine, stock)
      and rules.is_nearest(setup.gearing, order, setup.machine, stock)
  }

  claim every machine in usable, gearing: Gearing {
    if rules.can_run(gearing, order, machine, stock) {
      any listed in result.setups { listed.machine == machine }
    }
  }

  claim result.setups.map(rules.line_of) == rules.lines(order, usable, stock, limit)
  claim result.total == rules.total(order, usable, stock)
  claim if rules.has_distinct_ids(usable) { rules.has_no_repeats(result.setups) }

  var listing = Listing {}
  for at, machine in usable {
    invariant listing.setups.map(rules.line_of) == rules.lines(order, usable[..at], stock, limit)
    invariant if rules.has_distinct_ids(usable) { rules.has_no_repeats(listing.setups) }
    invariant every setup in listing.setups { usable[..at].has(setup.machine) }
    invariant listing.total == rules.total(order, usable[..at], stock)

    // No machine so far has been left out.
    invariant every done in usable[..at], gearing: Gearing {
      if rules.can_run(gearing, order, done, stock) {
        any listed in listing.setups { listed.machine == done }
      }
    }

    found = all_on_shelf(order, machine, stock)
    listing.total += found.size
    spec earlier = listing.setups
    listing.setups.append(found.first_items(limit)
      .map(gearing => Setup { machine, cutter, gearing }))

    // The prover takes a minute to find these by itself.
    prove every listed in earlier { listing.setups.has(listed) }
    prove every gearing: Gearing {
      if rules.can_run(gearing, order, machine, stock) {
        earlier.size < listing.setups.size and listing.setups[earlier.size].machine == machine
      }
    }
  }

  listing
}

// Returns a gearing for every choice of index wheels that this machine can run with free wheels.
fn all_on_shelf(order: Order, machine: Machine, stock: Shelf) -> List<Gearing> {
  claim every gearing in result { rules.can_run(gearing, order, machine, stock) }
  claim every gearing in result { rules.is_nearest(gearing, order, machine, stock) }
  claim every gearing: Gearing {
    if rules.can_run(gearing, order, machine, stock) { rules.has_index_of(gearing, result) }
  }

  claim rules.is_in_index_order(result)
  claim result.map(gearing => rules.rank(gearing.index)) == rules.choices(order, machine, stock)

  exact = gearings.index_trains(order, machine)
  found = gearings.within_leeway(exact, order, machine, stock, :nothing, exact.size)
  proof are_the_choices(found, order, machine, stock)
  found
}

// Only one list has every choice, and nothing else, in order.
proof fn are_the_choices(found: [Gearing], order: Order, machine: Machine, stock: Shelf) {
  require rules.is_in_index_order(found)
  require every gearing in found { rules.can_run(gearing, order, machine, stock) }
  require every gearing: Gearing {
    if rules.can_run(gearing, order, machine, stock) { rules.has_index_of(gearing, found) }
  }

  claim found.map(gearing => rules.rank(gearing.index)) == rules.choices(order, machine, stock)

  ranks = found.map(gearing => rules.rank(gearing.index))
  all = rules.choices(order, machine, stock)
  prove every gearing in found { all.has(rules.rank(gearing.index)) } by {
    prove range_list(0, rules.rank_limit)[rules.rank(gearing.index)] == rules.rank(gearing.index)
  }

  prove every gearing: Gearing {
    if rules.can_run(gearing, order, machine, stock) { ranks.has(rules.rank(gearing.index)) }
  }

  // So nothing but a choice was found.
  prove every number in ranks { all.has(number) }

  // And every choice was. Both lists are in rising order, so they're the same.
  prove every number in all { ranks.has(number) }
  same_members_sorted(ranks, all, (one, other) => one < other)
}
