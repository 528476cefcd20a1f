// Finds the wheels that would cut an order on one machine. A list of setups lets them lack nothing,
// and the search for a missing wheel lets them lack one.
import ./differentials
import ./judging
import ./machines { Machine }
import ./orders { Order }
import ./rules
import ./search
import ./shelf { Leeway, Shelf }
import ./trains { Gearing, Train }

// Returns each choice of index wheels that has the ratio and fits, whatever is on the shelf.
pub fn index_trains(order: Order, machine: Machine) -> List<Train> {
  claim are_index_trains(result, order, machine)

  search.exact_trains(order.teeth, machine.constant, machine.clearance)
}

pub spec fn are_index_trains(exact: [Train], order: Order, machine: Machine) -> Bool {
  rules.is_in_order(exact)
    and (every train in exact {
      rules.works(train, order.teeth, machine.constant, machine.clearance)
    })
    and every train: Train {
      if rules.works(train, order.teeth, machine.constant, machine.clearance) {
        rules.is_listed(train, exact)
      }
    }
}

// Returns a gearing for each of these index trains that has one within the leeway, until it has
// `limit` of them.
pub fn within_leeway(
  exact: [Train],
  order: Order,
  machine: Machine,
  stock: Shelf,
  leeway: Leeway,
  limit: Size,
) -> List<Gearing> {
  proved require are_index_trains(exact, order, machine)
  claim rules.is_in_index_order(result)
  claim every gearing in result {
    rules.cuts(gearing, order, machine) and stock.allows(stock.shortage(gearing), leeway)
  }

  claim every gearing: Gearing {
    if rules.cuts(gearing, order, machine) and stock.allows(stock.shortage(gearing), leeway) {
      rules.has_index_of(gearing, result)
        or (result.size == limit
          and limit < exact.size
          and every listed in result { rules.rank(listed.index) < rules.rank(gearing.index) })
    }
  }

  claim every gearing in result, other: Gearing {
    if rules.cuts(other, order, machine)
        and stock.allows(stock.shortage(other), leeway)
        and rules.is_rearranged(gearing.index, other.index) {
      rules.is_as_near(gearing, other, order, machine)
    }
  }

  if order.helix is none {
    return exact
      .filter(index => stock.allows(stock.shortage(Gearing { index }), leeway))
      .first_items(limit)
      .map(index => Gearing { index })
  }

  goal = judging.goal_for(order, machine) else return []
  found = differentials.pair_up(exact, goal, stock, leeway, limit)
  prove every index: Train, other: Gearing {
    if rules.cuts(other, order, machine)
        and stock.allows(stock.shortage(other), leeway)
        and rules.is_rearranged(index, other.index) {
      other.differential is some(train)
        and differentials.completes(train, index, goal, stock, leeway)
    }
  } by {
    shelf.places_do_not_matter(Gearing { ..other, index }, other, stock)
  }

  found
}
