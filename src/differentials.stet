// Finds the wheels for a machine's differential. Millions of trains can be within a tolerance, so
// unlike index wheels, they're never all listed.
import ./helices { Goal, Products }
import ./rules
import ./shelf { Shelf, Supply }
import ./trains { Clearance, Train, Wheel }

spec fn would_do(train: Train, goal: Goal, stock: Shelf, supply: Supply) -> Bool {
  rules.cuts_helix(train, goal)
    and rules.has_room(train, goal.differential.clearance)
    and stock.covers(train, supply)
}

spec fn is_nearest(found: Train?, goal: Goal, stock: Shelf, supply: Supply) -> Bool {
  (if found is some(best) { would_do(best, goal, stock, supply) }) and every train: Train {
    if would_do(train, goal, stock, supply) {
      found is some(best) and rules.distance(best, goal) <= rules.distance(train, goal)
    }
  }
}

// Drivers are tried in the order that settles ties. So each find narrows the band to the angles
// that are nearer still, and soon most drivers have no driven wheels to try.
fn nearest(goal: Goal, stock: Shelf, supply: Supply) -> Train? {
  claim is_nearest(result, goal, stock, supply)

  room = goal.differential.clearance
  var best: Train? = none, band = goal.band(goal.helix.tolerance())
  for small in room.min_wheel..room.max_wheel + 1 {
    for large in small..room.max_wheel + 1 {
      if stock.cost(small, supply) + stock.cost(large, supply) > 1 { continue }
      products = goal.driven_products(small * large, band) else continue
      found = trains_with(small, large, products, room, stock, supply)
        + trains_with(large, small, products, room, stock, supply)
      train = found.min_by(
        each => (deviation(each, goal), min(each.b, each.d), max(each.b, each.d))
      ) else continue

      reach = deviation(train, goal) - 1
      if reach < 0 { return train }
      best = train
      band = goal.band(reach)
    }
  }

  best
}

fn deviation(train: Train, goal: Goal) -> Int {
  goal.deviation(train) else panic("a train that's in a band cuts an angle")
}

// Returns every train with these drivers and one of these products that fits and is covered.
fn trains_with(
  a: Wheel,
  c: Wheel,
  products: Products,
  room: Clearance,
  stock: Shelf,
  supply: Supply,
) -> List<Train> {
  claim every train: Train {
    result.has(train)
      == ((train.a, train.c) == (a, c)
        and products.least <= train.b * train.d <= products.most
        and rules.has_room(train, room)
        and stock.covers(train, supply))
  }

  least_b = max(room.min_wheel, max(room.min_first_pair, c + room.shaft_margin) - a)
  most_b = min(room.max_wheel, room.max_first_pair - a)
  least_d = max(room.min_wheel, room.min_second_pair - c)
  most_d = min(room.max_wheel, room.max_second_pair - c)
  if least_d > most_d { return [] }

  spent = stock.cost(a, supply) + stock.cost(c, supply)
  var found = List<Train>()
  for b in max(least_b, products.least.ceil_div(most_d))..min(most_b, products.most / least_d) + 1 {
    if spent + stock.cost(b, supply) > 1 { continue }
    first_d = max(max(least_d, b + room.shaft_margin - c), products.least.ceil_div(b))
    for d in first_d..min(most_d, products.most / b) + 1 {
      train = Train { a, b, c, d }
      if stock.covers(train, supply) { found.push(train) }
    }
  }

  found
}
