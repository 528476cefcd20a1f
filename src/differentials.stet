// Finds the wheels for a machine's differential. Millions of trains can be within a tolerance, so
// unlike index wheels, they're never all listed.
import ./helices { Goal, Products }
import ./rules
import ./shelf { Leeway, Shelf, Supply }
import ./trains { Clearance, Gearing, Train, Wheel }

// Chooses differential wheels for one index train after another. A machine may have 200,000 of
// those, but they need only a few dozen searches between them.
pub type Chooser { pub readonly goal: Goal, pub readonly stock: Shelf, known: Map<Supply, Train?> }
  claim every supply, found in @known { is_nearest(found, @goal, @stock, supply) }

pub fn Chooser.new(take goal: Goal, take stock: Shelf) -> Chooser {
  Chooser { goal, stock, known: Map() }
}

// The two trains together cut the helix, and lack no more than the leeway allows.
pub spec fn completes(
  differential: Train,
  index: Train,
  goal: Goal,
  stock: Shelf,
  leeway: Leeway,
) -> Bool {
  rules.meets(differential, goal)
    and stock.allows(stock.shortage(Gearing { index, differential }), leeway)
}

pub fn Chooser.choose(edit self, index: Train, leeway: Leeway) -> Train? {
  claim if result is some(best) { completes(best, index, @goal, @stock, leeway) }
  claim every train: Train {
    if completes(train, index, @goal, @stock, leeway) {
      result is some(best) and rules.distance(best, @goal) <= rules.distance(train, @goal)
    }
  }

  shortage = @stock.shortage(Gearing { index })
  if not @stock.allows(shortage, leeway) { return none }
  @nearest_beside(index.wheels(), if shortage is :nothing { leeway } else { :nothing })
}

// Starts from the whole shelf, and only holds back an index wheel that the nearest train competes
// for. Most index trains compete for none, and the rest for the same few.
fn Chooser.nearest_beside(edit self, held: [Wheel], leeway: Leeway) -> Train? {
  claim is_nearest(result, @goal, @stock, Supply { held, leeway })

  var supply = Supply { held: [], leeway }
  loop {
    invariant every wheel: Wheel { @stock.left(wheel, held) <= @stock.left(wheel, supply.held) }

    best = try @search(supply)
    contested = best.wheels().first_where(wheel => {
      @stock.left(wheel, held) < min(shelf.copies_in(best, wheel), @stock.left(wheel, supply.held))
    }) else return best

    supply.held.push(contested)
  }
}

fn Chooser.search(edit self, supply: Supply) -> Train? {
  claim is_nearest(result, @goal, @stock, supply)

  if @known.get(supply) is some(found) { return found }
  found = nearest(@goal, @stock, supply)
  @known[supply] = found
  found
}

spec fn would_do(train: Train, goal: Goal, stock: Shelf, supply: Supply) -> Bool {
  rules.meets(train, goal) and stock.covers(train, supply)
}

spec fn is_nearest(found: Train?, goal: Goal, stock: Shelf, supply: Supply) -> Bool {
  (if found is some(best) { would_do(best, goal, stock, supply) }) and every train: Train {
    if would_do(train, goal, stock, supply) {
      found is some(best) and rules.distance(best, goal) <= rules.distance(train, goal)
    }
  }
}

// Drivers are tried in the order that settles ties. So each find narrows the band to the angles
// that are nearer still, and soon most drivers have no driven wheels to try.
fn nearest(goal: Goal, stock: Shelf, supply: Supply) -> Train? {
  claim is_nearest(result, goal, stock, supply)

  room = goal.differential.clearance
  var best: Train? = none, band = goal.band(goal.helix.tolerance())
  for small in room.min_wheel..room.max_wheel + 1 {
    for large in small..room.max_wheel + 1 {
      if stock.cost(small, supply) + stock.cost(large, supply) > 1 { continue }
      products = goal.driven_products(small * large, band) else continue
      found = trains_with(small, large, products, room, stock, supply)
        + trains_with(large, small, products, room, stock, supply)
      train = found.min_by(
        each => (deviation(each, goal), min(each.b, each.d), max(each.b, each.d))
      ) else continue

      reach = deviation(train, goal) - 1
      if reach < 0 { return train }
      best = train
      band = goal.band(reach)
    }
  }

  best
}

fn deviation(train: Train, goal: Goal) -> Int {
  goal.deviation(train) else panic("a train that's in a band cuts an angle")
}

// Returns every train with these drivers and one of these products that fits and is covered.
fn trains_with(
  a: Wheel,
  c: Wheel,
  products: Products,
  room: Clearance,
  stock: Shelf,
  supply: Supply,
) -> List<Train> {
  claim every train: Train {
    result.has(train)
      == ((train.a, train.c) == (a, c)
        and products.least <= train.b * train.d <= products.most
        and rules.has_room(train, room)
        and stock.covers(train, supply))
  }

  least_b = max(room.min_wheel, max(room.min_first_pair, c + room.shaft_margin) - a)
  most_b = min(room.max_wheel, room.max_first_pair - a)
  least_d = max(room.min_wheel, room.min_second_pair - c)
  most_d = min(room.max_wheel, room.max_second_pair - c)
  if least_d > most_d { return [] }

  spent = stock.cost(a, supply) + stock.cost(c, supply)
  var found = List<Train>()
  for b in max(least_b, products.least.ceil_div(most_d))..min(most_b, products.most / least_d) + 1 {
    if spent + stock.cost(b, supply) > 1 { continue }
    first_d = max(max(least_d, b + room.shaft_margin - c), products.least.ceil_div(b))
    for d in first_d..min(most_d, products.most / b) + 1 {
      train = Train { a, b, c, d }
      if stock.covers(train, supply) { found.push(train) }
    }
  }

  found
}
