// Finds the wheels for a machine's differential. Millions of trains can be within a tolerance, so
// unlike index wheels, they're never all listed.
import ./helices { Goal, Products }
import ./rules
import ./shelf { Leeway, Shelf, Supply }
import ./trains { Clearance, Gearing, Train, Wheel, largest_wheel }

// Chooses differential wheels for one index train after another. A machine may have 200,000 of
// those, but they need only a few dozen searches between them.
pub type Chooser { pub readonly goal: Goal, pub readonly stock: Shelf, known: Map<Supply, Train?> }
  claim every supply, found in @known { is_nearest(found, @goal, @stock, supply) }

pub fn Chooser.new(take goal: Goal, take stock: Shelf) -> Chooser {
  Chooser { goal, stock, known: Map() }
}

// The two trains together cut the helix, and lack no more than the leeway allows.
pub spec fn completes(
  differential: Train,
  index: Train,
  goal: Goal,
  stock: Shelf,
  leeway: Leeway,
) -> Bool {
  rules.meets(differential, goal)
    and stock.allows(stock.shortage(Gearing { index, differential }), leeway)
}

pub fn Chooser.choose(edit self, index: Train, leeway: Leeway) -> Train? {
  claim if result is some(best) { completes(best, index, @goal, @stock, leeway) }
  claim every train: Train {
    if completes(train, index, @goal, @stock, leeway) {
      result is some(best) and rules.distance(best, @goal) <= rules.distance(train, @goal)
    }
  }

  shortage = @stock.shortage(Gearing { index })
  if not @stock.allows(shortage, leeway) { return none }
  @nearest_beside(index.wheels(), if shortage is :nothing { leeway } else { :nothing })
}

// Starts from the whole shelf, and only holds back an index wheel that the nearest train competes
// for. Most index trains compete for none, and the rest for the same few.
fn Chooser.nearest_beside(edit self, held: [Wheel], leeway: Leeway) -> Train? {
  claim is_nearest(result, @goal, @stock, Supply { held, leeway })

  var supply = Supply { held: [], leeway }
  loop {
    invariant every wheel: Wheel { @stock.left(wheel, held) <= @stock.left(wheel, supply.held) }

    best = try @search(supply)
    contested = best.wheels().first_where(wheel => {
      @stock.left(wheel, held) < min(shelf.copies_in(best, wheel), @stock.left(wheel, supply.held))
    }) else return best

    supply.held.push(contested)
  }
}

fn Chooser.search(edit self, supply: Supply) -> Train? {
  claim is_nearest(result, @goal, @stock, supply)

  if @known.get(supply) is some(found) { return found }
  found = nearest(@goal, @stock, supply)
  @known[supply] = found
  found
}

spec fn would_do(train: Train, goal: Goal, stock: Shelf, supply: Supply) -> Bool {
  rules.meets(train, goal) and stock.covers(train, supply)
}

spec fn is_nearest(found: Train?, goal: Goal, stock: Shelf, supply: Supply) -> Bool {
  (if found is some(best) { would_do(best, goal, stock, supply) }) and every train: Train {
    if would_do(train, goal, stock, supply) {
      found is some(best) and rules.distance(best, goal) <= rules.distance(train, goal)
    }
  }
}

data Span { least: Int, most: Int }

// Shelf.cost for each wheel, worked out once for a search. `spans` has the smallest and the largest
// wheel that cost nothing, and then the same for those that cost at most 1.
data Costs { by_teeth: List<Int>, spans: [Span; 2] }

spec fn are_costs(costs: Costs, stock: Shelf, supply: Supply) -> Bool {
  costs.by_teeth.size == largest_wheel + 1 and every wheel: Wheel {
    cost = stock.cost(wheel, supply)
    costs.by_teeth[wheel] == cost
      and (cost > 0 or costs.spans[0].least <= wheel <= costs.spans[0].most)
      and (cost > 1 or costs.spans[1].least <= wheel <= costs.spans[1].most)
  }
}

fn Costs.new(stock: Shelf, supply: Supply) -> Costs {
  claim are_costs(result, stock, supply)

  var by_teeth: List<Int> = [2], spans = [Span { least: largest_wheel, most: 0 }; 2]
  for wheel in 1..largest_wheel + 1 {
    cost = stock.cost(wheel, supply)
    by_teeth.push(cost)
    if cost == 0 {
      spans[0] = Span { least: min(spans[0].least, wheel), most: wheel }
    }

    if cost <= 1 {
      spans[1] = Span { least: min(spans[1].least, wheel), most: wheel }
    }
  }

  Costs { by_teeth, spans }
}

// Drivers are tried in the order that settles ties. So each find narrows the band to the angles
// that are nearer still, and soon most drivers have no driven wheels to try.
fn nearest(goal: Goal, stock: Shelf, supply: Supply) -> Train? {
  claim is_nearest(result, goal, stock, supply)

  (room, costs) = (goal.differential.clearance, Costs(stock, supply))
  var best: Train? = none, band = goal.band(goal.helix.tolerance())
  for small in room.min_wheel..room.max_wheel + 1 {
    for large in small..room.max_wheel + 1 {
      if costs.by_teeth[small] + costs.by_teeth[large] > 1 { continue }
      products = goal.driven_products(small * large, band) else continue
      found = trains_with(small, large, products, room, stock, supply, costs)
        + trains_with(large, small, products, room, stock, supply, costs)
      train = found.min_by(
        each => (deviation(each, goal), min(each.b, each.d), max(each.b, each.d))
      ) else continue

      reach = deviation(train, goal) - 1
      if reach < 0 { return train }
      best = train
      band = goal.band(reach)
    }
  }

  best
}

fn deviation(train: Train, goal: Goal) -> Int {
  goal.deviation(train) else panic("a train that's in a band cuts an angle")
}

// Returns every train with these drivers and one of these products that fits and is covered.
fn trains_with(
  a: Wheel,
  c: Wheel,
  products: Products,
  room: Clearance,
  stock: Shelf,
  supply: Supply,
  costs: Costs,
) -> List<Train> {
  proved require are_costs(costs, stock, supply)
  claim every train: Train {
    result.has(train)
      == ((train.a, train.c) == (a, c)
        and products.least <= train.b * train.d <= products.most
        and rules.has_room(train, room)
        and stock.covers(train, supply))
  }

  budget = 1 - costs.by_teeth[a] - costs.by_teeth[c]
  span = costs.spans.get(budget) else return []
  (least, most) = (max(room.min_wheel, span.least), min(room.max_wheel, span.most))
  least_b = max(least, max(room.min_first_pair, c + room.shaft_margin) - a)
  most_b = min(most, room.max_first_pair - a)
  least_d = max(least, max(room.min_second_pair, least_b + room.shaft_margin) - c)
  most_d = min(most, room.max_second_pair - c)
  if least_d > most_d { return [] }

  var found = List<Train>()
  for b in max(least_b, products.least.ceil_div(most_d))..min(most_b, products.most / least_d) + 1 {
    rest = budget - costs.by_teeth[b]
    if rest < 0 { continue }
    first_d = max(max(least_d, b + room.shaft_margin - c), products.least.ceil_div(b))
    for d in first_d..min(most_d, products.most / b) + 1 {
      train = Train { a, b, c, d }
      if costs.by_teeth[d] <= rest and stock.covers(train, supply) { found.push(train) }
    }
  }

  found
}
