// Finds the wheels for a machine's differential. Millions of trains can be within a tolerance, so
// unlike index wheels, they're never all listed.
import ./helices { Band, Goal, Products }
import ./rules
import ./shelf { Leeway, Shelf, Supply }
import ./trains { Clearance, Gearing, Train, Wheel, largest_wheel }

// Gives each index train the nearest differential wheels that complete it, if any do, until there
// are `limit` gearings.
pub fn pair_up(
  exact: [Train],
  goal: Goal,
  stock: Shelf,
  leeway: Leeway,
  limit: Size,
) -> List<Gearing> {
  proved require rules.is_in_order(exact)
  claim rules.is_in_index_order(result)
  claim every gearing in result {
    exact.has(gearing.index) and is_best_completion(gearing, goal, stock, leeway)
  }

  claim every index in exact, train: Train {
    if completes(train, index, goal, stock, leeway) {
      (any listed in result { listed.index == index })
        or (result.size == limit
          and limit < exact.size
          and every listed in result { rules.rank(listed.index) < rules.rank(index) })
    }
  }

  var chooser = Chooser(goal, stock), found = List<Gearing>()
  for at, index in exact {
    invariant every gearing in found { exact[..at].has(gearing.index) }

    // No index train so far has been left out.
    invariant every done in exact[..at], train: Train {
      if completes(train, done, goal, stock, leeway) {
        any listed in found { listed.index == done }
      }
    }

    if found.size == limit { break }
    differential = chooser.choose(index, leeway) else continue
    found.push(Gearing { index, differential })
  }

  found
}

pub spec fn is_best_completion(gearing: Gearing, goal: Goal, stock: Shelf, leeway: Leeway) -> Bool {
  gearing.differential is some(best)
    and completes(best, gearing.index, goal, stock, leeway)
    and every train: Train {
      if completes(train, gearing.index, goal, stock, leeway) {
        rules.distance(best, goal) <= rules.distance(train, goal)
      }
    }
}

// Chooses differential wheels for one index train after another. A machine may have 200,000 of
// those, but they need only a few dozen searches between them.
type Chooser { goal: Goal, stock: Shelf, known: Map<Supply, Train?> }
  claim every supply, found in @known { is_best_in_supply(found, @goal, @stock, supply) }

fn Chooser.new(take goal: Goal, take stock: Shelf) -> Chooser {
  Chooser { goal, stock, known: Map() }
}

// The two trains together cut the helix, and lack no more than the leeway allows.
pub spec fn completes(
  differential: Train,
  index: Train,
  goal: Goal,
  stock: Shelf,
  leeway: Leeway,
) -> Bool {
  rules.meets(differential, goal)
    and stock.allows(stock.shortage(Gearing { index, differential }), leeway)
}

fn Chooser.choose(edit self, index: Train, leeway: Leeway) -> Train? {
  claim if result is some(best) { completes(best, index, @goal, @stock, leeway) }
  claim every train: Train {
    if completes(train, index, @goal, @stock, leeway) {
      result is some(best) and rules.distance(best, @goal) <= rules.distance(train, @goal)
    }
  }

  shortage = @stock.shortage(Gearing { index })
  if not @stock.allows(shortage, leeway) { return none }
  @nearest_beside(index.wheels(), if shortage is :nothing { leeway } else { :nothing })
}

// Starts from the whole shelf, and only holds back an index wheel that the nearest train competes
// for. Most index trains compete for none, and the rest for the same few.
fn Chooser.nearest_beside(edit self, taken: [Wheel], leeway: Leeway) -> Train? {
  claim is_best_in_supply(result, @goal, @stock, Supply { taken, leeway })

  var supply = Supply { taken: [], leeway }
  loop {
    invariant every wheel: Wheel {
      @stock.left(wheel, taken) <= @stock.left(wheel, supply.taken)
    }

    best = try @search(supply)
    contested = best.wheels().first_where(wheel => {
      @stock.left(wheel, taken)
        < min(shelf.copies_in(best, wheel), @stock.left(wheel, supply.taken))
    }) else return best

    supply.taken.push(contested)
  }
}

fn Chooser.search(edit self, supply: Supply) -> Train? {
  claim is_best_in_supply(result, @goal, @stock, supply)

  if @known.get(supply) is some(found) { return found }
  found = nearest(@goal, @stock, supply)
  @known[supply] = found
  found
}

spec fn would_do(train: Train, goal: Goal, stock: Shelf, supply: Supply) -> Bool {
  rules.meets(train, goal) and stock.covers(train, supply)
}

// No train that the supply covers cuts a nearer angle, and there's none only if no train would do.
spec fn is_best_in_supply(found: Train?, goal: Goal, stock: Shelf, supply: Supply) -> Bool {
  (if found is some(best) { would_do(best, goal, stock, supply) }) and every train: Train {
    if would_do(train, goal, stock, supply) {
      found is some(best) and rules.distance(best, goal) <= rules.distance(train, goal)
    }
  }
}

data Span { least: Int, most: Int }

// Shelf.cost for each wheel, worked out once for a search. `spans` has the smallest and the largest
// wheel that cost nothing, and then the same for those that cost at most 1.
type Costs { by_teeth: List<Size>, spans: [Span; 2] }
  claim @by_teeth.size == largest_wheel + 1
  claim every wheel: Wheel {
    (@by_teeth[wheel] > 0 or @spans[0].least <= wheel <= @spans[0].most)
      and (@by_teeth[wheel] > 1 or @spans[1].least <= wheel <= @spans[1].most)
  }

spec fn are_costs(costs: Costs, stock: Shelf, supply: Supply) -> Bool {
  every wheel: Wheel { costs.by_teeth[wheel] == stock.cost(wheel, supply) }
}

fn Costs.new(stock: Shelf, supply: Supply) -> Costs {
  claim are_costs(result, stock, supply)

  var by_teeth: List<Size> = [2], spans = [Span { least: largest_wheel, most: 0 }; 2]
  for wheel in 1..largest_wheel + 1 {
    invariant by_teeth.size == wheel
    invariant every done in 1..wheel {
      by_teeth[done] == stock.cost(done, supply)
        and (by_teeth[done] > 0 or spans[0].least <= done <= spans[0].most)
        and (by_teeth[done] > 1 or spans[1].least <= done <= spans[1].most)
    }

    cost = stock.cost(wheel, supply)
    by_teeth.push(cost)
    if cost == 0 {
      spans[0] = Span { least: min(spans[0].least, wheel), most: wheel }
    }

    if cost <= 1 {
      spans[1] = Span { least: min(spans[1].least, wheel), most: wheel }
    }
  }

  Costs { by_teeth, spans }
}

spec fn comes_before(train: Train, small: Int, large: Int) -> Bool {
  (min(train.a, train.c), max(train.a, train.c)) < (small, large)
}

spec fn is_best_so_far(
  small: Int,
  large: Int,
  found: Train?,
  goal: Goal,
  stock: Shelf,
  supply: Supply,
) -> Bool {
  (if found is some(best) {
    would_do(best, goal, stock, supply) and comes_before(best, small, large)
  })
    and every train: Train {
      if would_do(train, goal, stock, supply) and comes_before(train, small, large) {
        found is some(best) and rules.distance(best, goal) <= rules.distance(train, goal)
      }
    }
}

spec fn reach_after(best: Train?, goal: Goal) -> Int {
  if best is some(train) { rules.deviation(train, goal) - 1 } else { goal.helix.tolerance() }
}

// Drivers are tried in the order that settles ties. So each find narrows the band to the angles
// that are nearer still, and soon most drivers have no driven wheels to try.
fn nearest(goal: Goal, stock: Shelf, supply: Supply) -> Train? {
  claim is_best_in_supply(result, goal, stock, supply)

  (room, costs) = (goal.differential.clearance, Costs(stock, supply))
  var best: Train? = none, band = goal.band(goal.helix.tolerance())
  for small in room.min_wheel..room.max_wheel + 1 {
    invariant is_best_so_far(small, small, best, goal, stock, supply)
    invariant rules.is_band(band, reach_after(best, goal), goal)

    for large in small..room.max_wheel + 1 {
      invariant is_best_so_far(small, large, best, goal, stock, supply)
      invariant rules.is_band(band, reach_after(best, goal), goal)

      train = nearest_with(small, large, band, goal, stock, supply, costs) else continue
      reach = deviation(train, goal) - 1
      if reach < 0 { return train }
      best = train
      band = goal.band(reach)
    }
  }

  best
}

spec fn is_candidate(
  train: Train,
  small: Wheel,
  large: Wheel,
  band: Band,
  goal: Goal,
  stock: Shelf,
  supply: Supply,
) -> Bool {
  (min(train.a, train.c), max(train.a, train.c)) == (small, large)
    and band.least <= rules.sine(train, goal) < band.limit
    and rules.has_room(train, goal.differential.clearance)
    and stock.covers(train, supply)
}

// Returns the nearest train in the band that has these two drivers.
fn nearest_with(
  small: Wheel,
  large: Wheel,
  band: Band,
  goal: Goal,
  stock: Shelf,
  supply: Supply,
  costs: Costs,
) -> Train? {
  proved require are_costs(costs, stock, supply)
  proved require goal.differential.clearance.min_wheel <= small <= large
  proved require large <= goal.differential.clearance.max_wheel
  claim if result is some(best) { is_candidate(best, small, large, band, goal, stock, supply) }
  claim every train: Train {
    if is_candidate(train, small, large, band, goal, stock, supply) {
      result is some(best) and rules.distance(best, goal) <= rules.distance(train, goal)
    }
  }

  // Skipping trains by their cost loses none that the shelf covers.
  prove every train: Train {
    if stock.covers(train, supply) { is_affordable(train, costs) }
  }

  if costs.by_teeth[small] + costs.by_teeth[large] > 1 { return none }
  (room, products) = (goal.differential.clearance, try goal.driven_products(small * large, band))
  affordable = trains_with(small, large, products, room, costs)
    + trains_with(large, small, products, room, costs)
  found = affordable.filter(train => stock.covers(train, supply))
  prove every train: Train {
    found.has(train) == is_candidate(train, small, large, band, goal, stock, supply)
  }

  found.min_by(each => (deviation(each, goal), min(each.b, each.d), max(each.b, each.d)))
}

fn deviation(train: Train, goal: Goal) -> Int {
  claim result == rules.deviation(train, goal)

  goal.deviation(train) else panic("a train that's in a band cuts an angle")
}

spec fn is_affordable(train: Train, costs: Costs) -> Bool {
  costs.by_teeth[train.a]
      + costs.by_teeth[train.b]
      + costs.by_teeth[train.c]
      + costs.by_teeth[train.d]
    <= 1
}

spec fn is_sought(
  train: Train,
  a: Wheel,
  c: Wheel,
  products: Products,
  room: Clearance,
  costs: Costs,
) -> Bool {
  (train.a, train.c) == (a, c)
    and products.least <= train.b * train.d <= products.most
    and rules.has_room(train, room)
    and is_affordable(train, costs)
}

// Returns every train with these drivers and one of these products that fits, and costs at most 1.
fn trains_with(
  a: Wheel,
  c: Wheel,
  products: Products,
  room: Clearance,
  costs: Costs,
) -> List<Train> {
  proved require room.min_wheel <= min(a, c) and max(a, c) <= room.max_wheel
  claim every train: Train {
    result.has(train) == is_sought(train, a, c, products, room, costs)
  }

  budget = 1 - costs.by_teeth[a] - costs.by_teeth[c]
  span = costs.spans.get(budget) else return []
  (least, most) = (max(room.min_wheel, span.least), min(room.max_wheel, span.most))
  least_b = max(least, max(room.min_first_pair, c + room.shaft_margin) - a)
  most_b = min(most, room.max_first_pair - a)
  least_d = max(least, max(room.min_second_pair, least_b + room.shaft_margin) - c)
  most_d = min(most, room.max_second_pair - c)
  prove every train: Train {
    if is_sought(train, a, c, products, room, costs) {
      least_b <= train.b <= most_b and least_d <= train.d <= most_d
    }
  }

  if least_d > most_d { return [] }

  var found = List<Train>()
  of_b = factors(products, least_d, most_d)
  for b in max(least_b, of_b.least)..min(most_b, of_b.most) + 1 {
    invariant every train: Train {
      found.has(train) == (is_sought(train, a, c, products, room, costs) and train.b < b)
    }

    rest = budget - costs.by_teeth[b]
    if rest < 0 { continue }
    of_d = factors(products, b, b)
    for d in max(max(least_d, b + room.shaft_margin - c), of_d.least)..min(most_d, of_d.most) + 1 {
      invariant every train: Train {
        found.has(train)
          == (is_sought(train, a, c, products, room, costs) and (train.b, train.d) < (b, d))
      }

      if costs.by_teeth[d] <= rest { found.push(Train { a, b, c, d }) }
    }
  }

  found
}

// Returns the sizes that could give one of these products, with a wheel from `least` to `most`.
fn factors(products: Products, least: Wheel, most: Wheel) -> Span {
  claim every wheel: Wheel, other: Wheel {
    if least <= other <= most and products.least <= wheel * other <= products.most {
      result.least <= wheel <= result.most
    }
  }

  claim every wheel: Wheel {
    (result.least <= wheel <= result.most)
      == (products.least <= most * wheel and least * wheel <= products.most)
  }

  Span { least: products.least.ceil_div(most), most: products.most / least }
}
