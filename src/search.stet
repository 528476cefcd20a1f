// Finds the trains that a machine could use, whatever is on the shelf.
import ./rules
import ./trains { Clearance, Constant, ToothCount, Train, Wheel }

// Two drivers, or two driven wheels. The ratio is the same whichever comes first.
data Pair { small: Wheel, large: Wheel }

spec fn drivers_of(train: Train) -> Pair {
  Pair { small: min(train.a, train.c), large: max(train.a, train.c) }
}

spec fn driven_of(train: Train) -> Pair {
  Pair { small: min(train.b, train.d), large: max(train.b, train.d) }
}

spec fn is_before(pair: Pair, small: Int, large: Int) -> Bool {
  pair.small < small or (pair.small == small and pair.large < large)
}

// Each pair has its smaller wheel first, and that grows from each pair to the next.
spec fn is_rising(pairs: [Pair]) -> Bool {
  (every pair in pairs { pair.small <= pair.large })
    and every later in 0..pairs.size, earlier in 0..later {
      pairs[earlier].small < pairs[later].small
    }
}

// Returns one train for each choice of drivers and driven wheels that gives the ratio and fits.
// The smallest drivers come first.
pub fn exact_trains(teeth: ToothCount, constant: Constant, room: Clearance) -> List<Train> {
  claim every train in result { rules.works(train, teeth, constant, room) }
  claim every train: Train {
    if rules.works(train, teeth, constant, room) { rules.is_listed(train, result) }
  }

  claim rules.is_in_order(result)

  var found = List<Train>()
  for small in room.min_wheel..room.max_wheel + 1 {
    invariant rules.is_in_order(found)

    for large in small..room.max_wheel + 1 {
      invariant every train in found { is_before(drivers_of(train), small, large) }
      invariant every train: Train {
        is_done = is_before(drivers_of(train), small, large)
        if rules.works(train, teeth, constant, room) and is_done { rules.is_listed(train, found) }
      }

      found.append(trains_driven_by(Pair { small, large }, teeth, constant, room))
    }
  }

  found
}

fn trains_driven_by(
  drivers: Pair,
  teeth: ToothCount,
  constant: Constant,
  room: Clearance,
) -> List<Train> {
  proved require drivers.small <= drivers.large
  claim rules.is_in_order(result)
  claim every train in result { drivers_of(train) == drivers }
  claim every train in result { rules.works(train, teeth, constant, room) }
  claim every train: Train {
    if rules.works(train, teeth, constant, room) and drivers_of(train) == drivers {
      rules.is_listed(train, result)
    }
  }

  pairs = driven_pairs(drivers, teeth, constant, room.max_wheel)
  prove every train: Train {
    if rules.works(train, teeth, constant, room) and drivers_of(train) == drivers {
      gives_ratio(drivers, driven_of(train), teeth, constant) and pairs.has(driven_of(train))
    }
  }

  pairs.filter_map(driven => arrange(drivers, driven, room))
}

spec fn gives_ratio(drivers: Pair, driven: Pair, teeth: Int, constant: Constant) -> Bool {
  (drivers.small * drivers.large) * (constant.denominator * teeth)
    == (driven.small * driven.large) * constant.numerator
}

fn driven_pairs(
  drivers: Pair,
  teeth: ToothCount,
  constant: Constant,
  largest: Wheel,
) -> List<Pair> {
  claim is_rising(result)
  claim every pair in result { gives_ratio(drivers, pair, teeth, constant) }
  claim every pair: Pair {
    if pair.small <= pair.large <= largest and gives_ratio(drivers, pair, teeth, constant) {
      result.has(pair)
    }
  }

  scaled = (drivers.small * drivers.large) * (constant.denominator * teeth)
  if scaled % constant.numerator != 0 { return [] }
  pairs_with_product(scaled / constant.numerator, largest)
}

fn pairs_with_product(product: Int, largest: Wheel) -> List<Pair> {
  require product > 0
  claim is_rising(result)
  claim every pair in result { pair.small * pair.large == product }
  claim every pair: Pair {
    if pair.small <= pair.large <= largest and pair.small * pair.large == product {
      result.has(pair)
    }
  }

  var pairs = List<Pair>()
  for small in product.ceil_div(largest)..largest + 1 {
    invariant every pair in pairs { pair.small < small }
    invariant every pair: Pair {
      if pair.small < small and pair.large <= largest and pair.small * pair.large == product {
        pairs.has(pair)
      }
    }

    if small * small > product { break }
    if product % small == 0 { pairs.push(Pair { small, large: product / small }) }
  }

  pairs
}

// Returns the first of the four ways to mount these wheels that fits.
fn arrange(drivers: Pair, driven: Pair, room: Clearance) -> Train? {
  claim if result is some(train) {
    rules.has_room(train, room)
      and train.a * train.c == drivers.small * drivers.large
      and train.b * train.d == driven.small * driven.large
  }

  claim if result is some(train)
      and drivers.small <= drivers.large
      and driven.small <= driven.large {
    drivers_of(train) == drivers and driven_of(train) == driven
  }

  claim every train: Train {
    if rules.has_room(train, room) and drivers_of(train) == drivers and driven_of(train) == driven {
      result is some(chosen) and rules.is_rearranged(chosen, train)
    }
  }

  ways = [
    Train { a: drivers.small, b: driven.small, c: drivers.large, d: driven.large },
    Train { a: drivers.small, b: driven.large, c: drivers.large, d: driven.small },
    Train { a: drivers.large, b: driven.small, c: drivers.small, d: driven.large },
    Train { a: drivers.large, b: driven.large, c: drivers.small, d: driven.small },
  ]

  ways.first_where(train => train.fits(room))
}
