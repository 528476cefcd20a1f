import ./samples { choice_of }

fn room_for(min_wheel: Wheel, max_wheel: Wheel, shaft_margin: Int) -> Clearance {
  Clearance {
    min_wheel,
    max_wheel,
    min_first_pair: 5,
    max_first_pair: 400,
    min_second_pair: 2,
    max_second_pair: 400,
    shaft_margin,
  }
}

test "a prime tooth count needs a wheel with that many teeth" {
  found = exact_trains(127, Constant { numerator: 24 }, room_for(20, 127, 15))
  expect not found.is_empty() and found.all(train => train.b == 127 or train.d == 127)
  expect exact_trains(127, Constant { numerator: 24 }, room_for(20, 126, 15)).is_empty()
}

test "wheels change places if that's the only way that they fit" {
  room = room_for(20, 100, 15)
  (drivers, driven) = (Pair { small: 20, large: 90 }, Pair { small: 30, large: 40 })
  expect arrange(drivers, driven, room) == Train { a: 90, b: 30, c: 20, d: 40 }
  expect arrange(drivers, driven, room_for(20, 100, 31)) is none
}

type Small = Int where 1 <= it <= 12

test "each choice that trying every train finds is listed once" (
  teeth: Small,
  numerator: Small,
  denominator: Small,
  margin: Small,
) {
  (constant, room) = (Constant { numerator, denominator }, room_for(2, 11, margin - 1))
  var expected = Set<List<Int>>()
  for a in 1..=12 {
    for b in 1..=12 {
      for c in 1..=12 {
        for d in 1..=12 {
          train = Train { a, b, c, d }
          if train.cuts(teeth, constant) and train.fits(room) { expected.add(choice_of(train)) }
        }
      }
    }
  }

  expect exact_trains(teeth, constant, room).map(choice_of).sorted() == expected.keys().sorted()
}
