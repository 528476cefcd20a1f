import ./samples { train }

const room = Clearance {
  min_wheel: 20,
  max_wheel: 100,
  min_first_pair: 60,
  max_first_pair: 150,
  min_second_pair: 70,
  max_second_pair: 160,
  shaft_margin: 15,
}

test "a train cuts only the count that its ratio gives exactly" {
  twenty_four = Constant { numerator: 24 }
  expect train(24, 37, 50, 50).cuts(37, twenty_four)
  expect not train(37, 24, 50, 50).cuts(37, twenty_four)

  // This is within 0.1% of 24/37.
  expect not train(35, 54, 50, 50).cuts(37, twenty_four)
}

expect train(30, 60, 25, 50).cuts(30, Constant { numerator: 15, denominator: 2 })

test "each limit allows its own value, and nothing past it" {
  for (at_limit, past_it) in [
    (train(20, 50, 40, 50), train(19, 50, 40, 50)),
    (train(50, 50, 40, 100), train(50, 50, 40, 101)),
    (train(30, 30, 40, 50), train(30, 29, 40, 50)),
    (train(90, 60, 40, 50), train(91, 60, 40, 50)),
    (train(50, 50, 30, 40), train(50, 50, 30, 39)),
    (train(50, 50, 70, 90), train(50, 50, 70, 91)),
    (train(40, 40, 65, 50), train(40, 40, 66, 50)),
    (train(50, 65, 40, 40), train(50, 66, 40, 40)),
  ] {
    expect at_limit.fits(room) and not past_it.fits(room)
  }
}
