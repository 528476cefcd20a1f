import ./requests { usual_differential }

fn goal(degrees: Degrees, tolerance_degrees: Tolerance = 0.002) -> Goal {
  Goal {
    helix: Helix { degrees, hand: :left, tolerance_degrees },
    module_mm: 2,
    differential: json.decode<Differential>(usual_differential),
  }
}

test "wheels cut the angle whose sine is their ratio times the module, over the constant" {
  expect goal(15).angle_cut(Train { a: 55, b: 75, c: 90, d: 85 }) == 15_000_266
  expect goal(15).angle_cut(Train { a: 37, b: 90, c: 85, d: 45 }) == 15_001_702
  expect goal(15).angle_cut(Train { a: 90, b: 30, c: 40, d: 40 }) == 90_000_000
  expect goal(15).angle_cut(Train { a: 90, b: 30, c: 300, d: 299 }) is none
}

test "an angle may be off by the whole tolerance, on either side, and no more" {
  for_30 = Train { a: 60, b: 40, c: 50, d: 50 }
  expect goal(29.998).is_met_by(for_30) and goal(30.002).is_met_by(for_30)
  expect not goal(29.9979).is_met_by(for_30) and not goal(30.0021).is_met_by(for_30)
}

test "the largest and the smallest sine don't overflow" {
  var extreme = Goal { ..goal(1), module_mm: 100 }
  extreme.differential.constant = trains.Constant { numerator: 1, denominator: 1_000_000 }
  expect extreme.angle_cut(Train { a: 300, b: 1, c: 300, d: 1 }) is none

  extreme.module_mm = 0.0001
  extreme.differential.constant = trains.Constant { numerator: 1_000_000 }
  expect extreme.angle_cut(Train { a: 1, b: 300, c: 1, d: 300 }) == 0
}
