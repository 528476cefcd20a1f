import json
import random { Rng }
import ./helices { Degrees, Helix, Tolerance }
import ./requests { usual_differential }
import ./samples { choice_of, shelf_with }
import ./shelf { Leeway }
import ./trains { Constant, Differential }

fn usual_goal(degrees: Degrees) -> Goal {
  differential = json.decode<Differential>(usual_differential)
  Goal { helix: Helix { degrees, hand: :right }, module_mm: 2, differential }
}

test "the nearest wheels are chosen, of those that aren't taken" {
  (goal, stock) = (usual_goal(15), shelf_with([30, 37, 45, 48, 55, 60, 75, 80, 85, 90]))
  expect nearest(goal, stock, Supply { taken: [], leeway: :nothing })
    == Train { a: 55, b: 75, c: 90, d: 85 }
  expect nearest(goal, stock, Supply { taken: [75], leeway: :nothing })
    == Train { a: 37, b: 90, c: 85, d: 45 }
  expect nearest(goal, stock, Supply { taken: [90], leeway: :nothing }) is none
}

const largest = 14

fn random_train(edit rng: Rng) -> Train {
  Train {
    a: 1 + rng.below(largest),
    b: 1 + rng.below(largest),
    c: 1 + rng.below(largest),
    d: 1 + rng.below(largest),
  }
}

fn random_shelf(edit rng: Rng) -> Shelf {
  trains = List.filled_by(2 + rng.below(6), _ => random_train(edit rng))
  shelf_with(trains.flat_map(train => [train.a, train.b, train.c, train.d]), [trains[0]])
}

// At 1 degree a tolerance is widest, and at 30 many trains are exact.
fn random_goal(edit rng: Rng) -> Goal {
  degrees = Degrees.units([10_000, 300_000, 10_000 + rng.below(590_001)][rng.below(3)])
  clearance = Clearance {
    min_wheel: 1 + rng.below(3),
    max_wheel: largest - rng.below(3),
    min_first_pair: 2 + rng.below(12),
    max_first_pair: 14 + rng.below(15),
    min_second_pair: 2 + rng.below(12),
    max_second_pair: 14 + rng.below(15),
    shaft_margin: rng.below(8),
  }

  constant = Constant { numerator: 2 + rng.below(30), denominator: 1 + rng.below(2) }
  Goal {
    helix: Helix { degrees, hand: :left, tolerance_degrees: Tolerance.units(1 + rng.below(500)) },
    module_mm: if degrees == 1 { 0.25 } else { 2 },
    differential: Differential { constant, clearance },
  }
}

// Every train that fits and cuts the helix, nearest first.
fn by_trying_all(goal: Goal) -> List<Train> {
  var found = List<Train>()
  for a in 1..=largest {
    for b in 1..=largest {
      for c in 1..=largest {
        for d in 1..=largest {
          train = Train { a, b, c, d }
          if train.fits(goal.differential.clearance) and goal.is_met_by(train) { found.push(train) }
        }
      }
    }
  }

  found.sorted_by(train => (deviation(train, goal), choice_of(train)))
}

test "the search chooses what trying every train does" {
  var rng = random.new(1), finds = 0
  for _ in 0..200 {
    (goal, stock) = (random_goal(edit rng), random_shelf(edit rng))
    all = by_trying_all(goal)
    for leeway in Leeway.all {
      supply = Supply { taken: [1 + rng.below(largest)], leeway }
      found = nearest(goal, stock, supply)
      expect found.map(choice_of)
        == all.first_where(train => stock.covers(train, supply)).map(choice_of)
      if found is some(train) {
        expect all.has(train)
        finds += 1
      }
    }
  }

  expect 100 < finds < 500
}

test "each index train gets the nearest wheels that it leaves, whatever was asked before" {
  var rng = random.new(2), displaced = 0
  for _ in 0..100 {
    (goal, stock) = (random_goal(edit rng), random_shelf(edit rng))
    all = by_trying_all(goal)
    var chooser = Chooser(goal, stock)
    for _ in 0..100 {
      (index, leeway) = (random_train(edit rng), Leeway.all[rng.below(3)])
      expected = all.first_where(
        differential => stock.allows(stock.shortage(Gearing { index, differential }), leeway)
      )
      expect chooser.choose(index, leeway).map(choice_of) == expected.map(choice_of)

      alone = all.first_where(train => stock.covers(train, Supply { taken: [], leeway }))
      if expected is not none and expected != alone { displaced += 1 }
    }
  }

  expect displaced > 500
}
