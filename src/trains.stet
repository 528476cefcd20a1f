// A train of four change gears, and what a machine asks of one.
import json { Json }
import sql { Row }
import ./rules

pub const largest_wheel = 300

// A wheel is known by its number of teeth.
pub type Wheel = Int where 1 <= it <= largest_wheel

// a drives b, which turns c on the same stud, and c drives d. So the ratio is a/b × c/d.
pub data Train is Json, Row { a: Wheel, b: Wheel, c: Wheel, d: Wheel }

pub fn Train.wheels(self) -> [Wheel; 4] { [@a, @b, @c, @d] }

// All of a setup's wheels. The index train sets the tooth count, and the differential's the helix.
pub data Gearing { index: Train, differential: Train? = none }

// How many teeth a customer's gear has.
pub type ToothCount = Int where 1 <= it <= 10_000

pub type Term = Int where 1 <= it <= 1_000_000

// A machine's ratio constant. Most are whole numbers.
pub data Constant is Json { numerator: Term, denominator: Term = 1 }

pub Constant is Row {
  numerator as "constant_numerator"
  denominator as "constant_denominator"
}

pub type PairTeeth = Int where 2 <= it <= 2 * largest_wheel
pub type Margin = Int where 0 <= it <= largest_wheel

// The room for a machine's wheels. They all have one tooth size, so it's measured in teeth.
pub data Clearance is Json, Row {
  min_wheel: Wheel,
  max_wheel: Wheel,

  // The teeth of a meshing pair add up to the distance between its two shafts.
  min_first_pair: PairTeeth,
  max_first_pair: PairTeeth,
  min_second_pair: PairTeeth,
  max_second_pair: PairTeeth,

  // What keeps c clear of a's shaft, and b clear of d's.
  shaft_margin: Margin,
}
  where min_wheel <= max_wheel
      and min_first_pair <= max_first_pair
      and min_second_pair <= max_second_pair, "has a minimum that's above its maximum"

// A second train, which turns the blank a little further as the hob is fed, and so cuts a helix.
pub data Differential is Json { constant: Constant, clearance: Clearance }

pub fn Train.cuts(self, teeth: ToothCount, constant: Constant) -> Bool {
  claim result == rules.is_exact(self, constant, teeth)

  @a * @c * constant.denominator * teeth == @b * @d * constant.numerator
}

pub fn Train.fits(self, room: Clearance) -> Bool {
  claim result == rules.has_room(self, room)

  (first_pair, second_pair) = (@a + @b, @c + @d)
  min(min(@a, @b), min(@c, @d)) >= room.min_wheel
    and max(max(@a, @b), max(@c, @d)) <= room.max_wheel
    and room.min_first_pair <= first_pair <= room.max_first_pair
    and room.min_second_pair <= second_pair <= room.max_second_pair
    and first_pair - @c >= room.shaft_margin
    and second_pair - @b >= room.shaft_margin
}
