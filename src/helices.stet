// The slant of a helical gear's teeth, and the one that a differential's wheels cut.
import json { Json }
import sql { Row }
import ./angles { Microdegrees }
import ./fields { Module }
import ./rules
import ./trains { Differential, Train }

pub type Degrees = Decimal(4) where 1 <= it <= 60
pub type Tolerance = Decimal(4) where 0.0001 <= it <= 0.05

// An idler sets the hand. Those aren't recorded, so it's only shown.
pub type Hand = left | right
pub Hand is Json
pub Hand is Row

pub data Helix is Json { degrees: Degrees, hand: Hand, tolerance_degrees: Tolerance = 0.002 }

pub fn Helix.angle(self) -> Microdegrees { @degrees.units * 100 }

pub fn Helix.tolerance(self) -> Microdegrees { @tolerance_degrees.units * 100 }

// What an order asks of one machine's differential.
pub data Goal { helix: Helix, module_mm: Module, differential: Differential }

// A train's sine is the fraction (a × c × top) / (b × d × bottom).
fn Goal.top(self) -> i128 {
  i128(@module_mm.units * @differential.constant.denominator) * angles.one
}

fn Goal.bottom(self) -> i128 { i128(@differential.constant.numerator * 10_000) }

// Returns the rounded angle that these wheels cut, or none if its sine would be above 1.
pub fn Goal.angle_cut(self, train: Train) -> Microdegrees? {
  claim (result is none) == (rules.sine(train, self) > angles.one)
  claim if result is some(angle) { angle == rules.angle_cut(train, self) }

  sine = (i128(train.a * train.c) * @top()) / (i128(train.b * train.d) * @bottom())
  if sine > angles.one { return none }
  angles.arcsine(Int(sine))
}

pub fn Goal.deviation(self, train: Train) -> Int? {
  ((try @angle_cut(train)) - @helix.angle()).abs()
}

pub fn Goal.is_met_by(self, train: Train) -> Bool {
  claim result == rules.cuts_helix(train, self)

  @deviation(train) is some(deviation) and deviation <= @helix.tolerance()
}
