// The slant of a helical gear's teeth, and the one that a differential's wheels cut.
import json { Json }
import sql { Row }
import ./angles { Microdegrees }
import ./fields { Module }
import ./rules
import ./trains { Differential, Train, largest_wheel }

pub type Degrees = Decimal(4) where 1 <= it <= 60
pub type Tolerance = Decimal(4) where 0.0001 <= it <= 0.05

// An idler sets the hand. Those aren't recorded, so it can't change while an order is mounted.
pub type Hand = left | right
pub Hand is Json
pub Hand is Row

pub data Helix is Json { degrees: Degrees, hand: Hand, tolerance_degrees: Tolerance = 0.002 }

pub fn Helix.angle(self) -> Microdegrees { @degrees.units * 100 }

pub fn Helix.tolerance(self) -> Microdegrees { @tolerance_degrees.units * 100 }

// What an order asks of one machine's differential.
pub data Goal { helix: Helix, module_mm: Module, differential: Differential }

// A train's sine is the fraction (a × c × top) / (b × d × bottom).
fn Goal.top(self) -> i128 {
  i128(@module_mm.units * @differential.constant.denominator) * angles.one
}

fn Goal.bottom(self) -> i128 { i128(@differential.constant.numerator * 10_000) }

// Returns the rounded angle that these wheels cut, or none if its sine would be above 1.
pub fn Goal.angle_cut(self, train: Train) -> Microdegrees? {
  claim (result is none) == (rules.sine(train, self) > angles.one)
  claim if result is some(angle) { angle == rules.angle_cut(train, self) }

  sine = (i128(train.a * train.c) * @top()) / (i128(train.b * train.d) * @bottom())
  if sine > angles.one { return none }
  angles.arcsine(Int(sine))
}

pub fn Goal.deviation(self, train: Train) -> Int? {
  ((try @angle_cut(train)) - @helix.angle()).abs()
}

pub fn Goal.is_met_by(self, train: Train) -> Bool {
  claim result == rules.cuts_helix(train, self)

  @deviation(train) is some(deviation) and deviation <= @helix.tolerance()
}

// The sines from `least` up to but not including `limit`.
pub data Band { least: Int, limit: Int } where 0 < least and 0 < limit

// Returns the sines of the angles that are no further than this from the order's.
pub fn Goal.band(self, reach: Int) -> Band {
  require 0 <= reach <= @helix.tolerance()
  claim rules.is_band(result, reach, self)

  Band {
    least: angles.least_sine(@helix.angle() - reach),
    limit: angles.least_sine(@helix.angle() + reach + 1),
  }
}

// The teeth of two wheels, multiplied.
pub type Product = Int where 1 <= it <= largest_wheel * largest_wheel
pub data Products { least: Product, most: Product }

// Returns the values of b × d that put a train in the band, given its a × c.
pub fn Goal.driven_products(self, drivers: Product, band: Band) -> Products? {
  claim every train: Train {
    if train.a * train.c == drivers {
      (band.least <= rules.sine(train, self) < band.limit)
        == (result is some(products) and products.least <= train.b * train.d <= products.most)
    }
  }

  top = i128(drivers) * @top()
  least = top / (i128(band.limit) * @bottom()) + 1
  most = min(top / (i128(band.least) * @bottom()), largest_wheel * largest_wheel)
  prove every train: Train {
    if train.a * train.c == drivers {
      (band.least <= rules.sine(train, self) < band.limit) == (least <= train.b * train.d <= most)
    }
  } by {
    divisors_swap(top, @bottom(), train.b * train.d, band.least)
    divisors_swap(top, @bottom(), train.b * train.d, band.limit)
  }

  if least > most { return none }
  Products { least: Int(least), most: Int(most) }
}

proof fn divisors_swap(top: Int, bottom: Int, driven: Int, sine: Int) {
  require top >= 0, bottom > 0, driven > 0, sine > 0
  claim (top / (driven * bottom) < sine) == (top / (sine * bottom) < driven)
}
