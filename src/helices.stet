// The slant of a helical gear's teeth.
import json { Json }
import sql { Row }
import ./angles { Microdegrees }

pub type Degrees = Decimal(4) where 1 <= it <= 60
pub type Tolerance = Decimal(4) where 0.0001 <= it <= 0.05

// An idler sets the hand. Those aren't recorded, so it's only shown.
pub type Hand = left | right
pub Hand is Json
pub Hand is Row

pub data Helix is Json { degrees: Degrees, hand: Hand, tolerance_degrees: Tolerance = 0.002 }

pub fn Helix.angle(self) -> Microdegrees { @degrees.units * 100 }
