// Sines and arcsines in whole numbers, so that claims can reason about them. A sine is scaled by
// `one`, and an angle is in millionths of a degree.

pub const one = 1 << 60
const right_angle = 90_000_000

pub type Microdegrees = Int where 0 <= it <= right_angle

type Sine = Int where -one <= it <= one

// This is the only use of floats. It's right to 15 places.
fn sine(microdegrees: F64) -> Sine {
  scaled = (microdegrees / 1e6).to_radians().sin() * F64(one)
  scaled.to_int(-one, one) else panic("a sine is from -1 to 1")
}

pub fn cosine(angle: Microdegrees) -> Sine { sine(F64(right_angle - angle)) }
