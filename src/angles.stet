// Sines and arcsines in whole numbers, so that claims can reason about them. A sine is scaled by
// `one`, and an angle is in millionths of a degree.

pub const one = 1 << 60
const right_angle = 90_000_000

pub type Microdegrees = Int where 0 <= it <= right_angle

type Sine = Int where -one <= it <= one

// This is the only use of floats. It's right to 15 places.
fn sine(microdegrees: F64) -> Sine {
  scaled = (microdegrees / 1e6).to_radians().sin() * F64(one)
  scaled.to_int(-one, one) else panic("a sine is from -1 to 1")
}

pub fn cosine(angle: Microdegrees) -> Sine { sine(F64(right_angle - angle)) }

// Half a millionth of a degree below an angle is where others start to round to it.
fn edge(angle: Microdegrees) -> Sine { sine(F64(angle) - 0.5) }

// The angle with this sine, rounded: the one between whose edge and the next it lies.
pub spec fn angle_of(value: Int) -> Int { angle_between(value, 0, right_angle) }

spec fn angle_between(value: Int, low: Microdegrees, high: Microdegrees) -> Int {
  opaque

  decreases high - low
  claim if low <= high { low <= result <= high }

  if low >= high { return low }
  middle = (low + high + 1) / 2
  if value < edge(middle) {
    angle_between(value, low, middle - 1)
  } else {
    angle_between(value, middle, high)
  }
}

// Unlike F64.asin, bisection can be proved never to give a larger sine a smaller angle, however the
// floats round. A search relies on that to skip trains.
pub fn arcsine(value: Int) -> Microdegrees {
  claim result == angle_of(value)

  var low: Microdegrees = 0, high: Microdegrees = right_angle
  while low < high {
    invariant angle_between(value, low, high) == angle_of(value)

    middle = (low + high + 1) / 2
    if value < edge(middle) { high = middle - 1 } else { low = middle }
  }

  low
}

// Returns the least sine whose angle rounds to this one.
pub fn least_sine(angle: Microdegrees) -> Sine {
  claim every value: Int { (value >= result) == (angle_of(value) >= angle) }

  least = edge(angle)
  if not (arcsine(least - 1) < angle <= arcsine(least)) { panic("the sine rises with the angle") }
  prove every value: Int { (value >= least) == (angle_of(value) >= angle) } by {
    if value >= least {
      never_falls(least, value, 0, right_angle)
    } else {
      never_falls(value, least - 1, 0, right_angle)
    }
  }

  least
}

proof fn never_falls(less: Int, more: Int, low: Microdegrees, high: Microdegrees) {
  require less <= more
  decreases high - low
  claim angle_between(less, low, high) <= angle_between(more, low, high)

  if low < high {
    middle = (low + high + 1) / 2
    never_falls(less, more, low, middle - 1)
    never_falls(less, more, middle, high)
  }
}
