// Plain values that tests of several modules build.
import ./shelf { Copies, Shelf }
import ./trains { Train, Wheel }

pub fn train(a: Wheel, b: Wheel, c: Wheel, d: Wheel) -> Train { Train { a, b, c, d } }

// The drivers and then the driven wheels, smaller first, whichever places they're in.
pub fn choice_of(train: Train) -> List<Int> {
  [min(train.a, train.c), max(train.a, train.c), min(train.b, train.d), max(train.b, train.d)]
}

// The shop owns one copy of a wheel for each time that it's listed.
pub fn shelf_with(wheels: [Wheel], mounted: List<Train> = []) -> Shelf {
  var owned = Map<Wheel, Copies>()
  for wheel in wheels { owned[wheel] = wheels.count(each => each == wheel) }
  Shelf(owned, mounted)
}
