// The rules of NOTES.md, in the terms that the claims use. None of this runs, and it calls none of
// the code that it judges, so that one slip can't change both.
import ./trains { Clearance, Constant, Train }

// a/b × c/d equals the constant over the tooth count, with both sides multiplied out.
pub spec fn is_exact(train: Train, constant: Constant, teeth: Int) -> Bool {
  (train.a * train.c) * (constant.denominator * teeth) == (train.b * train.d) * constant.numerator
}

pub spec fn has_room(train: Train, room: Clearance) -> Bool {
  room.min_wheel <= train.a <= room.max_wheel
    and room.min_wheel <= train.b <= room.max_wheel
    and room.min_wheel <= train.c <= room.max_wheel
    and room.min_wheel <= train.d <= room.max_wheel
    and room.min_first_pair <= train.a + train.b <= room.max_first_pair
    and room.min_second_pair <= train.c + train.d <= room.max_second_pair
    and train.a + train.b >= train.c + room.shaft_margin
    and train.c + train.d >= train.b + room.shaft_margin
}

// The two trains have the same drivers and the same driven wheels, though perhaps in other places.
pub spec fn is_rearranged(one: Train, other: Train) -> Bool {
  ((one.a, one.c) == (other.a, other.c) or (one.a, one.c) == (other.c, other.a))
    and ((one.b, one.d) == (other.b, other.d) or (one.b, one.d) == (other.d, other.b))
}

pub spec fn works(train: Train, teeth: Int, constant: Constant, room: Clearance) -> Bool {
  is_exact(train, constant, teeth) and has_room(train, room)
}

pub spec fn is_listed(train: Train, list: [Train]) -> Bool {
  any listed in list { is_rearranged(listed, train) }
}
