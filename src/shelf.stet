// Which wheels are free: those that the shop owns, less those that are on a machine.
import ./rules
import ./trains { Gearing, Train, Wheel, largest_wheel }

pub type Copies = Int where 1 <= it <= 1000

pub type Shelf {
  pub readonly owned: Map<Wheel, Copies>,
  pub readonly mounted: List<Train>,

  // Counted once, since a search asks about many thousands of trains.
  free_by_teeth: List<Size>,
}
  claim @free_by_teeth.size == largest_wheel + 1
  claim every wheel: Wheel {
    @free_by_teeth[wheel] == rules.free_copies(wheel, @owned, @mounted)
  }

pub fn Shelf.new(take owned: Map<Wheel, Copies>, take mounted: List<Train>) -> Shelf {
  claim identical(result.owned, old owned) and result.mounted == old mounted

  free_by_teeth = List.filled_by(largest_wheel + 1, teeth => {
    Size.of((owned.get(teeth) else 0) - mounted.sum(train => copies_in(train, teeth)))
      else panic("the database refuses to have more copies mounted than are owned")
  })

  Shelf { owned, mounted, free_by_teeth }
}

pub fn copies_in(train: Train, teeth: Int) -> Int {
  Int(train.a == teeth) + Int(train.b == teeth) + Int(train.c == teeth) + Int(train.d == teeth)
}

pub fn Shelf.free(self, wheel: Wheel) -> Size { @free_by_teeth[wheel] }

pub fn Shelf.in_use(self, wheel: Wheel) -> Int { (@owned.get(wheel) else 0) - @free(wheel) }

// What a setup needs beyond the free wheels.
pub type Shortage = nothing | one(Wheel) | several

pub fn Shelf.shortage(self, gearing: Gearing) -> Shortage {
  claim (result is :nothing) == rules.is_on_shelf(gearing, self)
  claim every wheel: Wheel {
    (result == :one(wheel)) == rules.lacks_only(wheel, gearing, self)
  }

  // Mounting a setup that lacks nothing takes no wheel from another machine.
  claim every wheel: Wheel {
    if result is :nothing {
      rules.copies_needed(wheel, gearing) + @mounted.sum(other => rules.copies_used(wheel, other))
        <= (@owned.get(wheel) else 0)
    }
  }

  of_index = @shortage_beside(gearing.index, [])
  differential = gearing.differential else return of_index
  prove every wheel: Wheel {
    @left(wheel, gearing.index.wheels()) == @free(wheel) - rules.copies_used(wheel, gearing.index)
  }

  match (of_index, @shortage_beside(differential, gearing.index.wheels())) {
    (:nothing, other) | (other, :nothing) => other
    else => :several
  }
}

pub proof fn places_do_not_matter(one: Gearing, other: Gearing, stock: Shelf) {
  require rules.is_rearranged(one.index, other.index), one.differential == other.differential
  claim stock.shortage(one) == stock.shortage(other)

  prove every wheel: Wheel {
    rules.copies_needed(wheel, one) == rules.copies_needed(wheel, other)
  }

  prove every wheel: Wheel {
    rules.lacks_only(wheel, one, stock) == rules.lacks_only(wheel, other, stock)
  }
}

// What's left of a wheel once another train has `taken` its own.
pub fn Shelf.left(self, wheel: Wheel, taken: [Wheel]) -> Int {
  @free(wheel) - taken.count(each => each == wheel)
}

fn Shelf.shortage_beside(self, train: Train, taken: [Wheel]) -> Shortage {
  claim (result is :nothing) == every wheel: Wheel {
    rules.copies_used(wheel, train) <= max(@left(wheel, taken), 0)
  }

  claim if result is :one(wheel) {
    rules.copies_used(wheel, train) == max(@left(wheel, taken), 0) + 1 and every other: Wheel {
      other == wheel or rules.copies_used(other, train) <= max(@left(other, taken), 0)
    }
  }

  // Each place on the machine takes a copy, after the places before it have taken theirs.
  Train { a, b, c, d } = train
  lacks_a = @left(a, taken) < 1
  lacks_b = @left(b, taken) < 1 + Int(b == a)
  lacks_c = @left(c, taken) < 1 + Int(c == a) + Int(c == b)
  lacks_d = @left(d, taken) < 1 + Int(d == a) + Int(d == b) + Int(d == c)
  match (lacks_a, lacks_b, lacks_c, lacks_d) {
    (false, false, false, false) => :nothing
    (true, false, false, false) => :one(a)
    (false, true, false, false) => :one(b)
    (false, false, true, false) => :one(c)
    (false, false, false, true) => :one(d)
    else => :several
  }
}

// What a search lets a setup lack.
pub type Leeway = nothing | one_in_use | any_one

pub fn Shelf.allows(self, shortage: Shortage, leeway: Leeway) -> Bool {
  match shortage {
    :nothing => true
    :one(wheel) => leeway is :any_one or (leeway is :one_in_use and @in_use(wheel) > 0)
    :several => false
  }
}

// What a differential may use: the free wheels, less those that the index train has taken, and
// perhaps one more.
pub data Supply { taken: List<Wheel>, leeway: Leeway }

pub fn Shelf.covers(self, train: Train, supply: Supply) -> Bool {
  @allows(@shortage_beside(train, supply.taken), supply.leeway)
}

// A train whose wheels cost more than 1 in all isn't covered, so a search can give up on it early.
pub fn Shelf.cost(self, wheel: Wheel, supply: Supply) -> Size {
  if @left(wheel, supply.taken) >= 1 { return 0 }
  if @allows(:one(wheel), supply.leeway) { 1 } else { 2 }
}
