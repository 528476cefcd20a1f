import ./samples { train }

fn owned() -> Map<Wheel, Copies> { Map.of_pairs([(20, 1), (30, 1), (40, 2), (50, 1), (60, 1)]) }

test "a train needs a copy of a wheel for each place that it's in" {
  shelf = Shelf(owned(), [])
  expect shelf.shortage(Gearing { index: train(20, 40, 40, 50) }) == :nothing
  expect shelf.shortage(Gearing { index: train(20, 30, 30, 50) }) == :one(30)
  expect shelf.shortage(Gearing { index: train(40, 40, 40, 50) }) == :one(40)
  expect shelf.shortage(Gearing { index: train(20, 37, 40, 50) }) == :one(37)
  expect shelf.shortage(Gearing { index: train(20, 37, 37, 50) }) == :several
  expect shelf.shortage(Gearing { index: train(20, 20, 37, 50) }) == :several
}

test "a wheel that's on a machine isn't free" {
  shelf = Shelf(owned(), [train(20, 40, 50, 60)])
  expect (shelf.free(40), shelf.in_use(40)) == (1, 1)
  expect (shelf.free(37), shelf.in_use(37)) == (0, 0)
  expect shelf.shortage(Gearing { index: train(30, 40, 40, 50) }) == :several
}

test "both trains draw on the same copies" {
  shelf = Shelf(Map.of_pairs([(20, 1), (30, 1), (40, 4), (50, 1), (60, 1)]), [])
  for (index, differential, expected) in [
    (train(20, 40, 40, 50), train(30, 40, 40, 60), Shortage.nothing),
    (train(20, 40, 40, 50), train(30, 40, 40, 50), Shortage.one(50)),
    (train(20, 40, 40, 50), train(30, 40, 40, 40), Shortage.one(40)),
    (train(20, 40, 40, 37), train(30, 40, 40, 60), Shortage.one(37)),
    (train(20, 40, 40, 37), train(30, 40, 40, 37), Shortage.several),
    (train(20, 40, 40, 37), train(20, 40, 40, 60), Shortage.several),
  ] {
    expect shelf.shortage(Gearing { index, differential }) == expected
  }
}
