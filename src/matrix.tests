fn view(take counters: List<Counter>) -> View { View { seen: Vector { counters } } }

test "the safe point is what the slowest member has seen" {
  var matrix = Matrix.new(0, 3)
  matrix.see(0, 5)
  matrix.hear(1, view([4]))
  matrix.advance()
  expect matrix.safe.at(0) == 0

  matrix.hear(2, view([2]))
  matrix.advance()
  expect matrix.safe.at(0) == 2
}

test "the safe point waits for an operation that a report overtook" {
  var matrix = Matrix.new(0, 2)
  matrix.see(0, 1)
  matrix.hear(1, view([1, 1]))
  matrix.advance()
  expect matrix.safe.at(0) == 0

  matrix.see(1, 1)
  matrix.advance()
  expect matrix.safe.counters == [1, 1]
}

test "newer news doesn't undo a view that had already arrived" {
  var matrix = Matrix.new(0, 2)
  matrix.see(0, 2)
  matrix.hear(1, view([1]))
  matrix.hear(1, view([2, 1]))
  matrix.advance()
  expect matrix.safe.at(0) == 1
}
