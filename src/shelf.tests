test "items come out once, oldest first, however they went in" {
  var shelf = Shelf<Text>.new()
  shelf.add(3, "c")
  shelf.add(1, "a")
  shelf.add(4, "d")
  shelf.add(1, "b")
  expect shelf.take_through(0) == []
  expect shelf.take_through(3) == ["a", "b", "c"]
  expect shelf.take_through(3) == []
  expect shelf.oldest() == 4
}
