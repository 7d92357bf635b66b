fn view(counter: u8) -> View { View { seen: Vector { counters: [counter] } } }

test "a view isn't confirmed until its operations have arrived" {
  var row = Row.new()
  row.hear(view(3))
  row.confirm(view(2))
  expect row.confirmed == View {}
  row.confirm(view(3))
  expect row.confirmed == view(3)
}

test "stale news takes nothing back" {
  var row = Row.new()
  row.hear(view(3))
  row.hear(view(1))
  expect row.heard == view(3)
}

test "a member whose reports always run ahead is still confirmed" {
  var row = Row.new()
  for arrived in 0..=20 {
    row.hear(view(u8(arrived + 2)))
    row.confirm(view(u8(arrived)))
  }

  expect row.confirmed == view(20)
}
