test "a missing column counts as zero" {
  short = Vector { counters: [2] }
  padded = Vector { counters: [2, 0, 0] }
  expect short.at(5) == 0
  expect short.covers(padded) and padded.covers(short)
  expect not short.covers(Vector { counters: [2, 1] })
}

test "a counter is never lowered by raising it" {
  var vector = Vector {}
  vector.raise(2, 7)
  vector.raise(2, 3)
  expect vector.counters == [0, 0, 7]
}

test "merging keeps the higher counters, and intersecting keeps the lower ones" {
  other = Vector { counters: [3, 2, 9] }
  var merged = Vector { counters: [1, 5] }, common = Vector { counters: [1, 5] }
  merged.merge(other)
  common.intersect(other)
  expect merged.counters == [3, 5, 9]
  expect common.counters == [1, 2]
}

expect Vector { counters: [5, 6] }.renumbered([2, 0, 1]).counters == [6, 0, 5]
