// A counter for each member, by the member's column.

pub type Counter = Int where it >= 0

// A member's position in a roster. Replicas hear of newcomers in different orders, so each numbers
// the members in its own way.
pub type Column = Size

// Columns past the end count as zero, so a newcomer doesn't make every vector grow.
pub data Vector { counters: List<Counter> = [] }

pub fn Vector.at(self, column: Column) -> Counter {
  if column < @counters.size { @counters[column] } else { 0 }
}

pub spec fn Vector.is_at_least(self, other: Vector) -> Bool {
  every column in 0..other.counters.size { @at(column) >= other.at(column) }
}

// Whether it counts nothing for any column after the first few.
pub spec fn Vector.is_within(self, size: Size) -> Bool {
  every column in size..@counters.size { @at(column) == 0 }
}

pub fn Vector.covers(self, other: Vector) -> Bool {
  claim result == @is_at_least(other)

  for column, counter in other.counters {
    if @at(column) < counter { return false }
  }

  true
}

// Raises one counter, unless it's already that high.
pub fn Vector.raise(edit self, column: Column, counter: Counter) {
  claim @at(column) == max((old self).at(column), counter)
  claim every other: Column { other == column or @at(other) == (old self).at(other) }

  if counter <= @at(column) { return }
  @counters.grow_to(column + 1, 0)
  @counters[column] = counter
}

pub fn Vector.merge(edit self, other: Vector) {
  claim every column: Column { @at(column) == max((old self).at(column), other.at(column)) }

  for next, counter in other.counters { @raise(next, counter) }
}

pub fn Vector.intersect(edit self, other: Vector) {
  claim every column: Column { @at(column) == min((old self).at(column), other.at(column)) }

  for column in 0..@counters.size { @counters[column] = min(@counters[column], other.at(column)) }
}

// Converts a vector from another replica's numbering, given our column for each of theirs.
pub fn Vector.renumbered(self, columns: [Column]) -> Vector {
  claim if are_distinct(columns) {
    every column: Column { result.at(column) == @at_ours(columns, column) }
  }

  var ours = Vector { counters: List.filled(columns.size, 0) }
  for theirs, column in columns { ours.raise(column, @at(theirs)) }

  ours
}

// What another replica's vector counts for one of our columns.
pub spec fn Vector.at_ours(self, columns: [Column], column: Column) -> Int {
  if columns.find(column) is some(theirs) { @at(theirs) } else { 0 }
}

pub spec fn are_distinct(columns: [Column]) -> Bool {
  every theirs, column in columns { columns.find(column) == theirs }
}
