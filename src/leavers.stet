// The members who are known to have evicted themselves.

import ./row { View }
import ./vector { Column, Counter, Vector }

pub data Leavers {
  // How many operations each leaver made in all, by its column. Nobody past the end has left.
  made: List<Counter?> = [],
  // For each leaver whose last view isn't kept, the other authors' operations that it may have had
  // beyond those that are here. There are seldom any, so this is far smaller than the views would
  // be. Earlier versions didn't record it, and it's left out of JSON until it's needed.
  leftovers: List<Vector?>? = none,
}

pub fn Leavers.made_by(self, member: Column) -> Counter? {
  if member < @made.size { @made[member] } else { none }
}

pub fn Leavers.has(self, member: Column) -> Bool { @made_by(member) is not none }

// Whether a member has left, and made no operation beyond these.
pub fn Leavers.has_no_more(self, member: Column, arrived: Vector) -> Bool {
  @made_by(member) is some(made) and made <= arrived.at(member)
}

// The first count stays, since a release may have relied on it. Only a leaver who went back to an
// old save could give another.
pub fn Leavers.add(edit self, member: Column, made: Counter) {
  claim @made_by(member) == ((old self).made_by(member) else made)
  claim every other: Column {
    other == member or @made_by(other) == (old self).made_by(other)
  }

  if @has(member) { return }
  @made.grow_to(member + 1, none)
  @made[member] = made
}

pub fn Leavers.leftovers_of(self, member: Column) -> read Vector? {
  if @leftovers is some(all) and member < all.size { all[member] } else { none }
}

// Records that a leaver had no operations but these.
pub fn Leavers.set_leftovers(edit self, member: Column, had: Vector, arrived: Vector) {
  claim @leftovers_of(member) is some(leftovers) and every author: Column {
    is_left_over = author != member and had.at(author) > arrived.at(author)
    leftovers.at(author) == if is_left_over { had.at(author) } else { 0 }
  }

  claim every other: Column {
    other == member or @leftovers_of(other) == (old self).leftovers_of(other)
  }

  var missing = Vector {}
  for author, counter in had.counters {
    if author != member and counter > arrived.at(author) { missing.raise(author, counter) }
  }

  var all = @leftovers.take() else []
  all.grow_to(member + 1, none)
  all[member] = missing
  @leftovers = all
}

// Whether a member with this view could know of these leavers. It has evicted each of them, and if
// it's one of them, it has made no operation since. Only a leaver has leftovers.
pub spec fn Leavers.agree_with(self, member: Column, view: View) -> Bool {
  are_leftovers_sound = if @leftovers is some(all) {
    every column, slot in all { slot is none or @has(column) }
  } else {
    true
  }

  are_leftovers_sound and every leaver in 0..@made.size {
    if @made_by(leaver) is some(made) {
      view.has_evicted(leaver) and (leaver != member or made == view.seen.at(member))
    }
  }
}
