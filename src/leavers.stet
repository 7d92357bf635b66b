// The members who are known to have evicted themselves.

import ./row { View }
import ./vector { Column, Counter, Vector }

// How many operations each leaver made in all, by its column. Nobody past the end has left.
pub data Leavers { made: List<Counter?> = [] }

pub fn Leavers.made_by(self, member: Column) -> Counter? {
  if member < @made.size { @made[member] } else { none }
}

pub fn Leavers.has(self, member: Column) -> Bool { @made_by(member) is not none }

// Whether a member has left, and made no operation beyond these.
pub fn Leavers.has_no_more(self, member: Column, arrived: Vector) -> Bool {
  @made_by(member) is some(made) and made <= arrived.at(member)
}

// The first count stays, since a release may have relied on it. Only a leaver who went back to an
// old save could give another.
pub fn Leavers.add(edit self, member: Column, made: Counter) {
  claim @made_by(member) == ((old self).made_by(member) else made)
  claim every other: Column {
    other == member or @made_by(other) == (old self).made_by(other)
  }

  if @has(member) { return }
  @made.grow_to(member + 1, none)
  @made[member] = made
}

// Whether a member with this view could know of these leavers. It has evicted each of them, and if
// it's one of them, it has made no operation since.
pub spec fn Leavers.agree_with(self, member: Column, view: View) -> Bool {
  every leaver in 0..@made.size {
    if @made_by(leaver) is some(made) {
      view.has_evicted(leaver) and (leaver != member or made == view.seen.at(member))
    }
  }
}
