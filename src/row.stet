// One row of the matrix: what this replica knows about one other member.

import bytes { Bytes }
import json { Json }
import ./vector { Column, Vector }

// What one member knew at one moment.
pub data View {
  seen: Vector = Vector {},     // How many operations it had from each member.
  evicted: Vector = Vector {},  // 1 for each member that it knew to be evicted.
}

pub fn View.has_evicted(self, member: Column) -> Bool { @evicted.at(member) > 0 }

pub spec fn View.is_at_least(self, other: View) -> Bool {
  @seen.is_at_least(other.seen) and @evicted.is_at_least(other.evicted)
}

// Whether it could be a view of a group of this size.
pub spec fn View.fits(self, size: Size) -> Bool {
  @seen.is_within(size)
    and @evicted.is_within(size)
    and every column in 0..@evicted.counters.size { @evicted.at(column) <= 1 }
}

pub fn View.covers(self, other: View) -> Bool {
  claim result == @is_at_least(other)

  @seen.covers(other.seen) and @evicted.covers(other.evicted)
}

pub fn View.merge(edit self, other: View) {
  claim @is_at_least(old self) and @is_at_least(other)

  @seen.merge(other.seen)
  @evicted.merge(other.evicted)
}

pub fn View.renumbered(self, columns: [Column]) -> View {
  View { seen: @seen.renumbered(columns), evicted: @evicted.renumbered(columns) }
}

// Hearing that a member has seen an operation isn't enough to forget it, since the news can
// overtake what the member did beforehand. So a view counts only once all of it has arrived here.
pub type Row {
  // The member's latest view that we've heard of.
  pub readonly heard: View = View {},
  // An earlier view that we're catching up with. Without it, a busy member whose reports always
  // run ahead of its operations would never be confirmed.
  pub readonly awaited: View = View {},
  // A view that we've caught up with.
  pub readonly confirmed: View = View {},
}
  claim @heard.is_at_least(@awaited) and @awaited.is_at_least(@confirmed)

pub Row is Json, Bytes

pub fn Row.new() -> Row { Row {} }

pub fn Row.hear(edit self, view: View) {
  claim @heard.is_at_least(view) and @confirmed == old @confirmed

  @heard.merge(view)
}

// Whether this is an earlier row with the news of one more view.
pub spec fn Row.has_heard(self, earlier: Row, view: View) -> Bool {
  earlier.has_view(@awaited) and earlier.has_view(@confirmed) and every column: Column {
    @heard.seen.at(column) == max(earlier.heard.seen.at(column), view.seen.at(column))
      and @heard.evicted.at(column)
        == max(earlier.heard.evicted.at(column), view.evicted.at(column))
  }
}

// Whether this is an earlier row with no news, whose latest view is confirmed if it has all
// arrived.
pub spec fn Row.has_caught_up(self, earlier: Row, own: View) -> Bool {
  @heard == earlier.heard
    and earlier.has_view(@awaited)
    and earlier.has_view(@confirmed)
    and if own.is_at_least(@heard) { @confirmed == @heard }
}

pub spec fn Row.has_view(self, view: View) -> Bool {
  view == @heard or view == @awaited or view == @confirmed
}

// Confirms the latest view that this replica's own view covers.
pub fn Row.confirm(edit self, own: View) {
  claim @heard == old @heard
  claim @confirmed == old @confirmed or own.is_at_least(@confirmed)
  claim if own.is_at_least(@heard) { @confirmed == @heard }

  if own.covers(@heard) {
    @confirmed = @heard
  } else if own.covers(@awaited) {
    @confirmed = @awaited
  } else {
    return
  }

  @awaited = @heard
}
