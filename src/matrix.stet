// What this replica knows that each member has seen, and the safe point that follows from it.

part matrix/hearing, matrix/safe_point, matrix/settling

import bytes { Bytes }
import json { Json }
import ./leavers { Leavers, News }
import ./row { Row, View }
import ./vector { Column, Counter, Vector, are_distinct }

pub type Matrix {
  pub readonly me: Column,
  pub readonly own: View,
  // A row for each other member, until its eviction is settled. The safe point waits for all of
  // them, except leavers that it's done with.
  pub readonly rows: List<Row?>,
  // How many of each member's operations are safe to forget.
  pub readonly safe: Vector,
  // Those of the evicted members who evicted themselves. Earlier versions' saves have none.
  pub readonly leavers: Leavers = Leavers {},
}
  claim @me < @rows.size and @rows[@me] is none
  claim every column, row in @rows { row is not none or column == @me or @own.has_evicted(column) }
  claim every slot in @rows {
    if slot is some(row) { @own.is_at_least(row.confirmed) }
  }
  claim @own.seen.is_at_least(@safe)

pub Matrix is Json, Bytes

pub fn Matrix.new(me: Column, size: Size) -> Matrix {
  require me < size

  rows: List<Row?> =
    List.filled_by(size, column => if column == me { none } else { some(Row.new()) })
  Matrix { me, own: View {}, rows, safe: Vector {} }
}

// A member's latest view that this replica knows of.
pub fn Matrix.view_of(self, member: Column) -> read View? {
  require member < @rows.size

  if member == @me { @own } else { @rows[member]?.heard }
}

// Whether a member has left, and all of the operations that it counted then are here, so that the
// safe point doesn't wait for it. If it left from an old save, uncounted ones can still arrive.
pub fn Matrix.is_done_with(self, member: Column) -> Bool {
  @leavers.counted_no_more(member, @own.seen)
}

// Counters that cover the other authors' operations that a leaver had and that aren't here.
pub fn Matrix.had_by(self, leaver: Column) -> read Vector? { @leavers.had_by(leaver, @rows) }

// Whether its views agree with each other, and count nothing for a member who doesn't exist yet.
// Otherwise the next newcomer would start with operations that it never made, or as evicted.
pub spec fn Matrix.is_consistent(self) -> Bool {
  @own.fits(@rows.size) and every slot in @rows {
    if slot is some(row) { @could_have_heard(row.heard) }
  }
}

// Nobody has more of our operations than we've made, and we know of each eviction that we hear of.
spec fn Matrix.could_have_heard(self, view: View) -> Bool {
  view.seen.is_within(@rows.size)
    and view.seen.at(@me) <= @own.seen.at(@me)
    and @own.evicted.is_at_least(view.evicted)
}

// Records that an author's operations have arrived, up to this counter.
pub fn Matrix.see(edit self, author: Column, counter: Counter) {
  require author < @rows.size

  @own.seen.raise(author, counter)
}

// Records that all of these operations have arrived.
pub fn Matrix.see_all(edit self, seen: Vector) { @own.seen.merge(seen) }

// Whether it has an earlier matrix's leavers, and the same leftovers for those who still have rows.
pub spec fn Matrix.has_same_leavers(self, earlier: Matrix) -> Bool {
  @leavers.made == earlier.leavers.made and every member, slot in @rows {
    slot is none or @leavers.leftovers_of(member) == earlier.leavers.leftovers_of(member)
  }
}

// Starts to wait for newcomers, who get the next columns.
pub fn Matrix.grow_to(edit self, size: Size) { @rows.grow_to(size, Row.new()) }

// Turns a copy of a sponsor's matrix into its newcomer's.
pub fn Matrix.hand_to(edit self, newcomer: Column) {
  require newcomer < @rows.size
  claim if (old self).is_consistent() and (old self).has_all_made_by(newcomer) { @is_consistent() }
  claim every member: Column {
    if @is_stale(member) { (old self).is_stale(member) }
  }

  var sponsor = Row.new()
  sponsor.hear(@own)
  @rows[@me] = sponsor
  @rows[newcomer] = none
  @me = newcomer
}

// Whether nobody is known to have an operation of this author's that isn't here.
spec fn Matrix.has_all_made_by(self, author: Column) -> Bool {
  every slot in @rows {
    if slot is some(row) { row.heard.seen.at(author) <= @own.seen.at(author) }
  }
}

pub fn Matrix.evict(edit self, member: Column) {
  require member < @rows.size

  @own.evicted.raise(member, 1)
}

pub fn Matrix.evict_all(edit self, evicted: Vector) { @own.evicted.merge(evicted) }

// Records that an evicted member had evicted itself, after making this many operations.
pub fn Matrix.add_leaver(edit self, member: Column, made: Counter) { @leavers.add(member, made) }

// Evicts each newcomer, from this column on, who isn't known to have all that's behind the safe
// point. Its sponsor must have gone back to an old save, so it could bring deleted data back.
pub fn Matrix.evict_stale(edit self, first_newcomer: Column) {
  claim @me == old @me and @rows == old @rows and @safe == old @safe and @own.seen == old @own.seen
  claim every member: Column {
    @own.has_evicted(member)
      == ((old @own).has_evicted(member) or (member >= first_newcomer and @is_stale(member)))
  }

  claim if (old self).is_consistent() { @is_consistent() }

  for member in first_newcomer..@rows.size {
    if @rows[member] is some(row) and not row.heard.seen.covers(@safe) { @evict(member) }
  }
}

// Whether a member isn't known to have seen all that's behind the safe point.
pub spec fn Matrix.is_stale(self, member: Column) -> Bool {
  member < @rows.size and @rows[member] is some(row) and not row.heard.seen.is_at_least(@safe)
}
