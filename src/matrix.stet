// What this replica knows that each member has seen, and the safe point that follows from it.

import bytes { Bytes }
import json { Json }
import ./leavers { Leavers }
import ./row { Row, View }
import ./vector { Column, Counter, Vector, are_distinct }

pub type Matrix {
  pub readonly me: Column,
  pub readonly own: View,
  // A row for each other member, until its eviction is settled. The safe point waits for all of
  // them, except leavers that it's done with.
  pub readonly rows: List<Row?>,
  // How many of each member's operations are safe to forget.
  pub readonly safe: Vector,
  // Those of the evicted members who evicted themselves. Earlier versions' saves have none.
  pub readonly leavers: Leavers = Leavers {},
}
  claim @me < @rows.size and @rows[@me] is none
  claim every column, row in @rows { row is not none or column == @me or @own.has_evicted(column) }
  claim every slot in @rows {
    if slot is some(row) { @own.is_at_least(row.confirmed) }
  }
  claim @own.seen.is_at_least(@safe)

pub Matrix is Json, Bytes

pub fn Matrix.new(me: Column, size: Size) -> Matrix {
  require me < size

  rows: List<Row?> =
    List.filled_by(size, column => if column == me { none } else { some(Row.new()) })
  Matrix { me, own: View {}, rows, safe: Vector {} }
}

// A member's latest view that this replica knows of.
pub fn Matrix.view_of(self, member: Column) -> read View? {
  require member < @rows.size

  if member == @me { @own } else { @rows[member]?.heard }
}

// Whether a member has left, and all that it ever made is here. Nothing more of its own can arrive,
// even through those who haven't heard.
pub fn Matrix.is_done_with(self, member: Column) -> Bool { @leavers.has_no_more(member, @own.seen) }

// Counters that cover each operation of another author's that a leaver had, and that isn't here.
// It's none if the member hasn't left, or if an earlier version dropped its last view.
pub fn Matrix.had_by(self, leaver: Column) -> read Vector? {
  if not @leavers.has(leaver) { return none }
  if @rows.get(leaver) is some(some(row)) and row.heard.has_evicted(leaver) {
    row.heard.seen
  } else {
    @leavers.leftovers_of(leaver)
  }
}

// Whether a member could pass on an operation of an evicted author's, beyond those that have
// arrived. A leaver never hears of another eviction, but it gains nothing after its last view.
pub fn Matrix.may_pass_on(self, member: Column, author: Column, arrived: Vector) -> Bool {
  some(some(row)) = @rows.get(member) else return false
  if @had_by(member) is some(had) {
    had.at(author) > arrived.at(author)
  } else {
    not row.confirmed.has_evicted(author)
  }
}

// Whether its views agree with each other, and count nothing for a member who doesn't exist yet.
// Otherwise the next newcomer would start with operations that it never made, or as evicted.
pub spec fn Matrix.is_consistent(self) -> Bool {
  @own.fits(@rows.size) and every slot in @rows {
    if slot is some(row) { @could_have_heard(row.heard) }
  }
}

// Nobody has more of our operations than we've made, and we know of each eviction that we hear of.
spec fn Matrix.could_have_heard(self, view: View) -> Bool {
  view.seen.is_within(@rows.size)
    and view.seen.at(@me) <= @own.seen.at(@me)
    and @own.evicted.is_at_least(view.evicted)
}

// Records that an author's operations have arrived, up to this counter.
pub fn Matrix.see(edit self, author: Column, counter: Counter) {
  require author < @rows.size

  @own.seen.raise(author, counter)
}

// Records that all of these operations have arrived.
pub fn Matrix.see_all(edit self, seen: Vector) { @own.seen.merge(seen) }

// Records what another member knew at some moment.
pub fn Matrix.hear(edit self, member: Column, view: View) {
  require member < @rows.size
  claim @differs_only_in_rows(old self)
  claim if (old self).is_consistent() and (old self).could_have_heard(view) { @is_consistent() }
  claim every other, slot in old @rows {
    if other == member and slot is some(earlier) {
      @rows[other] is some(row) and row.has_heard(earlier, view)
    } else {
      @rows[other] == slot
    }
  }

  if edit @rows[member] is some(row) {
    // What we've already caught up with has to be confirmed before newer news replaces it.
    row.confirm(@own)
    row.hear(view)
  }
}

// Records the views in another replica's report, given our column for each of theirs.
pub fn Matrix.hear_all(edit self, views: [View?], columns: [Column]) {
  require views.size == columns.size
  spec are_plausible = (old self).is_consistent() and (old self).could_hear_all(views, columns)
  claim if are_plausible { @is_consistent() }
  claim @differs_only_in_rows(old self)
  claim if are_distinct(columns) {
    every member, slot in @rows { has_heard(slot, (old @rows)[member], views, columns, member) }
  }

  for theirs, slot in views {
    invariant if are_distinct(columns) {
      every member, now in @rows {
        if columns.find(member) is some(position) and position < theirs {
          has_heard(now, (old @rows)[member], views, columns, member)
        } else {
          now == (old @rows)[member]
        }
      }
    }

    if columns[theirs] >= @rows.size { panic("each member in a report has been given a row") }
    if slot is some(view) { @hear(columns[theirs], view.renumbered(columns)) }
  }
}

// Whether each of another replica's views, in our numbering, is one that we could have heard.
pub spec fn Matrix.could_hear_all(self, views: [View?], columns: [Column]) -> Bool {
  are_distinct(columns)
    and (every column in columns { column < @rows.size })
    and every slot in views {
      if slot is some(view) {
        view.seen.at_ours(columns, @me) <= @own.seen.at(@me) and every column: Column {
          view.evicted.at_ours(columns, column) <= @own.evicted.at(column)
        }
      }
    }
}

// Whether a member's row is an earlier one with whatever a report says of that member.
spec fn has_heard(
  slot: Row?,
  earlier: Row?,
  views: [View?],
  columns: [Column],
  member: Column,
) -> Bool {
  before = earlier else return slot is none
  row = slot else return false
  theirs = columns.find(member) else return row == before
  some(some(view)) = views.get(theirs) else return row == before
  before.has_view(row.awaited) and before.has_view(row.confirmed) and every column: Column {
    row.heard.seen.at(column)
        == max(before.heard.seen.at(column), view.seen.at_ours(columns, column))
      and row.heard.evicted.at(column)
        == max(before.heard.evicted.at(column), view.evicted.at_ours(columns, column))
  }
}

pub spec fn Matrix.differs_only_in_rows(self, other: Matrix) -> Bool {
  @me == other.me
    and @own == other.own
    and @safe == other.safe
    and @leavers == other.leavers
    and @rows.size == other.rows.size
}

// Whether it has an earlier matrix's leavers, and the same leftovers for those who still have rows.
pub spec fn Matrix.has_same_leavers(self, earlier: Matrix) -> Bool {
  @leavers.made == earlier.leavers.made and every member, slot in @rows {
    slot is none or @leavers.leftovers_of(member) == earlier.leavers.leftovers_of(member)
  }
}

// Starts to wait for newcomers, who get the next columns.
pub fn Matrix.grow_to(edit self, size: Size) { @rows.grow_to(size, Row.new()) }

// Turns a copy of a sponsor's matrix into its newcomer's.
pub fn Matrix.hand_to(edit self, newcomer: Column) {
  require newcomer < @rows.size
  claim if (old self).is_consistent() and (old self).has_all_made_by(newcomer) { @is_consistent() }
  claim every member: Column {
    if @is_stale(member) { (old self).is_stale(member) }
  }

  var sponsor = Row.new()
  sponsor.hear(@own)
  @rows[@me] = sponsor
  @rows[newcomer] = none
  @me = newcomer
}

// Whether nobody is known to have an operation of this author's that isn't here.
spec fn Matrix.has_all_made_by(self, author: Column) -> Bool {
  every slot in @rows {
    if slot is some(row) { row.heard.seen.at(author) <= @own.seen.at(author) }
  }
}

pub fn Matrix.evict(edit self, member: Column) {
  require member < @rows.size

  @own.evicted.raise(member, 1)
}

pub fn Matrix.evict_all(edit self, evicted: Vector) { @own.evicted.merge(evicted) }

// Records that an evicted member had evicted itself, after making this many operations.
pub fn Matrix.add_leaver(edit self, member: Column, made: Counter) { @leavers.add(member, made) }

// Records that a leaver had no operations but these.
pub fn Matrix.set_leftovers(edit self, leaver: Column, had: Vector) {
  @leavers.set_leftovers(leaver, had, @own.seen)
}

// Evicts each newcomer, from this column on, who isn't known to have all that's behind the safe
// point. Its sponsor must have gone back to an old save, so it could bring deleted data back.
pub fn Matrix.evict_stale(edit self, first_newcomer: Column) {
  claim @me == old @me and @rows == old @rows and @safe == old @safe and @own.seen == old @own.seen
  claim every member: Column {
    @own.has_evicted(member)
      == ((old @own).has_evicted(member) or (member >= first_newcomer and @is_stale(member)))
  }

  claim if (old self).is_consistent() { @is_consistent() }

  for member in first_newcomer..@rows.size {
    if @rows[member] is some(row) and not row.heard.seen.covers(@safe) { @evict(member) }
  }
}

// Whether a member isn't known to have seen all that's behind the safe point.
pub spec fn Matrix.is_stale(self, member: Column) -> Bool {
  member < @rows.size and @rows[member] is some(row) and not row.heard.seen.is_at_least(@safe)
}

// Moves the safe point as far as it can go.
pub fn Matrix.advance(edit self) {
  claim every author: Column { @safe.at(author) >= (old @safe).at(author) }

  // It passes an operation only if every member has seen it, and what they had by then is here.
  claim every author: Column {
    @safe.at(author) == (old @safe).at(author) or @all_confirm(author, @safe.at(author))
  }

  // It stops short of nothing that they all confirm.
  claim every author: Column { not @all_confirm(author, @safe.at(author) + 1) }

  // It drops a member's row only when all of the rows that stay have confirmed its eviction.
  claim every member, slot in old @rows {
    if slot is not none and @rows[member] is none { @all_confirm_eviction(member) }
  }

  // An evicted member can't hold up what the current ones have in common.
  claim every author: Column {
    every counter: Counter {
      if (old self).is_common(author, counter) { counter <= @safe.at(author) }
    }
  }

  // It learns nothing.
  claim @me == old @me and @own == old @own and @rows.size == old @rows.size
  claim @has_same_leavers(old self)
  claim if (old @leavers).agree_with(@me, @own) { @leavers.agree_with(@me, @own) }
  claim every member, slot in @rows {
    if slot is some(row) {
      (old @rows)[member] is some(earlier) and row.has_caught_up(earlier, @own)
    }
  }

  for edit slot in @rows {
    if edit slot is some(row) { row.confirm(@own) }
  }

  // Whatever the current members have in common, they've now confirmed each eviction that matters.
  prove every author: Column {
    every counter: Counter {
      if (old self).is_common(author, counter) { @are_evictions_confirmed() }
    }
  }

  @settle_evictions()

  // This saves the prover a long search.
  prove every member, slot in old @rows {
    if slot is not none and @rows[member] is none { @all_confirm_eviction(member) }
  }

  @safe.merge(@confirmed_by_all())
}

// An evicted member can still get operations in through anyone who hasn't heard of its eviction,
// even through another evicted member. So we wait for it until every row that stays has confirmed
// the eviction. By then, all of its operations that will ever arrive are here.
fn Matrix.settle_evictions(edit self) {
  claim @rows.size == old @rows.size and every member, slot in old @rows {
    if slot is not none and @rows[member] is none { @all_confirm_eviction(member) }
  }

  claim @me == old @me and @own == old @own and @safe == old @safe
  claim @has_same_leavers(old self)
  claim if (old @leavers).agree_with(@me, @own) { @leavers.agree_with(@me, @own) }
  claim if (old self).are_evictions_confirmed() {
    every member, slot in @rows {
      slot is none or not @own.has_evicted(member) or @is_done_with(member)
    }
  }

  claim every member, slot in @rows { slot is none or slot == (old @rows)[member] }

  stays = @rows_that_stay()
  @keep_leftovers(stays)
  for member, does_stay in stays {
    if not does_stay { @rows[member] = none }
  }
}

// Notes what each leaver had, if its row is about to go. Others may yet hear of the leaving from
// this replica, and will need to know.
fn Matrix.keep_leftovers(edit self, stays: [Bool]) {
  claim @leavers.made == old @leavers.made
  claim if (old @leavers).agree_with(@me, @own) { @leavers.agree_with(@me, @own) }
  claim every member, does_stay in stays {
    if does_stay {
      @leavers.leftovers_of(member) == (old @leavers).leftovers_of(member)
    }
  }

  for member, does_stay in stays {
    if not does_stay and @rows.get(member) is some(some(_)) and @had_by(member) is some(had) {
      @set_leftovers(member, had)
    }
  }
}

// The current members' rows stay, and so does the row of anyone whom one of those may still listen
// to, and so on.
fn Matrix.rows_that_stay(self) -> List<Bool> {
  claim terminates
  claim result.size == @rows.size
  claim every member, does_stay in result { does_stay or @own.has_evicted(member) }
  claim every listener, does_stay in result { not does_stay or @listens_only_to(listener, result) }
  claim if @are_evictions_confirmed() { @are_harmless(result) }

  var stays = List.filled_by(@rows.size, member => not @own.has_evicted(member))
  var unvisited = List<Column>()
  for member, does_stay in stays {
    invariant every each in 0..member { not stays[each] or unvisited.has(each) }

    if does_stay { unvisited.push(member) }
  }

  while unvisited.pop() is some(listener) {
    decreases unvisited.size + stays.count(does_stay => not does_stay)

    invariant every each in unvisited { each < stays.size and stays[each] }
    invariant every each, does_stay in stays { does_stay or @own.has_evicted(each) }
    invariant if @are_evictions_confirmed() { @are_harmless(stays) }

    // Once a row has been visited, everyone whom it may listen to stays too.
    invariant every each, does_stay in stays {
      not does_stay or unvisited.has(each) or @listens_only_to(each, stays)
    }

    if @rows[listener] is none { continue }
    spec work = unvisited.size + stays.count(does_stay => not does_stay)
    for member in 0..stays.size {
      invariant stays[listener] and every each in unvisited { each < stays.size and stays[each] }
      invariant every each, does_stay in stays { does_stay or @own.has_evicted(each) }
      invariant if @are_evictions_confirmed() { @are_harmless(stays) }

      // A member is queued only as it's marked to stay, so the search ends.
      invariant unvisited.size + stays.count(does_stay => not does_stay) == work
      invariant every each, does_stay in stays {
        not does_stay or each == listener or unvisited.has(each) or @listens_only_to(each, stays)
      }

      if not stays[member] and @may_pass_on(listener, member, @own.seen) {
        proof @reaches_only_leavers(listener, member)
        stays[member] = true
        unvisited.push(member)
      }
    }
  }

  stays
}

proof fn Matrix.reaches_only_leavers(self, listener: Column, member: Column) {
  require member < @rows.size and @own.has_evicted(member)
  require @may_pass_on(listener, member, @own.seen)
  claim if @are_evictions_confirmed()
      and (not @own.has_evicted(listener) or @has_left_cleanly(listener)) {
    @has_left_cleanly(member)
  }
}

fn Matrix.confirmed_by_all(self) -> Vector {
  claim every author: Column { @all_confirm(author, result.at(author)) }
  claim every author: Column { not @all_confirm(author, result.at(author) + 1) }

  var common = @own.seen
  for member, slot in @rows {
    if slot is some(row) and not @is_done_with(member) { common.intersect(row.confirmed.seen) }
  }

  common
}

pub spec fn Matrix.all_confirm(self, author: Column, counter: Int) -> Bool {
  counter <= @own.seen.at(author) and every member, slot in @rows {
    if slot is some(row) and not @is_done_with(member) { counter <= row.confirmed.seen.at(author) }
  }
}

// Whether every row has confirmed a member's eviction. A leaver does so by having had no operation
// of that member's that isn't here.
pub spec fn Matrix.all_confirm_eviction(self, member: Column) -> Bool {
  every other, slot in @rows {
    if slot is some(row) {
      if @leavers.has(other) and row.heard.has_evicted(other) {
        row.heard.seen.at(member) <= @own.seen.at(member)
      } else if @leavers.has(other) and @leavers.leftovers_of(other) is some(leftovers) {
        leftovers.at(member) <= @own.seen.at(member)
      } else {
        row.confirmed.has_evicted(member)
      }
    }
  }
}

spec fn Matrix.listens_only_to(self, listener: Column, members: [Bool]) -> Bool {
  every member in 0..@rows.size {
    members.get(member) == true or not @may_pass_on(listener, member, @own.seen)
  }
}

// Whether a member has left, and all of the evicted members' operations that it had are here.
pub spec fn Matrix.has_left_cleanly(self, member: Column) -> Bool {
  @is_done_with(member)
    and if @rows.get(member) is some(some(row)) {
      known: read Vector? = if row.heard.has_evicted(member) {
        row.heard.seen
      } else {
        @leavers.leftovers_of(member)
      }

      known is some(had) and every author in 0..@rows.size {
        if @own.has_evicted(author) { had.at(author) <= @own.seen.at(author) }
      }
    }
}

// Whether a view has every eviction, apart from those of members who have left cleanly.
pub spec fn Matrix.is_up_to_date(self, view: View) -> Bool {
  every member in 0..@rows.size {
    if @own.has_evicted(member) { view.has_evicted(member) or @has_left_cleanly(member) }
  }
}

// Whether every current member has this operation, has none that isn't here, and knows of every
// eviction that it needs to.
pub spec fn Matrix.is_common(self, author: Column, counter: Int) -> Bool {
  counter <= @own.seen.at(author) and every member, slot in @rows {
    if slot is some(row) and not @own.has_evicted(member) {
      counter <= row.heard.seen.at(author)
        and @own.is_at_least(row.heard)
        and @is_up_to_date(row.heard)
        and not @leavers.has(member)
    }
  }
}

// Whether every current member has confirmed every eviction that it needs to.
spec fn Matrix.are_evictions_confirmed(self) -> Bool {
  every member, slot in @rows {
    if slot is some(row) and not @own.has_evicted(member) {
      @is_up_to_date(row.confirmed) and not @leavers.has(member)
    }
  }
}

// Whether each of these members is current, or has left cleanly.
spec fn Matrix.are_harmless(self, members: [Bool]) -> Bool {
  every member in 0..@rows.size {
    if members.get(member) == true { not @own.has_evicted(member) or @has_left_cleanly(member) }
  }
}
