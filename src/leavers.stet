// The members who are known to have evicted themselves, and what each of them had.
//
// A leaver may have passed on an evicted author's operations, so it matters which ones it had. That
// is kept in one of two shapes, and the code in this file chooses between them.
// - Its last view is the one in which it has evicted itself. That's exact, so it's used whenever
//   the leaver's row holds it.
// - Its leftovers are used otherwise. They count just the other authors' operations that it had and
//   that hadn't arrived here. There are seldom any, so they're far smaller than a view. They're
//   noted when the leaver's row is dropped, and when news of its leaving leaves no last view here.
// Earlier versions noted no leftovers, so a leaver may have neither.

import ./row { Row, View }
import ./vector { Column, Counter, Vector, are_distinct }

pub data Leavers {
  // How many operations each leaver said it had made, by its column. Nobody past the end has left.
  made: List<Counter?> = [],
  // Each leaver's leftovers, by its column. This is left out of JSON until it's needed.
  leftovers: List<Vector?>? = none,
}

pub fn Leavers.made_by(self, member: Column) -> Counter? {
  if member < @made.size { @made[member] } else { none }
}

pub fn Leavers.has(self, member: Column) -> Bool { @made_by(member) is not none }

// Whether a member has left, and counted no operation of its own beyond these.
pub fn Leavers.counted_no_more(self, member: Column, arrived: Vector) -> Bool {
  @made_by(member) is some(made) and made <= arrived.at(member)
}

// The first count stays, since a release may have relied on it. Only a leaver who went back to an
// old save could give another.
pub fn Leavers.add(edit self, member: Column, made: Counter) {
  claim @made_by(member) == ((old self).made_by(member) else made)
  claim every other: Column {
    other == member or @made_by(other) == (old self).made_by(other)
  }

  if @has(member) { return }
  @made.grow_to(member + 1, none)
  @made[member] = made
}

// Counters that cover each operation of another author's that a leaver had, and that isn't here.
// It's none if the member hasn't left, or if what it had isn't known.
pub fn Leavers.had_by(self, leaver: Column, rows: [Row?]) -> read Vector? {
  if not @has(leaver) { return none }
  if rows.get(leaver) is some(some(row)) and row.heard.has_evicted(leaver) {
    row.heard.seen
  } else {
    @leftovers_of(leaver)
  }
}

pub fn Leavers.leftovers_of(self, member: Column) -> read Vector? {
  if @leftovers is some(all) and member < all.size { all[member] } else { none }
}

// Records that a leaver had no operations but these.
fn Leavers.set_leftovers(edit self, member: Column, had: Vector, arrived: Vector) {
  claim @leftovers_of(member) is some(leftovers) and every author: Column {
    is_left_over = author != member and had.at(author) > arrived.at(author)
    leftovers.at(author) == if is_left_over { had.at(author) } else { 0 }
  }

  claim every other: Column {
    other == member or @leftovers_of(other) == (old self).leftovers_of(other)
  }

  var missing = Vector {}
  for author, counter in had.counters {
    if author != member and counter > arrived.at(author) { missing.raise(author, counter) }
  }

  var all = @leftovers.take() else []
  all.grow_to(member + 1, none)
  all[member] = missing
  @leftovers = all
}

// Notes the leftovers of each leaver whose row isn't going to stay. Others may yet hear of the
// leaving from this replica, and will need to know.
pub fn Leavers.keep_leftovers(edit self, rows: [Row?], stays: [Bool], arrived: Vector) {
  claim @made == old @made
  claim @has_no_stray_leftovers(old self)
  claim every member, does_stay in stays {
    if does_stay { @leftovers_of(member) == (old self).leftovers_of(member) }
  }

  for member, does_stay in stays {
    if not does_stay and rows.get(member) is some(some(_)) and @had_by(member, rows) is some(had) {
      @set_leftovers(member, had, arrived)
    }
  }
}

// What a report says of leavers, in its sender's numbering, and our column for each of its own.
pub data News { leavers: read Leavers, views: [View?], sender_seen: read Vector, columns: [Column] }

// Adds a report's leavers. Its views have to be in the rows already, so that a leaver gets
// leftovers only if there is no last view of it here.
pub fn Leavers.hear(edit self, news: News, rows: [Row?], arrived: Vector) {
  claim @has_no_stray_leftovers(old self)
  claim if are_distinct(news.columns) {
    every member: Column {
      @made_by(member) == ((old self).made_by(member) else news.made_by_ours(member))
    }
  }

  for theirs, column in news.columns {
    invariant if are_distinct(news.columns) {
      every member: Column {
        earlier = (old self).made_by(member)
        is_done = news.columns.find(member) is some(position) and position < theirs
        @made_by(member) == if is_done { earlier else news.made_by_ours(member) } else { earlier }
      }
    }

    made = news.leavers.made_by(theirs) else continue
    @add(column, made)
    if @had_by(column, rows) is none and news.had_by(theirs) is some(had) {
      @set_leftovers(column, had.renumbered(news.columns), arrived)
    }
  }
}

// Counters that cover each operation of another author's that a leaver had, if the sender knows.
fn News.had_by(self, leaver: Column) -> Vector? {
  if @views.get(leaver) is some(some(view)) and view.has_evicted(leaver) { return view.seen }

  // The sender's leftovers leave out what had arrived there. It has no need of that, but this
  // replica may lack it, so all that the sender has is added. That may count more than the leaver
  // had, but it delays nothing, since an evicted member is waited for anyway while the sender has
  // an operation of its that hasn't arrived.
  var had = copy try @leavers.leftovers_of(leaver)
  had.merge(@sender_seen)
  had
}

// What the sender says that the member in one of our columns made, if it says that it has left.
pub spec fn News.made_by_ours(self, member: Column) -> Counter? {
  @leavers.made_by(try @columns.find(member))
}

// Whether a member with this view could know of these leavers. It has evicted each of them, and if
// it's one of them, it has made no operation since. Only a leaver has leftovers.
pub spec fn Leavers.agree_with(self, member: Column, view: View) -> Bool {
  are_leftovers_sound = if @leftovers is some(all) {
    every column, slot in all { slot is none or @has(column) }
  } else {
    true
  }

  are_leftovers_sound and every leaver in 0..@made.size {
    if @made_by(leaver) is some(made) {
      view.has_evicted(leaver) and (leaver != member or made == view.seen.at(member))
    }
  }
}

// Whether nobody but a leaver has gained leftovers since an earlier moment.
pub spec fn Leavers.has_no_stray_leftovers(self, earlier: Leavers) -> Bool {
  every member: Column {
    @has(member) or @leftovers_of(member) == earlier.leftovers_of(member)
  }
}
