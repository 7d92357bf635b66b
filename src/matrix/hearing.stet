// Recording what the other members knew, as reports tell of it.

part of matrix

// Records what another member knew at some moment.
pub fn Matrix.hear(edit self, member: Column, view: View) {
  require member < @rows.size
  claim @differs_only_in_rows(old self)
  claim if (old self).is_consistent() and (old self).could_have_heard(view) { @is_consistent() }
  claim every other, slot in old @rows {
    if other == member and slot is some(earlier) {
      @rows[other] is some(row) and row.has_heard(earlier, view)
    } else {
      @rows[other] == slot
    }
  }

  if edit @rows[member] is some(row) {
    // What we've already caught up with has to be confirmed before newer news replaces it.
    row.confirm(@own)
    row.hear(view)
  }
}

// Records the views in another replica's report, given our column for each of theirs.
pub fn Matrix.hear_all(edit self, views: [View?], columns: [Column]) {
  require views.size == columns.size
  spec are_plausible = (old self).is_consistent() and (old self).could_hear_all(views, columns)
  claim if are_plausible { @is_consistent() }
  claim @differs_only_in_rows(old self)
  claim if are_distinct(columns) {
    every member, slot in @rows { has_heard(slot, (old @rows)[member], views, columns, member) }
  }

  for theirs, slot in views {
    invariant if are_distinct(columns) {
      every member, now in @rows {
        if columns.find(member) is some(position) and position < theirs {
          has_heard(now, (old @rows)[member], views, columns, member)
        } else {
          now == (old @rows)[member]
        }
      }
    }

    if columns[theirs] >= @rows.size { panic("each member in a report has been given a row") }
    if slot is some(view) { @hear(columns[theirs], view.renumbered(columns)) }
  }
}

// Whether each of another replica's views, in our numbering, is one that we could have heard.
pub spec fn Matrix.could_hear_all(self, views: [View?], columns: [Column]) -> Bool {
  are_distinct(columns)
    and (every column in columns { column < @rows.size })
    and every slot in views {
      if slot is some(view) {
        view.seen.at_ours(columns, @me) <= @own.seen.at(@me) and every column: Column {
          view.evicted.at_ours(columns, column) <= @own.evicted.at(column)
        }
      }
    }
}

// Whether a member's row is an earlier one with whatever a report says of that member.
spec fn has_heard(
  slot: Row?,
  earlier: Row?,
  views: [View?],
  columns: [Column],
  member: Column,
) -> Bool {
  before = earlier else return slot is none
  row = slot else return false
  theirs = columns.find(member) else return row == before
  some(some(view)) = views.get(theirs) else return row == before
  before.has_view(row.awaited) and before.has_view(row.confirmed) and every column: Column {
    row.heard.seen.at(column)
        == max(before.heard.seen.at(column), view.seen.at_ours(columns, column))
      and row.heard.evicted.at(column)
        == max(before.heard.evicted.at(column), view.evicted.at_ours(columns, column))
  }
}

pub spec fn Matrix.differs_only_in_rows(self, other: Matrix) -> Bool {
  @me == other.me
    and @own == other.own
    and @safe == other.safe
    and @leavers == other.leavers
    and @rows.size == other.rows.size
}

// Records who has left, by a report whose views have been heard.
pub fn Matrix.hear_of_leavers(edit self, news: News) { @leavers.hear(news, @rows, @own.seen) }
