// Holding items, releasing them, and naming who holds up the rest.

part of stability

// A current member that is holding up this many items.
pub data Holdout { member: Member, reason: Reason, items: Int }

// Keeps an item, such as a deletion marker's key, until its operation is safe to forget. An
// operation may have any number of items. Hold them before the next release.
pub fn Tracker.hold(edit self, stamp: Stamp, take item: Item) fails Refusal {
  claim succeeds == (stamp.counter <= @seen(stamp.author) and not @is_safe(stamp))
  claim if fails { identical(self, old self) }
  claim identical(@roster, old @roster) and @matrix == old @matrix
  claim if succeeds {
    @shelves.size == old @shelves.size and every author, shelf in old @shelves {
      if @roster.position(stamp.author) == author {
        @shelves[author].has_gained(shelf, stamp.counter, old item)
      } else {
        identical(@shelves[author], shelf)
      }
    }
  }

  if stamp.counter > @seen(stamp.author) { fail Refusal.not_received(stamp) }

  // Otherwise a late copy of an operation could have its item released a second time.
  if @is_safe(stamp) { fail Refusal.already_released(stamp) }
  @shelves[@column_of(stamp.author)].add(stamp.counter, item)
}

// Moves the safe point as far as it can go, and gives back the items that are now behind it. Each
// author's items come in the order of their operations.
pub fn Tracker.release(edit self) -> List<Item> {
  // The safe point passes just what everyone who is still waited for has caught up with.
  claim every stamp: Stamp {
    @is_safe(stamp) == ((old self).is_safe(stamp) or @has_all_caught_up_with(stamp))
  }

  // It stops tracking a member only when everyone who is still tracked has shut it out.
  claim every member: Member {
    if @tracks(member) != (old self).tracks(member) {
      not @tracks(member) and @is_evicted(member) and @have_all_shut_out(member)
    }
  }

  // Once the current members have an operation and are in step, it's safe, whoever was evicted.
  claim every stamp: Stamp {
    if (old self).is_common(stamp) { @is_safe(stamp) }
  }

  // It learns nothing.
  claim identical(@roster, old @roster) and @matrix.own == old @matrix.own
  claim every member: Member {
    if @tracks(member) { @latest_view(member) == (old self).latest_view(member) }
  }

  // Exactly the items behind the safe point come out, and the others stay.
  claim identical(result, items_behind(old @shelves, @matrix.safe, @shelves.size))
  claim every author, shelf in @shelves {
    shelf.is_rest_of((old @shelves)[author], @matrix.safe.at(author))
  }

  prove every stamp: Stamp {
    if @is_common(stamp) {
      @roster.position(stamp.author) is some(author) and @matrix.is_common(author, stamp.counter)
    }
  } by {
    @common_by_columns(stamp)
  }

  @matrix.advance()
  prove every member, slot in @matrix.rows {
    if slot is some(row) and not @matrix.own.has_evicted(member) {
      not (old @matrix).is_stale(member) and row.heard.seen.is_at_least(@matrix.safe)
    }
  }

  var released = List<Item>()
  for author in 0..@shelves.size {
    released.append(@shelves[author].take_through(@matrix.safe.at(author)))
  }

  released
}

spec fn Tracker.has_all_caught_up_with(self, stamp: Stamp) -> Bool {
  every member in 0..@roster.size {
    (member != @matrix.me and @matrix.rows.get(member) is some(none))
      or (member != @matrix.me and @matrix.is_done_with(member))
      or @has_caught_up_with(member, stamp)
  }
}

// Whether every other member who is tracked knew of this one's eviction, at a moment when all that
// it had is here, or else left with no operation of this one's that isn't here.
spec fn Tracker.have_all_shut_out(self, member: Member) -> Bool {
  @roster.position(member) is some(column) and @matrix.all_confirm_eviction(column)
}

// Whether every current member is known to have an operation, to have none that isn't here, and to
// know of every eviction, apart from those of members who have left cleanly.
pub spec fn Tracker.is_common(self, stamp: Stamp) -> Bool {
  stamp.counter <= @seen(stamp.author) and every reader: Member {
    if @knows_of(reader) and not @is_evicted(reader) {
      stamp.counter <= @heard_seen(reader, stamp.author) and every member: Member {
        @heard_seen(reader, member) <= @seen(member)
          and (@heard_evicted(reader, member) == @is_evicted(member) or @has_left_cleanly(member))
      }
    }
  }
}

// Whether a member has left, and all of the evicted members' operations that it had are here.
pub spec fn Tracker.has_left_cleanly(self, member: Member) -> Bool {
  @roster.position(member) is some(column) and @matrix.has_left_cleanly(column)
}

proof fn Tracker.common_by_columns(self, stamp: Stamp) {
  require @is_common(stamp)
  claim @roster.position(stamp.author) is some(author) and @matrix.is_common(author, stamp.counter)
}

// Whether the member has seen an operation, and all that it had at some moment since is here. That
// includes each operation of its own that's concurrent with this one.
pub spec fn Tracker.has_caught_up_with(self, member: Size, stamp: Stamp) -> Bool {
  author = @roster.position(stamp.author) else return false
  if member == @matrix.me { return stamp.counter <= @seen(stamp.author) }
  member < @roster.size
    and @matrix.rows[member] is some(row)
    and stamp.counter <= row.confirmed.seen.at(author) <= row.heard.seen.at(author)
    and @matrix.own.is_at_least(row.confirmed)
}

// Whether these are the earlier shelves, followed by empty ones.
spec fn are_same_items<Item: Owned>(shelves: [Shelf<Item>], earlier: [Shelf<Item>]) -> Bool {
  shelves.size >= earlier.size and every author, shelf in shelves {
    if author < earlier.size {
      identical(shelf, earlier[author])
    } else {
      shelf.items.entries().size == 0
    }
  }
}

// The items on the first few shelves that are behind a safe point.
spec fn items_behind<Item: Owned>(shelves: [Shelf<Item>], safe: Vector, count: Int) -> [Item] {
  if count <= 0 or count > shelves.size { return [] }
  items_behind(shelves, safe, count - 1)
    + shelves[count - 1].items_through(safe.counters.get(count - 1) else 0)
}

// How many items are being held.
pub fn Tracker.held_count(self) -> Int {
  var total = 0
  for shelf in @shelves {
    total = total.checked_add(shelf.items.size) else panic("the held items fit in memory")
  }

  total
}

// How many of each author's operations were safe to forget at the last release.
pub fn Tracker.safe_point(self) -> Map<Member, Counter> {
  claim every member: Member { result.has(member) == @knows_of(member) }
  claim every stamp: Stamp {
    @is_safe(stamp) == (stamp.counter <= (result.get(stamp.author) else 0))
  }

  var point = Map<Member, Counter>()
  for author in 0..@roster.size { point[@roster.key_at(author)] = @matrix.safe.at(author) }
  point
}

// Whether an operation is behind the safe point.
pub fn Tracker.is_safe(self, stamp: Stamp) -> Bool {
  @roster.position(stamp.author) is some(author) and stamp.counter <= @matrix.safe.at(author)
}

// Who is holding up the items that a release wouldn't return now, with the largest counts first. A
// member is listed once for each of its reasons.
pub fn Tracker.holdouts(self) -> List<Holdout> {
  var waiting = Map<Column, List<Counter>>()
  for author, shelf in @shelves { waiting[author] = shelf.counters() }
  @holdouts_among(waiting)
}

// Who is keeping one operation from becoming safe. It counts as one item, whatever is held for it.
pub fn Tracker.holdouts_for(self, stamp: Stamp) -> List<Holdout> fails Refusal {
  if stamp.counter > @seen(stamp.author) { fail Refusal.not_received(stamp) }
  @holdouts_among(Map.of_pairs([(@column_of(stamp.author), [stamp.counter])]))
}

fn Tracker.holdouts_among(self, take waiting: Map<Column, List<Counter>>) -> List<Holdout> {
  var matrix = copy @matrix
  matrix.advance()
  for author, edit counters in waiting {
    counters.retain(counter => counter > matrix.safe.at(author))
  }

  var holdouts = delays.count(matrix, waiting).map((delay, items) => {
    if delay.member >= @roster.size { panic("each row belongs to a member of the roster") }
    Holdout { member: @roster.key_at(delay.member), reason: delay.reason, items }
  })

  holdouts.sort_with((a, b) => a.items > b.items)
  holdouts
}
