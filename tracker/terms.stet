// The words that the claims use. They speak of members, so no claim depends on anyone's columns.

part of stability

// Whether this replica has heard of a member, who may have been evicted since.
pub spec fn Tracker.knows_of(self, member: Member) -> Bool { @roster.has(member) }

// Whether the safe point waits for a member. It does until that member's eviction is settled.
pub spec fn Tracker.waits_for(self, member: Member) -> Bool {
  column = @roster.position(member) else return false
  column == @matrix.me or @matrix.rows.get(column) is some(some(_))
}

// Whether this replica accepts what a member sends.
pub spec fn Tracker.listens_to(self, sender: Member) -> Bool {
  @knows_of(sender) and not @is_evicted(sender) and not @is_evicted(@me())
}

// Whether all that has changed since an earlier moment is that an author's next operation arrived.
pub spec fn Tracker.has_only_received(self, earlier: Tracker<Item>, stamp: Stamp) -> Bool {
  @differs_only_in_own_view(earlier)
    and @matrix.own.evicted == earlier.matrix.own.evicted
    and stamp.counter == earlier.seen(stamp.author) + 1
    and every author: Member {
      @seen(author) == if author == stamp.author { stamp.counter } else { earlier.seen(author) }
    }
}

// Whether all that has changed since an earlier moment is that one member was evicted.
pub spec fn Tracker.has_only_evicted(self, earlier: Tracker<Item>, member: Member) -> Bool {
  @differs_only_in_own_view(earlier)
    and @matrix.own.seen == earlier.matrix.own.seen
    and every other: Member {
      @is_evicted(other) == (other == member or earlier.is_evicted(other))
    }
}

spec fn Tracker.differs_only_in_own_view(self, other: Tracker<Item>) -> Bool {
  identical(@roster, other.roster)
    and @matrix.me == other.matrix.me
    and @matrix.rows == other.matrix.rows
    and @matrix.safe == other.matrix.safe
}
