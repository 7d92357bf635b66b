// Joining and leaving the group, and whom a replica listens to.

part of stability

// The current members as far as this replica knows.
pub fn Tracker.members(self) -> List<Member> {
  claim every member: Member {
    result.has(member) == (@knows_of(member) and not @is_evicted(member))
  }

  @roster.keys().filter(member => not @is_evicted(member))
}

// Whether this replica knows that a member has been evicted.
pub fn Tracker.is_evicted(self, member: Member) -> Bool {
  @roster.position(member) is some(column) and @matrix.own.has_evicted(column)
}

// Sponsors a newcomer, and returns its tracker, which holds the same items as this one. Hand that
// to one replica, along with a copy of the data as it is now. The other members learn of the
// newcomer from reports.
pub fn Tracker.admit<Item: Owned + Copy>(edit self, name: Str) -> Tracker<Item> fails Refusal {
  claim fails == ((old self).is_evicted(@me()) or (old self).has_member_called(name))
  claim if fails { identical(self, old self) }

  // The newcomer has never been a member, and starts with all that its sponsor has.
  claim if succeeds {
    not (old @roster).has(result.me()) and @roster.has(result.me())
  }

  claim if succeeds {
    result.matrix.own == @matrix.own and result.matrix.safe == @matrix.safe
  }

  claim if succeeds {
    identical(result.roster, @roster) and identical(result.shelves, @shelves)
  }

  claim if succeeds {
    result.me().name == name and result.sponsors == @sponsors + [@me()]
  }

  claim if succeeds {
    @has_only_admitted(old self, result.me()) and result.has_only_admitted(old self, result.me())
  }

  claim if succeeds { result.has_no_new_older_views(old self) }
  claim if succeeds { identical(result.known_votes, old @known_votes) }
  claim if succeeds { result.matrix.leavers == old @matrix.leavers }

  @check_still_member()
  if @members().any(member => member.name == name) { fail Refusal.name_taken(name) }
  member = membership.sponsored_by(@me(), @roster.size, name)
  if @roster.has(member) {
    panic("two incarnations of one name don't get the same fingerprint")
  }

  column = @roster.size
  @roster.add(member)
  @shelves.push(Shelf.new())
  @matrix.grow_to(column + 1)
  @matrix.hear(column, @matrix.own)
  var newcomer = copy self
  newcomer.matrix.hand_to(column)
  newcomer.sponsors.push(@me())
  newcomer
}

// Evicts a member for good, and refuses whatever it sends from now on. The others learn of that
// from reports, and what the member was holding up is released once they all have. To leave the
// group, a replica waits for a report which shows that somebody who is staying has every operation
// that it has. Then it evicts itself, and sends a last report. Whoever has that news and those
// operations stops waiting for it, whether or not the others have heard.
pub fn Tracker.evict(edit self, member: Member) fails Refusal {
  claim succeeds == ((old self).knows_of(member) and not (old self).is_evicted(@me()))
  claim if fails {
    identical(self, old self)
  } else if member == @me() {
    @has_only_left(old self)
  } else {
    @has_only_evicted(old self, member)
  }

  @check_still_member()
  @matrix.evict(@column_of(member))
  if member == @me() { @matrix.add_leaver(@matrix.me, @seen(member)) }
}

// This sticks, so that a program that only logs the refusal can't go on making operations.
fn Tracker.drop_out(edit self) {
  @matrix.evict(@matrix.me)
  fail Refusal.must_rejoin
}

fn Tracker.check_still_member(self) {
  if @matrix.own.has_evicted(@matrix.me) { fail Refusal.must_rejoin }
}

fn Tracker.check_sender(self, sender: Member) {
  @check_still_member()
  if @matrix.own.has_evicted(@column_of(sender)) { fail Refusal.evicted(sender) }
}

// Whether it's too late for an author's next operation. `left_after` is how many operations the
// author said that it had made, if it has left.
fn Tracker.is_too_late_for_next(self, author: Column, left_after: Counter?) -> Bool {
  require author < @roster.size

  // Once an eviction is settled, another operation of that member's could be concurrent with what
  // has been released. Only a replica that had forgotten the eviction would pass one on.
  is_settled = @matrix.view_of(author) is none

  // A healthy member may have operations that a leaver didn't count, if that one went back to an
  // old save. Refusing them would keep this replica from ever catching up.
  is_uncounted = left_after is some(made) and made <= @matrix.own.seen.at(author)
  is_settled and not is_uncounted
}

fn Tracker.column_of(self, member: Member) -> Column {
  @roster.position(member) else fail Refusal.unknown_member(member)
}
