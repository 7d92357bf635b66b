// Joining and leaving the group, and whom a replica listens to.

part of stability

// The current members as far as this replica knows.
pub fn Tracker.members(self) -> List<Member> {
  claim every member: Member {
    result.has(member) == (@knows_of(member) and not @is_evicted(member))
  }

  @roster.keys().filter(member => not @is_evicted(member))
}

// Whether this replica knows that a member has been evicted.
pub fn Tracker.is_evicted(self, member: Member) -> Bool {
  @roster.position(member) is some(column) and @matrix.own.has_evicted(column)
}

pub spec fn Tracker.is_cut_off_from(self, sender: Member) -> Bool {
  @is_evicted(sender) or @is_evicted(@me())
}

// Sponsors a newcomer, and returns its tracker, which holds the same items as this one. Hand that
// to one replica, along with a copy of the data as it is now. The other members learn of the
// newcomer from reports.
pub fn Tracker.admit<Item: Owned + Copy>(edit self, name: Str) -> Tracker<Item> fails Refusal {
  claim fails == ((old self).is_evicted(@me()) or (old self).has_member_called(name))
  claim if fails { identical(self, old self) }

  // The newcomer has never been a member, and starts with all that its sponsor has.
  claim if succeeds {
    not (old @roster).has(result.me()) and @roster.has(result.me())
  }

  claim if succeeds {
    result.matrix.own == @matrix.own and result.matrix.safe == @matrix.safe
  }

  claim if succeeds {
    identical(result.roster, @roster) and identical(result.shelves, @shelves)
  }

  claim if succeeds {
    result.me().name == name and result.sponsors == @sponsors + [@me()]
  }

  claim if succeeds {
    @has_only_admitted(old self, result.me()) and result.has_only_admitted(old self, result.me())
  }

  claim if succeeds { result.has_no_new_older_views(old self) }
  claim if succeeds { identical(result.known_votes, old @known_votes) }
  claim if succeeds { result.matrix.leavers == old @matrix.leavers }

  @check_still_member()
  if @members().any(member => member.name == name) { fail Refusal.name_taken(name) }
  member = membership.sponsored_by(@me(), @roster.size, name)
  if @roster.has(member) {
    panic("two incarnations of one name don't get the same fingerprint")
  }

  column = @roster.size
  @roster.add(member)
  @shelves.push(Shelf.new())
  @matrix.grow_to(column + 1)
  @matrix.hear(column, @matrix.own)
  var newcomer = copy self
  newcomer.matrix.hand_to(column)
  newcomer.sponsors.push(@me())
  newcomer
}

// Evicts a member for good, and refuses whatever it sends from now on. The others learn of that
// from reports, and what the member was holding up is released once they all have. To leave the
// group, a replica waits for a report which shows that somebody who is staying has every operation
// that it has. Then it evicts itself, and sends a last report. Whoever has that news and those
// operations stops waiting for it, whether or not the others have heard.
pub fn Tracker.evict(edit self, member: Member) fails Refusal {
  claim succeeds == ((old self).knows_of(member) and not (old self).is_evicted(@me()))
  claim if fails {
    identical(self, old self)
  } else if member == @me() {
    @has_only_left(old self)
  } else {
    @has_only_evicted(old self, member)
  }

  @check_still_member()
  @matrix.evict(@column_of(member))
  if member == @me() { @matrix.add_leaver(@matrix.me, @seen(member)) }
}

// Evicts a sender who has carried on from an old save. Just refusing its report would leave
// `receive` open to its operations.
fn Tracker.check_not_restored(edit self, report: Report) {
  if not @is_sender_restored(report) { return }
  sender = report.sender()
  if sender == @me() { @drop_out() }
  @matrix.evict(@column_of(sender))
  fail Refusal.evicted(sender)
}

// A report that's only late may lack a safe operation too. But then it has no news, since all that
// its sender did before seeing that operation was here by the time that it was released.
fn Tracker.is_sender_restored(self, report: Report) -> Bool {
  claim result == report.shows_restore_to(self)

  has_news = report.sender_view().seen.at(report.sender_column) > @seen(report.sender())
    or not @roster.has_all(report.roster)
  has_news and @has_released_beyond(report)
}

fn Tracker.has_released_beyond(self, report: Report) -> Bool {
  claim result == report.lacks_what_is_safe_at(self)

  for column in 0..@roster.size {
    author = @roster.key_at(column)
    theirs = report.roster.position(author).map(at => report.sender_view().seen.at(at)) else 0
    safe = @matrix.safe.at(column)
    if theirs < safe {
      prove @is_safe(Stamp { author, counter: safe })
      return true
    }
  }

  false
}

// Drops out if a report shows that this replica can't go on as a member.
fn Tracker.check_standing(edit self, report: Report) {
  if report.evicts(@me()) or @is_stranded(report) or @has_lost_state(report) { @drop_out() }
}

// Whether a sponsor of ours was evicted before anyone heard whom it had admitted. Once that
// eviction is settled, the report's sender will never accept this replica.
fn Tracker.is_stranded(self, report: Report) -> Bool {
  claim result == @is_orphan_in(report)

  if report.roster.has(@me()) { return false }
  @sponsors.last_where(sponsor => report.roster.has(sponsor)) is some(nearest)
    and report.view_of(nearest) is none
}

// Whether the others believe that we know more than we do, as after a restore from an old save.
// They may have forgotten what we now lack, and we would use the same stamps again.
fn Tracker.has_lost_state(self, report: Report) -> Bool {
  claim result == @is_overrated_in(report)
  claim result or report.credits_at_most(@me(), @seen(@me()))

  prove every column in 0..report.roster.size {
    member = report.roster.key_at(column)
    view = report.views[column] else View {}
    report.heard_seen(member, @me()) == count_of(@me(), view.seen, report.roster)
      and report.heard_seen(@me(), member) == report.latest_view(@me()).seen.at(column)
      and report.heard_evicted(@me(), member) == report.latest_view(@me()).has_evicted(column)
  }

  me = report.roster.position(@me()) else return false
  made = @seen(@me())
  if report.views.any(slot => slot is some(view) and view.seen.at(me) > made) { return true }

  believed = report.views[me] else return false
  for column in 0..report.roster.size {
    member = report.roster.key_at(column)
    if believed.seen.at(column) > @seen(member) { return true }
    if believed.has_evicted(column) and not @is_evicted(member) { return true }
  }

  false
}

// This sticks, so that a program that only logs the refusal can't go on making operations.
fn Tracker.drop_out(edit self) {
  @matrix.evict(@matrix.me)
  fail Refusal.must_rejoin
}

fn Tracker.check_still_member(self) {
  if @matrix.own.has_evicted(@matrix.me) { fail Refusal.must_rejoin }
}

fn Tracker.check_sender(self, sender: Member) {
  @check_still_member()
  if @matrix.own.has_evicted(@column_of(sender)) { fail Refusal.evicted(sender) }
}

// A sender whom this replica has never heard of is judged by the latest sponsor that it has.
fn Tracker.check_sender_of(edit self, report: Report) {
  sender = report.sender()
  if @roster.has(sender) { return @check_sender(sender) }
  @check_still_member()

  // Going by an earlier sponsor would let an evicted member in again, as its own newcomer.
  nearest = report.sponsors.last_where(sponsor => @roster.has(sponsor))
    else fail Refusal.unknown_member(sender)
  if @is_evicted(nearest) { fail Refusal.unknown_member(sender) }

  // Either of these means that somebody has gone back to an old save.
  if nearest == @me() { @drop_out() }
  if @has_released_beyond(report) { fail Refusal.unknown_member(sender) }
}

// Once an eviction is settled, another operation of that member's could be concurrent with what has
// been released. Only a replica that had forgotten the eviction would pass one on.
fn Tracker.check_not_settled(self, author: Member, reported_count: Counter? = none) {
  column = @roster.position(author) else return

  // A healthy member may have operations that a leaver didn't count, if that one went back to an
  // old save. Refusing them would keep this replica from ever catching up.
  count = @matrix.leavers.made_by(column) else reported_count
  if count is some(made) and made <= @seen(author) { return }
  if @matrix.view_of(column) is none { fail Refusal.evicted(author) }
}

// Checks the author of each operation that the sender has and this replica lacks.
fn Tracker.check_none_settled(self, report: Report) {
  claim fails == @is_too_late_for(report)
  claim if fails { fails :evicted(_) }

  for column in 0..report.roster.size {
    author = report.roster.key_at(column)
    if report.sender_view().seen.at(column) > @seen(author) {
      @check_not_settled(author, report.leavers.made_by(column))
    }
  }
}

// Adds the members who are new to a roster, and returns each member's column there.
fn enroll(edit roster: Set<Member>, members: Set<Member>) -> List<Column> {
  claim roster.size >= old roster.size and result.size == members.size
  claim vector.are_distinct(result) and every column in result { column < roster.size }
  claim every member: Member {
    roster.has(member) == ((old roster).has(member) or members.has(member))
  }

  claim every member: Member { keeps_column(old roster, roster, member) }
  claim every member: Member {
    if roster.position(member) is some(column) { result.find(column) == members.position(member) }
  }

  var columns = List<Column>()
  for next in 0..members.size {
    invariant roster.size >= old roster.size and columns.size == next
    invariant every theirs, column in columns { roster.position(members.key_at(theirs)) == column }

    member = members.key_at(next)
    if roster.position(member) is some(column) {
      columns.push(column)
    } else {
      columns.push(roster.size)
      roster.add(member)
    }
  }

  columns
}

// Whether a member's column is the same in a later roster, or else is one of the new columns.
spec fn keeps_column(earlier: Set<Member>, later: Set<Member>, member: Member) -> Bool {
  earlier.position(member)
    == if later.position(member) is some(column) and column < earlier.size {
      some(column)
    } else {
      none
    }
}

fn Tracker.column_of(self, member: Member) -> Column {
  @roster.position(member) else fail Refusal.unknown_member(member)
}
