// The words that the claims use. Most of them speak of members and not of columns, so that a claim
// can compare two replicas, which each number the members in their own way.

part of stability

// Whether this replica has heard of a member, who may have been evicted since.
pub spec fn Tracker.knows_of(self, member: Member) -> Bool { @roster.has(member) }

// Whether this replica keeps a view of a member. It does until that member's eviction is settled.
pub spec fn Tracker.tracks(self, member: Member) -> Bool {
  column = @roster.position(member) else return false
  column == @matrix.me or @matrix.rows.get(column) is some(some(_))
}

// How many operations a member said it had made, if this replica takes it to have left.
pub spec fn Tracker.left_after(self, member: Member) -> Counter? {
  @matrix.leavers.made_by(try @roster.position(member))
}

pub spec fn Tracker.has_left(self, member: Member) -> Bool { @left_after(member) is not none }

// Whether a member has left, and all of the operations that it counted then are here.
pub spec fn Tracker.is_done_with(self, member: Member) -> Bool {
  @left_after(member) is some(made) and made <= @seen(member)
}

// Whether the safe point waits for a member.
pub spec fn Tracker.waits_for(self, member: Member) -> Bool {
  @tracks(member) and not @is_done_with(member)
}

// Whether this replica accepts what a member sends.
pub spec fn Tracker.listens_to(self, sender: Member) -> Bool {
  @knows_of(sender) and not @is_evicted(sender) and not @is_evicted(@me())
}

// Whether this replica refuses whatever a sender sends, since one of the two is evicted.
pub spec fn Tracker.refuses_all_from(self, sender: Member) -> Bool {
  @is_evicted(sender) or @is_evicted(@me())
}

// The chain of sponsors from a founder to this replica.
pub spec fn Tracker.lineage(self) -> [Member] { @sponsors }

// Whether the sponsor at this position is the latest in a lineage that this replica has heard of.
pub spec fn Tracker.goes_by(self, lineage: [Member], position: Int) -> Bool {
  0 <= position < lineage.size
    and @knows_of(lineage[position])
    and every later in position + 1..lineage.size { not @knows_of(lineage[later]) }
}

// Whether this replica listens to the latest sponsor in a lineage that it has heard of.
pub spec fn Tracker.trusts(self, lineage: [Member]) -> Bool {
  any position, sponsor in lineage { @goes_by(lineage, position) and @listens_to(sponsor) }
}

// Whether this replica treats a report as a current member's.
pub spec fn Tracker.heeds(self, report: Report) -> Bool {
  if @knows_of(report.sender()) { return @listens_to(report.sender()) }
  @trusts(report.sponsors) and not report.lacks_what_is_safe_at(self)
}

// Whether a report's sender descends from an admission that this replica made, and doesn't know of.
pub spec fn Tracker.has_forgotten_admission_in(self, report: Report) -> Bool {
  not @is_evicted(@me())
    and not @knows_of(report.sender())
    and any position, sponsor in report.sponsors {
      @goes_by(report.sponsors, position) and sponsor == @me()
    }
}

// Whether a tracker that's still a member has no grounds to take the sender for one.
pub spec fn Report.is_from_outsider_to<Item: Owned>(self, tracker: Tracker<Item>) -> Bool {
  not tracker.is_evicted(tracker.me())
    and not tracker.knows_of(@sender())
    and not tracker.has_forgotten_admission_in(self)
    and not tracker.heeds(self)
}

// Whether its sender is a stranger who must never get in. Either it has no member in common with a
// tracker, or it descends from an evicted sponsor with no current member in between.
pub spec fn Report.is_from_intruder_to<Item: Owned>(self, tracker: Tracker<Item>) -> Bool {
  is_foreign = every member: Member { not (@knows_of(member) and tracker.knows_of(member)) }
  is_disowned = any position, sponsor in @sponsors {
    tracker.is_evicted(sponsor)
      and every later in position + 1..@sponsors.size { not tracker.listens_to(@sponsors[later]) }
  }

  not tracker.knows_of(@sender()) and (is_foreign or is_disowned)
}

// Whether all that has changed since an earlier moment is that an author's next operation arrived.
pub spec fn Tracker.has_only_received(self, earlier: Tracker<Item>, stamp: Stamp) -> Bool {
  @differs_only_in_own_view(earlier)
    and @matrix.own.evicted == earlier.matrix.own.evicted
    and stamp.counter == earlier.seen(stamp.author) + 1
    and every author: Member {
      @seen(author) == if author == stamp.author { stamp.counter } else { earlier.seen(author) }
    }
}

// Whether all that has changed since an earlier moment is that one member was evicted.
pub spec fn Tracker.has_only_evicted(self, earlier: Tracker<Item>, member: Member) -> Bool {
  @has_shut_out(earlier, member) and @matrix.leavers == earlier.matrix.leavers
}

// Whether all that has changed since an earlier moment is that this replica left.
pub spec fn Tracker.has_only_left(self, earlier: Tracker<Item>) -> Bool {
  @has_shut_out(earlier, @me()) and @left_after(@me()) == @seen(@me()) and every other: Member {
    other == @me() or @left_after(other) == earlier.left_after(other)
  }
}

spec fn Tracker.has_shut_out(self, earlier: Tracker<Item>, member: Member) -> Bool {
  @differs_only_in_own_view(earlier)
    and @matrix.own.seen == earlier.matrix.own.seen
    and every other: Member {
      @is_evicted(other) == (other == member or earlier.is_evicted(other))
    }
}

spec fn Tracker.differs_only_in_own_view(self, other: Tracker<Item>) -> Bool {
  identical(@roster, other.roster)
    and @matrix.me == other.matrix.me
    and @matrix.rows == other.matrix.rows
    and @matrix.safe == other.matrix.safe
    and identical(@known_votes, other.known_votes)
}

// A member's counter in a vector that's numbered by this roster.
spec fn count_of(member: Member, counts: Vector, roster: Set<Member>) -> Int {
  if roster.position(member) is some(column) { counts.at(column) } else { 0 }
}

// The latest view of a member that this replica knows of. It's empty if there is none.
spec fn Tracker.latest_view(self, member: Member) -> View {
  column = @roster.position(member) else return View {}
  if column == @matrix.me { return @matrix.own }
  if @matrix.rows.get(column) is some(some(row)) { row.heard } else { View {} }
}

// How many of an author's operations this replica has heard that a reader has seen.
pub spec fn Tracker.heard_seen(self, reader: Member, author: Member) -> Int {
  count_of(author, @latest_view(reader).seen, @roster)
}

// Whether this replica has heard that a reader knows of a member's eviction.
pub spec fn Tracker.heard_evicted(self, reader: Member, member: Member) -> Bool {
  count_of(member, @latest_view(reader).evicted, @roster) > 0
}

// These say the same of a report's sender, at the time when it made the report.

pub spec fn Report.knows_of(self, member: Member) -> Bool { @roster.has(member) }

pub spec fn Report.lineage(self) -> [Member] { @sponsors }

pub spec fn Report.tracks(self, member: Member) -> Bool {
  @roster.position(member) is some(column) and @views.get(column) is some(some(_))
}

pub spec fn Report.left_after(self, member: Member) -> Counter? {
  @leavers.made_by(try @roster.position(member))
}

spec fn Report.latest_view(self, member: Member) -> View {
  column = @roster.position(member) else return View {}
  if @views.get(column) is some(some(view)) { view } else { View {} }
}

pub spec fn Report.heard_seen(self, reader: Member, author: Member) -> Int {
  count_of(author, @latest_view(reader).seen, @roster)
}

pub spec fn Report.heard_evicted(self, reader: Member, member: Member) -> Bool {
  count_of(member, @latest_view(reader).evicted, @roster) > 0
}

// Whether a report says just what a tracker knows.
pub spec fn Report.is_from<Item: Owned>(self, tracker: Tracker<Item>) -> Bool {
  @sender() == tracker.me() and every reader: Member {
    @knows_of(reader) == tracker.knows_of(reader)
      and @tracks(reader) == tracker.tracks(reader)
      and every member: Member {
        @heard_seen(reader, member) == tracker.heard_seen(reader, member)
          and @heard_evicted(reader, member) == tracker.heard_evicted(reader, member)
      }
  }
}

// Whether this replica has heard of just those whom it had earlier, and those in the report, and
// still tracks the same members as well as the new ones.
spec fn Tracker.has_enrolled(self, earlier: Tracker<Item>, report: Report) -> Bool {
  every member: Member {
    @knows_of(member) == (earlier.knows_of(member) or report.knows_of(member))
      and @tracks(member)
        == if earlier.knows_of(member) { earlier.tracks(member) } else { report.knows_of(member) }
  }
}

// Whether each of the other members' counters is the higher of what it was and what the report
// says.
spec fn Tracker.has_heard(self, earlier: Tracker<Item>, report: Report) -> Bool {
  every reader: Member {
    if @tracks(reader) and reader != @me() {
      every member: Member {
        @heard_seen(reader, member)
            == max(earlier.heard_seen(reader, member), report.heard_seen(reader, member))
          and @heard_evicted(reader, member)
            == (earlier.heard_evicted(reader, member) or report.heard_evicted(reader, member))
      }
    }
  }
}

// Whether it has newly evicted just those whom the report's sender had, and any newcomer who lacks
// an operation that's safe here.
spec fn Tracker.has_taken_evictions(self, earlier: Tracker<Item>, report: Report) -> Bool {
  every member: Member {
    @is_evicted(member)
      == (earlier.is_evicted(member)
        or report.heard_evicted(report.sender(), member)
        or (not earlier.knows_of(member) and @is_stale(member)))
  }
}

// Whether it takes just those to have left whom it did earlier, and whom the report's sender did.
spec fn Tracker.has_taken_leavers(self, earlier: Tracker<Item>, report: Report) -> Bool {
  every member: Member {
    @left_after(member) == (earlier.left_after(member) else report.left_after(member))
  }
}

spec fn Tracker.is_stale(self, member: Member) -> Bool {
  @roster.position(member) is some(column) and @matrix.is_stale(column)
}

pub spec fn Tracker.has_absorbed(self, earlier: Tracker<Item>, report: Report) -> Bool {
  @has_enrolled(earlier, report)
    and @has_heard(earlier, report)
    and @has_taken_evictions(earlier, report)
    and every stamp: Stamp { @is_safe(stamp) == earlier.is_safe(stamp) }
}

// Whether this has gained a member, or an operation of a sender's, only if that sender had all that
// was safe here. Otherwise they could bring deleted data back. The report may be anything at all.
pub spec fn Tracker.has_no_stale_news(self, earlier: Tracker<Item>, report: Report) -> Bool {
  sender = report.sender()
  has_gained = @seen(sender) > earlier.seen(sender)
    or any member: Member { @knows_of(member) and not earlier.knows_of(member) }
  if has_gained {
    every stamp: Stamp {
      if earlier.is_safe(stamp) { stamp.counter <= report.heard_seen(sender, stamp.author) }
    }
  }
}

// Whether its sender has an operation of its own or a member that's new to a tracker, and yet lacks
// something that's safe there. Only a replica that went back to an old save can (proved.stet).
pub spec fn Report.shows_restore_to<Item: Owned>(self, tracker: Tracker<Item>) -> Bool {
  @lacks_what_is_safe_at(tracker)
    and (@heard_seen(@sender(), @sender()) > tracker.seen(@sender())
      or any member: Member { @knows_of(member) and not tracker.knows_of(member) })
}

spec fn Report.lacks_what_is_safe_at<Item: Owned>(self, tracker: Tracker<Item>) -> Bool {
  any stamp: Stamp {
    tracker.is_safe(stamp) and stamp.counter > @heard_seen(@sender(), stamp.author)
  }
}

// Whether a report shows that this replica can't go on as a member.
pub spec fn Tracker.is_ousted_by(self, report: Report) -> Bool {
  report.heard_evicted(report.sender(), @me()) or @is_orphan_in(report) or @is_overrated_in(report)
}

// The sender doesn't know this replica, and has given up on the last of its sponsors that it knows.
spec fn Tracker.is_orphan_in(self, report: Report) -> Bool {
  not report.knows_of(@me()) and any nearest, sponsor in @sponsors {
    report.knows_of(sponsor)
      and not report.tracks(sponsor)
      and every later in nearest + 1..@sponsors.size { not report.knows_of(@sponsors[later]) }
  }
}

// Somebody has an operation of ours that we haven't made, or we're said to know what we don't.
spec fn Tracker.is_overrated_in(self, report: Report) -> Bool {
  any member: Member {
    report.heard_seen(member, @me()) > @seen(@me())
      or report.heard_seen(@me(), member) > @seen(member)
      or (report.heard_evicted(@me(), member) and not @is_evicted(member))
  }
}

// Whether the sender has operations that aren't here, by an author whose eviction is settled. It's
// never too late for those beyond a leaver's count.
pub spec fn Tracker.is_too_late_for(self, report: Report) -> Bool {
  any author: Member {
    count = @left_after(author) else report.left_after(author)
    @knows_of(author)
      and not @tracks(author)
      and not (count is some(made) and made <= @seen(author))
      and report.heard_seen(report.sender(), author) > @seen(author)
  }
}

spec fn Tracker.has_member_called(self, name: Str) -> Bool {
  any member: Member {
    @knows_of(member) and not @is_evicted(member) and member.name == name
  }
}

// Whether this knows what a sponsor did earlier, and of one newcomer, who has all that the sponsor
// had.
pub spec fn Tracker.has_only_admitted(self, sponsor: Tracker<Item>, newcomer: Member) -> Bool {
  (every stamp: Stamp { @is_safe(stamp) == sponsor.is_safe(stamp) }) and every member: Member {
    model = if member == newcomer { sponsor.me() } else { member }
    @knows_of(member) == sponsor.knows_of(model)
      and @tracks(member) == sponsor.tracks(model)
      and @seen(member) == sponsor.seen(member)
      and @is_evicted(member) == sponsor.is_evicted(member)
      and every other: Member {
        @heard_seen(member, other) == sponsor.heard_seen(model, other)
          and @heard_evicted(member, other) == sponsor.heard_evicted(model, other)
      }
  }
}

// Whether it's a founder that has seen nothing and heard nothing, and waits for everyone.
pub spec fn Tracker.is_blank(self) -> Bool {
  @sponsors.is_empty()
    and @known_votes.is_empty()
    and @matrix.own == View {}
    and @matrix.safe == Vector {}
    and @matrix.leavers == Leavers {}
    and (every shelf in @shelves { shelf.items.entries().size == 0 })
    and every slot in @matrix.rows {
      if slot is some(row) { row.heard == View {} }
    }
}

// These are about votes.

pub spec fn Tracker.has_member(self, member: Member) -> Bool {
  @knows_of(member) and not @is_evicted(member)
}

// Whether a member is current here, and isn't known to have an operation.
pub spec fn Tracker.is_silent_on(self, member: Member, stamp: Stamp) -> Bool {
  @has_member(member) and @heard_seen(member, stamp.author) < stamp.counter
}

// Whether a vote would stand here, if it arrived.
pub spec fn Tracker.could_stand(self, vote: Vote) -> Bool {
  @has_member(vote.voter) and @is_silent_on(vote.target, vote.stamp)
}

pub spec fn Tracker.has_vote(self, vote: Vote) -> Bool { @known_votes.has(vote) }

pub spec fn Report.has_vote(self, vote: Vote) -> Bool { @votes.has(vote) }

pub spec fn Tracker.has_standing(self, vote: Vote) -> Bool {
  @has_vote(vote) and @could_stand(vote)
}

// Whether any of a voter's votes against a member stands here.
pub spec fn Tracker.is_against(self, voter: Member, target: Member) -> Bool {
  any vote: Vote {
    @has_standing(vote) and vote.voter == voter and vote.target == target
  }
}

// Whether this has just those of its earlier votes and these others that stand now.
spec fn Tracker.has_taken_votes(self, earlier: Tracker<Item>, votes: [Vote]) -> Bool {
  opaque
  every vote: Vote {
    @has_vote(vote) == ((earlier.has_vote(vote) or votes.has(vote)) and @could_stand(vote))
  }
}

// Whether giving up on an operation would cast a new vote, and so leave this replica against half
// or more of the current members.
spec fn Tracker.would_be_cut_off(self, stamp: Stamp) -> Bool {
  opposed =
    @roster.keys().count(member => @is_against(@me(), member) or @is_silent_on(member, stamp))
  2 * opposed >= @members_left([]) and any member: Member {
    @is_silent_on(member, stamp) and not @is_against(@me(), member)
  }
}

// How many current members there would be if these were gone.
pub spec fn Tracker.members_left(self, gone: [Member]) -> Int {
  @roster.keys().count(member => @has_member(member) and not gone.has(member))
}

// How many of those would have a vote standing against a member.
pub spec fn Tracker.voters_left(self, target: Member, gone: [Member]) -> Int {
  @roster.keys().count(voter => @is_against(voter, target) and not gone.has(voter))
}

// Whether a member other than this replica has more than half against it, once these are gone.
pub spec fn Tracker.is_outvoted(self, member: Member, gone: [Member]) -> Bool {
  @has_member(member)
    and not gone.has(member)
    and member != @me()
    and 2 * @voters_left(member, gone) > @members_left(gone)
}

// Whether it's the outvoted member with the most voters, and the first on a tie.
spec fn Tracker.is_next_out(self, member: Member, gone: [Member]) -> Bool {
  @is_outvoted(member, gone) and every other: Member {
    if @is_outvoted(other, gone) {
      @voters_left(other, gone) < @voters_left(member, gone)
        or (@voters_left(other, gone) == @voters_left(member, gone) and member <= other)
    }
  }
}

// Whether a count evicts just these members, in this order.
spec fn Tracker.is_outcome(self, evicted: [Member]) -> Bool {
  (every turn, member in evicted { @is_next_out(member, evicted[..turn]) })
    and every member: Member { not @is_outvoted(member, evicted) }
}
