// Accepting a report, alone or with a whole state. The checks are in the order in which they run.

part of stability

// Learns what a report's sender knew, both firsthand and from others, including who has joined,
// who has been evicted, who has left and who has voted. If a current member says that this replica
// is out, this fails with :must_rejoin. If the report shows that its sender has carried on from an
// old save, this evicts the sender and fails. A sender whom this replica has never heard of is
// accepted if the latest of its sponsors that's known here is another current member, and it has
// all that's safe here.
pub fn Tracker.absorb(edit self, report: Report) fails Refusal {
  claim if fails refusal {
    @has_refused(old self, report, refusal, has_state: false)
  } else {
    @has_accepted(old self, report, has_state: false)
  }

  // Hearing of an operation isn't receiving it.
  claim every author: Member { @seen(author) == (old self).seen(author) }

  @accept(report, has_state: false)
}

// For replicas that send their whole data instead of operations, along with a report made at the
// same moment. This absorbs the report, and counts every operation that its sender had as received.
// Merge the data only if it succeeds, and skip whatever `seen` had counted before the call.
pub fn Tracker.receive_state(edit self, report: Report) fails Refusal {
  claim if fails refusal {
    @has_refused(old self, report, refusal, has_state: true)
  } else {
    @has_accepted(old self, report, has_state: true)
  }

  claim every author: Member {
    sent = if succeeds { report.heard_seen(report.sender(), author) } else { 0 }
    @seen(author) == max((old self).seen(author), sent)
  }

  @accept(report, has_state: true)
}

// A state differs from a report only in that it brings operations, which may be too late. This is
// inline so that it's proved as part of each caller, and needn't repeat their claims.
inline fn Tracker.accept(edit self, report: Report, has_state: Bool) {
  @check_sender_of(report)
  if has_state { @check_not_too_late(report) }
  @check_not_restored(report)
  @check_not_ousted(report)

  columns = @learn(report)
  if has_state { @record_arrivals(report, columns) }
  @record_leavers(report, columns)
  @record_votes(report.votes)
}

// A sender whom this replica has never heard of is judged by the latest sponsor that it has.
fn Tracker.check_sender_of(edit self, report: Report) {
  sender = report.sender()
  if @roster.has(sender) { return @check_sender(sender) }
  @check_still_member()

  // Going by an earlier sponsor would let an evicted member in again, as its own newcomer.
  nearest = report.sponsors.last_where(sponsor => @roster.has(sponsor))
    else fail Refusal.unknown_member(sender)
  if @is_evicted(nearest) { fail Refusal.unknown_member(sender) }

  // Either of these means that somebody has gone back to an old save.
  if nearest == @me() { @drop_out() }
  if @sender_lacks_what_is_safe(report) { fail Refusal.unknown_member(sender) }
}

// Whether a report's sender lacks an operation that's safe here.
fn Tracker.sender_lacks_what_is_safe(self, report: Report) -> Bool {
  claim result == report.lacks_what_is_safe_at(self)

  for column in 0..@roster.size {
    author = @roster.key_at(column)
    theirs = report.roster.position(author).map(at => report.sender_view().seen.at(at)) else 0
    safe = @matrix.safe.at(column)
    if theirs < safe {
      prove @is_safe(Stamp { author, counter: safe })
      return true
    }
  }

  false
}

// Checks the author of each operation that the sender has and this replica lacks.
fn Tracker.check_not_too_late(self, report: Report) {
  claim fails == @is_too_late_for(report)
  claim if fails { fails :evicted(_) }

  for theirs in 0..report.roster.size {
    author = report.roster.key_at(theirs)
    ours = @roster.position(author) else continue
    has_more = report.sender_view().seen.at(theirs) > @matrix.own.seen.at(ours)

    // This very state may be the first news that the author has left.
    left_after = @matrix.leavers.made_by(ours) else report.leavers.made_by(theirs)
    if has_more and @is_too_late_for_next(ours, left_after) { fail Refusal.evicted(author) }
  }
}

// Evicts a sender who has carried on from an old save. Just refusing its report would leave
// `receive` open to its operations.
fn Tracker.check_not_restored(edit self, report: Report) {
  if not @is_sender_restored(report) { return }
  sender = report.sender()
  if sender == @me() { @drop_out() }
  @matrix.evict(@column_of(sender))
  fail Refusal.evicted(sender)
}

// A report that's only late may lack a safe operation too. But then it has no news, since all that
// its sender did before seeing that operation was here by the time that it was released.
fn Tracker.is_sender_restored(self, report: Report) -> Bool {
  claim result == report.shows_restore_to(self)

  has_news = report.sender_view().seen.at(report.sender_column) > @seen(report.sender())
    or not @roster.has_all(report.roster)
  has_news and @sender_lacks_what_is_safe(report)
}

// Drops out if a report shows that this replica can't go on as a member.
fn Tracker.check_not_ousted(edit self, report: Report) {
  if report.evicts(@me()) or @is_orphan(report) or @is_overrated(report) { @drop_out() }
}

// Whether a sponsor of ours was evicted before anyone heard whom it had admitted. Once that
// eviction is settled, the report's sender will never accept this replica.
fn Tracker.is_orphan(self, report: Report) -> Bool {
  claim result == @is_orphan_in(report)

  if report.roster.has(@me()) { return false }
  @sponsors.last_where(sponsor => report.roster.has(sponsor)) is some(nearest)
    and report.view_of(nearest) is none
}

// Whether the others believe that we know more than we do, as after a restore from an old save.
// They may have forgotten what we now lack, and we would use the same stamps again.
fn Tracker.is_overrated(self, report: Report) -> Bool {
  claim result == @is_overrated_in(report)
  claim result or report.credits_at_most(@me(), @seen(@me()))

  prove every column in 0..report.roster.size {
    member = report.roster.key_at(column)
    view = report.views[column] else View {}
    report.heard_seen(member, @me()) == count_of(@me(), view.seen, report.roster)
      and report.heard_seen(@me(), member) == report.latest_view(@me()).seen.at(column)
      and report.heard_evicted(@me(), member) == report.latest_view(@me()).has_evicted(column)
  }

  me = report.roster.position(@me()) else return false
  made = @seen(@me())
  if report.views.any(slot => slot is some(view) and view.seen.at(me) > made) { return true }

  believed = report.views[me] else return false
  for column in 0..report.roster.size {
    member = report.roster.key_at(column)
    if believed.seen.at(column) > @seen(member) { return true }
    if believed.has_evicted(column) and not @is_evicted(member) { return true }
  }

  false
}

// Whether a replica was right to accept a report, and has since learned just what it says.
pub spec fn Tracker.has_accepted(
  self,
  earlier: Tracker<Item>,
  report: Report,
  has_state: Bool,
) -> Bool {
  is_welcome = earlier.heeds(report)
    and not earlier.must_ignore(report)
    and not report.is_from_outsider_to(earlier)
    and not earlier.has_forgotten_admission_in(report)
    and not (has_state and earlier.is_too_late_for(report))
    and not report.shows_restore_to(earlier)
    and not earlier.is_ousted_by(report)

  is_welcome
    and @has_absorbed(earlier, report)
    and @has_taken_votes(earlier, report.votes)
    and @has_taken_leavers(earlier, report)
    and @has_no_stale_news(earlier, report)
}

// Whether a replica was right to refuse a report in this way, and has changed only as that allows.
pub spec fn Tracker.has_refused(
  self,
  earlier: Tracker<Item>,
  report: Report,
  refusal: Refusal,
  has_state: Bool,
) -> Bool {
  has_cause = if earlier.has_forgotten_admission_in(report) {
    refusal is :must_rejoin
  } else if not earlier.heeds(report) or (has_state and earlier.is_too_late_for(report)) {
    identical(self, earlier)
  } else if report.shows_restore_to(earlier) {
    (if report.sender() == @me() { refusal is :must_rejoin } else { refusal is :evicted(_) })
      and @has_only_evicted(earlier, report.sender())
  } else {
    earlier.is_ousted_by(report) and refusal is :must_rejoin
  }

  has_cause
    and (refusal is :unknown_member(_)) == report.is_from_outsider_to(earlier)
    and (if refusal is :must_rejoin { @has_only_evicted(earlier, @me()) })
    and (if earlier.must_ignore(report) { identical(self, earlier) })
    and @matrix.leavers == earlier.matrix.leavers
    and @has_no_stale_news(earlier, report)
}

// Whether a report must be refused and change nothing, whatever else it says.
pub spec fn Tracker.must_ignore(self, report: Report) -> Bool {
  @refuses_all_from(report.sender()) or report.is_from_intruder_to(self)
}
