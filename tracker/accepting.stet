// Accepting a report, alone or with a whole state. The checks are in the order in which they run.

part of stability

// Learns what a report's sender knew, both firsthand and from others, including who has joined,
// who has been evicted, who has left and who has voted. If a current member says that this replica
// is out, this fails with :must_rejoin. If the report shows that its sender has carried on from an
// old save, this evicts the sender and fails. A sender whom this replica has never heard of is
// accepted if the latest of its sponsors that's known here is another current member, and it has
// all that's safe here.
pub fn Tracker.absorb(edit self, report: Report) fails Refusal {
  claim if (old self).is_cut_off_from(report.sender()) { fails and identical(self, old self) }
  claim if report.is_from_intruder_to(old self) { fails and identical(self, old self) }
  claim (fails :unknown_member(_)) == report.is_from_outsider_to(old self)
  claim if (old self).has_forgotten_admission_in(report) {
    fails :must_rejoin
  } else if (old self).heeds(report) {
    if report.shows_restore_to(old self) {
      (if report.sender() == @me() { fails :must_rejoin } else { fails :evicted(_) })
        and @has_only_evicted(old self, report.sender())
    } else if (old self).is_ousted_by(report) {
      fails :must_rejoin and @has_only_evicted(old self, @me())
    } else {
      succeeds
    }
  } else {
    fails and identical(self, old self)
  }

  claim if fails :must_rejoin { @has_only_evicted(old self, @me()) }
  claim if succeeds { @has_absorbed(old self, report) }
  claim if succeeds { @has_taken_votes(old self, report.votes) }
  claim if succeeds {
    @has_taken_leavers(old self, report)
  } else {
    @matrix.leavers == old @matrix.leavers
  }

  claim @has_no_stale_news(old self, report)

  // Hearing of an operation isn't receiving it.
  claim every author: Member { @seen(author) == (old self).seen(author) }

  @check_sender_of(report)
  @check_not_restored(report)
  @check_standing(report)
  columns = @learn(report)
  @record_leavers(report, columns)
  @record_votes(report.votes)
}

// For replicas that send their whole data instead of operations, along with a report made at the
// same moment. This absorbs the report, and counts every operation that its sender had as received.
// Merge the data only if it succeeds, and skip whatever `seen` had counted before the call.
pub fn Tracker.receive_state(edit self, report: Report) fails Refusal {
  claim if (old self).is_cut_off_from(report.sender()) { fails and identical(self, old self) }
  claim if report.is_from_intruder_to(old self) { fails and identical(self, old self) }
  claim (fails :unknown_member(_)) == report.is_from_outsider_to(old self)
  claim if (old self).has_forgotten_admission_in(report) {
    fails :must_rejoin
  } else if (old self).heeds(report) and not (old self).is_too_late_for(report) {
    if report.shows_restore_to(old self) {
      (if report.sender() == @me() { fails :must_rejoin } else { fails :evicted(_) })
        and @has_only_evicted(old self, report.sender())
    } else if (old self).is_ousted_by(report) {
      fails :must_rejoin and @has_only_evicted(old self, @me())
    } else {
      succeeds
    }
  } else {
    fails and identical(self, old self)
  }

  claim if fails :must_rejoin { @has_only_evicted(old self, @me()) }
  claim if succeeds { @has_absorbed(old self, report) }
  claim if succeeds { @has_taken_votes(old self, report.votes) }
  claim if succeeds {
    @has_taken_leavers(old self, report)
  } else {
    @matrix.leavers == old @matrix.leavers
  }

  claim @has_no_stale_news(old self, report)
  claim every author: Member {
    sent = if succeeds { report.heard_seen(report.sender(), author) } else { 0 }
    @seen(author) == max((old self).seen(author), sent)
  }

  @check_sender_of(report)
  @check_none_settled(report)
  @check_not_restored(report)
  @check_standing(report)
  columns = @learn(report)
  spec seen_before = @matrix.own.seen
  @matrix.see_all(report.sender_view().seen.renumbered(columns))

  // This saves the prover a long search for why the held items' operations are still here.
  prove every author: Column { @matrix.own.seen.at(author) >= seen_before.at(author) }
  @record_leavers(report, columns)
  @record_votes(report.votes)
}

// A sender whom this replica has never heard of is judged by the latest sponsor that it has.
fn Tracker.check_sender_of(edit self, report: Report) {
  sender = report.sender()
  if @roster.has(sender) { return @check_sender(sender) }
  @check_still_member()

  // Going by an earlier sponsor would let an evicted member in again, as its own newcomer.
  nearest = report.sponsors.last_where(sponsor => @roster.has(sponsor))
    else fail Refusal.unknown_member(sender)
  if @is_evicted(nearest) { fail Refusal.unknown_member(sender) }

  // Either of these means that somebody has gone back to an old save.
  if nearest == @me() { @drop_out() }
  if @has_released_beyond(report) { fail Refusal.unknown_member(sender) }
}

fn Tracker.has_released_beyond(self, report: Report) -> Bool {
  claim result == report.lacks_what_is_safe_at(self)

  for column in 0..@roster.size {
    author = @roster.key_at(column)
    theirs = report.roster.position(author).map(at => report.sender_view().seen.at(at)) else 0
    safe = @matrix.safe.at(column)
    if theirs < safe {
      prove @is_safe(Stamp { author, counter: safe })
      return true
    }
  }

  false
}

// Checks the author of each operation that the sender has and this replica lacks.
fn Tracker.check_none_settled(self, report: Report) {
  claim fails == @is_too_late_for(report)
  claim if fails { fails :evicted(_) }

  for column in 0..report.roster.size {
    author = report.roster.key_at(column)
    if report.sender_view().seen.at(column) > @seen(author) {
      @check_not_settled(author, report.leavers.made_by(column))
    }
  }
}

// Evicts a sender who has carried on from an old save. Just refusing its report would leave
// `receive` open to its operations.
fn Tracker.check_not_restored(edit self, report: Report) {
  if not @is_sender_restored(report) { return }
  sender = report.sender()
  if sender == @me() { @drop_out() }
  @matrix.evict(@column_of(sender))
  fail Refusal.evicted(sender)
}

// A report that's only late may lack a safe operation too. But then it has no news, since all that
// its sender did before seeing that operation was here by the time that it was released.
fn Tracker.is_sender_restored(self, report: Report) -> Bool {
  claim result == report.shows_restore_to(self)

  has_news = report.sender_view().seen.at(report.sender_column) > @seen(report.sender())
    or not @roster.has_all(report.roster)
  has_news and @has_released_beyond(report)
}

// Drops out if a report shows that this replica can't go on as a member.
fn Tracker.check_standing(edit self, report: Report) {
  if report.evicts(@me()) or @is_stranded(report) or @has_lost_state(report) { @drop_out() }
}

// Whether a sponsor of ours was evicted before anyone heard whom it had admitted. Once that
// eviction is settled, the report's sender will never accept this replica.
fn Tracker.is_stranded(self, report: Report) -> Bool {
  claim result == @is_orphan_in(report)

  if report.roster.has(@me()) { return false }
  @sponsors.last_where(sponsor => report.roster.has(sponsor)) is some(nearest)
    and report.view_of(nearest) is none
}

// Whether the others believe that we know more than we do, as after a restore from an old save.
// They may have forgotten what we now lack, and we would use the same stamps again.
fn Tracker.has_lost_state(self, report: Report) -> Bool {
  claim result == @is_overrated_in(report)
  claim result or report.credits_at_most(@me(), @seen(@me()))

  prove every column in 0..report.roster.size {
    member = report.roster.key_at(column)
    view = report.views[column] else View {}
    report.heard_seen(member, @me()) == count_of(@me(), view.seen, report.roster)
      and report.heard_seen(@me(), member) == report.latest_view(@me()).seen.at(column)
      and report.heard_evicted(@me(), member) == report.latest_view(@me()).has_evicted(column)
  }

  me = report.roster.position(@me()) else return false
  made = @seen(@me())
  if report.views.any(slot => slot is some(view) and view.seen.at(me) > made) { return true }

  believed = report.views[me] else return false
  for column in 0..report.roster.size {
    member = report.roster.key_at(column)
    if believed.seen.at(column) > @seen(member) { return true }
    if believed.has_evicted(column) and not @is_evicted(member) { return true }
  }

  false
}
