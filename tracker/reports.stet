// How members tell each other what they know.

part of stability

// The message in which one member tells another what it knows about everyone.
pub type Report {
  // Everyone whom the sender has heard of. So nobody can learn what a sponsor has seen, even
  // secondhand, without learning whom that sponsor had admitted by then.
  roster: Set<Member>,
  sender_column: Column,
  // The latest view of each member that the sender knows of, including its own.
  views: List<View?>,
  // The chain of sponsors from a founder to the sender. Earlier versions' reports have none.
  sponsors: List<Member> = [],
  // The votes that stand at the sender, whoever cast them. Earlier versions' reports have none.
  votes: List<Vote> = [],
  // Those whom the sender knows to have left. Earlier versions' reports have none.
  leavers: Leavers = Leavers {},
}
  claim @views.size == @roster.size
  claim @sender_column < @views.size and @views[@sender_column] is not none
  // The sender knows of every eviction that it passes on, and drops only evicted members' views.
  claim @views[@sender_column] is some(own)
    and own.fits(@views.size)
    and every column, slot in @views {
      if slot is some(view) {
        own.evicted.is_at_least(view.evicted)
      } else {
        own.has_evicted(column)
      }
    }
  claim every sponsor in @sponsors {
    @roster.position(sponsor) is some(column) and column != @sender_column
  }
  claim every vote in @votes { vote.is_among(@roster) }
  claim @views[@sender_column] is some(own) and @leavers.agree_with(@sender_column, own)

pub Report is Json, Bytes

pub fn Report.sender(self) -> Member { @roster.key_at(@sender_column) }

fn Report.sender_view(self) -> read View {
  claim every column in 0..@roster.size {
    result.seen.at(column) == @heard_seen(@sender(), @roster.key_at(column))
  }

  @views[@sender_column] else panic("a report has its sender's view")
}

fn Report.view_of(self, member: Member) -> read View? { @views[try @roster.position(member)] }

// Whether no view in it has more than this many of an author's operations.
spec fn Report.credits_at_most(self, author: Member, count: Int) -> Bool {
  column = @roster.position(author) else return true
  every slot in @views {
    if slot is some(view) { view.seen.at(column) <= count }
  }
}

fn Report.evicts(self, member: Member) -> Bool {
  @roster.position(member) is some(column) and @sender_view().has_evicted(column)
}

// What this replica knows about every member, itself included. Send one to some other member now
// and then, even if this replica makes no operations.
pub fn Tracker.report(self) -> Report {
  claim result.is_from(self) and result.lineage() == @lineage()
  claim every vote: Vote { result.has_vote(vote) == @has_standing(vote) }
  claim every member: Member { result.left_after(member) == @left_after(member) }

  views = List<View?>.filled_by(@roster.size, member => @matrix.view_of(member))
  votes = @standing_votes()
  Report {
    roster: @roster,
    sender_column: @matrix.me,
    views,
    sponsors: @sponsors,
    votes,
    leavers: @matrix.leavers,
  }
}

// Learns what a report's sender knew, both firsthand and from others, including who has joined,
// who has been evicted, who has left and who has voted. If a current member says that this replica
// is out, this fails with :must_rejoin. If the report shows that its sender has carried on from an
// old save, this evicts the sender and fails. A sender whom this replica has never heard of is
// accepted if the latest of its sponsors that's known here is another current member, and it has
// all that's safe here.
pub fn Tracker.absorb(edit self, report: Report) fails Refusal {
  claim if (old self).is_cut_off_from(report.sender()) { fails and identical(self, old self) }
  claim if report.is_from_intruder_to(old self) { fails and identical(self, old self) }
  claim (fails :unknown_member(_)) == report.is_from_outsider_to(old self)
  claim if (old self).has_forgotten_admission_in(report) {
    fails :must_rejoin
  } else if (old self).heeds(report) {
    if report.shows_restore_to(old self) {
      (if report.sender() == @me() { fails :must_rejoin } else { fails :evicted(_) })
        and @has_only_evicted(old self, report.sender())
    } else if (old self).is_ousted_by(report) {
      fails :must_rejoin and @has_only_evicted(old self, @me())
    } else {
      succeeds
    }
  } else {
    fails and identical(self, old self)
  }

  claim if fails :must_rejoin { @has_only_evicted(old self, @me()) }
  claim if succeeds { @has_absorbed(old self, report) }
  claim if succeeds { @has_taken_votes(old self, report.votes) }
  claim if succeeds {
    @has_taken_leavers(old self, report)
  } else {
    @matrix.leavers == old @matrix.leavers
  }

  claim @has_no_stale_news(old self, report)

  // Hearing of an operation isn't receiving it.
  claim every author: Member { @seen(author) == (old self).seen(author) }

  @check_sender_of(report)
  @check_not_restored(report)
  @check_standing(report)
  columns = @learn(report)
  @record_leavers(report, columns)
  @record_votes(report.votes)
}

// For replicas that send their whole data instead of operations, along with a report made at the
// same moment. This absorbs the report, and counts every operation that its sender had as received.
// Merge the data only if it succeeds, and skip whatever `seen` had counted before the call.
pub fn Tracker.receive_state(edit self, report: Report) fails Refusal {
  claim if (old self).is_cut_off_from(report.sender()) { fails and identical(self, old self) }
  claim if report.is_from_intruder_to(old self) { fails and identical(self, old self) }
  claim (fails :unknown_member(_)) == report.is_from_outsider_to(old self)
  claim if (old self).has_forgotten_admission_in(report) {
    fails :must_rejoin
  } else if (old self).heeds(report) and not (old self).is_too_late_for(report) {
    if report.shows_restore_to(old self) {
      (if report.sender() == @me() { fails :must_rejoin } else { fails :evicted(_) })
        and @has_only_evicted(old self, report.sender())
    } else if (old self).is_ousted_by(report) {
      fails :must_rejoin and @has_only_evicted(old self, @me())
    } else {
      succeeds
    }
  } else {
    fails and identical(self, old self)
  }

  claim if fails :must_rejoin { @has_only_evicted(old self, @me()) }
  claim if succeeds { @has_absorbed(old self, report) }
  claim if succeeds { @has_taken_votes(old self, report.votes) }
  claim if succeeds {
    @has_taken_leavers(old self, report)
  } else {
    @matrix.leavers == old @matrix.leavers
  }

  claim @has_no_stale_news(old self, report)
  claim every author: Member {
    sent = if succeeds { report.heard_seen(report.sender(), author) } else { 0 }
    @seen(author) == max((old self).seen(author), sent)
  }

  @check_sender_of(report)
  @check_none_settled(report)
  @check_not_restored(report)
  @check_standing(report)
  columns = @learn(report)
  spec seen_before = @matrix.own.seen
  @matrix.see_all(report.sender_view().seen.renumbered(columns))

  // This saves the prover a long search for why the held items' operations are still here.
  prove every author: Column { @matrix.own.seen.at(author) >= seen_before.at(author) }
  @record_leavers(report, columns)
  @record_votes(report.votes)
}

// Takes in an acceptable report, and returns our column for each of its own.
fn Tracker.learn(edit self, report: Report) -> List<Column> {
  proved require report.credits_at_most(@me(), @seen(@me()))
  claim @are_columns_of(report, result)
  claim @keeps_columns(old self) and @has_no_new_older_views(old self)
  claim @has_enrolled(old self, report)
  claim @has_heard(old self, report)
  claim @has_taken_evictions(old self, report)
  claim every stamp: Stamp { @is_safe(stamp) == (old self).is_safe(stamp) }
  claim every author: Member { @seen(author) == (old self).seen(author) }
  claim @me() == (old self).me() and @sponsors == old @sponsors
  claim are_same_items(@shelves, old @shelves)

  first_newcomer = @roster.size
  columns = enroll(edit @roster, report.roster)
  add_shelves(edit @shelves, @roster.size)
  @matrix.grow_to(@roster.size)
  prove @matrix.is_consistent()
  @matrix.evict_all(report.sender_view().evicted.renumbered(columns))

  // The report has no eviction that its sender doesn't know of, and no lost operation of ours.
  prove @matrix.is_consistent() and @matrix.could_hear_all(report.views, columns)
  @matrix.hear_all(report.views, columns)
  @matrix.evict_stale(first_newcomer)
  columns
}

// Notes which of a report's evicted members have left, and what they had.
fn Tracker.record_leavers(edit self, report: Report, columns: [Column]) {
  proved require @are_columns_of(report, columns)
  proved require every member: Member {
    if report.left_after(member) is not none { @is_evicted(member) and member != @me() }
  }

  claim @has_taken_leavers(old self, report)

  sender_seen = report.sender_view().seen
  @matrix.hear_of_leavers(News {
    leavers: report.leavers,
    views: report.views,
    sender_seen,
    columns,
  })
}

// Whether these are our columns for each of a report's.
spec fn Tracker.are_columns_of(self, report: Report, columns: [Column]) -> Bool {
  vector.are_distinct(columns)
    and (every column in columns { column < @roster.size })
    and every member: Member {
      if @roster.position(member) is some(column) {
        columns.find(column) == report.roster.position(member)
      }
    }
}

fn add_shelves<Item: Owned>(edit shelves: List<Shelf<Item>>, size: Size) {
  claim shelves.size == max(size, old shelves.size) and are_same_items(shelves, old shelves)

  for _ in shelves.size..size { shelves.push(Shelf.new()) }
}
