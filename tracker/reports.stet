// What a report says, and what a replica learns from one that it has accepted.

part of stability

// The message in which one member tells another what it knows about everyone.
pub type Report {
  // Everyone whom the sender has heard of. So nobody can learn what a sponsor has seen, even
  // secondhand, without learning whom that sponsor had admitted by then.
  roster: Set<Member>,
  sender_column: Column,
  // The latest view of each member that the sender knows of, including its own.
  views: List<View?>,
  // The chain of sponsors from a founder to the sender. Earlier versions' reports have none.
  sponsors: List<Member> = [],
  // The votes that stand at the sender, whoever cast them. Earlier versions' reports have none.
  votes: List<Vote> = [],
  // Those whom the sender knows to have left. Earlier versions' reports have none.
  leavers: Leavers = Leavers {},
}
  claim @views.size == @roster.size
  claim @sender_column < @views.size and @views[@sender_column] is not none
  // The sender knows of every eviction that it passes on, and drops only evicted members' views.
  claim @views[@sender_column] is some(own)
    and own.fits(@views.size)
    and every column, slot in @views {
      if slot is some(view) {
        own.evicted.is_at_least(view.evicted)
      } else {
        own.has_evicted(column)
      }
    }
  claim every sponsor in @sponsors {
    @roster.position(sponsor) is some(column) and column != @sender_column
  }
  claim every vote in @votes { vote.is_among(@roster) }
  claim @views[@sender_column] is some(own) and @leavers.agree_with(@sender_column, own)

pub Report is Json, Bytes

pub fn Report.sender(self) -> Member { @roster.key_at(@sender_column) }

fn Report.sender_view(self) -> read View {
  claim every column in 0..@roster.size {
    result.seen.at(column) == @heard_seen(@sender(), @roster.key_at(column))
  }

  @views[@sender_column] else panic("a report has its sender's view")
}

fn Report.view_of(self, member: Member) -> read View? { @views[try @roster.position(member)] }

// Whether no view in it has more than this many of an author's operations.
spec fn Report.credits_at_most(self, author: Member, count: Int) -> Bool {
  column = @roster.position(author) else return true
  every slot in @views {
    if slot is some(view) { view.seen.at(column) <= count }
  }
}

fn Report.evicts(self, member: Member) -> Bool {
  @roster.position(member) is some(column) and @sender_view().has_evicted(column)
}

// What this replica knows about every member, itself included. Send one to some other member now
// and then, even if this replica makes no operations.
pub fn Tracker.report(self) -> Report {
  claim result.is_from(self) and result.lineage() == @lineage()
  claim every vote: Vote { result.has_vote(vote) == @has_standing(vote) }
  claim every member: Member { result.left_after(member) == @left_after(member) }

  views = List<View?>.filled_by(@roster.size, member => @matrix.view_of(member))
  votes = @standing_votes()
  Report {
    roster: @roster,
    sender_column: @matrix.me,
    views,
    sponsors: @sponsors,
    votes,
    leavers: @matrix.leavers,
  }
}

// Takes in an acceptable report, and returns our column for each of its own.
fn Tracker.learn(edit self, report: Report) -> List<Column> {
  proved require report.credits_at_most(@me(), @seen(@me()))
  claim @are_columns_of(report, result)
  claim @keeps_columns(old self) and @has_no_new_older_views(old self)
  claim @has_enrolled(old self, report)
  claim @has_heard(old self, report)
  claim @has_taken_evictions(old self, report)
  claim every stamp: Stamp { @is_safe(stamp) == (old self).is_safe(stamp) }
  claim every author: Member { @seen(author) == (old self).seen(author) }
  claim @me() == (old self).me() and @sponsors == old @sponsors
  claim are_same_items(@shelves, old @shelves)

  first_newcomer = @roster.size
  columns = enroll(edit @roster, report.roster)
  add_shelves(edit @shelves, @roster.size)
  @matrix.grow_to(@roster.size)
  prove @matrix.is_consistent()
  @matrix.evict_all(report.sender_view().evicted.renumbered(columns))

  // The report has no eviction that its sender doesn't know of, and no lost operation of ours.
  prove @matrix.is_consistent() and @matrix.could_hear_all(report.views, columns)
  @matrix.hear_all(report.views, columns)
  @matrix.evict_stale(first_newcomer)
  columns
}

// Counts every operation that a report's sender had as arrived here.
fn Tracker.record_arrivals(edit self, report: Report, columns: [Column]) {
  proved require @are_columns_of(report, columns) and not @is_evicted(@me())
  claim @differs_only_in_own_view(old self) and @matrix.own.evicted == old @matrix.own.evicted
  claim every author: Member {
    if @knows_of(author) {
      @seen(author) == max((old self).seen(author), report.heard_seen(report.sender(), author))
    }
  }

  @matrix.see_all(report.sender_view().seen.renumbered(columns))
}

// Notes which of a report's evicted members have left, and what they had.
fn Tracker.record_leavers(edit self, report: Report, columns: [Column]) {
  proved require @are_columns_of(report, columns)
  proved require every member: Member {
    if report.left_after(member) is not none { @is_evicted(member) and member != @me() }
  }

  claim @has_taken_leavers(old self, report)

  sender_seen = report.sender_view().seen
  @matrix.hear_of_leavers(News {
    leavers: report.leavers,
    views: report.views,
    sender_seen,
    columns,
  })
}

// Whether these are our columns for each of a report's.
spec fn Tracker.are_columns_of(self, report: Report, columns: [Column]) -> Bool {
  vector.are_distinct(columns)
    and (every column in columns { column < @roster.size })
    and every member: Member {
      if @roster.position(member) is some(column) {
        columns.find(column) == report.roster.position(member)
      }
    }
}

fn add_shelves<Item: Owned>(edit shelves: List<Shelf<Item>>, size: Size) {
  claim shelves.size == max(size, old shelves.size) and are_same_items(shelves, old shelves)

  for _ in shelves.size..size { shelves.push(Shelf.new()) }
}

// Adds the members who are new to a roster, and returns each member's column there.
fn enroll(edit roster: Set<Member>, members: Set<Member>) -> List<Column> {
  claim roster.size >= old roster.size and result.size == members.size
  claim vector.are_distinct(result) and every column in result { column < roster.size }
  claim every member: Member {
    roster.has(member) == ((old roster).has(member) or members.has(member))
  }

  claim every member: Member { keeps_column(old roster, roster, member) }
  claim every member: Member {
    if roster.position(member) is some(column) { result.find(column) == members.position(member) }
  }

  var columns = List<Column>()
  for next in 0..members.size {
    invariant roster.size >= old roster.size and columns.size == next
    invariant every theirs, column in columns { roster.position(members.key_at(theirs)) == column }

    member = members.key_at(next)
    if roster.position(member) is some(column) {
      columns.push(column)
    } else {
      columns.push(roster.size)
      roster.add(member)
    }
  }

  columns
}

// Whether a member's column is the same in a later roster, or else is one of the new columns.
spec fn keeps_column(earlier: Set<Member>, later: Set<Member>, member: Member) -> Bool {
  earlier.position(member)
    == if later.position(member) is some(column) and column < earlier.size {
      some(column)
    } else {
      none
    }
}
