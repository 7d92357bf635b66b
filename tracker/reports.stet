// How members tell each other what they know.

part of stability

// The message in which one member tells another what it knows about everyone.
pub type Report {
  // Everyone whom the sender has heard of. So nobody can learn what a sponsor has seen, even
  // secondhand, without learning whom that sponsor had admitted by then.
  roster: Set<Member>,
  sender_column: Column,
  // The latest view of each member that the sender knows of, including its own.
  views: List<View?>,
}
  claim @views.size == @roster.size
  claim @sender_column < @views.size and @views[@sender_column] is not none

pub Report is Json, Bytes

pub fn Report.sender(self) -> Member { @roster.key_at(@sender_column) }

fn Report.sender_view(self) -> read View {
  @views[@sender_column] else panic("a report has its sender's view")
}

fn Report.view_of(self, member: Member) -> read View? { @views[try @roster.position(member)] }

// The last operation that the sender had from each author.
fn Report.latest_stamps(self) -> List<Stamp> {
  var stamps = List<Stamp>()
  for column in 0..@roster.size {
    counter = @sender_view().seen.at(column)
    if counter > 0 {
      stamps.push(Stamp { author: @roster.key_at(column), counter })
    }
  }

  stamps
}

fn Report.evicts(self, member: Member) -> Bool {
  @roster.position(member) is some(column) and @sender_view().has_evicted(column)
}

// What this replica knows about every member, itself included. Send one to some other member now
// and then, even if this replica makes no operations.
pub fn Tracker.report(self) -> Report {
  views = List<View?>.filled_by(@roster.size, member => @matrix.view_of(member))
  Report { roster: @roster, sender_column: @matrix.me, views }
}

// Learns what a report's sender knew, both firsthand and from others, including who has joined and
// who has been evicted. If it says that this replica is out, this fails with :must_rejoin.
pub fn Tracker.absorb(edit self, report: Report) fails Refusal {
  claim if (old self).is_cut_off_from(report.sender()) { fails and identical(self, old self) }
  claim if fails { identical(self, old self) or @is_evicted(@me()) }

  @check_sender(report.sender())
  if report.evicts(@me()) or @is_stranded(report) or @has_lost_state(report) { @drop_out() }

  columns = @enroll_all(report.roster)
  for theirs, slot in report.views {
    if report.sender_view().has_evicted(theirs) { @matrix.evict(columns[theirs]) }
    if slot is some(view) { @matrix.hear(columns[theirs], view.renumbered(columns)) }
  }
}

// For replicas that send their whole data instead of operations, along with a report made at the
// same moment. This absorbs the report, and counts every operation that its sender had as received.
// Merge the data only if it succeeds.
pub fn Tracker.receive_state(edit self, report: Report) fails Refusal {
  claim if (old self).is_cut_off_from(report.sender()) { fails and identical(self, old self) }
  claim if fails { identical(self, old self) or @is_evicted(@me()) }

  @check_sender(report.sender())
  arrivals = report.latest_stamps().filter(stamp => stamp.counter > @seen(stamp.author))
  for stamp in arrivals { @check_not_settled(stamp.author) }
  @absorb(report)
  for stamp in arrivals { @matrix.see(@enroll(stamp.author), stamp.counter) }
}
