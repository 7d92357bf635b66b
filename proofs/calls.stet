// Makes each of a tracker's calls on a copy, and proves how the copy then stands to the original.

import /stability { Member, Stamp, Tracker, Vote }

// The items are of another type than the benchmark's and the demo's, so every claim is proved for
// this one too.
pub type Replica = Tracker<Text>

// The calls that take no report and admit nobody. Their arguments may be anything at all.
pub type Call =
  | stamp
  | receive(Stamp, sender: Member)
  | hold(Stamp, Text)
  | release
  | evict(Member)
  | give_up(Stamp)
  | count_votes

// Whether this is the vote's own voter giving up on its operation, while its target seems to lack
// it.
pub spec fn Call.casts(self, vote: Vote, caller: Replica) -> Bool {
  self is :give_up(stamp)
    and stamp == vote.stamp
    and caller.me() == vote.voter
    and caller.could_stand(vote)
}

// Whether this is a member evicting itself, before anything else has put it out.
pub spec fn Call.is_leaving_of(self, member: Member, caller: Replica) -> Bool {
  self is :evict(target)
    and target == member
    and caller.me() == member
    and not caller.is_evicted(member)
}

// A refusal is ignored, as a careless program would.
pub fn after_call(before: Replica, call: Call) -> Replica {
  claim result.is_same_member(before) and result.follows(before, before)
  claim every vote: Vote {
    if result.has_vote(vote) { before.has_vote(vote) or call.casts(vote, before) }
  }

  claim result.stays_out(before)
  claim every member: Member {
    result.left_after(member) == before.left_after(member)
      or (call.is_leaving_of(member, before) and result.left_after(member) == result.seen(member))
  }

  var after = copy before
  match call {
    :stamp => _ = after.stamp() catch _ {}
    :receive(stamp, sender) => _ = after.receive(stamp, sender) catch _ {}
    :hold(stamp, item) => after.hold(stamp, item) catch _ {}
    :release => _ = after.release()
    :evict(member) => after.evict(member) catch _ {}
    :give_up(stamp) => _ = after.give_up(stamp) catch _ {}
    :count_votes => _ = after.count_votes() catch _ {}
  }

  after
}

// Gives a replica the sender's report, or its whole state. This also says whether it was accepted.
pub fn after_report(before: Replica, sender: Replica, has_state: Bool) -> (Replica, Bool) {
  claim result.0.is_same_member(before)
  claim if result.1 {
    before.is_open_to(sender) and result.0.follows(before, sender)
  } else {
    result.0.follows(before, before)
  }

  claim result.0.has_votes_from(before, if result.1 { sender } else { before })
  claim result.0.has_leavers_from(before, if result.1 { sender } else { before })
  claim result.0.stays_out(before)

  var after = copy before
  report = sender.report()
  (if has_state { after.receive_state(report) } else { after.absorb(report) }) catch _ {
    proof after.refusing_follows(before, sender.me())
    return (after, false)
  }

  proof after.absorbing_follows(before, sender, report)
  (after, true)
}

pub data Admission { sponsor: Replica, newcomer: Replica }

pub fn after_admission(before: Replica, name: Str) -> Admission? {
  claim if result is some(after) {
    after.newcomer.is_newcomer_of(before)
      and after.sponsor.is_same_member(before)
      and after.sponsor.follows(before, after.newcomer)
  }

  claim if result is some(after) {
    after.sponsor.has_votes_from(before, before) and after.newcomer.has_votes_from(before, before)
  }

  claim if result is some(after) {
    not before.is_evicted(before.me())
      and after.sponsor.has_leavers_from(before, before)
      and after.newcomer.has_leavers_from(before, before)
  }

  var sponsor = copy before
  newcomer = sponsor.admit(name) catch _ { return none }
  proof sponsor.admitting_follows(before, newcomer)
  Admission { sponsor, newcomer }
}
