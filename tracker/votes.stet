// Voting against members who keep an operation waiting.

part of stability

// Says that the voter has given up waiting for the target to have this operation.
pub data Vote { voter: Member, target: Member, stamp: Stamp } where voter != target

// Gives up waiting for an operation. That votes against each current member who isn't known to have
// it, unless this replica's vote against that member already stands. It returns all of them, in
// order. It fails with :cut_off rather than have votes against half of the members or more.
pub fn Tracker.give_up(edit self, stamp: Stamp) -> List<Member> fails Refusal {
  @check_still_member()
  if stamp.counter > @seen(stamp.author) { fail Refusal.not_received(stamp) }

  silent = @members().filter(member => @may_lack(member, stamp)).sorted()
  opposed = @own_targets()
  targets = silent.filter(member => not opposed.has(member))
  if not targets.is_empty() and 2 * (opposed.size + targets.size) >= @members().size {
    fail Refusal.cut_off
  }

  @record_votes(targets.map(target => Vote { voter: @me(), target, stamp }))
  silent
}

// The votes that stand here, by target and then voter. If several of one voter's stand against a
// member, this lists the first that arrived.
pub fn Tracker.votes(self) -> List<Vote> {
  var votes = @standing_votes()
  votes.sort_by(vote => (vote.target, vote.voter))
  votes.dedup_by(vote => (vote.target, vote.voter))
  votes
}

// Whether a member is current, and isn't known to have an operation.
fn Tracker.may_lack(self, member: Member, stamp: Stamp) -> Bool {
  @seen_by(member, stamp.author) is some(seen) and seen < stamp.counter
}

// Counters never fall and evictions are for good, so a vote that has lapsed never stands again.
fn Tracker.stands(self, vote: Vote) -> Bool {
  not @is_evicted(vote.voter) and @may_lack(vote.target, vote.stamp)
}

fn Tracker.standing_votes(self) -> List<Vote> { @known_votes.keys().filter(vote => @stands(vote)) }

// The members against whom this replica's own votes stand.
fn Tracker.own_targets(self) -> Set<Member> {
  var targets = Set<Member>()
  for vote in @known_votes {
    if vote.voter == @me() and @stands(vote) { targets.add(vote.target) }
  }

  targets
}

// Adds votes, and forgets those that have lapsed.
fn Tracker.record_votes(edit self, votes: [Vote]) {
  var known = replace(edit @known_votes, Set())
  known.extend(votes)
  known.retain(vote => @stands(vote))
  @known_votes = known
}

spec fn Vote.is_among(self, roster: Set<Member>) -> Bool {
  roster.has(@voter) and roster.has(@target) and roster.has(@stamp.author)
}
