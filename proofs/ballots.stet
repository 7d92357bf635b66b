// Every vote that a replica has was really cast by its voter.

part of history

// Whether the voter has ever given up on the vote's operation, while its target seemed to lack it.
pub spec fn History.was_cast(self, vote: Vote) -> Bool {
  any event in @events {
    @has(event.previous) and event.call is some(call) and call.casts(vote, @state(event.previous))
  }
}

// Whether a voter really voted against a member, over an operation that the member isn't known to
// have at this event.
pub spec fn History.has_voted_against(self, voter: Member, target: Member, at: Int) -> Bool {
  @has(at) and any vote: Vote {
    vote.voter == voter
      and vote.target == target
      and @was_cast(vote)
      and @state(at).is_silent_on(target, vote.stamp)
  }
}

proof fn History.vote_is_real(self, vote: Vote, at: Int) {
  require @has(at) and @state(at).has_vote(vote)
  decreases at
  claim @was_cast(vote)

  prove at >= @founders

  unfold forges_no_vote(@events, at)
  Event { previous, source, .. } = @events[at]
  if @state(previous).has_vote(vote) {
    @vote_is_real(vote, previous)
  } else if @state(source).has_vote(vote) {
    @vote_is_real(vote, source)
  }
}

pub proof fn History.voter_is_real(self, voter: Member, target: Member, at: Int) {
  require @has(at) and @state(at).is_against(voter, target)
  claim @has_voted_against(voter, target, at)

  prove every vote: Vote {
    if @state(at).has_vote(vote) { @was_cast(vote) }
  } by {
    @vote_is_real(vote, at)
  }
}
