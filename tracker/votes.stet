// Voting against members who keep an operation waiting.

part of stability

// Says that the voter has given up waiting for the target to have this operation.
pub data Vote { voter: Member, target: Member, stamp: Stamp } where voter != target

// Gives up waiting for an operation. That votes against each current member who isn't known to have
// it, unless this replica's vote against that member already stands. It returns all of them, in
// order. It fails with :cut_off rather than have votes against half of the members or more.
pub fn Tracker.give_up(edit self, stamp: Stamp) -> List<Member> fails Refusal {
  claim if (old self).is_evicted(@me()) {
    fails :must_rejoin
  } else if stamp.counter > (old self).seen(stamp.author) {
    fails :not_received(_)
  } else if (old self).would_be_cut_off(stamp) {
    fails :cut_off
  } else {
    succeeds
  }

  claim if fails { identical(self, old self) }
  claim if succeeds {
    every member: Member { result.has(member) == (old self).is_silent_on(member, stamp) }
  }

  claim if succeeds {
    every vote: Vote {
      is_cast = vote.voter == @me()
        and vote.stamp == stamp
        and result.has(vote.target)
        and not (old self).is_against(@me(), vote.target)
      @has_vote(vote) == ((old self).has_standing(vote) or is_cast)
    }
  }

  // A vote alone releases nothing and shuts nobody out.
  claim identical(@roster, old @roster) and @matrix == old @matrix

  @check_still_member()
  if stamp.counter > @seen(stamp.author) { fail Refusal.not_received(stamp) }

  opposed = @own_targets()
  if @is_cut_off(stamp, opposed) { fail Refusal.cut_off }

  silent = @silent_members(stamp)
  var votes = List<Vote>()
  for at, target in silent {
    invariant every vote: Vote {
      votes.has(vote)
        == (vote.voter == @me()
          and vote.stamp == stamp
          and silent[..at].has(vote.target)
          and not opposed.has(vote.target))
    }

    if not opposed.has(target) { votes.push(Vote { voter: @me(), target, stamp }) }
  }

  @record_votes(votes)
  silent
}

// If so many members seem to be silent, it's as likely that this replica is the one who is.
fn Tracker.is_cut_off(self, stamp: Stamp, opposed: Set<Member>) -> Bool {
  proved require every member: Member { opposed.has(member) == @is_against(@me(), member) }
  claim result == @would_be_cut_off(stamp)

  targets = @roster.keys().count(member => opposed.has(member) or @is_silent(member, stamp))
  2 * targets >= @member_count() and @silent_members(stamp).any(member => not opposed.has(member))
}

fn Tracker.silent_members(self, stamp: Stamp) -> List<Member> {
  claim every member: Member { result.has(member) == @is_silent_on(member, stamp) }

  @members().filter(member => @is_silent(member, stamp)).sorted()
}

// The votes that stand here, by target and then voter. If several of one voter's stand against a
// member, this lists the first that arrived.
pub fn Tracker.votes(self) -> List<Vote> {
  claim every vote in result { @has_standing(vote) }

  var votes = @standing_votes()
  votes.sort_by(vote => (vote.target, vote.voter))
  votes.dedup_by(vote => (vote.target, vote.voter))
  votes
}

// Whether a member is current, and isn't known to have an operation.
fn Tracker.is_silent(self, member: Member, stamp: Stamp) -> Bool {
  claim result == @is_silent_on(member, stamp)

  @seen_by(member, stamp.author) is some(seen) and seen < stamp.counter
}

// Counters never fall and evictions are for good, so a vote that has lapsed never stands again.
fn Tracker.stands(self, vote: Vote) -> Bool {
  claim if @knows_of(vote.voter) { result == @could_stand(vote) }

  not @is_evicted(vote.voter) and @is_silent(vote.target, vote.stamp)
}

fn Tracker.standing_votes(self) -> List<Vote> {
  claim every vote: Vote { result.has(vote) == @has_standing(vote) }

  @known_votes.keys().filter(vote => @stands(vote))
}

// The members against whom this replica's own votes stand.
fn Tracker.own_targets(self) -> Set<Member> {
  claim every member: Member { result.has(member) == @is_against(@me(), member) }

  var targets = Set<Member>()
  for vote in @known_votes {
    invariant every member in targets { @is_against(@me(), member) }
    invariant every done: Vote {
      if @has_standing(done) and done.voter == @me() and not _rest.has(done) {
        targets.has(done.target)
      }
    }

    if vote.voter == @me() and @stands(vote) { targets.add(vote.target) }
  }

  targets
}

// Adds votes, and forgets those that have lapsed.
fn Tracker.record_votes(edit self, votes: [Vote]) {
  proved require every vote in votes { vote.is_among(@roster) }
  claim @has_taken_votes(old self, votes)

  var known = replace(edit @known_votes, Set())
  known.extend(votes)
  known.retain(vote => @stands(vote))
  @known_votes = known
}

spec fn Vote.is_among(self, roster: Set<Member>) -> Bool {
  roster.has(@voter) and roster.has(@target) and roster.has(@stamp.author)
}
