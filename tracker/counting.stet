// Turning a majority's votes into evictions.

part of stability

// Each member who is left, and those of them whose votes stand against it.
type Tally = Map<Member, Set<Member>>

// Evicts the member with the most voters against it, if they're more than half of the current
// members, and counts again among those who are left. It never evicts this replica. It returns whom
// it evicted, in that order. Finish syncing first, since a report may show that a vote has lapsed.
pub fn Tracker.count_votes(edit self) -> List<Member> fails Refusal {
  claim if (old self).is_evicted(@me()) {
    fails :must_rejoin and identical(self, old self)
  } else {
    succeeds
  }

  claim if succeeds { (old self).is_outcome(result) }

  // Each is an ordinary eviction, and nobody else is evicted.
  claim @differs_only_in_own_view(old self) and @matrix.own.seen == old @matrix.own.seen
  claim if succeeds {
    every member: Member {
      @is_evicted(member) == ((old self).is_evicted(member) or result.has(member))
    }
  }

  @check_still_member()
  evicted = @voted_out()
  for member in evicted { @evict(member) }
  evicted
}

fn Tracker.voted_out(self) -> List<Member> {
  claim @is_outcome(result)

  var tally = @tally(), gone = List<Member>()
  while next_to_go(tally, spared: @me()) is some(member) {
    decreases tally.size

    // Striking a member off leaves the tally as a fresh one would be after that eviction.
    invariant @is_tallied_in(tally, gone)
    invariant every turn, earlier in gone { @is_next_out(earlier, gone[..turn]) }

    proof @tally_counts(tally, gone)
    strike_off(edit tally, member)
    gone.push(member)
  }

  proof @tally_counts(tally, gone)
  gone
}

spec fn Tracker.is_tallied_in(self, tally: Tally, gone: [Member]) -> Bool {
  every target: Member {
    tally.has(target) == (@has_member(target) and not gone.has(target))
      and if tally.has(target) {
        every voter: Member {
          tally[target].has(voter) == (@is_against(voter, target) and not gone.has(voter))
        }
      }
  }
}

proof fn Tracker.tally_counts(self, tally: Tally, gone: [Member]) {
  require @is_tallied_in(tally, gone)
  claim tally.size == @members_left(gone)
  claim every target: Member {
    if tally.has(target) { tally[target].size == @voters_left(target, gone) }
  }

  size_is_count(tally.keys(), @roster, member => @has_member(member) and not gone.has(member))
  prove every target: Member {
    if tally.has(target) { tally[target].size == @voters_left(target, gone) }
  } by {
    size_is_count(
      tally[target].keys(),
      @roster,
      voter => @is_against(voter, target) and not gone.has(voter),
    )
  }
}

// A list of just those in a roster who pass a test, once each, is as long as their count.
proof fn size_is_count(listed: [Member], roster: Set<Member>, passes: fn(Member) -> Bool) {
  require listed.all_distinct(member => member)
  require every member: Member {
    listed.has(member) == (roster.has(member) and passes(member))
  }

  claim listed.size == roster.keys().count(passes)

  pigeonhole(listed, member => member, roster.keys().filter(passes))
  pigeonhole(roster.keys().filter(passes), member => member, listed)
}

fn Tracker.tally(self) -> Tally {
  claim @is_tallied_in(result, [])

  var tally = Tally()
  members = @members()
  for at, member in members {
    invariant every target: Member {
      tally.has(target) == members[..at].has(target)
        and if tally.has(target) { tally[target].is_empty() }
    }

    tally[member] = Set()
  }

  for vote in @known_votes {
    invariant every target: Member { tally.has(target) == @has_member(target) }
    invariant every target: Member {
      every voter: Member {
        if tally.has(target) and tally[target].has(voter) { @is_against(voter, target) }
      }
    }

    invariant every done: Vote {
      if @has_standing(done) and not _rest.has(done) {
        tally.has(done.target) and tally[done.target].has(done.voter)
      }
    }

    if @stands(vote) { tally[vote.target].add(vote.voter) }
  }

  tally
}

// Of those with a majority against them, the one with the most voters, and the first on a tie.
fn next_to_go(tally: Tally, spared: Member) -> Member? {
  claim if result is some(next) {
    tally.has(next) and next != spared and 2 * tally[next].size > tally.size
  }

  claim every other: Member {
    if tally.has(other) and other != spared and 2 * tally[other].size > tally.size {
      result is some(next)
        and (tally[other].size < tally[next].size
          or (tally[other].size == tally[next].size and next <= other))
    }
  }

  outvoted = tally.keys().filter(member => {
    member != spared and tally[member].size >= majority_of(tally.size)
  })

  outvoted.min_by(member => (-tally[member].size, member))
}

fn strike_off(edit tally: Tally, member: Member) {
  claim every target: Member {
    tally.has(target) == ((old tally).has(target) and target != member)
      and if tally.has(target) {
        every voter: Member {
          tally[target].has(voter) == ((old tally)[target].has(voter) and voter != member)
        }
      }
  }

  tally.swap_remove(member)
  for _, edit voters in tally { voters.swap_remove(member) }
}

// How many voters it takes to evict a member: more than half of the current members.
pub fn Tracker.votes_needed(self) -> Int {
  claim 2 * (result - 1) <= @members_left([]) < 2 * result

  majority_of(@member_count())
}

fn Tracker.member_count(self) -> Size {
  claim result == @members_left([])

  @roster.keys().count(member => not @is_evicted(member))
}

fn majority_of(members: Size) -> Int { members / 2 + 1 }
