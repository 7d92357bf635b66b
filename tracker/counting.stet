// Turning a majority's votes into evictions.

part of stability

// Each member who is left, and those of them whose votes stand against it.
type Tally = Map<Member, Set<Member>>

// Evicts the member with the most voters against it, if they're more than half of the current
// members, and counts again among those who are left. It never evicts this replica. It returns whom
// it evicted, in that order. Finish syncing first, since a report may show that a vote has lapsed.
pub fn Tracker.count_votes(edit self) -> List<Member> fails Refusal {
  @check_still_member()
  evicted = @voted_out()
  for member in evicted { @evict(member) }
  evicted
}

fn Tracker.voted_out(self) -> List<Member> {
  var tally = @tally(), gone = List<Member>()
  while next_to_go(tally, spared: @me()) is some(member) {
    strike_off(edit tally, member)
    gone.push(member)
  }

  gone
}

fn Tracker.tally(self) -> Tally {
  var tally = Tally()
  for member in @members() { tally[member] = Set() }
  for vote in @known_votes {
    if @stands(vote) { tally[vote.target].add(vote.voter) }
  }

  tally
}

// Of those with a majority against them, the one with the most voters, and the first on a tie.
fn next_to_go(tally: Tally, spared: Member) -> Member? {
  outvoted = tally.keys().filter(member => {
    member != spared and tally[member].size >= majority_of(tally.size)
  })

  outvoted.min_by(member => (-tally[member].size, member))
}

fn strike_off(edit tally: Tally, member: Member) {
  tally.swap_remove(member)
  for _, edit voters in tally { voters.swap_remove(member) }
}

// How many voters it takes to evict a member: more than half of the current members.
pub fn Tracker.votes_needed(self) -> Int { majority_of(@members().size) }

fn majority_of(members: Size) -> Int { members / 2 + 1 }
