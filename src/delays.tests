// Judges each delay by what the safe point would do if everything else were put right.

import random
import ./row { View }

const size = 7
const operations = 3

// What the first member knows, and two views that it has heard of each of the others. The items are
// those of its own operations.
data Situation { own: View, peers: Map<Column, Peer> = Map(), leavers: List<Column> = [] }
data Peer { earlier: View, latest: View }

fn draw_situation(edit rng: random.Rng) -> Situation {
  var own = View { seen: Vector { counters: [operations] } }
  for member in 1..size { own.evicted.raise(member, rng.below(2)) }

  var situation = Situation { own }
  for member in 1..size {
    earlier = draw_view(edit rng, own)
    var latest = copy earlier
    if rng.below(3) == 0 {
      latest.merge(draw_view(edit rng, own))
      latest.seen.raise(member, 1)  // This operation hasn't arrived.
    }

    situation.peers[member] = Peer { earlier, latest }
  }

  situation
}

fn draw_view(edit rng: random.Rng, own: View) -> View {
  var view = View {}
  view.seen.raise(0, if rng.below(3) == 0 { rng.below(operations) } else { operations })
  for member in 1..size {
    if own.has_evicted(member) and rng.below(3) > 0 { view.evicted.raise(member, 1) }
  }

  view
}

fn Situation.matrix(self) -> Matrix {
  var matrix = Matrix.new(0, size)
  matrix.see_all(@own.seen)
  matrix.evict_all(@own.evicted)
  for member, peer in @peers {
    matrix.hear(member, peer.earlier)
    matrix.hear(member, peer.latest)
  }

  for member in @leavers {
    matrix.add_leaver(member, @peers[member].latest.seen.at(member))
  }

  matrix.advance()
  matrix
}

// Whether an operation would still be held up if every other current member were in step.
fn Situation.is_held_up_by(take self, member: Column, counter: Counter) -> Bool {
  for other in 1..size {
    if other != member and not @own.has_evicted(other) {
      @peers[other] = Peer { earlier: @own, latest: @own }
    }
  }

  not @own.has_evicted(member) and @matrix().safe.at(0) < counter
}

// The same, if this reason were all that was wrong with the member.
fn Situation.is_held_up_for(take self, delay: Delay, counter: Counter) -> Bool {
  edit latest = @peers[delay.member].latest
  if delay.reason != :not_seen { latest.seen.merge(@own.seen) }
  if delay.reason != :operations_missing { latest.seen.intersect(@own.seen) }
  if delay.reason != :unaware_of_eviction { latest.evicted = @own.evicted }
  @is_held_up_by(delay.member, counter)
}

test "a member is named for just what it would hold up alone, and for a true reason" (seed: u64) {
  var rng = random.new(seed)
  for _ in 0..20 {
    situation = draw_situation(edit rng)
    matrix = situation.matrix()
    for counter in matrix.safe.at(0) + 1..=operations {
      named = count(matrix, Map.of_pairs([(0, [counter])])).keys()
      expect named.all(delay => situation.is_held_up_for(delay, counter))
      for member in 1..size {
        times = if situation.is_held_up_by(member, counter) { 1 } else { 0 }
        expect named.count(delay => delay.member == member) == times
      }
    }
  }
}

// Makes leavers of some of the evicted members, and spreads operations that haven't arrived.
fn Situation.add_leavers(edit self, edit rng: random.Rng) {
  for member, edit peer in @peers {
    if rng.below(3) == 0 { peer.latest.seen.raise(1 + rng.below(size - 1), 1) }
    if @own.has_evicted(member) and rng.below(3) > 0 {
      peer.latest.evicted.raise(member, 1)
      @leavers.push(member)
    }
  }
}

test "whatever leavers have left behind, somebody is named for just what's held up" (seed: u64) {
  var rng = random.new(seed)
  for _ in 0..20 {
    var situation = draw_situation(edit rng)
    situation.add_leavers(edit rng)
    matrix = situation.matrix()
    for counter in 1..=operations {
      named = count(matrix, Map.of_pairs([(0, [counter])])).keys()
      expect named.is_empty() == (counter <= matrix.safe.at(0))
      for delay in named {
        is_all_here = matrix.own.covers(situation.peers[delay.member].latest)
        expect not (delay.reason == :operations_missing and is_all_here)
      }
    }
  }
}
