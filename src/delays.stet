// Works out who is keeping operations from becoming safe, and why.

import ./matrix { Matrix }
import ./vector { Column, Counter, Vector }

pub type Reason =
  // The member isn't known to have seen the items' operations.
  | not_seen
  // The member has said all that's needed, but operations that it had by then aren't here yet.
  | operations_missing
  // The items wait for an evicted member, whose operations could still get in through this one,
  // since it isn't known to have heard of an eviction.
  | unaware_of_eviction

pub data Delay { member: Column, reason: Reason }

// Counts the items that each current member holds up for each reason. `waiting` has the items'
// counters in ascending order, by author. The matrix has to be freshly advanced.
pub fn count(matrix: Matrix, waiting: Map<Column, List<Counter>>) -> Map<Delay, Int> {
  var answers = Map<Vector, Vector>()
  var counts = Map<Delay, Int>()
  for member, slot in matrix.rows {
    row = slot else continue
    if matrix.own.has_evicted(member) { continue }
    cleared_by_heard = cleared_by(matrix, row.heard.evicted, edit answers)
    cleared_by_confirmed = cleared_by(matrix, row.confirmed.evicted, edit answers)
    for author, counters in waiting {
      // The items are in order, so those with one reason are together. This starts from the newest.
      stages: [(Counter, Reason); 4] = [
        (row.heard.seen.at(author), :not_seen),
        (row.confirmed.seen.at(author), :operations_missing),
        (cleared_by_heard.at(author), :unaware_of_eviction),
        (cleared_by_confirmed.at(author), :operations_missing),
      ]

      var rest = counters[..]
      for (limit, reason) in stages {
        newest = rest.last() else break
        if newest <= limit { continue }
        first_beyond = rest.partition_point(counter => counter <= limit)
        edit total = counts.get_or_insert(Delay { member, reason }, 0)
        total = total.checked_add(rest.size - first_beyond) else panic("the items fit in memory")
        rest = rest[..first_beyond]
      }
    }
  }

  counts
}

// The operations that no evicted member holds up through someone who knows of just these evictions.
// That one still listens to the other evicted members, and so to whomever they listen to. The
// answers are kept, since most members know of the same evictions.
fn cleared_by(matrix: Matrix, evicted: Vector, edit answers: Map<Vector, Vector>) -> Vector {
  if answers.get(evicted) is some(answer) { return answer }

  var cleared = matrix.own.seen
  var is_reached = List.filled_by(matrix.rows.size, member => evicted.at(member) == 0)
  var unreached = List<Column>()
  for member, slot in matrix.rows {
    if slot is not none and matrix.own.has_evicted(member) { unreached.push(member) }
  }

  while unreached.find_where(member => is_reached[member]) is some(next) {
    decreases unreached.size

    member = unreached.swap_remove(next)
    row = matrix.rows[member] else panic("only members with rows are listed")
    if not matrix.is_done_with(member) { cleared.intersect(row.confirmed.seen) }
    for author in unreached {
      if not is_reached[author] {
        is_reached[author] = matrix.may_pass_on(member, author, matrix.own.seen)
      }
    }
  }

  answers[evicted] = cleared
  cleared
}
