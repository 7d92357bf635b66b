// Works out who is keeping operations from becoming safe, and why.

import ./matrix { Matrix }
import ./row { Row }
import ./vector { Column, Counter, Vector }

pub type Reason =
  // The member isn't known to have seen the items' operations.
  | not_seen
  // The member has said all that's needed, but operations that it had by then aren't here yet.
  | operations_missing
  // The items wait for an evicted member, and this one isn't known to have heard of every eviction.
  | unaware_of_eviction

pub data Delay { member: Column, reason: Reason }

// Counts the items that each current member holds up for each reason. `waiting` has the items'
// counters in ascending order, by author. The matrix has to be freshly advanced.
pub fn count(matrix: Matrix, waiting: Map<Column, List<Counter>>) -> Map<Delay, Int> {
  cleared = cleared_by_evicted(matrix)
  var counts = Map<Delay, Int>()
  for member, slot in matrix.rows {
    row = slot else continue
    if matrix.own.has_evicted(member) { continue }
    on_eviction = eviction_reason(row, matrix.own.evicted)
    for author, counters in waiting {
      // The items are in order, so those with one reason are together. This starts from the newest.
      stages: [(Counter, Reason?); 3] = [
        (row.heard.seen.at(author), :not_seen),
        (row.confirmed.seen.at(author), :operations_missing),
        (cleared.at(author), on_eviction),
      ]

      var rest = counters[..]
      for (limit, cause) in stages {
        first_beyond = rest.partition_point(counter => counter <= limit)
        if cause is some(reason) and first_beyond < rest.size {
          edit total = counts.get_or_insert(Delay { member, reason }, 0)
          total = total.checked_add(rest.size - first_beyond) else panic("the items fit in memory")
        }

        rest = rest[..first_beyond]
      }
    }
  }

  counts
}

// The operations that don't wait for any evicted member.
fn cleared_by_evicted(matrix: Matrix) -> Vector {
  var cleared = matrix.own.seen
  for member, slot in matrix.rows {
    if slot is some(row) and matrix.own.has_evicted(member) {
      cleared.intersect(row.confirmed.seen)
    }
  }

  cleared
}

// Why a member keeps these evictions from being settled, if it does.
fn eviction_reason(row: Row, evicted: Vector) -> Reason? {
  if not row.heard.evicted.covers(evicted) { return :unaware_of_eviction }
  if not row.confirmed.evicted.covers(evicted) { return :operations_missing }
  none
}
