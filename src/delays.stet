// Works out who is keeping operations from becoming safe, and why.

import ./matrix { Matrix }
import ./vector { Column, Counter, Vector }

pub type Reason =
  // The member isn't known to have seen the items' operations.
  | not_seen
  // The member has said all that's needed, but operations that it had by then aren't here yet.
  | operations_missing
  // The items wait for an evicted member, whose operations could still get in through this one,
  // since it isn't known to have heard of an eviction.
  | unaware_of_eviction

pub data Delay { member: Column, reason: Reason }

// Counts the items that each current member holds up for each reason. `waiting` has the items'
// counters in ascending order, by author. The matrix has to be freshly advanced.
pub fn count(matrix: Matrix, waiting: Map<Column, List<Counter>>) -> Map<Delay, Int> {
  // If a current member has what a leaver left behind, that has to be fetched, whoever hears of the
  // leaving. So the others are judged as if it had been.
  cleared_without = left_behind(matrix)
  var fetched = Outlook { arrived: matrix.own.seen }
  for member, slot in matrix.rows {
    if slot is some(row) and not matrix.own.has_evicted(member) {
      for author, _ in cleared_without { fetched.arrived.raise(author, row.heard.seen.at(author)) }
    }
  }

  var counts = Map<Delay, Int>()
  for member, slot in matrix.rows {
    row = slot else continue
    if matrix.own.has_evicted(member) { continue }
    cleared_by_heard = fetched.cleared_by(matrix, row.heard.evicted)
    cleared_by_confirmed = fetched.cleared_by(matrix, row.confirmed.evicted)
    var cleared_unfetched = copy matrix.own.seen
    for author, cleared in cleared_without {
      if row.heard.seen.at(author) > matrix.own.seen.at(author) {
        cleared_unfetched.intersect(cleared)
      }
    }

    for author, counters in waiting {
      // The items are in order, so those with one reason are together. This starts from the newest.
      stages: [(Counter, Reason); 5] = [
        (row.heard.seen.at(author), :not_seen),
        (row.confirmed.seen.at(author), :operations_missing),
        (cleared_by_heard.at(author), :unaware_of_eviction),
        (cleared_by_confirmed.at(author), :operations_missing),
        (cleared_unfetched.at(author), :operations_missing),
      ]

      var rest = counters[..]
      for (limit, reason) in stages {
        newest = rest.last() else break
        if newest <= limit { continue }
        first_beyond = rest.partition_point(counter => counter <= limit)
        edit total = counts.get_or_insert(Delay { member, reason }, 0)
        total = total.checked_add(rest.size - first_beyond) else panic("the items fit in memory")
        rest = rest[..first_beyond]
      }
    }
  }

  counts
}

// Each evicted author of an operation that a leaver had and that isn't here, with the operations
// that aren't held up by that.
fn left_behind(matrix: Matrix) -> Map<Column, Vector> {
  var had = Vector {}
  for member, slot in matrix.rows {
    if slot is some(row) and matrix.leavers.made_by(member) is some(made) {
      had.merge(matrix.had_by(member) else row.heard.seen)
      had.raise(member, made)
    }
  }

  var now = Outlook { arrived: matrix.own.seen }, cleared = Map<Column, Vector>()
  for author, counter in had.counters {
    if counter > matrix.own.seen.at(author) and matrix.own.has_evicted(author) {
      var others = copy matrix.own.evicted
      others.counters[author] = 0
      cleared[author] = now.cleared_by(matrix, others)
    }
  }

  cleared
}

// How things stand once these operations have arrived. The answers are kept, since most members
// know of the same evictions.
type Outlook { arrived: Vector, answers: Map<Vector, Vector> = Map() }

// The operations that no evicted member holds up through someone who knows of just these evictions.
// That one still listens to the other evicted members, and so to whomever they listen to.
fn Outlook.cleared_by(edit self, matrix: Matrix, evicted: Vector) -> Vector {
  if @answers.get(evicted) is some(answer) { return answer }

  var cleared = matrix.own.seen
  var is_reached = List.filled_by(matrix.rows.size, member => evicted.at(member) == 0)
  var unreached = List<Column>()
  for member, slot in matrix.rows {
    if slot is not none and matrix.own.has_evicted(member) { unreached.push(member) }
  }

  while unreached.find_where(member => is_reached[member]) is some(next) {
    decreases unreached.size

    member = unreached.swap_remove(next)
    row = matrix.rows[member] else panic("only members with rows are listed")
    if not matrix.leavers.has_no_more(member, @arrived) { cleared.intersect(row.confirmed.seen) }
    for author in unreached {
      if not is_reached[author] {
        is_reached[author] = matrix.may_pass_on(member, author, @arrived)
      }
    }
  }

  @answers[evicted] = cleared
  cleared
}
