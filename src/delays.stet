// Works out who is keeping operations from becoming safe, and why.

import ./matrix { Matrix }
import ./vector { Column, Counter, Vector }

pub type Reason =
  // The member isn't known to have seen the items' operations.
  | not_seen
  // The member has said all that's needed, but operations that it had by then aren't here yet.
  | operations_missing
  // The items wait for an evicted member, whose operations could still get in through this one,
  // since it isn't known to have heard of an eviction.
  | unaware_of_eviction

pub data Delay { member: Column, reason: Reason }

// Something that an item needs of a member, and the reason to give while it's lacking. It's true of
// each author's operations up to the limit.
data Stage { limit: read Vector, reason: Reason }

// Counts the items that each current member holds up for each reason. `waiting` has the items'
// counters in ascending order, by author. The matrix has to be freshly advanced.
pub fn count(matrix: Matrix, waiting: Map<Column, List<Counter>>) -> Map<Delay, Int> {
  left_behind = LeftBehind.find(matrix)

  // If a current member has what a leaver left behind, that has to be fetched, whoever hears of the
  // leaving. So the members' news of evictions is judged as if it had been.
  var once_fetched = Outlook { arrived: left_behind.arrived_once_fetched(matrix) }
  var counts = Map<Delay, Int>()
  for member, slot in matrix.rows {
    row = slot else continue
    if matrix.own.has_evicted(member) { continue }

    // An item counts against this member at the first of these that it doesn't pass.
    stages = [
      // The member has seen the item's operation,
      Stage { limit: row.heard.seen, reason: :not_seen },
      // and all that it had by then is here.
      Stage { limit: row.confirmed.seen, reason: :operations_missing },
      // It has heard of each eviction that holds the item up,
      Stage {
        limit: once_fetched.cleared_by(matrix, row.heard.evicted),
        reason: :unaware_of_eviction,
      },
      // and all that it had by then is here.
      Stage {
        limit: once_fetched.cleared_by(matrix, row.confirmed.evicted),
        reason: :operations_missing,
      },
      // It has nothing that a leaver left behind, and that the item waits for.
      Stage {
        limit: left_behind.cleared_without_fetching(matrix, row.heard.seen),
        reason: :operations_missing,
      },
    ]

    for author, counters in waiting {
      // The items are in order, so those that a stage stops are the newest of the rest.
      var rest = counters[..]
      for stage in stages {
        newest = rest.last() else break
        limit = stage.limit.at(author)
        if newest <= limit { continue }
        passed = rest.partition_point(counter => counter <= limit)
        edit total = counts.get_or_insert(Delay { member, reason: stage.reason }, 0)
        total = total.checked_add(rest.size - passed) else panic("the items fit in memory")
        rest = rest[..passed]
      }
    }
  }

  counts
}

// The evicted authors of operations that a leaver had, and that aren't here. Each has the
// operations that waiting for it doesn't hold up.
type LeftBehind { authors: Map<Column, Vector> }

fn LeftBehind.find(matrix: Matrix) -> LeftBehind {
  var had = Vector {}
  for member, slot in matrix.rows {
    if slot is some(row) and matrix.leavers.made_by(member) is some(made) {
      had.merge(matrix.had_by(member) else row.heard.seen)
      had.raise(member, made)
    }
  }

  var now = Outlook { arrived: matrix.own.seen }, authors = Map<Column, Vector>()
  for author, counter in had.counters {
    if counter > matrix.own.seen.at(author) and matrix.own.has_evicted(author) {
      authors[author] = now.cleared_despite(matrix, author)
    }
  }

  LeftBehind { authors }
}

// What would be here once these authors' operations were fetched from the current members.
fn LeftBehind.arrived_once_fetched(self, matrix: Matrix) -> Vector {
  var arrived = matrix.own.seen
  for member, slot in matrix.rows {
    if slot is some(row) and not matrix.own.has_evicted(member) {
      for author, _ in @authors { arrived.raise(author, row.heard.seen.at(author)) }
    }
  }

  arrived
}

// The operations that don't need anything fetched from a member who has seen this much.
fn LeftBehind.cleared_without_fetching(self, matrix: Matrix, seen: Vector) -> Vector {
  var cleared = copy matrix.own.seen
  for author, unaffected in @authors {
    if seen.at(author) > matrix.own.seen.at(author) { cleared.intersect(unaffected) }
  }

  cleared
}

// How things stand once these operations have arrived. The answers are kept, since most members
// know of the same evictions.
type Outlook { arrived: Vector, answers: Map<Vector, Vector> = Map() }

// The operations that no evicted member holds up through someone who knows of just these evictions.
// That one still listens to the other evicted members, and so to whomever they listen to.
fn Outlook.cleared_by(edit self, matrix: Matrix, evicted: Vector) -> Vector {
  if @answers.get(evicted) is some(answer) { return answer }

  var cleared = matrix.own.seen
  var is_reached = List.filled_by(matrix.rows.size, member => evicted.at(member) == 0)
  var unreached = List<Column>()
  for member, slot in matrix.rows {
    if slot is not none and matrix.own.has_evicted(member) { unreached.push(member) }
  }

  while unreached.find_where(member => is_reached[member]) is some(next) {
    decreases unreached.size

    member = unreached.swap_remove(next)
    row = matrix.rows[member] else panic("only members with rows are listed")
    if not matrix.leavers.counted_no_more(member, @arrived) {
      cleared.intersect(row.confirmed.seen)
    }

    for author in unreached {
      if not is_reached[author] {
        is_reached[author] = matrix.may_pass_on(member, author, @arrived)
      }
    }
  }

  @answers[evicted] = cleared
  cleared
}

// The operations that one evicted member doesn't hold up. It holds up just what someone would who
// knew of every eviction but that one, and so still listened to it alone.
fn Outlook.cleared_despite(edit self, matrix: Matrix, member: Column) -> Vector {
  require matrix.own.has_evicted(member)

  var other_evictions = copy matrix.own.evicted
  other_evictions.counters[member] = 0
  @cleared_by(matrix, other_evictions)
}
