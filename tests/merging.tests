// A program that merges whole states, just as README.md says to.

import random
import stability { Stamp, Tracker }

// The latest change to an entry wins.
data Change { stamp: Stamp, time: Int, entry: Text, is_marker: Bool }

fn Change.rank(self) -> (Int, Text) { (@time, @stamp.author.name) }

data Store { tracker: Tracker<Stamp>, clock: Int = 0, latest: Map<Text, Change> = Map() }

fn Store.new(name: Str) -> Store {
  Store { tracker: Tracker<Stamp>.new("stores", name, ["ann", "bob", "cy"]) }
}

fn Store.write(edit self, entry: Str, is_marker: Bool) -> Change {
  @clock += 1
  change = Change { stamp: @tracker.stamp(), time: @clock, entry, is_marker }
  @apply(change)
  change
}

fn Store.apply(edit self, change: Change) {
  if @latest.get(change.entry) is some(latest) and latest.rank() >= change.rank() { return }
  @latest[change.entry] = change
  if change.is_marker { @tracker.hold(change.stamp, change.stamp) }
}

fn Store.merge(edit self, other: Store) {
  news = other.latest.values().filter(each => each.stamp.counter > @tracker.seen(each.stamp.author))
  @tracker.receive_state(other.tracker.report())
  for change in news { @apply(change) }

  @clock = max(@clock, other.clock)
  released = @tracker.release()
  @latest.retain((_, change) => not released.has(change.stamp))
}

test "a late state doesn't bring back an entry that lost to a forgotten marker" {
  var ann = Store("ann"), bob = Store("bob"), cy = Store("cy")
  _ = ann.write("milk", is_marker: false)
  late = copy ann
  _ = cy.write("milk", is_marker: true)
  ann.merge(cy)
  bob.merge(cy)
  cy.merge(ann)
  cy.merge(bob)
  expect cy.latest.is_empty()

  // Ann's entry isn't safe, since Bob has never seen it.
  cy.merge(late)
  expect cy.latest.is_empty()
}

test "a store has the entries that it would if it never forgot a marker" (seed: u64) {
  entries: [Str] = ["milk", "eggs"]
  var rng = random.new(seed), stores = [Store("ann"), Store("bob"), Store("cy")]
  var sent = List<Store>(), changes = List<Change>()
  for _ in 0..100 {
    at = rng.below(stores.size)
    sent.push(stores[rng.below(stores.size)])
    edit store = stores[at]
    match rng.below(4) {
      0 => changes.push(store.write(entries[rng.below(2)], is_marker: rng.below(2) == 0))
      1 => store.merge(sent[rng.below(sent.size)])
      else => store.merge(sent[sent.size - 1])
    }

    arrived = changes.filter(each => each.stamp.counter <= store.tracker.seen(each.stamp.author))
    for entry in entries {
      winner = arrived.filter(each => each.entry == entry).max_by(each => each.rank()) else continue
      if winner.is_marker and store.tracker.is_safe(winner.stamp) {
        expect not store.latest.has(entry)
      } else {
        expect store.latest.get(entry) == winner
      }
    }
  }
}
