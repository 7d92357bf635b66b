// A shopping list on several phones. The latest change to an entry wins, so a removed entry leaves
// a marker, which stops an older change from bringing it back.

import stability { Stamp, Tracker }

// A quantity of none removes the entry. The time is a Lamport clock's.
data Change { stamp: Stamp, time: Int, entry: Text, quantity: Int? }

fn Change.rank(self) -> (Int, Text, u64) { (@time, @stamp.author.name, @stamp.author.incarnation) }

data Phone {
  tracker: Tracker<Stamp>,
  clock: Int = 0,
  latest: Map<Text, Change> = Map(),
  log: List<Change> = [],  // The changes that another phone may still need.
}

fn Phone.set(edit self, entry: Str, quantity: Int?) {
  @apply(Change { stamp: @tracker.stamp(), time: @clock + 1, entry, quantity })
}

fn Phone.apply(edit self, change: Change) {
  @tracker.hold(change.stamp, change.stamp)
  @log.push(change)
  @clock = max(@clock, change.time)
  is_outdated = @latest.get(change.entry) is some(latest) and latest.rank() > change.rank()
  if not is_outdated { @latest[change.entry] = change }
}

// The report goes first, since it introduces any newcomers whose changes are in the log.
fn Phone.pull(edit self, other: Phone) {
  @tracker.absorb(other.tracker.report())
  for change in other.log {
    if @tracker.receive(change.stamp, other.tracker.me()) == :new { @apply(change) }
  }
}

fn Phone.tidy(edit self) {
  released = Set.of(@tracker.release())
  @log.retain(change => not released.has(change.stamp))
  @latest.retain((_, change) => change.quantity is not none or not released.has(change.stamp))
}

fn Phone.sponsor(edit self, name: Str) -> Phone {
  tracker = @tracker.admit(name)
  Phone { ..self, tracker }
}

fn Phone.tidy_and_show(edit self, event: Str) {
  @tidy()
  entries = @latest.map((entry, change) => {
    if change.quantity is some(quantity) { "{quantity} {entry}" } else { "a marker for {entry}" }
  })

  Console.print(event)
  Console.print("  {@tracker.me()} has {entries.join(" and ")}, with {@log.size} in the log")
  for holdout in @tracker.holdouts() {
    Console.print("  {holdout.member} holds up {holdout.items}: {holdout.reason.name}")
  }
}

fn founder(name: Str) -> Phone {
  Phone { tracker: Tracker<Stamp>.new("shopping", name, ["ann", "bob", "cy"]) }
}

fn main() {
  var ann = founder("ann"), bob = founder("bob"), cy = founder("cy")
  ann.set("lemons", 2)
  cy.pull(ann)
  cy.set("lemons", 3)
  ann.set("eggs", 6)
  ann.set("lemons", none)
  bob.pull(ann)
  ann.pull(bob)
  ann.tidy_and_show("Ann removes the lemons while Cy is offline.")

  ann.tracker.evict(cy.tracker.me())
  ann.tidy_and_show("Weeks later, Ann evicts Cy.")

  bob.pull(ann)
  ann.pull(bob)
  ann.tidy_and_show("Bob hears of it.")

  Console.print("Cy comes back, with lemons still on the list.")
  ann.pull(cy) catch refusal { Console.print("  {refusal}") }

  cy = ann.sponsor("cy")
  cy.tidy_and_show("Ann sponsors Cy.")
}
