// README.md's example of leaving a group.

import stability { Member, Tracker }

// Whether another current member is known to have every operation that's here.
pub fn can_leave<Item: Owned>(tracker: Tracker<Item>, heir: Member) -> Bool {
  // The safe point lists every author, even those who are no longer members.
  heir != tracker.me() and tracker.safe_point().all((author, _) => {
    tracker.seen_by(heir, author) is some(seen) and seen >= tracker.seen(author)
  })
}

fn main() {
  var ann = Tracker<Text>.new("shopping", "ann", ["ann", "bob"])
  var bob = Tracker<Text>.new("shopping", "bob", ["ann", "bob"])

  // Ann has Bob's operation, but he doesn't know that yet.
  _ = ann.receive(bob.stamp(), sender: bob.me())
  if not can_leave(bob, heir: ann.me()) { Console.print("not yet") }

  report = ann.report()
  bob.absorb(report)
  if can_leave(bob, heir: report.sender()) {
    bob.evict(bob.me())
    ann.absorb(bob.report())
    Console.print("bob has left")
  }
}
