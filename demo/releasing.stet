// README.md's first example.

import stability { Tracker }

fn main() {
  var ann = Tracker<Text>.new("shopping", "ann", ["ann", "bob"])
  var bob = Tracker<Text>.new("shopping", "bob", ["ann", "bob"])

  // Ann deletes something, and holds its marker.
  deletion = ann.stamp()
  ann.hold(deletion, "milk")
  for holdout in ann.holdouts() { Console.print("waiting for {holdout.member}") }

  // The deletion reaches Bob, and then his report reaches Ann.
  if bob.receive(deletion, sender: ann.me()) == :new { bob.hold(deletion, "milk") }
  ann.absorb(bob.report())
  for marker in ann.release() { Console.print("forget {marker}") }
}
