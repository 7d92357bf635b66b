import stability { Tracker }
import ./helpers { one_of_three }

test "a report passes on what its sender heard from others" {
  var ann = one_of_three("ann"), bob = one_of_three("bob"), cy = one_of_three("cy")
  _ = cy.receive(ann.stamp(), ann.me())
  bob.absorb(cy.report())
  ann.absorb(bob.report())
  expect ann.members().map(reader => ann.seen_by(reader, ann.me())) == [1, 0, 1]

  // Hearing about an operation isn't receiving it.
  expect bob.seen(ann.me()) == 0
}

test "a late, repeated or echoed report takes nothing back" {
  var ann = one_of_three("ann"), bob = one_of_three("bob")
  early = bob.report()
  echo = ann.report()
  _ = bob.receive(ann.stamp(), ann.me())
  for report in [bob.report(), bob.report(), early, echo] { ann.absorb(report) }
  expect ann.members().map(reader => ann.seen_by(reader, ann.me())) == [1, 1, 0]
}

test "founders who disagree about the founders refuse each other" {
  var ann = one_of_three("ann"), bob = Tracker<Text>.new("notes", "bob", ["ann", "bob"])
  expect ann.absorb(bob.report()) fails :unknown_member(_)
  expect bob.absorb(ann.report()) fails :unknown_member(_)
}
