import stability { Tracker }
import ./helpers { delete, one_of_three, one_of_two }

test "an item is released once, when the last member has seen it" {
  var ann = one_of_three("ann"), bob = one_of_three("bob"), cy = one_of_three("cy")
  milk = delete(edit ann, "milk")
  _ = delete(edit ann, "eggs")
  _ = bob.receive(milk, ann.me())
  ann.absorb(bob.report())
  expect ann.release() == []

  _ = cy.receive(milk, bob.me())
  bob.absorb(cy.report())
  ann.absorb(bob.report())
  expect ann.release() == ["milk"]
  expect ann.release() == []
  expect ann.is_safe(milk) and ann.held_count() == 1
  expect ann.safe_point().values() == [1, 0, 0]
  expect ann.hold(milk, "milk") fails :already_released(_)
}

test "an item that everyone has seen still waits for a concurrent operation" {
  var ann = one_of_two("ann"), bob = one_of_two("bob")
  concurrent = bob.stamp()
  _ = bob.receive(delete(edit ann, "milk"), ann.me())
  ann.absorb(bob.report())
  expect ann.release() == []

  _ = ann.receive(concurrent, bob.me())
  expect ann.release() == ["milk"]
}

test "a member on its own waits for nobody" {
  var ann = Tracker<Text>.new("notes", "ann", ["ann"])
  stamp = delete(edit ann, "milk")
  ann.hold(stamp, "eggs")
  expect ann.release() == ["milk", "eggs"]
}

test "an item can't be held for an operation that hasn't arrived" {
  var ann = one_of_two("ann"), bob = one_of_two("bob")
  expect ann.hold(bob.stamp(), "milk") fails :not_received(_)
}
