import ./helpers { delete, one_of_three, one_of_two }

test "whole states release an item after one round trip" {
  var ann = one_of_two("ann"), bob = one_of_two("bob")
  _ = bob.stamp()
  milk = delete(edit ann, "milk")
  bob.receive_state(ann.report())
  bob.hold(milk, "milk")
  ann.receive_state(bob.report())
  expect ann.seen(bob.me()) == 1
  expect ann.release() == ["milk"] and bob.release() == ["milk"]
}

test "a state can't bring in operations after their author's eviction is settled" {
  var ann = one_of_three("ann"), bob = one_of_three("bob"), cy = one_of_three("cy")
  var restored = copy bob
  ann.evict(cy.me())
  bob.absorb(ann.report())
  ann.absorb(bob.report())
  _ = ann.release()

  _ = restored.receive(cy.stamp(), cy.me())
  expect ann.receive_state(each(cy.report(), restored.report())) fails :evicted(_)
  expect ann.seen(cy.me()) == 0
}
