// A report from a sender whom the replica has never heard of.

import ./helpers { delete, names, one_of_two, take_in }

test "a newcomer whose sponsor is gone is accepted, and its markers are released" {
  var ann = one_of_two("ann"), bob = one_of_two("bob")
  milk = delete(edit ann, "milk")
  var cy = ann.admit("cy")
  cy.evict(ann.me())
  expect bob.receive(milk, cy.me()) fails :unknown_member(_)

  bob.absorb(cy.report())
  expect names(bob) == ["bob", "cy"]
  expect bob.receive(milk, cy.me()) == :new
  bob.hold(milk, "milk")
  expect bob.release() == ["milk"]

  cy.absorb(bob.report())
  expect cy.release() == ["milk"]
}

test "a state is accepted through a line of sponsors who are all gone" {
  var ann = one_of_two("ann"), bob = one_of_two("bob")
  var cy = ann.admit("cy")
  var dee = cy.admit("dee")
  for gone in [ann.me(), cy.me()] { dee.evict(gone) }
  _ = dee.stamp()
  bob.receive_state(dee.report())
  expect names(bob) == ["bob", "dee"] and bob.seen(dee.me()) == 1
}

test "two newcomers who have each replaced a founder accept each other" {
  var ann = one_of_two("ann"), bob = one_of_two("bob")
  var cy = ann.admit("cy"), dee = bob.admit("dee")
  cy.evict(ann.me())
  dee.evict(bob.me())
  (from_cy, from_dee) = (cy.report(), dee.report())
  cy.absorb(from_dee)
  dee.absorb(from_cy)
  expect names(cy) == ["cy", "dee"] and names(dee) == ["dee", "cy"]
}

test "a member finds out that a newcomer it never heard of has evicted it" {
  var ann = one_of_two("ann"), bob = one_of_two("bob")
  var cy = ann.admit("cy")
  for gone in [ann.me(), bob.me()] { cy.evict(gone) }
  expect take_in(edit bob, cy.report(), has_state: each(false, true)) fails :must_rejoin
  expect bob.stamp() fails :must_rejoin
}
