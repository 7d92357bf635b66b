// A report from a sender whom the replica has never heard of.

import json
import stability { Report, Tracker }
import ./helpers { delete, names, one_of_two, take_in }

test "a newcomer whose sponsor is gone is accepted, and its markers are released" {
  var ann = one_of_two("ann"), bob = one_of_two("bob")
  milk = delete(edit ann, "milk")
  var cy = ann.admit("cy")
  cy.evict(ann.me())
  expect bob.receive(milk, cy.me()) fails :unknown_member(_)

  bob.absorb(cy.report())
  expect names(bob) == ["bob", "cy"]
  expect bob.receive(milk, cy.me()) == :new
  bob.hold(milk, "milk")
  expect bob.release() == ["milk"]

  cy.absorb(bob.report())
  expect cy.release() == ["milk"]
}

test "a state is accepted through a line of sponsors who are all gone" {
  var ann = one_of_two("ann"), bob = one_of_two("bob")
  var cy = ann.admit("cy")
  var dee = cy.admit("dee")
  for gone in [ann.me(), cy.me()] { dee.evict(gone) }
  _ = dee.stamp()
  bob.receive_state(dee.report())
  expect names(bob) == ["bob", "dee"] and bob.seen(dee.me()) == 1
}

test "two newcomers who have each replaced a founder accept each other" {
  var ann = one_of_two("ann"), bob = one_of_two("bob")
  var cy = ann.admit("cy"), dee = bob.admit("dee")
  cy.evict(ann.me())
  dee.evict(bob.me())
  (from_cy, from_dee) = (cy.report(), dee.report())
  cy.absorb(from_dee)
  dee.absorb(from_cy)
  expect names(cy) == ["cy", "dee"] and names(dee) == ["dee", "cy"]
}

test "a member finds out that a newcomer it never heard of has evicted it" {
  var ann = one_of_two("ann"), bob = one_of_two("bob")
  var cy = ann.admit("cy")
  for gone in [ann.me(), bob.me()] { cy.evict(gone) }
  expect take_in(edit bob, cy.report(), has_state: each(false, true)) fails :must_rejoin
  expect bob.stamp() fails :must_rejoin
}

fn expect_unknown(edit tracker: Tracker<Text>, report: Report) {
  before = json.encode(tracker)
  for has_state in [false, true] {
    expect take_in(edit tracker, report, has_state) fails :unknown_member(_)
    expect json.encode(tracker) == before
  }
}

test "an evicted sponsor's newcomer is refused, though an earlier sponsor is current" {
  var ann = one_of_two("ann"), bob = one_of_two("bob")
  var cy = ann.admit("cy")
  bob.absorb(ann.report())
  bob.evict(cy.me())
  dee = cy.admit("dee")
  expect_unknown(edit bob, dee.report())

  // Nor does Ann take it for an admission that she has forgotten.
  ann.evict(cy.me())
  expect_unknown(edit ann, dee.report())
}

test "another group's newcomer is refused" {
  var ann = Tracker<Text>.new("recipes", "ann", ["ann", "bob"]), bob = one_of_two("bob")
  expect_unknown(edit bob, ann.admit("cy").report())
}

test "a current sponsor's newcomer is accepted, though an earlier sponsor is evicted" {
  var ann = one_of_two("ann"), bob = one_of_two("bob")
  var cy = ann.admit("cy")
  bob.absorb(ann.report())
  bob.evict(ann.me())
  take_in(edit bob, cy.admit("dee").report(), has_state: each(false, true))
  expect names(bob) == ["bob", "cy", "dee"]
}

test "a newcomer who lacks a safe operation is refused" {
  var ann = one_of_two("ann"), bob = one_of_two("bob")
  var restored = copy ann
  _ = ann.receive(delete(edit bob, "milk"), bob.me())
  bob.absorb(ann.report())
  expect bob.release() == ["milk"]

  // It can't evict Bob either.
  var cy = restored.admit("cy")
  if each(false, true) { cy.evict(bob.me()) }
  expect_unknown(edit bob, cy.report())
}

test "a sponsor that has forgotten an admission has to rejoin" {
  var ann = one_of_two("ann")
  var restored = copy ann
  var newcomer = ann.admit("cy")
  if each(false, true) { newcomer = newcomer.admit("dee") }

  // That's so even if the newcomer lacks what she has released since.
  if each(false, true) {
    restored.evict(one_of_two("bob").me())
    _ = delete(edit restored, "milk")
    expect restored.release() == ["milk"]
  }

  expect take_in(edit restored, newcomer.report(), has_state: each(false, true)) fails :must_rejoin
  expect restored.stamp() fails :must_rejoin
}

test "a replica that knows it's evicted has to rejoin, whoever a newcomer's sponsor is" {
  var bob = one_of_two("bob")
  var sponsor = each(one_of_two("ann"), copy bob, Tracker<Text>.new("recipes", "ann", ["ann"]))
  report = sponsor.admit("cy").report()
  bob.evict(bob.me())
  expect take_in(edit bob, report, has_state: each(false, true)) fails :must_rejoin
}
