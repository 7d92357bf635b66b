import json
import ./group { Group }
import ./helpers { delete, names, one_of_four, one_of_three, one_of_two }

test "an eviction frees an item once the other members know of it" {
  var ann = one_of_three("ann"), bob = one_of_three("bob")
  cy = one_of_three("cy").me()
  _ = bob.receive(delete(edit ann, "milk"), ann.me())
  ann.absorb(bob.report())
  ann.evict(cy)
  expect ann.release() == [] and ann.seen_by(cy, ann.me()) is none

  bob.absorb(ann.report())
  ann.absorb(bob.report())
  expect names(bob) == ["ann", "bob"]
  expect ann.release() == ["milk"]
}

test "an evicted member's operation that reached someone is waited for, and later ones are refused" {
  var ann = one_of_three("ann"), bob = one_of_three("bob"), cy = one_of_three("cy")
  _ = bob.receive(delete(edit ann, "milk"), ann.me())
  ann.evict(cy.me())
  last = cy.stamp()
  _ = bob.receive(last, cy.me())
  bob.absorb(ann.report())
  ann.absorb(bob.report())
  expect ann.release() == []

  expect ann.receive(last, cy.me()) fails :evicted(_)
  expect ann.receive(last, bob.me()) == :new
  expect ann.release() == ["milk"]
  expect ann.receive(cy.stamp(), bob.me()) fails :evicted(_)
}

test "an evicted member is waited for while another could smuggle its operations in" {
  var ann = one_of_four("ann"), bob = one_of_four("bob")
  var cy = one_of_four("cy"), dee = one_of_four("dee")
  milk = delete(edit ann, "milk")
  _ = bob.receive(milk, ann.me())
  _ = cy.receive(milk, ann.me())
  bob.evict(dee.me())
  ann.absorb(bob.report())
  ann.absorb(cy.report())
  ann.evict(cy.me())
  expect ann.release() == []

  // Cy still listens to Dee, and Bob to Cy.
  concurrent = dee.stamp()
  _ = cy.receive(concurrent, dee.me())
  _ = bob.receive(concurrent, cy.me())
  expect ann.receive(concurrent, bob.me()) == :new

  bob.absorb(ann.report())
  ann.absorb(bob.report())
  expect ann.release() == ["milk"]
}

test "an evicted member is shut out, and comes back only as a newcomer" {
  var ann = one_of_two("ann"), bob = one_of_two("bob")
  unsent = bob.stamp()
  milk = delete(edit ann, "milk")
  ann.evict(bob.me())
  expect ann.release() == ["milk"]
  expect ann.absorb(bob.report()) fails :evicted(_)

  expect bob.absorb(ann.report()) fails :must_rejoin
  expect bob.stamp() fails :must_rejoin
  expect bob.receive(milk, ann.me()) fails :must_rejoin
  expect bob.admit("bob") fails :must_rejoin
  expect bob.evict(ann.me()) fails :must_rejoin

  var fresh = ann.admit("bob")
  expect fresh.is_safe(milk)
  expect ann.receive(fresh.stamp(), fresh.me()) == :new
  expect ann.receive(unsent, each(bob.me(), fresh.me())) fails :evicted(_)
}

test "an evicted member can't get back in by sponsoring a stale copy" {
  var ann = one_of_two("ann"), bob = one_of_two("bob")
  ann.evict(bob.me())
  expect ann.absorb(bob.admit("cy").report()) fails :unknown_member(_)
}

test "an evicted member can't evict the members who know of it" {
  var ann = one_of_two("ann"), bob = one_of_two("bob")
  ann.evict(bob.me())
  bob.evict(ann.me())
  expect ann.absorb(bob.report()) fails :evicted(_)
  expect names(ann) == ["ann"]
}

test "a member leaves by evicting itself" {
  var ann = one_of_two("ann"), bob = one_of_two("bob")
  _ = delete(edit ann, "milk")
  bob.evict(bob.me())
  ann.absorb(bob.report())
  expect ann.release() == ["milk"]
}

test "evicting an unknown member, or one who is already evicted, changes nothing" {
  var team = Group.of(3)
  team.trackers["dee"] = team.at("bob").admit("dee")
  before = json.encode(team.at("ann"))
  expect team.evict("dee", by: "ann") fails :unknown_member(_)
  expect json.encode(team.at("ann")) == before

  team.evict("cy", by: "ann")
  after = json.encode(team.at("ann"))
  team.evict("cy", by: "ann")
  expect json.encode(team.at("ann")) == after

  team.tell("bob", to: "ann")
  expect names(team.at("ann")) == ["ann", "bob", "dee"]
}

test "nothing is released while members keep going silent before they hear of an eviction" {
  var team = Group.of(5)
  _ = team.share("milk", "ann", ["bob", "cy", "dee"])
  team.evict("eve", by: "ann")
  for name in ["bob", "cy"] { team.exchange_reports(name, peer: "ann") }
  team.expect_release("ann", [], ["dee unaware_of_eviction 1"])

  team.evict("dee", by: "ann")
  team.exchange_reports("bob", peer: "ann")
  team.expect_release("ann", [], ["cy unaware_of_eviction 1"])

  team.evict("cy", by: "ann")
  team.expect_release("ann", [], ["bob unaware_of_eviction 1"])

  team.exchange_reports("bob", peer: "ann")
  team.expect_release("ann", ["milk"])
}
