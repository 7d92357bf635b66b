import json
import ./group { Group }
import ./helpers { names }

test "an eviction frees an item once the other members know of it" {
  var team = Group.of(3)
  _ = team.delete("milk", by: "ann", sent_to: ["bob"])
  team.tell("bob", to: "ann")
  team.evict("cy", by: "ann")
  expect team.at("ann").release() == []
  expect team.at("ann").seen_by(team.member("cy"), team.member("ann")) is none

  team.tell("ann", to: "bob")
  team.tell("bob", to: "ann")
  expect names(team.at("bob")) == ["ann", "bob"]
  expect team.at("ann").release() == ["milk"]
}

test "an evicted member's operation that reached someone is waited for, and later ones are refused" {
  var team = Group.of(3)
  _ = team.delete("milk", by: "ann", sent_to: ["bob"])
  team.evict("cy", by: "ann")
  last = team.at("cy").stamp()
  team.pass_along(last, ["cy", "bob"])
  team.tell("ann", to: "bob")
  team.tell("bob", to: "ann")
  expect team.at("ann").release() == []

  expect team.send(last, from: "cy", to: "ann") fails :evicted(_)
  expect team.send(last, from: "bob", to: "ann") == :new
  expect team.at("ann").release() == ["milk"]
  too_late = team.at("cy").stamp()
  expect team.send(too_late, from: "bob", to: "ann") fails :evicted(_)
}

test "an evicted member is waited for while another could smuggle its operations in" {
  var team = Group.of(4)
  _ = team.delete("milk", by: "ann", sent_to: ["bob", "cy"])
  team.evict("dee", by: "bob")
  team.tell("bob", to: "ann")
  team.tell("cy", to: "ann")
  team.evict("cy", by: "ann")
  expect team.at("ann").release() == []

  // Cy still listens to Dee, and Bob to Cy.
  concurrent = team.at("dee").stamp()
  team.pass_along(concurrent, ["dee", "cy", "bob"])
  expect team.send(concurrent, from: "bob", to: "ann") == :new

  team.tell("ann", to: "bob")
  team.tell("bob", to: "ann")
  expect team.at("ann").release() == ["milk"]
}

test "an evicted member is shut out, and comes back only as a newcomer" {
  var team = Group.of(2)
  unsent = team.at("bob").stamp()
  milk = team.delete("milk", by: "ann")
  team.evict("bob", by: "ann")
  expect team.at("ann").release() == ["milk"]
  expect team.tell("bob", to: "ann") fails :evicted(_)

  expect team.tell("ann", to: "bob") fails :must_rejoin
  expect team.at("bob").stamp() fails :must_rejoin
  expect team.send(milk, from: "ann", to: "bob") fails :must_rejoin
  expect team.at("bob").admit("bob") fails :must_rejoin
  expect team.evict("ann", by: "bob") fails :must_rejoin

  var fresh = team.at("ann").admit("bob")
  expect fresh.is_safe(milk)
  expect team.at("ann").receive(fresh.stamp(), fresh.me()) == :new
  sender = each(team.member("bob"), fresh.me())
  expect team.at("ann").receive(unsent, sender) fails :evicted(_)
}

test "an evicted member can't get back in by sponsoring a stale copy" {
  var team = Group.of(2)
  team.evict("bob", by: "ann")
  team.admit("cy", by: "bob")
  expect team.tell("cy", to: "ann") fails :unknown_member(_)
}

test "an evicted member can't evict the members who know of it" {
  var team = Group.of(2)
  team.evict("bob", by: "ann")
  team.evict("ann", by: "bob")
  expect team.tell("bob", to: "ann") fails :evicted(_)
  expect names(team.at("ann")) == ["ann"]
}

test "evicting an unknown member, or one who is already evicted, changes nothing" {
  var team = Group.of(3)
  team.admit("dee", by: "bob")
  before = json.encode(team.at("ann"))
  expect team.evict("dee", by: "ann") fails :unknown_member(_)
  expect json.encode(team.at("ann")) == before

  team.evict("cy", by: "ann")
  after = json.encode(team.at("ann"))
  team.evict("cy", by: "ann")
  expect json.encode(team.at("ann")) == after

  team.tell("bob", to: "ann")
  expect names(team.at("ann")) == ["ann", "bob", "dee"]
}

test "nothing is released while members keep going silent before they hear of an eviction" {
  var team = Group.of(5)
  _ = team.share("milk", "ann", ["bob", "cy", "dee"])
  team.evict("eve", by: "ann")
  for name in ["bob", "cy"] { team.exchange_reports(name, peer: "ann") }
  team.expect_release("ann", [], ["dee unaware_of_eviction 1"])

  team.evict("dee", by: "ann")
  team.exchange_reports("bob", peer: "ann")
  team.expect_release("ann", [], ["cy unaware_of_eviction 1"])

  team.evict("cy", by: "ann")
  team.expect_release("ann", [], ["bob unaware_of_eviction 1"])

  team.exchange_reports("bob", peer: "ann")
  team.expect_release("ann", ["milk"])
}
