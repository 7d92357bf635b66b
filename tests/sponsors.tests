// Whether a newcomer gets in, when the others have never heard of it.

import json
import stability { Tracker }
import ./group { Group }
import ./helpers { names }

test "a newcomer whose sponsor is gone is accepted, and its markers are released" {
  var team = Group.of(2)
  milk = team.delete("milk", by: "ann")
  team.admit("cy", by: "ann")
  team.evict("ann", by: "cy")
  expect team.send(milk, from: "cy", to: "bob") fails :unknown_member(_)

  team.tell("cy", to: "bob")
  expect names(team.at("bob")) == ["bob", "cy"]
  expect team.send(milk, from: "cy", to: "bob") == :new
  team.at("bob").hold(milk, "milk")
  expect team.at("bob").release() == ["milk"]

  team.tell("bob", to: "cy")
  expect team.at("cy").release() == ["milk"]
}

test "a state is accepted through a line of sponsors who are all gone" {
  var team = Group.of(2)
  team.admit("cy", by: "ann")
  team.admit("dee", by: "cy")
  for gone in ["ann", "cy"] { team.evict(gone, by: "dee") }
  _ = team.at("dee").stamp()
  team.tell("dee", to: "bob", has_state: true)
  expect names(team.at("bob")) == ["bob", "dee"] and team.at("bob").seen(team.member("dee")) == 1
}

test "two newcomers who have each replaced a founder accept each other" {
  var team = Group.of(2)
  team.admit("cy", by: "ann")
  team.admit("dee", by: "bob")
  team.evict("ann", by: "cy")
  team.evict("bob", by: "dee")
  (from_cy, from_dee) = (team.at("cy").report(), team.at("dee").report())
  team.at("cy").absorb(from_dee)
  team.at("dee").absorb(from_cy)
  expect names(team.at("cy")) == ["cy", "dee"] and names(team.at("dee")) == ["dee", "cy"]
}

test "a member finds out that a newcomer it never heard of has evicted it" {
  var team = Group.of(2)
  team.admit("cy", by: "ann")
  for gone in ["ann", "bob"] { team.evict(gone, by: "cy") }
  expect team.tell("cy", to: "bob", has_state: each(false, true)) fails :must_rejoin
  expect team.at("bob").stamp() fails :must_rejoin
}

// A report is refused as unknown, alone and with a state, and changes nothing.
fn Group.expect_unknown(edit self, from: Str, to: Str) {
  before = json.encode(@at(to))
  for has_state in [false, true] {
    expect @tell(from, to, has_state) fails :unknown_member(_)
    expect json.encode(@at(to)) == before
  }
}

test "an evicted sponsor's newcomer is refused, though an earlier sponsor is current" {
  var team = Group.of(2)
  team.admit("cy", by: "ann")
  team.tell("ann", to: "bob")
  team.evict("cy", by: "bob")
  team.admit("dee", by: "cy")
  team.expect_unknown("dee", to: "bob")

  // Nor does Ann take it for an admission that she has forgotten.
  team.evict("cy", by: "ann")
  team.expect_unknown("dee", to: "ann")
}

test "another group's newcomer is refused" {
  var team = Group.of(2)
  team.trackers["ann"] = Tracker<Text>.new("recipes", "ann", ["ann", "bob"])
  team.admit("cy", by: "ann")
  team.expect_unknown("cy", to: "bob")
}

test "a current sponsor's newcomer is accepted, though an earlier sponsor is evicted" {
  var team = Group.of(2)
  team.admit("cy", by: "ann")
  team.tell("ann", to: "bob")
  team.evict("ann", by: "bob")
  team.admit("dee", by: "cy")
  team.tell("dee", to: "bob", has_state: each(false, true))
  expect names(team.at("bob")) == ["bob", "cy", "dee"]
}

test "a newcomer who lacks a safe operation is refused" {
  var team = Group.of(2)
  save = copy team.at("ann")
  _ = team.delete("milk", by: "bob", sent_to: ["ann"])
  team.tell("ann", to: "bob")
  expect team.at("bob").release() == ["milk"]

  // It can't evict Bob either.
  team.trackers["ann"] = save
  team.admit("cy", by: "ann")
  if each(false, true) { team.evict("bob", by: "cy") }
  team.expect_unknown("cy", to: "bob")
}

test "a sponsor that has forgotten an admission has to rejoin" {
  var team = Group.of(2)
  save = copy team.at("ann")
  team.admit("cy", by: "ann")
  newcomer = each("cy", "dee")
  if newcomer == "dee" { team.admit("dee", by: "cy") }
  team.trackers["ann"] = save

  // That's so even if the newcomer lacks what she has released since.
  if each(false, true) {
    team.evict("bob", by: "ann")
    _ = team.delete("milk", by: "ann")
    expect team.at("ann").release() == ["milk"]
  }

  expect team.tell(newcomer, to: "ann", has_state: each(false, true)) fails :must_rejoin
  expect team.at("ann").stamp() fails :must_rejoin
}

test "a replica that knows it's evicted has to rejoin, whoever a newcomer's sponsor is" {
  var team = Group.of(2)
  var sponsor =
    each(copy team.at("ann"), copy team.at("bob"), Tracker<Text>.new("recipes", "ann", ["ann"]))
  team.trackers["cy"] = sponsor.admit("cy")
  team.evict("bob", by: "bob")
  expect team.tell("cy", to: "bob", has_state: each(false, true)) fails :must_rejoin
}

test "a newcomer whose sponsor was evicted before vouching for it has to rejoin" {
  var team = Group.of(3)
  team.admit("dee", by: "cy")
  newcomer = each("dee", "eve")
  if newcomer == "eve" { team.admit("eve", by: "dee") }
  team.evict("cy", by: "ann")
  _ = team.at("ann").release()

  // Cy might still tell Bob about it.
  team.tell("ann", to: newcomer)

  team.exchange_reports("bob", peer: "ann")
  _ = team.at("ann").release()
  expect team.tell("ann", to: newcomer) fails :must_rejoin
  expect team.at(newcomer).stamp() fails :must_rejoin
}

// Has Ann evict a member, and settle that with the one other member.
fn Group.settle_eviction(edit self, evicted: Str, peer: Str) {
  @evict(evicted, by: "ann")
  @exchange_reports(peer, peer: "ann")
  _ = @at("ann").release()
}

test "a newcomer whose own sponsor is gone has to rejoin, though that one's sponsor stays" {
  var team = Group.of(2)
  team.admit("cy", by: "bob")
  team.tell("bob", to: "ann")
  team.admit("dee", by: "cy")
  team.settle_eviction("cy", peer: "bob")
  expect team.tell("ann", to: "dee") fails :must_rejoin
}

test "a newcomer whose own sponsor stays is a member, though that one's sponsor is gone" {
  var team = Group.of(2)
  team.admit("cy", by: "bob")
  team.tell("bob", to: "ann")
  team.settle_eviction("bob", peer: "cy")
  team.admit("dee", by: "cy")
  team.tell("ann", to: "dee")
  team.tell("cy", to: "ann")
  stamp = team.at("dee").stamp()
  expect team.send(stamp, from: "dee", to: "ann") == :new
}
