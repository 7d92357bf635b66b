// The ways in which a replica that nobody evicted finds that it has to rejoin.

import ./group { Group }
import ./helpers { names }

test "a newcomer whose sponsor was evicted before vouching for it has to rejoin" {
  var team = Group.of(3)
  team.admit("dee", by: "cy")
  newcomer = each("dee", "eve")
  if newcomer == "eve" { team.admit("eve", by: "dee") }
  team.evict("cy", by: "ann")
  _ = team.at("ann").release()

  // Cy might still tell Bob about it.
  team.tell("ann", to: newcomer)

  team.exchange_reports("bob", peer: "ann")
  _ = team.at("ann").release()
  expect team.tell("ann", to: newcomer) fails :must_rejoin
  expect team.at(newcomer).stamp() fails :must_rejoin
}

test "a replica that has lost what it reported has to rejoin" {
  var team = Group.of(3)
  save = copy team.at("bob")
  if each(false, true) {
    stamp = team.at("ann").stamp()
    team.pass_along(stamp, ["ann", "bob"])
  } else {
    team.evict("cy", by: "bob")
  }

  team.tell("bob", to: "ann")
  team.trackers["bob"] = save
  expect team.tell("ann", to: "bob") fails :must_rejoin
  expect team.at("bob").stamp() fails :must_rejoin

  team.tell("bob", to: "ann")
  expect not names(team.at("ann")).has("bob")
}

test "a replica that is sent an operation that it has lost has to rejoin" {
  var team = Group.of(2)
  save = copy team.at("bob")
  (author, sender) = each(("bob", "ann"), ("ann", "bob"))
  stamp = team.at(author).stamp()
  team.trackers["bob"] = save
  expect team.send(stamp, from: sender, to: "bob") fails :must_rejoin
  expect team.at("bob").stamp() fails :must_rejoin
}

test "a replica that hears of its own lost operation has to rejoin" {
  var team = Group.of(2)
  save = copy team.at("bob")
  stamp = team.at("bob").stamp()
  team.pass_along(stamp, ["bob", "ann"])
  team.trackers["bob"] = save
  expect team.tell("ann", to: "bob", has_state: true) fails :must_rejoin
}

test "a replica that hears secondhand of its own lost operation has to rejoin" {
  var team = Group.of(3)
  save = copy team.at("bob")
  stamp = team.at("bob").stamp()
  team.pass_along(stamp, ["bob", "cy"])
  team.tell("cy", to: "ann")
  bob = team.member("bob")
  expect team.at("ann").seen(bob) == 0 and team.at("ann").seen_by(bob, bob) == 0
  team.trackers["bob"] = save
  expect team.tell("ann", to: "bob") fails :must_rejoin
}

// Has Ann evict a member, and settle that with the one other member.
fn Group.settle_eviction(edit self, evicted: Str, peer: Str) {
  @evict(evicted, by: "ann")
  @exchange_reports(peer, peer: "ann")
  _ = @at("ann").release()
}

test "a newcomer whose own sponsor is gone has to rejoin, though that one's sponsor stays" {
  var team = Group.of(2)
  team.admit("cy", by: "bob")
  team.tell("bob", to: "ann")
  team.admit("dee", by: "cy")
  team.settle_eviction("cy", peer: "bob")
  expect team.tell("ann", to: "dee") fails :must_rejoin
}

test "a newcomer whose own sponsor stays is a member, though that one's sponsor is gone" {
  var team = Group.of(2)
  team.admit("cy", by: "bob")
  team.tell("bob", to: "ann")
  team.settle_eviction("bob", peer: "cy")
  team.admit("dee", by: "cy")
  team.tell("ann", to: "dee")
  team.tell("cy", to: "ann")
  stamp = team.at("dee").stamp()
  expect team.send(stamp, from: "dee", to: "ann") == :new
}

test "a newcomer who was admitted from an old save, and lacks a released item, has to rejoin" {
  var team = Group.of(3)
  save = copy team.at("bob")
  _ = team.delete("milk", by: "ann", sent_to: ["bob", "cy"])
  for name in ["bob", "cy"] { team.tell(name, to: "ann") }
  expect team.at("ann").release() == ["milk"]

  // Cy has released nothing, so he passes the newcomer on.
  team.trackers["bob"] = save
  team.admit("dee", by: "bob")
  team.tell("bob", to: "cy")
  team.tell("cy", to: "ann", has_state: each(false, true))

  expect names(team.at("ann")) == ["ann", "bob", "cy"]
  stamp = team.at("dee").stamp()
  expect team.send(stamp, from: "dee", to: "ann") fails :evicted(_)
  expect team.tell("ann", to: "dee") fails :must_rejoin
}

// Ann has released milk, and Bob is back as he was before he saw it.
fn group_with_restored_bob() -> Group {
  var team = Group.of(2)
  save = copy team.at("bob")
  _ = team.delete("milk", by: "ann", sent_to: ["bob"])
  team.tell("bob", to: "ann")
  expect team.at("ann").release() == ["milk"]
  team.trackers["bob"] = save
  team
}

test "a member who carries on from an old save can't get in what's concurrent with a release" {
  var team = group_with_restored_bob()
  author = each("bob", "cy")
  if author == "cy" { team.admit("cy", by: "bob") }
  concurrent = team.at(author).stamp()
  _ = team.send(concurrent, from: author, to: "bob")

  expect team.tell("bob", to: "ann", has_state: each(false, true)) fails :evicted(_)
  expect team.send(concurrent, from: "bob", to: "ann") fails :evicted(_)
  expect team.at("ann").seen(concurrent.author) == 0 and names(team.at("ann")) == ["ann"]
  expect team.tell("ann", to: "bob") fails :must_rejoin
}

test "a report from before a release is only late, and evicts nobody" {
  var team = group_with_restored_bob()
  team.tell("bob", to: "ann", has_state: each(false, true))
  expect names(team.at("ann")) == ["ann", "bob"]
}
