// Leaving a group: README.md's steps, which lose no operation, and then the news of the leaving,
// which stops the leaver from holding items up.

import /demo/leaving { can_leave }
import ./group { Group }
import ./helpers { Format, names, reopened }

fn Group.can_leave(self, name: Str, to: Str) -> Bool { can_leave(@at(name), @member(to)) }

test "a member can't leave while its operation is on its way to the heir" {
  var team = Group.of(3)
  sent = team.at("bob").stamp()
  expect not team.can_leave("bob", to: "ann")
  team.pass_along(sent, ["bob", "ann"])
}

test "nor can it until it has handed over what an earlier leaver left with it" {
  var team = Group.of(3)
  inherited = team.share("eggs", "cy", ["bob"])
  team.leave("cy", telling: "bob")
  _ = team.share("milk", "bob", ["ann"])
  expect not team.can_leave("bob", to: "ann")
  team.pass_along(inherited, ["bob", "ann"])
}

test "a member can leave once a report shows that its heir has all that it has" {
  var team = Group.of(3)
  own = team.at("bob").stamp()
  expect not team.can_leave("bob", to: "ann")
  team.pass_along(own, ["bob", "ann"])
  expect not team.can_leave("bob", to: "ann")
  team.tell("ann", to: "bob")
  expect team.can_leave("bob", to: "ann")

  other = team.at("cy").stamp()
  team.pass_along(other, ["cy", "bob"])
  expect not team.can_leave("bob", to: "ann")
  team.pass_along(other, ["bob", "ann"])
  team.tell("ann", to: "bob")
  expect team.can_leave("bob", to: "ann")

  team.leave("bob", telling: "ann")
  expect [own, other].all(stamp => team.at("ann").seen(stamp.author) == 1)
}

test "an heir has to be another current member" {
  var team = Group.of(3)
  team.leave("cy", telling: "bob")
  expect team.can_leave("bob", to: "ann")
  expect not team.can_leave("bob", to: each("bob", "cy"))
}

test "a member who skips the check has what follows its last report refused" {
  var team = Group.of(3)
  sent = team.at("bob").stamp()
  team.leave("bob", telling: "ann")
  state = team.at("bob").report()
  expect team.pass_along(sent, ["bob", "ann"]) fails :evicted(_)
  expect team.at("ann").receive_state(state) fails :evicted(_)
}

test "a member leaves by evicting itself" {
  var team = Group.of(2)
  _ = team.delete("milk", by: "ann")
  team.evict("bob", by: "bob")
  team.tell("bob", to: "ann")
  expect team.at("ann").release() == ["milk"]
}

test "a leaver's last report frees an item at once" {
  var team = Group.of(3)
  _ = team.share("milk", "ann", ["bob"])
  team.evict("cy", by: "cy")
  format: Format? = each(none, some(Format.json), some(Format.bytes))
  if format is some(saved_as) { team.trackers["cy"] = reopened(team.at("cy"), saved_as) }
  team.tell("cy", to: "ann", has_state: each(false, true))
  if format is some(saved_as) { team.trackers["ann"] = reopened(team.at("ann"), saved_as) }

  expect names(team.at("ann")) == ["ann", "bob"]
  team.expect_release("ann", ["milk"])
  team.expect_release("ann", [])
}

test "the others still have to see an item, but needn't hear of the leaving" {
  var team = Group.of(3)
  milk = team.delete("milk", by: "ann")
  team.leave("cy", telling: "ann")
  team.expect_release("ann", [], ["bob not_seen 1"])

  team.pass_along(milk, ["ann", "bob"])
  team.tell("bob", to: "ann")
  team.expect_release("ann", ["milk"])
  expect names(team.at("bob")) == ["ann", "bob", "cy"]
}

test "the news of a leaving travels secondhand" {
  var team = Group.of(4)
  _ = team.share("milk", "ann", ["bob", "dee"])
  team.leave("cy", telling: "ann")
  team.expect_release("ann", ["milk"])
  team.tell("ann", to: "bob")
  team.expect_release("bob", ["milk"])
}

test "it still travels once its sender has settled the eviction" {
  var team = Group.of(3)
  _ = team.share("milk", "ann", ["bob"])
  team.evict("cy", by: "bob")
  team.leave("cy", telling: "ann")
  team.tell("bob", to: "ann")
  team.expect_release("ann", ["milk"])

  // Bob can't settle it, since Ann's report runs ahead of this operation.
  _ = team.at("ann").stamp()
  team.tell("ann", to: "bob")
  team.expect_release("bob", ["milk"])
}

test "a leaver who is admitted again knows of the leaving, and is waited for afresh" {
  var team = Group.of(3)
  _ = team.share("eggs", "cy", ["ann", "bob"])
  _ = team.share("milk", "ann", ["bob"])
  team.leave("cy", telling: "ann")
  expect team.tell("cy", to: "ann") fails :evicted(_)

  team.admit("cy", by: "ann")
  for name in ["ann", "cy"] { team.expect_release(name, ["milk", "eggs"]) }
  _ = team.share("tea", "ann", ["bob"])
  team.expect_release("ann", [], ["cy not_seen 1"])
}

test "each leaver is waited for until its own news arrives" {
  var team = Group.of(4)
  _ = team.share("milk", "ann", ["bob"])
  team.evict("dee", by: "dee")
  team.leave("cy", telling: "ann")
  team.expect_release("ann", [], ["dee not_seen 1"])
  team.tell("dee", to: "ann")
  team.expect_release("ann", ["milk"])
}

test "a refused last report brings no news, though another member can" {
  var team = Group.of(4)
  _ = team.share("milk", "ann", ["bob", "dee"])
  team.evict("cy", by: "ann")
  expect team.leave("cy", telling: "ann") fails :evicted(_)
  team.expect_release("ann", [], ["bob unaware_of_eviction 1", "dee unaware_of_eviction 1"])

  team.tell("cy", to: "dee")
  team.tell("dee", to: "ann")
  team.expect_release("ann", ["milk"])
}

test "a member who was evicted first can't make that a leaving" {
  var team = Group.of(3)
  _ = team.share("milk", "ann", ["bob"])
  team.evict("cy", by: "ann")
  expect team.leave("cy", telling: "ann") fails :evicted(_)
  team.expect_release("ann", [], ["bob unaware_of_eviction 1"])
}

test "being told to rejoin isn't leaving" {
  var team = Group.of(3)
  _ = team.share("milk", "ann", ["bob"])
  team.evict("cy", by: "bob")
  expect team.tell("bob", to: "cy") fails :must_rejoin
  if each(false, true) { expect team.evict("cy", by: "cy") fails :must_rejoin }
  team.tell("cy", to: "ann")
  team.expect_release("ann", [], ["bob unaware_of_eviction 1"])
  team.tell("bob", to: "ann")
  team.expect_release("ann", ["milk"])
}

test "a member who was told to rejoin still has to have heard of other evictions" {
  var team = Group.of(4)
  _ = team.share("milk", "ann", ["bob", "cy"])
  team.evict("cy", by: "dee")
  expect team.tell("dee", to: "cy") fails :must_rejoin
  team.evict("dee", by: "bob")
  for name in ["bob", "cy"] { team.tell(name, to: "ann") }
  team.expect_release("ann", [], ["bob unaware_of_eviction 1"])
}

test "votes by a leaver or against it lapse" {
  var team = Group.of(3)
  milk = team.share("milk", "ann", ["bob"])
  team.give_up(["bob"], milk, silent: ["cy"])
  team.tell("bob", to: "ann")
  expect team.at("ann").votes().size == 1
  team.leave(each("bob", "cy"), telling: "ann")
  expect team.at("ann").votes().is_empty()
}

test "a leaver can still hold and release items, but can't make an operation" {
  var team = Group.of(2)
  _ = team.share("milk", "ann", ["bob"])
  last = team.at("bob").stamp()
  team.evict("bob", by: "bob")
  team.at("bob").hold(last, "eggs")
  team.expect_release("bob", ["milk"], ["ann not_seen 1"])
  expect names(team.at("bob")) == ["ann"]
  expect team.at("bob").stamp() fails :must_rejoin
}
