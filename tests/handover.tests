// A member who follows README.md's steps for leaving loses no operation.

import /demo/leaving { can_leave }
import ./group { Group }

fn Group.can_leave(self, name: Str, to: Str) -> Bool { can_leave(@at(name), @member(to)) }

test "a member can't leave while its operation is on its way to the heir" {
  var team = Group.of(3)
  sent = team.at("bob").stamp()
  expect not team.can_leave("bob", to: "ann")
  team.pass_along(sent, ["bob", "ann"])
}

test "nor can it until it has handed over what an earlier leaver left with it" {
  var team = Group.of(3)
  inherited = team.share("eggs", "cy", ["bob"])
  team.leave("cy", telling: "bob")
  _ = team.share("milk", "bob", ["ann"])
  expect not team.can_leave("bob", to: "ann")
  team.pass_along(inherited, ["bob", "ann"])
}

test "a member can leave once a report shows that its heir has all that it has" {
  var team = Group.of(3)
  own = team.at("bob").stamp()
  expect not team.can_leave("bob", to: "ann")
  team.pass_along(own, ["bob", "ann"])
  expect not team.can_leave("bob", to: "ann")
  team.tell("ann", to: "bob")
  expect team.can_leave("bob", to: "ann")

  other = team.at("cy").stamp()
  team.pass_along(other, ["cy", "bob"])
  expect not team.can_leave("bob", to: "ann")
  team.pass_along(other, ["bob", "ann"])
  team.tell("ann", to: "bob")
  expect team.can_leave("bob", to: "ann")

  team.leave("bob", telling: "ann")
  expect [own, other].all(stamp => team.at("ann").seen(stamp.author) == 1)
}

test "an heir has to be another current member" {
  var team = Group.of(3)
  team.leave("cy", telling: "bob")
  expect team.can_leave("bob", to: "ann")
  expect not team.can_leave("bob", to: each("bob", "cy"))
}

test "a member who skips the check has what follows its last report refused" {
  var team = Group.of(3)
  sent = team.at("bob").stamp()
  team.leave("bob", telling: "ann")
  state = team.at("bob").report()
  expect team.pass_along(sent, ["bob", "ann"]) fails :evicted(_)
  expect team.at("ann").receive_state(state) fails :evicted(_)
}
