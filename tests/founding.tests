// Starting a group.

import stability { Tracker }
import ./group { Group }
import ./helpers { names }

fn start(me: Str, founders: [Str]) -> Tracker<Text> { Tracker<Text>.new("notes", me, founders) }

test "only a founder can start a group" {
  bob = Group.of(3).at("bob")
  expect names(bob) == ["ann", "bob", "cy"] and bob.me().name == "bob"
  expect start("dee", ["ann", "bob", "cy"]) fails :not_a_founder("dee")
  expect start("ann", []) fails :not_a_founder("ann")
}

test "founders who disagree about the founders refuse each other" {
  var team = Group.of(3)
  team.trackers["bob"] = Group.of(2).at("bob")
  expect team.tell("bob", to: "ann") fails :unknown_member(_)
  expect team.tell("ann", to: "bob") fails :unknown_member(_)
}

test "a repeated name is refused, whichever founder asks" {
  founders: [Str] = ["laptop", "phone", "phone"]
  expect start(each("laptop", "phone"), founders) fails :name_taken("phone")
  expect start("tablet", founders) fails :not_a_founder("tablet")
}

test "of several repeated names, the refusal gives the one that sorts first" {
  expect start("ann", ["cy", "cy", "bob", "ann", "bob"]) fails :name_taken("bob")
  expect start("ann", ["ann", "ann", "Zoe", "Zoe"]) fails :name_taken("Zoe")
}

test "names that differ in case aren't repeats" {
  expect names(start(each("phone", "Phone"), ["phone", "Phone"])) == ["Phone", "phone"]
}
