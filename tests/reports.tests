// Passing on what a member knows, in a report alone or with a whole state.

import stability { Tracker }
import ./group { Group }

// How many of a replica's own operations it knows each member to have seen.
fn seen_of_own(tracker: Tracker<Text>) -> List<Int?> {
  tracker.members().map(reader => tracker.seen_by(reader, tracker.me()))
}

test "a report passes on what its sender heard from others" {
  var team = Group.of(3)
  stamp = team.at("ann").stamp()
  team.pass_along(stamp, ["ann", "cy"])
  team.tell("cy", to: "bob")
  team.tell("bob", to: "ann")
  expect seen_of_own(team.at("ann")) == [1, 0, 1]

  // Hearing about an operation isn't receiving it.
  expect team.at("bob").seen(team.member("ann")) == 0
}

test "a late, repeated or echoed report takes nothing back" {
  var team = Group.of(3)
  early = team.at("bob").report()
  echo = team.at("ann").report()
  stamp = team.at("ann").stamp()
  team.pass_along(stamp, ["ann", "bob"])
  latest = team.at("bob").report()
  for report in [latest, latest, early, echo] { team.at("ann").absorb(report) }
  expect seen_of_own(team.at("ann")) == [1, 1, 0]
}

test "whole states release an item after one round trip" {
  var team = Group.of(2)
  _ = team.at("bob").stamp()
  milk = team.delete("milk", by: "ann")
  team.tell("ann", to: "bob", has_state: true)
  team.at("bob").hold(milk, "milk")
  team.tell("bob", to: "ann", has_state: true)
  expect team.at("ann").seen(team.member("bob")) == 1
  expect team.at("ann").release() == ["milk"] and team.at("bob").release() == ["milk"]
}

test "a state can't bring in operations after their author's eviction is settled" {
  var team = Group.of(3)
  save = copy team.at("bob")
  team.evict("cy", by: "ann")
  team.tell("ann", to: "bob")
  team.tell("bob", to: "ann")
  _ = team.at("ann").release()

  team.trackers["bob"] = save
  too_late = team.at("cy").stamp()
  team.pass_along(too_late, ["cy", "bob"])
  expect team.tell(each("cy", "bob"), to: "ann", has_state: true) fails :evicted(_)
  expect team.at("ann").seen(team.member("cy")) == 0
}
