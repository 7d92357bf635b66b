import ./group { Group }

test "whole states release an item after one round trip" {
  var team = Group.of(2)
  _ = team.at("bob").stamp()
  milk = team.delete("milk", by: "ann")
  team.tell("ann", to: "bob", has_state: true)
  team.at("bob").hold(milk, "milk")
  team.tell("bob", to: "ann", has_state: true)
  expect team.at("ann").seen(team.member("bob")) == 1
  expect team.at("ann").release() == ["milk"] and team.at("bob").release() == ["milk"]
}

test "a state can't bring in operations after their author's eviction is settled" {
  var team = Group.of(3)
  save = copy team.at("bob")
  team.evict("cy", by: "ann")
  team.tell("ann", to: "bob")
  team.tell("bob", to: "ann")
  _ = team.at("ann").release()

  team.trackers["bob"] = save
  too_late = team.at("cy").stamp()
  team.pass_along(too_late, ["cy", "bob"])
  expect team.tell(each("cy", "bob"), to: "ann", has_state: true) fails :evicted(_)
  expect team.at("ann").seen(team.member("cy")) == 0
}
