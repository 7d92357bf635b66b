import ./group { Group }
import ./helpers { delete }

test "an item is released once, when the last member has seen it" {
  var team = Group.of(3)
  milk = team.delete("milk", by: "ann")
  _ = team.delete("eggs", by: "ann")
  team.pass_along(milk, ["ann", "bob"])
  team.tell("bob", to: "ann")
  expect team.at("ann").release() == []

  team.pass_along(milk, ["bob", "cy"])
  team.tell("cy", to: "bob")
  team.tell("bob", to: "ann")
  expect team.at("ann").release() == ["milk"]
  expect team.at("ann").release() == []
  expect team.at("ann").is_safe(milk) and team.at("ann").held_count() == 1
  expect team.at("ann").safe_point().values() == [1, 0, 0]
  expect team.at("ann").hold(milk, "milk") fails :already_released(_)
}

test "an item that everyone has seen still waits for a concurrent operation" {
  var team = Group.of(2)
  concurrent = team.at("bob").stamp()
  _ = team.delete("milk", by: "ann", sent_to: ["bob"])
  team.tell("bob", to: "ann")
  expect team.at("ann").release() == []

  team.pass_along(concurrent, ["bob", "ann"])
  expect team.at("ann").release() == ["milk"]
}

test "a member on its own waits for nobody" {
  var ann = copy Group.of(1).at("ann")
  stamp = delete(edit ann, "milk")
  ann.hold(stamp, "eggs")
  expect ann.release() == ["milk", "eggs"]
}

test "an item can't be held for an operation that hasn't arrived" {
  var team = Group.of(2)
  unsent = team.at("bob").stamp()
  expect team.at("ann").hold(unsent, "milk") fails :not_received(_)
}
