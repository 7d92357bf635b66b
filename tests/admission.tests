import ./group { Group }
import ./helpers { names }

test "a newcomer is waited for by a member who only hears from its sponsor" {
  var team = Group.of(2)
  milk = team.delete("milk", by: "ann")
  team.admit("cy", by: "bob")
  team.pass_along(milk, ["ann", "bob"])
  team.tell("bob", to: "ann")
  expect names(team.at("ann")) == ["ann", "bob", "cy"]
  expect team.at("ann").release() == []

  team.pass_along(milk, ["bob", "cy"])
  team.tell("cy", to: "ann")
  expect team.at("ann").release() == ["milk"]
}

test "a newcomer starts from its sponsor's safe point and held items" {
  var team = Group.of(2)
  milk = team.delete("milk", by: "ann")
  eggs = team.delete("eggs", by: "ann")
  team.pass_along(milk, ["ann", "bob"])
  team.tell("bob", to: "ann")
  expect team.at("ann").release() == ["milk"]

  team.admit("cy", by: "ann")
  expect team.at("ann").release() == [] and team.at("cy").release() == []
  expect team.at("ann").is_safe(milk) and team.at("cy").is_safe(milk)
  expect team.at("ann").seen_by(team.member("cy"), team.member("ann")) == 2
  expect team.send(eggs, from: "ann", to: "cy") == :duplicate

  team.pass_along(eggs, ["ann", "bob"])
  team.tell("bob", to: "cy")
  expect team.at("cy").release() == ["eggs"]
}

test "a newcomer's operations are refused until a report has introduced it" {
  var team = Group.of(2)
  team.admit("cy", by: "bob")
  stamp = team.at("cy").stamp()
  expect team.send(stamp, from: each("cy", "bob"), to: "ann") fails :unknown_member(_)

  team.tell(each("bob", "cy"), to: "ann")
  expect team.send(stamp, from: "cy", to: "ann") == :new
}

test "a current member's name can't be taken" {
  var team = Group.of(2)
  expect team.at("ann").admit(each("ann", "bob")) fails :name_taken(_)
}

test "two sponsors who admit one name at once make two members" {
  var team = Group.of(2)
  first = team.at("ann").admit("cy")
  var second = team.at("bob").admit("cy")
  _ = team.at("bob").receive(second.stamp(), second.me())

  // Each sponsor has its own newcomer in the third column.
  team.tell("bob", to: "ann")
  expect names(team.at("ann")) == ["ann", "bob", "cy", "cy"]
  expect team.at("ann").seen_by(team.member("bob"), first.me()) == 0
  expect team.at("ann").seen_by(team.member("bob"), second.me()) == 1
}

test "a newcomer whose sponsor has left can introduce itself with that sponsor's report" {
  var team = Group.of(2)
  team.admit("cy", by: "ann")
  introduction = team.at("ann").report()
  team.evict("ann", by: "ann")
  team.tell("ann", to: "cy")
  is_bob_evicted = each(false, true)
  if is_bob_evicted { team.evict("bob", by: "cy") }

  // Bob was away for all of that, and Ann is the only other member that he knows.
  team.at("bob").absorb(introduction)
  if is_bob_evicted {
    expect team.tell("cy", to: "bob") fails :must_rejoin
  } else {
    team.tell("cy", to: "bob")
    expect names(team.at("bob")) == ["bob", "cy"]
  }
}
