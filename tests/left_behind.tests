// What a leaver had can still get in through a member who hasn't heard that it has left.

import ./group { Group }

test "a leaver's newcomer is waited for" {
  var team = Group.of(3)
  _ = team.share("milk", "ann", ["bob"])
  team.admit("dee", by: "cy")
  team.leave("cy", telling: "ann")
  team.expect_release("ann", [], ["dee not_seen 1"])
}

test "a leaver's concurrent operation is waited for, until it arrives or no longer can" {
  var team = Group.of(3)
  _ = team.share("milk", "ann", ["bob"])
  concurrent = team.at("cy").stamp()
  team.leave("cy", telling: "ann")
  team.expect_release("ann", [], ["bob unaware_of_eviction 1"])

  if each(false, true) {
    team.pass_along(concurrent, ["cy", "bob", "ann"])
  } else {
    team.tell("ann", to: "bob")
    team.tell("bob", to: "ann")
  }

  team.expect_release("ann", ["milk"])
}

test "it's waited for by one who hears secondhand, from a member who has it" {
  var team = Group.of(3)
  _ = team.share("milk", "ann", ["bob"])
  concurrent = team.at("cy").stamp()
  team.pass_along(concurrent, ["cy", "ann"])
  team.leave("cy", telling: "ann")
  team.expect_release("ann", ["milk"])

  team.tell("ann", to: "bob")
  team.expect_release("bob", [], ["ann operations_missing 1"])
  team.pass_along(concurrent, ["ann", "bob"])
  team.expect_release("bob", ["milk"])
}

test "a leaver needn't have heard of another member's eviction, though the others must" {
  var team = Group.of(4)
  _ = team.share("milk", "ann", ["bob"])
  team.evict("dee", by: "ann")
  team.leave("cy", telling: "ann")
  team.expect_release("ann", [], ["bob unaware_of_eviction 1"])

  team.evict("dee", by: "bob")
  team.tell("bob", to: "ann")
  team.expect_release("ann", ["milk"])
}

test "a current member's operation that a leaver had is only waited for once its author is evicted" {
  var team = Group.of(4)
  _ = team.share("milk", "ann", ["bob", "dee"])
  last = team.at("dee").stamp()
  team.pass_along(last, ["dee", "cy"])
  team.leave("cy", telling: "ann")
  team.expect_release("ann", ["milk"])

  // Bob has shut Dee out, but still listens to Cy.
  team.evict("dee", by: "bob")
  eggs = team.delete("eggs", by: "ann")
  team.pass_along(eggs, ["ann", "bob"])
  team.tell("bob", to: "ann")
  team.expect_release("ann", [], ["bob unaware_of_eviction 1"])

  team.pass_along(last, ["cy", "bob", "ann"])
  team.expect_release("ann", ["eggs"])
}

test "only whoever is known to have a leaver's missing operation is named for it" {
  var team = Group.of(4)
  _ = team.share("milk", "ann", ["bob", "dee"])
  last = team.at("cy").stamp()
  team.pass_along(last, ["cy", "bob"])
  team.leave("cy", telling: "ann")
  team.tell("bob", to: "ann")
  team.expect_release("ann", [], ["bob operations_missing 1"])

  team.pass_along(last, ["bob", "ann"])
  team.expect_release("ann", ["milk"])
}

test "the same goes for an evicted member's operation that a leaver had" {
  var team = Group.of(5)
  _ = team.share("milk", "ann", ["bob", "eve"])
  last = team.at("dee").stamp()
  team.pass_along(last, ["dee", "cy"])
  for name in ["bob", "eve"] {
    team.evict("dee", by: name)
    team.tell(name, to: "ann")
  }

  team.leave("cy", telling: "ann")
  team.pass_along(last, ["cy", "bob"])
  team.tell("bob", to: "ann")
  team.expect_release("ann", [], ["bob operations_missing 1"])

  team.pass_along(last, ["bob", "ann"])
  team.expect_release("ann", ["milk"])
}
