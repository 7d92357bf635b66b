// A member who leaves from an old save may have made more operations than its last report counts.

import stability { Stamp }
import ./group { Group }
import ./helpers { Format, names, reopened, reread }

// Cy saves, makes eggs, which only Bob receives, and goes back to the save.
fn Group.make_forgotten_eggs(edit self) -> Stamp {
  save = copy @at("cy")
  eggs = @at("cy").stamp()
  @pass_along(eggs, ["cy", "bob"])
  @at("bob").hold(eggs, "eggs")
  @trackers["cy"] = save
  eggs
}

// Ann takes eggs from Bob, singly or in his whole state, and holds it.
fn Group.fetch_eggs(edit self, eggs: Stamp, has_state: Bool) {
  state = @at("bob").report()
  if has_state { @at("ann").receive_state(state) } else { @pass_along(eggs, ["bob", "ann"]) }
  @at("ann").hold(eggs, "eggs")
}

test "an operation that a leaver didn't count is taken from a current member" {
  var team = Group.of(3)
  eggs = team.make_forgotten_eggs()
  _ = team.share("milk", "ann", ["bob"])
  team.leave("cy", telling: "ann")
  team.expect_release("ann", [], ["bob operations_missing 1"])

  expect team.pass_along(eggs, ["cy", "ann"]) fails :evicted(_)
  team.fetch_eggs(eggs, has_state: each(false, true))
  team.expect_release("ann", ["milk", "eggs"])
  expect names(team.at("ann")) == ["ann", "bob"]
}

test "it's taken even after a release" {
  var team = Group.of(3)
  _ = team.share("milk", "ann", ["bob"])
  eggs = team.make_forgotten_eggs()
  team.leave("cy", telling: "ann")
  team.expect_release("ann", ["milk"])

  team.fetch_eggs(eggs, has_state: each(false, true))
  format = each(Format.all)
  team.trackers["ann"] = reopened(team.at("ann"), format)
  report = reread(team.at("ann").report(), format)
  team.expect_release("ann", ["eggs"])
  team.at("bob").absorb(report)
  team.tell("ann", to: "bob")
  team.expect_release("bob", ["milk", "eggs"])
  for name in ["ann", "bob"] { expect names(team.at(name)) == ["ann", "bob"] }
}
