// What a leaver had can still get in through a member who hasn't heard that it has left, so it's
// waited for.

import bytes
import random
import ./group { Group }
import ./helpers { Format, reopened, reread, take_in }
import ./world { World }

test "a leaver's newcomer is waited for" {
  var team = Group.of(3)
  _ = team.share("milk", "ann", ["bob"])
  team.admit("dee", by: "cy")
  team.leave("cy", telling: "ann")
  team.expect_release("ann", [], ["dee not_seen 1"])
}

test "a leaver's concurrent operation is waited for, until it arrives or no longer can" {
  var team = Group.of(3)
  _ = team.share("milk", "ann", ["bob"])
  concurrent = team.at("cy").stamp()
  team.leave("cy", telling: "ann")
  team.expect_release("ann", [], ["bob unaware_of_eviction 1"])

  if each(false, true) {
    team.pass_along(concurrent, ["cy", "bob", "ann"])
  } else {
    team.tell("ann", to: "bob")
    team.tell("bob", to: "ann")
  }

  team.expect_release("ann", ["milk"])
}

test "it's waited for by one who hears secondhand, from a member who has it" {
  var team = Group.of(3)
  _ = team.share("milk", "ann", ["bob"])
  concurrent = team.at("cy").stamp()
  team.pass_along(concurrent, ["cy", "ann"])
  team.leave("cy", telling: "ann")
  team.expect_release("ann", ["milk"])

  team.tell("ann", to: "bob")
  team.expect_release("bob", [], ["ann operations_missing 1"])
  team.pass_along(concurrent, ["ann", "bob"])
  team.expect_release("bob", ["milk"])
}

test "a leaver needn't have heard of another member's eviction, though the others must" {
  var team = Group.of(4)
  _ = team.share("milk", "ann", ["bob"])
  team.evict("dee", by: "ann")
  team.leave("cy", telling: "ann")
  team.expect_release("ann", [], ["bob unaware_of_eviction 1"])

  team.evict("dee", by: "bob")
  team.tell("bob", to: "ann")
  team.expect_release("ann", ["milk"])
}

test "a current member's operation that a leaver had is only waited for once its author is evicted" {
  var team = Group.of(4)
  _ = team.share("milk", "ann", ["bob", "dee"])
  last = team.at("dee").stamp()
  team.pass_along(last, ["dee", "cy"])
  team.leave("cy", telling: "ann")
  team.expect_release("ann", ["milk"])

  // Bob has shut Dee out, but still listens to Cy.
  team.evict("dee", by: "bob")
  eggs = team.delete("eggs", by: "ann")
  team.pass_along(eggs, ["ann", "bob"])
  team.tell("bob", to: "ann")
  team.expect_release("ann", [], ["bob unaware_of_eviction 1"])

  team.pass_along(last, ["cy", "bob", "ann"])
  team.expect_release("ann", ["eggs"])
}

test "only whoever is known to have a leaver's missing operation is named for it" {
  var team = Group.of(4)
  _ = team.share("milk", "ann", ["bob", "dee"])
  last = team.at("cy").stamp()
  team.pass_along(last, ["cy", "bob"])
  team.leave("cy", telling: "ann")
  team.tell("bob", to: "ann")
  team.expect_release("ann", [], ["bob operations_missing 1"])

  team.pass_along(last, ["bob", "ann"])
  team.expect_release("ann", ["milk"])
}

test "the same goes for an evicted member's operation that a leaver had" {
  var team = Group.of(5)
  _ = team.share("milk", "ann", ["bob", "eve"])
  last = team.at("dee").stamp()
  team.pass_along(last, ["dee", "cy"])
  for name in ["bob", "eve"] {
    team.evict("dee", by: name)
    team.tell(name, to: "ann")
  }

  team.leave("cy", telling: "ann")
  team.pass_along(last, ["cy", "bob"])
  team.tell("bob", to: "ann")
  team.expect_release("ann", [], ["bob operations_missing 1"])

  team.pass_along(last, ["bob", "ann"])
  team.expect_release("ann", ["milk"])
}

// From here on, the news comes from a member who has already settled the leaver's eviction.

test "a leaver who left nothing behind holds nothing up" {
  var team = Group.of(4)
  team.release_ahead_of_ann(has_state: each(false, true))
  _ = team.at("bob").stamp()
  format: Format? = each(none, some(Format.json), some(Format.bytes))
  report = if format is some(saved_as) {
    reread(reopened(team.at("bob"), saved_as).report(), saved_as)
  } else {
    team.at("bob").report()
  }

  team.at("ann").absorb(report)
  team.expect_release("ann", ["milk"])
}

test "an evicted member's operation that the leaver had is still waited for" {
  var team = Group.of(4)
  left_behind = team.at("dee").stamp()
  team.pass_along(left_behind, ["dee", "cy"])
  team.release_ahead_of_ann(has_state: true)
  unrelated = team.at("bob").stamp()
  team.tell("bob", to: "ann")
  team.expect_release("ann", [], ["bob operations_missing 1"])

  team.pass_along(left_behind, ["bob", "ann"])
  if each(true, false) { team.pass_along(unrelated, ["bob", "ann"]) }
  team.expect_release("ann", ["milk"])
}

test "so is one that Bob never got, until Ann has all that he had when he heard" {
  var team = Group.of(4)
  lost = team.at("dee").stamp()
  team.pass_along(lost, ["dee", "cy"])
  team.release_ahead_of_ann(has_state: false)
  unrelated = team.at("bob").stamp()
  team.tell("bob", to: "ann")
  team.expect_release("ann", [], ["bob operations_missing 1"])

  team.pass_along(unrelated, ["bob", "ann"])
  team.expect_release("ann", ["milk"])
}

test "a report grows only in proportion to the number of those who have left" {
  var ann = copy Group.of(1).at("ann")
  is_handed_over = each(true, false)
  for _ in 0..200 {
    var guest = ann.admit("guest")
    _ = guest.stamp()
    guest.evict(guest.me())
    take_in(edit ann, guest.report(), has_state: is_handed_over)
    _ = ann.release()
  }

  expect bytes.encode(ann.report()).size < 200 * 30
}

// These replicas make operations, hear from anyone, and release.
fn gossip(edit world: World, edit rng: random.Rng, listeners: [Int]) {
  for _ in 0..rng.below(50) {
    at = listeners[rng.below(listeners.size)]
    message = world.message_from(rng.below(world.replicas.size))
    if rng.below(8) == 0 { world.operate(at) }
    world.deliver_report(at, message, has_state: rng.below(3) > 0)
    world.release(at)
    if rng.below(8) == 0 { world.reload(at, Format.all[rng.below(2)]) }
  }
}

test "the rules hold however late a member hears that those whom it evicted had left" (seed: u64) {
  var rng = random.new(seed), world = World.new(["ann", "bob", "cy", "dee", "eve"])
  (ann, bob, cy, dee, eve) = (0, 1, 2, 3, 4)
  gossip(edit world, edit rng, [ann, bob, cy, dee, eve])
  world.evict(bob, target: eve)
  gossip(edit world, edit rng, [ann, bob, cy])
  for leaver in [dee, cy].first_items(1 + rng.below(2)) {
    world.evict(leaver, target: leaver)
    world.deliver_report(bob, world.message_from(leaver), has_state: rng.below(2) == 0)
    world.evict(ann, target: leaver)
  }

  gossip(edit world, edit rng, [bob, cy])
  if rng.below(4) == 0 { world.admit(bob, "fay") }
  if rng.below(4) == 0 { world.evict([bob, cy][rng.below(2)], target: bob) }
  gossip(edit world, edit rng, [ann, bob, cy])
  world.heal()
}
