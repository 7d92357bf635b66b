// How votes travel, and when they lapse.

import bytes
import json
import stability { Report, Stamp }
import ./group { Group }
import ./helpers { Format, reopened, take_in }

// Ann and Bob share milk, and both give up on Cy. Ann has heard of Bob's vote.
fn two_against_cy() -> (Group, Stamp) {
  var team = Group.of(3)
  milk = team.share("milk", "ann", ["bob"])
  team.give_up(["ann", "bob"], milk, silent: ["cy"])
  team.tell("bob", to: "ann")
  (team, milk)
}

test "votes travel secondhand, in a report or a whole state, and are listed once" {
  var team = Group.of(5)
  milk = team.share("milk", "ann", ["bob", "cy"])
  team.give_up(["bob", "cy"], milk, silent: ["dee", "eve"])
  team.tell("bob", to: "cy")
  sent = team.at("cy").report()
  report = each(
    json.decode<Report>(json.encode(sent)),
    bytes.try_decode<Report>(bytes.encode(sent)) else panic("unreadable"),
  )

  has_state = each(false, true)
  for _ in 0..2 { take_in(edit team.at("ann"), report, has_state) }
  expect team.at("ann").votes() == [
    team.vote("bob", "dee", milk),
    team.vote("cy", "dee", milk),
    team.vote("bob", "eve", milk),
    team.vote("cy", "eve", milk),
  ]
}

test "a member with a majority against it is still listened to and waited for" {
  var (team, _) = two_against_cy()
  ham = team.share("ham", "cy", ["ann"])
  expect team.at("ann").seen(ham.author) == 1
  expect team.at("ann").votes().size == 2 and team.at("ann").release().is_empty()
}

test "votes lapse where their target is known to have the operation, and stay lapsed" {
  var (team, milk) = two_against_cy()
  late = team.at("bob").report()
  team.tell("ann", to: "cy")
  expect team.at("cy").votes() == [team.vote("ann", "cy", milk), team.vote("bob", "cy", milk)]
  team.pass_along(milk, ["ann", "cy"])
  expect team.at("cy").votes().is_empty()

  team.tell("cy", to: "ann")
  team.at("ann").absorb(late)
  expect team.at("ann").votes().is_empty()

  eggs = team.share("eggs", "ann", ["bob"])
  team.give_up(["ann"], eggs, silent: ["cy"])
  expect team.at("ann").votes() == [team.vote("ann", "cy", eggs)]
}

// Cy's report and Ann's, once Cy has caught up and a late report of Bob's has reached Ann.
fn reports_after_catching_up(voters: [Str]) -> List<Text> {
  var team = Group.of(3)
  milk = team.share("milk", "ann", ["bob"])
  team.give_up(voters, milk, silent: ["cy"])
  team.tell("bob", to: "ann")
  team.tell("ann", to: "cy")
  team.pass_along(milk, ["ann", "cy"])
  team.tell("cy", to: "ann")
  team.tell("bob", to: "ann")
  [json.encode(team.at("cy").report()), json.encode(team.at("ann").report())]
}

test "once no vote stands, a report is as it would be if nobody had voted" {
  expect reports_after_catching_up(["ann", "bob"]) == reports_after_catching_up([])
}

test "a whole state brings its receiver the operation, so the votes against it lapse" {
  var (team, _) = two_against_cy()
  team.tell("ann", to: "cy", has_state: true)
  expect team.at("cy").votes().is_empty()
}

test "a vote lapses when its voter or its target is evicted" {
  var (team, milk) = two_against_cy()
  team.tell("ann", to: "cy")
  team.evict("bob", by: "ann")
  team.tell("cy", to: "ann")
  expect team.at("ann").votes() == [team.vote("ann", "cy", milk)]
  team.evict("cy", by: "ann")
  expect team.at("ann").votes().is_empty()
}

test "a refused report brings no votes, not even a current member's" {
  var team = Group.of(5)
  milk = team.share("milk", "ann", ["bob", "cy", "dee"])
  team.give_up(["cy"], milk, silent: ["eve"])
  team.tell("cy", to: "bob")
  (evictor, evicted) = each(("ann", "bob"), ("bob", "ann"))
  team.evict(evicted, by: evictor)
  expect team.at("bob").votes().size == 1

  expect team.tell("bob", to: "ann", has_state: each(false, true)) fails :evicted(_) | :must_rejoin
  expect team.at("ann").votes().is_empty()
}

test "votes survive a save" {
  (team, milk) = two_against_cy()
  expect reopened(team.at("ann"), each(Format.all)).votes()
    == [team.vote("ann", "cy", milk), team.vote("bob", "cy", milk)]
}

test "a newcomer starts with its sponsor's votes, and its own reach those who never heard of it" {
  var (team, milk) = two_against_cy()
  team.admit("abe", by: "ann")
  expect team.at("abe").votes() == team.at("ann").votes()

  team.give_up(["abe"], milk, silent: ["cy"])
  team.tell("abe", to: "bob")
  expect team.at("bob").votes() == ["abe", "ann", "bob"].map(voter => team.vote(voter, "cy", milk))
}
