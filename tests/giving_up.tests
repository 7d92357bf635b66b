import json
import stability { Refusal, Stamp, Tracker }
import ./group { Group }

fn expect_refusal(edit tracker: Tracker<Text>, stamp: Stamp, expected: Refusal) {
  before = json.encode(tracker)
  _ = tracker.give_up(stamp) catch refusal {
    expect refusal == expected and json.encode(tracker) == before
    return
  }

  panic("giving up wasn't refused")
}

test "giving up votes against the silent member, who is still waited for" {
  var team = Group.of(3)
  milk = team.share("milk", "ann", ["bob"])
  team.give_up(["ann"], milk, silent: ["cy"])
  expect team.at("ann").votes() == [team.vote("ann", "cy", milk)]
  expect team.at("ann").votes_needed() == 2
  expect team.at("ann").release().is_empty()
  expect team.at("ann").holdouts().map(holdout => holdout.member.name) == ["cy"]
}

test "a replica that would vote against half of the members or more is cut off" {
  var team = Group.of(each(2, 3, 4))
  milk = team.share("milk", "ann", if team.trackers.size == 4 { ["bob"] } else { [] })
  expect_refusal(edit team.at("ann"), milk, :cut_off)
}

test "votes over different operations add up to being cut off" {
  var team = Group.of(3)
  milk = team.share("milk", "ann", ["bob"])
  eggs = team.share("eggs", "cy", ["ann"])
  team.give_up(["ann"], milk, silent: ["cy"])
  expect_refusal(edit team.at("ann"), eggs, :cut_off)
  expect team.at("ann").votes() == [team.vote("ann", "cy", milk)]

  // A vote that has lapsed isn't held against her.
  team.pass_along(milk, ["ann", "cy"])
  team.tell("cy", to: "ann")
  team.give_up(["ann"], eggs, silent: ["bob"])
  expect team.at("ann").votes() == [team.vote("ann", "bob", eggs)]
}

test "giving up on an operation that everyone has returns nobody, even once it's safe" {
  var team = Group.of(3)
  milk = team.share("milk", "ann", ["bob", "cy"])
  if each(false, true) { expect team.at("ann").release() == ["milk"] }
  team.give_up(["ann"], milk, silent: [])
  expect team.at("ann").votes().is_empty()
}

test "having to rejoin is the first refusal, and then an operation that hasn't arrived" {
  var team = Group.of(3)
  milk = team.share("milk", "bob", [])
  var stranger = team.at("bob").admit("dee")
  stamp = each(milk, stranger.stamp())
  edit ann = team.at("ann")
  expect_refusal(edit ann, stamp, :not_received(stamp))
  ann.evict(ann.me())
  expect_refusal(edit ann, stamp, :must_rejoin)
}

test "an operation's author is voted against if no report says that it has it" {
  var team = Group.of(3)
  milk = team.share("milk", "cy", [])
  for name in ["ann", "bob"] { _ = team.at(name).receive(milk, milk.author) }
  team.tell("bob", to: "ann")
  team.give_up(["ann"], milk, silent: ["cy"])
}

test "a vote that already stands is kept, and no other is cast beside it" {
  var team = Group.of(3)
  milk = team.share("milk", "ann", ["bob"])
  eggs = team.share("eggs", "ann", ["bob"])
  team.give_up(["ann"], milk, silent: ["cy"])
  team.give_up(["ann"], eggs, silent: ["cy"])
  expect team.at("ann").votes() == [team.vote("ann", "cy", milk)]

  team.pass_along(milk, ["ann", "cy"])
  team.tell("cy", to: "ann")
  expect team.at("ann").votes().is_empty()
}

test "a call that casts no new vote isn't cut off, though the group has shrunk" {
  var team = Group.of(3)
  milk = team.share("milk", "ann", ["bob"])
  team.give_up(["ann"], milk, silent: ["cy"])
  team.evict("bob", by: "ann")
  team.give_up(["ann"], milk, silent: ["cy"])
}

test "targets are in order of name and incarnation, and not of when they joined" {
  var team = Group.of(5)
  (first, second) = each(("bob", "cy"), ("cy", "bob"))
  namesakes = [team.at(first).admit("abe").me(), team.at(second).admit("abe").me()]
  milk = team.share("milk", "ann", [first, second, "dee"])
  expected = namesakes.sorted_by(member => member.incarnation) + [team.member("eve")]
  expect team.at("ann").give_up(milk) == expected
  expect team.at("ann").votes().map(vote => vote.target) == expected
}
