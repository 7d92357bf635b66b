import stability { Stamp }
import ./group { Group }
import ./helpers { Format, names, reopened }

test "a majority evicts a silent member once it's counted, and that settles as usual" {
  var team = Group.of(3)
  milk = team.share("milk", "ann", ["bob"])
  team.give_up(["ann"], milk, silent: ["cy"])
  expect team.count("ann").is_empty()

  team.give_up(["bob"], milk, silent: ["cy"])
  team.tell("bob", to: "ann")
  expect names(team.at("ann")) == ["ann", "bob", "cy"]
  expect team.count("ann") == ["cy"]
  expect team.count("ann").is_empty()

  expect team.at("ann").release().is_empty()
  team.tell("ann", to: "bob")
  expect team.at("ann").release().is_empty()
  team.tell("bob", to: "ann")
  expect team.at("ann").release() == ["milk"]

  expect team.tell("ann", to: "cy") fails :must_rejoin
  expect team.at("cy").give_up(milk) fails :must_rejoin
  expect team.count("cy") fails :must_rejoin
}

test "a replica doesn't count itself out, and a lapsed vote doesn't add to a later one" {
  var team = Group.of(3)
  milk = team.share("milk", "ann", ["bob"])
  team.give_up(["ann", "bob"], milk, silent: ["cy"])
  late = team.at("bob").report()
  team.at("ann").absorb(late)
  team.tell("ann", to: "cy")
  expect team.at("cy").votes().size == 2
  expect team.count("cy").is_empty()

  team.pass_along(milk, ["ann", "cy"])
  team.tell("cy", to: "ann")
  team.at("ann").absorb(late)
  eggs = team.share("eggs", "ann", ["bob"])
  team.give_up(["ann"], eggs, silent: ["cy"])
  expect team.count("ann").is_empty()
}

// Ann, Bob and Cy give up on Dee and Eve, and Ann hears of all six votes.
fn three_against_two() -> (Group, Stamp) {
  var team = Group.of(5)
  milk = team.share("milk", "ann", ["bob", "cy"])
  team.give_up(["ann", "bob", "cy"], milk, silent: ["dee", "eve"])
  team.tell("cy", to: "bob")
  team.tell("bob", to: "ann", has_state: true)
  (team, milk)
}

test "secondhand votes are counted after a restart, and a tie goes by name" {
  var (team, _) = three_against_two()
  team.trackers["ann"] = reopened(team.at("ann"), each(Format.all))
  expect team.count("ann") == ["dee", "eve"]
}

test "a majority is of the current members, and only their votes count" {
  var (team, _) = three_against_two()
  team.trackers["ann"] = reopened(team.at("ann"), each(Format.all))
  team.evict("cy", by: "ann")
  expect team.at("ann").votes().size == 4
  expect team.count("ann").is_empty()
  team.evict("eve", by: "ann")
  expect team.count("ann") == ["dee"]
}

test "a newcomer raises the majority, and has to cast its own votes" {
  var (team, milk) = three_against_two()
  team.admit("fay", by: "ann")
  expect team.at("ann").votes().size == 6 and team.at("fay").votes() == team.at("ann").votes()
  for name in ["ann", "fay"] {
    expect team.at(name).votes_needed() == 4
    expect team.count(name).is_empty()
  }

  team.give_up(["fay"], milk, silent: ["dee", "eve"])
  expect team.count("fay") == ["dee", "eve"]
}

test "a count passes over this replica to the next in line" {
  var (team, _) = three_against_two()
  team.tell("ann", to: "dee")
  expect team.count("dee") == ["eve"]
}

test "the member with the most voters goes first, which can make a majority against another" {
  var team = Group.of(6)
  milk = team.share("milk", "ann", ["bob", "cy", "dee", "eve"])
  eggs = team.share("eggs", "ann", ["bob", "cy", "dee"])
  team.give_up(["ann", "bob", "cy", "dee"], milk, silent: ["fay"])
  team.give_up(["ann", "bob", "cy"], eggs, silent: ["eve", "fay"])
  for name in ["bob", "cy", "dee"] { team.tell(name, to: "ann") }
  expect team.at("ann").votes()
    == ["ann", "bob", "cy"].map(voter => team.vote(voter, "eve", eggs))
      + ["ann", "bob", "cy", "dee"].map(voter => team.vote(voter, "fay", milk))
  expect team.count("ann") == ["fay", "eve"]
}

test "a member who is voted out takes its own votes out of the same count" {
  var team = Group.of(5)
  milk = team.share("milk", "ann", ["bob", "cy", "dee"])
  eggs = team.share("eggs", "eve", ["ann", "bob", "cy"])
  team.give_up(["ann", "bob", "cy", "dee"], milk, silent: ["eve"])
  team.give_up(["ann", "bob", "eve"], eggs, silent: ["dee"])
  for name in ["bob", "cy", "dee", "eve"] { team.tell(name, to: "ann") }
  expect team.at("ann").votes().size == 7
  expect team.count("ann") == ["eve"]
}

test "a tie between namesakes goes by incarnation, whichever was heard of first" {
  var team = Group.of(4)
  (first, second) = each(("bob", "cy"), ("cy", "bob"))
  namesakes = [team.at(first).admit("abe").me(), team.at(second).admit("abe").me()]
  milk = team.share("milk", "ann", [first, second, "dee"])
  team.give_up(["ann", "bob", "cy", "dee"], milk, silent: ["abe", "abe"])
  for name in ["bob", "cy", "dee"] { team.tell(name, to: "ann") }
  expect team.at("ann").count_votes() == namesakes.sorted_by(member => member.incarnation)
}

// Only a voter who has gone back to an old save has two votes standing against one member.
test "one voter's votes count as one, for as long as any of them stands" {
  var team = Group.of(3)
  milk = team.share("milk", "ann", ["bob"])
  eggs = team.share("eggs", "ann", ["bob"])
  save = copy team.at("bob")
  for stamp in [milk, eggs] {
    team.trackers["bob"] = save
    team.give_up(["bob"], stamp, silent: ["cy"])
    team.tell("bob", to: "ann")
  }

  expect team.at("ann").votes() == [team.vote("bob", "cy", milk)]
  expect team.count("ann").is_empty()

  team.pass_along(milk, ["ann", "cy"])
  team.tell("cy", to: "ann")
  expect team.at("ann").votes() == [team.vote("bob", "cy", eggs)]
  team.give_up(["ann"], eggs, silent: ["cy"])
  expect team.count("ann") == ["cy"]
}
