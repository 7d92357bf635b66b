import stability { Tracker }
import ./group { Group }

// How many of a replica's own operations it knows each member to have seen.
fn seen_of_own(tracker: Tracker<Text>) -> List<Int?> {
  tracker.members().map(reader => tracker.seen_by(reader, tracker.me()))
}

test "a report passes on what its sender heard from others" {
  var team = Group.of(3)
  stamp = team.at("ann").stamp()
  team.pass_along(stamp, ["ann", "cy"])
  team.tell("cy", to: "bob")
  team.tell("bob", to: "ann")
  expect seen_of_own(team.at("ann")) == [1, 0, 1]

  // Hearing about an operation isn't receiving it.
  expect team.at("bob").seen(team.member("ann")) == 0
}

test "a late, repeated or echoed report takes nothing back" {
  var team = Group.of(3)
  early = team.at("bob").report()
  echo = team.at("ann").report()
  stamp = team.at("ann").stamp()
  team.pass_along(stamp, ["ann", "bob"])
  latest = team.at("bob").report()
  for report in [latest, latest, early, echo] { team.at("ann").absorb(report) }
  expect seen_of_own(team.at("ann")) == [1, 1, 0]
}

test "founders who disagree about the founders refuse each other" {
  var team = Group.of(3)
  team.trackers["bob"] = Group.of(2).at("bob")
  expect team.tell("bob", to: "ann") fails :unknown_member(_)
  expect team.tell("ann", to: "bob") fails :unknown_member(_)
}
