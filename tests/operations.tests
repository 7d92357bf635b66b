import stability { Stamp, Tracker }
import ./group { Group }

test "each operation is new once, and in its author's order" {
  var team = Group.of(2)
  first = team.at("ann").stamp()
  second = team.at("ann").stamp()
  expect team.send(second, from: "ann", to: "bob") fails :out_of_order(Stamp { counter: 1, .. })
  expect team.send(first, from: "ann", to: "bob") == :new
  expect team.send(first, from: "ann", to: "bob") == :duplicate
  expect team.send(second, from: "ann", to: "bob") == :new
  expect team.at("bob").seen(team.member("ann")) == 2
  expect team.send(second, from: "bob", to: "ann") == :duplicate
}

test "an operation of another group is refused" {
  var team = Group.of(2)
  team.trackers["stranger"] = Tracker<Text>.new("photos", "bob", ["ann", "bob"])
  stamp = team.at("stranger").stamp()
  expect team.send(stamp, from: each("stranger", "bob"), to: "ann") fails :unknown_member(_)
}

test "nobody has seen anything of a stranger's" {
  ann = Group.of(2).at("ann")
  stranger = Group.of(3).member("cy")
  expect ann.seen(stranger) == 0 and ann.seen_by(ann.me(), stranger) == 0
  expect ann.seen_by(stranger, ann.me()) is none
}

test "an early operation is refused with the first one that's missing" {
  var team = Group.of(2)
  stamps = List.filled_by(4, _ => team.at("ann").stamp())
  team.pass_along(stamps[0], ["ann", "bob"])
  expect team.send(stamps[3], from: "ann", to: "bob") fails :out_of_order(Stamp { counter: 2, .. })
}
