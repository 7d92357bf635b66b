import stability { Tracker }
import ./helpers { names, one_of_three, one_of_two }

test "only a founder can start a group" {
  expect names(one_of_three("bob")) == ["ann", "bob", "cy"]
  expect one_of_three("bob").me().name == "bob"
  expect one_of_three("dee") fails :not_a_founder("dee")
  expect Tracker<Text>.new("notes", "ann", []) fails :not_a_founder("ann")
}

test "each operation is new once, and in its author's order" {
  var ann = one_of_two("ann"), bob = one_of_two("bob")
  first = ann.stamp()
  second = ann.stamp()
  expect bob.receive(second, ann.me()) fails :out_of_order(stability.Stamp { counter: 1, .. })
  expect bob.receive(first, ann.me()) == :new
  expect bob.receive(first, ann.me()) == :duplicate
  expect bob.receive(second, ann.me()) == :new
  expect bob.seen(ann.me()) == 2
  expect ann.receive(second, bob.me()) == :duplicate
}

test "an operation of another group is refused" {
  var ann = one_of_two("ann"), stranger = Tracker<Text>.new("photos", "bob", ["ann", "bob"])
  stamp = stranger.stamp()
  expect ann.receive(stamp, each(stranger.me(), one_of_two("bob").me())) fails :unknown_member(_)
}

test "nobody has seen anything of a stranger's" {
  ann = one_of_two("ann")
  stranger = one_of_three("cy").me()
  expect ann.seen(stranger) == 0 and ann.seen_by(ann.me(), stranger) == 0
  expect ann.seen_by(stranger, ann.me()) is none
}

test "an early operation is refused with the first one that's missing" {
  var ann = one_of_two("ann"), bob = one_of_two("bob")
  stamps = [ann.stamp(), ann.stamp(), ann.stamp(), ann.stamp()]
  _ = bob.receive(stamps[0], ann.me())
  expect bob.receive(stamps[3], ann.me()) fails :out_of_order(stability.Stamp { counter: 2, .. })
}
