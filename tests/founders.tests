// No new group has two founders with one name.

import stability { Tracker }
import ./helpers { names }

fn start(me: Str, founders: [Str]) -> Tracker<Text> { Tracker<Text>.new("notes", me, founders) }

test "a repeated name is refused, whichever founder asks" {
  founders: [Str] = ["laptop", "phone", "phone"]
  expect start(each("laptop", "phone"), founders) fails :name_taken("phone")
  expect start("tablet", founders) fails :not_a_founder("tablet")
}

test "of several repeated names, the refusal gives the one that sorts first" {
  expect start("ann", ["cy", "cy", "bob", "ann", "bob"]) fails :name_taken("bob")
  expect start("ann", ["ann", "ann", "Zoe", "Zoe"]) fails :name_taken("Zoe")
}

test "names that differ in case aren't repeats" {
  expect names(start(each("phone", "Phone"), ["phone", "Phone"])) == ["Phone", "phone"]
}
