// A save that no tracker could have written is refused.

import json
import stability { Tracker }
import ./helpers { delete, one_of_two }

// Ann has made two operations. Bob is known to have seen the first, and its item is released.
fn sample_save() -> Text {
  var ann = one_of_two("ann"), bob = one_of_two("bob")
  milk = delete(edit ann, "milk")
  _ = delete(edit ann, "eggs")
  _ = bob.receive(milk, ann.me())
  ann.absorb(bob.report())
  expect ann.release() == ["milk"]
  json.encode(ann)
}

// Whether the sample can be read once each of these pieces of it has been replaced.
fn is_readable_with(edits: [(Str, Str)]) -> Bool {
  var save = sample_save()
  for (sound, damaged) in edits {
    expect save.count(sound) == 1
    save = save.replace(sound, damaged)
  }

  json.try_decode<Tracker<Text>>(save) is not none
}

test "the sample is readable, and so are other items that it could have held" {
  expect is_readable_with([])
  expect is_readable_with([(`[2,"eggs"]`, each("", `[2,"eggs"],[2,"ham"]`))])
}

test "a released item can't be put back on the shelf" {
  shelf = each(`[1,"milk"],[2,"eggs"]`, `[2,"eggs"],[1,"milk"]`, `[0,"milk"]`)
  expect not is_readable_with([(`[2,"eggs"]`, shelf)])
}

test "the safe point can't be raised past a held item" {
  expect not is_readable_with([(`"safe":{"counters":[1]}`, `"safe":{"counters":[2]}`)])
}

test "an item can't be held for an operation that never arrived" {
  shelves = each(`"eggs"]],[[9,"ham"]]`, `"eggs"]],[[1,"ham"]]`, `"eggs"],[3,"ham"]],[]`)
  expect not is_readable_with([(`"eggs"]],[]`, shelves)])
}
