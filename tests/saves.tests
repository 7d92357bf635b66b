// A save that no tracker could have written is refused.

import bytes
import json
import stability { Tracker }
import ./helpers { delete, one_of_three, one_of_two }

// Ann has made two operations. Bob is known to have seen the first, and its item is released.
fn sample_save() -> Text {
  var ann = one_of_two("ann"), bob = one_of_two("bob")
  milk = delete(edit ann, "milk")
  _ = delete(edit ann, "eggs")
  _ = bob.receive(milk, ann.me())
  ann.absorb(bob.report())
  expect ann.release() == ["milk"]
  json.encode(ann)
}

// Whether the sample can be read once each of these pieces of it has been replaced.
fn is_readable_with(edits: [(Str, Str)]) -> Bool {
  var save = sample_save()
  for (sound, damaged) in edits {
    expect save.count(sound) == 1
    save = save.replace(sound, damaged)
  }

  json.try_decode<Tracker<Text>>(save) is not none
}

test "the sample is readable, and so are other items that it could have held" {
  expect is_readable_with([])
  expect is_readable_with([(`[2,"eggs"]`, each("", `[2,"eggs"],[2,"ham"]`))])
}

test "a released item can't be put back on the shelf" {
  shelf = each(`[1,"milk"],[2,"eggs"]`, `[2,"eggs"],[1,"milk"]`, `[0,"milk"]`)
  expect not is_readable_with([(`[2,"eggs"]`, shelf)])
}

test "the safe point can't be raised past a held item" {
  expect not is_readable_with([(`"safe":{"counters":[1]}`, `"safe":{"counters":[2]}`)])
}

test "the safe point can't be raised past what a member has seen, though nothing is held" {
  raised = (`"safe":{"counters":[1]}`, `"safe":{"counters":[2]}`)
  expect not is_readable_with([raised, (`[2,"eggs"]`, "")])
}

test "an item can't be held for an operation that never arrived" {
  shelves = each(`"eggs"]],[[9,"ham"]]`, `"eggs"]],[[1,"ham"]]`, `"eggs"],[3,"ham"]],[]`)
  expect not is_readable_with([(`"eggs"]],[]`, shelves)])
}

fn view(field: Str, seen: Str, evicted: Str) -> Text {
  `"FIELD":{"seen":{"counters":SEEN},"evicted":{"counters":EVICTED}}`
    .replace("FIELD", field)
    .replace("SEEN", seen)
    .replace("EVICTED", evicted)
}

fn is_own_view_readable(seen: Str, evicted: Str) -> Bool {
  is_readable_with([(view("own", "[2]", "[]"), view("own", seen, evicted))])
}

test is_own_view_readable {
  "[3,4,0]", "[0,1]" => true
  "[2,0,1]", "[]"    => false  // There is no third member.
  "[2]", "[0,0,1]"   => false
  "[2]", "[0,2]"     => false
}

fn is_bobs_view_readable(seen: Str, evicted: Str) -> Bool {
  is_readable_with([(view("heard", "[1]", "[]"), view("heard", seen, evicted))])
}

test is_bobs_view_readable {
  "[2,4]", "[0]"  => true
  "[1,0,1]", "[]" => false
  "[3]", "[]"     => false  // Ann would use that stamp again.
  "[1]", "[0,1]"  => false  // Ann would have evicted him on hearing that.
}

test "a sponsor has to be a member who was there first" {
  sponsor = json.encode(each(one_of_two("ann"), one_of_two("bob"), one_of_three("cy")).me())
  expect not is_readable_with([(`"sponsors":[]`, `"sponsors":[` + sponsor + "]")])
}

test "no change to one byte of a save brings an item out twice, or before Bob has seen it" {
  ann = json.decode<Tracker<Text>>(sample_save())
  save = bytes.encode(ann)
  var readable = 0
  for at in 0..save.size {
    for value in 0..=255 {
      var damaged = copy save
      damaged[at] = u8(value)
      var tracker = bytes.try_decode<Tracker<Text>>(damaged) else continue
      readable += 1

      // The one item is for an operation of the first member's. Damage can rename either.
      author = tracker.safe_point().keys()[0]
      before = tracker.safe_point()[author]
      released = tracker.release()
      after = tracker.safe_point()[author]
      expect released.is_empty() or after > before
      expect tracker.members().all(reader => (tracker.seen_by(reader, author) else 0) >= after)
    }
  }

  expect readable > save.size
}
