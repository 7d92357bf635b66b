// A save or a report that no tracker could have written is refused.

import bytes
import codec
import json
import stability { Report, Tracker }
import ./group { Group }
import ./helpers { unhex }
import ./version_samples as samples

fn replace_once(text: Str, sound: Str, damaged: Str) -> Text {
  expect text.count(sound) == 1
  text.replace(sound, damaged)
}

// Ann has made two operations. Bob is known to have seen the first, and its item is released.
fn sample_save() -> Text {
  var team = Group.of(2)
  milk = team.delete("milk", by: "ann")
  _ = team.delete("eggs", by: "ann")
  team.pass_along(milk, ["ann", "bob"])
  team.tell("bob", to: "ann")
  expect team.at("ann").release() == ["milk"]
  json.encode(team.at("ann"))
}

// Whether the sample can be read once each of these pieces of it has been replaced.
fn is_readable_with(edits: [(Str, Str)]) -> Bool {
  var save = sample_save()
  for (sound, damaged) in edits { save = replace_once(save, sound, damaged) }

  json.try_decode<Tracker<Text>>(save) is not none
}

test "the sample is readable, and so are other items that it could have held" {
  expect is_readable_with([])
  expect is_readable_with([(`[2,"eggs"]`, each("", `[2,"eggs"],[2,"ham"]`))])
}

test "a released item can't be put back on the shelf" {
  shelf = each(`[1,"milk"],[2,"eggs"]`, `[2,"eggs"],[1,"milk"]`, `[0,"milk"]`)
  expect not is_readable_with([(`[2,"eggs"]`, shelf)])
}

test "the safe point can't be raised past a held item" {
  expect not is_readable_with([(`"safe":{"counters":[1]}`, `"safe":{"counters":[2]}`)])
}

test "the safe point can't be raised past what a member has seen, though nothing is held" {
  raised = (`"safe":{"counters":[1]}`, `"safe":{"counters":[2]}`)
  expect not is_readable_with([raised, (`[2,"eggs"]`, "")])
}

test "an item can't be held for an operation that never arrived" {
  shelves = each(`"eggs"]],[[9,"ham"]]`, `"eggs"]],[[1,"ham"]]`, `"eggs"],[3,"ham"]],[]`)
  expect not is_readable_with([(`"eggs"]],[]`, shelves)])
}

fn view(field: Str, seen: Str, evicted: Str) -> Text {
  `"FIELD":{"seen":{"counters":SEEN},"evicted":{"counters":EVICTED}}`
    .replace("FIELD", field)
    .replace("SEEN", seen)
    .replace("EVICTED", evicted)
}

fn is_own_view_readable(seen: Str, evicted: Str) -> Bool {
  is_readable_with([(view("own", "[2]", "[]"), view("own", seen, evicted))])
}

test is_own_view_readable {
  "[3,4,0]", "[0,1]" => true
  "[2,0,1]", "[]"    => false  // There is no third member.
  "[2]", "[0,0,1]"   => false
  "[2]", "[0,2]"     => false
}

fn is_bobs_view_readable(seen: Str, evicted: Str) -> Bool {
  is_readable_with([(view("heard", "[1]", "[]"), view("heard", seen, evicted))])
}

test is_bobs_view_readable {
  "[2,4]", "[0]"  => true
  "[1,0,1]", "[]" => false
  "[3]", "[]"     => false  // Ann would use that stamp again.
  "[1]", "[0,1]"  => false  // Ann would have evicted him on hearing that.
}

test "a sponsor has to be a member who was there first" {
  team = Group.of(2)
  sponsor = json.encode(each(team.member("ann"), team.member("bob"), Group.of(3).member("cy")))
  expect not is_readable_with([(`"sponsors":[]`, `"sponsors":[` + sponsor + "]")])
}

test "no change to one byte of a save brings an item out twice, or before Bob has seen it" {
  ann = json.decode<Tracker<Text>>(sample_save())
  save = bytes.encode(ann)
  var readable = 0
  for at in 0..save.size {
    for value in 0..=255 {
      var damaged = copy save
      damaged[at] = u8(value)
      var tracker = bytes.try_decode<Tracker<Text>>(damaged) else continue
      readable += 1

      // The one item is for an operation of the first member's. Damage can rename either.
      author = tracker.safe_point().keys()[0]
      before = tracker.safe_point()[author]
      released = tracker.release()
      after = tracker.safe_point()[author]
      expect released.is_empty() or after > before
      expect tracker.members().all(reader => (tracker.seen_by(reader, author) else 0) >= after)
    }
  }

  expect readable > save.size
}

test "a report that makes no sense can't be read" {
  (sound, damaged) = each(
    (`"sender_column":2`, `"sender_column":3`),
    (`"sender_column":2`, `"sender_column":1`),
    ("null", "null,null"),
    ("[1]", "[-1]"),
    ("bob", "ann"),
    ("[0,1]", "[0,2]"),
    ("[0,1]", "[]"),
    ("[0,1]}},null", "[1,1]}},null"),
  )

  expect json.try_decode<Report>(samples.current_report_json) is not none
  expect json.try_decode<Report>(samples.current_report_json.replace(sound, damaged)) is none
}

test "a report can't be read if a sponsor is its sender, or isn't listed" {
  sample = samples.current_report_json
  sponsor = each(json.decode<Report>(sample).sender(), Group.of(3).member("ann"))
  damaged = sample.replace(`"sponsors":[`, `"sponsors":[` + json.encode(sponsor) + ",")
  expect json.try_decode<Report>(damaged) is none
}

test "nor can such a report be read from bytes" {
  encoded = codec.hex(bytes.encode(json.decode<Report>(samples.current_report_json)))

  // The sponsors come first, so this cuts out Ann's name and incarnation from among them.
  (before, some(after)) = encoded.cut_text("43616e6e1e34c1e84910900f") else panic("Ann is there")
  (sponsor, is_readable) = each(
    ("43626f621e34c1e84910900f", true),   // Bob
    ("4263791eae65d00fc30d11", false),    // Cy, the sender
    ("436465651e34c1e84910900f", false),  // Dee, who isn't listed
  )

  changed = codec.from_hex("{before}{sponsor}{after}") else panic("it's hex")
  expect (bytes.try_decode<Report>(changed) is not none) == is_readable
}

// Whether a tracker's save and its report can be read once one piece of each is replaced. Each pair
// has the sound piece and the damaged one. All four ways of reading have to agree.
fn are_readable_after(tracker: Tracker<Text>, in_json: (Str, Str), in_hex: (Str, Str)) -> Bool {
  texts = [json.encode(tracker), json.encode(tracker.report())].map(text => {
    replace_once(text, in_json.0, in_json.1)
  })

  binaries = [bytes.encode(tracker), bytes.encode(tracker.report())].map(binary => {
    unhex(replace_once(codec.hex(binary), in_hex.0, in_hex.1))
  })

  is_readable = json.try_decode<Tracker<Text>>(texts[0]) is not none
  expect is_readable == (json.try_decode<Report>(texts[1]) is not none)
  expect is_readable == (bytes.try_decode<Tracker<Text>>(binaries[0]) is not none)
  expect is_readable == (bytes.try_decode<Report>(binaries[1]) is not none)
  is_readable
}

fn vote_json(voter: Str, target: Str, author: Str) -> Text {
  (
    `{"voter":{"name":"VOTER","incarnation":ID},"target":{"name":"TARGET","incarnation":ID},`
      + `"stamp":{"author":{"name":"AUTHOR","incarnation":ID},"counter":1}}`
  )
    .replace("ID", "6337081978833606")
    .replace("VOTER", voter)
    .replace("TARGET", target)
    .replace("AUTHOR", author)
}

fn vote_hex(voter: Str, target: Str, author: Str) -> Text {
  "828f422cf501{member_hex(author)}{member_hex(voter)}{member_hex(target)}"
}

fn member_hex(name: Str) -> Text { "82df30f5ce4{name.size}{codec.hex(name)}1ec6ca42e08a8316" }

// Whether Ann's save and report can be read once her vote against Cy names these members instead.
fn is_readable_with_vote(voter: Str, target: Str, author: Str) -> Bool {
  var team = Group.of(3)
  milk = team.share("milk", "ann", ["bob"])
  team.give_up(["ann"], milk, silent: ["cy"])
  are_readable_after(
    team.at("ann"),
    in_json: (vote_json("ann", "cy", "ann"), vote_json(voter, target, author)),
    in_hex: (vote_hex("ann", "cy", "ann"), vote_hex(voter, target, author)),
  )
}

test is_readable_with_vote {
  "ann", "cy", "ann"  => true
  "bob", "cy", "ann"  => true
  "cy", "cy", "ann"   => false
  "ann", "ann", "ann" => false
  "dee", "cy", "ann"  => false
  "ann", "dee", "ann" => false
  "ann", "cy", "dee"  => false
}

// Whether a save and a report can be read with another list of leavers, given as JSON and as bytes.
// Cy has left, after making one operation.
fn is_readable_with_leavers(writer: Str, list: Str, list_hex: Str) -> Bool {
  var team = Group.of(3)
  _ = team.at("cy").stamp()
  team.leave("cy", telling: "ann")
  are_readable_after(team.at(writer), ("[null,null,1]", list), ("63e0e001", list_hex))
}

test is_readable_with_leavers {
  "ann", "[null,null,1]", "63e0e001"     => true
  "cy", "[null,null,1]", "63e0e001"      => true
  "ann", "[null,0,1]", "63e00001"        => false  // Bob isn't evicted.
  "ann", "[null,null,1,0]", "64e0e00100" => false  // There is no fourth member.
  "cy", "[null,null,0]", "63e0e000"      => false  // Her own view has one operation.
  "cy", "[null,null,2]", "63e0e002"      => false
}

test "a save or a report can't be read if somebody who hasn't left has leftovers" {
  var team = Group.of(4)
  team.release_ahead_of_ann(has_state: true)
  sound = `"leftovers":[null,null,`
  damaged = each(`"leftovers":[null,`, `"leftovers":[null,null,null,`)
  save = json.encode(team.at("bob"))
  report = json.encode(team.at("bob").report())
  expect json.try_decode<Tracker<Text>>(save.replace(sound, damaged)) is none
  expect json.try_decode<Report>(report.replace(sound, damaged)) is none
}
