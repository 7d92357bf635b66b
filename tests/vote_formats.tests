// Votes in saves and reports.

import bytes
import codec
import json
import stability { Report, Tracker }
import ./group { Group }
import ./helpers { unhex }

fn vote_json(voter: Str, target: Str, author: Str) -> Text {
  (
    `{"voter":{"name":"VOTER","incarnation":ID},"target":{"name":"TARGET","incarnation":ID},`
      + `"stamp":{"author":{"name":"AUTHOR","incarnation":ID},"counter":1}}`
  )
    .replace("ID", "6337081978833606")
    .replace("VOTER", voter)
    .replace("TARGET", target)
    .replace("AUTHOR", author)
}

fn vote_hex(voter: Str, target: Str, author: Str) -> Text {
  "828f422cf501{member_hex(author)}{member_hex(voter)}{member_hex(target)}"
}

fn member_hex(name: Str) -> Text { "82df30f5ce4{name.size}{codec.hex(name)}1ec6ca42e08a8316" }

fn replace_once(text: Str, sound: Str, damaged: Str) -> Text {
  expect text.count(sound) == 1
  text.replace(sound, damaged)
}

// Whether Ann's save and report can be read once her vote against Cy names these members instead.
fn is_readable_with_vote(voter: Str, target: Str, author: Str) -> Bool {
  var team = Group.of(3)
  milk = team.share("milk", "ann", ["bob"])
  team.give_up(["ann"], milk, silent: ["cy"])
  ann = team.at("ann")
  texts = [json.encode(ann), json.encode(ann.report())].map(text => {
    replace_once(text, vote_json("ann", "cy", "ann"), vote_json(voter, target, author))
  })

  binaries = [bytes.encode(ann), bytes.encode(ann.report())].map(binary => {
    hex = codec.hex(binary)
    unhex(replace_once(hex, vote_hex("ann", "cy", "ann"), vote_hex(voter, target, author)))
  })

  is_readable = json.try_decode<Tracker<Text>>(texts[0]) is not none
  expect is_readable == (json.try_decode<Report>(texts[1]) is not none)
  expect is_readable == (bytes.try_decode<Tracker<Text>>(binaries[0]) is not none)
  expect is_readable == (bytes.try_decode<Report>(binaries[1]) is not none)
  is_readable
}

test is_readable_with_vote {
  "ann", "cy", "ann"  => true
  "bob", "cy", "ann"  => true
  "cy", "cy", "ann"   => false
  "ann", "ann", "ann" => false
  "dee", "cy", "ann"  => false
  "ann", "dee", "ann" => false
  "ann", "cy", "dee"  => false
}
