// Votes in saves and reports, and what the version before votes wrote.

import bytes
import codec
import json
import stability { Report, Tracker }
import ./group { Group }
import ./helpers { take_in, unhex }

// That version wrote these for Ann, once she and Bob had shared milk in a group of three.
const report_json = [
  `{"roster":[{"name":"ann","incarnation":6337081978833606},{"name":"bob",`,
  `"incarnation":6337081978833606},{"name":"cy","incarnation":6337081978833606}],`,
  `"sender_column":0,"views":[{"seen":{"counters":[1]},"evicted":{"counters":[]}},`,
  `{"seen":{"counters":[1]},"evicted":{"counters":[]}},{"seen":{"counters":[]},`,
  `"evicted":{"counters":[]}}],"sponsors":[]}`,
].join("")

const report_hex = [
  "845570457826a57db900606382df30f5ce43616e6e1ec6ca42e08a831682df30f5ce43626f621ec6ca42e08a8316",
  "82df30f5ce4263791ec6ca42e08a83166382e1382f9681d1034081d103410182e1382f9681d1034081d103410182",
  "e1382f9681d1034081d10340",
].join("")

const tracker_json = [
  `{"roster":[{"name":"ann","incarnation":6337081978833606},{"name":"bob",`,
  `"incarnation":6337081978833606},{"name":"cy","incarnation":6337081978833606}],`,
  `"matrix":{"me":0,"own":{"seen":{"counters":[1]},"evicted":{"counters":[]}},"rows":[null,`,
  `{"heard":{"seen":{"counters":[1]},"evicted":{"counters":[]}},`,
  `"awaited":{"seen":{"counters":[]},"evicted":{"counters":[]}},`,
  `"confirmed":{"seen":{"counters":[]},"evicted":{"counters":[]}}},`,
  `{"heard":{"seen":{"counters":[]},"evicted":{"counters":[]}},`,
  `"awaited":{"seen":{"counters":[]},"evicted":{"counters":[]}},`,
  `"confirmed":{"seen":{"counters":[]},"evicted":{"counters":[]}}}],"safe":{"counters":[]}},`,
  `"shelves":[[[1,"milk"]],[],[]],"sponsors":[]}`,
].join("")

const tracker_hex = [
  "84457826a5f2b82eed606382df30f5ce43616e6e1ec6ca42e08a831682df30f5ce43626f621ec6ca42e08a831682",
  "df30f5ce4263791ec6ca42e08a831663616201446d696c6b606084aa0a89427f43af9982e1382f9681d1034081d1",
  "0341010081d1034063e083ae57c29019f282e1382f9681d1034081d1034082e1382f9681d1034081d1034082e138",
  "2f9681d1034081d103410183ae57c29019f282e1382f9681d1034081d1034082e1382f9681d1034081d1034082e1",
  "382f9681d1034081d10340",
].join("")

test "a report from before votes is accepted, and brings none" {
  var team = Group.of(3)
  report = each(
    json.decode<Report>(report_json),
    bytes.try_decode<Report>(unhex(report_hex)) else panic("unreadable"),
  )

  take_in(edit team.at("cy"), report, each(false, true))
  expect team.at("cy").seen_by(team.at("bob").me(), report.sender()) == 1
  expect team.at("cy").votes().is_empty()
}

test "a tracker that was saved before votes has none, and can vote" {
  var team = Group.of(3)
  milk = team.share("milk", "ann", ["bob"])
  team.trackers["ann"] = each(
    json.decode<Tracker<Text>>(tracker_json),
    bytes.try_decode<Tracker<Text>>(unhex(tracker_hex)) else panic("unreadable"),
  )

  expect team.at("ann").votes().is_empty()
  team.give_up(["ann"], milk, silent: ["cy"])
  expect team.at("ann").votes() == [team.vote("ann", "cy", milk)]
}

fn vote_json(voter: Str, target: Str, author: Str) -> Text {
  (
    `{"voter":{"name":"VOTER","incarnation":ID},"target":{"name":"TARGET","incarnation":ID},`
      + `"stamp":{"author":{"name":"AUTHOR","incarnation":ID},"counter":1}}`
  )
    .replace("ID", "6337081978833606")
    .replace("VOTER", voter)
    .replace("TARGET", target)
    .replace("AUTHOR", author)
}

fn vote_hex(voter: Str, target: Str, author: Str) -> Text {
  "828f422cf501{member_hex(author)}{member_hex(voter)}{member_hex(target)}"
}

fn member_hex(name: Str) -> Text { "82df30f5ce4{name.size}{codec.hex(name)}1ec6ca42e08a8316" }

fn replace_once(text: Str, sound: Str, damaged: Str) -> Text {
  expect text.count(sound) == 1
  text.replace(sound, damaged)
}

// Whether Ann's save and report can be read once her vote against Cy names these members instead.
fn is_readable_with_vote(voter: Str, target: Str, author: Str) -> Bool {
  var team = Group.of(3)
  milk = team.share("milk", "ann", ["bob"])
  team.give_up(["ann"], milk, silent: ["cy"])
  ann = team.at("ann")
  texts = [json.encode(ann), json.encode(ann.report())].map(text => {
    replace_once(text, vote_json("ann", "cy", "ann"), vote_json(voter, target, author))
  })

  binaries = [bytes.encode(ann), bytes.encode(ann.report())].map(binary => {
    hex = codec.hex(binary)
    unhex(replace_once(hex, vote_hex("ann", "cy", "ann"), vote_hex(voter, target, author)))
  })

  is_readable = json.try_decode<Tracker<Text>>(texts[0]) is not none
  expect is_readable == (json.try_decode<Report>(texts[1]) is not none)
  expect is_readable == (bytes.try_decode<Tracker<Text>>(binaries[0]) is not none)
  expect is_readable == (bytes.try_decode<Report>(binaries[1]) is not none)
  is_readable
}

test is_readable_with_vote {
  "ann", "cy", "ann"  => true
  "bob", "cy", "ann"  => true
  "cy", "cy", "ann"   => false
  "ann", "ann", "ann" => false
  "dee", "cy", "ann"  => false
  "ann", "dee", "ann" => false
  "ann", "cy", "dee"  => false
}
