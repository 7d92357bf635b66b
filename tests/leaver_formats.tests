// Leavers in saves and reports, and what the version before leaving wrote.

import bytes
import codec
import json
import stability { Report, Tracker }
import ./group { Group }
import ./helpers { take_in, unhex }

// Whether a save and a report can be read with another list of leavers, given as JSON and as bytes.
// Cy has left, after making one operation.
fn is_readable_with_leavers(writer: Str, list: Str, list_hex: Str) -> Bool {
  var team = Group.of(3)
  _ = team.at("cy").stamp()
  team.leave("cy", telling: "ann")
  tracker = team.at(writer)
  texts = [json.encode(tracker), json.encode(tracker.report())].map(text => {
    expect text.count("[null,null,1]") == 1
    text.replace("[null,null,1]", list)
  })

  binaries = [bytes.encode(tracker), bytes.encode(tracker.report())].map(binary => {
    hex = codec.hex(binary)
    expect hex.count("63e0e001") == 1
    unhex(hex.replace("63e0e001", list_hex))
  })

  is_readable = json.try_decode<Tracker<Text>>(texts[0]) is not none
  expect is_readable == (json.try_decode<Report>(texts[1]) is not none)
  expect is_readable == (bytes.try_decode<Tracker<Text>>(binaries[0]) is not none)
  expect is_readable == (bytes.try_decode<Report>(binaries[1]) is not none)
  is_readable
}

test is_readable_with_leavers {
  "ann", "[null,null,1]", "63e0e001"     => true
  "cy", "[null,null,1]", "63e0e001"      => true
  "ann", "[null,0,1]", "63e00001"        => false  // Bob isn't evicted.
  "ann", "[null,null,1,0]", "64e0e00100" => false  // There is no fourth member.
  "cy", "[null,null,0]", "63e0e000"      => false  // Her own view has one operation.
  "cy", "[null,null,2]", "63e0e002"      => false
}

// Ann and Bob shared milk, and Cy evicted herself. That version wrote her last report, and Ann's
// save after absorbing it.
const report_json = [
  `{"roster":[{"name":"ann","incarnation":6337081978833606},{"name":"bob",`,
  `"incarnation":6337081978833606},{"name":"cy","incarnation":6337081978833606}],`,
  `"sender_column":2,"views":[{"seen":{"counters":[]},`,
  `"evicted":{"counters":[]}},{"seen":{"counters":[]},`,
  `"evicted":{"counters":[]}},{"seen":{"counters":[]},"evicted":{"counters":[0,0,1]}}],`,
  `"sponsors":[],"votes":[]}`,
].join("")

const report_hex = [
  "85c5495570457826a57db96002606382df30f5ce43616e6e1ec6ca42e08a831682df30f5ce43626f621ec6ca42e0",
  "8a831682df30f5ce4263791ec6ca42e08a83166382e1382f9681d1034081d1034082e1382f9681d1034081d10340",
  "82e1382f9681d1034300000181d10340",
].join("")

const tracker_json = [
  `{"roster":[{"name":"ann","incarnation":6337081978833606},{"name":"bob",`,
  `"incarnation":6337081978833606},{"name":"cy","incarnation":6337081978833606}],`,
  `"matrix":{"me":0,"own":{"seen":{"counters":[1]},"evicted":{"counters":[0,0,1]}},`,
  `"rows":[null,{"heard":{"seen":{"counters":[1]},"evicted":{"counters":[]}},`,
  `"awaited":{"seen":{"counters":[1]},"evicted":{"counters":[]}},`,
  `"confirmed":{"seen":{"counters":[1]},`,
  `"evicted":{"counters":[]}}},{"heard":{"seen":{"counters":[]},`,
  `"evicted":{"counters":[0,0,1]}},"awaited":{"seen":{"counters":[]},`,
  `"evicted":{"counters":[]}},"confirmed":{"seen":{"counters":[]},"evicted":{"counters":[]}}}],`,
  `"safe":{"counters":[]}},"shelves":[[[1,"milk"]],[],[]],"sponsors":[],"known_votes":[]}`,
].join("")

const tracker_hex = [
  "85457826a5f2b8abe22eed606382df30f5ce43616e6e1ec6ca42e08a831682df30f5ce43626f621ec6ca42e08a83",
  "1682df30f5ce4263791ec6ca42e08a831663616201446d696c6b60606084aa0a89427f43af9982e1382f9681d103",
  "4300000181d10341010081d1034063e083ae57c29019f282e1382f9681d1034081d103410182e1382f9681d10340",
  "81d103410182e1382f9681d1034081d103410183ae57c29019f282e1382f9681d1034081d1034082e1382f9681d1",
  "034081d1034082e1382f9681d1034300000181d10340",
].join("")

fn expect_ordinary_eviction(edit team: Group) {
  team.expect_release("ann", [], ["bob unaware_of_eviction 1"])
  team.tell("ann", to: "bob")
  team.expect_release("ann", [], ["bob unaware_of_eviction 1"])
  team.tell("bob", to: "ann")
  team.expect_release("ann", ["milk"])
}

test "a last report from before leaving brings an ordinary eviction" {
  var team = Group.of(3)
  _ = team.share("milk", "ann", ["bob"])
  report = each(
    json.decode<Report>(report_json),
    bytes.try_decode<Report>(unhex(report_hex)) else panic("unreadable"),
  )

  take_in(edit team.at("ann"), report, each(false, true))
  expect_ordinary_eviction(edit team)
}

test "a save from before leaving has an ordinary eviction" {
  var team = Group.of(3)
  _ = team.share("milk", "ann", ["bob"])
  team.trackers["ann"] = each(
    json.decode<Tracker<Text>>(tracker_json),
    bytes.try_decode<Tracker<Text>>(unhex(tracker_hex)) else panic("unreadable"),
  )

  expect_ordinary_eviction(edit team)
}
