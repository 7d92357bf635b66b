// No new group has two founders with one name.

import bytes
import json
import stability { Tracker }
import ./group { Group }
import ./helpers { names, unhex }

fn start(me: Str, founders: [Str]) -> Tracker<Text> { Tracker<Text>.new("notes", me, founders) }

test "a repeated name is refused, whichever founder asks" {
  founders: [Str] = ["laptop", "phone", "phone"]
  expect start(each("laptop", "phone"), founders) fails :name_taken("phone")
  expect start("tablet", founders) fails :not_a_founder("tablet")
}

test "of several repeated names, the refusal gives the one that sorts first" {
  expect start("ann", ["cy", "cy", "bob", "ann", "bob"]) fails :name_taken("bob")
  expect start("ann", ["ann", "ann", "Zoe", "Zoe"]) fails :name_taken("Zoe")
}

test "names that differ in case aren't repeats" {
  expect names(start(each("phone", "Phone"), ["phone", "Phone"])) == ["Phone", "phone"]
}

// An earlier version started Ann with the founders "ann", "bob" and "bob", and saved her.
const tracker_json = [
  `{"roster":[{"name":"ann","incarnation":4380524284526900},{"name":"bob",`,
  `"incarnation":4380524284526900}],"matrix":{"me":0,"own":{"seen":{"counters":[]},`,
  `"evicted":{"counters":[]}},"rows":[null,{"heard":{"seen":{"counters":[]},`,
  `"evicted":{"counters":[]}},"awaited":{"seen":{"counters":[]},"evicted":{"counters":[]}},`,
  `"confirmed":{"seen":{"counters":[]},"evicted":{"counters":[]}}}],"safe":{"counters":[]},`,
  `"leavers":{"made":[]}},"shelves":[[],[]],"sponsors":[],"known_votes":[]}`,
].join("")

const tracker_hex = [
  "85457826a5f2b8abe22eed606282df30f5ce43616e6e1e34c1e84910900f82df30f5ce43626f621e34c1e8491090",
  "0f6260606085aa0a2d3d89427f43af9982e1382f9681d1034081d1034081e9df600081d1034062e083ae57c29019",
  "f282e1382f9681d1034081d1034082e1382f9681d1034081d1034082e1382f9681d1034081d10340",
].join("")

test "a group that was already started with a repeated name carries on" {
  var team = Group.of(2)
  team.trackers["ann"] = each(
    json.decode<Tracker<Text>>(tracker_json),
    bytes.try_decode<Tracker<Text>>(unhex(tracker_hex)) else panic("unreadable"),
  )

  _ = team.share("milk", "ann", ["bob"])
  for name in ["ann", "bob"] { team.expect_release(name, ["milk"]) }
}
