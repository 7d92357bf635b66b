// What each version has written. Never change a sample, since it stands for data that users still
// have. The last is today's. earlier_versions.tests reads the others, which are from before:
// - sponsors, whose reports didn't name their sender's sponsors
// - votes
// - leaving, in which evicting oneself was an ordinary eviction
// - leftovers, which forgot what a leaver had once its row was dropped
// - distinct founders, which let two founders have one name

import bytes
import json
import stability { Report, Tracker }
import ./helpers { Format, unhex }

// One report or save, as JSON and as bytes.
pub data Sample { json: Text, hex: Text }

pub fn Sample.as_report(self, format: Format) -> Report {
  match format {
    :json => json.decode<Report>(@json)
    :bytes => bytes.try_decode<Report>(unhex(@hex)) else panic("unreadable")
  }
}

pub fn Sample.as_tracker(self, format: Format) -> Tracker<Text> {
  match format {
    :json => json.decode<Tracker<Text>>(@json)
    :bytes => bytes.try_decode<Tracker<Text>>(unhex(@hex)) else panic("unreadable")
  }
}

// Cy's report and save, just after Ann admitted her to a group of two.
pub const report_before_sponsors = Sample {
  json: [
    `{"roster":[{"name":"ann","incarnation":4380524284526900},{"name":"bob",`,
    `"incarnation":4380524284526900},{"name":"cy","incarnation":4800206039180718}],`,
    `"sender_column":2,"views":[{"seen":{"counters":[]},"evicted":{"counters":[]}},`,
    `{"seen":{"counters":[]},"evicted":{"counters":[]}},{"seen":{"counters":[]},`,
    `"evicted":{"counters":[]}}]}`,
  ].join(""),
  hex: [
    "83557026a57db9026382df30f5ce43616e6e1e34c1e84910900f82df30f5ce43626f621e34c1e84910900f82df30",
    "f5ce4263791eae65d00fc30d116382e1382f9681d1034081d1034082e1382f9681d1034081d1034082e1382f9681",
    "d1034081d10340",
  ].join(""),
}

pub const save_before_sponsors = Sample {
  json: [
    `{"roster":[{"name":"ann","incarnation":4380524284526900},{"name":"bob",`,
    `"incarnation":4380524284526900},{"name":"cy","incarnation":4800206039180718}],`,
    `"matrix":{"me":2,"own":{"seen":{"counters":[]},"evicted":{"counters":[]}},`,
    `"rows":[{"heard":{"seen":{"counters":[]},"evicted":{"counters":[]}},`,
    `"awaited":{"seen":{"counters":[]},"evicted":{"counters":[]}},`,
    `"confirmed":{"seen":{"counters":[]},"evicted":{"counters":[]}}},`,
    `{"heard":{"seen":{"counters":[]},"evicted":{"counters":[]}},`,
    `"awaited":{"seen":{"counters":[]},"evicted":{"counters":[]}},`,
    `"confirmed":{"seen":{"counters":[]},"evicted":{"counters":[]}}},null],`,
    `"safe":{"counters":[]}},"shelves":[[],[],[]],"sponsors":[{"name":"ann",`,
    `"incarnation":4380524284526900}]}`,
  ].join(""),
  hex: [
    "84457826a5f2b82eeda102df30f5ce43616e6e1e34c1e84910900f6382df30f5ce43616e6e1e34c1e84910900f82",
    "df30f5ce43626f621e34c1e84910900f82df30f5ce4263791eae65d00fc30d116360606084aa0a89427f43af9982",
    "e1382f9681d1034081d103400281d103406383ae57c29019f282e1382f9681d1034081d1034082e1382f9681d103",
    "4081d1034082e1382f9681d1034081d1034083ae57c29019f282e1382f9681d1034081d1034082e1382f9681d103",
    "4081d1034082e1382f9681d1034081d10340e0",
  ].join(""),
}

// Ann's report and save, once she and Bob had shared milk in a group of three.
pub const report_before_votes = Sample {
  json: [
    `{"roster":[{"name":"ann","incarnation":6337081978833606},{"name":"bob",`,
    `"incarnation":6337081978833606},{"name":"cy","incarnation":6337081978833606}],`,
    `"sender_column":0,"views":[{"seen":{"counters":[1]},"evicted":{"counters":[]}},`,
    `{"seen":{"counters":[1]},"evicted":{"counters":[]}},{"seen":{"counters":[]},`,
    `"evicted":{"counters":[]}}],"sponsors":[]}`,
  ].join(""),
  hex: [
    "845570457826a57db900606382df30f5ce43616e6e1ec6ca42e08a831682df30f5ce43626f621ec6ca42e08a8316",
    "82df30f5ce4263791ec6ca42e08a83166382e1382f9681d1034081d103410182e1382f9681d1034081d103410182",
    "e1382f9681d1034081d10340",
  ].join(""),
}

pub const save_before_votes = Sample {
  json: [
    `{"roster":[{"name":"ann","incarnation":6337081978833606},{"name":"bob",`,
    `"incarnation":6337081978833606},{"name":"cy","incarnation":6337081978833606}],`,
    `"matrix":{"me":0,"own":{"seen":{"counters":[1]},"evicted":{"counters":[]}},"rows":[null,`,
    `{"heard":{"seen":{"counters":[1]},"evicted":{"counters":[]}},`,
    `"awaited":{"seen":{"counters":[]},"evicted":{"counters":[]}},`,
    `"confirmed":{"seen":{"counters":[]},"evicted":{"counters":[]}}},`,
    `{"heard":{"seen":{"counters":[]},"evicted":{"counters":[]}},`,
    `"awaited":{"seen":{"counters":[]},"evicted":{"counters":[]}},`,
    `"confirmed":{"seen":{"counters":[]},"evicted":{"counters":[]}}}],"safe":{"counters":[]}},`,
    `"shelves":[[[1,"milk"]],[],[]],"sponsors":[]}`,
  ].join(""),
  hex: [
    "84457826a5f2b82eed606382df30f5ce43616e6e1ec6ca42e08a831682df30f5ce43626f621ec6ca42e08a831682",
    "df30f5ce4263791ec6ca42e08a831663616201446d696c6b606084aa0a89427f43af9982e1382f9681d1034081d1",
    "0341010081d1034063e083ae57c29019f282e1382f9681d1034081d1034082e1382f9681d1034081d1034082e138",
    "2f9681d1034081d103410183ae57c29019f282e1382f9681d1034081d1034082e1382f9681d1034081d1034082e1",
    "382f9681d1034081d10340",
  ].join(""),
}

// Ann and Bob shared milk, and Cy evicted herself. These are her last report, and Ann's save after
// absorbing it.
pub const report_before_leaving = Sample {
  json: [
    `{"roster":[{"name":"ann","incarnation":6337081978833606},{"name":"bob",`,
    `"incarnation":6337081978833606},{"name":"cy","incarnation":6337081978833606}],`,
    `"sender_column":2,"views":[{"seen":{"counters":[]},`,
    `"evicted":{"counters":[]}},{"seen":{"counters":[]},`,
    `"evicted":{"counters":[]}},{"seen":{"counters":[]},"evicted":{"counters":[0,0,1]}}],`,
    `"sponsors":[],"votes":[]}`,
  ].join(""),
  hex: [
    "85c5495570457826a57db96002606382df30f5ce43616e6e1ec6ca42e08a831682df30f5ce43626f621ec6ca42e0",
    "8a831682df30f5ce4263791ec6ca42e08a83166382e1382f9681d1034081d1034082e1382f9681d1034081d10340",
    "82e1382f9681d1034300000181d10340",
  ].join(""),
}

pub const save_before_leaving = Sample {
  json: [
    `{"roster":[{"name":"ann","incarnation":6337081978833606},{"name":"bob",`,
    `"incarnation":6337081978833606},{"name":"cy","incarnation":6337081978833606}],`,
    `"matrix":{"me":0,"own":{"seen":{"counters":[1]},"evicted":{"counters":[0,0,1]}},`,
    `"rows":[null,{"heard":{"seen":{"counters":[1]},"evicted":{"counters":[]}},`,
    `"awaited":{"seen":{"counters":[1]},"evicted":{"counters":[]}},`,
    `"confirmed":{"seen":{"counters":[1]},`,
    `"evicted":{"counters":[]}}},{"heard":{"seen":{"counters":[]},`,
    `"evicted":{"counters":[0,0,1]}},"awaited":{"seen":{"counters":[]},`,
    `"evicted":{"counters":[]}},"confirmed":{"seen":{"counters":[]},"evicted":{"counters":[]}}}],`,
    `"safe":{"counters":[]}},"shelves":[[[1,"milk"]],[],[]],"sponsors":[],"known_votes":[]}`,
  ].join(""),
  hex: [
    "85457826a5f2b8abe22eed606382df30f5ce43616e6e1ec6ca42e08a831682df30f5ce43626f621ec6ca42e08a83",
    "1682df30f5ce4263791ec6ca42e08a831663616201446d696c6b60606084aa0a89427f43af9982e1382f9681d103",
    "4300000181d10341010081d1034063e083ae57c29019f282e1382f9681d1034081d103410182e1382f9681d10340",
    "81d103410182e1382f9681d1034081d103410183ae57c29019f282e1382f9681d1034081d1034082e1382f9681d1",
    "034081d1034082e1382f9681d1034300000181d10340",
  ].join(""),
}

// Bob's report and save. Cy left him an operation of Dee's, and he released milk and then made an
// operation.
pub const report_before_leftovers = Sample {
  json: [
    `{"roster":[{"name":"ann","incarnation":19072905145036},{"name":"bob",`,
    `"incarnation":19072905145036},{"name":"cy","incarnation":19072905145036},{"name":"dee",`,
    `"incarnation":19072905145036}],"sender_column":1,"views":[{"seen":{"counters":[1]},`,
    `"evicted":{"counters":[0,0,1,1]}},{"seen":{"counters":[1,1,0,1]},`,
    `"evicted":{"counters":[0,0,1,1]}},null,null],"sponsors":[],"votes":[],`,
    `"leavers":{"made":[null,null,0]}}`,
  ].join(""),
  hex: [
    "862d3dc5495570457826a57db981e9df63e0e0006001606482df30f5ce43616e6e1dcc6abcc1581182df30f5ce43",
    "626f621dcc6abcc1581182df30f5ce4263791dcc6abcc1581182df30f5ce436465651dcc6abcc158116482e1382f",
    "9681d103440000010181d103410182e1382f9681d103440000010181d1034401010001e0e0",
  ].join(""),
}

pub const save_before_leftovers = Sample {
  json: [
    `{"roster":[{"name":"ann","incarnation":19072905145036},{"name":"bob",`,
    `"incarnation":19072905145036},{"name":"cy","incarnation":19072905145036},{"name":"dee",`,
    `"incarnation":19072905145036}],"matrix":{"me":1,"own":{"seen":{"counters":[1,1,0,1]},`,
    `"evicted":{"counters":[0,0,1,1]}},"rows":[{"heard":{"seen":{"counters":[1]},`,
    `"evicted":{"counters":[0,0,1,1]}},"awaited":{"seen":{"counters":[1]},`,
    `"evicted":{"counters":[0,0,1,1]}},"confirmed":{"seen":{"counters":[1]},`,
    `"evicted":{"counters":[0,0,1,1]}}},null,null,null],"safe":{"counters":[1]},`,
    `"leavers":{"made":[null,null,0]}},"shelves":[[],[],[],[]],"sponsors":[],"known_votes":[]}`,
  ].join(""),
  hex: [
    "85457826a5f2b8abe22eed606482df30f5ce43616e6e1dcc6abcc1581182df30f5ce43626f621dcc6abcc1581182",
    "df30f5ce4263791dcc6abcc1581182df30f5ce436465651dcc6abcc1581164606060606085aa0a2d3d89427f43af",
    "9982e1382f9681d103440000010181d103440101000181e9df63e0e0000181d10341016483ae57c29019f282e138",
    "2f9681d103440000010181d103410182e1382f9681d103440000010181d103410182e1382f9681d1034400000101",
    "81d1034101e0e0e0",
  ].join(""),
}

// Ann's save, just after she started with the founders "ann", "bob" and "bob".
pub const save_before_distinct_founders = Sample {
  json: [
    `{"roster":[{"name":"ann","incarnation":4380524284526900},{"name":"bob",`,
    `"incarnation":4380524284526900}],"matrix":{"me":0,"own":{"seen":{"counters":[]},`,
    `"evicted":{"counters":[]}},"rows":[null,{"heard":{"seen":{"counters":[]},`,
    `"evicted":{"counters":[]}},"awaited":{"seen":{"counters":[]},"evicted":{"counters":[]}},`,
    `"confirmed":{"seen":{"counters":[]},"evicted":{"counters":[]}}}],"safe":{"counters":[]},`,
    `"leavers":{"made":[]}},"shelves":[[],[]],"sponsors":[],"known_votes":[]}`,
  ].join(""),
  hex: [
    "85457826a5f2b8abe22eed606282df30f5ce43616e6e1e34c1e84910900f82df30f5ce43626f621e34c1e8491090",
    "0f6260606085aa0a2d3d89427f43af9982e1382f9681d1034081d1034081e9df600081d1034062e083ae57c29019",
    "f282e1382f9681d1034081d1034082e1382f9681d1034081d1034082e1382f9681d1034081d10340",
  ].join(""),
}

// Today's report from Cy, whom Ann admitted after she had made an operation and settled Bob's
// eviction.
pub const current_report_json = [
  `{"roster":[{"name":"ann","incarnation":4380524284526900},`,
  `{"name":"bob","incarnation":4380524284526900},`,
  `{"name":"cy","incarnation":4800206039180718}],"sender_column":2,`,
  `"views":[{"seen":{"counters":[1]},"evicted":{"counters":[0,1]}},null,`,
  `{"seen":{"counters":[1]},"evicted":{"counters":[0,1]}}],`,
  `"sponsors":[{"name":"ann","incarnation":4380524284526900}],"votes":[],`,
  `"leavers":{"made":[]}}`,
].join("")
