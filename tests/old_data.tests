// What the version before reports named sponsors wrote for Cy, just after Ann admitted her.

import bytes
import json
import stability { Report, Tracker }
import ./helpers { names, one_of_two, take_in, unhex }

const report_json = [
  `{"roster":[{"name":"ann","incarnation":4380524284526900},{"name":"bob",`,
  `"incarnation":4380524284526900},{"name":"cy","incarnation":4800206039180718}],`,
  `"sender_column":2,"views":[{"seen":{"counters":[]},"evicted":{"counters":[]}},`,
  `{"seen":{"counters":[]},"evicted":{"counters":[]}},{"seen":{"counters":[]},`,
  `"evicted":{"counters":[]}}]}`,
].join("")

const report_hex = [
  "83557026a57db9026382df30f5ce43616e6e1e34c1e84910900f82df30f5ce43626f621e34c1e84910900f82df30",
  "f5ce4263791eae65d00fc30d116382e1382f9681d1034081d1034082e1382f9681d1034081d1034082e1382f9681",
  "d1034081d10340",
].join("")

const tracker_json = [
  `{"roster":[{"name":"ann","incarnation":4380524284526900},{"name":"bob",`,
  `"incarnation":4380524284526900},{"name":"cy","incarnation":4800206039180718}],`,
  `"matrix":{"me":2,"own":{"seen":{"counters":[]},"evicted":{"counters":[]}},`,
  `"rows":[{"heard":{"seen":{"counters":[]},"evicted":{"counters":[]}},`,
  `"awaited":{"seen":{"counters":[]},"evicted":{"counters":[]}},`,
  `"confirmed":{"seen":{"counters":[]},"evicted":{"counters":[]}}},`,
  `{"heard":{"seen":{"counters":[]},"evicted":{"counters":[]}},`,
  `"awaited":{"seen":{"counters":[]},"evicted":{"counters":[]}},`,
  `"confirmed":{"seen":{"counters":[]},"evicted":{"counters":[]}}},null],`,
  `"safe":{"counters":[]}},"shelves":[[],[],[]],"sponsors":[{"name":"ann",`,
  `"incarnation":4380524284526900}]}`,
].join("")

const tracker_hex = [
  "84457826a5f2b82eeda102df30f5ce43616e6e1e34c1e84910900f6382df30f5ce43616e6e1e34c1e84910900f82",
  "df30f5ce43626f621e34c1e84910900f82df30f5ce4263791eae65d00fc30d116360606084aa0a89427f43af9982",
  "e1382f9681d1034081d103400281d103406383ae57c29019f282e1382f9681d1034081d1034082e1382f9681d103",
  "4081d1034082e1382f9681d1034081d1034083ae57c29019f282e1382f9681d1034081d1034082e1382f9681d103",
  "4081d1034082e1382f9681d1034081d10340e0",
].join("")

test "an old report is accepted only by those who know its sender" {
  var ann = one_of_two("ann"), bob = one_of_two("bob")
  _ = ann.admit("cy")
  report = each(
    json.decode<Report>(report_json),
    bytes.try_decode<Report>(unhex(report_hex)) else panic("unreadable"),
  )

  has_state = each(false, true)
  take_in(edit ann, report, has_state)
  expect take_in(edit bob, report, has_state) fails :unknown_member(_)
}

test "a newcomer that's reopened from an old version's save can introduce itself" {
  var bob = one_of_two("bob")
  cy = each(
    json.decode<Tracker<Text>>(tracker_json),
    bytes.try_decode<Tracker<Text>>(unhex(tracker_hex)) else panic("unreadable"),
  )

  bob.absorb(cy.report())
  expect names(bob) == ["ann", "bob", "cy"]
}
