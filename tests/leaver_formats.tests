// Leavers in saves and reports.

import bytes
import codec
import json
import stability { Report, Tracker }
import ./group { Group }
import ./helpers { unhex }

// Whether a save and a report can be read with another list of leavers, given as JSON and as bytes.
// Cy has left, after making one operation.
fn is_readable_with_leavers(writer: Str, list: Str, list_hex: Str) -> Bool {
  var team = Group.of(3)
  _ = team.at("cy").stamp()
  team.leave("cy", telling: "ann")
  tracker = team.at(writer)
  texts = [json.encode(tracker), json.encode(tracker.report())].map(text => {
    expect text.count("[null,null,1]") == 1
    text.replace("[null,null,1]", list)
  })

  binaries = [bytes.encode(tracker), bytes.encode(tracker.report())].map(binary => {
    hex = codec.hex(binary)
    expect hex.count("63e0e001") == 1
    unhex(hex.replace("63e0e001", list_hex))
  })

  is_readable = json.try_decode<Tracker<Text>>(texts[0]) is not none
  expect is_readable == (json.try_decode<Report>(texts[1]) is not none)
  expect is_readable == (bytes.try_decode<Tracker<Text>>(binaries[0]) is not none)
  expect is_readable == (bytes.try_decode<Report>(binaries[1]) is not none)
  is_readable
}

test is_readable_with_leavers {
  "ann", "[null,null,1]", "63e0e001"     => true
  "cy", "[null,null,1]", "63e0e001"      => true
  "ann", "[null,0,1]", "63e00001"        => false  // Bob isn't evicted.
  "ann", "[null,null,1,0]", "64e0e00100" => false  // There is no fourth member.
  "cy", "[null,null,0]", "63e0e000"      => false  // Her own view has one operation.
  "cy", "[null,null,2]", "63e0e002"      => false
}
