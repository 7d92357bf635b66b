import bytes
import codec
import json
import stability { Report, Stamp, Tracker }
import ./helpers { delete, one_of_three, one_of_two }

test "stamps, reports and a newcomer's tracker travel as bytes" {
  var ann = one_of_two("ann")
  ann.evict(one_of_two("bob").me())
  _ = ann.release()
  _ = delete(edit ann, "milk")
  var cy = bytes.try_decode<Tracker<Text>>(bytes.encode(ann.admit("cy"))) else panic("unreadable")
  eggs = bytes.try_decode<Stamp>(bytes.encode(delete(edit ann, "eggs"))) else panic("unreadable")
  _ = cy.receive(eggs, ann.me())
  ann.absorb(bytes.try_decode<Report>(bytes.encode(cy.report())) else panic("unreadable"))
  expect cy.release() == ["milk"] and ann.release() == ["milk", "eggs"]
}

test "a tracker that is saved as JSON carries on where it was" {
  var ann = one_of_two("ann"), bob = one_of_two("bob")
  milk = delete(edit ann, "milk")
  eggs = delete(edit ann, "eggs")
  _ = bob.receive(milk, ann.me())
  ann.absorb(bob.report())
  expect ann.release() == ["milk"]

  var restarted = json.decode<Tracker<Text>>(json.encode(ann))
  expect restarted.is_safe(milk)
  _ = bob.receive(json.decode<Stamp>(json.encode(eggs)), ann.me())
  restarted.absorb(json.decode<Report>(json.encode(bob.report())))
  expect restarted.release() == ["eggs"]
}

fn sample_report() -> Text {
  [
    `{"roster":[{"name":"ann","incarnation":4380524284526900},`,
    `{"name":"bob","incarnation":4380524284526900},`,
    `{"name":"cy","incarnation":4800206039180718}],"sender_column":2,`,
    `"views":[{"seen":{"counters":[1]},"evicted":{"counters":[0,1]}},null,`,
    `{"seen":{"counters":[1]},"evicted":{"counters":[0,1]}}],`,
    `"sponsors":[{"name":"ann","incarnation":4380524284526900}],"votes":[],`,
    `"leavers":{"made":[]}}`,
  ].join("")
}

test "a report's form and its incarnations stay the same, since other versions rely on them" {
  var ann = one_of_two("ann")
  _ = ann.stamp()
  ann.evict(one_of_two("bob").me())
  _ = ann.release()
  expect json.encode(ann.admit("cy").report()) == sample_report()
}

test "a report that makes no sense can't be read" {
  (sound, damaged) = each(
    (`"sender_column":2`, `"sender_column":3`),
    (`"sender_column":2`, `"sender_column":1`),
    ("null", "null,null"),
    ("[1]", "[-1]"),
    ("bob", "ann"),
    ("[0,1]", "[0,2]"),
    ("[0,1]", "[]"),
    ("[0,1]}},null", "[1,1]}},null"),
  )

  expect json.try_decode<Report>(sample_report()) is not none
  expect json.try_decode<Report>(sample_report().replace(sound, damaged)) is none
}

test "a report can't be read if a sponsor is its sender, or isn't listed" {
  sample = sample_report()
  sponsor = each(json.decode<Report>(sample).sender(), one_of_three("ann").me())
  damaged = sample.replace(`"sponsors":[`, `"sponsors":[` + json.encode(sponsor) + ",")
  expect json.try_decode<Report>(damaged) is none
}

test "nor can such a report be read from bytes" {
  encoded = codec.hex(bytes.encode(json.decode<Report>(sample_report())))

  // The sponsors come first, so this cuts out Ann's name and incarnation from among them.
  (before, some(after)) = encoded.cut_text("43616e6e1e34c1e84910900f") else panic("Ann is there")
  (sponsor, is_readable) = each(
    ("43626f621e34c1e84910900f", true),   // Bob
    ("4263791eae65d00fc30d11", false),    // Cy, the sender
    ("436465651e34c1e84910900f", false),  // Dee, who isn't listed
  )

  changed = codec.from_hex("{before}{sponsor}{after}") else panic("it's hex")
  expect (bytes.try_decode<Report>(changed) is not none) == is_readable
}

test "a save keeps all of an operation's items, in order" {
  var ann = Tracker<Text>.new("notes", "ann", ["ann"])
  stamp = delete(edit ann, "milk")
  for item in ["eggs", "milk"] { ann.hold(stamp, item) }

  var restarted = each(
    json.decode<Tracker<Text>>(json.encode(ann)),
    bytes.try_decode<Tracker<Text>>(bytes.encode(ann)) else panic("unreadable"),
  )

  expect restarted.held_count() == 3
  expect restarted.release() == ["milk", "eggs", "milk"]
}
