import bytes
import json
import stability { Report, Stamp, Tracker }
import ./helpers { delete, one_of_two }
import ./version_samples as samples

test "stamps, reports and a newcomer's tracker travel as bytes" {
  var ann = one_of_two("ann")
  ann.evict(one_of_two("bob").me())
  _ = ann.release()
  _ = delete(edit ann, "milk")
  var cy = bytes.try_decode<Tracker<Text>>(bytes.encode(ann.admit("cy"))) else panic("unreadable")
  eggs = bytes.try_decode<Stamp>(bytes.encode(delete(edit ann, "eggs"))) else panic("unreadable")
  _ = cy.receive(eggs, ann.me())
  ann.absorb(bytes.try_decode<Report>(bytes.encode(cy.report())) else panic("unreadable"))
  expect cy.release() == ["milk"] and ann.release() == ["milk", "eggs"]
}

test "a tracker that is saved as JSON carries on where it was" {
  var ann = one_of_two("ann"), bob = one_of_two("bob")
  milk = delete(edit ann, "milk")
  eggs = delete(edit ann, "eggs")
  _ = bob.receive(milk, ann.me())
  ann.absorb(bob.report())
  expect ann.release() == ["milk"]

  var restarted = json.decode<Tracker<Text>>(json.encode(ann))
  expect restarted.is_safe(milk)
  _ = bob.receive(json.decode<Stamp>(json.encode(eggs)), ann.me())
  restarted.absorb(json.decode<Report>(json.encode(bob.report())))
  expect restarted.release() == ["eggs"]
}

test "a report's form and its incarnations stay the same, since other versions rely on them" {
  var ann = one_of_two("ann")
  _ = ann.stamp()
  ann.evict(one_of_two("bob").me())
  _ = ann.release()
  expect json.encode(ann.admit("cy").report()) == samples.current_report_json
}

test "a save keeps all of an operation's items, in order" {
  var ann = Tracker<Text>.new("notes", "ann", ["ann"])
  stamp = delete(edit ann, "milk")
  for item in ["eggs", "milk"] { ann.hold(stamp, item) }

  var restarted = each(
    json.decode<Tracker<Text>>(json.encode(ann)),
    bytes.try_decode<Tracker<Text>>(bytes.encode(ann)) else panic("unreadable"),
  )

  expect restarted.held_count() == 3
  expect restarted.release() == ["milk", "eggs", "milk"]
}
