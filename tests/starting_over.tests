// A program that follows README.md's advice on rejoining.

import stability { Report, Tracker }
import ./helpers { delete }

data Device { tracker: Tracker<Text>, entries: List<Text> }

fn Device.new(name: Str, founders: [Str]) -> Device {
  Device { tracker: Tracker<Text>.new("notes", name, founders), entries: ["milk"] }
}

fn Device.hear(edit self, report: Report) {
  @tracker.absorb(report) catch :must_rejoin { @entries = [] }
}

// Returns a fresh copy, which takes the newcomer's place if it arrives.
fn Device.sponsor(edit self, name: Str) -> Device {
  Device { tracker: @tracker.admit(name), entries: @entries }
}

fn Device.found(edit self, group: Str) {
  name = @tracker.me().name
  @tracker = Tracker<Text>.new(group, name, [name])
}

test "a replica that has nobody left to ask founds a new group with its data" {
  var ann = Device("ann", ["ann", "bob"]), bob = Device("bob", ["ann", "bob"])
  ann.tracker.evict(bob.tracker.me())
  ann.tracker.evict(ann.tracker.me())
  last = ann.tracker.report()
  bob.hear(last)
  expect bob.tracker.stamp() fails :must_rejoin

  bob.found("notes 2")
  ann = bob.sponsor("ann")
  expect ann.entries == ["milk"] and bob.entries == ["milk"]
  expect ann.hear(last) fails :unknown_member(_)
  expect bob.hear(last) fails :unknown_member(_)

  tea = delete(edit bob.tracker, "tea")
  expect ann.tracker.receive(tea, tea.author) == :new
  ann.tracker.hold(tea, "tea")
  bob.hear(ann.tracker.report())
  ann.hear(bob.tracker.report())
  expect ann.tracker.release() == ["tea"] and bob.tracker.release() == ["tea"]
}
