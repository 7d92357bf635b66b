// A program that follows README.md's steps for rejoining.

import random
import stability { Report, Tracker }
import ./helpers { delete }

data Device { tracker: Tracker<Text>, entries: List<Text>, set_aside: List<Text>? = none }

fn Device.new(name: Str, founders: [Str]) -> Device {
  Device { tracker: Tracker<Text>.new("notes", name, founders), entries: ["milk"] }
}

fn Device.is_out(self) -> Bool { @tracker.is_evicted(@tracker.me()) }

fn Device.hear(edit self, report: Report) {
  @tracker.absorb(report) catch :must_rejoin {
    if @set_aside is none { @set_aside = replace(edit @entries, []) }
  }
}

// Returns a fresh copy, which takes the newcomer's place if it arrives.
fn Device.sponsor(edit self, name: Str) -> Device {
  Device { tracker: @tracker.admit(name), entries: @entries }
}

fn Device.found(edit self, group: Str) {
  name = @tracker.me().name
  @tracker = Tracker<Text>.new(group, name, [name])
  if @set_aside.take() is some(entries) { @entries = entries }
}

test "a replica that has nobody left to ask founds a new group with its data" {
  var ann = Device("ann", ["ann", "bob"]), bob = Device("bob", ["ann", "bob"])
  ann.tracker.evict(bob.tracker.me())
  ann.tracker.evict(ann.tracker.me())
  last = ann.tracker.report()
  bob.hear(last)
  expect bob.tracker.stamp() fails :must_rejoin

  bob.found("notes 2")
  ann = bob.sponsor("ann")
  expect ann.entries == ["milk"] and bob.entries == ["milk"]
  expect ann.hear(last) fails :unknown_member(_)
  expect bob.hear(last) fails :unknown_member(_)

  tea = delete(edit bob.tracker, "tea")
  expect ann.tracker.receive(tea, tea.author) == :new
  ann.tracker.hold(tea, "tea")
  bob.hear(ann.tracker.report())
  ann.hear(bob.tracker.report())
  expect ann.tracker.release() == ["tea"] and bob.tracker.release() == ["tea"]
}

test "whoever is evicted and whichever copies are lost, every device gets its data back" (
  seed: u64,
) {
  names: [Str] = ["ann", "bob", "cy"]
  var rng = random.new(seed), sent = List<Report>()
  var devices = names.map(name => Device(name, names))
  for round in 0..10 {
    for _ in 0..12 {
      edit device = devices[rng.below(names.size)]
      if not device.is_out() and rng.below(3) == 0 {
        members = device.tracker.members()
        device.tracker.evict(members[rng.below(members.size)])
      }

      sent.push(device.tracker.report())
      device.hear(sent[rng.below(sent.size)]) catch refusal {
        expect refusal is :evicted(_) | :unknown_member(_)
      }
    }

    for at, name in names {
      while devices[at].is_out() {
        sponsor = devices.find_where(device => not device.is_out()) else {
          devices[at].found("notes {round}")
          for report in sent { expect devices[at].hear(report) fails :unknown_member(_) }
          break
        }

        for member in devices[sponsor].tracker.members() {
          if member.name == name { devices[sponsor].tracker.evict(member) }
        }

        fresh = devices[sponsor].sponsor(name)
        if rng.below(2) == 0 { devices[at] = fresh }
      }

      expect devices[at].entries == ["milk"]
    }
  }
}
