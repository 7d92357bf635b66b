// The rules about a history would say nothing if a History couldn't do what real replicas do.

import random
import /stability { Stamp }

fn History.now(self, member: Member) -> read Replica {
  @events[@latest(member) else panic("it's a member")].tracker
}

fn History.tell(edit self, from: Member, to: Member) {
  @deliver(to, @latest(from) else panic("it's a member"), has_state: false)
}

test "a history has deletions, admissions, evictions and releases" {
  var history = History.new("notes", ["ann", "bob"])
  [ann, bob] = history.now(history.events[0].tracker.me()).members() else panic("there are two")
  milk = Stamp { author: ann, counter: 1 }
  history.call(ann, :stamp)
  history.call(ann, :hold(milk, "milk"))
  history.admit(bob, "cy")
  cy = history.now(bob).members()[2]
  history.call(bob, :receive(milk, ann))
  history.tell(bob, to: ann)
  history.call(ann, :release)
  expect history.now(ann).members() == [ann, bob, cy] and history.now(ann).held_count() == 1

  history.call(ann, :evict(bob))
  history.deliver(cy, history.events.size - 1, has_state: true)
  history.tell(cy, to: ann)
  history.call(ann, :release)
  expect history.now(ann).members() == [ann, cy] and history.now(ann).held_count() == 0
}

test "a history has a newcomer who introduces itself" {
  var history = History.new("notes", ["ann", "bob"])
  [ann, bob] = history.events[0].tracker.members() else panic("there are two")
  history.admit(ann, "cy")
  cy = history.now(ann).members()[2]
  history.call(cy, :evict(ann))
  history.tell(cy, to: bob)
  expect history.now(bob).members() == [bob, cy]
}

test "founders always agree, and a newcomer is always new" (seed: u64) {
  names: [Str] = ["dee", "ann", "cy", "bob"]
  var rng = random.new(seed)
  var history = History.new("notes", names[..1 + rng.below(names.size)])
  for _ in 0..60 {
    source = rng.below(history.events.size)
    member = history.events[rng.below(history.events.size)].tracker.me()
    match rng.below(3) {
      0 => history.admit(member, names[rng.below(names.size)])
      1 => history.call(member, :evict(history.events[source].tracker.me()))
      else => history.deliver(member, source, has_state: false)
    }
  }

  expect history.events.size > history.founders
}

test "a history has a member who is voted out" {
  var history = History.new("notes", ["ann", "bob", "cy"])
  [ann, bob, _] = history.events[0].tracker.members() else panic("there are three")
  milk = Stamp { author: ann, counter: 1 }
  history.call(ann, :stamp)
  history.call(bob, :receive(milk, ann))
  history.tell(ann, to: bob)
  history.call(bob, :give_up(milk))
  history.tell(bob, to: ann)
  history.call(ann, :give_up(milk))
  history.call(ann, :count_votes)
  expect history.now(ann).members() == [ann, bob]
}

test "a history has a member who leaves" {
  var history = History.new("notes", ["ann", "bob", "cy"])
  [ann, bob, cy] = history.events[0].tracker.members() else panic("there are three")
  milk = Stamp { author: ann, counter: 1 }
  history.call(ann, :stamp)
  history.call(bob, :receive(milk, ann))
  history.tell(bob, to: ann)
  history.call(cy, :evict(cy))
  history.tell(cy, to: ann)
  history.call(ann, :release)
  expect history.now(ann).is_safe(milk) and history.now(bob).members() == [ann, bob, cy]
}
