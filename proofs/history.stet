// Everything that can happen to a group of real trackers.
//
// A history keeps every state that any replica has ever been in. A message is the report of one of
// those states, so it can reach anyone, at any later time, any number of times, or never.

part truth, lineage, grounds, ballots, departures

import /stability { Counter, Fact, Member, Refusal, Vote }
import ./calls { Call, Replica }

// A replica's state after a call. The two numbers are the positions of earlier events: the state
// that the call was made on, and the one that it had news from. If it had none, they're the same.
// The call is none for a founding, a delivery or an admission.
pub data Event { tracker: Replica, previous: Size, source: Size, call: Call? = none }

// The first few events are the founders' first states.
pub type History { pub readonly founders: Size, pub readonly events: List<Event> }
  claim @founders <= @events.size
  claim every at in 0..@founders { is_founding(@events, @founders, at) }
  claim every at in @founders..@events.size { is_step(@events, at) }
  claim every at in @founders..@events.size { is_acknowledged(@events, at) }
  claim every at in @founders..@events.size { forges_no_vote(@events, at) }
  claim every at in @founders..@events.size { respects_leaving(@events, at) }

pub spec fn is_founding(events: [Event], founders: Int, at: Int) -> Bool {
  require 0 <= at < founders <= events.size

  events[at].tracker.is_blank() and is_first(events, at) and every member: Member {
    events[at].tracker.knows_of(member)
      == any founder in 0..founders { events[founder].tracker.me() == member }
  }
}

pub spec fn is_step(events: [Event], at: Int) -> Bool {
  opaque

  require 0 <= at < events.size

  Event { tracker, previous, source, .. } = events[at]
  if previous >= at or source >= at { return false }
  before = events[previous].tracker
  sender = events[source].tracker
  if is_first(events, at) { return source == previous and tracker.is_newcomer_of(before) }

  tracker.is_same_member(before)
    and is_latest(events, previous, at)
    and tracker.follows(before, sender)
    and (source == previous
      or before.is_open_to(sender)
      or (is_first(events, source) and sender.is_newcomer_of(before)))
}

// If an event is a newcomer's first, then the next is its sponsor's, which has news from it.
pub spec fn is_acknowledged(events: [Event], at: Int) -> Bool {
  opaque

  require 0 <= at < events.size

  if is_first(events, at) {
    at + 1 < events.size
      and events[at + 1].source == at
      and events[at + 1].previous == events[at].previous
  }
}

// Each of an event's votes was there before, came with its news, or was cast by its call.
pub spec fn forges_no_vote(events: [Event], at: Int) -> Bool {
  opaque

  require 0 <= at < events.size

  Event { tracker, previous, source, call } = events[at]
  previous < at and source < at and every vote: Vote {
    if tracker.has_vote(vote) {
      events[previous].tracker.has_vote(vote)
        or events[source].tracker.has_vote(vote)
        or (call is some(made) and made.casts(vote, events[previous].tracker))
    }
  }
}

// A member who is out stays out, and each of an event's leavers was there before, came with its
// news, or left by its call.
pub spec fn respects_leaving(events: [Event], at: Int) -> Bool {
  opaque

  require 0 <= at < events.size

  Event { tracker, previous, source, call } = events[at]
  if previous >= at or source >= at { return false }
  before = events[previous].tracker
  tracker.stays_out(before) and every member: Member {
    tracker.left_after(member) == before.left_after(member)
      or tracker.left_after(member) == events[source].tracker.left_after(member)
      or (call is some(made)
        and made.is_leaving_of(member, before)
        and tracker.me() == member
        and tracker.left_after(member) == tracker.seen(member))
  }
}

// Whether an event is its member's first.
pub spec fn is_first(events: [Event], at: Int) -> Bool {
  require 0 <= at < events.size

  every earlier in 0..at { events[earlier].tracker.me() != events[at].tracker.me() }
}

// Whether an event is its member's last one before the end.
pub spec fn is_latest(events: [Event], at: Int, end: Int) -> Bool {
  require 0 <= at < end <= events.size

  every later in at + 1..end { events[later].tracker.me() != events[at].tracker.me() }
}

// Starts every founder of a group.
pub fn History.new(group: Str, names: [Str]) -> History fails Refusal {
  var events = List<Event>()
  for name in names.sorted() {
    events.push(Event { tracker: Replica.new(group, name, names), previous: 0, source: 0 })
  }

  if not do_agree(events) { panic("the founders agree on who they are") }

  History { founders: events.size, events }
}

fn do_agree(founders: [Event]) -> Bool {
  proved require every event in founders { event.tracker.is_blank() }
  claim if result {
    every at in 0..founders.size { is_founding(founders, founders.size, at) }
  }

  members = founders.map(event => event.tracker.me())
  every at, event in founders {
    members.find(event.tracker.me()) == at and event.tracker.members() == members
  }
}

// The position of a member's current state.
pub fn History.latest(self, member: Member) -> Size? {
  claim if result is some(at) {
    at < @events.size
      and @events[at].tracker.me() == member
      and is_latest(@events, at, @events.size)
  } else {
    every event in @events { event.tracker.me() != member }
  }

  @events.find_last_where(event => event.tracker.me() == member)
}

pub fn History.call(edit self, member: Member, call: Call) {
  previous = @latest(member) else return
  tracker = calls.after_call(@events[previous].tracker, call)
  @record([Event { tracker, previous, source: previous, call }])
}

// Gives a member the report, or the whole state, of any event so far.
pub fn History.deliver(edit self, member: Member, source: Size, has_state: Bool) {
  require source < @events.size

  previous = @latest(member) else return
  (tracker, is_accepted) =
    calls.after_report(@events[previous].tracker, @events[source].tracker, has_state)
  @record([Event { tracker, previous, source: if is_accepted { source } else { previous } }])
}

pub fn History.admit(edit self, sponsor: Member, name: Str) {
  previous = @latest(sponsor) else return
  after = calls.after_admission(@events[previous].tracker, name) else return
  if @latest(after.newcomer.me()) is not none { panic("no two members get the same fingerprint") }

  @record([
    Event { tracker: after.newcomer, previous, source: previous },
    Event { tracker: after.sponsor, previous, source: @events.size },
  ])
}

fn History.record(edit self, more: [Event]) {
  proved require every at in @events.size..@events.size + more.size {
    is_step(@events + more, at) and is_acknowledged(@events + more, at)
  }

  proved require every at in @events.size..@events.size + more.size {
    forges_no_vote(@events + more, at)
  }

  proved require every at in @events.size..@events.size + more.size {
    respects_leaving(@events + more, at)
  }

  claim identical(@events, old @events + more)

  @events.extend(more)
}
