// Times a tracker in a large group, with many items held up by one silent member. It then times
// the largest vote that the group could hold, and nearly everyone leaving.

import bytes
import stability { Tracker }

fn timed(job: Str, work: fn() fails stability.Refusal) {
  start = Clock.monotonic()
  work()
  Console.print("{job}: {Clock.monotonic() - start}")
}

fn main() -> u8 {
  numbers = Env.args().map(argument => argument.to_int())
  if numbers is [some(members), some(items)] and members >= 3 and items >= 0 {
    measure(members, items)
    measure_voting(members)
    measure_leaving(members, items)
    return 0
  }

  Log.line("usage: bench MEMBERS ITEMS, with at least 3 members")
  2
}

fn group_of(members: Int) -> List<Tracker<Int>> {
  names = List.filled_by(members, number => "member {number}")
  founders = names.map(name => name[..])
  founders.map(name => Tracker<Int>.new("bench", name, founders))
}

fn measure(members: Int, items: Int) {
  var others = group_of(members)
  var hub = others.remove(0)
  silent = others.remove(0).me()
  var stamps = List<stability.Stamp>()
  for item in 0..items { stamps.push(others[item % others.size].stamp()) }

  timed("receive every operation", () => {
    for stamp in stamps { _ = hub.receive(stamp, stamp.author) }
  })

  timed("hold every item, newest first", () => {
    for item, stamp in reverse stamps { hub.hold(stamp, item) }
  })

  state = hub.report()
  for edit other in others {
    other.receive_state(state)
    hub.absorb(other.report())
  }

  Console.print("a report takes {bytes.encode(hub.report()).size} bytes")
  timed("make and absorb a report", () => others[0].absorb(hub.report()))
  timed("release nothing", () => { _ = hub.release() })
  timed("name the holdouts", () => { _ = hub.holdouts() })
  timed("save", () => { _ = bytes.encode(hub) })

  hub.evict(silent)
  news = hub.report()
  for waiting in take others {
    var other = take waiting
    other.absorb(news)
    hub.absorb(other.report())
  }

  timed("release everything", () => { _ = hub.release() })
  if hub.held_count() > 0 { panic("the eviction frees every item") }
}

// A bare majority votes against all of the rest.
fn measure_voting(members: Int) {
  var voters = group_of(members)
  voters.truncate(voters[0].votes_needed())
  var hub = voters.remove(0)
  stamp = hub.stamp()
  for edit voter in voters {
    _ = voter.receive(stamp, hub.me())
    hub.absorb(voter.report())
  }

  news = hub.report()
  for waiting in take voters {
    var voter = take waiting
    voter.absorb(news)
    _ = voter.give_up(stamp)
    hub.absorb(voter.report())
  }

  timed("give up", () => { _ = hub.give_up(stamp) })
  Console.print(
    "a report with {hub.votes().size} votes takes {bytes.encode(hub.report()).size} bytes"
  )
  timed("make and absorb it", () => hub.absorb(hub.report()))
  timed("list the votes", () => { _ = hub.votes() })
  timed("count the votes", () => { _ = hub.count_votes() })
  if not hub.votes().is_empty() { panic("the count evicts every target") }
}

// All but two members leave, each after an operation that's slow to arrive.
fn measure_leaving(members: Int, items: Int) {
  var leavers = group_of(members)
  var hub = leavers.remove(0), unaware = leavers.remove(0)
  for item in 0..items { hub.hold(hub.stamp(), item) }
  unaware.receive_state(hub.report())
  hub.absorb(unaware.report())

  var last_stamps = List<stability.Stamp>()
  for waiting in take leavers {
    var leaver = take waiting
    last_stamps.push(leaver.stamp())
    leaver.evict(leaver.me())
    hub.absorb(leaver.report())
  }

  Console.print(
    "a report with {last_stamps.size} leavers takes {bytes.encode(hub.report()).size} bytes"
  )
  timed("make and absorb it", () => hub.absorb(hub.report()))
  timed("release nothing", () => { _ = hub.release() })
  timed("name the holdouts", () => { _ = hub.holdouts() })

  for stamp in last_stamps { _ = hub.receive(stamp, unaware.me()) }
  timed("release everything", () => { _ = hub.release() })
  if hub.held_count() > 0 { panic("the leavers' last operations free every item") }
}
