// Times a tracker in a large group, with many items held up by one silent member.

import bytes
import stability { Tracker }

fn timed(job: Str, work: fn() fails stability.Refusal) {
  start = Clock.monotonic()
  work()
  Console.print("{job}: {Clock.monotonic() - start}")
}

fn main() -> u8 {
  numbers = Env.args().map(argument => argument.to_int())
  if numbers is [some(members), some(items)] and members >= 3 and items >= 0 {
    measure(members, items)
    return 0
  }

  Log.line("usage: bench MEMBERS ITEMS, with at least 3 members")
  2
}

fn measure(members: Int, items: Int) {
  names = List.filled_by(members, number => "member {number}")
  founders = names.map(name => name[..])
  var others = founders.map(name => Tracker<Int>.new("bench", name, founders))
  var hub = others.remove(0)
  silent = others.remove(0).me()
  var stamps = List<stability.Stamp>()
  for item in 0..items { stamps.push(others[item % others.size].stamp()) }

  timed("receive every operation", () => {
    for stamp in stamps { _ = hub.receive(stamp, stamp.author) }
  })

  timed("hold every item, newest first", () => {
    for item, stamp in reverse stamps { hub.hold(stamp, item) }
  })

  state = hub.report()
  for edit other in others {
    other.receive_state(state)
    hub.absorb(other.report())
  }

  Console.print("a report takes {bytes.encode(hub.report()).size} bytes")
  timed("make and absorb a report", () => others[0].absorb(hub.report()))
  timed("release nothing", () => { _ = hub.release() })
  timed("name the holdouts", () => { _ = hub.holdouts() })
  timed("save", () => { _ = bytes.encode(hub) })

  hub.evict(silent)
  news = hub.report()
  for waiting in take others {
    var other = take waiting
    other.absorb(news)
    hub.absorb(other.report())
  }

  timed("release everything", () => { _ = hub.release() })
  if hub.held_count() > 0 { panic("the eviction frees every item") }
}
