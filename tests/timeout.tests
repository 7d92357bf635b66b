// The timeout that README.md shows.

import random
import stability { Member, Stamp, Tracker }
import ./group { Group }
import ./helpers { delete, names }

const timeout = 720h

fn time_out(
  edit tracker: Tracker<Text>,
  edit waiting: Map<Stamp, Moment>,
  now: Moment,
) -> List<Member> {
  waiting.retain((stamp, _) => not tracker.is_safe(stamp))
  for stamp, since in waiting {
    if now - since >= timeout {
      _ = tracker.give_up(stamp) catch :cut_off {}
    }
  }

  // A vote needs an operation that its target lacks, so make an empty one if there is none.
  for holdout in tracker.holdouts() {
    has_all = waiting.all((stamp, _) => {
      tracker.seen_by(holdout.member, stamp.author) is some(seen) and seen >= stamp.counter
    })

    if has_all { waiting[tracker.stamp()] = now }
  }

  tracker.count_votes()
}

data Device { tracker: Tracker<Text>, waiting: Map<Stamp, Moment> = Map(), days_away: Size = 0 }

fn Device.is_out(self) -> Bool { @tracker.is_evicted(@tracker.me()) }

// Starts the clock for each operation that has been made or has arrived today.
fn Device.note_arrivals(edit self, now: Moment) {
  for author, safe in @tracker.safe_point() {
    for counter in safe + 1..=@tracker.seen(author) {
      _ = @waiting.get_or_insert(Stamp { author, counter }, now)
    }
  }
}

data Household {
  devices: List<Device>,
  now: Moment = Moment.epoch(),
  voted_out: Set<Member> = Set(),
}

fn Household.new() -> Household {
  Household { devices: Group.of(5).trackers.values().map(tracker => Device { tracker }) }
}

// Those who are at home exchange whole states. Then each runs its timeout, even if it's away.
fn Household.pass_day(edit self) {
  @now += 24h
  for from in 0..@devices.size {
    if @devices[from].days_away > 0 { continue }
    state = @devices[from].tracker.report()
    for edit device in @devices {
      if device.days_away == 0 {
        device.tracker.receive_state(state) catch _ {}
      }
    }
  }

  for edit device in @devices {
    if device.days_away > 0 { device.days_away -= 1 }
    if device.is_out() { continue }
    device.note_arrivals(@now)
    _ = device.tracker.release()
    @voted_out.extend(time_out(edit device.tracker, edit device.waiting, @now))
  }
}

// Each device that has been told to rejoin asks a member who is at home, and knows that it's out.
fn Household.readmit(edit self) {
  for at in 0..@devices.size {
    if not @devices[at].is_out() or @devices[at].days_away > 0 { continue }
    name = @devices[at].tracker.me().name
    sponsor = @devices.find_where(device => {
      device.days_away == 0 and not device.is_out() and not names(device.tracker).has(name)
    }) else continue

    tracker = @devices[sponsor].tracker.admit(name)
    @devices[at] = Device { tracker }
  }
}

test "a silent holdout who has every operation is voted out over an empty one" {
  var home = Household.new()
  home.devices[4].days_away = 1000
  _ = delete(edit home.devices[0].tracker, "milk")
  for _ in 0..30 { home.pass_day() }
  expect home.voted_out.is_empty()

  // Dee has the milk, but is lost before she hears that Eve is out.
  dee = home.devices.remove(3).tracker.me()
  for _ in 0..5 { home.pass_day() }
  expect home.devices[0].tracker.holdouts().map(each => (each.member, each.reason))
    == [(dee, :unaware_of_eviction)]

  for _ in 0..35 { home.pass_day() }
  for device in home.devices[..3] {
    expect names(device.tracker) == ["ann", "bob", "cy"] and device.tracker.held_count() == 0
  }
}

test "five devices that are away for up to 45 days at a time are one group after 400 days" {
  set_time_limit(120s)
  var eventful = 0
  for seed in 0..40 {
    var rng = random.new(u64(seed)), home = Household.new()
    for _ in 0..400 {
      for edit device in home.devices {
        if device.days_away == 0 and rng.below(60) == 0 { device.days_away = 1 + rng.below(45) }
        if not device.is_out() and rng.below(5) == 0 { _ = delete(edit device.tracker, "milk") }
      }

      home.pass_day()
      home.readmit()
    }

    for edit device in home.devices { device.days_away = 0 }
    for _ in 0..10 {
      home.pass_day()
      home.readmit()
    }

    everyone = Set.of(home.devices.map(device => device.tracker.me()))
    for device in home.devices {
      expect Set.of(device.tracker.members()) == everyone and device.tracker.held_count() == 0
    }

    if not home.voted_out.is_empty() { eventful += 1 }
  }

  // Otherwise the group could stay whole just because nobody ever times out.
  expect eventful >= 30
}
