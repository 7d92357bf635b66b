import random
import ./helpers { Format }
import ./world { Message, World }

const names: [Str] = ["ann", "bob", "cy", "dee", "eve"]

// How a group's members come and go.
type Turnover = at_will | by_replacement | by_vote | by_leaving | by_handover

fn play(seed: u64, turnover: Turnover = :at_will) -> World {
  var rng = random.new(seed), restarts = random.new(~seed), network = List<Message>()
  fewest = if turnover is :by_vote | :by_leaving | :by_handover { 3 } else { 2 }
  var world = World.new(names[..fewest + rng.below(3)])

  // Some histories have a fixed membership, and in others it changes all the time.
  churn = rng.below(8)
  for _ in 0..120 {
    at = rng.below(world.replicas.size)
    other = rng.below(world.replicas.size)
    match turnover {
      :at_will => {
        if rng.below(100) < churn { world.admit(at, names[rng.below(names.size)]) }
        if rng.below(100) < churn { world.evict(at, other) }
      }
      :by_replacement => if rng.below(40) < churn { world.replace_device(at) }
      :by_vote => {
        if rng.below(100) < churn { world.admit(at, names[rng.below(names.size)]) }
        if rng.below(400) < churn { world.evict(at, other) }
        if rng.choice(world.pasts.keys().last_items(6)) is some(stamp) { world.give_up(at, stamp) }
        if rng.below(3) == 0 { world.count_votes(at) }
      }
      :by_leaving => {
        if rng.below(200) < churn { world.admit(at, names[rng.below(names.size)]) }
        if rng.below(400) < churn { world.evict(at, other) }
        if rng.below(200) < churn { world.evict(at, at) }
      }
      :by_handover => {
        if rng.below(200) < churn { world.admit(at, names[rng.below(names.size)]) }
        if rng.below(400) < churn and at != other { world.evict(at, other) }
        if rng.below(100) < world.replicas[at].seen.size * churn { world.hand_over(at, other) }
      }
    }

    match rng.below(6) {
      0 => world.operate(at)
      1 => network.push(world.message_from(at))
      2 => if rng.choice(network) is some(message) {
        world.deliver_report(at, message, has_state: rng.below(3) == 0)
      }
      3 => if rng.choice(network) is some(message) {
        for stamp in message.seen {
          if rng.below(4) > 0 { world.deliver_operation(at, stamp, message.sender) }
        }
      }
      4 => world.deliver_report(at, world.message_from(other))
      else => world.sync(other, at)
    }

    if rng.below(3) > 0 { world.release(at) }
    if restarts.below(8) == 0 { world.reload(other, Format.all[restarts.below(2)]) }
    world.check()
  }

  world
}

test "the rules hold in any history" (seed: u64) {
  var world = play(seed)
  world.heal()
}

test "however devices are replaced, the group stays whole and releases everything" (seed: u64) {
  var world = play(seed, :by_replacement)
  world.heal()
  devices = Set.of(world.replicas.map(replica => replica.tracker.me()))
  for replica in world.replicas {
    expect Set.of(replica.tracker.members()) == devices
    expect replica.released == Set.of(world.pasts.keys())
  }
}

// Otherwise the rules could hold just because nothing is ever released.
test "many histories release an evicted member's items before the network is mended" {
  var eventful = 0
  for seed in 0..100 {
    is_eventful = play(u64(seed)).replicas.any(replica => {
      replica.tracker.members().size > 2
        and replica.released.any(stamp => replica.evicted.has(stamp.author))
    })

    if is_eventful { eventful += 1 }
  }

  expect eventful >= 10
}

test "the rules hold in any history with votes" (seed: u64) {
  var world = play(seed, :by_vote)
  world.heal()
  for replica in world.replicas {
    expect replica.is_out() or replica.tracker.votes().is_empty()
  }
}

// Otherwise the rules could hold just because no vote ever carries.
test "many histories vote somebody out" {
  var eventful = 0
  for seed in 0..50 {
    if not play(u64(seed), :by_vote).voted_out.is_empty() { eventful += 1 }
  }

  expect eventful >= 10
}

test "the rules hold in any history with leavers" (seed: u64) {
  var world = play(seed, :by_leaving)
  world.heal()
}

test "whoever follows the steps for leaving loses nothing, if its heir stays" {
  set_time_limit(120s)
  var kept = 0
  for seed in 0..200 {
    var world = play(u64(seed), :by_handover)
    world.heal()
    for leaver, heir in world.heirs {
      if world.replicas[heir].is_out() { continue }
      had = world.replicas[leaver].seen
      group = world.replicas[heir].tracker.members()
      for replica in world.replicas {
        if group.has(replica.tracker.me()) { expect replica.seen.has_all(had) }
      }

      if not had.is_empty() { kept += 1 }
    }
  }

  // Otherwise this could hold just because nobody is ever allowed to leave.
  expect kept >= 40
}
