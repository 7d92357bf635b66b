// A replica that goes back to an old save, and carries on or leaves.

import random
import stability { Stamp, Tracker }
import ./group { Group }
import ./helpers { Format, names, reopened, reread, take_in }

test "a replica that has lost what it reported has to rejoin" {
  var team = Group.of(3)
  save = copy team.at("bob")
  if each(false, true) {
    stamp = team.at("ann").stamp()
    team.pass_along(stamp, ["ann", "bob"])
  } else {
    team.evict("cy", by: "bob")
  }

  team.tell("bob", to: "ann")
  team.trackers["bob"] = save
  expect team.tell("ann", to: "bob") fails :must_rejoin
  expect team.at("bob").stamp() fails :must_rejoin

  team.tell("bob", to: "ann")
  expect not names(team.at("ann")).has("bob")
}

test "a replica that is sent an operation that it has lost has to rejoin" {
  var team = Group.of(2)
  save = copy team.at("bob")
  (author, sender) = each(("bob", "ann"), ("ann", "bob"))
  stamp = team.at(author).stamp()
  team.trackers["bob"] = save
  expect team.send(stamp, from: sender, to: "bob") fails :must_rejoin
  expect team.at("bob").stamp() fails :must_rejoin
}

test "a replica that hears of its own lost operation has to rejoin" {
  var team = Group.of(2)
  save = copy team.at("bob")
  stamp = team.at("bob").stamp()
  team.pass_along(stamp, ["bob", "ann"])
  team.trackers["bob"] = save
  expect team.tell("ann", to: "bob", has_state: true) fails :must_rejoin
}

test "a replica that hears secondhand of its own lost operation has to rejoin" {
  var team = Group.of(3)
  save = copy team.at("bob")
  stamp = team.at("bob").stamp()
  team.pass_along(stamp, ["bob", "cy"])
  team.tell("cy", to: "ann")
  bob = team.member("bob")
  expect team.at("ann").seen(bob) == 0 and team.at("ann").seen_by(bob, bob) == 0
  team.trackers["bob"] = save
  expect team.tell("ann", to: "bob") fails :must_rejoin
}

test "a newcomer who was admitted from an old save, and lacks a released item, has to rejoin" {
  var team = Group.of(3)
  save = copy team.at("bob")
  _ = team.delete("milk", by: "ann", sent_to: ["bob", "cy"])
  for name in ["bob", "cy"] { team.tell(name, to: "ann") }
  expect team.at("ann").release() == ["milk"]

  // Cy has released nothing, so he passes the newcomer on.
  team.trackers["bob"] = save
  team.admit("dee", by: "bob")
  team.tell("bob", to: "cy")
  team.tell("cy", to: "ann", has_state: each(false, true))

  expect names(team.at("ann")) == ["ann", "bob", "cy"]
  stamp = team.at("dee").stamp()
  expect team.send(stamp, from: "dee", to: "ann") fails :evicted(_)
  expect team.tell("ann", to: "dee") fails :must_rejoin
}

// Ann has released milk, and Bob is back as he was before he saw it.
fn group_with_restored_bob() -> Group {
  var team = Group.of(2)
  save = copy team.at("bob")
  _ = team.delete("milk", by: "ann", sent_to: ["bob"])
  team.tell("bob", to: "ann")
  expect team.at("ann").release() == ["milk"]
  team.trackers["bob"] = save
  team
}

test "a member who carries on from an old save can't get in what's concurrent with a release" {
  var team = group_with_restored_bob()
  author = each("bob", "cy")
  if author == "cy" { team.admit("cy", by: "bob") }
  concurrent = team.at(author).stamp()
  _ = team.send(concurrent, from: author, to: "bob")

  expect team.tell("bob", to: "ann", has_state: each(false, true)) fails :evicted(_)
  expect team.send(concurrent, from: "bob", to: "ann") fails :evicted(_)
  expect team.at("ann").seen(concurrent.author) == 0 and names(team.at("ann")) == ["ann"]
  expect team.tell("ann", to: "bob") fails :must_rejoin
}

test "a report from before a release is only late, and evicts nobody" {
  var team = group_with_restored_bob()
  team.tell("bob", to: "ann", has_state: each(false, true))
  expect names(team.at("ann")) == ["ann", "bob"]
}

// A member who leaves from an old save may have made more operations than its last report counts.

// Cy saves, makes eggs, which only Bob receives, and goes back to the save.
fn Group.make_forgotten_eggs(edit self) -> Stamp {
  save = copy @at("cy")
  eggs = @at("cy").stamp()
  @pass_along(eggs, ["cy", "bob"])
  @at("bob").hold(eggs, "eggs")
  @trackers["cy"] = save
  eggs
}

// Ann takes eggs from Bob, singly or in his whole state, and holds it.
fn Group.fetch_eggs(edit self, eggs: Stamp, has_state: Bool) {
  if has_state { @tell("bob", to: "ann", has_state) } else { @pass_along(eggs, ["bob", "ann"]) }
  @at("ann").hold(eggs, "eggs")
}

test "an operation that a leaver didn't count is taken from a current member" {
  var team = Group.of(3)
  eggs = team.make_forgotten_eggs()
  _ = team.share("milk", "ann", ["bob"])
  team.leave("cy", telling: "ann")
  team.expect_release("ann", [], ["bob operations_missing 1"])

  expect team.pass_along(eggs, ["cy", "ann"]) fails :evicted(_)
  team.fetch_eggs(eggs, has_state: each(false, true))
  team.expect_release("ann", ["milk", "eggs"])
  expect names(team.at("ann")) == ["ann", "bob"]
}

test "it's taken even after a release" {
  var team = Group.of(3)
  _ = team.share("milk", "ann", ["bob"])
  eggs = team.make_forgotten_eggs()
  team.leave("cy", telling: "ann")
  team.expect_release("ann", ["milk"])

  has_state = each(false, true)
  team.fetch_eggs(eggs, has_state)
  if not has_state { team.tell("bob", to: "ann") }
  format = each(Format.all)
  team.trackers["ann"] = reopened(team.at("ann"), format)
  report = reread(team.at("ann").report(), format)
  team.expect_release("ann", ["eggs"])
  team.at("bob").absorb(report)
  team.tell("ann", to: "bob")
  team.expect_release("bob", ["milk", "eggs"])
  for name in ["ann", "bob"] { expect names(team.at(name)) == ["ann", "bob"] }
}

test "it's taken if the leaver went back to its save after leaving" {
  var team = Group.of(3)
  _ = team.share("milk", "ann", ["bob"])
  save = copy team.at("cy")
  team.leave("cy", telling: "ann")
  team.expect_release("ann", ["milk"])

  team.trackers["cy"] = save
  eggs = team.at("cy").stamp()
  team.pass_along(eggs, ["cy", "bob"])

  // She may even leave again, with a higher count.
  if each(false, true) {
    team.leave("cy", telling: "bob")
    team.tell("bob", to: "ann")
  }

  team.fetch_eggs(eggs, has_state: each(false, true))
  expect team.tell("ann", to: "cy") fails :must_rejoin
}

// Ann settles Cy's eviction, and then Bob goes back to a save from before he heard of it.
fn Group.settle_and_restore_bob(edit self) {
  save = copy @at("bob")
  @tell("ann", to: "bob")
  @tell("bob", to: "ann")
  @expect_release("ann", [])
  @trackers["bob"] = save
}

test "it's taken once the eviction is settled, even in the state that tells of the leaving" {
  var team = Group.of(3)
  save = copy team.at("cy")
  (has_heard, has_state) = each((true, false), (true, true), (false, true))
  if has_heard { team.leave("cy", telling: "ann") } else { team.evict("cy", by: "ann") }
  team.settle_and_restore_bob()

  team.trackers["cy"] = save
  eggs = team.make_forgotten_eggs()
  team.leave("cy", telling: "bob")
  team.fetch_eggs(eggs, has_state)
}

test "one that the leaver did count is still refused once it has been given up as lost" {
  var team = Group.of(3)
  eggs = team.at("cy").stamp()
  team.leave("cy", telling: "ann")
  team.settle_and_restore_bob()
  team.pass_along(eggs, ["cy", "bob"])
  expect team.fetch_eggs(eggs, has_state: each(false, true)) fails :evicted(_)
}

// README.md gives this as a limit of old saves.
test "an evicted member's operation that a leaver forgot is refused, and its holder is named" {
  var team = Group.of(4)
  save = copy team.at("cy")
  eggs = team.at("dee").stamp()
  team.pass_along(eggs, ["dee", "cy"])
  team.evict("dee", by: "ann")
  team.exchange_reports("bob", peer: "ann")
  team.pass_along(eggs, ["cy", "bob"])
  team.trackers["cy"] = save
  team.leave("cy", telling: "ann")
  team.expect_release("ann", [])
  for has_state in [false, true] { expect team.fetch_eggs(eggs, has_state) fails :evicted(_) }

  _ = team.share("milk", "ann", ["bob"])
  team.expect_release("ann", [], ["bob operations_missing 1"])
  team.evict("bob", by: "ann")
  team.expect_release("ann", ["milk"])
}

// Takes and holds all that a current member had. Nothing of that may be refused.
fn catch_up(edit tracker: Tracker<Text>, sender: Tracker<Text>, has_state: Bool) {
  if tracker.is_evicted(sender.me()) { return }
  var news = List<Stamp>()
  for author, _ in sender.safe_point() {
    for counter in tracker.seen(author) + 1..=sender.seen(author) {
      news.push(Stamp { author, counter })
    }
  }

  if not has_state {
    for stamp in news { expect tracker.receive(stamp, sender.me()) == :new }
  }

  take_in(edit tracker, sender.report(), has_state)
  for stamp in news { tracker.hold(stamp, "{stamp}") }
}

// The leavers talk only to those who stay. README.md has the limit for one that passes on an
// operation of an evicted member's, and then forgets that it had it.
test "whichever saves members leave from, the others catch up and release everything" (seed: u64) {
  staying: [Str] = ["ann", "bob", "cy"]
  leaving: [Str] = ["dee", "eve"]
  everyone = staying + leaving
  var rng = random.new(seed), team = Group.of(5), saves = copy team.trackers
  for turn in 0..80 {
    name = everyone[rng.below(everyone.size)]
    peer = staying[rng.below(staying.size)]
    has_state = rng.below(2) == 0
    sender = copy team.at(name)
    catch_up(edit team.at(peer), sender, has_state)
    _ = team.at(peer).release()
    if sender.is_evicted(sender.me()) { continue }
    match rng.below(6) {
      0 => saves[name] = sender
      1 | 2 => catch_up(edit team.at(name), copy team.at(peer), has_state)
      3 if leaving.has(name) and turn > 20 => {
        team.trackers[name] = saves[name]
        team.evict(name, by: name)
      }
      else => _ = team.delete("milk", by: name)
    }
  }

  has_state = rng.below(2) == 0
  for name in leaving {
    if not team.at(name).is_evicted(team.member(name)) { team.evict(name, by: name) }
  }

  for name in leaving + staying + staying + staying {
    sender = copy team.at(name)
    for peer in staying { catch_up(edit team.at(peer), sender, has_state) }
  }

  for name in staying {
    _ = team.at(name).release()
    expect team.at(name).held_count() == 0 and names(team.at(name)) == ["ann", "bob", "cy"]
    expect team.at(name).safe_point() == team.at("ann").safe_point()
  }
}
