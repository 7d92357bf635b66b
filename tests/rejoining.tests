// The ways in which a replica that nobody evicted finds that it has to rejoin.

import stability { Member, Tracker }
import ./helpers { delete, names, one_of_three, one_of_two, take_in }

test "a newcomer whose sponsor was evicted before vouching for it has to rejoin" {
  var ann = one_of_three("ann"), bob = one_of_three("bob"), cy = one_of_three("cy")
  var newcomer = cy.admit("dee")
  if each(false, true) { newcomer = newcomer.admit("eve") }
  ann.evict(cy.me())
  _ = ann.release()

  // Cy might still tell Bob about it.
  newcomer.absorb(ann.report())

  bob.absorb(ann.report())
  ann.absorb(bob.report())
  _ = ann.release()
  expect newcomer.absorb(ann.report()) fails :must_rejoin
  expect newcomer.stamp() fails :must_rejoin
}

test "a replica that has lost what it reported has to rejoin" {
  var ann = one_of_three("ann"), bob = one_of_three("bob")
  var restored = copy bob
  if each(false, true) {
    _ = bob.receive(ann.stamp(), ann.me())
  } else {
    bob.evict(one_of_three("cy").me())
  }

  ann.absorb(bob.report())
  expect restored.absorb(ann.report()) fails :must_rejoin
  expect restored.stamp() fails :must_rejoin

  ann.absorb(restored.report())
  expect not names(ann).has("bob")
}

test "a replica that is sent an operation that it has lost has to rejoin" {
  var ann = one_of_two("ann"), bob = one_of_two("bob")
  var restored = copy bob
  (stamp, sender) = if each(false, true) {
    (bob.stamp(), ann.me())
  } else {
    (ann.stamp(), bob.me())
  }

  expect restored.receive(stamp, sender) fails :must_rejoin
  expect restored.stamp() fails :must_rejoin
}

test "a replica that hears of its own lost operation has to rejoin" {
  var ann = one_of_two("ann"), bob = one_of_two("bob")
  var restored = copy bob
  _ = ann.receive(bob.stamp(), bob.me())
  expect restored.receive_state(ann.report()) fails :must_rejoin
}

test "a replica that hears secondhand of its own lost operation has to rejoin" {
  var ann = one_of_three("ann"), bob = one_of_three("bob"), cy = one_of_three("cy")
  var restored = copy bob
  _ = cy.receive(bob.stamp(), bob.me())
  ann.absorb(cy.report())
  expect ann.seen(bob.me()) == 0 and ann.seen_by(bob.me(), bob.me()) == 0
  expect restored.absorb(ann.report()) fails :must_rejoin
}

// Has Ann evict a member, and settle that with the one other member.
fn settle(edit ann: Tracker<Text>, edit other: Tracker<Text>, evicted: Member) {
  ann.evict(evicted)
  other.absorb(ann.report())
  ann.absorb(other.report())
  _ = ann.release()
}

test "a newcomer whose own sponsor is gone has to rejoin, though that one's sponsor stays" {
  var ann = one_of_two("ann"), bob = one_of_two("bob")
  var cy = bob.admit("cy")
  ann.absorb(bob.report())
  var dee = cy.admit("dee")
  settle(edit ann, edit bob, evicted: cy.me())
  expect dee.absorb(ann.report()) fails :must_rejoin
}

test "a newcomer whose own sponsor stays is a member, though that one's sponsor is gone" {
  var ann = one_of_two("ann"), bob = one_of_two("bob")
  var cy = bob.admit("cy")
  ann.absorb(bob.report())
  settle(edit ann, edit cy, evicted: bob.me())
  var dee = cy.admit("dee")
  dee.absorb(ann.report())
  ann.absorb(cy.report())
  expect ann.receive(dee.stamp(), dee.me()) == :new
}

test "a newcomer who was admitted from an old save, and lacks a released item, has to rejoin" {
  var ann = one_of_three("ann"), bob = one_of_three("bob"), cy = one_of_three("cy")
  var restored = copy bob
  milk = delete(edit ann, "milk")
  _ = bob.receive(milk, ann.me())
  _ = cy.receive(milk, ann.me())
  for report in [bob.report(), cy.report()] { ann.absorb(report) }
  expect ann.release() == ["milk"]

  // Cy has released nothing, so he passes the newcomer on.
  var dee = restored.admit("dee")
  cy.absorb(restored.report())
  take_in(edit ann, cy.report(), has_state: each(false, true))

  expect names(ann) == ["ann", "bob", "cy"]
  expect ann.receive(dee.stamp(), dee.me()) fails :evicted(_)
  expect dee.absorb(ann.report()) fails :must_rejoin
}

// Ann has released "milk". This returns her, and Bob as he was before he saw it.
fn ann_and_restored_bob() -> (Tracker<Text>, Tracker<Text>) {
  var ann = one_of_two("ann"), bob = one_of_two("bob")
  restored = copy bob
  _ = bob.receive(delete(edit ann, "milk"), ann.me())
  ann.absorb(bob.report())
  expect ann.release() == ["milk"]
  (ann, restored)
}

test "a member who carries on from an old save can't get in what's concurrent with a release" {
  var (ann, restored) = ann_and_restored_bob()
  concurrent = if each(false, true) {
    restored.stamp()
  } else {
    var newcomer = restored.admit("cy")
    newcomer.stamp()
  }

  _ = restored.receive(concurrent, concurrent.author)
  expect take_in(edit ann, restored.report(), has_state: each(false, true)) fails :evicted(_)
  expect ann.receive(concurrent, restored.me()) fails :evicted(_)
  expect ann.seen(concurrent.author) == 0 and names(ann) == ["ann"]
  expect restored.absorb(ann.report()) fails :must_rejoin
}

test "a report from before a release is only late, and evicts nobody" {
  var (ann, earlier_bob) = ann_and_restored_bob()
  take_in(edit ann, earlier_bob.report(), has_state: each(false, true))
  expect names(ann) == ["ann", "bob"]
}
