import ./group { Group }
import ./helpers { delete, described, one_of_five, one_of_four, one_of_three, one_of_two }

test "the member who holds up the most is named first" {
  var ann = one_of_three("ann"), bob = one_of_three("bob")
  expect ann.holdouts() == []

  milk = delete(edit ann, "milk")
  _ = delete(edit ann, "eggs")
  _ = bob.receive(milk, ann.me())
  ann.absorb(bob.report())
  expect described(ann.holdouts()) == ["cy not_seen 2", "bob not_seen 1"]
  expect described(ann.holdouts_for(milk)) == ["cy not_seen 1"]
}

test "a member is named until its concurrent operation arrives" {
  var ann = one_of_two("ann"), bob = one_of_two("bob")
  concurrent = bob.stamp()
  _ = bob.receive(delete(edit ann, "milk"), ann.me())
  ann.absorb(bob.report())
  expect described(ann.holdouts()) == ["bob operations_missing 1"]
  expect ann.holdouts_for(concurrent) fails :not_received(_)

  _ = ann.receive(concurrent, bob.me())
  expect ann.holdouts() == []
}

test "those who haven't heard of an eviction are named in place of the evicted member" {
  var ann = one_of_three("ann"), bob = one_of_three("bob"), cy = one_of_three("cy")
  _ = bob.receive(delete(edit ann, "milk"), ann.me())
  ann.absorb(bob.report())
  ann.evict(cy.me())
  expect described(ann.holdouts()) == ["bob unaware_of_eviction 1"]

  _ = bob.receive(cy.stamp(), cy.me())
  bob.absorb(ann.report())
  ann.absorb(bob.report())
  expect described(ann.holdouts()) == ["bob operations_missing 1"]
}

test "an unsettled eviction doesn't hold up what the evicted member had seen" {
  var ann = one_of_three("ann"), bob = one_of_three("bob"), cy = one_of_three("cy")
  milk = delete(edit ann, "milk")
  _ = bob.receive(milk, ann.me())
  _ = cy.receive(milk, ann.me())
  for report in [bob.report(), cy.report()] { ann.absorb(report) }
  ann.evict(cy.me())
  expect ann.holdouts() == [] and ann.release() == ["milk"]
}

test "a member who knows of an eviction isn't named along with one who doesn't" {
  var ann = one_of_four("ann"), bob = one_of_four("bob"), cy = one_of_four("cy")
  milk = delete(edit ann, "milk")
  _ = bob.receive(milk, ann.me())
  _ = cy.receive(milk, ann.me())
  bob.evict(one_of_four("dee").me())
  for report in [bob.report(), cy.report()] { ann.absorb(report) }
  expect described(ann.holdouts()) == ["cy unaware_of_eviction 1"]
}

test "nobody is named for an eviction that an item isn't waiting on" {
  var ann = one_of_four("ann"), bob = one_of_four("bob"), dee = one_of_four("dee")
  milk = delete(edit ann, "milk")
  _ = bob.receive(milk, ann.me())
  _ = dee.receive(milk, ann.me())
  for report in [bob.report(), dee.report()] { ann.absorb(report) }
  ann.evict(dee.me())
  expect described(ann.holdouts()) == ["cy not_seen 1"]
}

test "a member isn't named for missing an eviction that makes no difference" {
  var ann = one_of_five("ann"), bob = one_of_five("bob")
  var cy = one_of_five("cy"), eve = one_of_five("eve")
  _ = eve.receive(delete(edit ann, "milk"), ann.me())
  ann.evict(one_of_five("dee").me())
  news_of_dee = ann.report()
  bob.receive_state(news_of_dee)
  cy.receive_state(news_of_dee)
  for report in [bob.report(), cy.report(), eve.report()] { ann.absorb(report) }

  // Bob still listens to Cy, but Cy has the deletion and has shut Dee out.
  ann.evict(cy.me())
  holdouts = ann.holdouts()
  eve.absorb(news_of_dee)
  ann.absorb(eve.report())
  expect ann.release() == ["milk"]
  expect described(holdouts) == ["eve unaware_of_eviction 1"]
}

test "each of an operation's items counts, and the counts decide the order" {
  var ann = one_of_four("ann"), bob = one_of_four("bob"), dee = one_of_four("dee")
  milk = delete(edit ann, "milk")
  bob.receive_state(ann.report())
  _ = delete(edit ann, "eggs")
  dee.receive_state(ann.report())
  _ = delete(edit ann, "ham")
  ann.hold(milk, "cream")
  for report in [bob.report(), dee.report()] { ann.absorb(report) }
  expect described(ann.holdouts()) == ["cy not_seen 4", "bob not_seen 2", "dee not_seen 1"]
  expect described(ann.holdouts_for(milk)) == ["cy not_seen 1"]
}

test "a member is named once for each of its reasons" {
  var team = Group.of(2)
  _ = team.at("bob").stamp()
  _ = team.share("milk", "ann", ["bob"])
  eggs = delete(edit team.at("ann"), "eggs")
  team.at("ann").hold(eggs, "ham")
  team.expect_release("ann", [], ["bob not_seen 2", "bob operations_missing 1"])
}
