import ./helpers { delete, names, one_of_two }

test "a newcomer is waited for by a member who only hears from its sponsor" {
  var ann = one_of_two("ann"), bob = one_of_two("bob")
  milk = delete(edit ann, "milk")
  var cy = bob.admit("cy")
  _ = bob.receive(milk, ann.me())
  ann.absorb(bob.report())
  expect names(ann) == ["ann", "bob", "cy"]
  expect ann.release() == []

  _ = cy.receive(milk, bob.me())
  ann.absorb(cy.report())
  expect ann.release() == ["milk"]
}

test "a newcomer starts from its sponsor's safe point and held items" {
  var ann = one_of_two("ann"), bob = one_of_two("bob")
  milk = delete(edit ann, "milk")
  eggs = delete(edit ann, "eggs")
  _ = bob.receive(milk, ann.me())
  ann.absorb(bob.report())
  expect ann.release() == ["milk"]

  var cy = ann.admit("cy")
  expect ann.release() == [] and cy.release() == []
  expect ann.is_safe(milk) and cy.is_safe(milk)
  expect ann.seen_by(cy.me(), ann.me()) == 2
  expect cy.receive(eggs, ann.me()) == :duplicate

  _ = bob.receive(eggs, ann.me())
  cy.absorb(bob.report())
  expect cy.release() == ["eggs"]
}

test "a newcomer's operations are refused until a report has introduced it" {
  var ann = one_of_two("ann"), bob = one_of_two("bob")
  var cy = bob.admit("cy")
  stamp = cy.stamp()
  expect ann.receive(stamp, each(cy.me(), bob.me())) fails :unknown_member(_)

  ann.absorb(each(bob.report(), cy.report()))
  expect ann.receive(stamp, cy.me()) == :new
}

test "a current member's name can't be taken" {
  var ann = one_of_two("ann")
  expect ann.admit(each("ann", "bob")) fails :name_taken(_)
}

test "two sponsors who admit one name at once make two members" {
  var ann = one_of_two("ann"), bob = one_of_two("bob")
  first = ann.admit("cy")
  var second = bob.admit("cy")
  _ = bob.receive(second.stamp(), second.me())

  // Each sponsor has its own newcomer in the third column.
  ann.absorb(bob.report())
  expect names(ann) == ["ann", "bob", "cy", "cy"]
  expect ann.seen_by(bob.me(), first.me()) == 0 and ann.seen_by(bob.me(), second.me()) == 1
}

test "a newcomer whose sponsor has left can introduce itself with that sponsor's report" {
  var ann = one_of_two("ann"), bob = one_of_two("bob")
  var cy = ann.admit("cy")
  introduction = ann.report()
  ann.evict(ann.me())
  cy.absorb(ann.report())
  is_bob_evicted = each(false, true)
  if is_bob_evicted { cy.evict(bob.me()) }

  // Bob was away for all of that, and Ann is the only other member that he knows.
  bob.absorb(introduction)
  if is_bob_evicted {
    expect bob.absorb(cy.report()) fails :must_rejoin
  } else {
    bob.absorb(cy.report())
    expect names(bob) == ["bob", "cy"]
  }
}
