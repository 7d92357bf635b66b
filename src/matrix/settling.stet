// Settling evictions. An eviction is settled once no more of that member's operations can get in.
// Its row is then dropped, and the safe point stops waiting for it.

part of matrix

// An evicted member can still get operations in through anyone who hasn't heard of its eviction,
// even through another evicted member. So we wait for it until every row that stays has confirmed
// the eviction. By then, all of its operations that will ever arrive are here.
fn Matrix.settle_evictions(edit self) {
  claim @rows.size == old @rows.size and every member, slot in old @rows {
    if slot is not none and @rows[member] is none { @all_confirm_eviction(member) }
  }

  claim @me == old @me and @own == old @own and @safe == old @safe
  claim @has_same_leavers(old self)
  claim if (old @leavers).agree_with(@me, @own) { @leavers.agree_with(@me, @own) }
  claim if (old self).are_evictions_confirmed() {
    every member, slot in @rows {
      slot is none or not @own.has_evicted(member) or @is_done_with(member)
    }
  }

  claim every member, slot in @rows { slot is none or slot == (old @rows)[member] }

  stays = @rows_that_stay()
  @leavers.keep_leftovers(@rows, stays, @own.seen)
  for member, does_stay in stays {
    if not does_stay { @rows[member] = none }
  }
}

// The current members' rows stay, and so does the row of anyone whom one of those may still listen
// to, and so on.
fn Matrix.rows_that_stay(self) -> List<Bool> {
  claim terminates
  claim result.size == @rows.size
  claim every member, does_stay in result { does_stay or @own.has_evicted(member) }
  claim every listener, does_stay in result { not does_stay or @listens_only_to(listener, result) }
  claim if @are_evictions_confirmed() { @are_harmless(result) }

  var stays = List.filled_by(@rows.size, member => not @own.has_evicted(member))
  var unvisited = List<Column>()
  for member, does_stay in stays {
    invariant every each in 0..member { not stays[each] or unvisited.has(each) }

    if does_stay { unvisited.push(member) }
  }

  while unvisited.pop() is some(listener) {
    decreases unvisited.size + stays.count(does_stay => not does_stay)

    invariant every each in unvisited { each < stays.size and stays[each] }
    invariant every each, does_stay in stays { does_stay or @own.has_evicted(each) }
    invariant if @are_evictions_confirmed() { @are_harmless(stays) }

    // Once a row has been visited, everyone whom it may listen to stays too.
    invariant every each, does_stay in stays {
      not does_stay or unvisited.has(each) or @listens_only_to(each, stays)
    }

    if @rows[listener] is none { continue }
    spec work = unvisited.size + stays.count(does_stay => not does_stay)
    for member in 0..stays.size {
      invariant stays[listener] and every each in unvisited { each < stays.size and stays[each] }
      invariant every each, does_stay in stays { does_stay or @own.has_evicted(each) }
      invariant if @are_evictions_confirmed() { @are_harmless(stays) }

      // A member is queued only as it's marked to stay, so the search ends.
      invariant unvisited.size + stays.count(does_stay => not does_stay) == work
      invariant every each, does_stay in stays {
        not does_stay or each == listener or unvisited.has(each) or @listens_only_to(each, stays)
      }

      if not stays[member] and @may_pass_on(listener, member, @own.seen) {
        proof @reaches_only_leavers(listener, member)
        stays[member] = true
        unvisited.push(member)
      }
    }
  }

  stays
}

// Whether a member could pass on an operation of an evicted author's, beyond those that have
// arrived. A leaver never hears of another eviction, but it gains nothing after its last view.
pub fn Matrix.may_pass_on(self, member: Column, author: Column, arrived: Vector) -> Bool {
  some(some(row)) = @rows.get(member) else return false
  if @had_by(member) is some(had) {
    had.at(author) > arrived.at(author)
  } else {
    not row.confirmed.has_evicted(author)
  }
}

proof fn Matrix.reaches_only_leavers(self, listener: Column, member: Column) {
  require member < @rows.size and @own.has_evicted(member)
  require @may_pass_on(listener, member, @own.seen)
  claim if @are_evictions_confirmed()
      and (not @own.has_evicted(listener) or @has_left_cleanly(listener)) {
    @has_left_cleanly(member)
  }
}

// Whether every row has confirmed a member's eviction. A leaver does so by having had no operation
// of that member's that isn't here.
pub spec fn Matrix.all_confirm_eviction(self, member: Column) -> Bool {
  every other, slot in @rows {
    if slot is some(row) {
      if @leavers.has(other) and row.heard.has_evicted(other) {
        row.heard.seen.at(member) <= @own.seen.at(member)
      } else if @leavers.has(other) and @leavers.leftovers_of(other) is some(leftovers) {
        leftovers.at(member) <= @own.seen.at(member)
      } else {
        row.confirmed.has_evicted(member)
      }
    }
  }
}

spec fn Matrix.listens_only_to(self, listener: Column, members: [Bool]) -> Bool {
  every member in 0..@rows.size {
    members.get(member) == true or not @may_pass_on(listener, member, @own.seen)
  }
}

// Whether a member has left, and all of the evicted members' operations that it had are here.
pub spec fn Matrix.has_left_cleanly(self, member: Column) -> Bool {
  @is_done_with(member)
    and if @rows.get(member) is some(some(row)) {
      known: read Vector? = if row.heard.has_evicted(member) {
        row.heard.seen
      } else {
        @leavers.leftovers_of(member)
      }

      known is some(had) and every author in 0..@rows.size {
        if @own.has_evicted(author) { had.at(author) <= @own.seen.at(author) }
      }
    }
}

// Whether a view has every eviction, apart from those of members who have left cleanly.
pub spec fn Matrix.is_up_to_date(self, view: View) -> Bool {
  every member in 0..@rows.size {
    if @own.has_evicted(member) { view.has_evicted(member) or @has_left_cleanly(member) }
  }
}

// Whether every current member has confirmed every eviction that it needs to.
spec fn Matrix.are_evictions_confirmed(self) -> Bool {
  every member, slot in @rows {
    if slot is some(row) and not @own.has_evicted(member) {
      @is_up_to_date(row.confirmed) and not @leavers.has(member)
    }
  }
}

// Whether each of these members is current, or has left cleanly.
spec fn Matrix.are_harmless(self, members: [Bool]) -> Bool {
  every member in 0..@rows.size {
    if members.get(member) == true { not @own.has_evicted(member) or @has_left_cleanly(member) }
  }
}
