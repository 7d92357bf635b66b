// Moving the safe point up to what every member who is waited for has confirmed.

part of matrix

// Moves the safe point as far as it can go.
pub fn Matrix.advance(edit self) {
  claim every author: Column { @safe.at(author) >= (old @safe).at(author) }

  // It passes an operation only if every member has seen it, and what they had by then is here.
  claim every author: Column {
    @safe.at(author) == (old @safe).at(author) or @all_confirm(author, @safe.at(author))
  }

  // It stops short of nothing that they all confirm.
  claim every author: Column { not @all_confirm(author, @safe.at(author) + 1) }

  // It drops a member's row only when all of the rows that stay have confirmed its eviction.
  claim every member, slot in old @rows {
    if slot is not none and @rows[member] is none { @all_confirm_eviction(member) }
  }

  // An evicted member can't hold up what the current ones have in common.
  claim every author: Column {
    every counter: Counter {
      if (old self).is_common(author, counter) { counter <= @safe.at(author) }
    }
  }

  // It learns nothing.
  claim @me == old @me and @own == old @own and @rows.size == old @rows.size
  claim @has_same_leavers(old self)
  claim if (old @leavers).agree_with(@me, @own) { @leavers.agree_with(@me, @own) }
  claim every member, slot in @rows {
    if slot is some(row) {
      (old @rows)[member] is some(earlier) and row.has_caught_up(earlier, @own)
    }
  }

  for edit slot in @rows {
    if edit slot is some(row) { row.confirm(@own) }
  }

  // Whatever the current members have in common, they've now confirmed each eviction that matters.
  prove every author: Column {
    every counter: Counter {
      if (old self).is_common(author, counter) { @are_evictions_confirmed() }
    }
  }

  @settle_evictions()

  // This saves the prover a long search.
  prove every member, slot in old @rows {
    if slot is not none and @rows[member] is none { @all_confirm_eviction(member) }
  }

  @safe.merge(@confirmed_by_all())
}

fn Matrix.confirmed_by_all(self) -> Vector {
  claim every author: Column { @all_confirm(author, result.at(author)) }
  claim every author: Column { not @all_confirm(author, result.at(author) + 1) }

  var common = @own.seen
  for member, slot in @rows {
    if slot is some(row) and not @is_done_with(member) { common.intersect(row.confirmed.seen) }
  }

  common
}

pub spec fn Matrix.all_confirm(self, author: Column, counter: Int) -> Bool {
  counter <= @own.seen.at(author) and every member, slot in @rows {
    if slot is some(row) and not @is_done_with(member) { counter <= row.confirmed.seen.at(author) }
  }
}

// Whether every current member has this operation, has none that isn't here, and knows of every
// eviction that it needs to.
pub spec fn Matrix.is_common(self, author: Column, counter: Int) -> Bool {
  counter <= @own.seen.at(author) and every member, slot in @rows {
    if slot is some(row) and not @own.has_evicted(member) {
      counter <= row.heard.seen.at(author)
        and @own.is_at_least(row.heard)
        and @is_up_to_date(row.heard)
        and not @leavers.has(member)
    }
  }
}
