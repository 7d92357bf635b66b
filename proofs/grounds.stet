// Whatever a replica counts on, every member that it waits for knew before doing anything that the
// replica hasn't heard of. Newcomers are the hard part, since the replica never had their word.

part of history

// Whether a holder is right to count on all that it does.
spec fn History.is_justified(self, holder: Int) -> Bool {
  require @has(holder)

  every fact: Fact {
    every member: Member {
      if @state(holder).counts_on(fact) and @state(holder).needs_word(member, fact) {
        @is_true(holder, member, fact, @state(holder).seen(member))
      }
    }
  }
}

// Whether an event knows all that a holder counts on.
spec fn History.is_informed(self, event: Int, holder: Int) -> Bool {
  @has(event) and @has(holder) and every fact: Fact {
    if @state(holder).counts_on(fact) { @state(event).knows(fact) }
  }
}

// Whether everyone who is known of at an event, and not to the holder, was informed from the start.
spec fn History.has_informed_strangers(self, event: Int, holder: Int) -> Bool {
  @has(event) and @has(holder) and every member: Member {
    if @state(event).knows_of(member) and not @state(holder).knows_of(member) {
      @is_informed(@start_of(member), holder)
    }
  }
}

// Whether the holder tracks a member, or else it's a stranger who started among informed ones.
spec fn History.is_accounted_for(self, member: Member, holder: Int) -> Bool {
  require @has(holder)

  if @state(holder).knows_of(member) {
    @state(holder).tracks(member)
  } else {
    @has_informed_strangers(@start_of(member), holder)
  }
}

// A member that the holder tracks was informed before it met anyone whom the holder doesn't know.
proof fn History.informed_before_news(self, holder: Int, before: Int, after: Int) {
  require @has(holder) and @has(before) and @has(after) and before < after
  require @who(before) == @who(after) and is_latest(@events, before, after)
  require @is_justified(holder) and @state(holder).tracks(@who(after))
  require not @is_no_news(after, to: holder)
  claim @is_informed(before, holder)

  member = @who(after)

  // It isn't a leaver, since the holder knows everyone whom those ever met.
  if @state(holder).has_left(member) { @nothing_follows_leaving(holder, after) }
  made = @state(holder).seen(member)
  prove every fact: Fact {
    if @state(holder).counts_on(fact) { @state(before).knows(fact) }
  } by {
    event = @witness(holder, member, fact, made)
    if event >= after { @never_forgets(after, event) } else { @never_forgets(event, before) }
  }
}

// No uninformed stranger can become known to a member that the holder tracks. A member hears of
// a stranger only by admitting it, from someone it hasn't evicted, or from such a one's descendant.
// By then that member is informed. So its own newcomer is too, and it no longer listens to anyone
// whom the holder has stopped tracking, or goes by such a sponsor.
proof fn History.strangers_are_informed(self, holder: Int, at: Int) {
  require @has(holder) and @has(at) and @is_justified(holder)
  require @is_accounted_for(@who(at), holder)
  decreases (at, 0)
  claim @has_informed_strangers(at, holder)

  member = @who(at)
  start = @start_of(member)
  is_known = @state(holder).knows_of(member)
  if @is_no_news(at, to: holder) { return }
  if is_first(@events, at) {
    if is_known { @knows_of_start(holder, member) }
    return
  }

  unfold is_step(@events, at)
  Event { previous, source, .. } = @events[at]
  @strangers_are_informed(holder, previous)
  @state(previous).basics()
  if source == previous { return }

  if is_known {
    @informed_before_news(holder, previous, at)
  } else {
    prove @is_informed(start, holder)
    @never_forgets(start, previous)
  }

  prove @is_informed(previous, holder)
  sender = @who(source)
  if is_first(@events, source) and @state(source).is_newcomer_of(@state(previous)) {
    prove @start_of(sender) == source and @is_informed(source, holder)
  } else if @state(previous).listens_to(sender) {
    @state(holder).basics()
    prove not @state(holder).counts_on(:evicted(sender))
    @knows_of_start(previous, sender)
    @strangers_are_informed(holder, source)
  } else {
    lineage = @state(source).lineage()
    prove @state(previous).trusts(lineage) and not @state(previous).knows_of(sender)
    nearest = lineage.find_last_where(sponsor => @state(previous).knows_of(sponsor)) else -1
    prove @state(previous).goes_by(lineage, nearest)
      and @state(previous).listens_to(lineage[nearest])
    @was_admitted(source)
    prove @admission_of(sender) < at
    @descendant_is_accounted_for(holder, previous, source, nearest)
    @strangers_are_informed(holder, source)
  }
}

// An informed listener goes only by a sponsor who is accounted for, and the holder can't have given
// up on anyone later in the lineage, or the listener would know of them. So each of those was
// admitted by one who is accounted for.
proof fn History.descendant_is_accounted_for(
  self,
  holder: Int,
  listener: Int,
  at: Int,
  nearest: Int,
) {
  require @has(holder) and @has(listener) and @has(at) and @is_justified(holder)
  require @is_informed(listener, holder) and @has_informed_strangers(listener, holder)

  spec lineage = @state(at).lineage()

  require @state(listener).goes_by(lineage, nearest)
    and @state(listener).listens_to(lineage[nearest])
  require not @state(listener).knows_of(@who(at))
  decreases (@admission_of(@who(at)), 1)

  claim @is_accounted_for(@who(at), holder)

  admission = @admission_of(@who(at))
  @was_admitted(at)
  sponsor = @who(admission)
  @state(listener).basics()

  // The listener knows of every eviction that the holder has settled, but not of this member.
  prove not @state(holder).counts_on(:evicted(@who(at)))
  if nearest == lineage.size - 1 {
    // And it hasn't evicted this sponsor.
    prove not @state(holder).counts_on(:evicted(sponsor))
    @knows_of_start(listener, sponsor)
  } else {
    @descendant_is_accounted_for(holder, listener, admission, nearest)
  }

  @strangers_are_informed(holder, admission)
}

proof fn History.always_justified(self, at: Int) {
  require @has(at)
  decreases at
  claim @is_justified(at)

  // A founder starts by counting on nothing.
  if at < @founders { return }

  @always_justified(@events[at].previous)
  prove every fact: Fact {
    every member: Member {
      if @state(at).counts_on(fact) and @state(at).needs_word(member, fact) {
        @is_true(at, member, fact, @state(at).seen(member))
      }
    }
  } by {
    @stays_justified(at, member, fact)
  }
}

proof fn History.stays_justified(self, at: Int, member: Member, fact: Fact) {
  require @founders <= at < @events.size
  require @has(@events[at].previous) and @is_justified(@events[at].previous)
  require @state(at).counts_on(fact) and @state(at).needs_word(member, fact)
  claim @is_true(at, member, fact, @state(at).seen(member))

  unfold is_step(@events, at)
  previous = @events[at].previous
  made = @state(at).seen(member)
  @state(at).basics()
  if member == @who(at) {
    @is_shown_by(at, at, member, fact, made)
  } else if not @state(previous).counts_on(fact) {
    @word_is_true(at, member, fact, @state(at).seen(member))
  } else if @state(previous).knows_of(member) {
    prove not @state(previous).counts_on(:evicted(member))
    @passes_on(previous, at, member, fact, @state(previous).seen(member), made)
  } else {
    @strangers_are_informed(previous, at)
    @knows_of_start(at, member)
    @is_shown_by(@start_of(member), at, member, fact, made)
  }
}

// A member that's waited for knows what the holder counts on now, and it did by the time that it
// made any operation that the holder lacks, or met anyone whom the holder doesn't know.
pub proof fn History.knows_by_then(self, holder: Int, at: Int, fact: Fact) {
  require @has(holder) and @has(at)

  spec member = @who(at)

  require @state(holder).counts_on(fact) and @state(holder).needs_word(member, fact)
  require @is_current(at)
    or @state(at).seen(member) > @state(holder).seen(member)
    or not @is_no_news(at, to: holder)

  claim @state(at).knows(fact)

  @always_justified(holder)
  made = @state(holder).seen(member)
  event = @witness(holder, member, fact, made)
  @never_forgets(min(event, at), max(event, at))
}

// A member that the holder meets only at another of its events has always known it.
pub proof fn History.stranger_knows(self, holder: Int, meeting: Int, at: Int, fact: Fact) {
  require @has(holder) and @has(meeting) and @has(at) and @who(meeting) == @who(holder)
  require @state(holder).counts_on(fact)
  require @state(meeting).knows_of(@who(at)) and not @state(holder).knows_of(@who(at))
  claim @state(at).knows(fact)

  @always_justified(holder)
  @strangers_are_informed(holder, meeting)
  @never_forgets(@start_of(@who(at)), at)
}

// So has a stranger whose sponsor the holder trusts, whether or not they ever meet.
pub proof fn History.descendant_knows(self, holder: Int, at: Int, fact: Fact) {
  require @has(holder) and @has(at) and @state(holder).counts_on(fact)
  require @state(holder).trusts(@state(at).lineage()) and not @state(holder).knows_of(@who(at))
  claim @state(at).knows(fact)

  @always_justified(holder)
  nearest =
    @state(at).lineage().find_last_where(sponsor => @state(holder).knows_of(sponsor)) else -1
  @descendant_is_accounted_for(holder, holder, at, nearest)
  start = @start_of(@who(at))
  prove @is_informed(start, holder)
  @never_forgets(start, at)
}
