// Whatever a matrix says of a member was true of that member at some event.

part of history

pub spec fn History.has(self, at: Int) -> Bool { 0 <= at < @events.size }

pub spec fn History.state(self, at: Int) -> Replica {
  require @has(at)

  @events[at].tracker
}

// The member whose state an event is.
pub spec fn History.who(self, at: Int) -> Member {
  require @has(at)

  @events[at].tracker.me()
}

// Whether an event is its member's state now.
pub spec fn History.is_current(self, at: Int) -> Bool {
  require @has(at)

  is_latest(@events, at, @events.size)
}

// Whether everyone who was known of at one event is known of at another.
pub spec fn History.is_no_news(self, news: Int, to: Int) -> Bool {
  require @has(news) and @has(to)

  every member: Member {
    if @state(news).knows_of(member) { @state(to).knows_of(member) }
  }
}

// A member's later states extend its earlier ones.
pub proof fn History.never_forgets(self, earlier: Int, later: Int) {
  require @has(earlier) and @has(later) and earlier <= later and @who(earlier) == @who(later)
  decreases later
  claim @state(later).extends(@state(earlier))
  claim @state(later).is_same_member(@state(earlier))

  if earlier == later { return }
  unfold is_step(@events, later)
  @never_forgets(earlier, @events[later].previous)
}

// Where a member's first event is.
spec fn History.start_of(self, member: Member) -> Int {
  opaque

  claim if @has(result) { @who(result) == member and is_first(@events, result) }
  claim every at in 0..@events.size {
    if @who(at) == member {
      0 <= result <= at and (result == at) == is_first(@events, at)
    }
  }

  @events.find_where(event => event.tracker.me() == member) else -1
}

// Whoever knows of a member also knows of everyone whom that member knew of at its start.
proof fn History.knows_of_start(self, at: Int, member: Member) {
  require @has(at) and @state(at).knows_of(member)

  spec start = @start_of(member)

  decreases at

  claim @has(start) and @is_no_news(start, to: at) and @state(start).seen(member) == 0

  if at < @founders {
    prove 0 <= start < @founders
    return
  }

  unfold is_step(@events, at)
  Event { previous, source, .. } = @events[at]
  if @state(previous).knows_of(member) {
    @knows_of_start(previous, member)
  } else if @state(source).knows_of(member) {
    @knows_of_start(source, member)
  }
}

// Whether an event bears out a holder's word: the member knew the fact by then, had made no more
// operations than that, and knew of nobody whom the holder doesn't.
spec fn History.bears_out(
  self,
  event: Int,
  holder: Int,
  member: Member,
  fact: Fact,
  made: Int,
) -> Bool {
  opaque
  @has(event)
    and @has(holder)
    and @who(event) == member
    and @state(event).knows(fact)
    and @state(event).seen(member) <= made
    and @is_no_news(event, to: holder)
}

// The first event that bears out a holder's word, if any does.
spec fn History.witness(self, holder: Int, member: Member, fact: Fact, made: Int) -> Int {
  opaque
  range_list(0, @events.size).first_where(event => @bears_out(event, holder, member, fact, made))
    else -1
}

spec fn History.is_true(self, holder: Int, member: Member, fact: Fact, made: Int) -> Bool {
  @bears_out(@witness(holder, member, fact, made), holder, member, fact, made)
}

proof fn History.is_shown_by(self, event: Int, holder: Int, member: Member, fact: Fact, made: Int) {
  require @has(event) and @has(holder) and @who(event) == member
  require @state(event).knows(fact) and @state(event).seen(member) <= made
  require @is_no_news(event, to: holder)
  claim @is_true(holder, member, fact, made)

  prove range_list(0, @events.size)[event] == event
}

// A true word stays true for a holder who knows of more members.
proof fn History.passes_on(
  self,
  from: Int,
  to: Int,
  member: Member,
  fact: Fact,
  made: Int,
  more: Int,
) {
  require @has(from) and @has(to) and @is_no_news(from, to) and made <= more
  require @is_true(from, member, fact, made)
  claim @is_true(to, member, fact, more)
}

proof fn History.word_is_true(self, at: Int, member: Member, fact: Fact, made: Counter) {
  require @has(at) and @state(at).has_word(member, fact, made)
  decreases at
  claim @is_true(at, member, fact, made)

  if member == @who(at) {
    @is_shown_by(at, at, member, fact, made)
  } else if at < @founders {
    // A founder starts with no word of anyone.
    @state(at).blank_has_no_facts()
  } else {
    unfold is_step(@events, at)
    Event { previous, source, .. } = @events[at]
    from = if @state(previous).has_word(member, fact, made) { previous } else { source }
    @word_is_true(from, member, fact, made)
    @passes_on(from, at, member, fact, made, made)
  }
}

pub proof fn History.word_holds_now(self, holder: Int, at: Int, fact: Fact, made: Counter) {
  require @has(holder) and @has(at) and @is_current(at)
  require @state(holder).has_word(@who(at), fact, made)
  claim @state(at).knows(fact)

  @word_is_true(holder, @who(at), fact, made)
  event = @witness(holder, @who(at), fact, made)
  @never_forgets(event, at)
}
