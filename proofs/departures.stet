// Whoever a replica takes to have left really did, and has done nothing since.

part of history

// Whether a member has ever called `evict` on itself, at a time when it could.
pub spec fn History.has_evicted_itself(self, member: Member) -> Bool {
  any event in @events {
    @has(event.previous)
      and event.call is some(call)
      and call.is_leaving_of(member, @state(event.previous))
  }
}

pub proof fn History.leaver_is_real(self, at: Int, member: Member) {
  require @has(at) and @state(at).has_left(member)
  decreases at
  claim @has_evicted_itself(member)

  prove at >= @founders

  unfold respects_leaving(@events, at)
  Event { previous, source, .. } = @events[at]
  if @state(previous).has_left(member) {
    @leaver_is_real(previous, member)
  } else if @state(source).has_left(member) {
    @leaver_is_real(source, member)
  }
}

pub proof fn History.stays_evicted(self, earlier: Int, later: Int, member: Member) {
  require @has(earlier) and @has(later) and earlier <= later and @who(earlier) == @who(later)
  claim if @state(earlier).is_evicted(member) { @state(later).is_evicted(member) }

  @never_forgets(earlier, later)
  @state(earlier).basics()
}

// A member who counts itself as evicted never makes another operation, or meets anybody new.
proof fn History.stays_out(self, earlier: Int, later: Int) {
  require @has(earlier) and @has(later) and earlier <= later and @who(earlier) == @who(later)
  decreases later
  claim @state(later).stays_out(@state(earlier))

  if earlier == later { return }
  previous = @events[later].previous
  prove later >= @founders
  prove earlier <= previous < later and @who(previous) == @who(later)

  prove @state(later).stays_out(@state(previous)) by { unfold respects_leaving(@events, later) }
  @stays_evicted(earlier, previous, @who(earlier))
  @stays_out(earlier, previous)
}

// A holder knows how many operations a leaver ever makes, and everyone whom it ever meets.
pub proof fn History.nothing_follows_leaving(self, holder: Int, at: Int) {
  require @has(holder) and @has(at) and @state(holder).has_left(@who(at))
  decreases holder
  claim @state(holder).left_after(@who(at)) is some(made) and @state(at).seen(@who(at)) <= made
  claim @is_no_news(at, to: holder)
  claim if @is_current(at) { @state(at).is_evicted(@who(at)) }

  prove holder >= @founders

  unfold is_step(@events, holder)
  unfold respects_leaving(@events, holder)
  Event { previous, source, .. } = @events[holder]
  leaver = @who(at)
  if @state(previous).left_after(leaver) == @state(holder).left_after(leaver) {
    @nothing_follows_leaving(previous, at)
  } else if @state(source).left_after(leaver) == @state(holder).left_after(leaver) {
    @nothing_follows_leaving(source, at)
  } else if at <= holder {
    @never_forgets(at, holder)
  } else {
    @state(holder).basics()
    @stays_evicted(holder, at, leaver)
    @stays_out(holder, at)
  }
}
