// A member's lineage names those who really admitted it, and each other.

part of history

// The event at which a newcomer's sponsor had just admitted it.
spec fn History.admission_of(self, newcomer: Member) -> Int { @start_of(newcomer) + 1 }

proof fn History.was_admitted(self, at: Int) {
  require @has(at) and @state(at).lineage().size > 0

  spec start = @start_of(@who(at))
  spec admission = @admission_of(@who(at))

  claim @has(start) and @has(admission) and 0 <= @start_of(@who(admission)) < start
  claim @state(at).lineage() == @state(admission).lineage() + [@who(admission)]
  claim @is_no_news(start, to: admission) and @state(admission).knows_of(@who(at))
  claim @events[admission].source == start
    and @has(@events[admission].previous)
    and @state(start).is_newcomer_of(@state(@events[admission].previous))

  @never_forgets(start, at)
  prove start >= @founders
  unfold is_step(@events, start)
  unfold is_acknowledged(@events, start)
  unfold is_step(@events, admission)
}

// A member never goes by itself for a stranger, since it knows whom it admitted.
pub proof fn History.remembers_admissions(self, holder: Int, at: Int, nearest: Int) {
  require @has(holder) and @has(at) and @is_current(holder)

  spec lineage = @state(at).lineage()

  require @state(holder).goes_by(lineage, nearest) and not @state(holder).knows_of(@who(at))
  decreases lineage.size

  claim lineage[nearest] != @who(holder)

  admission = @admission_of(@who(at))
  @was_admitted(at)
  if @who(admission) == @who(holder) {
    @never_forgets(admission, holder)
  } else if nearest < lineage.size - 1 {
    @remembers_admissions(holder, admission, nearest)
  }
}
