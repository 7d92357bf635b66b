// All that the proof about a whole group needs to know of one tracker.

part of stability

// Something that a replica can come to know, and then never forgets.
internal type Fact = seen(Stamp) | evicted(Member)

internal spec fn Tracker.knows(self, fact: Fact) -> Bool {
  opaque
  is_in(fact, @matrix.own, @roster)
}

// Whether this replica has acted on a fact as if everyone knew it, by releasing an operation's
// items or by no longer tracking an evicted member.
internal spec fn Tracker.counts_on(self, fact: Fact) -> Bool {
  opaque
  match fact {
    :seen(stamp) => @is_safe(stamp)
    :evicted(member) => @knows_of(member) and not @tracks(member)
  }
}

// Whether this replica needs a member's word before it counts on a fact. A leaver meets nobody new,
// so it matters only while an operation of its own may yet arrive.
internal spec fn Tracker.needs_word(self, member: Member, fact: Fact) -> Bool {
  match fact {
    :seen(_) => @waits_for(member)
    :evicted(_) => @tracks(member) and not @has_left(member)
  }
}

// Whether the matrix says that a member knew a fact before it had made more than this many
// operations.
internal spec fn Tracker.has_word(self, member: Member, fact: Fact, made: Int) -> Bool {
  opaque
  shows(@latest_view(member), @roster, member, fact, made) or @has_older_word(member, fact, made)
}

spec fn Tracker.has_older_word(self, member: Member, fact: Fact, made: Int) -> Bool {
  @roster.position(member) is some(column)
    and @matrix.rows.get(column) is some(some(row))
    and (shows(row.awaited, @roster, member, fact, made)
      or shows(row.confirmed, @roster, member, fact, made))
}

spec fn shows(view: View, roster: Set<Member>, member: Member, fact: Fact, made: Int) -> Bool {
  is_in(fact, view, roster) and count_of(member, view.seen, roster) <= made
}

spec fn is_in(fact: Fact, view: View, roster: Set<Member>) -> Bool {
  match fact {
    :seen(stamp) => stamp.counter <= count_of(stamp.author, view.seen, roster)
    :evicted(member) => count_of(member, view.evicted, roster) > 0
  }
}

// Whether each view that awaits confirmation, or has it, was in the earlier matrix too.
spec fn Tracker.has_no_new_older_views(self, earlier: Tracker<Item>) -> Bool {
  every column, slot in @matrix.rows {
    if slot is some(row) {
      if earlier.matrix.rows.get(column) is some(some(before)) {
        before.has_view(row.awaited) and before.has_view(row.confirmed)
      } else {
        row.awaited == View {} and row.confirmed == View {}
      }
    }
  }
}

// Whether each member has kept its column, and any newcomers come after them.
spec fn Tracker.keeps_columns(self, earlier: Tracker<Item>) -> Bool {
  every member: Member { keeps_column(earlier.roster, @roster, member) }
}

internal spec fn Tracker.keeps_leavers(self, earlier: Tracker<Item>) -> Bool {
  every member: Member {
    if earlier.has_left(member) { @left_after(member) == earlier.left_after(member) }
  }
}

// Whether this has forgotten nothing since an earlier moment, and taken nothing more from an author
// whose eviction was settled, except what's beyond a leaver's count.
internal spec fn Tracker.extends(self, earlier: Tracker<Item>) -> Bool {
  (every fact: Fact {
    if earlier.knows(fact) { @knows(fact) }
  })
    and (every fact: Fact {
      if earlier.counts_on(fact) { @counts_on(fact) }
    })
    and (every member: Member {
      if earlier.knows_of(member) { @knows_of(member) }
    })
    and (every author: Member { earlier.seen(author) <= @seen(author) })
    and @keeps_leavers(earlier)
    and every author: Member {
      if earlier.counts_on(:evicted(author)) { @has_only_uncounted_news(earlier, author) }
    }
}

// Whether an author's operations that have arrived since an earlier moment, if there are any, are
// all beyond the count that it left with.
internal spec fn Tracker.has_only_uncounted_news(
  self,
  earlier: Tracker<Item>,
  author: Member,
) -> Bool {
  @seen(author) == earlier.seen(author)
    or (@left_after(author) is some(made) and made <= earlier.seen(author))
}

// Whether this could come right after an earlier state, with news from a source.
internal spec fn Tracker.follows(self, earlier: Tracker<Item>, source: Tracker<Item>) -> Bool {
  @extends(earlier)
    and @has_members_from(earlier, source)
    and @has_words_from(earlier, source)
    and @has_grounds_since(earlier)
}

// It knows of those whom either of them did, and of nobody else but itself.
internal spec fn Tracker.has_members_from(
  self,
  earlier: Tracker<Item>,
  source: Tracker<Item>,
) -> Bool {
  every member: Member {
    @knows_of(member) == (earlier.knows_of(member) or source.knows_of(member) or member == @me())
  }
}

// It makes up nothing about the other members.
internal spec fn Tracker.has_words_from(
  self,
  earlier: Tracker<Item>,
  source: Tracker<Item>,
) -> Bool {
  every member: Member {
    every fact: Fact {
      every made: Counter {
        if @has_word(member, fact, made) and member != @me() {
          earlier.has_word(member, fact, made) or source.has_word(member, fact, made)
        }
      }
    }
  }
}

// It starts to count on a fact only with the word of everyone it waits for, and when all that they
// made before they knew the fact is here.
internal spec fn Tracker.has_grounds_since(self, earlier: Tracker<Item>) -> Bool {
  every fact: Fact {
    if @counts_on(fact) and not earlier.counts_on(fact) {
      every member: Member {
        if @needs_word(member, fact) { @has_word(member, fact, @seen(member)) }
      }
    }
  }
}

// It makes up no vote.
internal spec fn Tracker.has_votes_from(
  self,
  earlier: Tracker<Item>,
  source: Tracker<Item>,
) -> Bool {
  every vote: Vote {
    if @has_vote(vote) { earlier.has_vote(vote) or source.has_vote(vote) }
  }
}

// It makes up no leaver, and no leaver's count.
internal spec fn Tracker.has_leavers_from(
  self,
  earlier: Tracker<Item>,
  source: Tracker<Item>,
) -> Bool {
  every member: Member {
    @left_after(member) == earlier.left_after(member)
      or @left_after(member) == source.left_after(member)
  }
}

// Once it counts itself as evicted, it makes no operation and meets nobody new.
internal spec fn Tracker.stays_out(self, earlier: Tracker<Item>) -> Bool {
  if earlier.is_evicted(earlier.me()) {
    @seen(earlier.me()) == earlier.seen(earlier.me())
      and every member: Member { @knows_of(member) == earlier.knows_of(member) }
  }
}

// Whether this is a newcomer that starts from a sponsor's state.
internal spec fn Tracker.is_newcomer_of(self, sponsor: Tracker<Item>) -> Bool {
  not sponsor.knows_of(@me())
    and @seen(@me()) == 0
    and @follows(sponsor, sponsor)
    and @lineage() == sponsor.lineage() + [sponsor.me()]
}

// Whether two states are of one member, with the same sponsors.
internal spec fn Tracker.is_same_member(self, other: Tracker<Item>) -> Bool {
  @me() == other.me() and @lineage() == other.lineage()
}

// Whether this may take news from a sender, in its own right or through its sponsors.
internal spec fn Tracker.is_open_to(self, sender: Tracker<Item>) -> Bool {
  if @knows_of(sender.me()) { @listens_to(sender.me()) } else { @trusts(sender.lineage()) }
}

// What's true of any tracker.
internal proof fn Tracker.basics(self) {
  claim @knows_of(@me()) and @tracks(@me())
  claim every fact: Fact {
    if @counts_on(fact) { @knows(fact) }
  }

  claim every member: Member {
    @counts_on(:evicted(member)) == (@knows_of(member) and not @tracks(member))
      and @knows(:evicted(member)) == @is_evicted(member)
      and (@is_evicted(member) or not @has_left(member))
      and (@knows_of(member) or (@seen(member) == 0 and not @tracks(member)))
  }

  claim every stamp: Stamp {
    @counts_on(:seen(stamp)) == @is_safe(stamp)
      and @knows(:seen(stamp)) == (stamp.counter <= @seen(stamp.author))
  }

  claim every fact: Fact {
    every made: Counter {
      if @has_word(@me(), fact, made) { @knows(fact) and @seen(@me()) <= made }
    }
  }
}

internal proof fn Tracker.blank_has_no_facts(self) {
  require @is_blank()
  claim every member: Member { @seen(member) == 0 }
  claim every fact: Fact { not @counts_on(fact) }
  claim every member: Member {
    every fact: Fact {
      every made: Counter { not @has_word(member, fact, made) }
    }
  }
}

internal proof fn Tracker.refusing_follows(self, earlier: Tracker<Item>, sender: Member) {
  require identical(self, earlier)
    or @has_only_evicted(earlier, @me())
    or @has_only_evicted(earlier, sender)
  claim @follows(earlier, earlier)
}

internal proof fn Tracker.admitting_follows(self, earlier: Tracker<Item>, newcomer: Tracker<Item>) {
  require @me() == earlier.me() and not earlier.knows_of(newcomer.me())
  require newcomer.lineage() == earlier.lineage() + [earlier.me()]
  require @has_only_admitted(earlier, newcomer.me())
    and newcomer.has_only_admitted(earlier, newcomer.me())
  require @keeps_columns(earlier) and @has_no_new_older_views(earlier)
  require newcomer.keeps_columns(earlier) and newcomer.has_no_new_older_views(earlier)
  require @keeps_leavers(earlier) and newcomer.keeps_leavers(earlier)
  claim newcomer.is_newcomer_of(earlier) and @follows(earlier, newcomer)

  @admitted_words(earlier, newcomer.me())
  newcomer.admitted_words(earlier, newcomer.me())
  prove @has_words_from(earlier, newcomer)
}

proof fn Tracker.admitted_words(self, earlier: Tracker<Item>, newcomer: Member) {
  require @has_only_admitted(earlier, newcomer)
  require @keeps_columns(earlier) and @has_no_new_older_views(earlier)
  claim every member: Member {
    every fact: Fact {
      every made: Counter {
        if @has_word(member, fact, made) and member != newcomer {
          earlier.has_word(member, fact, made)
        }
      }
    }
  }
}

internal proof fn Tracker.absorbing_follows(
  self,
  earlier: Tracker<Item>,
  sender: Tracker<Item>,
  report: Report,
) {
  require report.is_from(sender) and @has_absorbed(earlier, report) and @keeps_leavers(earlier)
  require @keeps_columns(earlier) and @has_no_new_older_views(earlier)
  require every author: Member { earlier.seen(author) <= @seen(author) }
  require every author: Member {
    if earlier.knows_of(author) and not earlier.tracks(author) {
      @has_only_uncounted_news(earlier, author)
    }
  }

  claim @follows(earlier, sender)

  @absorbed_words(earlier, sender, report)
}

proof fn Tracker.absorbed_words(
  self,
  earlier: Tracker<Item>,
  sender: Tracker<Item>,
  report: Report,
) {
  require report.is_from(sender) and @has_heard(earlier, report)
  require @keeps_columns(earlier) and @has_no_new_older_views(earlier)
  claim @has_words_from(earlier, sender)

  prove every member: Member {
    every fact: Fact {
      every made: Counter {
        if @has_word(member, fact, made) and member != @me() {
          earlier.has_word(member, fact, made) or sender.has_word(member, fact, made)
        }
      }
    }
  } by {
    if @has_older_word(member, fact, made) { @older_word_carries_over(earlier, member, fact, made) }
  }
}

proof fn Tracker.older_word_carries_over(
  self,
  earlier: Tracker<Item>,
  member: Member,
  fact: Fact,
  made: Int,
) {
  require @keeps_columns(earlier) and @has_no_new_older_views(earlier)
  require @has_older_word(member, fact, made)
  claim earlier.has_word(member, fact, made)
}

// What it is to be outvoted, in the terms of `members`.
internal proof fn Tracker.outvoted_by_members(self, target: Member, gone: [Member]) {
  require @is_outvoted(target, gone)

  spec left = @members().filter(member => not gone.has(member))
  claim 2 * left.count(voter => @is_against(voter, target)) > left.size

  everyone = @roster.keys()
  filters_combine(everyone, member => not @is_evicted(member), member => not gone.has(member))
  filter_same(
    everyone,
    member => not @is_evicted(member) and not gone.has(member),
    member => @has_member(member) and not gone.has(member),
  )
  filters_combine(
    everyone,
    member => @has_member(member) and not gone.has(member),
    voter => @is_against(voter, target),
  )
  filter_same(
    everyone,
    member => @has_member(member) and not gone.has(member) and @is_against(member, target),
    voter => @is_against(voter, target) and not gone.has(voter),
  )
}

proof fn filters_combine(members: [Member], first: fn(Member) -> Bool, second: fn(Member) -> Bool) {
  claim identical(
    members.filter(first).filter(second),
    members.filter(member => first(member) and second(member)),
  )

  if members.size > 0 { filters_combine(members[..members.size - 1], first, second) }
}
