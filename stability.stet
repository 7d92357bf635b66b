// Decides when a replica can forget deletion markers and old operations, by tracking what it knows
// that the other members have seen.
//
// It does no input or output. The program carries stamps and reports between its replicas, and they
// may be lost, repeated or late.

pub module

must only panic explicitly

part tracker/accepting, tracker/counting, tracker/items, tracker/membership, tracker/reports
part tracker/votes, tracker/terms, proofs/facts

import bytes { Bytes }
import json { Json }
import ./src/delays
import ./src/leavers { Leavers, News }
import ./src/matrix { Matrix }
import ./src/member as membership
import ./src/row { View }
import ./src/shelf { Shelf }
import ./src/vector { Column, Vector }

pub type Member = membership.Member
pub type Reason = delays.Reason
pub type Counter = vector.Counter

// Names one operation. Each author numbers its own, from 1.
pub data Stamp { author: Member, counter: Counter } where counter >= 1

pub Stamp is Json, Bytes

Stamp is Shown {
  fn text(self) -> Text { "{@author}:{@counter}" }
}

// Whether the program should apply an operation that has arrived.
pub type Arrival = new | duplicate

pub type Refusal =
  | not_a_founder(Text)
  | name_taken(Text)
  | unknown_member(Member)
  | evicted(Member)
  | must_rejoin
  | out_of_order(expected: Stamp)
  | not_received(Stamp)
  | already_released(Stamp)
  | cut_off

Refusal is Shown {
  fn text(self) -> Text {
    match self {
      :not_a_founder(name) => "{name} isn't one of the founders"
      :name_taken(name) => "there is already a member called {name}"
      :unknown_member(member) => "no member has told this replica about {member}"
      :evicted(member) => "{member} was evicted, and has to rejoin from a fresh copy"
      :must_rejoin => "this replica is no longer a member, and has to rejoin from a fresh copy"
      :out_of_order(expected) => "operation {expected} has to arrive first"
      :not_received(stamp) => "operation {stamp} hasn't been received"
      :already_released(stamp) => "the items of operation {stamp} have already been released"
      :cut_off =>
        "half or more of the members are silent, so this replica may be the one that's cut off"
    }
  }
}

// One replica's knowledge of its group, and the items that it's waiting to forget.
pub type Tracker<Item: Owned> {
  // Everyone who has ever been a member, in the order of the matrix's columns.
  roster: Set<Member>,
  matrix: Matrix,
  // The held items, by their operation's author.
  shelves: List<Shelf<Item>>,
  // The chain of sponsors from a founder to this replica.
  sponsors: List<Member>,
  // The votes that were cast here or have arrived, in that order. Some may have lapsed since.
  known_votes: Set<Vote> = Set(),
}
  claim @matrix.rows.size == @roster.size and @shelves.size == @roster.size
  claim @matrix.is_consistent()
  claim @matrix.leavers.agree_with(@matrix.me, @matrix.own)
  claim every sponsor in @sponsors {
    @roster.position(sponsor) is some(column) and column < @matrix.me
  }
  claim every vote in @known_votes { vote.is_among(@roster) }
  // Every current member is known to have seen all that's behind the safe point.
  claim every member in 0..@roster.size {
    @matrix.own.has_evicted(member) or not @matrix.is_stale(member)
  }
  // An item is held only for an operation that has arrived, and whose items haven't been released.
  claim every author, shelf in @shelves {
    shelf.is_between(@matrix.safe.at(author), @matrix.own.seen.at(author))
  }
  // The safe point never moves backward.
  claim every pub method {
    every stamp: Stamp {
      if (old self).is_safe(stamp) { @is_safe(stamp) }
    }
  }
  // No other call loses or adds an item.
  claim every pub method except [hold, release] { are_same_items(@shelves, old @shelves) }
  // What has arrived stays arrived, so no operation is :new twice, and no stamp is made twice.
  claim every pub method {
    @me() == (old self).me()
      and @sponsors == old @sponsors
      and every author: Member { @seen(author) >= (old self).seen(author) }
  }
  // News of another member goes only into the latest view of it.
  claim every pub method {
    @keeps_columns(old self) and @has_no_new_older_views(old self)
  }
  // A call that takes no report and admits nobody is a step that the proof about a group covers.
  claim every pub method except [absorb, receive_state, admit] { @follows(old self, old self) }
  // An eviction is for good.
  claim every pub method {
    every member: Member {
      if (old self).is_evicted(member) { @is_evicted(member) }
    }
  }
  // No other call takes anybody to have left, or forgets who has.
  claim every pub method except [evict, absorb, receive_state] {
    @matrix.has_same_leavers(old @matrix)
  }
  // A release notes what a leaver had, as it settles that one's eviction.
  claim every pub method except [evict, absorb, receive_state, release] {
    @matrix.leavers == old @matrix.leavers
  }
  // No other call loses or adds a vote.
  claim every pub method except [give_up, absorb, receive_state] {
    identical(@known_votes, old @known_votes)
  }
  // A vote that has lapsed never stands again.
  claim every pub method {
    every vote: Vote {
      if vote.is_among(old @roster) and @could_stand(vote) { (old self).could_stand(vote) }
    }
  }

pub Tracker<Item: Json + Copy + Owned> is Json
pub Tracker<Item: Bytes<For> + Copy + Owned> is Bytes

// Starts a new group. Each founder calls this once, with the same group and founders. No two
// founders may have one name.
pub fn Tracker.new(group: Str, me: Str, founders: [Str]) -> Tracker<Item> fails Refusal {
  claim if succeeds { result.me().name == me and result.is_blank() }

  // Each founder is a member of its own, and no two have one name.
  claim if succeeds {
    result.roster.size == founders.size and founders.all_distinct(name => name)
  }

  claim if not founders.has(me) {
    fails :not_a_founder(_)
  } else if not founders.all_distinct(name => name) {
    fails :name_taken(_)
  } else {
    succeeds
  }

  roster = Set.of(membership.founders_of(group, founders))
  column = roster.keys().find_where(member => member.name == me) else fail Refusal.not_a_founder(me)
  if membership.first_repeated(founders) is some(name) { fail Refusal.name_taken(name) }
  shelves = List.filled_by(roster.size, _ => Shelf<Item>.new())
  Tracker { roster, matrix: Matrix.new(column, roster.size), shelves, sponsors: [] }
}

pub fn Tracker.me(self) -> Member { @roster.key_at(@matrix.me) }

// How many of an author's operations have arrived here.
pub fn Tracker.seen(self, author: Member) -> Counter {
  if @roster.position(author) is some(column) { @matrix.own.seen.at(column) } else { 0 }
}

// How many of an author's operations a reader is known to have seen. It's none if the reader isn't
// a current member.
pub fn Tracker.seen_by(self, reader: Member, author: Member) -> Counter? {
  claim (result is not none) == (@knows_of(reader) and not @is_evicted(reader))
  claim if result is some(count) { count == @heard_seen(reader, author) }

  if @is_evicted(reader) { return none }
  view = try @matrix.view_of(try @roster.position(reader))
  if @roster.position(author) is some(column) { view.seen.at(column) } else { 0 }
}

// Numbers a new operation of this replica's. Send the stamp along with the operation.
pub fn Tracker.stamp(edit self) -> Stamp fails Refusal {
  claim fails == (old self).is_evicted(@me())
  claim if fails { identical(self, old self) }
  claim if succeeds {
    result.author == @me() and @has_only_received(old self, result)
  }

  @check_still_member()
  counter =
    @matrix.own.seen.at(@matrix.me).checked_add(1) else panic("no member makes 2^63 operations")
  @matrix.see(@matrix.me, counter)
  Stamp { author: @me(), counter }
}

// Records an operation's arrival. Apply the operation only if this returns :new. Each author's
// operations have to be received in order. The sender is the member who passed this one on, who
// needn't be its author. An evicted member's operations are still accepted from current members,
// and so are any that a leaver's last report didn't count.
pub fn Tracker.receive(edit self, stamp: Stamp, sender: Member) -> Arrival fails Refusal {
  spec is_known = stamp.counter <= (old self).seen(stamp.author)
  spec is_next = stamp.counter == (old self).seen(stamp.author) + 1
    and ((old self).tracks(stamp.author) or (old self).is_done_with(stamp.author))
    and stamp.author != (old self).me()
    and sender != (old self).me()

  claim if (old self).refuses_all_from(sender) { fails and identical(self, old self) }
  claim succeeds == ((old self).listens_to(sender) and (is_known or is_next))
  claim if succeeds and is_known { result == :duplicate and identical(self, old self) }
  claim if succeeds and not is_known { result == :new and @has_only_received(old self, stamp) }
  claim if fails :must_rejoin {
    @has_only_evicted(old self, @me())
  } else if fails {
    identical(self, old self)
  }

  // It drops out only if it's shown an operation that it once had.
  claim if @is_evicted(@me()) and not (old self).is_evicted(@me()) {
    not is_known and (stamp.author == @me() or sender == @me())
  }

  @check_sender(sender)
  author = @column_of(stamp.author)
  seen = @matrix.own.seen.at(author)
  if stamp.counter <= seen { return :duplicate }

  // We once had this operation, so this replica has been restored from an old save.
  if stamp.author == @me() or sender == @me() { @drop_out() }
  if @is_too_late_for_next(author, left_after: @matrix.leavers.made_by(author)) {
    fail Refusal.evicted(stamp.author)
  }

  if stamp.counter > seen + 1 {
    fail Refusal.out_of_order(Stamp { ..stamp, counter: seen + 1 })
  }

  @matrix.see(author, stamp.counter)
  :new
}
