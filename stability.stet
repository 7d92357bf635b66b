// Decides when a replica can forget deletion markers and old operations, by tracking what it knows
// that the other members have seen.
//
// It does no input or output. The program carries stamps and reports between its replicas, and they
// may be lost, repeated or late.

pub module

must only panic explicitly

import bytes { Bytes }
import json { Json }
import ./src/delays
import ./src/matrix { Matrix }
import ./src/member as membership
import ./src/row { View }
import ./src/shelf { Shelf }
import ./src/vector { Column }

pub type Member = membership.Member
pub type Reason = delays.Reason
pub type Counter = vector.Counter

// Names one operation. Each author numbers its own, from 1.
pub data Stamp { author: Member, counter: Counter } where counter >= 1

pub Stamp is Json, Bytes

Stamp is Shown {
  fn text(self) -> Text { "{@author}:{@counter}" }
}

// Whether the program should apply an operation that has arrived.
pub type Arrival = new | duplicate

// A current member that is holding up this many items.
pub data Holdout { member: Member, reason: Reason, items: Int }

pub type Refusal =
  | not_a_founder(Text)
  | name_taken(Text)
  | unknown_member(Member)
  | evicted(Member)
  | must_rejoin
  | out_of_order(expected: Stamp)
  | not_received(Stamp)
  | already_released(Stamp)

Refusal is Shown {
  fn text(self) -> Text {
    match self {
      :not_a_founder(name) => "{name} isn't one of the founders"
      :name_taken(name) => "there is already a member called {name}"
      :unknown_member(member) => "no member has told this replica about {member}"
      :evicted(member) => "{member} was evicted, and has to rejoin from a fresh copy"
      :must_rejoin => "this replica is no longer a member, and has to rejoin from a fresh copy"
      :out_of_order(expected) => "operation {expected} has to arrive first"
      :not_received(stamp) => "operation {stamp} hasn't been received"
      :already_released(stamp) => "the items of operation {stamp} have already been released"
    }
  }
}

// The message in which one member tells another what it knows about everyone.
pub type Report {
  // Everyone whom the sender has heard of. So nobody can learn what a sponsor has seen, even
  // secondhand, without learning whom that sponsor had admitted by then.
  roster: Set<Member>,
  sender_column: Column,
  // The latest view of each member that the sender knows of, including its own.
  views: List<View?>,
}
  claim @views.size == @roster.size
  claim @sender_column < @views.size and @views[@sender_column] is not none

pub Report is Json, Bytes

pub fn Report.sender(self) -> Member { @roster.key_at(@sender_column) }

fn Report.sender_view(self) -> read View {
  @views[@sender_column] else panic("a report has its sender's view")
}

fn Report.view_of(self, member: Member) -> read View? { @views[try @roster.position(member)] }

// The last operation that the sender had from each author.
fn Report.latest_stamps(self) -> List<Stamp> {
  var stamps = List<Stamp>()
  for column in 0..@roster.size {
    counter = @sender_view().seen.at(column)
    if counter > 0 {
      stamps.push(Stamp { author: @roster.key_at(column), counter })
    }
  }

  stamps
}

fn Report.evicts(self, member: Member) -> Bool {
  @roster.position(member) is some(column) and @sender_view().has_evicted(column)
}

// One replica's knowledge of its group, and the items that it's waiting to forget.
pub type Tracker<Item: Owned> {
  // Everyone who has ever been a member, in the order of the matrix's columns.
  roster: Set<Member>,
  matrix: Matrix,
  // The held items, by their operation's author.
  shelves: List<Shelf<Item>>,
  // The chain of sponsors from a founder to this replica.
  sponsors: List<Member>,
}
  claim @matrix.rows.size == @roster.size and @shelves.size == @roster.size

pub Tracker<Item: Json + Copy + Owned> is Json
pub Tracker<Item: Bytes<For> + Copy + Owned> is Bytes

// Starts a new group. Each founder calls this once, with the same group and founders.
pub fn Tracker.new(group: Str, me: Str, founders: [Str]) -> Tracker<Item> fails Refusal {
  roster = Set.of(membership.founders_of(group, founders))
  column = roster.keys().find_where(member => member.name == me) else fail Refusal.not_a_founder(me)
  shelves = List.filled_by(roster.size, _ => Shelf<Item>.new())
  Tracker { roster, matrix: Matrix.new(column, roster.size), shelves, sponsors: [] }
}

pub fn Tracker.me(self) -> Member { @roster.key_at(@matrix.me) }

// The current members as far as this replica knows.
pub fn Tracker.members(self) -> List<Member> {
  @roster.keys().filter(member => not @is_evicted(member))
}

// Whether this replica knows that a member has been evicted.
pub fn Tracker.is_evicted(self, member: Member) -> Bool {
  @roster.position(member) is some(column) and @matrix.own.has_evicted(column)
}

// How many of an author's operations have arrived here.
pub fn Tracker.seen(self, author: Member) -> Counter {
  if @roster.position(author) is some(column) { @matrix.own.seen.at(column) } else { 0 }
}

// How many of an author's operations a reader is known to have seen. It's none if the reader isn't
// a current member.
pub fn Tracker.seen_by(self, reader: Member, author: Member) -> Counter? {
  if @is_evicted(reader) { return none }
  view = try @matrix.view_of(try @roster.position(reader))
  if @roster.position(author) is some(column) { view.seen.at(column) } else { 0 }
}

// Numbers a new operation of this replica's. Send the stamp along with the operation.
pub fn Tracker.stamp(edit self) -> Stamp fails Refusal {
  @check_still_member()
  counter =
    @matrix.own.seen.at(@matrix.me).checked_add(1) else panic("no member makes 2^63 operations")
  @matrix.see(@matrix.me, counter)
  Stamp { author: @me(), counter }
}

// Records an operation's arrival. Apply the operation only if this returns :new. Each author's
// operations have to be received in order. The sender is the member who passed this one on, who
// needn't be its author. An evicted member's operations are still accepted from current members.
pub fn Tracker.receive(edit self, stamp: Stamp, sender: Member) -> Arrival fails Refusal {
  claim if fails { identical(self, old self) or @is_evicted(@me()) }

  @check_sender(sender)
  author = @column_of(stamp.author)
  seen = @matrix.own.seen.at(author)
  if stamp.counter <= seen { return :duplicate }

  // We once had this operation, so this replica has been restored from an old save.
  if stamp.author == @me() or sender == @me() { @drop_out() }
  @check_not_settled(stamp.author)
  if stamp.counter > seen + 1 {
    fail Refusal.out_of_order(Stamp { ..stamp, counter: seen + 1 })
  }

  @matrix.see(author, stamp.counter)
  :new
}

// What this replica knows about every member, itself included. Send one to some other member now
// and then, even if this replica makes no operations.
pub fn Tracker.report(self) -> Report {
  views = List<View?>.filled_by(@roster.size, member => @matrix.view_of(member))
  Report { roster: @roster, sender_column: @matrix.me, views }
}

// Learns what a report's sender knew, both firsthand and from others, including who has joined and
// who has been evicted. If it says that this replica is out, this fails with :must_rejoin.
pub fn Tracker.absorb(edit self, report: Report) fails Refusal {
  claim if fails { identical(self, old self) or @is_evicted(@me()) }

  @check_sender(report.sender())
  if report.evicts(@me()) or @is_stranded(report) or @has_lost_state(report) { @drop_out() }

  columns = @enroll_all(report.roster)
  for theirs, slot in report.views {
    if report.sender_view().has_evicted(theirs) { @matrix.evict(columns[theirs]) }
    if slot is some(view) { @matrix.hear(columns[theirs], view.renumbered(columns)) }
  }
}

// For replicas that send their whole data instead of operations, along with a report made at the
// same moment. This absorbs the report, and counts every operation that its sender had as received.
// Merge the data only if it succeeds.
pub fn Tracker.receive_state(edit self, report: Report) fails Refusal {
  claim if fails { identical(self, old self) or @is_evicted(@me()) }

  @check_sender(report.sender())
  arrivals = report.latest_stamps().filter(stamp => stamp.counter > @seen(stamp.author))
  for stamp in arrivals { @check_not_settled(stamp.author) }
  @absorb(report)
  for stamp in arrivals { @matrix.see(@enroll(stamp.author), stamp.counter) }
}

// Keeps an item, such as a deletion marker's key, until its operation is safe to forget. An
// operation may have any number of items. Hold them before the next release.
pub fn Tracker.hold(edit self, stamp: Stamp, take item: Item) fails Refusal {
  claim succeeds == (stamp.counter <= @seen(stamp.author) and not @is_safe(stamp))
  claim if fails { identical(self, old self) }

  if stamp.counter > @seen(stamp.author) { fail Refusal.not_received(stamp) }

  // Otherwise a late copy of an operation could have its item released a second time.
  if @is_safe(stamp) { fail Refusal.already_released(stamp) }
  @shelves[@column_of(stamp.author)].add(stamp.counter, item)
}

// Moves the safe point as far as it can go, and gives back the items that are now behind it. Each
// author's items come in the order of their operations.
pub fn Tracker.release(edit self) -> List<Item> {
  @matrix.advance()
  var released = List<Item>()
  for author in 0..@shelves.size {
    released.append(@shelves[author].take_through(@matrix.safe.at(author)))
  }

  released
}

// How many items are being held.
pub fn Tracker.held_count(self) -> Int {
  var total = 0
  for shelf in @shelves {
    total = total.checked_add(shelf.items.size) else panic("the held items fit in memory")
  }

  total
}

// How many of each author's operations were safe to forget at the last release.
pub fn Tracker.safe_point(self) -> Map<Member, Counter> {
  var point = Map<Member, Counter>()
  for author in 0..@roster.size { point[@roster.key_at(author)] = @matrix.safe.at(author) }
  point
}

// Whether an operation is behind the safe point.
pub fn Tracker.is_safe(self, stamp: Stamp) -> Bool {
  @roster.position(stamp.author) is some(author) and stamp.counter <= @matrix.safe.at(author)
}

// Who is holding up the items that a release wouldn't return now, with the largest counts first. A
// member is listed once for each of its reasons.
pub fn Tracker.holdouts(self) -> List<Holdout> {
  var waiting = Map<Column, List<Counter>>()
  for author, shelf in @shelves { waiting[author] = shelf.counters() }
  @holdouts_among(waiting)
}

// Who is keeping one operation from becoming safe. It counts as one item, whatever is held for it.
pub fn Tracker.holdouts_for(self, stamp: Stamp) -> List<Holdout> fails Refusal {
  if stamp.counter > @seen(stamp.author) { fail Refusal.not_received(stamp) }
  @holdouts_among(Map.of_pairs([(@column_of(stamp.author), [stamp.counter])]))
}

fn Tracker.holdouts_among(self, take waiting: Map<Column, List<Counter>>) -> List<Holdout> {
  var matrix = copy @matrix
  matrix.advance()
  for author, edit counters in waiting {
    counters.retain(counter => counter > matrix.safe.at(author))
  }

  var holdouts = delays.count(matrix, waiting).map((delay, items) => {
    if delay.member >= @roster.size { panic("each row belongs to a member of the roster") }
    Holdout { member: @roster.key_at(delay.member), reason: delay.reason, items }
  })

  holdouts.sort_with((a, b) => a.items > b.items)
  holdouts
}

// Sponsors a newcomer, and returns its tracker, which holds the same items as this one. Hand that
// to one replica, along with a copy of the data as it is now. The other members learn of the
// newcomer from reports.
pub fn Tracker.admit<Item: Owned + Copy>(edit self, name: Str) -> Tracker<Item> fails Refusal {
  claim if fails { identical(self, old self) }

  // The newcomer has never been a member, and starts with all that its sponsor has.
  claim if succeeds {
    not (old @roster).has(result.me()) and @roster.has(result.me())
  }

  claim if succeeds {
    result.matrix.own == @matrix.own and result.matrix.safe == @matrix.safe
  }

  claim if succeeds {
    identical(result.roster, @roster) and identical(result.shelves, @shelves)
  }

  @check_still_member()
  if @members().any(member => member.name == name) { fail Refusal.name_taken(name) }
  member = membership.sponsored_by(@me(), @roster.size, name)
  if @roster.has(member) {
    panic("two incarnations of one name don't get the same fingerprint")
  }

  column = @enroll(member)
  @matrix.hear(column, @matrix.own)
  var newcomer = copy self
  newcomer.matrix.hand_to(column)
  newcomer.sponsors.push(@me())
  newcomer
}

// Evicts a member for good, and refuses whatever it sends from now on. The others learn of that
// from reports, and what the member was holding up is released once they all have. To leave the
// group, a replica hands over its operations, evicts itself, and sends a last report.
pub fn Tracker.evict(edit self, member: Member) fails Refusal {
  claim if succeeds { @is_evicted(member) } else { identical(self, old self) }

  @check_still_member()
  @matrix.evict(@column_of(member))
}

// Whether a sponsor of ours was evicted before anyone heard whom it had admitted. Once that
// eviction is settled, the report's sender will never accept this replica.
fn Tracker.is_stranded(self, report: Report) -> Bool {
  if report.roster.has(@me()) { return false }
  @sponsors.last_where(sponsor => report.roster.has(sponsor)) is some(nearest)
    and report.view_of(nearest) is none
}

// Whether the others believe that we know more than we do, as after a restore from an old save.
// They may have forgotten what we now lack, and we would use the same stamps again.
fn Tracker.has_lost_state(self, report: Report) -> Bool {
  me = report.roster.position(@me()) else return false
  made = @seen(@me())
  if report.views.any(slot => slot is some(view) and view.seen.at(me) > made) { return true }

  believed = report.views[me] else return false
  for column in 0..report.roster.size {
    member = report.roster.key_at(column)
    if believed.seen.at(column) > @seen(member) { return true }
    if believed.has_evicted(column) and not @is_evicted(member) { return true }
  }

  false
}

// This sticks, so that a program that only logs the refusal can't go on making operations.
fn Tracker.drop_out(edit self) {
  @matrix.evict(@matrix.me)
  fail Refusal.must_rejoin
}

fn Tracker.check_still_member(self) {
  if @matrix.own.has_evicted(@matrix.me) { fail Refusal.must_rejoin }
}

fn Tracker.check_sender(self, sender: Member) {
  @check_still_member()
  if @matrix.own.has_evicted(@column_of(sender)) { fail Refusal.evicted(sender) }
}

// Once an eviction is settled, another operation of that member's could be concurrent with what has
// been released. Only a replica that had forgotten the eviction would pass one on.
fn Tracker.check_not_settled(self, author: Member) {
  if @roster.position(author) is some(column) and @matrix.view_of(column) is none {
    fail Refusal.evicted(author)
  }
}

// Returns a member's column, which is added if the member is new here.
fn Tracker.enroll(edit self, member: Member) -> Column {
  if @roster.position(member) is some(column) { return column }
  @roster.add(member)
  @matrix.add_member()
  @shelves.push(Shelf.new())
  @roster.size - 1
}

fn Tracker.enroll_all(edit self, members: Set<Member>) -> List<Column> {
  claim result.size == members.size and every column in result { column < @roster.size }

  var columns = List<Column>()
  for next in 0..members.size { columns.push(@enroll(members.key_at(next))) }
  columns
}

fn Tracker.column_of(self, member: Member) -> Column {
  @roster.position(member) else fail Refusal.unknown_member(member)
}
