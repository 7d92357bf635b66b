// A group of replicas on a network that loses, repeats and reorders messages. Beside each tracker
// it keeps what has really happened, in plain sets, and holds the tracker to the rules in NOTES.md.

import bytes
import json
import stability { Member, Reason, Report, Stamp, Tracker, Vote }
import /demo/leaving { can_leave }
import ./helpers { Format, take_in }

pub data Replica {
  tracker: Tracker<Stamp>,  // Each operation's item is its own stamp.
  seen: Set<Stamp> = Set(),
  released: Set<Stamp> = Set(),
  known: Set<Member>,
  evicted: Set<Member> = Set(),
  left: Set<Member> = Set(),
  // Each eviction that a report has said that a member knows of.
  aware: Set<(Member, Member)> = Set(),
  // Each operation that a report has said that a member has.
  heard: Set<(Member, Stamp)> = Set(),
  // Those two as they last were for each member, at a release when all that it had was here.
  firmly_aware: Set<(Member, Member)> = Set(),
  firmly_heard: Set<(Member, Stamp)> = Set(),
  // Every vote that has ever been cast here or arrived, even if it had lapsed.
  votes: Set<Vote> = Set(),
}

// A sender as it was when it sent something. The receiver picks which parts of it arrive.
pub data Message {
  sender: Member,
  report: Report,
  seen: Set<Stamp>,
  known: Set<Member>,
  evicted: Set<Member>,
  left: Set<Member>,
  aware: Set<(Member, Member)>,
  heard: Set<(Member, Stamp)>,
  votes: Set<Vote>,
}

pub data World {
  replicas: List<Replica>,
  // The last states of replaced devices. The others may still count them as members.
  wiped: List<Replica> = [],
  // What each operation's author had seen when it made it.
  pasts: Map<Stamp, Set<Stamp>> = Map(),
  // Who admitted each newcomer.
  sponsors: Map<Member, Member> = Map(),
  // Each member whose report made a newcomer give up on ever being accepted, and that newcomer.
  strangers: List<(Member, Member)> = [],
  voted_out: Set<Member> = Set(),
  // For each replica that left by README.md's steps, the one that it handed over to.
  heirs: Map<Int, Int> = Map(),
}

pub fn Replica.is_out(self) -> Bool { @evicted.has(@tracker.me()) }

fn Replica.listens_to(self, sender: Member) -> Bool {
  not @is_out() and @known.has(sender) and not @evicted.has(sender)
}

fn Replica.members(self) -> List<Member> {
  @known.difference(@evicted).keys().sorted_by(member => (member.name, member.incarnation))
}

fn Replica.knows_that_it_has(self, member: Member, stamp: Stamp) -> Bool {
  if member == @tracker.me() { @seen.has(stamp) } else { @heard.has((member, stamp)) }
}

// What others learn from this replica about who has what.
fn Replica.hearsay(self) -> Set<(Member, Stamp)> {
  @heard.union(Set.of(@seen.map(stamp => (@tracker.me(), stamp))))
}

// What others learn from this replica about who knows of which eviction.
fn Replica.awareness(self) -> Set<(Member, Member)> {
  @aware.union(Set.of(@evicted.map(gone => (@tracker.me(), gone))))
}

fn Replica.standing_votes(self) -> List<Vote> {
  @votes.keys().filter(vote => {
    not @evicted.has(vote.voter)
      and not @evicted.has(vote.target)
      and not @knows_that_it_has(vote.target, vote.stamp)
  })
}

// One standing vote for each voter against a member.
fn Replica.votes_against(self, target: Member) -> List<Vote> {
  votes = @standing_votes().filter(vote => vote.target == target)
  @members().filter_map(voter => votes.first_where(vote => vote.voter == voter))
}

// Whom a replica judges a report by: its sender, or else the nearest sponsor that it has heard of.
fn World.nearest_known(self, replica: Replica, sender: Member) -> Member {
  var member = sender
  while not replica.known.has(member) { member = @sponsors[member] }
  member
}

pub fn World.new(founders: [Str]) -> World {
  replicas = founders.map(name => {
    tracker = Tracker<Stamp>.new("world", name, founders)
    Replica { known: Set.of(tracker.members()), tracker }
  })

  World { replicas }
}

pub fn World.operate(edit self, at: Int) {
  edit replica = @replicas[at]
  if replica.is_out() { return }
  stamp = replica.tracker.stamp()
  expect not @pasts.has(stamp)
  @pasts[stamp] = replica.seen
  replica.seen.add(stamp)
  replica.tracker.hold(stamp, stamp)
}

pub fn World.admit(edit self, at: Int, name: Str) {
  edit sponsor = @replicas[at]
  is_taken = sponsor.known.any(member => member.name == name and not sponsor.evicted.has(member))
  if sponsor.is_out() or is_taken { return }
  tracker = sponsor.tracker.admit(name)
  sponsor.known.add(tracker.me())
  for stamp in sponsor.seen { sponsor.heard.add((tracker.me(), stamp)) }
  for gone in sponsor.evicted { sponsor.aware.add((tracker.me(), gone)) }
  @sponsors[tracker.me()] = sponsor.tracker.me()
  newcomer = Replica { ..sponsor, tracker, heard: sponsor.hearsay(), aware: sponsor.awareness() }
  @replicas.push(newcomer)
}

pub fn World.evict(edit self, at: Int, target: Int) {
  member = @replicas[target].tracker.me()
  edit replica = @replicas[at]
  if replica.is_out() or not replica.known.has(member) { return }
  replica.tracker.evict(member)
  replica.evicted.add(member)
  if at == target { replica.left.add(member) }
}

// A member leaves, if README.md's steps let it.
pub fn World.hand_over(edit self, at: Int, heir: Int) {
  if @replicas[at].is_out() { return }
  if not can_leave(@replicas[at].tracker, @replicas[heir].tracker.me()) { return }
  @evict(at, at)
  @heirs[at] = heir
}

pub fn World.give_up(edit self, at: Int, stamp: Stamp) {
  edit replica = @replicas[at]
  voter = replica.tracker.me()
  members = replica.members()
  silent = members.filter(member => not replica.knows_that_it_has(member, stamp))
  opposed = members.filter(member => replica.votes_against(member).any(vote => vote.voter == voter))
  targets = silent.filter(member => not opposed.has(member))
  spared = members.filter(member => not opposed.has(member) and not silent.has(member))
  if replica.is_out() {
    expect replica.tracker.give_up(stamp) fails :must_rejoin
  } else if not replica.seen.has(stamp) {
    expect replica.tracker.give_up(stamp) fails :not_received(_)
  } else if not targets.is_empty() and spared.size <= members.size - spared.size {
    expect replica.tracker.give_up(stamp) fails :cut_off
  } else {
    expect replica.tracker.give_up(stamp) == silent
    for target in targets { replica.votes.add(Vote { voter, target, stamp }) }
  }
}

// Rule 9.
pub fn World.count_votes(edit self, at: Int) {
  edit replica = @replicas[at]
  if replica.is_out() {
    expect replica.tracker.count_votes() fails :must_rejoin
    return
  }

  var expected = List<Member>()
  loop {
    others = replica.members().filter(member => member != replica.tracker.me())
    ranking = others.sorted_by(member => -replica.votes_against(member).size)
    first = ranking.first() else break
    if 2 * replica.votes_against(first).size <= replica.members().size { break }
    replica.evicted.add(first)
    expected.push(first)
  }

  expect replica.tracker.count_votes() == expected
  @voted_out.extend(expected)
}

// A device admits its successor, which evicts it. It's wiped before it can tell anyone.
pub fn World.replace_device(edit self, at: Int) {
  successor = @replicas.size
  @admit(at, "device {@sponsors.size}")
  @evict(successor, at)
  @wiped.push(@replicas.swap_remove(at))
}

// Saves a replica's tracker and carries on with what's read back, as after a restart.
pub fn World.reload(edit self, at: Int, format: Format) {
  edit tracker = @replicas[at].tracker
  saved = json.encode(tracker)
  reloaded = match format {
    :json => json.try_decode<Tracker<Stamp>>(saved)
    :bytes => bytes.try_decode<Tracker<Stamp>>(bytes.encode(tracker))
  }

  tracker = reloaded else panic("a tracker can't read its own save: {saved}")
  expect json.encode(tracker) == saved
}

pub fn World.message_from(self, at: Int) -> Message {
  Replica { tracker, seen, known, evicted, left, votes, .. } = @replicas[at]
  heard = @replicas[at].hearsay()
  aware = @replicas[at].awareness()
  Message {
    sender: tracker.me(),
    report: tracker.report(),
    seen,
    known,
    evicted,
    left,
    aware,
    heard,
    votes,
  }
}

pub fn World.deliver_operation(edit self, at: Int, stamp: Stamp, sender: Member) {
  edit replica = @replicas[at]
  is_in_order =
    stamp.counter == 1 or replica.seen.has(Stamp { ..stamp, counter: stamp.counter - 1 })
  is_welcome = replica.listens_to(sender) and replica.known.has(stamp.author) and is_in_order
  arrival = replica.tracker.receive(stamp, sender) catch _ {
    expect not is_welcome
    return
  }

  expect is_welcome and (arrival == :duplicate) == replica.seen.has(stamp)
  if arrival == :new { @apply(at, stamp) }
}

fn World.apply(edit self, at: Int, stamp: Stamp) {
  edit replica = @replicas[at]

  // Rule 2: whatever arrives was made in full knowledge of everything that has been released.
  expect @pasts[stamp].has_all(replica.released)
  replica.seen.add(stamp)
  replica.tracker.hold(stamp, stamp)
}

pub fn World.deliver_report(edit self, at: Int, message: Message, has_state: Bool = false) {
  voucher = @nearest_known(@replicas[at], message.sender)
  edit replica = @replicas[at]
  me = replica.tracker.me()
  is_welcome = replica.listens_to(voucher)
  take_in(edit replica.tracker, message.report, has_state) catch refusal {
    if is_welcome {
      expect refusal == :must_rejoin and (message.evicted.has(me) or not message.known.has(me))
      replica.evicted.add(me)
      if not message.evicted.has(me) { @strangers.push((message.sender, me)) }
    } else if replica.is_out() {
      expect refusal == :must_rejoin
    } else if voucher == message.sender {
      expect refusal == :evicted(message.sender)
    } else {
      expect refusal == :unknown_member(message.sender)
    }

    return
  }

  expect is_welcome and not message.evicted.has(me)
  replica.known.add_all(message.known)
  replica.evicted.add_all(message.evicted)
  replica.left.add_all(message.left)
  replica.aware.add_all(message.aware)
  replica.heard.add_all(message.heard)
  replica.votes.add_all(message.votes)
  if has_state {
    for stamp in message.seen.difference(replica.seen) { @apply(at, stamp) }
  }
}

// Everything that one replica has gets through to another.
pub fn World.sync(edit self, from: Int, to: Int) {
  message = @message_from(from)
  @deliver_report(to, message)
  for stamp in message.seen { @deliver_operation(to, stamp, message.sender) }
}

pub fn World.release(edit self, at: Int) {
  edit replica = @replicas[at]
  holdouts = replica.tracker.holdouts()
  for stamp in replica.tracker.release() {
    expect replica.seen.has(stamp) and not replica.released.has(stamp)  // Rule 3.
    replica.released.add(stamp)

    // Rule 10: only a leaver is passed over before everyone has heard.
    for gone in replica.evicted.difference(replica.left) {
      expect replica.knows_that_it_has(gone, stamp) or replica.members().all(member => {
        member == replica.tracker.me() or replica.aware.has((member, gone))
      })
    }
  }

  expect replica.tracker.holdouts() == holdouts
  if replica.is_out() { return }
  replica.note_what_is_firm()
  @check_holdouts(@replicas[at])
  @check_nothing_is_overdue(@replicas[at])
}

fn Replica.note_what_is_firm(edit self) {
  ahead = @heard.keys().filter(((_, stamp)) => not @seen.has(stamp)).map(((member, _)) => member)
  @firmly_aware.extend(@aware.keys().filter(((member, _)) => not ahead.has(member)))
  @firmly_heard.extend(@heard.keys().filter(((member, _)) => not ahead.has(member)))
}

// What every member has is released, unless an eviction still matters. A leaving doesn't if all
// that the leaver really had from evicted authors is here, however the news of it came.
fn World.check_nothing_is_overdue(self, replica: Replica) {
  others = replica.members().filter(member => member != replica.tracker.me())
  for gone in replica.evicted {
    has_left_cleanly = replica.left.has(gone) and @leaver(gone).seen.all(stamp => {
      replica.seen.has(stamp) or not replica.evicted.has(stamp.author)
    })

    is_known_to_all = others.all(member => replica.firmly_aware.has((member, gone)))
    if not has_left_cleanly and not is_known_to_all { return }
  }

  for stamp in replica.seen.difference(replica.released) {
    expect others.any(member => not replica.firmly_heard.has((member, stamp)))
  }
}

fn World.leaver(self, member: Member) -> read Replica {
  @replicas.first_where(each => each.tracker.me() == member) else panic("leavers are kept")
}

// Rule 6.
fn World.check_holdouts(self, replica: Replica) {
  tracker = replica.tracker
  everyone = @replicas + @wiped
  var counts = Map<(Member, Reason), Int>()
  for stamp in replica.seen {
    holdouts = tracker.holdouts_for(stamp)
    expect holdouts.is_empty() == replica.released.has(stamp)
    expect holdouts.all(holdout => replica.listens_to(holdout.member))
    for other in everyone {
      member = other.tracker.me()
      holdout = holdouts.first_where(each => each.member == member) else {
        expect other.seen.has(stamp) or not replica.listens_to(member)
        continue
      }

      counts.increment((member, holdout.reason))
      expect match holdout.reason {
        :not_seen => tracker.seen_by(member, stamp.author) is some(seen) and seen < stamp.counter
        :operations_missing => other.seen.has(stamp) and not replica.seen.has_all(other.seen)
        :unaware_of_eviction => other.seen.has(stamp) and replica.evicted.any(gone => {
          not replica.aware.has((member, gone)) and @must_be_heard_of(gone, replica)
        })
      }
    }
  }

  expect counts == Map.of(tracker.holdouts(), each => ((each.member, each.reason), each.items))
}

// Nobody needs to hear of a leaving, unless the leaver had an evicted author's operation that no
// current member is known to have.
fn World.must_be_heard_of(self, gone: Member, replica: Replica) -> Bool {
  if not replica.left.has(gone) { return true }
  @leaver(gone).seen.any(stamp => {
    replica.evicted.has(stamp.author)
      and not replica.members().any(member => replica.knows_that_it_has(member, stamp))
  })
}

pub fn World.check(self) {
  everyone = @replicas + @wiped
  for replica in @replicas {
    tracker = replica.tracker
    expect Set.of(tracker.members()) == replica.known.difference(replica.evicted)  // Rule 5.
    expect tracker.votes() == replica.members().flat_map(target => replica.votes_against(target))
    expect tracker.held_count() == replica.seen.size - replica.released.size
    for stamp in replica.seen {
      expect tracker.is_safe(stamp) == replica.released.has(stamp)  // Rule 4.
    }

    // Rule 1. This is checked for ever after, so it covers newcomers who were unheard of at the
    // time.
    for other in everyone {
      if replica.listens_to(other.tracker.me()) { expect other.seen.has_all(replica.released) }
    }

    for (sender, newcomer) in @strangers {
      if sender == tracker.me() { expect not replica.known.has(newcomer) }
    }
  }
}

// Rule 3: once the network is mended, every member releases everything.
pub fn World.heal(edit self) {
  for _ in 0..5 {
    for from in 0..@replicas.size {
      for to in 0..@replicas.size { @sync(from, to) }
      @release(from)
    }

    @check()
  }

  for replica in @replicas { expect replica.is_out() or replica.released == replica.seen }
}
