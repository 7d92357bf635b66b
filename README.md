# stability: when everyone has seen it

Replicated data keeps a marker for each deleted item, or a peer that missed the deletion could bring
it back. This package tells a replica when it can forget those markers, and its old operations too.
It tracks how far each member has read from every other, while members come and go. It does no input
or output: your program carries its messages, which may be lost, repeated or late.

Add it with `stet add DIR sync/stability`, where DIR is this folder.

```stet
import sync/stability { Tracker }

fn main() {
  var ann = Tracker<Text>.new("shopping", "ann", ["ann", "bob"])
  var bob = Tracker<Text>.new("shopping", "bob", ["ann", "bob"])

  // Ann deletes something, and holds its marker.
  deletion = ann.stamp()
  ann.hold(deletion, "milk")
  for holdout in ann.holdouts() { Console.print("waiting for {holdout.member}") }

  // The deletion reaches Bob, and then his report reaches Ann.
  if bob.receive(deletion, sender: ann.me()) == :new { bob.hold(deletion, "milk") }
  ann.absorb(bob.report())
  for marker in ann.release() { Console.print("forget {marker}") }
}
```

That prints `waiting for bob`, and then `forget milk`. demo/main.stet is a whole replicated list,
with an eviction and a rejoining.

| Call | What it does |
|-|-|
| `new(group, me, founders)` | Starts one founder's tracker. It fails with `:name_taken` if the founders repeat a name. |
| `stamp()` | Numbers an operation of your own. Stamp every operation, and not just deletions. |
| `receive(stamp, sender)` | Records an arrival. Apply the operation only if it's `:new`. |
| `report()`, `absorb(report)` | Pass on what's known about every member, secondhand too. |
| `receive_state(report)` | Takes the place of `receive` and `absorb` if you send whole states. |
| `hold(stamp, item)` | Keeps an item of any type until that operation is safe. |
| `release()` | Moves the safe point, and returns the items that are now behind it. |
| `safe_point()`, `is_safe(stamp)`, `held_count()` | Say how far releases have got. |
| `holdouts()`, `holdouts_for(stamp)` | Name who holds up how many items, and why. |
| `admit(name)` | Returns a newcomer's tracker. Send it with a copy of your data, to be installed only once. |
| `evict(member)` | Shuts a member out, with no vote. It can come back only through `admit`. |
| `evict(me())` | Leaves the group. Follow the steps below, or operations may be lost. |
| `give_up(stamp)` | Votes against each member who isn't known to have that operation, and returns them. |
| `votes()`, `votes_needed()` | List the votes that stand, and say how many an eviction needs. |
| `count_votes()` | Evicts those who have a majority against them, and returns them. |
| `me()`, `members()`, `is_evicted(member)` | Say who is in the group. |
| `seen(author)`, `seen_by(reader, author)` | Read the matrix, as to choose what to send a peer. |

A `Member`, `Stamp`, `Report` or `Tracker` can be written and read by the `json` and `bytes` modules.

A report names its sender's sponsor, that member's sponsor, and so on back to a founder. A replica
that has never heard of the sender accepts it if the latest of those that it knows is a current
member. So a newcomer introduces itself, even once its sponsor is gone. To replace a device, have
the old one admit the new one, and the new one evict the old. A member who evicts the old one before
it has heard of the new one refuses the new one too, unless another member introduces it.

Earlier versions' saves and reports still read. In those from before leaving, every eviction is an
ordinary one, and those from before voting have no votes. A report from before reports named
sponsors is accepted only by those who know its sender. Earlier versions can read today's reports as
JSON, though they drop what's new to them: votes, who has left, or what a leaver had. They can't
read them as bytes, even if nobody votes or leaves.

## Leaving a group
1. Choose an heir: another member, who is staying. Send it every operation that you have, whoever
   made it, or your whole state.
2. Absorb a report that the heir itself sent, and call `can_leave`, below. Until that's true, stay,
   and send what the heir lacks again.
3. Before you make or receive anything more, call `tracker.evict(tracker.me())`. Save the tracker.
4. Send a last report.

```stet
import sync/stability { Member, Tracker }

// Whether another current member is known to have every operation that's here.
pub fn can_leave<Item: Owned>(tracker: Tracker<Item>, heir: Member) -> Bool {
  // The safe point lists every author, even those who are no longer members.
  heir != tracker.me() and tracker.safe_point().all((author, _) => {
    tracker.seen_by(heir, author) is some(seen) and seen >= tracker.seen(author)
  })
}

fn main() {
  var ann = Tracker<Text>.new("shopping", "ann", ["ann", "bob"])
  var bob = Tracker<Text>.new("shopping", "bob", ["ann", "bob"])

  // Ann has Bob's operation, but he doesn't know that yet.
  _ = ann.receive(bob.stamp(), sender: bob.me())
  if not can_leave(bob, heir: ann.me()) { Console.print("not yet") }

  report = ann.report()
  bob.absorb(report)
  if can_leave(bob, heir: report.sender()) {
    bob.evict(bob.me())
    ann.absorb(bob.report())
    Console.print("bob has left")
  }
}
```

That prints `not yet`, and then `bob has left`. demo/leaving.stet has this code. Wait for the heir's
report even if you've just admitted it. A newcomer is credited with all that its sponsor had, so
`can_leave` is true at once, though the copy may be lost on its way.

Whoever accepts your last report stops waiting for you there and then. The news travels on in their
reports and states, survives a save, and goes to their newcomers.

| | A member who leaves | One who is evicted, voted out or told to rejoin |
|-|-|-|
| What it hadn't seen is held until | this replica has heard, and has all that it made | every member is known to have heard |
| Those who haven't heard are | not named | named as `:unaware_of_eviction` |

The difference is that an evicted member may still be making operations, while a leaver has made its
last. In every other way a leaver is evicted. It isn't listed, its later messages are refused, votes
by it or against it lapse, and it comes back only through `admit`. A member who has already evicted
it refuses its last report too, and can only get the news from somebody else.

**Don't skip the handover.** An operation that a leaver had can still get in through a member who
hasn't heard. So while one of its own is missing here, it holds items up like any evicted member,
and while an evicted member's is, that member does. Whoever is known to have the operation is named
as `:operations_missing`. If nobody is, those who haven't heard are named as `:unaware_of_eviction`,
and once they all have, the operation is lost and the items are released.

## Voting out a silent member
A lost phone holds up every marker until it's evicted. Don't call `evict` on a timeout, since a
laptop that's offline too long would evict the others while they evict it. Give up on the operation
instead, and let a majority decide.

A `Vote` names its voter, its target and an operation. It stands while both are current members and
the target isn't known to have that operation, and then it lapses for good. Standing votes travel in
reports, and do nothing until `count_votes` finds more than half of the members against somebody. A
count never evicts the replica that makes it. `give_up` fails with `:cut_off` if a new vote would
put this replica against half of the members or more.

The package has no clock. So have every member keep each operation's stamp in `waiting`, with the
time when it was made or arrived, and call this whenever it has finished syncing and releasing:

```stet
const timeout = 720h

fn time_out(
  edit tracker: Tracker<Text>,
  edit waiting: Map<Stamp, Moment>,
  now: Moment,
) -> List<Member> {
  waiting.retain((stamp, _) => not tracker.is_safe(stamp))
  for stamp, since in waiting {
    if now - since >= timeout {
      _ = tracker.give_up(stamp) catch :cut_off {}
    }
  }

  // A vote needs an operation that its target lacks, so make an empty one if there is none.
  for holdout in tracker.holdouts() {
    has_all = waiting.all((stamp, _) => {
      tracker.seen_by(holdout.member, stamp.author) is some(seen) and seen >= stamp.counter
    })

    if has_all { waiting[tracker.stamp()] = now }
  }

  tracker.count_votes()
}
```

The second loop is for a holdout who has every operation so far, such as one that went silent before
it heard of an eviction. Send the empty operation like any other, so that the others time it too.
A member who reports having it in time gets no vote over it. tests/timeout.tests runs this code.

Voting has limits:
- **A group of two can't vote anyone out,** and nor can a group in which half have gone silent.
  Somebody has to decide to `evict`.
- **Direct evictions can still break a group up.** They need no vote, and they lower the majority.
- **So can admissions on a side that's cut off.** Its newcomers can give it a majority of its own.
- **So can counting votes that have lapsed elsewhere.** A count goes by what's known here, and the
  target may have caught up with somebody else. Sync with everyone you can reach first.

## What your program has to do
- **Send reports now and then from every member,** even one that only reads.
- **Pass on other members' operations,** and name the true sender. An evicted member's last
  operations can only arrive through someone else.
- **Save the tracker together with the data, before you send anything that came from it.** A replica
  that goes back to an older save has to rejoin, and so does a founder that has lost its save.
- **Trust the members, and authenticate them yourself.** A false report can cause an early release.
- **If you merge whole states,** first pick out the entries and markers whose stamp's counter is
  above `seen(author)`. Then call `receive_state`, and if it succeeds, merge and hold just those.
  You've had the others, so one that you lack was deleted, even if its stamp isn't safe yet.
  tests/merging.tests has an example.

| If you get | Then |
|-|-|
| A holdout that's `:not_seen` | Send it your operations and ask for a report. If it stays silent, `give_up`. |
| `:operations_missing` | Fetch the operations that it has. It's this replica that is behind. |
| `:unaware_of_eviction` | Exchange reports with it. |
| The refusal `:out_of_order` | Fetch the operation that it names, and try again. |
| `:unknown_member` | From `receive`, absorb the sender's report and try again. If a report is refused, drop it. Another member's report may yet introduce its sender. |
| `:evicted` | Drop the message, and reply with a report, so that its sender finds out. Don't reply to a reply, since two members may have evicted each other. |
| `:cut_off` | Keep trying to reach the others, and evict nobody. The fault may be at this end. |
| `:must_rejoin` | Set your data aside, but keep it, and follow the steps below. |

### Rejoining
There may be nobody left to ask. The member who evicted you may have left since, or every member may
have been told to rejoin. Your data could then be the last copy.
1. Send a last report, and set your data aside. Never send that data to the old group.
2. Ask a member to `admit` you, and install its fresh copy. Never merge the old data with that.
3. Discard the old tracker and data only once the fresh copy is installed and saved.

If no member is left, found a new group with the data that you set aside, as in
`Tracker<Text>.new("shopping 2", "bob", ["bob"])`, and admit the others.
- **Give it a group name that has never been used,** or it could accept an old group's late reports.
- Drop the old markers and log, and stamp each entry afresh. The old stamps mean nothing there.
- A tracker can't tell whether the others are gone or only out of reach, so somebody has to decide.

### If a replica carries on from an old save
The trackers often notice, and shut it out, but not always. Its operations can get through if they
come with no report, through another member, or after it has caught up. While it goes unnoticed:
- It may lack an operation that the others have released, or make one that's concurrent with it.
  Either can bring deleted data back.
- It may use a stamp again. Whoever has the first operation drops the second as a duplicate, so the
  replicas' data can differ for good.
- If it admits a name again, two replicas can be one `Member`, and make the same stamps.
- Its newcomer may be refused as unknown, or hold items up until it's evicted.
- If it has left, or leaves now, it may have made more operations than its last report counted.
  Those are taken from any current member, singly or in a whole state, even after a release, and
  nobody is evicted for that. **Such an operation may be concurrent with something that's already
  released,** and so can bring deleted data back.
- That last report may also leave out an evicted member's operation that the leaver had passed on.
  Whoever settles that member's eviction first refuses the operation, and any whole state that has
  it. It names those who took it as `:operations_missing`, and later items wait until it evicts
  them. The same goes for an operation that another leaver made and counted, and that keeps out any
  uncounted ones that follow it.

## What's proved
### Of a whole group
proved.stet has these. They hold for any number of real trackers that make any calls in any order,
with admissions, evictions, leavers, votes and newcomers who introduce themselves, and with messages
that are lost, repeated or late.
- Every member that a replica counts as current really has each operation behind its safe point. A
  newcomer that it only hears of later has had them from its start.
- Once an operation is safe at a replica, no concurrent one is accepted there, even from an evicted
  member, a leaver or a newcomer.
- `seen_by` never credits a member with an operation that the member lacks.
- If `can_leave` is true, the heir is another member, and really has every operation that's here.
- However late a report is, its sender is never taken for one who went back to an old save.
- While the latest of a newcomer's sponsors that a member knows is current there, the newcomer's
  report is treated as a known member's, and never refused as unknown.
- Nobody is voted out unless more than half of the members who are then current at the counting
  replica really voted against it, each over an operation that it isn't known there to have.
- A member is taken to have left only if it really called `evict` on itself, and never makes more
  operations than it's said to have made.
- A leaver counts itself as evicted, and whoever has the news never lists it or listens to it again.

That proof stops at the trackers. A member "has" an operation when its tracker has counted it, so
applying it is up to your program. It takes for granted that each report is one that a tracker made,
that no replica goes back to an older save, that the founders agree on who they are, and that no two
members get the same 53-bit fingerprint. It doesn't cover writing and reading JSON or bytes.

### Of one tracker
Operations and reports:
- `stamp`, and a `receive` that's `:new`, count one more of that author's operations, and change no
  other count. `seen` never falls, so no stamp is made twice and no operation is `:new` twice.
- A report says just what its sender knows. Absorbing it raises each other current member's counters
  to what the report says of that member, and no further. It doesn't change what has arrived here.
- `receive_state` absorbs a report, and also counts as arrived just what its sender had.

Releasing:
- The safe point never moves backward, and `safe_point` agrees with `is_safe`.
- A release returns exactly the held items behind the safe point, and keeps the rest. No other call
  loses one. Nothing can be held behind the safe point, so no operation's items come out twice.
- An operation becomes safe only if each member who is waited for has reported seeing it, and all
  that the member had by then has arrived here.
- Every member is waited for until it has left and all that it made is here, or until a release
  settles its eviction. Settling needs everyone whose own eviction isn't settled to have reported
  knowing of it, and all that they had by then to be here. A leaver needn't have known, if all that
  it had of the evicted member's operations is here.
- A release does make an operation safe if every current member is known to have it and to know of
  every eviction, and all that they're known to have is here. They needn't know of a leaving, if all
  that the leaver made, or had from evicted members, is here.

Those rules go by what a replica has been told that a leaver had. That comes with the news of the
leaving, even secondhand, which is only tested. A save or a report that an earlier version wrote can
have the news without it. The replica then has to assume that the leaver had an evicted member's
operation, so items may wait longer than these rules say.

Joining and leaving:
- `new` succeeds exactly when its caller is listed and no name is listed twice. The group then has
  as many members as founders.
- A newcomer starts with its sponsor's knowledge, safe point, items, votes and leavers.
- An unknown sender's report is refused, and changes nothing, if it has no member in common with the
  replica, or if its sender descends from a sponsor who is evicted there, with no current member in
  between.
- An eviction is never undone. Whatever the evicted member sends is refused and changes nothing, and
  a replica that knows it's evicted can't stamp, receive, admit, give up or count.
- A report names just the leavers that its sender knows of. An accepted one adds just those, and a
  refused one adds none. Otherwise only evicting oneself adds one, and no call forgets one.

Refusals:
- `hold` takes an item exactly when its operation has arrived and isn't yet safe.
- A replica that isn't evicted can always stamp, evict a member that it knows, and admit a name that
  no current member has. From another current member, it takes the next operation of any other
  author who is waited for, or who has left and didn't count that operation.
- It takes a current member's report, unless that shows that one of them went back to an old save,
  or that this replica is out. A state is also refused if it has a new operation by an author who is
  no longer waited for, unless that's a leaver who didn't count it.
- A refusal changes nothing, except to evict this replica with `:must_rejoin`, or a sender who has
  carried on from an old save.
- A report or a state whose sender lacks a safe operation brings in no member, and no operation of
  that sender's, even if it came from an old save.

Voting:
- `give_up` returns just the current members who aren't known to have the operation, and votes
  against each unless its vote already stands. It's refused, and changes nothing, exactly when this
  replica has to rejoin, lacks the operation or would be cut off, in that order.
- A vote alone changes nobody's membership, nor who is waited for or listened to.
- A report carries just the votes that stand. An accepted one adds those that stand here, and a
  refused one adds none. No call loses a vote that still stands, or revives one that has lapsed.
- A count evicts the other member with the most voters, the first on a tie, if they're more than
  half of those who are left, and goes on until there is none. Each voter counts once. It changes
  nothing else. `votes_needed` is the smallest such majority, and `votes` lists no lapsed vote.

The proofs are made with items of type Text, and those of one tracker's changes with Int too. Stet
proves generic code one type at a time. The package only stores, copies and returns an item.

## What's checked at run time
- A tracker that's read from JSON or bytes is refused if it holds an item that was released or whose
  operation never arrived, if its safe point is past what a current member is known to have seen, or
  if its views contradict each other. A report is refused if it contradicts itself about evictions,
  or if one of its sponsors is its sender, or isn't among its members. Either is refused if a vote
  is against its own voter, or names a member that isn't listed. So is one with a leaver who isn't
  evicted, one that says what somebody left behind who hasn't left, or one whose writer has left and
  gives two counts of its own operations. No call can make such a tracker or report, which is
  proved. Damage that leaves a save consistent isn't noticed, so keep a checksum if your storage
  needs one.
- That a newcomer's identity is new to its sponsor is checked on every call.

## What's only tested
- That the members of a group do catch up once their messages get through, so that everything is
  released, and that nobody is evicted or told to rejoin without cause.
- That items still come out while a busy member's reports always run ahead of its operations.
- That an operation which a current member got from a leaver or an evicted member isn't refused by
  the others as too late.
- That all that a leaver handed over reaches the rest of its heir's group.
- That the others catch up and release after a member leaves from an old save.
- That the steps for rejoining leave every device with its data.
- The holdouts, `held_count`, which founders `new` lists, which repeated name it gives, and which
  reason most refusals give.
- That what's written as JSON or bytes reads back the same, and that older saves and reports read.
- That a group stays whole however its devices are replaced, and that groups with different names
  have no member in common.
- That merging whole states as described above never brings a deleted entry back.
- That `votes` leaves out no voter against a target and lists none twice, and the order of that list
  and of what `give_up` returns.
- The timeout above. In 40 runs of 400 days, five devices that are each away for up to 45 days at a
  time, and rejoin when they're told to, all end as one group.

The tests play random histories with lost and late messages, admissions, evictions, leavers, votes,
replaced devices, and trackers that are saved and reloaded, and compare each tracker with what
really happened.

## Cost
A report has a counter for each current member and each author that there has ever been, so evicted
members still cost a little. So does each of its sender's sponsors. These were measured by
bench/main.stet, with a million items held. Receiving, holding and releasing an item take about
0.1 µs in all.

| Members | A report, as bytes | Making and absorbing it | A release of nothing | `holdouts()` |
|-:|-:|-:|-:|-:|
| 5 | 270 B | 1 µs | 4 µs | 10 ms |
| 100 | 24 KB | 0.1 ms | 25 µs | 10 ms |
| 1,000 | 2 MB | 15 ms | 4 ms | 50 ms |

Each standing vote adds about 70 bytes to a report. The largest vote is a bare majority's against
all of the rest:

| Members | Votes | A report, as bytes | Making and absorbing it | `votes()` | `count_votes()` |
|-:|-:|-:|-:|-:|-:|
| 5 | 6 | 630 B | 3 µs | 1 µs | 10 µs |
| 100 | 2,499 | 190 KB | 0.6 ms | 0.9 ms | 0.5 ms |
| 1,000 | 249,999 | 19 MB | 80 ms | 170 ms | 60 ms |

Once somebody has left, a report has up to one more counter for each member there has ever been, and
about four more bytes for each leaver. It also counts any operations that were lost with a leaver.
If 998 of 1,000 leave at once, it takes 1 MB and is absorbed in 8 ms, and `holdouts()` takes 25 ms.
