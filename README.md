# stability: when everyone has seen it

Replicated data keeps a marker for each deleted item, because a peer that missed the deletion could
bring the item back. This package tells a replica when it can forget those markers, and its old
operations too. It tracks how far each member of a group has read from every other, while members
come and go. It does no input or output. Your program carries its messages, which may be lost,
repeated or late.

## A first example
Add the package to your project with `stet add DIR sync/stability`, where DIR is this folder. Then
put this in src/main.stet, and run it with `stet run`.

```stet
import sync/stability { Tracker }

fn main() {
  var ann = Tracker<Text>.new("shopping", "ann", ["ann", "bob"])
  var bob = Tracker<Text>.new("shopping", "bob", ["ann", "bob"])

  // Ann deletes something, and holds its marker.
  deletion = ann.stamp()
  ann.hold(deletion, "milk")
  for holdout in ann.holdouts() { Console.print("waiting for {holdout.member}") }

  // The deletion reaches Bob, and then his report reaches Ann.
  if bob.receive(deletion, sender: ann.me()) == :new { bob.hold(deletion, "milk") }
  ann.absorb(bob.report())
  for marker in ann.release() { Console.print("forget {marker}") }
}
```

That prints `waiting for bob`, and then `forget milk`. demo/releasing.stet has this code, and
demo/main.stet is a whole replicated list, with an eviction and a rejoining.

## The words that this page uses
- A **replica** is one copy of your data, and each has a **tracker**. The replicas in a group are
  its **members**. The **founders** start it, and a member who admits a newcomer is its **sponsor**.
- An **operation** is one change to the data. Its **stamp** gives its author and a counter. Two
  operations are **concurrent** if each was made before its author had seen the other.
- A **report** is a message that says what its sender knows about every member. A program may send
  its **whole state**, which is all of its data and a report, instead of single operations.
- An operation is **safe** once every member has seen it, and all that's concurrent with it has
  arrived here. The **safe point** says how many of each author's operations are known to be safe.
- An **item** is anything that you want to forget, such as a marker. The tracker **holds** it until
  its operation is safe, and then **releases** it. A member who is delaying that is a **holdout**.
- An **evicted** member has been shut out, and the others are **current**. A **leaver** is a member
  who has evicted itself.
- An eviction is **settled** once no more of that member's operations can get in, which usually
  takes every current member hearing of it. Until then, what the evicted member hadn't seen is held.

## What your program has to do
- **Stamp every operation,** and not just deletions. Receive each author's operations in order. The
  order among different authors is up to you.
- **Send reports now and then from every member,** even one that only reads.
- **Pass on other members' operations,** and name the true sender. An evicted member's last
  operations can only arrive through someone else.
- **Save the tracker together with the data, before you send anything that came from it.** A replica
  that goes back to an older save has to rejoin, and so does a founder that has lost its save. The
  `json` and `bytes` modules can write and read a `Member`, `Stamp`, `Report` or `Tracker`.
- **Trust the members, and authenticate them yourself.** A false report can cause an early release.
- **If you merge whole states,** first pick out the entries and markers whose stamp's counter is
  above `seen(author)`. Then call `receive_state`, and if it succeeds, merge and hold just those.
  You've had the others, so one that you lack was deleted, even if its stamp isn't safe yet.
  tests/merging.tests has an example.

## The calls, and what to do about their answers
| Call | What it does |
|-|-|
| `new(group, me, founders)` | Starts one founder's tracker. It fails with `:name_taken` if the founders repeat a name. |
| `stamp()` | Numbers an operation of your own. |
| `receive(stamp, sender)` | Records an arrival. Apply the operation only if it's `:new`. |
| `report()`, `absorb(report)` | Pass on what's known about every member, secondhand too. |
| `receive_state(report)` | Takes the place of `receive` and `absorb` if you send whole states. |
| `hold(stamp, item)` | Keeps an item of any type until that operation is safe. |
| `release()` | Moves the safe point, and returns the items that are now behind it. |
| `safe_point()`, `is_safe(stamp)`, `held_count()` | Say how far releases have got. |
| `holdouts()`, `holdouts_for(stamp)` | Name who holds up how many items, and why. |
| `admit(name)` | Returns a newcomer's tracker. Send it with a copy of your data, to be installed only once. |
| `evict(member)` | Shuts a member out, with no vote. It can come back only through `admit`. |
| `evict(me())` | Leaves the group. Follow the steps for leaving, or operations may be lost. |
| `give_up(stamp)` | Votes against each member who isn't known to have that operation, and returns them. |
| `votes()`, `votes_needed()` | List the votes that stand, and say how many an eviction needs. |
| `count_votes()` | Evicts those who have a majority against them, and returns them. |
| `me()`, `members()`, `is_evicted(member)` | Say who is in the group. |
| `seen(author)`, `seen_by(reader, author)` | Say how many of an author's operations are here, or are known to be at a reader. |

| If you get | Then |
|-|-|
| A holdout that's `:not_seen` | Send it your operations and ask for a report. If it stays silent, `give_up`. |
| `:operations_missing` | Fetch the operations that it has. It's this replica that is behind. |
| `:unaware_of_eviction` | Exchange reports with it. |
| The refusal `:out_of_order` | Fetch the operation that it names, and try again. |
| `:unknown_member` | From `receive`, absorb the sender's report and try again. If a report is refused, drop it. Another member's report may yet introduce its sender. |
| `:evicted` | Drop the message, and reply with a report, so that its sender finds out. Don't reply to a reply, since two members may have evicted each other. |
| `:cut_off` | Keep trying to reach the others, and evict nobody. The fault may be at this end. |
| `:must_rejoin` | Set your data aside, but keep it, and follow the steps for rejoining. |

## Joining a group
A newcomer introduces itself, even once its sponsor is gone. Its reports name its sponsor, that
member's sponsor, and so on back to a founder. A replica that has never heard of the newcomer
accepts it if the latest of those that it knows is a current member.

To replace a device, have the old one admit the new one, and the new one evict the old. A member who
evicts the old one before it has heard of the new one refuses the new one too, unless another member
introduces it. If a newcomer's copy is lost on its way, evict the newcomer and admit it again.

## Leaving a group
1. Choose an heir: another member, who is staying. Send it every operation that you have, whoever
   made it, or your whole state.
2. Absorb a report that the heir itself sent, and call `can_leave`, below. Until that's true, stay,
   and send what the heir lacks again.
3. Before you make or receive anything more, call `tracker.evict(tracker.me())`. Save the tracker.
4. Send a last report.

```stet
import sync/stability { Member, Tracker }

// Whether another current member is known to have every operation that's here.
pub fn can_leave<Item: Owned>(tracker: Tracker<Item>, heir: Member) -> Bool {
  // The safe point lists every author, even those who are no longer members.
  heir != tracker.me() and tracker.safe_point().all((author, _) => {
    tracker.seen_by(heir, author) is some(seen) and seen >= tracker.seen(author)
  })
}

fn main() {
  var ann = Tracker<Text>.new("shopping", "ann", ["ann", "bob"])
  var bob = Tracker<Text>.new("shopping", "bob", ["ann", "bob"])

  // Ann has Bob's operation, but he doesn't know that yet.
  _ = ann.receive(bob.stamp(), sender: bob.me())
  if not can_leave(bob, heir: ann.me()) { Console.print("not yet") }

  report = ann.report()
  bob.absorb(report)
  if can_leave(bob, heir: report.sender()) {
    bob.evict(bob.me())
    ann.absorb(bob.report())
    Console.print("bob has left")
  }
}
```

That prints `not yet`, and then `bob has left`. demo/leaving.stet has this code. Wait for the heir's
report even if you've just admitted it. A newcomer is credited with all that its sponsor had, so
`can_leave` is true at once, though the copy may be lost on its way.

Whoever accepts your last report stops waiting for you once your operations have all arrived there,
whether or not the others have heard. That's sooner than for an evicted member, who may still be
making operations. The news travels on in reports and states, survives a save, and goes to
newcomers. In every other way a leaver is evicted. A member who has already evicted it refuses its
last report too, and can only get the news from somebody else.

**Don't skip the handover.** An operation that a leaver had can still get in through a member who
hasn't heard. So while one of its own is missing here, it holds items up like any evicted member,
and while an evicted member's is, that member does. Whoever is known to have the operation is named
as `:operations_missing`. If nobody is, those who haven't heard are named as `:unaware_of_eviction`,
and once they all have, the operation is lost and the items are released.

## Voting out a silent member
A lost phone holds up every marker that it hasn't seen, until it's evicted and the other members are
known to have heard of that. Don't call `evict` on a timeout, since a laptop that's offline too long
would evict the others while they evict it. Give up on the operation instead, and let a majority
decide.

A `Vote` names its voter, its target and an operation. It stands while both are current members and
the target isn't known to have that operation, and then it lapses for good. Standing votes travel in
reports, and do nothing until `count_votes` finds more than half of the members against somebody. A
count never evicts the replica that makes it. `give_up` fails with `:cut_off` if a new vote would
put this replica against half of the members or more.

The package has no clock. So have every member keep each operation's stamp in `waiting`, with the
time when it was made or arrived, and call this whenever it has finished syncing and releasing:

```stet
const timeout = 720h

fn time_out(
  edit tracker: Tracker<Text>,
  edit waiting: Map<Stamp, Moment>,
  now: Moment,
) -> List<Member> {
  waiting.retain((stamp, _) => not tracker.is_safe(stamp))
  for stamp, since in waiting {
    if now - since >= timeout {
      _ = tracker.give_up(stamp) catch :cut_off {}
    }
  }

  // A vote needs an operation that its target lacks, so make an empty one if there is none.
  for holdout in tracker.holdouts() {
    has_all = waiting.all((stamp, _) => {
      tracker.seen_by(holdout.member, stamp.author) is some(seen) and seen >= stamp.counter
    })

    if has_all { waiting[tracker.stamp()] = now }
  }

  tracker.count_votes()
}
```

The second loop is for a holdout who has every operation so far, such as one that went silent before
it heard of an eviction. Send the empty operation like any other, so that the others time it too.
A member who reports having it in time gets no vote over it. tests/timeout.tests runs this code.

## Rejoining
A replica that gets `:must_rejoin` is no longer a member, and needs a fresh copy. There may be
nobody left to ask for one. The member who evicted you may have left since, or every member may have
been told to rejoin. Your data could then be the last copy.
1. Send a last report, and set your data aside. Never send that data to the old group.
2. Ask a member to `admit` you, and install its fresh copy. Never merge the old data with that.
3. Discard the old tracker and data only once the fresh copy is installed and saved.

If no member is left, found a new group with the data that you set aside, as in
`Tracker<Text>.new("shopping 2", "bob", ["bob"])`, and admit the others.
Give it a name that has never been used. Drop the old markers and log, and stamp each entry afresh,
since the old stamps mean nothing there. A tracker can't tell whether the others are gone or only
out of reach, so somebody has to decide.

## What's proved
These promises are about a whole group, and are in proved.stet. They hold for any number of real
trackers that make any calls in any order, with messages that are lost, repeated or late.
- Every member that a replica counts as current really has each operation behind its safe point. A
  newcomer that it only hears of later has had them from its start.
- Once an operation is safe at a replica, no concurrent one is accepted there, even from an evicted
  member, a leaver or a newcomer.
- `seen_by` never credits a member with an operation that the member lacks.
- If `can_leave` is true, the heir is another member, and really has every operation that's here.
- However late a report is, its sender is never taken for one who went back to an old save.
- While the latest of a newcomer's sponsors that a member knows is current there, the newcomer's
  report is treated as a known member's, and never refused as unknown.
- Nobody is voted out unless more than half of the members who are then current at the counting
  replica really voted against it, each over an operation that it isn't known there to have.
- A member is taken to have left only if it really called `evict` on itself, and never makes more
  operations than it's said to have made.
- A leaver counts itself as evicted, and whoever has the news never lists it or listens to it again.

That proof stops at the trackers. A member "has" an operation when its tracker has counted it, so
applying it is up to your program. It takes for granted that each report is one that a tracker made,
that no replica goes back to an older save, that the founders agree on who they are, and that no two
members get the same 53-bit fingerprint. It doesn't cover writing and reading JSON or bytes.

These promises are about one tracker, and the claims on each call give the details.
- **Operations.** `stamp`, and a `receive` that's `:new`, count one more of that author's
  operations. `seen` never falls, so no stamp is made twice and no operation is `:new` twice. A
  replica that isn't evicted can always stamp. From another current member, it takes the next
  operation of any other author whose eviction isn't settled.
- **Reports.** A report says just what its sender knows. Absorbing it raises each other current
  member's counters to what it says, and adds just its leavers and those of its votes that stand.
  Only `receive_state` also counts the sender's operations as arrived.
- **Items.** `hold` takes an item exactly when its operation has arrived and isn't yet safe. A
  release returns exactly the items behind the safe point, which never moves backward. No other call
  loses an item, and none comes out twice.
- **No early release.** An operation becomes safe only if each member who is waited for has reported
  seeing it, and all that the member had by then is here. A member is waited for until its eviction
  is settled, or until it has left and all of the operations that it counted are here.
  Settling needs everyone whose own eviction isn't settled to have reported knowing of it, and all
  that they had by then to be here. A leaver needn't have known, if all that it had of the evicted
  member's operations is here.
- **No needless wait.** A release does make an operation safe if every current member is known to
  have it and to know of every eviction, and all that they're known to have is here. They needn't
  know of a leaving, if all that the leaver is known to have made, or had from evicted members, is
  here. That this knowledge comes with the news of the leaving is only tested.
- **Membership.** `new` succeeds exactly when its caller is listed and no name is listed twice. A
  newcomer starts with its sponsor's knowledge, safe point, items, votes and leavers. An eviction is
  never undone, and whatever the evicted member sends is refused and changes nothing. A replica that
  knows it's evicted can't stamp, receive, admit, evict, give up or count.
- **Refusals.** A current member's report is accepted, unless it shows that one of the two went back
  to an old save, or that this replica is out. A state is also refused if it has a new operation by
  an author whose eviction is settled, unless that's a leaver who didn't count it. A refusal changes
  nothing, except to evict this replica with `:must_rejoin`, or a sender who has carried on from an
  old save.
- **Voting.** `give_up` returns just the current members who aren't known to have the operation, and
  votes against each unless its vote already stands. A vote alone changes nobody's membership. No
  call loses a vote that still stands, or revives one that has lapsed. A count evicts the other
  member with the most voters, the first on a tie, if they're more than half of those who are left,
  and goes on until there is none.

The proofs are made with items of type Text, and those of one tracker's changes with Int too. Stet
proves generic code one type at a time. The package only stores, copies and returns an item.

Two things are checked as the program runs. One is that a newcomer's identity is new to its sponsor.
The other is that a save or a report doesn't contradict itself, or else it can't be read. It's
proved that no call makes one that does. Damage that leaves a save consistent isn't noticed, so keep
a checksum if your storage needs one.

## What's only tested
The tests play random histories with lost and late messages, admissions, evictions, leavers, votes,
replaced devices, and trackers that are saved and reloaded. They compare each tracker with what
really happened. These things are tested and not proved:
- The members of a group catch up once their messages get through, so that everything is released,
  and nobody is evicted or told to rejoin without cause.
- Items still come out while a busy member's reports always run ahead of its operations.
- An operation that a current member got from a leaver or an evicted member isn't refused by the
  others as too late, apart from the limit of old saves below.
- All that a leaver handed over reaches the rest of its heir's group.
- The others catch up and release after a member leaves from an old save, with the same limit.
- The steps for rejoining leave every device with its data.
- The holdouts and `held_count` are right. So are the founders that `new` lists, the repeated name
  that it gives, and the reason that most refusals give.
- What's written as JSON or bytes reads back the same, and earlier versions' saves and reports read.
- A group stays whole however its devices are replaced, and groups with different names have no
  member in common.
- Merging whole states as described above never brings a deleted entry back.
- `votes` leaves out no voter against a target and lists none twice. That list is in order, and so
  is what `give_up` returns.
- The timeout above keeps a group together. In 40 runs of 400 days, five devices that are each away
  for up to 45 days at a time, and rejoin when they're told to, all end as one group.

## Limits
- **If members keep going silent, nothing is released.** Whoever goes silent before it's known to
  have heard of an eviction has to be evicted too, and the others then have to hear of that. Items
  wait until there is a pause in the losses, which a large group may never get.
- **A group of two can't vote anyone out,** and nor can a group in which half have gone silent.
  Somebody has to decide to `evict`.
- **A group can still break up.** Two halves that evict each other carry on as two groups, so a
  program that can't have that has to agree on an eviction first. Direct evictions also lower the
  majority, and newcomers can give a side that's cut off a majority of its own. A count may use a
  vote that has lapsed elsewhere, so sync with everyone you can reach first.
- **A group that's started again under its old name and founders is the same group.** It accepts the
  old group's late reports, which can cause an early release. Never use a group's name twice.
- **Changing the item type of saved trackers stops your build.** Even after you add a field with a
  default, `stet check` reports `old-bytes` for `Tracker` and `Shelf`. If the old items still read,
  vouch for both with `:same`, in the `stet accept` command that it prints.
- **Leavers are costly while a member is away,** since their evictions can't be settled. If 2,000
  guests join and leave in turn, that takes about a minute and a report grows to 4 MB. With every
  member in step, it takes about a second, and a report is 58 KB.

### If a replica carries on from an old save
The trackers often notice, and shut it out, but not always. Its operations can get through if they
come with no report, through another member, or after it has caught up. While it goes unnoticed:
- It may lack an operation that the others have released, or make one that's concurrent with it.
  Either can bring deleted data back.
- It may use a stamp again. Whoever has the first operation drops the second as a duplicate, so the
  replicas' data can differ for good.
- If it admits a name again, two replicas can be one `Member`, and make the same stamps.
- Its newcomer may be refused as unknown, or hold items up until it's evicted.
- If it has left, or leaves now, it may have made more operations than its last report counted.
  Those are taken from any current member, singly or in a whole state, even after a release, and
  nobody is evicted for that. **Such an operation may be concurrent with something that's already
  released,** and so can bring deleted data back.
- That last report may also leave out an evicted member's operation that the leaver had passed on.
  Whoever settles that member's eviction first refuses the operation, and any whole state that has
  it. It names those who took it as `:operations_missing`, and later items wait until it evicts
  them. The same goes for an operation that another leaver made and counted, and that keeps out any
  uncounted ones that follow it.

### Earlier versions
Earlier versions' saves and reports still read, and tests/version_samples.tests has a sample of
each. Those from before voting have no votes, and in those from before leaving, every eviction is an
ordinary one. A report that names no sponsors for its sender is accepted only by those who know that
sender. News of a leaving may not say what the leaver had, and items can then wait longer.

Earlier versions can read today's reports as JSON, though they drop what's new to them. They can't
read them as bytes, even if nobody votes or leaves.

## Cost
A report has a counter for each current member and each author that there has ever been, so evicted
members still cost a little. So does each of its sender's sponsors. These were measured by
bench/main.stet, with a million items held. Receiving, holding and releasing an item take about
0.1 µs in all.

| Members | A report, as bytes | Making and absorbing it | A release of nothing | `holdouts()` |
|-:|-:|-:|-:|-:|
| 5 | 270 B | 1 µs | 4 µs | 10 ms |
| 100 | 24 KB | 0.1 ms | 25 µs | 10 ms |
| 1,000 | 2 MB | 15 ms | 4 ms | 50 ms |

Each standing vote adds about 70 bytes to a report. The largest vote is a bare majority's against
all of the rest:

| Members | Votes | A report, as bytes | Making and absorbing it | `votes()` | `count_votes()` |
|-:|-:|-:|-:|-:|-:|
| 5 | 6 | 630 B | 3 µs | 1 µs | 10 µs |
| 100 | 2,499 | 190 KB | 0.6 ms | 0.9 ms | 0.5 ms |
| 1,000 | 249,999 | 19 MB | 80 ms | 170 ms | 60 ms |

Once somebody has left, a report has up to one more counter for each member there has ever been, and
about four more bytes for each leaver. It also counts any operations that were lost with a leaver.
If 998 of 1,000 leave at once, it takes 1 MB and is absorbed in 8 ms, and `holdouts()` takes 25 ms.
