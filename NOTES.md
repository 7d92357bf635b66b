# Notes

## Rules that must always hold
1. Nothing is released until every current member has seen it, including a newcomer that this
   replica hasn't heard of yet, however it becomes known.
2. Among replicas that keep their latest save, no operation concurrent with a released item ever
   arrives, not even one from an evicted member or a newcomer.
3. An item is released only once, and is never lost: when the members have caught up with each
   other, it comes out.
4. The safe point never moves backward.
5. An evicted member gets back in only from a fresh copy, and so does one who has left.
6. While an item is held up, some current member is named for it, and nobody is named without cause.
7. A save that contradicts itself is refused, and one that a tracker wrote can always be read.
8. Nobody gets in from another group, or on the word of a sponsor whom this replica has evicted.
   Among replicas that keep their latest save, a newcomer's report is never refused as unknown while
   the latest of its sponsors that's known here is a current member.
9. Nobody is voted out unless more than half of the members who are current at the counting replica
   really voted against it, each over an operation that it isn't known there to have. Until then a
   vote releases nothing, and its target is waited for and listened to.
10. A member is taken to have left only if it really evicted itself.
11. A member who follows README.md's steps for leaving loses no operation, however messages are
    lost, repeated or late, so long as whoever it hands over to stays.
12. No new group has two founders with one name.

These needn't survive a replica that carries on from an old save, but each check that notices one
has to stay.

## Other rules
### Founding and joining
- Founders who disagree about the group's name or its founders refuse each other.
- Names are compared exactly. If the founders repeat some, `:name_taken` gives the one that sorts
  first. Somebody who isn't listed gets `:not_a_founder` instead.
- A sponsor refuses a name that a current member has, and takes any other. Two sponsors who admit
  one name at the same time make two members with that name.
- `receive` refuses an unknown sender or author until a report has introduced it.
- An unknown sender's report is judged by the latest of its sponsors that's known here. The first of
  these that fits applies:
  1. There is none, or that sponsor is evicted here: `:unknown_member`, even if an earlier sponsor
     is current.
  2. That sponsor is this replica, which has forgotten an admission: `:must_rejoin`.
  3. The sender lacks an operation that's safe here: `:unknown_member`.
  4. Otherwise it's treated as a known member's report, and so may tell this replica to rejoin.
- A newcomer whose sponsor is evicted stays a member only if a remaining member heard of it before
  that eviction, or in the same report. Otherwise it has to rejoin, and loses what only it had.

### Evicting and leaving
- Any current member may evict anyone whom it has heard of. Doing so again changes nothing.
- A replica that knows it's evicted refuses every report with `:must_rejoin`, whoever sent it. Its
  own reports tell the others that it's out, and it can still hold and release items.
- An evicted member's or a leaver's last operations are kept if a remaining member had them before
  it heard the news, and everyone waits for those. The rest are lost, and are refused as `:evicted`
  once the eviction is settled.
- The news of a leaving says what the leaver made and had, and counts even where the member was
  already evicted. If a leaver gives two counts, a replica keeps the first that it hears.
- If that news comes through a member who had settled the leaver's eviction, the leaver is taken to
  have had all that the news's sender has too. That can name more holdouts, but delays no item.
- A leaver keeps an evicted member waited for only if it had an operation of that member's that
  isn't here, and somebody hasn't heard of the leaving.

### Voting and lists
- Giving up goes by reports alone, so it can vote against the operation's own author. It's refused
  for the first of these that fits: `:must_rejoin`, `:not_received` if the operation hasn't arrived
  here, and `:cut_off`, for which this replica counts as one of the members.
- A vote can stand at a replica where its operation hasn't arrived. Votes survive a save, and none
  of those that a newcomer starts with is its own.
- Several of one voter's votes against a member count as one, for as long as any of them stands. The
  list shows the first to arrive of those that do.
- Voting orders members by name, and then incarnation. `members()` lists them in the order that this
  replica heard of them. `holdouts()` lists a member once for each reason, largest count first.

### Old and damaged saves
- A replica has to rejoin if a message credits it with an operation or an eviction that it lacks.
- A known member is evicted, and its report refused, if that report lacks a safe operation and yet
  has a new operation of the member's own, or a newcomer. A newcomer who is heard of through someone
  else is evicted if it lacks a safe operation.
- A save can't be read if it holds an item that was released or whose operation never arrived, if
  its safe point is past what a current member is known to have seen, or if its views contradict
  each other.
- A report can't be read if it contradicts itself about evictions, or if one of its sponsors is its
  sender or isn't among its members.
- Neither can be read if a vote is against its own voter or names a member that isn't listed, if a
  leaver isn't evicted, if it says what somebody left behind who hasn't left, or if its writer has
  left and gives two counts of its own operations.
