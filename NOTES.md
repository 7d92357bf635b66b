# Notes

## Rules that must always hold
1. Nothing is released until every current member has seen it, including a newcomer that this
   replica hasn't heard of yet, however it becomes known.
2. Among replicas that keep their latest save, no operation concurrent with a released item ever
   arrives, not even one from an evicted member or a newcomer.
3. An item is released only once, and is never lost: when the members have caught up with each
   other, it comes out.
4. The safe point never moves backward.
5. An evicted member gets back in only from a fresh copy, and so does one who has left.
6. While an item is held up, some current member is named for it, and nobody is named without cause.
7. A save that contradicts itself is refused, and one that a tracker wrote can always be read.
8. Nobody gets in on the word of a sponsor whom this replica has evicted, or from another group.
9. Among replicas that keep their latest save, a newcomer's report is never refused as unknown while
   the latest of its sponsors that's known here is a current member.
10. Nobody is voted out unless more than half of the members who are current at the counting replica
    really voted against it, each over an operation that it isn't known there to have.
11. A vote alone releases nothing: its target is waited for and listened to until it's evicted.
12. A member is taken to have left only if it really evicted itself.
13. A member who follows README.md's steps for leaving loses no operation, however messages are
    lost, repeated or late, so long as whoever it hands over to stays.
14. No new group has two founders with one name.

## Other rules
- Each author's operations are received in order. Ordering those of different authors is left to the
  program.
- Founders who disagree about the group's name or its founders refuse each other.
- If the founders repeat a name, each is refused with `:name_taken`, and the first such name in
  voting's order. Names are compared exactly. Somebody who isn't listed gets `:not_a_founder`
  instead. A group that an earlier version started that way still reads, and carries on.
- A sponsor refuses a name that a current member has. If a newcomer's copy is lost on its way, evict
  the newcomer and admit it again.
- Two sponsors who admit one name at the same time make two members with that name.
- A report from a sender that a replica has never heard of is judged by the latest of the sender's
  sponsors that it has heard of. The first of these that fits applies:
  1. There is none, or that sponsor is evicted here: `:unknown_member`, even if an earlier sponsor
     is current.
  2. That sponsor is this replica, which has forgotten an admission: `:must_rejoin`.
  3. The sender lacks an operation that's safe here: `:unknown_member`.
  4. Otherwise it's treated as a known member's report, and so may tell this replica to rejoin.
- A replica that knows it's evicted refuses every report with `:must_rejoin`, whoever sent it.
- `receive` refuses an unknown sender or author until a report has introduced it.
- A newcomer whose sponsor is evicted stays a member only if a remaining member heard of it before
  that eviction, or in the same report. Otherwise it has to rejoin, and loses what only it had.
- Any current member may evict, with no vote. So two halves of a partition that evict each other
  carry on as two groups. A program that can't have that has to agree on an eviction first.
- An evicted member's last operations are kept if a remaining member had them before it heard of the
  eviction, and everyone waits for those. The rest are lost.
- A member leaves by evicting itself. The news of that, with what it made and had, is in every
  accepted report or state, in a save and in a newcomer's tracker. It counts even where the member
  was already evicted. Every eviction that a version from before leaving wrote is an ordinary one.
- A replica with that news stops waiting for the leaver once all that the leaver made has arrived.
  Until then it holds items up as if evicted, so an operation that nobody got is lost when everyone
  has heard, and is refused as `:evicted` from then on.
- If a leaver gives two counts, as it can from an old save, a replica keeps the first that it hears.
- A leaver needn't have heard of another member's eviction. It keeps that member waited for only if
  it had an operation of that member's that isn't here, and somebody hasn't heard of the leaving.
- While items wait for operations that a leaver had, those who are known to have them are named, as
  `:operations_missing`. Only if nobody is are those who haven't heard of the leaving named. If the
  news comes through a member who had settled the leaver's eviction, the leaver is taken to have had
  all that the news's sender has too. That can name more members, but delays no item.
- A save or report can't be read if a leaver in it isn't evicted, if it says what somebody left
  behind who hasn't left, or if its writer has left and gives two counts of its own operations.
- The package has no clock. A silent member holds items up until it's evicted or voted out.
- Giving up on an operation votes against each current member who isn't known from reports to have
  it, even its author. It returns them all, including those against whom this replica's vote already
  stands, and those votes are kept. It's refused for the first of these that fits:
  1. This replica has to rejoin: `:must_rejoin`.
  2. The operation hasn't arrived here: `:not_received`.
  3. It would cast a new vote, and so have votes standing against half or more of the current
     members, counting itself: `:cut_off`.
- A vote stands at a replica while its voter and its target are current there, and the target isn't
  known there to have the operation, which needn't have arrived. No late report revives one.
- A report carries just the votes that stand at its sender, and brings them only if it's accepted.
  They survive a save, and a newcomer starts with its sponsor's list, none of which are its own.
- Several of one voter's votes against a member count as one, for as long as any of them stands. The
  list shows the first to arrive of those that do.
- Only a count turns votes into evictions. It evicts the member with the most voters, the first on a
  tie, if they're more than half of the current members, and then counts again among those who are
  left. It passes over this replica, and is refused if this replica has to rejoin.
- Voting orders members by name, and then incarnation. `members()` isn't sorted: it lists them in
  the order that this replica heard of them.
- A save or report can't be read if a vote is against its own voter, or if its voter, its target or
  its operation's author isn't listed. One from an earlier version has no votes.
- A replica that goes back to an old save has to rejoin. The rules above needn't survive one that
  carries on instead, but each check that notices one has to stay.
- A replica has to rejoin if a message credits it with an operation or an eviction that it lacks.
- A known member is evicted, and its report refused, if that report lacks a safe operation and yet
  has a new operation of the member's own, or a newcomer. A newcomer who is heard of through someone
  else is evicted if it lacks a safe operation.
- Any other refused call changes nothing, except that after `:must_rejoin` the replica counts itself
  as evicted, and its reports tell the others so.
