# Notes

## Open questions
- **Who may evict?** SPEC.md doesn't say. Any current member may, with no vote. So two halves of a
  partition that evict each other carry on as two groups. A program that can't have that has to
  agree on an eviction before it makes one.
- **What happens to an evicted member's last operations?** Those that reached a remaining member
  before it heard of the eviction are kept, and everyone waits for them. The rest are lost.
- **Should a replica believe a member that it has never heard of?** It doesn't. So one that was away
  while everyone it knew was replaced refuses the whole group, and can't even learn that it's evicted,
  until it's shown an old report from someone it knows. If it evicts their sponsors instead, the
  newcomers have to rejoin, and lose what only they had. The alternative is for each report to carry
  its sender's chain of sponsors, which changes its format.
- **Must the rules survive a replica that carries on from an old save?** Today that's caught only in
  the ways listed below. Its operations can still break rule 2, or reuse a stamp, if they come with no
  report, through another member, or after it has caught up. If it admits a name again, two replicas
  can be one Member. Its newcomer may hold items up until it's evicted. Closing all that would need
  stamps that carry their history, and a fresh random number at each start.

## Rules that must always hold
1. Nothing is released until every current member has seen it, including a newcomer that this
   replica hasn't heard of yet.
2. Once an item is released, no operation concurrent with it ever arrives here, not even one from
   an evicted member.
3. An item is released only once, and is never lost: when the members have caught up with each
   other, it comes out.
4. The safe point never moves backward.
5. An evicted member gets back in only from a fresh copy.
6. While an item is held up, some current member is named for it, and nobody is named without cause.
7. A save that contradicts itself is refused, and one that a tracker wrote can always be read.

## Other rules
- Each author's operations are received in order. Ordering those of different authors is left to the
  program.
- Founders who disagree about the group's name or its founders refuse each other.
- A sponsor refuses a name that a current member has. If a newcomer's copy is lost on its way, evict
  the newcomer and admit it again.
- Two sponsors who admit one name at the same time make two members with that name.
- A newcomer whose sponsor is evicted stays a member only if a remaining member heard of it first.
  Otherwise it has to rejoin.
- Nothing makes a silent member time out. It holds items up until somebody evicts it.
- A replica has to rejoin if a message credits it with an operation or an eviction that it lacks.
- A member is evicted, and its report refused, if that report lacks a safe operation and yet has a
  new operation of the member's own, or a newcomer. A newcomer who is heard of through someone else
  is evicted if it lacks a safe operation.
- Any other refused call changes nothing, except that after `:must_rejoin` the replica counts itself
  as evicted, and its reports tell the others so.
