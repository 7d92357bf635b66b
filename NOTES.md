# Notes

## Open questions
- **Who may evict?** SPEC.md doesn't say. Any current member may, with no vote. So two halves of a
  partition that evict each other carry on as two groups. A program that can't have that has to
  agree on an eviction before it makes one.
- **What happens to an evicted member's last operations?** Those that reached a remaining member
  before it heard of the eviction are kept, and everyone waits for them. The rest are lost.
- **What about a newcomer whose sponsor had gone back to an old save?** It may lack an operation
  whose items have been released. A replica that sees this evicts the newcomer, but not the sponsor,
  whose report looks just like a late one. Operations that either of them made meanwhile can still
  get in through other members, and break rule 2.

## Rules that must always hold
1. Nothing is released until every current member has seen it, including a newcomer that this
   replica hasn't heard of yet.
2. Once an item is released, no operation concurrent with it ever arrives here, not even one from
   an evicted member.
3. An item is released only once, and is never lost: when the members have caught up with each
   other, it comes out.
4. The safe point never moves backward.
5. An evicted member gets back in only from a fresh copy.
6. While an item is held up, some current member is named for it, and nobody is named without cause.
7. A save that contradicts itself is refused, and one that a tracker wrote can always be read.

## Other rules
- Each author's operations are received in order. Ordering those of different authors is left to the
  program.
- Founders who disagree about the group's name or its founders refuse each other.
- A sponsor refuses a name that a current member has. If a newcomer's copy is lost on its way, evict
  the newcomer and admit it again.
- Two sponsors who admit one name at the same time make two members with that name.
- A newcomer whose sponsor is evicted stays a member only if a remaining member heard of it first.
  Otherwise it has to rejoin.
- Nothing makes a silent member time out. It holds items up until somebody evicts it.
- A refused call changes nothing, except that after `:must_rejoin` the replica counts itself as
  evicted, and its reports tell the others so.
