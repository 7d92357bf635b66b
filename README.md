# stability: when everyone has seen it

Replicated data keeps a marker for each deleted item, or a peer that missed the deletion could bring
it back. This package tells a replica when it can forget those markers, and its old operations too.
It tracks how far each member has read from every other, while members come and go. It does no input
or output: your program carries its messages, which may be lost, repeated or late.

Add it with `stet add DIR sync/stability`, where DIR is this folder.

```stet
import sync/stability { Tracker }

fn main() {
  var ann = Tracker<Text>.new("shopping", "ann", ["ann", "bob"])
  var bob = Tracker<Text>.new("shopping", "bob", ["ann", "bob"])

  // Ann deletes something, and holds its marker.
  deletion = ann.stamp()
  ann.hold(deletion, "milk")
  for holdout in ann.holdouts() { Console.print("waiting for {holdout.member}") }

  // The deletion reaches Bob, and then his report reaches Ann.
  if bob.receive(deletion, sender: ann.me()) == :new { bob.hold(deletion, "milk") }
  ann.absorb(bob.report())
  for marker in ann.release() { Console.print("forget {marker}") }
}
```

That prints `waiting for bob`, and then `forget milk`. demo/main.stet is a whole replicated list,
with an eviction and a rejoining.

| Call | What it does |
|-|-|
| `stamp()` | Numbers an operation of your own. Stamp every operation, and not just deletions. |
| `receive(stamp, sender)` | Records an arrival. Apply the operation only if it's `:new`. |
| `report()`, `absorb(report)` | Pass on what's known about every member, secondhand too. |
| `receive_state(report)` | Takes the place of `receive` and `absorb` if you send whole states. |
| `hold(stamp, item)` | Keeps an item of any type until that operation is safe. |
| `release()` | Moves the safe point, and returns the items that are now behind it. |
| `safe_point()`, `is_safe(stamp)`, `held_count()` | Say how far releases have got. |
| `holdouts()`, `holdouts_for(stamp)` | Name who holds up how many items, and why. |
| `admit(name)` | Returns a newcomer's tracker. Send it with a copy of your data. |
| `evict(member)` | Shuts a member out. It can come back only through `admit`. |
| `me()`, `members()`, `is_evicted(member)` | Say who is in the group. |
| `seen(author)`, `seen_by(reader, author)` | Read the matrix, as to choose what to send a peer. |

A `Member`, `Stamp`, `Report` or `Tracker` can be written and read by the `json` and `bytes` modules.

## What your program has to do
- **Send reports now and then from every member,** even one that only reads.
- **Pass on other members' operations,** and name the true sender. An evicted member's last
  operations can only arrive through someone else.
- **Save the tracker together with the data, before you send anything that came from it.** A replica
  that goes back to an older save has to rejoin. The tracker notices that when a message shows it,
  but it can't always.
- **Trust the members, and authenticate them yourself.** A false report can cause an early release.
- **If you merge whole states,** skip an entry that you lack and whose stamp `is_safe`, since it's
  one that you've forgotten.

| If you get | Then |
|-|-|
| A holdout that's `:not_seen` | Send it your operations and ask for a report, or evict it. |
| `:operations_missing` | Fetch the operations that it has. It's this replica that is behind. |
| `:unaware_of_eviction` | Exchange reports with it. |
| The refusal `:out_of_order` | Fetch the operation that it names, and try again. |
| `:unknown_member` | Try again after a report from someone who knows the newcomer. |
| `:evicted` | Drop the message, and reply with a report, so that its sender finds out. |
| `:must_rejoin` | Send a last report, discard the tracker and the data, and ask a member to `admit` you. |

## What's proved
These are proved of one tracker, with items of type Int.
- The safe point never moves backward.
- A release passes an operation only if the matrix shows that every current member has seen it, and
  that all the member had at some moment since has arrived here.
- A release returns exactly the held items behind the safe point, and keeps the rest. No other call
  loses one. Nothing can be held behind the safe point, so no operation's items come out twice.
- A release stops waiting for an evicted member only when the matrix shows that everyone who is still
  waited for knows of the eviction, and that all they had by then has arrived here.
- An eviction is never undone. Whatever the evicted member sends is refused and changes nothing, and
  a replica that knows it's evicted can't stamp, receive or admit.

That a newcomer's identity is new to its sponsor is checked on every call.

## What's only tested
That the matrix is true of the other replicas is only tested. So is what follows for a whole group:
that every member really has a released item, that no concurrent operation arrives afterward, and
that everything is released once the members catch up. The tests play random histories with lost and
late messages, admissions and evictions, and compare each tracker with what really happened. The
holdouts, the formats, and noticing an old save or a lost sponsor are only tested too.

## Cost
A report has a counter for each current member and each author that there has ever been, so evicted
members still cost a little. These were measured by bench/main.stet, with a million items held.
Receiving, holding and releasing an item take about 0.1 µs in all.

| Members | A report, as bytes | Making and absorbing it | A release of nothing | `holdouts()` |
|-:|-:|-:|-:|-:|
| 5 | 270 B | 1 µs | 4 µs | 10 ms |
| 100 | 24 KB | 0.1 ms | 25 µs | 10 ms |
| 1,000 | 2 MB | 15 ms | 4 ms | 110 ms |
