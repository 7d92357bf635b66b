// A group whose trackers go by their members' names.

import stability { Arrival, Member, Stamp, Tracker, Vote }
import ./helpers { delete, described, take_in }

pub data Group { trackers: Map<Text, Tracker<Text>> }

// The first few of Ann, Bob, Cy, Dee, Eve and Fay.
pub fn Group.of(size: Size) -> Group {
  everyone: [Str] = ["ann", "bob", "cy", "dee", "eve", "fay"]
  founders = everyone[..size]
  Group {
    trackers: Map.of(founders, name => ("{name}", Tracker<Text>.new("notes", name, founders))),
  }
}

pub fn Group.at(self, name: Str) -> edit Tracker<Text> { @trackers[name] }

pub fn Group.member(self, name: Str) -> Member { @at(name).me() }

// One member's report reaches another, alone or with its whole state.
pub fn Group.tell(edit self, from: Str, to: Str, has_state: Bool = false) {
  report = @at(from).report()
  take_in(edit @at(to), report, has_state)
}

// A member absorbs another's report, and then that one absorbs the member's.
pub fn Group.exchange_reports(edit self, name: Str, peer: Str) {
  @tell(peer, to: name)
  @tell(name, to: peer)
}

pub fn Group.send(edit self, stamp: Stamp, from: Str, to: Str) -> Arrival {
  sender = @member(from)
  @at(to).receive(stamp, sender)
}

// Each member on a route sends an operation to the next, to whom it's new.
pub fn Group.pass_along(edit self, stamp: Stamp, route: [Str]) {
  for next in 1..route.size {
    arrival = @send(stamp, from: route[next - 1], to: route[next])
    expect arrival == :new
  }
}

// A member makes an operation and holds its marker. The readers receive it, but hold nothing.
pub fn Group.delete(edit self, marker: Str, by: Str, sent_to: [Str] = []) -> Stamp {
  stamp = delete(edit @at(by), marker)
  for reader in sent_to { @pass_along(stamp, [by, reader]) }
  stamp
}

// The newcomer takes the place of any tracker that had its name.
pub fn Group.admit(edit self, name: Str, by: Str) {
  newcomer = @at(by).admit(name)
  @trackers[name] = newcomer
}

pub fn Group.evict(edit self, name: Str, by: Str) {
  member = @member(name)
  @at(by).evict(member)
}

// A member evicts itself, and its last report reaches one other.
pub fn Group.leave(edit self, name: Str, telling: Str) {
  @evict(name, by: name)
  @tell(name, to: telling)
}

// The readers receive a new operation of the author's, and all of them hold an item for it. Then
// the author absorbs their reports, and they absorb the author's.
pub fn Group.share(edit self, item: Str, author: Str, readers: [Str]) -> Stamp {
  stamp = @delete(item, by: author, sent_to: readers)
  for reader in readers {
    @at(reader).hold(stamp, item)
    @tell(reader, to: author)
  }

  for reader in readers { @tell(author, to: reader) }
  stamp
}

// A member's release gives just these items, and it names just these holdouts, before and after.
pub fn Group.expect_release(edit self, name: Str, items: List<Text>, holdouts: List<Text> = []) {
  expect described(@at(name).holdouts()) == holdouts
  expect @at(name).release() == items
  expect described(@at(name).holdouts()) == holdouts
}

// Bob evicts Dee, and Cy leaves. Ann hears of the first, but evicts Cy herself. So Bob can release
// milk, which he shared with Ann, before she knows that Cy has left.
pub fn Group.release_ahead_of_ann(edit self, has_state: Bool) {
  _ = @share("milk", "ann", ["bob"])
  @evict("dee", by: "bob")
  @tell("bob", to: "ann")
  @evict("cy", by: "cy")
  @tell("cy", to: "bob", has_state)
  @evict("cy", by: "ann")
  @tell("ann", to: "bob")
  @expect_release("bob", ["milk"])
}

// Each voter gives up on an operation, which has to return these members.
pub fn Group.give_up(edit self, voters: [Str], stamp: Stamp, silent: List<Text>) {
  for voter in voters { expect names_of(@at(voter).give_up(stamp)) == silent }
}

pub fn Group.count(edit self, name: Str) -> List<Text> { names_of(@at(name).count_votes()) }

pub fn Group.vote(self, voter: Str, target: Str, stamp: Stamp) -> Vote {
  Vote { voter: @member(voter), target: @member(target), stamp }
}

pub fn names_of(members: [Member]) -> List<Text> { members.map(member => member.name) }
