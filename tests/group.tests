// A group whose trackers go by their members' names, for tests that need many of them.

import stability { Member, Stamp, Tracker, Vote }
import ./helpers { delete }

pub data Group { trackers: Map<Text, Tracker<Text>> }

// The first few of Ann, Bob, Cy, Dee, Eve and Fay.
pub fn Group.of(size: Size) -> Group {
  everyone: [Str] = ["ann", "bob", "cy", "dee", "eve", "fay"]
  founders = everyone[..size]
  Group {
    trackers: Map.of(founders, name => ("{name}", Tracker<Text>.new("notes", name, founders))),
  }
}

pub fn Group.at(self, name: Str) -> edit Tracker<Text> { @trackers[name] }

pub fn Group.tell(edit self, from: Str, to: Str) {
  report = @at(from).report()
  @at(to).absorb(report)
}

pub fn Group.evict(edit self, name: Str, by: Str) {
  member = @at(name).me()
  @at(by).evict(member)
}

// A member evicts itself, and its last report reaches one other.
pub fn Group.leave(edit self, name: Str, telling: Str) {
  @evict(name, by: name)
  @tell(name, to: telling)
}

// The author holds an item for a new operation, and the readers receive it. Then the author absorbs
// their reports, and they absorb the author's.
pub fn Group.share(edit self, item: Str, author: Str, readers: [Str]) -> Stamp {
  stamp = delete(edit @at(author), item)
  for reader in readers {
    _ = @at(reader).receive(stamp, stamp.author)
    @tell(reader, to: author)
  }

  for reader in readers { @tell(author, to: reader) }
  stamp
}

// Each voter gives up on an operation, which has to return these members.
pub fn Group.give_up(edit self, voters: [Str], stamp: Stamp, silent: List<Text>) {
  for voter in voters { expect names_of(@at(voter).give_up(stamp)) == silent }
}

pub fn Group.count(edit self, name: Str) -> List<Text> { names_of(@at(name).count_votes()) }

pub fn Group.vote(self, voter: Str, target: Str, stamp: Stamp) -> Vote {
  Vote { voter: @at(voter).me(), target: @at(target).me(), stamp }
}

pub fn names_of(members: [Member]) -> List<Text> { members.map(member => member.name) }
