// Who the members are.

import bytes { Bytes }
import json { Json }
import xxh

// One membership, from joining until eviction. Someone who joins again under the same name is a
// different Member, so nothing left over from their last time can be mistaken for theirs.
pub data Member { name: Text, incarnation: u64 }

pub Member is Json, Bytes

// By name, and then incarnation.
Member is Ordered

Member is Shown {
  fn text(self) -> Text { @name }
}

// The founders, in the order of their names. Replicas that disagree about the group or its founders
// get different Members, and so refuse each other instead of leaving someone out.
pub fn founders_of(group: Str, names: [Str]) -> List<Member> {
  sorted = names.sorted()
  incarnation = fingerprint([group] + sorted)
  sorted.map(name => Member { name, incarnation })
}

// Of the names that are listed more than once, the one that sorts first.
pub fn first_repeated(names: [Str]) -> Text? {
  claim (result is none) == names.all_distinct(name => name)

  sorted = names.sorted()
  proof permutation_distinct(names, sorted, name => name)
  for next in 1..sorted.size {
    if sorted[next] == sorted[next - 1] { return sorted[next] }
  }

  none
}

// A sponsor uses each serial number once. So two sponsors that admit the same name, unaware of each
// other, make two members, whose operations can't get the same stamps.
pub fn sponsored_by(sponsor: Member, serial: Int, name: Str) -> Member {
  Member { name, incarnation: fingerprint([sponsor.name, "{sponsor.incarnation}", "{serial}"]) }
}

// Every replica has to work this out alike, whichever version of the package it runs. It has 53
// bits, so that no JSON reader rounds it.
fn fingerprint(parts: [Str]) -> u64 {
  var hash = xxh.Xxh64.new()
  for part in parts { hash.add("{part.size}:{part}") }
  hash.digest() >> 11
}
