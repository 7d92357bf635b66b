import ./group { Group }
import ./helpers { described }

test "the member who holds up the most is named first" {
  var team = Group.of(3)
  expect team.at("ann").holdouts() == []

  milk = team.delete("milk", by: "ann")
  _ = team.delete("eggs", by: "ann")
  team.pass_along(milk, ["ann", "bob"])
  team.tell("bob", to: "ann")
  expect described(team.at("ann").holdouts()) == ["cy not_seen 2", "bob not_seen 1"]
  expect described(team.at("ann").holdouts_for(milk)) == ["cy not_seen 1"]
}

test "a member is named until its concurrent operation arrives" {
  var team = Group.of(2)
  concurrent = team.at("bob").stamp()
  _ = team.delete("milk", by: "ann", sent_to: ["bob"])
  team.tell("bob", to: "ann")
  expect described(team.at("ann").holdouts()) == ["bob operations_missing 1"]
  expect team.at("ann").holdouts_for(concurrent) fails :not_received(_)

  team.pass_along(concurrent, ["bob", "ann"])
  expect team.at("ann").holdouts() == []
}

test "those who haven't heard of an eviction are named in place of the evicted member" {
  var team = Group.of(3)
  _ = team.delete("milk", by: "ann", sent_to: ["bob"])
  team.tell("bob", to: "ann")
  team.evict("cy", by: "ann")
  expect described(team.at("ann").holdouts()) == ["bob unaware_of_eviction 1"]

  stamp = team.at("cy").stamp()
  team.pass_along(stamp, ["cy", "bob"])
  team.tell("ann", to: "bob")
  team.tell("bob", to: "ann")
  expect described(team.at("ann").holdouts()) == ["bob operations_missing 1"]
}

test "an unsettled eviction doesn't hold up what the evicted member had seen" {
  var team = Group.of(3)
  _ = team.delete("milk", by: "ann", sent_to: ["bob", "cy"])
  for name in ["bob", "cy"] { team.tell(name, to: "ann") }
  team.evict("cy", by: "ann")
  expect team.at("ann").holdouts() == [] and team.at("ann").release() == ["milk"]
}

test "a member who knows of an eviction isn't named along with one who doesn't" {
  var team = Group.of(4)
  _ = team.delete("milk", by: "ann", sent_to: ["bob", "cy"])
  team.evict("dee", by: "bob")
  for name in ["bob", "cy"] { team.tell(name, to: "ann") }
  expect described(team.at("ann").holdouts()) == ["cy unaware_of_eviction 1"]
}

test "nobody is named for an eviction that an item isn't waiting on" {
  var team = Group.of(4)
  _ = team.delete("milk", by: "ann", sent_to: ["bob", "dee"])
  for name in ["bob", "dee"] { team.tell(name, to: "ann") }
  team.evict("dee", by: "ann")
  expect described(team.at("ann").holdouts()) == ["cy not_seen 1"]
}

test "a member isn't named for missing an eviction that makes no difference" {
  var team = Group.of(5)
  _ = team.delete("milk", by: "ann", sent_to: ["eve"])
  team.evict("dee", by: "ann")
  news_of_dee = team.at("ann").report()
  team.at("bob").receive_state(news_of_dee)
  team.at("cy").receive_state(news_of_dee)
  for name in ["bob", "cy", "eve"] { team.tell(name, to: "ann") }

  // Bob still listens to Cy, but Cy has the deletion and has shut Dee out.
  team.evict("cy", by: "ann")
  holdouts = team.at("ann").holdouts()
  team.at("eve").absorb(news_of_dee)
  team.tell("eve", to: "ann")
  expect team.at("ann").release() == ["milk"]
  expect described(holdouts) == ["eve unaware_of_eviction 1"]
}

test "each of an operation's items counts, and the counts decide the order" {
  var team = Group.of(4)
  milk = team.delete("milk", by: "ann")
  team.tell("ann", to: "bob", has_state: true)
  _ = team.delete("eggs", by: "ann")
  team.tell("ann", to: "dee", has_state: true)
  _ = team.delete("ham", by: "ann")
  team.at("ann").hold(milk, "cream")
  for name in ["bob", "dee"] { team.tell(name, to: "ann") }
  expect described(team.at("ann").holdouts())
    == ["cy not_seen 4", "bob not_seen 2", "dee not_seen 1"]
  expect described(team.at("ann").holdouts_for(milk)) == ["cy not_seen 1"]
}

test "a member is named once for each of its reasons" {
  var team = Group.of(2)
  _ = team.at("bob").stamp()
  _ = team.share("milk", "ann", ["bob"])
  eggs = team.delete("eggs", by: "ann")
  team.at("ann").hold(eggs, "ham")
  team.expect_release("ann", [], ["bob not_seen 2", "bob operations_missing 1"])
}
