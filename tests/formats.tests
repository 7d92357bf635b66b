import bytes
import json
import stability { Stamp }
import ./group { Group }
import ./helpers { Format, delete, reopened, reread }
import ./version_samples as samples

test "stamps, reports and a newcomer's tracker travel as bytes" {
  var team = Group.of(2)
  team.evict("bob", by: "ann")
  _ = team.at("ann").release()
  _ = team.delete("milk", by: "ann")
  team.trackers["cy"] = reopened(team.at("ann").admit("cy"), :bytes)
  eggs = team.delete("eggs", by: "ann")
  sent = bytes.try_decode<Stamp>(bytes.encode(eggs)) else panic("unreadable")
  team.pass_along(sent, ["ann", "cy"])
  report = reread(team.at("cy").report(), :bytes)
  team.at("ann").absorb(report)
  expect team.at("cy").release() == ["milk"] and team.at("ann").release() == ["milk", "eggs"]
}

test "a tracker that is saved as JSON carries on where it was" {
  var team = Group.of(2)
  milk = team.delete("milk", by: "ann")
  eggs = team.delete("eggs", by: "ann")
  team.pass_along(milk, ["ann", "bob"])
  team.tell("bob", to: "ann")
  expect team.at("ann").release() == ["milk"]

  var restarted = reopened(team.at("ann"), :json)
  expect restarted.is_safe(milk)
  team.pass_along(json.decode<Stamp>(json.encode(eggs)), ["ann", "bob"])
  restarted.absorb(reread(team.at("bob").report(), :json))
  expect restarted.release() == ["eggs"]
}

test "a report's form and its incarnations stay the same, since other versions rely on them" {
  var team = Group.of(2)
  _ = team.at("ann").stamp()
  team.evict("bob", by: "ann")
  _ = team.at("ann").release()
  expect json.encode(team.at("ann").admit("cy").report()) == samples.current_report_json
}

test "a save keeps all of an operation's items, in order" {
  var ann = copy Group.of(1).at("ann")
  stamp = delete(edit ann, "milk")
  for item in ["eggs", "milk"] { ann.hold(stamp, item) }

  var restarted = reopened(ann, each(Format.all))
  expect restarted.held_count() == 3
  expect restarted.release() == ["milk", "eggs", "milk"]
}
