// A member who follows README.md's steps for leaving loses no operation.

import /demo/leaving { can_leave }
import ./group { Group }

fn Group.can_leave(self, name: Str, to: Str) -> Bool { can_leave(@at(name), @at(to).me()) }

test "a last report can't overtake an operation that's on its way" {
  var team = Group.of(3)
  sent = team.at("bob").stamp()
  if team.can_leave("bob", to: "ann") { team.leave("bob", telling: "ann") }
  team.pass_along(sent, ["bob", "ann"])
}

test "a leaver hands over what an earlier leaver left with it" {
  var team = Group.of(3)
  inherited = team.share("eggs", "cy", ["bob"])
  team.leave("cy", telling: "bob")
  _ = team.share("milk", "bob", ["ann"])
  if team.can_leave("bob", to: "ann") { team.leave("bob", telling: "ann") }
  team.pass_along(inherited, ["bob", "ann"])
}
