// What each refusal says.

import stability { Refusal, Tracker }
import ./group { Group }

fn expect_text(expected: Str, call: fn() fails Refusal) {
  call() catch refusal {
    expect "{refusal}" == expected
    return
  }

  panic("the call wasn't refused")
}

test "a refusal says what was wrong" {
  var team = Group.of(2)
  expect_text("dee isn't one of the founders", () => {
    _ = Tracker<Text>.new("notes", "dee", ["ann", "bob"])
  })

  expect_text("there is already a member called bob", () => { _ = team.at("ann").admit("bob") })

  _ = team.at("bob").stamp()
  second = team.at("bob").stamp()
  expect_text("operation bob:1 has to arrive first", () => team.pass_along(second, ["bob", "ann"]))
  expect_text("operation bob:2 hasn't been received", () => team.at("ann").hold(second, "eggs"))

  own = team.at("ann").stamp()
  expect_text(
    "half or more of the members are silent, so this replica may be the one that's cut off",
    () => { _ = team.at("ann").give_up(own) },
  )

  team.admit("cy", by: "bob")
  expect_text("no member has told this replica about cy", () => team.evict("cy", by: "ann"))

  team.evict("bob", by: "ann")
  _ = team.at("ann").release()
  expect_text("the items of operation ann:1 have already been released", () => {
    team.at("ann").hold(own, "milk")
  })

  expect_text("this replica is no longer a member, and has to rejoin from a fresh copy", () => {
    team.tell("ann", to: "bob")
  })
}
