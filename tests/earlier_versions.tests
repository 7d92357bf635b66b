// Earlier versions' reports and saves still read, and mean what they did.

import ./group { Group }
import ./helpers { Format, names, take_in }
import ./version_samples as samples

test "a report from before sponsors is accepted only by those who know its sender" {
  var team = Group.of(2)
  team.admit("cy", by: "ann")
  report = samples.report_before_sponsors.as_report(each(Format.all))
  has_state = each(false, true)
  take_in(edit team.at("ann"), report, has_state)
  expect take_in(edit team.at("bob"), report, has_state) fails :unknown_member(_)
}

test "a newcomer that's reopened from a save from before sponsors can introduce itself" {
  var team = Group.of(2)
  team.trackers["cy"] = samples.save_before_sponsors.as_tracker(each(Format.all))
  team.tell("cy", to: "bob")
  expect names(team.at("bob")) == ["ann", "bob", "cy"]
}

test "a report from before votes is accepted, and brings none" {
  var team = Group.of(3)
  report = samples.report_before_votes.as_report(each(Format.all))
  take_in(edit team.at("cy"), report, each(false, true))
  expect team.at("cy").seen_by(team.member("bob"), report.sender()) == 1
  expect team.at("cy").votes().is_empty()
}

test "a tracker that was saved before votes has none, and can vote" {
  var team = Group.of(3)
  milk = team.share("milk", "ann", ["bob"])
  team.trackers["ann"] = samples.save_before_votes.as_tracker(each(Format.all))
  expect team.at("ann").votes().is_empty()
  team.give_up(["ann"], milk, silent: ["cy"])
  expect team.at("ann").votes() == [team.vote("ann", "cy", milk)]
}

fn expect_ordinary_eviction(edit team: Group) {
  team.expect_release("ann", [], ["bob unaware_of_eviction 1"])
  team.tell("ann", to: "bob")
  team.expect_release("ann", [], ["bob unaware_of_eviction 1"])
  team.tell("bob", to: "ann")
  team.expect_release("ann", ["milk"])
}

test "a last report from before leaving brings an ordinary eviction" {
  var team = Group.of(3)
  _ = team.share("milk", "ann", ["bob"])
  report = samples.report_before_leaving.as_report(each(Format.all))
  take_in(edit team.at("ann"), report, each(false, true))
  expect_ordinary_eviction(edit team)
}

test "a save from before leaving has an ordinary eviction" {
  var team = Group.of(3)
  _ = team.share("milk", "ann", ["bob"])
  team.trackers["ann"] = samples.save_before_leaving.as_tracker(each(Format.all))
  expect_ordinary_eviction(edit team)
}

test "an earlier version's news of a leaving isn't taken to say that nothing was left behind" {
  var team = Group.of(4)
  left_behind = team.at("dee").stamp()
  team.pass_along(left_behind, ["dee", "cy"])
  team.release_ahead_of_ann(has_state: true)
  unrelated = team.at("bob").stamp()
  format = each(Format.all)
  report = each(
    samples.report_before_leftovers.as_report(format),
    samples.save_before_leftovers.as_tracker(format).report(),
  )

  team.at("ann").absorb(report)
  team.expect_release("ann", [], ["bob operations_missing 1"])
  for stamp in [left_behind, unrelated] { team.pass_along(stamp, ["bob", "ann"]) }
  team.expect_release("ann", ["milk"])
}

test "a group that was already started with a repeated name carries on" {
  var team = Group.of(2)
  team.trackers["ann"] = samples.save_before_distinct_founders.as_tracker(each(Format.all))
  _ = team.share("milk", "ann", ["bob"])
  for name in ["ann", "bob"] { team.expect_release(name, ["milk"]) }
}
