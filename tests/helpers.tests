import stability { Tracker }

pub fn one_of_two(name: Str) -> Tracker { Tracker.new("notes", name, ["ann", "bob"]) }

pub fn one_of_three(name: Str) -> Tracker { Tracker.new("notes", name, ["ann", "bob", "cy"]) }

pub fn names(tracker: Tracker) -> List<Text> { tracker.members().map(member => member.name) }
