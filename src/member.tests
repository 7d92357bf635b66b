test "founders agree however their names are listed" {
  expect founders_of("notes", ["bob", "ann"]) == founders_of("notes", ["ann", "bob"])
}

test "another group or another list of founders gives other members" {
  ann = founders_of("notes", ["ann", "bob"])[0]
  expect not founders_of("photos", ["ann", "bob"]).has(ann)
  expect not founders_of("notes", ["ann"]).has(ann)
  expect not founders_of("notes", ["ann", "b", "ob"]).has(ann)
}

test "members are ordered by name, and then incarnation" {
  expect Member { name: "ann", incarnation: 10 } < Member { name: "bob", incarnation: 9 }
  expect Member { name: "ann", incarnation: 9 } < Member { name: "ann", incarnation: 10 }
}
