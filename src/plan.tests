import ./helpers { a, b, c, written }

test "versions get letters in turn, and keep their titles as they move" {
  var plan = Plan.new()
  expect plan.add_version("Old") == a and plan.add_version("New") == b
  expect plan.add_version("Newer", parent: 0) == c
  expect plan.move(2, :earlier) and written(plan.outline) == "B A .C"
  plan.retitle(1, "Older")
  expect [a, b, c].map(version => "{plan.title(version)}") == ["Older", "New", "Newer"]
}

test "a letter that's used again doesn't keep its place in the rankings" {
  var plan = Plan.example()
  plan.remove_version(1)
  expect plan.add_version("Something else") == b
  expect written(plan.outline) == "A C D .E B"
  expect "{plan.blocs[0].ranking}" == "C > D = E > A"
}
