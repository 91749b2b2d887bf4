import ./helpers { a, b, bloc }

test "a bloc votes for the version that it ranks higher, and abstains between equals" {
  blocs = [bloc(5, "B A"), bloc(3, "A"), bloc(2, "A = B"), bloc(4, "C")]
  expect "{count_votes(blocs, b, a)}" == "5 for, 3 against, 6 abstaining"
  expect members_taking_part(blocs) == 14
}

test "a bloc that's absent doesn't even abstain" {
  blocs = [bloc(5, "B A"), Bloc { ..bloc(9, "A B"), is_present: false }]
  expect count_votes(blocs, b, a) == Tally { in_favor: 5 }
  expect members_taking_part(blocs) == 5
}

test "a vote needs more for than against, however many abstain" {
  expect count_votes([bloc(1, "B"), bloc(99, "")], b, a).is_carried()
  expect not count_votes([bloc(4, "B"), bloc(4, "A")], b, a).is_carried()
  expect not count_votes([], b, a).is_carried()
}

test "the largest blocs are counted exactly" {
  largest = bloc(Int.max_value(), "B")
  tally = count_votes([largest, largest, bloc(1, "A")], b, a)
  expect "{tally}" == "18446744073709551614 for, 1 against, 0 abstaining"
}
