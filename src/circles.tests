import ./helpers { SampleBloc, bloc, blocs_of, divided_board, first_versions }

fn circles_among(count: Size, blocs: [Bloc]) -> List<Text> {
  find_circles(first_versions(count), blocs)
    .map(circle => circle.map(step => "{step.winner}").join(""))
}

test "a circle is given once, in the direction of its majorities" {
  expect circles_among(3, divided_board()) == ["ABC"]
  expect circles_among(3, [bloc(1, "C B A"), bloc(1, "B A C"), bloc(1, "A C B")]) == ["ACB"]
}

test "agreement isn't a circle, and nor are ties" {
  expect circles_among(3, [bloc(1, "A B C")]).is_empty()
  expect circles_among(3, [bloc(2, "A B C"), bloc(1, "B C A"), bloc(1, "C A B")]).is_empty()
  expect circles_among(each(0, 1, 3), []).is_empty()
}

test "a circle is found among the losers too" {
  expect circles_among(4, [bloc(1, "D A B C"), bloc(1, "D B C A"), bloc(1, "D C A B")]) == ["ABC"]
}

test "a circle of four is found when its diagonals are ties" {
  blocs = [bloc(1, "A B C D"), bloc(1, "B C D A"), bloc(1, "C D A B"), bloc(1, "D A B C")]
  expect circles_among(4, blocs) == ["ABCD"]
}

// Returns the majorities that a chain of other majorities leads back from.
fn circular_majorities(versions: [Version], blocs: [Bloc]) -> Set<(Version, Version)> {
  pairs = versions.flat_map(one => versions.map(other => (one, other)))
  majorities = pairs.filter(((one, other)) => count_votes(blocs, one, other).is_carried())
  var chains = Set.of(majorities)
  for middle in versions {
    for (one, other) in pairs {
      if chains.has((one, middle)) and chains.has((middle, other)) { chains.add((one, other)) }
    }
  }

  Set.of(majorities.filter(((one, other)) => chains.has((other, one))))
}

test "the circles show every circular majority, and nothing else" (samples: List<SampleBloc>) {
  // Random blocs seldom make a circle by themselves.
  blocs = blocs_of(samples) + if each(false, true) { divided_board() } else { [] }
  var shown = Set<(Version, Version)>()
  for circle in find_circles(first_versions(5), blocs) {
    expect Set.of(circle.map(step => step.winner)).size == circle.size
    for at, step in circle {
      expect step.loser == circle[(at + 1) % circle.size].winner
      shown.add((step.winner, step.loser))
    }
  }

  expect shown == circular_majorities(first_versions(5), blocs)
}
