import ./helpers { SampleBloc, bloc, blocs_of, divided_board, first_versions }

fn circles_among(count: Size, blocs: [Bloc]) -> List<Text> {
  find_circles(first_versions(count), blocs).listed
    .map(circle => circle.map(step => "{step.winner}").join(""))
}

test "a circle is given once, in the direction of its majorities" {
  expect circles_among(3, divided_board()) == ["ABC"]
  expect circles_among(3, [bloc(1, "C B A"), bloc(1, "B A C"), bloc(1, "A C B")]) == ["ACB"]
}

test "agreement isn't a circle, and nor are ties" {
  expect circles_among(3, [bloc(1, "A B C")]).is_empty()
  expect circles_among(3, [bloc(2, "A B C"), bloc(1, "B C A"), bloc(1, "C A B")]).is_empty()
  expect circles_among(each(0, 1, 3), []).is_empty()
}

test "a circle is found among the losers too" {
  expect circles_among(4, [bloc(1, "D A B C"), bloc(1, "D B C A"), bloc(1, "D C A B")]) == ["ABC"]
}

test "a circle of four is found when its diagonals are ties" {
  blocs = [bloc(1, "A B C D"), bloc(1, "B C D A"), bloc(1, "C D A B"), bloc(1, "D A B C")]
  expect circles_among(4, blocs) == ["ABCD"]
}

// Each bloc starts one group further on, and is indifferent within a group.
fn taking_turns(groups: [Str]) -> List<Bloc> {
  List.filled_by(groups.size, at => bloc(1, "{groups[at..].join(" ")} {groups[..at].join(" ")}"))
}

test "with no circle of three, one longer circle is given, from the earliest letter in any" {
  expect circles_among(6, taking_turns(["F", "C = E", "B", "D"])) == ["BDFC"]
}

// Each pair such as "AB" gets two blocs that agree on nothing else, so all other votes are ties.
fn with_only_majorities(pairs: [Str]) -> List<Bloc> {
  pairs.flat_map(pair => {
    majority = "{pair[..1]} {pair[1..]}"
    others = first_versions(6).map(one => "{one}").filter(letter => not pair.contains(letter))
    [bloc(1, "{majority} {others.join(" ")}"), bloc(1, "{others.reversed().join(" ")} {majority}")]
  })
}

test "the longer circle is the shortest through its first letter" {
  expect circles_among(6, with_only_majorities(["AB", "BC", "CD", "DE", "EA"])) == ["ABCDE"]
  expect circles_among(6, with_only_majorities(["AB", "BC", "CD", "DE", "EA", "AF", "FD"]))
    == ["AFDE"]
}

test "a longer circle isn't given beside a circle of three" {
  // A to D go round in four, and E to G in three.
  blocs = ["A B C D", "B C D A", "C D A B", "D A B C"].flat_map(
    top => ["E F G", "F G E", "G E F"].map(rest => bloc(1, "{top} {rest}"))
  )
  expect circles_among(4, blocs) == ["ABCD"] and circles_among(7, blocs) == ["EFG"]
}

test "margins that are too large for 64 bits are still compared" {
  most = Int.max_value()
  blocs = taking_turns(["A", "B", "C = D"]).map(one => Bloc { ..one, members: most })
  nudges = [bloc(1, "A B C D"), bloc(1, "B D A = C"), bloc(1, "C = D A B")]
  expect circles_among(4, blocs + blocs) == ["ABC", "ABD"]
  expect circles_among(4, blocs + blocs + nudges) == ["ABD", "ABC"]
}

// Returns the majorities that a chain of other majorities leads back from.
fn circular_majorities(versions: [Version], blocs: [Bloc]) -> Set<(Version, Version)> {
  pairs = versions.flat_map(one => versions.map(other => (one, other)))
  majorities = pairs.filter(((one, other)) => count_votes(blocs, one, other).is_carried())
  var chains = Set.of(majorities)
  for middle in versions {
    for (one, other) in pairs {
      if chains.has((one, middle)) and chains.has((middle, other)) { chains.add((one, other)) }
    }
  }

  Set.of(majorities.filter(((one, other)) => chains.has((other, one))))
}

// Boards whose majorities go round in threes, only in fours, and not at all.
fn board_with(samples: [SampleBloc]) -> List<Bloc> {
  blocs_of(samples) + each(divided_board(), taking_turns(["A", "B = E", "C", "D"]), [])
}

test "a circle is given just when there is one, and passes each version once" (
  samples: List<SampleBloc>,
) {
  blocs = board_with(samples)
  circular = circular_majorities(first_versions(5), blocs)
  circles = find_circles(first_versions(5), blocs).listed
  expect circles.is_empty() == circular.is_empty()
  for circle in circles {
    expect Set.of(circle.map(step => step.winner)).size == circle.size
    for at, step in circle {
      expect step.loser == circle[(at + 1) % circle.size].winner
      expect circular.has((step.winner, step.loser))
    }
  }
}
