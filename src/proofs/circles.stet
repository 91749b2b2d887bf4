// Terms and lemmas for the proofs in circles.stet.
part of circles

// Each entry is an outright majority, with the right margin.
spec fn has_true_margins(blocs: [Bloc], versions: [Version], margins: [Map<Int, i128>]) -> Bool {
  margins.size <= versions.size and every winner, wins in margins {
    every loser, votes in wins {
      0 <= loser < versions.size
        and votes > 0
        and votes == margin(blocs, versions[winner], versions[loser])
    }
  }
}

// As `goes_round`, for positions in `versions`.
spec fn goes_round_at(blocs: [Bloc], versions: [Version], ring: [Int]) -> Bool {
  (every node in ring { 0 <= node < versions.size }) and every at, node in ring {
    beats(blocs, versions[node], versions[ring[following(at, ring.size)]])
  }
}

spec fn has_all_of(margins: [Map<Int, i128>], ring: [Int]) -> Bool {
  every at, node in ring {
    0 <= node < margins.size and margins[node].has(ring[following(at, ring.size)])
  }
}

// The margins are true, and each majority that's part of a circle has one. A proof's lists have
// no size limit, and the lemmas below are proved much sooner once a position fits in a Size.
spec fn covers_circles(blocs: [Bloc], versions: [Version], margins: [Map<Int, i128>]) -> Bool {
  margins.size == versions.size
    and versions.size <= Size.largest()
    and has_true_margins(blocs, versions, margins)
    and every ring: List<Int> {
      if goes_round_at(blocs, versions, ring) { has_all_of(margins, ring) }
    }
}

// Each majority leads down to an earlier component, or stays in its own and has an entry.
spec fn is_accounted_for(components: [u32], wins: Map<Int, i128>, winner: Int, loser: Int) -> Bool {
  0 <= winner < components.size
    and 0 <= loser < components.size
    and (components[winner] > components[loser]
      or components[winner] == components[loser] and wins.has(loser))
}

// The entries lead round these three positions, of which the first is the earliest.
spec fn closes(margins: [Map<Int, i128>], first: Int, second: Int, third: Int) -> Bool {
  0 <= first <= second < margins.size
    and first <= third < margins.size
    and margins[first].has(second)
    and margins[second].has(third)
    and margins[third].has(first)
}

spec fn is_circle_in(margins: [Map<Int, i128>], positions: ThreePositions) -> Bool {
  (first, second, third) = (positions.first, positions.second, positions.third)
  closes(margins, first, second, third)
    and positions.strength
      == min(margins[first][second], min(margins[second][third], margins[third][first]))
}

spec fn is_circle_along(
  margins: [Map<Int, i128>],
  first: Int,
  second: Int,
  circle: ThreePositions,
) -> Bool {
  is_circle_in(margins, circle) and circle.first == first and circle.second == second
}

// The list has been offered just the circles that the search has passed.
spec fn has_offered_up_to(
  strongest: Shortlist,
  margins: [Map<Int, i128>],
  first: Int,
  seconds: [Int],
) -> Bool {
  (every circle in strongest.kept {
    is_circle_in(margins, circle) and is_passed(circle, first, seconds)
  })
    and every circle: ThreePositions {
      if is_circle_in(margins, circle) and is_passed(circle, first, seconds) {
        strongest.accounts_for(circle)
      }
    }
}

// It starts before `first`, or starts there and goes on to one of `seconds`.
spec fn is_passed(circle: ThreePositions, first: Int, seconds: [Int]) -> Bool {
  circle.first < first or circle.first == first and seconds.has(circle.second)
}

spec fn count_along(margins: [Map<Int, i128>], first: Int, second: Int) -> Int {
  if not 0 <= second < margins.size { return 0 }
  margins[second].keys().count(third => closes(margins, first, second, third))
}

spec fn count_from(margins: [Map<Int, i128>], first: Int) -> Int {
  if not 0 <= first < margins.size { return 0 }
  margins[first].keys().sum(second => count_along(margins, first, second))
}

// A walk that never climbs, and ends where it began, never went down either.
proof fn stays_level(heights: [Int]) {
  require every at, height in heights { height >= heights[following(at, heights.size)] }

  claim every height in heights { height == heights[0] }

  prove every at in 0..heights.size { heights[at] <= heights[0] }
}

proof fn ring_has_an_entry(blocs: [Bloc], versions: [Version], margins: [Map<Int, i128>]) {
  require covers_circles(blocs, versions, margins)

  claim every ring: List<Version> {
    if not ring.is_empty() and goes_round(blocs, versions, ring) {
      any wins in margins { not wins.is_empty() }
    }
  } by {
    nodes = ring.map(version => versions.find(version) else 0)
    prove every at in 0..ring.size {
      0 <= nodes[at] < versions.size and versions[nodes[at]] == ring[at]
    }
  }
}

// Whether the versions at these positions are a circle of three.
spec fn is_circle_at(
  blocs: [Bloc],
  versions: [Version],
  first: Int,
  second: Int,
  third: Int,
) -> Bool {
  0 <= first < versions.size
    and 0 <= second < versions.size
    and 0 <= third < versions.size
    and is_circle_of_three(blocs, (versions[first], versions[second], versions[third]))
}

proof fn closes_just_if_circle(
  blocs: [Bloc],
  versions: [Version],
  margins: [Map<Int, i128>],
  first: Int,
  second: Int,
  third: Int,
) {
  require is_in_letter_order(versions), covers_circles(blocs, versions, margins)

  claim closes(margins, first, second, third) == is_circle_at(blocs, versions, first, second, third)

  if is_circle_at(blocs, versions, first, second, third) {
    ring: List<Int> = [first, second, third]
    prove goes_round_at(blocs, versions, ring)
  }
}

spec fn versions_at(versions: [Version], positions: ThreePositions) -> ThreeVersions? {
  (
    try versions.get(positions.first),
    try versions.get(positions.second),
    try versions.get(positions.third),
  )
}

// The circles in the margins are just the circles of three, with their strengths.
proof fn positions_are_circles(blocs: [Bloc], versions: [Version], margins: [Map<Int, i128>]) {
  require is_in_letter_order(versions), covers_circles(blocs, versions, margins)

  claim every positions: ThreePositions {
    if is_circle_in(margins, positions) {
      versions_at(versions, positions) is some(three)
        and is_circle_of_three(blocs, three)
        and positions.strength == strength(blocs, three)
    }
  }

  claim every three: ThreeVersions {
    if has_all_three(versions, three) and is_circle_of_three(blocs, three) {
      any positions: ThreePositions {
        is_circle_in(margins, positions) and versions_at(versions, positions) == three
      }
    }
  } by {
    first = versions.find(three.0) else 0
    second = versions.find(three.1) else 0
    third = versions.find(three.2) else 0
    closes_just_if_circle(blocs, versions, margins, first, second, third)
    weakest = min(margins[first][second], min(margins[second][third], margins[third][first]))
    positions = ThreePositions { first, second, third, strength: weakest }
    prove is_circle_in(margins, positions) and versions_at(versions, positions) == three
  }
}

// The shortlist's order, which goes by positions, is the order by letters.
proof fn listed_as_kept(
  blocs: [Bloc],
  versions: [Version],
  margins: [Map<Int, i128>],
  strongest: Shortlist,
  listed: [Circle],
) {
  require is_in_letter_order(versions), covers_circles(blocs, versions, margins)
  require every positions in strongest.kept { is_circle_in(margins, positions) }
  require every positions: ThreePositions {
    if is_circle_in(margins, positions) { strongest.accounts_for(positions) }
  }

  require listed.size == strongest.kept.size
  require every at, positions in strongest.kept {
    three_of(listed[at]) == versions_at(versions, positions)
  }

  claim every circle in listed { circle.size == 3 }
  claim is_in_order(blocs, listed)
  claim every three: ThreeVersions {
    if has_all_three(versions, three) and is_circle_of_three(blocs, three) {
      is_listed_or_outranked(blocs, listed, three)
    }
  }

  positions_are_circles(blocs, versions, margins)
  prove every positions: ThreePositions {
    if is_circle_in(margins, positions) {
      versions_at(versions, positions) is some(three)
        and is_listed_or_outranked(blocs, listed, three)
    }
  }
}

// A sum over some of a list's positions is the sum over the list, if the rest add nothing.
proof fn sum_at(
  versions: [Version],
  positions: [Int],
  term: fn(Version) -> Int,
  term_at: fn(Int) -> Int,
) {
  require positions.all_distinct(at => at)
  require every at in positions { 0 <= at }
  require every at, version in versions {
    term(version) == if positions.has(at) { term_at(at) } else { 0 }
  }

  decreases versions.size

  claim positions.sum(at => if at < versions.size { term_at(at) } else { 0 }) == versions.sum(term)

  if versions.size == 0 { return }
  last = versions.size - 1
  sum_at(versions[..last], positions, term, term_at)
}

proof fn count_along_is_true(
  blocs: [Bloc],
  versions: [Version],
  margins: [Map<Int, i128>],
  first: Int,
  second: Int,
) {
  require is_in_letter_order(versions), covers_circles(blocs, versions, margins)
  require 0 <= first < versions.size, 0 <= second < versions.size

  claim count_along(margins, first, second) == versions.count(
    third => is_circle_of_three(blocs, (versions[first], versions[second], third))
  )
  claim margins[first].has(second) or count_along(margins, first, second) == 0

  prove every third in 0..versions.size {
    closes(margins, first, second, third) == is_circle_at(blocs, versions, first, second, third)
  } by {
    closes_just_if_circle(blocs, versions, margins, first, second, third)
  }

  (winner, loser) = (versions[first], versions[second])
  sum_at(
    versions,
    margins[second].keys(),
    third => Int(is_circle_of_three(blocs, (winner, loser, third))),
    third => Int(closes(margins, first, second, third)),
  )
}

proof fn count_from_is_true(
  blocs: [Bloc],
  versions: [Version],
  margins: [Map<Int, i128>],
  first: Int,
) {
  require is_in_letter_order(versions), covers_circles(blocs, versions, margins)
  require 0 <= first < versions.size

  claim count_from(margins, first) == versions.sum(
    second => versions.count(third => is_circle_of_three(blocs, (versions[first], second, third)))
  )

  prove every second, version in versions {
    versions.count(third => is_circle_of_three(blocs, (versions[first], version, third)))
      == if margins[first].has(second) { count_along(margins, first, second) } else { 0 }
  } by {
    count_along_is_true(blocs, versions, margins, first, second)
  }

  earliest = versions[first]
  sum_at(
    versions,
    margins[first].keys(),
    second => versions.count(third => is_circle_of_three(blocs, (earliest, second, third))),
    second => count_along(margins, first, second),
  )
}

proof fn counts_add_up(blocs: [Bloc], versions: [Version], margins: [Map<Int, i128>]) {
  require is_in_letter_order(versions), covers_circles(blocs, versions, margins)

  claim range_list(0, margins.size).sum(first => count_from(margins, first))
    == number_of_circles_of_three(blocs, versions)

  prove every first, version in versions {
    count_from(margins, first) == versions.sum(
      second => versions.count(third => is_circle_of_three(blocs, (version, second, third)))
    )
  } by {
    count_from_is_true(blocs, versions, margins, first)
  }
}
