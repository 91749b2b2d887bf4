// Finds circular majorities, as when A beats B, B beats C and C beats A.
part proofs/circles

import graph { Graph }
import ./circle_rules {
  ThreeVersions, following, goes_round, has_all_three, is_circle_of_three, is_in_order,
  is_listed_or_outranked, is_real, margin, number_of_circles_of_three, strength, three_of,
}
import ./shortlist { Shortlist, ThreePositions }
import ./version { Version, is_in_letter_order }
import ./voting { Bloc, Tally, beats, count_votes }

pub data Majority { winner: Version, loser: Version, tally: Tally }

// The loser of each is the winner of the next, and the last leads back to the first.
pub type Circle = List<Majority>

// `left_out` is the number of circles of three that aren't listed.
pub data Circles { listed: List<Circle>, left_out: Int = 0 }

// For each position in `versions`, the positions of some that it beats, and by how many votes.
type Margins = List<Map<Int, i128>>

// Returns the strongest circles of three, or else one longer circle if there is any.
pub fn find_circles(versions: [Version], blocs: [Bloc]) -> Circles {
  proved require is_in_letter_order(versions)

  claim every circle in result.listed { is_real(blocs, versions, circle) }
  claim every ring: List<Version> {
    if not ring.is_empty() and goes_round(blocs, versions, ring) { not result.listed.is_empty() }
  }

  claim result.listed.size <= 5 and is_in_order(blocs, result.listed)

  // No circle of three that's left out is stronger than one that's listed.
  claim every three: ThreeVersions {
    if has_all_three(versions, three) and is_circle_of_three(blocs, three) {
      is_listed_or_outranked(blocs, result.listed, three)
    }
  }

  // Those that are listed and those that are left out add up to all that there are.
  claim result.left_out >= 0
  claim result.listed.count(circle => circle.size == 3) + result.left_out
    == number_of_circles_of_three(blocs, versions)

  // A longer circle is listed alone, and only if there's no circle of three.
  claim every circle in result.listed {
    circle.size == 3 or result.listed.size == 1 and number_of_circles_of_three(blocs, versions) == 0
  }

  margins = circular_margins(versions, blocs)
  strongest = circles_of_three(margins)
  proof positions_are_circles(blocs, versions, margins)
  proof counts_add_up(blocs, versions, margins)
  proof ring_has_an_entry(blocs, versions, margins)

  // With ties, the majorities can go round though no three do, and the chair still has to be told.
  if strongest.kept.is_empty() and shortest_from_earliest(margins) is some(path) {
    if path.size <= 3 { panic("a circle of three would have been found") }
    return Circles { listed: [circle_along(path, versions, blocs)] }
  }

  listed = strongest.kept.map(positions => {
    circle_along([positions.first, positions.second, positions.third], versions, blocs)
  })

  proof listed_as_kept(blocs, versions, margins, strongest, listed)
  Circles { listed, left_out: strongest.left_out }
}

// Returns the majorities that are part of some circle. Only these are searched for circles of
// three, so a large plan that has few of them stays quick.
//
// The graph library makes no claims about its components or paths. So the claims here rest on
// checking its answers, and a wrong one panics.
fn circular_margins(versions: [Version], blocs: [Bloc]) -> Margins {
  claim covers_circles(blocs, versions, result)

  beaten = versions.map(version => beaten_by(version, versions, blocs))
  components = Graph.of_lists(beaten).strongly_connected_components().labels
  var margins = Margins()
  for winner, losers in beaten {
    invariant margins.size == winner and has_true_margins(blocs, versions, margins)
    invariant every one, wins in margins {
      every other in beaten[one] { is_accounted_for(components, wins, one, other) }
    }

    var wins = Map<Int, i128>()
    for at, loser in losers {
      invariant every other, votes in wins {
        losers.has(other) and votes == margin(blocs, versions[winner], versions[other])
      }

      invariant every other in losers[..at] { is_accounted_for(components, wins, winner, other) }

      if components[winner] < components[loser] { panic("no majority leads to a later component") }
      if components[winner] == components[loser] {
        wins[loser] = count_votes(blocs, versions[winner], versions[loser]).margin()
      }
    }

    margins.push(wins)
  }

  // No majority climbs, so none in a ring can lead down either, and each has an entry.
  prove every ring: List<Int> {
    if goes_round_at(blocs, versions, ring) { has_all_of(margins, ring) }
  } by {
    prove every at, node in ring { beaten[node].has(ring[following(at, ring.size)]) }
    prove every at, node in ring {
      is_accounted_for(components, margins[node], node, ring[following(at, ring.size)])
    }

    stays_level(ring.map(node => Int(components[node])))
  }

  margins
}

// Meets each circle once, at its earliest letter.
fn circles_of_three(margins: Margins) -> Shortlist {
  claim every circle in result.kept { is_circle_in(margins, circle) }
  claim every circle: ThreePositions {
    if is_circle_in(margins, circle) { result.accounts_for(circle) }
  }

  claim result.total() == range_list(0, margins.size).sum(first => count_from(margins, first))

  var strongest = Shortlist.new()
  for first in 0..margins.size {
    // The circles that start from an earlier letter have all been offered, once each.
    invariant has_offered_up_to(strongest, margins, first, [])
    invariant strongest.total() == range_list(0, first).sum(one => count_from(margins, one))

    spec before = strongest.total()
    seconds = margins[first].keys()
    for at, second in seconds {
      invariant has_offered_up_to(strongest, margins, first, seconds[..at])
      invariant strongest.total()
        == before + seconds[..at].sum(one => count_along(margins, first, one))

      offer_circles_along(edit strongest, margins, first, second)
    }
  }

  strongest
}

// Offers each circle of three that begins with this majority.
fn offer_circles_along(edit strongest: Shortlist, margins: Margins, first: Size, second: Int) {
  proved require every circle in strongest.kept { circle.first != first or circle.second != second }

  claim every circle in strongest.kept {
    (old strongest).kept.has(circle) or is_circle_along(margins, first, second, circle)
  }

  claim every circle: ThreePositions {
    if (old strongest).accounts_for(circle) or is_circle_along(margins, first, second, circle) {
      strongest.accounts_for(circle)
    }
  }

  claim strongest.total() == (old strongest).total() + count_along(margins, first, second)

  if second < first { return }
  opening = margins[first][second]
  onward = margins[second]
  for third, middle in onward {
    invariant every circle in strongest.kept {
      (old strongest).kept.has(circle)
        or is_circle_along(margins, first, second, circle) and not _rest.has(circle.third)
    }

    invariant every circle: ThreePositions {
      if (old strongest).accounts_for(circle)
          or is_circle_along(margins, first, second, circle) and not _rest.has(circle.third) {
        strongest.accounts_for(circle)
      }
    }

    invariant strongest.total() + _rest.keys().count(one => closes(margins, first, second, one))
      == (old strongest).total() + count_along(margins, first, second)

    if third < first { continue }
    closing = margins[third].get(first) else continue
    weakest = min(opening, min(middle, closing))
    strongest.offer(ThreePositions { first, second, third, strength: weakest })
  }
}

// Returns the shortest circle through the earliest version that's in any.
fn shortest_from_earliest(margins: Margins) -> List<Int>? {
  first = try margins.find_where(wins => not wins.is_empty())
  majorities = Graph.of_lists(margins.map(wins => wins.keys()))
  path = majorities.shortest_path(first, node => margins[node].has(first))
    else panic("each node in a component reaches the others")
  path
}

// Returns the positions in `versions` of those that this one beats.
fn beaten_by(version: Version, versions: [Version], blocs: [Bloc]) -> List<Int> {
  claim every at, rival in versions {
    if beats(blocs, version, rival) { result.has(at) }
  }

  claim every at in result {
    0 <= at < versions.size and beats(blocs, version, versions[at])
  }

  var beaten = List<Int>()
  for at, rival in versions {
    if count_votes(blocs, version, rival).is_carried() { beaten.push(at) }
  }

  beaten
}

// Counts each step again, for the report to print.
fn circle_along(path: [Int], versions: [Version], blocs: [Bloc]) -> Circle {
  claim path.is_empty() or is_real(blocs, versions, result)
  claim result.size == path.size and every at, step in result { step.winner == versions[path[at]] }

  circle = List.filled_by(path.size, at => {
    (winner, loser) = (versions[path[at]], versions[path[(at + 1) % path.size]])
    Majority { winner, loser, tally: count_votes(blocs, winner, loser) }
  })

  if not circle.all(step => step.tally.is_carried()) { panic("a path follows the majorities") }
  circle
}
