// Finds circular majorities, as when A beats B, B beats C and C beats A.
import graph { Graph }
import ./shortlist { Shortlist, Trio }
import ./version { Version }
import ./voting { Bloc, Tally, beats, count_votes, is_true_count }

pub data Majority { winner: Version, loser: Version, tally: Tally }

// The loser of each is the winner of the next, and the last leads back to the first.
pub type Circle = List<Majority>

// `left_out` is the number of circles of three that aren't listed.
pub data Circles { listed: List<Circle>, left_out: Int = 0 }

pub spec fn following(at: Int, size: Int) -> Int {
  if at + 1 == size { 0 } else { at + 1 }
}

// It closes, and each step is an outright majority for one of the versions, with the right count.
pub spec fn is_real(blocs: [Bloc], versions: [Version], circle: [Majority]) -> Bool {
  circle.size >= 3 and every at, step in circle {
    versions.has(step.winner)
      and beats(blocs, step.winner, step.loser)
      and is_true_count(blocs, step.winner, step.loser, step.tally)
      and step.loser == circle[following(at, circle.size)].winner
  }
}

// Each of the ring is one of the versions and beats the next, and the last beats the first.
pub spec fn goes_round(blocs: [Bloc], versions: [Version], ring: [Version]) -> Bool {
  every at, version in ring {
    versions.has(version) and beats(blocs, version, ring[following(at, ring.size)])
  }
}

// For each position in `versions`, the positions of some that it beats, and by how many votes.
type Margins = List<Map<Int, i128>>

// Returns the strongest circles of three, with the strongest first. `versions` is in the order of
// their letters.
pub fn find_circles(versions: [Version], blocs: [Bloc]) -> Circles {
  claim every circle in result.listed { is_real(blocs, versions, circle) }
  claim every ring: List<Version> {
    if not ring.is_empty() and goes_round(blocs, versions, ring) { not result.listed.is_empty() }
  }

  margins = circular_margins(versions, blocs)
  strongest = circles_of_three(margins)

  // With ties, the majorities can go round though no three do, and the chair still has to be told.
  if strongest.kept.is_empty() and shortest_from_earliest(margins) is some(path) {
    return Circles { listed: [circle_along(path, versions, blocs)] }
  }

  listed = strongest.kept.map(trio => {
    circle_along([trio.first, trio.second, trio.third], versions, blocs)
  })

  Circles { listed, left_out: strongest.left_out }
}

// Returns the majorities that are part of some circle. Only these are searched for circles of
// three, so a large plan that has few of them stays quick.
//
// The graph library makes no claims about its components or paths. So the claims here rest on
// checking its answers, and a wrong one panics.
fn circular_margins(versions: [Version], blocs: [Bloc]) -> Margins {
  beaten = versions.map(version => beaten_by(version, versions, blocs))
  components = Graph.of_lists(beaten).strongly_connected_components().labels
  var margins = Margins()
  for winner, losers in beaten {
    var wins = Map<Int, i128>()
    for loser in losers {
      if components[winner] < components[loser] { panic("no majority leads to a later component") }
      if components[winner] == components[loser] {
        wins[loser] = count_votes(blocs, versions[winner], versions[loser]).margin()
      }
    }

    margins.push(wins)
  }

  margins
}

// Meets each circle once, at its earliest letter.
fn circles_of_three(margins: Margins) -> Shortlist {
  var strongest = Shortlist.new()
  for first, wins in margins {
    for second, opening in wins {
      if second < first { continue }
      for third, middle in margins[second] {
        if third < first { continue }
        closing = margins[third].get(first) else continue
        strongest.offer(Trio { first, second, third, strength: min(opening, min(middle, closing)) })
      }
    }
  }

  strongest
}

// Returns the shortest circle through the earliest version that's in any.
fn shortest_from_earliest(margins: Margins) -> List<Int>? {
  first = try margins.find_where(wins => not wins.is_empty())
  majorities = Graph.of_lists(margins.map(wins => wins.keys()))
  path = majorities.shortest_path(first, node => margins[node].has(first))
    else panic("each node in a component reaches the others")
  path
}

// Returns the positions in `versions` of those that this one beats.
fn beaten_by(version: Version, versions: [Version], blocs: [Bloc]) -> List<Int> {
  claim every at, rival in versions {
    if beats(blocs, version, rival) { result.has(at) }
  }

  var beaten = List<Int>()
  for at, rival in versions {
    if count_votes(blocs, version, rival).is_carried() { beaten.push(at) }
  }

  beaten
}

// Counts each step again, for the report to print.
fn circle_along(path: [Int], versions: [Version], blocs: [Bloc]) -> Circle {
  claim path.is_empty() or is_real(blocs, versions, result)

  circle = List.filled_by(path.size, at => {
    (winner, loser) = (versions[path[at]], versions[path[(at + 1) % path.size]])
    Majority { winner, loser, tally: count_votes(blocs, winner, loser) }
  })

  if not circle.all(step => step.tally.is_carried()) { panic("a path follows the majorities") }
  circle
}
