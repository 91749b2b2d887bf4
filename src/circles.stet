// Finds circular majorities, as when A beats B, B beats C and C beats A.
import graph { Graph }
import ./version { Version }
import ./voting { Bloc, Tally, beats, count_votes, is_true_count }

pub data Majority { winner: Version, loser: Version, tally: Tally }

// The loser of each is the winner of the next, and the last leads back to the first.
pub type Circle = List<Majority>

pub spec fn following(at: Int, size: Int) -> Int {
  if at + 1 == size { 0 } else { at + 1 }
}

// It closes, and each step is an outright majority for one of the versions, with the right count.
pub spec fn is_real(blocs: [Bloc], versions: [Version], circle: [Majority]) -> Bool {
  circle.size >= 3 and every at, step in circle {
    versions.has(step.winner)
      and beats(blocs, step.winner, step.loser)
      and is_true_count(blocs, step.winner, step.loser, step.tally)
      and step.loser == circle[following(at, circle.size)].winner
  }
}

// Each of the ring is one of the versions and beats the next, and the last beats the first.
pub spec fn goes_round(blocs: [Bloc], versions: [Version], ring: [Version]) -> Bool {
  every at, version in ring {
    versions.has(version) and beats(blocs, version, ring[following(at, ring.size)])
  }
}

pub spec fn shows(circles: [Circle], winner: Version, loser: Version) -> Bool {
  any circle in circles {
    any step in circle { step.winner == winner and step.loser == loser }
  }
}

pub spec fn shows_all_of(circles: [Circle], ring: [Version]) -> Bool {
  every at, version in ring { shows(circles, version, ring[following(at, ring.size)]) }
}

// There can be exponentially many circles, so this returns just enough to show every majority
// that's part of one. Each is the shortest through some majority, and starts at its version that
// comes first in `versions`.
//
// The graph library makes no claims about its components or paths. So these claims rest on checking
// its answers, and a wrong one panics.
pub fn find_circles(versions: [Version], blocs: [Bloc]) -> List<Circle> {
  claim every circle in result { is_real(blocs, versions, circle) }
  claim every ring: List<Version> {
    if goes_round(blocs, versions, ring) { shows_all_of(result, ring) }
  }

  beaten = versions.map(version => beaten_by(version, versions, blocs))
  majorities = Graph.of_lists(beaten)
  components = majorities.strongly_connected_components().labels
  var circles = List<Circle>(), shown = Set<(Version, Version)>()
  for winner, losers in beaten {
    invariant every one in 0..winner {
      every other in beaten[one] { is_accounted_for(versions, components, shown, one, other) }
    }

    for at, loser in losers {
      invariant every pair in shown { shows(circles, pair.0, pair.1) }
      invariant every one in 0..winner {
        every other in beaten[one] { is_accounted_for(versions, components, shown, one, other) }
      }

      invariant every other in losers[..at] {
        is_accounted_for(versions, components, shown, winner, other)
      }

      if components[winner] < components[loser] { panic("no majority leads to a later component") }
      majority = (versions[winner], versions[loser])
      if components[winner] > components[loser] or shown.has(majority) { continue }

      path = majorities.shortest_path(loser, node => node == winner)
        else panic("each node in a component reaches the others")
      first = path.find_min_by(node => node) else panic("a path includes its ends")
      circle = circle_along(path[first..] + path[..first], versions, blocs)
      shown.extend(circle.map(step => (step.winner, step.loser)))
      if not shown.has(majority) { panic("a path includes its ends") }
      circles.push(circle)
    }
  }

  // No majority climbs, so none in a ring can lead down either, and each has been shown.
  prove every ring: List<Version> {
    if goes_round(blocs, versions, ring) { shows_all_of(circles, ring) }
  } by {
    nodes = ring.map(version => versions.find(version) else 0)
    prove every at in 0..ring.size {
      0 <= nodes[at] < versions.size and versions[nodes[at]] == ring[at]
    }

    prove every at in 0..ring.size { beaten[nodes[at]].has(nodes[following(at, ring.size)]) }
    prove every at in 0..ring.size {
      is_accounted_for(versions, components, shown, nodes[at], nodes[following(at, ring.size)])
    }

    stays_level(nodes.map(node => Int(components[node])))
    prove every at in 0..ring.size { shown.has((ring[at], ring[following(at, ring.size)])) }
  }

  circles
}

// Returns the positions in `versions` of those that this one beats.
fn beaten_by(version: Version, versions: [Version], blocs: [Bloc]) -> List<Int> {
  claim every at, rival in versions {
    if beats(blocs, version, rival) { result.has(at) }
  }

  var beaten = List<Int>()
  for at, rival in versions {
    if count_votes(blocs, version, rival).is_carried() { beaten.push(at) }
  }

  beaten
}

// Counts each step again, for the report to print.
fn circle_along(path: [Int], versions: [Version], blocs: [Bloc]) -> Circle {
  claim path.is_empty() or is_real(blocs, versions, result)

  circle = List.filled_by(path.size, at => {
    (winner, loser) = (versions[path[at]], versions[path[(at + 1) % path.size]])
    Majority { winner, loser, tally: count_votes(blocs, winner, loser) }
  })

  if not circle.all(step => step.tally.is_carried()) { panic("a path follows the majorities") }
  circle
}

// A majority either leads down to an earlier component, or stays in its own and has been shown.
spec fn is_accounted_for(
  versions: [Version],
  components: [u32],
  shown: Set<(Version, Version)>,
  winner: Int,
  loser: Int,
) -> Bool {
  0 <= winner < versions.size == components.size
    and 0 <= loser < versions.size
    and (components[winner] > components[loser]
      or (components[winner] == components[loser]
        and shown.has((versions[winner], versions[loser]))))
}

// A walk that never climbs, and ends where it began, never went down either.
proof fn stays_level(heights: [Int]) {
  require every at, height in heights { height >= heights[following(at, heights.size)] }

  claim every height in heights { height == heights[0] }

  prove every at in 0..heights.size { heights[at] <= heights[0] }
}
