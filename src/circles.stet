// Finds circular majorities, as when A beats B, B beats C and C beats A.
import graph { Graph }
import ./version { Version }
import ./voting { Bloc, count_votes }

// Each version beats the next, and the last beats the first.
pub type Circle = List<Version>

// There can be exponentially many circles, so this returns just enough to show every majority
// that's part of one. Each is the shortest through some majority, and starts at its version that
// comes first in `versions`.
pub fn find_circles(versions: [Version], blocs: [Bloc]) -> List<Circle> {
  majorities = Graph.of(versions, (edges, version) => {
    for at, rival in versions {
      if count_votes(blocs, version, rival).is_carried() { edges.add(at) }
    }
  })

  components = majorities.strongly_connected_components().labels
  var circles = List<Circle>(), shown = Set<(Int, Int)>()
  for winner, losers in majorities.to_lists() {
    for loser in losers {
      if components[winner] != components[loser] or shown.has((winner, loser)) { continue }

      path = majorities.shortest_path(loser, node => node == winner)
        else panic("each node in a component reaches the others")
      for at, node in path { shown.add((node, path[(at + 1) % path.size])) }

      first = path.find_min_by(node => node) else panic("a path includes its ends")
      circles.push((path[first..] + path[..first]).map(node => versions[node]))
    }
  }

  circles
}
