// What other orders of voting would do.
import graph
import ./meeting { dominates_part, is_dominant, play }
import ./outline { Line, Outline, amends, times_listed }
import ./procedure { has_only_weak_amendments, weak_amendments_fail }
import ./version { Version }
import ./voting { Bloc, beats, count_votes }

// Returns the versions that win under some outline, given the winner under one. They're the
// smallest group whose members all beat every outsider, which is known as the Smith set.
pub fn possible_winners(outline: Outline, winner: Version, blocs: [Bloc]) -> Set<Version> {
  claim result.has(winner)
  claim is_dominant(blocs, outline.lines, result)

  versions = outline.lines.map(line => line.version)
  graph.reachable([winner], member => {
    versions.filter(rival => not count_votes(blocs, member, rival).is_carried())
  })
}

// However the same versions are nested and ordered, the winner is one of those that were named.
pub proof fn no_order_elects_another(outline: Outline, other: Outline, blocs: [Bloc]) {
  require every version: Version {
    times_listed(outline.lines, version) == times_listed(other.lines, version)
  }

  claim if play(outline, blocs) is some(first) and play(other, blocs) is some(second) {
    possible_winners(outline, first.winner, blocs).has(second.winner)
  }

  dominates_part(blocs, outline.lines, other.lines)
}

// Returns an outline of these versions under which `favorite` wins, if there is one. It's the
// first motion, and each of the others amends a text that it can't beat, so every vote fails.
pub fn winning_order(versions: [Version], favorite: Version, blocs: [Bloc]) -> Outline? {
  proved require versions.has(favorite)

  // It has each of the versions once, and no other.
  claim if result is some(order) {
    every version: Version {
      times_listed(order.lines, version) == Int(versions.has(version))
    }
  }

  claim if result is some(order) { play(order, blocs)?.winner == favorite }

  var outline = Outline.new(), waiting = Deque<Version>()
  var unplaced = versions.filter(version => version != favorite)
  outline.add(favorite)  // allow(slow-guard): the outline is empty.
  waiting.push_back(favorite)

  // Going breadth first keeps the nesting shallow.
  while waiting.pop_front() is some(standing) {
    invariant has_only_weak_amendments(blocs, outline.lines)
      and outline.lines[0].version == favorite
    invariant every version: Version {
      versions.has(version) == (times_listed(outline.lines, version) > 0 or unplaced.has(version))
    }

    row = outline.row_of(standing) else panic("a version is placed before it waits")
    var stronger = List<Version>()
    for at, rival in unplaced {
      invariant has_only_weak_amendments(blocs, outline.lines)
        and outline.lines[0].version == favorite
      invariant row < outline.lines.size and outline.lines[row].version == standing
      invariant every version: Version {
        versions.has(version)
          == (times_listed(outline.lines, version) > 0
            or stronger.has(version)
            or unplaced[at..].has(version))
      }

      if count_votes(blocs, rival, standing).is_carried() {
        stronger.push(rival)
      } else {
        proof weak_amendment_added(blocs, outline.lines, row, outline.end_of(row), rival)

        // allow(slow-guard): inserting a line takes a pass over the outline anyway.
        outline.add(rival, parent: row)
        waiting.push_back(rival)
      }
    }

    unplaced = stronger
  }

  proof weak_amendments_fail(blocs, outline.lines)
  if unplaced.is_empty() { outline } else { none }
}

proof fn weak_amendment_added(
  blocs: [Bloc],
  lines: [Line],
  amended: Int,
  end: Int,
  rival: Version,
) {
  require has_only_weak_amendments(blocs, lines)
  require 0 <= amended < end <= lines.size and lines[amended].depth < 1 << 56
  require every row in amended + 1..end { lines[row].depth > lines[amended].depth }
  require end == lines.size or lines[end].depth <= lines[amended].depth
  require not beats(blocs, rival, lines[amended].version)

  claim has_only_weak_amendments(
    blocs,
    lines[..end] + [Line { version: rival, depth: lines[amended].depth + 1 }] + lines[end..],
  )

  longer = lines[..end] + [Line { version: rival, depth: lines[amended].depth + 1 }] + lines[end..]
  prove every parent in 0..end {
    if amends(longer, end, parent) { parent == amended }
  }

  prove every row in 0..longer.size { not amends(longer, row, end) }
  prove every row in 0..longer.size {
    every parent in 0..row {
      if amends(longer, row, parent) and row != end {
        amends(lines, row - Int(row > end), parent - Int(parent > end))
      }
    }
  }
}
