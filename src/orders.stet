// What other orders of voting would do.
part proofs/orders

import graph
import ./meeting { dominates_part, is_dominant, lists_any_of, play }
import ./outline { Line, Outline, has_same_versions, times_listed }
import ./procedure { has_only_weak_amendments, weak_amendments_fail }
import ./version { Version }
import ./voting { Bloc, beats, count_votes }

// The version is outside some group that beats all outsiders, so no outline can elect it.
pub spec fn is_shut_out(blocs: [Bloc], lines: [Line], version: Version) -> Bool {
  any group: Set<Version> {
    is_dominant(blocs, lines, group) and lists_any_of(lines, group) and not group.has(version)
  }
}

// Returns the versions that win under some outline, given the winner under one. They're the
// smallest group whose members all beat every outsider, which is known as the Smith set.
pub fn contenders(outline: Outline, winner: Version, blocs: [Bloc]) -> Set<Version> {
  claim result.has(winner)
  claim is_dominant(blocs, outline.lines, result)
  claim every group: Set<Version> {
    if is_dominant(blocs, outline.lines, group) and group.has(winner) {
      every member in result { group.has(member) }
    }
  }

  versions = outline.lines.map(line => line.version)
  found = graph.reachable([winner], member => {
    versions.filter(rival => not count_votes(blocs, member, rival).is_carried())
  })

  prove every group: Set<Version> {
    if is_dominant(blocs, outline.lines, group) and group.has(winner) {
      every member in found.keys() { group.has(member) }
    }
  } by {
    stays_inside(blocs, outline.lines, group, found.keys())
  }

  found
}

// However the same versions are nested and ordered, the winner is one of those that were named.
pub proof fn no_order_elects_another(outline: Outline, other: Outline, blocs: [Bloc]) {
  require has_same_versions(outline, other)

  claim if play(outline, blocs) is some(first) and play(other, blocs) is some(second) {
    contenders(outline, first.winner, blocs).has(second.winner)
  }

  dominates_part(blocs, outline.lines, other.lines)
}

// Returns the first motion, and each version that could take its place after some run of votes. A
// tie keeps the standing text, so each step has to be an outright majority.
pub fn successors(outline: Outline, first: Version, blocs: [Bloc]) -> Set<Version> {
  versions = outline.lines.map(line => line.version)
  graph.reachable([first], standing => {
    versions.filter(rival => count_votes(blocs, rival, standing).is_carried())
  })
}

// Returns versions that run from `first` to `favorite`, each of which beats the one before.
fn succession(
  outline: Outline,
  first: Version,
  favorite: Version,
  blocs: [Bloc],
) -> List<Version>? {
  found = successors(outline, first, blocs).keys()
  end = try found.find(favorite)

  // The search found each version by way of an earlier one, so going back through it ends at
  // `first`.
  var chain: List<Version> = [favorite]
  for earlier in reverse found[..end] {
    if count_votes(blocs, chain[0], earlier).is_carried() { chain.insert(0, earlier) }
  }

  chain
}

// Returns an outline of the same versions that begins with `first` and elects `favorite`, if there
// is one. Each motion beats the one before, and the last is the favorite. Each of the other
// versions amends a text that it can't beat, so every amendment fails.
pub fn winning_order(given: Outline, first: Version, favorite: Version, blocs: [Bloc]) -> Outline? {
  proved require times_listed(given.lines, favorite) > 0

  claim if result is some(order) { has_same_versions(order, given) }
  claim if result is some(order) { play(order, blocs)?.winner == favorite }
  claim if result is none { is_shut_out(blocs, given.lines, favorite) }

  motions = try succession(given, first, favorite, blocs)
  var outline = Outline.new(), waiting = Deque<Version>()
  var unplaced = Set.of(given.versions().filter(version => not motions.has(version)))
  for motion in motions {
    outline.add(motion)  // allow(slow-guard): finding the motions took a pass for each anyway.
    waiting.push_back(motion)
  }

  // Going breadth first keeps the nesting shallow.
  while waiting.pop_front() is some(standing) {
    invariant is_safe_for(blocs, outline.lines, favorite)
    invariant beats_all_but(blocs, given.lines, unplaced, waiting.items())
    invariant every version: Version {
      times_listed(given.lines, version)
        == times_listed(outline.lines, version) + Int(unplaced.has(version))
    }

    row = outline.row_of(standing) else panic("a version is placed before it waits")
    var stronger = Set<Version>()
    for rival in unplaced {
      invariant is_safe_for(blocs, outline.lines, favorite)
      invariant beats_all_but(blocs, given.lines, unplaced, [standing] + waiting.items())
      invariant row < outline.lines.size and outline.lines[row].version == standing
      invariant every version: Version {
        times_listed(given.lines, version)
          == times_listed(outline.lines, version)
            + Int(stronger.has(version))
            + Int(_rest.has(version))
      }

      invariant every one in stronger { unplaced.has(one) and beats(blocs, one, standing) }
      invariant every version in unplaced {
        _rest.has(version) or stronger.has(version) or waiting.items().has(version)
      }

      if count_votes(blocs, rival, standing).is_carried() {
        stronger.add(rival)
      } else {
        proof weak_amendment_added(blocs, outline.lines, row, outline.end_of(row), rival)

        // allow(slow-guard): inserting a line takes a pass over the outline anyway.
        outline.add(rival, parent: row)
        waiting.push_back(rival)
      }
    }

    unplaced = stronger
  }

  proof weak_amendments_fail(blocs, outline.lines)

  // Nothing is waiting now, so any versions that are left beat all those that were placed.
  prove if not unplaced.is_empty() { lists_any_of(given.lines, unplaced) } by {
    prove unplaced.has(unplaced.keys()[0])
    prove times_listed(given.lines, unplaced.keys()[0]) > 0
  }

  prove is_dominant(blocs, given.lines, unplaced) and not unplaced.has(favorite)
  if unplaced.is_empty() { outline } else { none }
}

// A version that's shut out loses under every outline of the same versions.
pub proof fn shut_out_never_wins(
  outline: Outline,
  other: Outline,
  blocs: [Bloc],
  version: Version,
) {
  require has_same_versions(outline, other) and is_shut_out(blocs, outline.lines, version)

  claim play(other, blocs)?.winner != version

  dominates_part(blocs, outline.lines, other.lines)
}
