// What other orders of voting would do.
part proofs/orders

import graph
import ./meeting { dominates_part, is_dominant, lists_any_of, play }
import ./outline { Line, Outline, has_same_versions, times_listed }
import ./procedure {
  has_only_weak_amendments, is_rising, is_unbeaten, last_motion_wins, motions_of,
}
import ./procedure { survivor, unbeaten_group_stands }
import ./version { Version }
import ./voting { Bloc, beats, count_votes }

// Returns the versions that win under some outline with any first motion, given the winner under
// one. They're the smallest group whose members all beat every outsider, which is known as the
// Smith set.
pub fn contenders(outline: Outline, winner: Version, blocs: [Bloc]) -> Set<Version> {
  claim result.has(winner)
  claim is_dominant(blocs, outline.lines, result)
  claim every group: Set<Version> {
    if is_dominant(blocs, outline.lines, group) and group.has(winner) {
      every member in result { group.has(member) }
    }
  }

  versions = outline.lines.map(line => line.version)
  found = graph.reachable([winner], member => {
    versions.filter(rival => not count_votes(blocs, member, rival).is_carried())
  })

  prove every group: Set<Version> {
    if is_dominant(blocs, outline.lines, group) and group.has(winner) {
      every member in found.keys() { group.has(member) }
    }
  } by {
    stays_inside(blocs, outline.lines, group, found.keys())
  }

  found
}

// Returns the first motion, and each version that could take its place after some run of votes. A
// tie keeps the standing text, so each step has to be an outright majority.
pub fn successors(outline: Outline, first: Version, blocs: [Bloc]) -> Set<Version> {
  claim result.has(first) and is_unbeaten(blocs, outline.lines, result)
  claim is_search_from(blocs, outline.lines, first, result.keys())
  claim every version in result {
    not loses_under_standing_text(blocs, outline.lines, first, version)
  }

  versions = outline.lines.map(line => line.version)
  found = graph.reachable([first], standing => {
    versions.filter(rival => count_votes(blocs, rival, standing).is_carried())
  })

  prove every line in outline.lines { versions.has(line.version) }
  prove every member in found {
    every rival in versions { found.has(rival) or not beats(blocs, rival, member) }
  }

  prove is_search_from(blocs, outline.lines, first, found.keys())
  prove every group: Set<Version> {
    if is_unbeaten(blocs, outline.lines, group) and group.has(first) {
      every member in found.keys() { group.has(member) }
    }
  } by {
    stays_unbeaten(blocs, outline.lines, first, group, found.keys())
  }

  found
}

// Returns versions that run from `first` to `favorite`, each of which beats the one before.
fn succession(
  outline: Outline,
  first: Version,
  favorite: Version,
  blocs: [Bloc],
) -> List<Version>? {
  proved require times_listed(outline.lines, first) > 0

  claim if result is none {
    loses_under_standing_text(blocs, outline.lines, first, favorite)
  }

  claim if result is some(chain) { chain.first() == first and chain.last() == favorite }
  claim if result is some(chain) { is_rising(blocs, chain) }
  claim if result is some(chain) {
    every version: Version {
      chain.count_of(version) <= times_listed(outline.lines, version)
    }
  }

  found = successors(outline, first, blocs).keys()
  end = try found.find(favorite)
  prove found[0] == first
  prove every version: Version { found.count_of(version) <= 1 }
  prove every version in found { times_listed(outline.lines, version) > 0 }

  // The search found each version by way of an earlier one, so going back through it ends at
  // `first`.
  var chain: List<Version> = [favorite]
  for at in reverse 0..end {
    invariant chain.last() == favorite and is_rising(blocs, chain)
    invariant chain[0] == first or any earlier in 0..at { beats(blocs, chain[0], found[earlier]) }
    invariant if at > 0 { chain[0] != first }
    invariant every version: Version { chain.count_of(version) <= found[at..].count_of(version) }

    if count_votes(blocs, chain[0], found[at]).is_carried() { chain.insert(0, found[at]) }
  }

  chain
}

// Returns an outline of the same versions that begins with `first` and elects `favorite`, if there
// is one. Each motion beats the one before, and the last is the favorite. Each of the other
// versions amends a text that it can't beat, so every amendment fails.
pub fn winning_order(given: Outline, first: Version, favorite: Version, blocs: [Bloc]) -> Outline? {
  proved require times_listed(given.lines, first) > 0

  claim if result is some(order) { has_same_versions(order, given) }
  claim if result is some(order) { order.first_motion() == first }
  claim if result is some(order) { play(order, blocs)?.winner == favorite }
  claim if result is none {
    loses_under_every_text(blocs, given.lines, favorite)
      or loses_under_standing_text(blocs, given.lines, first, favorite)
  }

  motions = try succession(given, first, favorite, blocs)
  (outline, unplaced) = with_weak_amendments(given, motions, blocs)
  proof last_motion_wins(blocs, outline.lines)

  // Any versions that are left beat all those that were placed.
  prove if not unplaced.is_empty() { lists_any_of(given.lines, unplaced) } by {
    prove unplaced.has(unplaced.keys()[0])
    prove times_listed(given.lines, unplaced.keys()[0]) > 0
  }

  prove motions.has(favorite) and not unplaced.has(favorite)
  if unplaced.is_empty() { outline } else { none }
}

// Returns an outline of these motions, in which each other version amends a text that it can't
// beat. Also returns the versions that have no such place.
fn with_weak_amendments(
  given: Outline,
  motions: [Version],
  blocs: [Bloc],
) -> (Outline, Set<Version>) {
  proved require motions.size > 0
  proved require every version: Version {
    motions.count_of(version) <= times_listed(given.lines, version)
  }

  claim is_safe_for(blocs, result.0.lines, motions)
  claim is_dominant(blocs, given.lines, result.1)
  claim every motion in motions { not result.1.has(motion) }
  claim every version: Version {
    times_listed(given.lines, version)
      == times_listed(result.0.lines, version) + Int(result.1.has(version))
  }

  var outline = only_motions(motions), waiting = Deque<Version>()
  var unplaced = all_but(given, motions)
  for motion in motions { waiting.push_back(motion) }
  prove waiting.items() == motions

  // Going breadth first keeps the nesting shallow.
  while waiting.pop_front() is some(standing) {
    invariant is_safe_for(blocs, outline.lines, motions)
    invariant beats_all_but(blocs, given.lines, unplaced, waiting.items())
    invariant every version in unplaced { not motions.has(version) }
    invariant every version: Version {
      times_listed(given.lines, version)
        == times_listed(outline.lines, version) + Int(unplaced.has(version))
    }

    row = outline.row_of(standing) else panic("a version is placed before it waits")
    var stronger = Set<Version>()
    for rival in unplaced {
      invariant is_safe_for(blocs, outline.lines, motions)
      invariant beats_all_but(blocs, given.lines, unplaced, [standing] + waiting.items())
      invariant row < outline.lines.size and outline.lines[row].version == standing
      invariant every version: Version {
        times_listed(given.lines, version)
          == times_listed(outline.lines, version)
            + Int(stronger.has(version))
            + Int(_rest.has(version))
      }

      invariant every one in stronger { unplaced.has(one) and beats(blocs, one, standing) }
      invariant every version in unplaced {
        _rest.has(version) or stronger.has(version) or waiting.items().has(version)
      }

      if count_votes(blocs, rival, standing).is_carried() {
        stronger.add(rival)
      } else {
        proof weak_amendment_added(blocs, outline.lines, row, outline.end_of(row), rival)

        // allow(slow-guard): inserting a line takes a pass over the outline anyway.
        outline.add(rival, parent: row)
        waiting.push_back(rival)
      }
    }

    proof one_more_met(blocs, given.lines, unplaced, stronger, standing, waiting.items())
    unplaced = stronger
  }

  (outline, unplaced)
}

fn only_motions(motions: [Version]) -> Outline {
  proved require every version: Version { motions.count_of(version) <= 1 }

  claim every line in result.lines { line.depth == 0 }
  claim motions_of(result.lines) == motions
  claim every version: Version {
    times_listed(result.lines, version) == motions.count_of(version)
  }

  var outline = Outline.new()
  for at, motion in motions {
    invariant motions_of(outline.lines) == motions[..at]

    outline.add(motion)  // allow(slow-guard): finding the motions took a pass for each anyway.
  }

  outline
}

fn all_but(outline: Outline, taken: [Version]) -> Set<Version> {
  claim every version: Version {
    result.has(version) == (times_listed(outline.lines, version) > 0 and not taken.has(version))
  }

  Set.of(outline.versions().filter(version => not taken.has(version)))
}

// The rest of this file has the terms that the claims above use.

// The version is outside some group that beats all outsiders, so no outline can elect it.
pub spec fn loses_under_every_text(blocs: [Bloc], lines: [Line], version: Version) -> Bool {
  any group: Set<Version> {
    is_dominant(blocs, lines, group) and lists_any_of(lines, group) and not group.has(version)
  }
}

// The version is outside some group that has `first` in it and that no outsider beats, so no
// outline that begins with `first` can elect it.
pub spec fn loses_under_standing_text(
  blocs: [Bloc],
  lines: [Line],
  first: Version,
  version: Version,
) -> Bool {
  any group: Set<Version> {
    is_unbeaten(blocs, lines, group) and group.has(first) and not group.has(version)
  }
}

// No outline with the same first motion can elect the version, as `cannot_win_is_true` shows.
pub spec fn cannot_win(blocs: [Bloc], lines: [Line], version: Version) -> Bool {
  loses_under_every_text(blocs, lines, version)
    or lines.size > 0 and loses_under_standing_text(blocs, lines, lines[0].version, version)
}
