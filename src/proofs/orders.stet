// Terms and lemmas for the proofs in orders.stet.
part of orders

// A search that starts in a dominant group can't leave it, since it only goes on to versions that
// the one before doesn't beat.
proof fn stays_inside(blocs: [Bloc], lines: [Line], group: Set<Version>, found: [Version]) {
  require is_dominant(blocs, lines, group)
  require every at, version in found {
    group.has(version)
      or times_listed(lines, version) > 0
        and any earlier in 0..at { not beats(blocs, found[earlier], version) }
  }

  decreases found.size

  claim every version in found { group.has(version) }

  if found.size > 0 { stays_inside(blocs, lines, group, found[..found.size - 1]) }
}

// Each version that was found is `first`, or beats one that was found before it.
spec fn is_search_from(blocs: [Bloc], lines: [Line], first: Version, found: [Version]) -> Bool {
  every at, version in found {
    version == first
      or times_listed(lines, version) > 0
        and any earlier in 0..at { beats(blocs, version, found[earlier]) }
  }
}

// Such a search can't leave a group that no outsider beats.
proof fn stays_unbeaten(
  blocs: [Bloc],
  lines: [Line],
  first: Version,
  group: Set<Version>,
  found: [Version],
) {
  require is_unbeaten(blocs, lines, group) and group.has(first)
  require is_search_from(blocs, lines, first, found)
  decreases found.size

  claim every version in found { group.has(version) }

  if found.size > 0 {
    stays_unbeaten(blocs, lines, first, group, found[..found.size - 1])
  }
}

// A group that's unbeaten among `lines` keeps the standing text in any outline of their versions.
proof fn unbeaten_group_stands_in(blocs: [Bloc], lines: [Line], other: [Line]) {
  require every version: Version { times_listed(other, version) <= times_listed(lines, version) }

  claim every group: Set<Version> {
    if is_unbeaten(blocs, lines, group) and other.size > 0 and group.has(other[0].version) {
      survivor(blocs, other) is some(winner) and group.has(winner)
    }
  } by {
    prove is_unbeaten(blocs, other, group)      // The other outline has no new rival.
    unbeaten_group_stands(blocs, other, group)  // So the lemma for one outline applies to it.
  }
}

// The outline has these motions, and every amendment would fail.
spec fn is_safe_for(blocs: [Bloc], lines: [Line], motions: [Version]) -> Bool {
  has_only_weak_amendments(blocs, lines) and motions_of(lines) == motions
}

// Each member of the group beats every outsider, except perhaps those that it hasn't met yet.
spec fn beats_all_but(blocs: [Bloc], lines: [Line], group: Set<Version>, unmet: [Version]) -> Bool {
  every member in group {
    every line in lines {
      group.has(line.version) or unmet.has(line.version) or beats(blocs, member, line.version)
    }
  }
}

// Once the group has met `standing`, those that beat it are left, and the rest are yet to be met.
proof fn one_more_met(
  blocs: [Bloc],
  lines: [Line],
  group: Set<Version>,
  stronger: Set<Version>,
  standing: Version,
  unmet: [Version],
) {
  require beats_all_but(blocs, lines, group, [standing] + unmet)
  require every version in group { stronger.has(version) or unmet.has(version) }
  require every one in stronger { group.has(one) and beats(blocs, one, standing) }

  claim beats_all_but(blocs, lines, stronger, unmet)
}

// A line that goes at `end`, after all that's nested in `amended`, amends only that one, and
// doesn't change what any other line amends.
proof fn weak_amendment_added(
  blocs: [Bloc],
  lines: [Line],
  amended: Int,
  end: Int,
  rival: Version,
) {
  require has_only_weak_amendments(blocs, lines)
  require 0 <= amended < end <= lines.size
  require lines[amended].depth < Size.largest()  // The new line's depth has to be a Size too.
  require every row in amended + 1..end { lines[row].depth > lines[amended].depth }
  require end == lines.size or lines[end].depth <= lines[amended].depth
  require not beats(blocs, rival, lines[amended].version)

  claim has_only_weak_amendments(
    blocs,
    lines[..end] + [Line { version: rival, depth: lines[amended].depth + 1 }] + lines[end..],
  )

  claim motions_of(
    lines[..end] + [Line { version: rival, depth: lines[amended].depth + 1 }] + lines[end..]
  ) == motions_of(lines)
}

// However the same versions are nested and ordered, the winner is one of the contenders.
pub proof fn no_order_elects_another(outline: Outline, other: Outline, blocs: [Bloc]) {
  require has_same_versions(outline, other)

  claim if play(outline, blocs) is some(first) and play(other, blocs) is some(second) {
    contenders(outline, first.winner, blocs).has(second.winner)
  }

  dominates_part(blocs, outline.lines, other.lines)
}

// However the same versions are nested and ordered, the winner is a successor of the first motion.
pub proof fn only_a_successor_wins(outline: Outline, other: Outline, blocs: [Bloc]) {
  require has_same_versions(outline, other)

  claim if other.first_motion() is some(first) and play(other, blocs) is some(meeting) {
    successors(outline, first, blocs).has(meeting.winner)
  }

  unbeaten_group_stands_in(blocs, outline.lines, other.lines)
}

// The term is defined by groups of versions. This shows that it means what its name says.
pub proof fn loses_under_every_text_is_true(
  outline: Outline,
  other: Outline,
  blocs: [Bloc],
  version: Version,
) {
  require has_same_versions(outline, other)
    and loses_under_every_text(blocs, outline.lines, version)

  claim play(other, blocs)?.winner != version

  dominates_part(blocs, outline.lines, other.lines)
}

pub proof fn cannot_win_is_true(outline: Outline, other: Outline, blocs: [Bloc], version: Version) {
  require has_same_versions(outline, other) and other.first_motion() == outline.first_motion()
  require cannot_win(blocs, outline.lines, version)

  claim play(other, blocs)?.winner != version

  if loses_under_every_text(blocs, outline.lines, version) {
    loses_under_every_text_is_true(outline, other, blocs, version)
  } else {
    unbeaten_group_stands_in(blocs, outline.lines, other.lines)
  }
}
