// Terms and lemmas for the proofs in orders.stet.
part of orders

// A search that starts in a dominant group can't leave it, since it only goes on to versions that
// the one before doesn't beat.
proof fn stays_inside(blocs: [Bloc], lines: [Line], group: Set<Version>, found: [Version]) {
  require is_dominant(blocs, lines, group)
  require every at, version in found {
    group.has(version)
      or times_listed(lines, version) > 0
        and any earlier in 0..at { not beats(blocs, found[earlier], version) }
  }

  decreases found.size

  claim every version in found { group.has(version) }

  if found.size > 0 { stays_inside(blocs, lines, group, found[..found.size - 1]) }
}

// The favorite is the only motion, and every vote would fail.
spec fn is_safe_for(blocs: [Bloc], lines: [Line], favorite: Version) -> Bool {
  has_only_weak_amendments(blocs, lines) and lines[0].version == favorite
}

// Each member of the group beats every outsider, except perhaps those that it hasn't met yet.
spec fn beats_all_but(blocs: [Bloc], lines: [Line], group: Set<Version>, unmet: [Version]) -> Bool {
  every member in group {
    every line in lines {
      group.has(line.version) or unmet.has(line.version) or beats(blocs, member, line.version)
    }
  }
}

// A line that goes at `end`, after all that's nested in `amended`, amends only that one, and
// doesn't change what any other line amends.
proof fn weak_amendment_added(
  blocs: [Bloc],
  lines: [Line],
  amended: Int,
  end: Int,
  rival: Version,
) {
  require has_only_weak_amendments(blocs, lines)
  require 0 <= amended < end <= lines.size and lines[amended].depth < 1 << 56
  require every row in amended + 1..end { lines[row].depth > lines[amended].depth }
  require end == lines.size or lines[end].depth <= lines[amended].depth
  require not beats(blocs, rival, lines[amended].version)

  claim has_only_weak_amendments(
    blocs,
    lines[..end] + [Line { version: rival, depth: lines[amended].depth + 1 }] + lines[end..],
  )
}
