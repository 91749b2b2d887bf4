// The order of business, as a clerk would follow it on paper: put the next line to the vote, strike
// it out, and begin again. Only claims use this, and meeting.stet is proved to follow it.
import ./outline { Line, amends }
import ./version { Version }
import ./voting { Bloc, beats }

pub data Question { proposed: Version, standing: Version }

pub spec fn has_amendments(lines: [Line], row: Int) -> Bool {
  0 <= row < lines.size - 1 and lines[row + 1].depth > lines[row].depth
}

// The next line to be put is the highest that has no amendments left, apart from the first motion.
// Its earlier rivals have been struck out, so the line above it holds the standing text.
pub spec fn next_put(lines: [Line]) -> Int { first_unamended(lines, 1) }

spec fn first_unamended(lines: [Line], from: Int) -> Int {
  decreases lines.size - from

  claim from <= result and (result < lines.size or result == from)
  claim not has_amendments(lines, result)
  claim every row in from..result { has_amendments(lines, row) }

  if has_amendments(lines, from) { first_unamended(lines, from + 1) } else { from }
}

// If the line wins outright, its text replaces the standing one. A tie keeps the standing text.
pub spec fn after_vote(blocs: [Bloc], lines: [Line], row: Int) -> [Line] {
  require 1 <= row < lines.size

  claim result.size == lines.size - 1

  (standing, proposed) = (lines[row - 1], lines[row])
  if not beats(blocs, proposed.version, standing.version) { return lines.without(row) }
  lines.without(row).with_item_at(row - 1, Line { ..standing, version: proposed.version })
}

// Every question that's put, in order.
pub spec fn questions(blocs: [Bloc], lines: [Line]) -> [Question] {
  decreases lines.size

  if lines.size <= 1 { return [] }
  row = next_put(lines)
  first = Question { proposed: lines[row].version, standing: lines[row - 1].version }
  [first] + questions(blocs, after_vote(blocs, lines, row))
}

// The text that's left at the end.
pub spec fn survivor(blocs: [Bloc], lines: [Line]) -> Version? {
  decreases lines.size

  if lines.size <= 1 { return lines.first()?.version }
  survivor(blocs, after_vote(blocs, lines, next_put(lines)))
}

pub spec fn is_listed_above(lines: [Line], upper: Version, lower: Version) -> Bool {
  any row in 0..lines.size {
    lines[row].version == lower and any above in 0..row { lines[above].version == upper }
  }
}

// So a tie never goes to the version that's further down the outline.
pub proof fn standing_text_is_listed_first(blocs: [Bloc], lines: [Line]) {
  decreases lines.size

  claim every question in questions(blocs, lines) {
    is_listed_above(lines, question.standing, question.proposed)
  }

  if lines.size > 1 {
    standing_text_is_listed_first(blocs, after_vote(blocs, lines, next_put(lines)))
  }
}

// The first motion can't be lost to ties, or to versions that it beats.
pub proof fn first_motion_stands_unless_beaten(blocs: [Bloc], lines: [Line]) {
  require lines.size > 0
  require every line in lines { not beats(blocs, line.version, lines[0].version) }
  decreases lines.size

  claim survivor(blocs, lines) == lines[0].version

  if lines.size > 1 {
    first_motion_stands_unless_beaten(blocs, after_vote(blocs, lines, next_put(lines)))
  }
}

// No listed version that's outside the group beats a member.
pub spec fn is_unbeaten(blocs: [Bloc], lines: [Line], group: Set<Version>) -> Bool {
  every member in group {
    every line in lines {
      group.has(line.version) or not beats(blocs, line.version, member)
    }
  }
}

// So if the first motion is a member, only another member can ever take its place.
pub proof fn unbeaten_group_stands(blocs: [Bloc], lines: [Line], group: Set<Version>) {
  require lines.size > 0 and group.has(lines[0].version) and is_unbeaten(blocs, lines, group)
  decreases lines.size

  claim survivor(blocs, lines) is some(winner) and group.has(winner)

  if lines.size > 1 {
    unbeaten_group_stands(blocs, after_vote(blocs, lines, next_put(lines)), group)
  }
}

pub spec fn motions_of(lines: [Line]) -> [Version] {
  lines.filter(line => line.depth == 0).map(line => line.version)
}

// Each version beats the one before it.
pub spec fn is_rising(blocs: [Bloc], versions: [Version]) -> Bool {
  every at in 1..versions.size { beats(blocs, versions[at], versions[at - 1]) }
}

// It begins with a motion, and no amendment beats the text that it amends.
pub spec fn has_only_weak_amendments(blocs: [Bloc], lines: [Line]) -> Bool {
  lines.size > 0 and lines[0].depth == 0 and every row in 0..lines.size {
    every parent in 0..row {
      if amends(lines, row, parent) { not beats(blocs, lines[row].version, lines[parent].version) }
    }
  }
}

// Every amendment then fails. So if each motion beats the one before, the last one wins.
pub proof fn last_motion_wins(blocs: [Bloc], lines: [Line]) {
  require has_only_weak_amendments(blocs, lines) and is_rising(blocs, motions_of(lines))
  decreases lines.size

  claim survivor(blocs, lines) == motions_of(lines).last()

  if lines.size <= 1 { return }
  put = next_put(lines)
  if lines[put].depth == 0 {
    // The second motion is put, and carries.
    prove put == 1
    prove motions_of(lines) == [lines[0].version] + motions_of(lines[1..])
    prove motions_of(lines[1..]) == [lines[1].version] + motions_of(lines[2..])

    last_motion_wins(blocs, lines[1..])
  } else {
    prove amends(lines, put, put - 1)
    rest = lines.without(put)
    prove motions_of(rest) == motions_of(lines)
    prove every row in 0..rest.size {
      every parent in 0..row {
        if amends(rest, row, parent) {
          amends(lines, row + Int(row >= put), parent + Int(parent >= put))
        }
      }
    }

    last_motion_wins(blocs, rest)
  }
}
