// The motions and their amendments, in the order that the chair lists them.
import ./version { Version, is_in_letter_order }

// A motion has depth 0. A deeper line amends the nearest line above it that's shallower.
pub data Line { version: Version, depth: Size }

pub type Outline { pub readonly lines: List<Line> = [] }
  // No version is listed twice.
  claim every version: Version { times_listed(@lines, version) <= 1 }
  // Every amendment has something to amend.
  claim is_nested(@lines)

pub spec fn times_listed(lines: [Line], version: Version) -> Int {
  lines.count(line => line.version == version)
}

pub spec fn has_same_versions(one: Outline, other: Outline) -> Bool {
  every version: Version {
    times_listed(one.lines, version) == times_listed(other.lines, version)
  }
}

// Whether the line at `row` is an amendment to the one at `parent`.
pub spec fn amends(lines: [Line], row: Int, parent: Int) -> Bool {
  0 <= parent < row < lines.size
    and lines[parent].depth < lines[row].depth
    and every between in parent + 1..row { lines[between].depth >= lines[row].depth }
}

spec fn is_nested(lines: [Line]) -> Bool {
  every at in 0..lines.size {
    lines[at].depth <= if at == 0 { 0 } else { lines[at - 1].depth + 1 }
  }
}

pub fn Outline.new() -> Outline { Outline {} }

// The first motion is the standing text.
pub fn Outline.first_motion(self) -> Version? { @lines.first()?.version }

pub fn Outline.row_of(self, version: Version) -> Size? {
  claim (result is none) == (times_listed(@lines, version) == 0)

  @lines.find_where(line => line.version == version)
}

// Returns the versions in the order of their letters.
pub fn Outline.versions(self) -> List<Version> {
  claim every version: Version { result.count_of(version) == times_listed(@lines, version) }
  claim is_in_letter_order(result)

  @lines.map(line => line.version).sorted_by(version => version.number)
}

// Returns the first row from `start` on that's no deeper than `depth`, or else the end.
fn next_row_at_most(lines: [Line], start: Size, depth: Int) -> Size {
  require start <= lines.size

  claim start <= result <= lines.size
  claim every at in start..result { lines[at].depth > depth }
  claim result == lines.size or lines[result].depth <= depth

  var at = start
  while at < lines.size and lines[at].depth > depth { at += 1 }
  at
}

// Returns the row after this line and all that's nested in it.
pub fn Outline.end_of(self, row: Size) -> Size {
  require row < @lines.size

  next_row_at_most(@lines, row + 1, @lines[row].depth)
}

// Adds a version as the last amendment to the one at `parent`, or else as the last motion.
pub fn Outline.add(edit self, version: Version, parent: Size? = none) {
  require @row_of(version) is none
  require if parent is some(row) { row < @lines.size } else { true }

  claim every other: Version {
    times_listed(@lines, other)
      == if other == version { 1 } else { times_listed(old @lines, other) }
  }

  // It goes after all that's nested in its parent, and no other line moves.
  claim if parent is some(row) {
    end = (old self).end_of(row)
    line = Line { version, depth: (old @lines)[row].depth + 1 }
    @lines == (old @lines)[..end] + [line] + (old @lines)[end..]
  } else {
    @lines == old @lines + [Line { version, depth: 0 }]
  }

  if parent is some(row) {
    @lines.insert(@end_of(row), Line { version, depth: @lines[row].depth + 1 })
  } else {
    @lines.push(Line { version, depth: 0 })
  }
}

// Removes one version. Its amendments move out by a level, and take its place.
pub fn Outline.remove(edit self, row: Size) {
  require row < @lines.size

  claim every other: Version {
    times_listed(@lines, other)
      == if other == (old @lines)[row].version { 0 } else { times_listed(old @lines, other) }
  }

  end = @end_of(row)
  @lines = @lines[..row] + shifted(@lines[row + 1..end], -1) + @lines[end..]
}

fn shifted(lines: [Line], levels: Int) -> List<Line> {
  lines.map(line => Line { ..line, depth: line.depth + levels })
}

// A line always moves together with its own amendments.
pub type Move =
  // Swaps places with its rival above, which is the previous line that amends the same text.
  | earlier
  | later   // Swaps places with its rival below.
  | nest    // Becomes the last amendment to its rival above.
  | unnest  // Becomes the next rival of the line that it amended.

// Returns false if the line has nowhere to go in that direction.
pub fn Outline.move(edit self, row: Size, move: Move) -> Bool {
  require row < @lines.size

  claim every version: Version {
    times_listed(@lines, version) == times_listed(old @lines, version)
  }

  claim result or @lines == old @lines

  depth = @lines[row].depth
  end = @end_of(row)
  match move {
    :earlier => {
      rival = @lines[..row].find_last_where(line => line.depth <= depth) else return false
      if @lines[rival].depth < depth { return false }
      @lines = @lines[..rival] + @lines[row..end] + @lines[rival..row] + @lines[end..]
    }
    :later => {
      if end == @lines.size or @lines[end].depth < depth { return false }
      rival_end = @end_of(end)
      @lines = @lines[..row] + @lines[end..rival_end] + @lines[row..end] + @lines[rival_end..]
    }
    :nest => {
      if row == 0 or @lines[row - 1].depth < depth { return false }
      @lines = @lines[..row] + shifted(@lines[row..end], 1) + @lines[end..]
    }
    :unnest => {
      if depth == 0 { return false }
      parent_end = next_row_at_most(@lines, end, depth - 1)
      lifted = shifted(@lines[row..end], -1)
      @lines = @lines[..row] + @lines[end..parent_end] + lifted + @lines[parent_end..]
    }
  }

  true
}
