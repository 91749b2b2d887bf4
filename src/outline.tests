import ./helpers { a, b, c, d, e, outline_after, outline_of, written }

// Returns none if the move is refused.
fn moved(text: Str, version: Version, move: Move) -> Text? {
  var outline = outline_of(text)
  row = outline.row_of(version) else panic("it isn't in the outline")
  if outline.move(row, move) { written(outline) } else { none }
}

test "a motion goes last, and an amendment after the others to the same text" {
  var outline = outline_of("A .B ..C D")
  outline.add(e, parent: 0)
  outline.add(Version { number: 5 })
  expect written(outline) == "A .B ..C .E D F"
}

test "the amendments to a removed version take its place" {
  var outline = outline_of("A .B ..C D .E")
  outline.remove(0)
  expect written(outline) == "B .C D .E"
}

test "a line swaps places with a rival, and both keep their amendments" {
  expect moved("A .B C .D E", c, :earlier) == "C .D A .B E"
  expect moved("A .B C .D E", a, :later) == "C .D A .B E"
  expect moved("A .B ..C .D E", d, :earlier) == "A .D .B ..C E"
}

test "a line nests under its rival above" {
  expect moved("A .B C .D E", c, :nest) == "A .B .C ..D E"
}

test "a line that moves out leaves its rivals where they were" {
  expect moved("A .B ..C .D E", b, :unnest) == "A .D B .C E"
}

test "a line with nowhere to go is refused" {
  expect moved("A .B C", a, each(Move.earlier, Move.nest, Move.unnest)) is none
  expect moved("A .B C", b, each(Move.earlier, Move.later, Move.nest)) is none
  expect moved("A .B C", c, :later) is none
}

test "the opposite move undoes a swap or a nesting" (steps: List<(u8, Move)>) {
  var outline = outline_of("A .B ..C D .E")
  for (choice, move) in steps {
    before = written(outline)
    row = Int(choice) % 5
    version = outline.lines[row].version
    if not outline.move(row, move) { continue }
    match move {
      :earlier => expect moved(written(outline), version, :later) == before
      :later => expect moved(written(outline), version, :earlier) == before
      :nest => expect moved(written(outline), version, :unnest) == before
      :unnest => {}
    }
  }
}

// Returns the text that each amendment amends.
fn parents(outline: Outline) -> Map<Version, Version> {
  var found = Map<Version, Version>()
  for row, line in outline.lines {
    if outline.lines[..row].last_where(above => above.depth < line.depth) is some(parent) {
      found[line.version] = parent.version
    }
  }

  found
}

test "a move never changes what another line amends" (steps: List<(u8, Move)>) {
  var outline = outline_of("A .B ..C D .E")
  for (choice, move) in steps {
    before = parents(outline)
    row = Int(choice) % 5
    version = outline.lines[row].version
    _ = outline.move(row, move)
    for other in [a, b, c, d, e].filter(one => one != version or move is :earlier | :later) {
      expect parents(outline).get(other) == before.get(other)
    }
  }
}

test "a removed line's amendments amend what it did" (steps: List<(u8, Move)>) {
  var outline = outline_after(steps)
  row = each(0..5)
  (removed, before) = (outline.lines[row].version, parents(outline))
  outline.remove(row)
  for line in outline.lines {
    parent = before.get(line.version)
    expect parents(outline).get(line.version)
      == if parent == removed { before.get(removed) } else { parent }
  }
}
