import ./helpers { a, b, c, d, e, outline_of, written }

// Returns none if the move is refused.
fn moved(text: Str, version: Version, move: Move) -> Text? {
  var outline = outline_of(text)
  row = outline.row_of(version) else panic("it isn't in the outline")
  if outline.move(row, move) { written(outline) } else { none }
}

test "a motion goes last, and an amendment after the others to the same text" {
  var outline = outline_of("A .B ..C D")
  outline.add(e, parent: 0)
  outline.add(Version { number: 5 })
  expect written(outline) == "A .B ..C .E D F"
}

test "the amendments to a removed version take its place" {
  var outline = outline_of("A .B ..C D .E")
  outline.remove(0)
  expect written(outline) == "B .C D .E"
}

test "a line swaps places with a rival, and both keep their amendments" {
  expect moved("A .B C .D E", c, :earlier) == "C .D A .B E"
  expect moved("A .B C .D E", a, :later) == "C .D A .B E"
  expect moved("A .B ..C .D E", d, :earlier) == "A .D .B ..C E"
}

test "a line nests under its rival above" {
  expect moved("A .B C .D E", c, :nest) == "A .B .C ..D E"
}

test "a line that moves out leaves its rivals where they were" {
  expect moved("A .B ..C .D E", b, :unnest) == "A .D B .C E"
}

test "a line with nowhere to go is refused" {
  expect moved("A .B C", a, each(Move.earlier, Move.nest, Move.unnest)) is none
  expect moved("A .B C", b, each(Move.earlier, Move.later, Move.nest)) is none
  expect moved("A .B C", c, :later) is none
}

test "the opposite move undoes a swap or a nesting" (steps: List<(u8, Move)>) {
  var outline = outline_of("A .B ..C D .E")
  for (choice, move) in steps {
    before = written(outline)
    row = Int(choice) % 5
    version = outline.lines[row].version
    if not outline.move(row, move) { continue }
    match move {
      :earlier => expect moved(written(outline), version, :later) == before
      :later => expect moved(written(outline), version, :earlier) == before
      :nest => expect moved(written(outline), version, :unnest) == before
      :unnest => {}
    }
  }
}
