import ./helpers { b, d, example_file, written }
import ./report { printed }

test "the example opens from its file, and from its whole report" {
  expect parse(example_file) == Plan.example()
  expect parse(printed(Plan.example())) == Plan.example()
}

test "a plan may have no versions, no blocs or neither" {
  expect parse(each("", "\n \n", "\u{feff}", "Outline\nBlocs\n", "Result\nmore")) == Plan.new()
  expect written(parse("Outline\n  A (x)\n\nResult\n  A (x) wins unopposed.\n").outline) == "A"
  expect parse("Blocs\n  Staff (3 members): no preferences\n").blocs.size == 1
}

test "the marks that an editor leaves don't matter, and lines are read as the forms are" {
  plan = parse(
    "\u{feff}Outline \r\n  D ( Keep\tit )\t\r\n\u{3000}\r\n  B (Change)\r\nBlocs\r\n"
      + "  Yes (3 member): b, d\r\n  Shy (1 members, absent): \r\n  No (3 members): D"
  )
  expect printed(plan).starts_with(
    "Outline\n  D (Keep it)\n  B (Change)\n\nBlocs\n  Yes (3 members): B > D\n"
      + "  Shy (1 member, absent): no preferences\n  No (3 members): D > rest\n\nResult\n"
  )
}

test "letters and nesting are kept, and a new version gets the first free letter" {
  var plan = parse("Outline\n  ZZZ (x)\n    A (x)\n      NO (x)\n    C (x)\n  AA (x)\n    E (x)\n")
  expect written(plan.outline) == "ZZZ .A ..NO .C AA .E"
  expect plan.add_version("New") == b and plan.add_version("Newer") == d
}

test "what follows the Result heading needn't even be text" {
  expect parse(concat([example_file, "Result \r\nOutline\n", [0xff]])) == Plan.example()
}

// Returns the example's file with one line replaced.
fn edited(number: Int, line: Str) -> Text {
  var lines = example_file.lines()
  lines[number - 1] = line
  lines.join("\n")
}

fn refusal(contents: [u8]) -> BadLine {
  _ = parse(contents) catch bad { return bad }
  panic("it wasn't refused")
}

test "a bad line is refused, with its number and what's wrong" {
  (number, line, problem) = each(
    (1, "Minutes", "begins with"),
    (1, "  A (Current policy)", "begins with"),
    (2, "    A (Current policy)", "Indent a motion"),
    (2, "A (Current policy)", "Indent a motion"),
    (2, "\tA (Current policy)", "only spaces"),
    (3, "  B ( )", "B has no title"),
    (3, "  B (\u{200e})", "B has no title"),
    (3, "  B (Pay) maintainers", "Expected a version"),
    (3, "  b (Pay)", "capitals"),
    (3, "  BBBB (Pay)", "capitals"),
    (4, "      C (Cap each grant)", "Indent a motion"),
    (4, "   C (Cap each grant)", "Indent a motion"),
    (5, "  B (Match donations)", "B is listed twice"),
    (7, "Outline", "Expected a version"),
    (7, "  Result", "Expected a version"),
    (8, "Blocks", "Expected a version"),
    (9, "Outline", "Expected a bloc"),
    (9, "Blocs", "Expected a bloc"),
    (9, "  F (Late)", "Expected a bloc"),
    (9, "  Staff (5): A", "Expected a bloc"),
    (9, "  Staff (5 members, away): A", "Expected a bloc"),
    (9, "Staff (5 members): A", "Indent a bloc"),
    (9, "    Staff (5 members): A", "Indent a bloc"),
    (9, "  \u{200e} (5 members): A", "a name for the bloc"),
    (10, "  Sponsors (0 members): D", "whole number"),
    (10, "  Sponsors (9,223,372,036,854,775,808 members): D", "whole number"),
    (11, "  Stewards (4 members): A > A", "A is ranked twice"),
    (12, "  Users (2 members): E >", "needs a letter"),
  )
  bad = refusal(edited(number, line))
  expect bad.number == number and bad.problem.contains(problem)
}

test "a ranking can't name a version whose line was removed" {
  bad = refusal(example_file.replace("    E (Security work only)\n", ""))
  expect bad.number == 8 and bad.problem.starts_with("There's no version E.")
}

test "the first bad line is the one that's named, even if it or a later one isn't UTF-8" {
  expect refusal(concat(["Outline\n  A (Caf", [0xe9], ")\nBlocks\n"])).number == 2
  expect refusal(concat(["Outline\nBlocks\n  A (Caf", [0xe9], ")\n"])).number == 2
}

test "indentation is taken just when some outline has it" {
  indents = [each(0..8), each(0..8), each(0..10)]
  var text = "Outline\n  A (x)\n"
  for at, letter in ["B", "C", "D"] { text.add("{" ".repeat(indents[at])}{letter} (x)\n") }

  var previous = 2
  for at, indent in indents {
    if indent < 2 or indent % 2 == 1 or indent > previous + 2 {
      expect refusal(text).number == at + 3
      return
    }

    previous = indent
  }

  expect printed(parse(text)).starts_with(text)
}
