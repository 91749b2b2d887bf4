import ./helpers { Places, b, d, ranking_of, written }
import ./outline { Move }
import ./report { printed }
import ./sample_files { example_file, unusual_breaks }
import ./voting { Bloc, Members }

test "a plan is saved as the first two parts of its report" {
  expect saved_form(Plan.example()) == example_file and saved_form(Plan.new()) == ""
  expect printed(Plan.example()).starts_with("{example_file}\nResult\n")
}

test "the example opens from its file, and from its whole report" {
  expect parse(example_file) == Plan.example()
  expect parse(printed(Plan.example())) == Plan.example()
}

test "a plan may have no versions, no blocs or neither" {
  expect parse(each("", "\n \n", "\u{feff}", "Outline\nBlocs\n", "Result\nmore")) == Plan.new()
  expect written(parse("Outline\n  A (x)\n\nResult\n  A (x) wins unopposed.\n").outline) == "A"
  expect parse("Blocs\n  Staff (3 members): no preferences\n").blocs.size == 1
}

test "the marks that an editor leaves don't matter, and lines are read as the forms are" {
  plan = parse(
    "\u{feff}Outline \r\n  D ( Keep\tit )\t\r\n\u{3000}\r\n  B (Change)\r\nBlocs\r\n"
      + "  Yes (3 member): b, d\r\n  Shy (1 members, absent): \r\n  No (3 members): D"
  )
  expect printed(plan).starts_with(
    "Outline\n  D (Keep it)\n  B (Change)\n\nBlocs\n  Yes (3 members): B > D\n"
      + "  Shy (1 member, absent): no preferences\n  No (3 members): D > rest\n\nResult\n"
  )
}

test "letters and nesting are kept, and a new version gets the first free letter" {
  var plan = parse("Outline\n  ZZZ (x)\n    A (x)\n      NO (x)\n    C (x)\n  AA (x)\n    E (x)\n")
  expect written(plan.outline) == "ZZZ .A ..NO .C AA .E"
  expect plan.add_version("New") == b and plan.add_version("Newer") == d
}

test "what follows the Result heading needn't even be text" {
  expect parse(concat([example_file, "Result \r\nOutline\n", [0xff]])) == Plan.example()
}

test "an unusual line break doesn't matter at a line's end, or after the Result heading" {
  odd = each(unusual_breaks)
  report_text = printed(Plan.example())
  text = each(
    example_file.replace("\n", "{odd}\n"),
    report_text.replace("\n", " {odd} \n"),
    report_text.replace("Replace B", "Replace{odd}B"),
  )
  expect text.contains(odd) and parse(text) == Plan.example()
}

test "a Result heading is found as opening finds it, even after a line that's wrong" {
  start: List<u8> = each(concat([""]), concat(["\u{feff}"]), concat([[0xff], "\n"]))
  expect has_result_heading(concat([start, each("Result", "Result\u{a0}\r\nNotes")]))
  expect not has_result_heading(concat([start, each("", "  Result\n", "Results\n", "result\n")]))
}

// Returns the example's file with one line replaced.
fn edited(number: Int, line: Str) -> Text {
  var lines = example_file.lines()
  lines[number - 1] = line
  lines.join("\n")
}

fn refusal(contents: [u8]) -> BadLine {
  _ = parse(contents) catch bad { return bad }
  panic("it wasn't refused")
}

test "a bad line is refused, with its number and what's wrong" {
  (number, line, problem) = each(
    (1, "Minutes", "begins with"),
    (1, "  A (Current policy)", "begins with"),
    (2, "    A (Current policy)", "Indent a motion"),
    (2, "A (Current policy)", "Indent a motion"),
    (2, "\tA (Current policy)", "only spaces"),
    (3, "  B ( )", "B has no title"),
    (3, "  B (\u{200e})", "B has no title"),
    (3, "  B (Pay) maintainers", "Expected a version"),
    (3, "  b (Pay)", "capitals"),
    (3, "  BBBB (Pay)", "capitals"),
    (4, "      C (Cap each grant)", "Indent a motion"),
    (4, "   C (Cap each grant)", "Indent a motion"),
    (5, "  B (Match donations)", "B is listed twice"),
    (7, "Outline", "Expected a version"),
    (7, "  Result", "Expected a version"),
    (8, "Blocks", "Expected a version"),
    (9, "Outline", "Expected a bloc"),
    (9, "Blocs", "Expected a bloc"),
    (9, "  F (Late)", "Expected a bloc"),
    (9, "  Staff (5): A", "Expected a bloc"),
    (9, "  Staff (5 members, away): A", "Expected a bloc"),
    (9, "Staff (5 members): A", "Indent a bloc"),
    (9, "    Staff (5 members): A", "Indent a bloc"),
    (9, "  \u{200e} (5 members): A", "a name for the bloc"),
    (10, "  Sponsors (0 members): D", "whole number"),
    (10, "  Sponsors (9,223,372,036,854,775,808 members): D", "whole number"),
    (11, "  Stewards (4 members): A > A", "A is ranked twice"),
    (12, "  Users (2 members): E >", "needs a letter"),
  )
  bad = refusal(edited(number, line))
  expect bad.number == number and bad.problem.contains(problem)
}

test "a ranking can't mix a comma with >, though the rest of its line may have both" {
  // The last also names a version that isn't there, and ranks one twice.
  ranking = each("D, E > A", "D, E > rest", "D > E,", "F > D, D")
  expect refusal(edited(10, "  Sponsors (4 members): {ranking}")) == BadLine {
    number: 10,
    problem: "Don't mix commas with >. Write > for better than, and = for equals.",
  }

  bloc = parse(edited(10, "  Sponsors, large > small (1,200 members, absent): D > E")).blocs[1]
  expect bloc.name == "Sponsors, large > small" and "{bloc.ranking}" == "D > E"
}

test "a ranking can't name a version whose line was removed" {
  bad = refusal(example_file.replace("    E (Security work only)\n", ""))
  expect bad.number == 8 and bad.problem.starts_with("There's no version E.")
}

test "the first bad line is the one that's named, even if it or a later one isn't UTF-8" {
  expect refusal(concat(["Outline\n  A (Caf", [0xe9], ")\nBlocks\n"])).number == 2
  expect refusal(concat(["Outline\nBlocks\n  A (Caf", [0xe9], ")\n"])).number == 2
}

test "indentation is taken just when some outline has it" {
  indents = [each(0..8), each(0..8), each(0..10)]
  var text = "Outline\n  A (x)\n"
  for at, letter in ["B", "C", "D"] { text.add("{" ".repeat(indents[at])}{letter} (x)\n") }

  var previous = 2
  for at, indent in indents {
    if indent < 2 or indent % 2 == 1 or indent > previous + 2 {
      expect refusal(text).number == at + 3
      return
    }

    previous = indent
  }

  expect printed(parse(text)).starts_with(text)
}

// Each of these means something in a file, or is changed by the forms.
const awkward_pieces: List<Text> = [
  " (",
  ")",
  "):",
  ": ",
  " (2 members): ",
  " (1 member, absent): ",
  ", absent",
  " > rest",
  "A",
  "B (",
  "no preferences",
  "Outline",
  "Blocs",
  "Result",
  "\nResult\n",
  " ",
  "\t",
  "\r",
  "\u{a0}",
  "\u{85}",
  "\u{feff}",
  "\u{2028}",
  "\u{200e}",
  "\u{fffd}",
  "#",
  "\"",
  "\\",
  "資金",
]

type Typing = [(u8, Char?); 4]

// Returns what a form would keep of it.
fn kept(typing: Typing) -> Text {
  pieces = typing.map(((choice, char)) => {
    if char is some(typed) and choice % 4 == 0 {
      "{typed}"
    } else {
      awkward_pieces[Int(choice) % awkward_pieces.size]
    }
  })

  read_name(pieces.join("")) else "Blank"
}

data TypedBloc { name: Typing, members: Members, places: Places, is_present: Bool }

// Deleting a version leaves a gap in a ranking's places, so this compares what they prefer.
fn expect_same(opened: Plan, saved: Plan) {
  versions = saved.outline.versions()
  expect opened.outline == saved.outline and opened.blocs.size == saved.blocs.size
  expect versions.all(version => opened.title(version) == saved.title(version))
  for at, bloc in saved.blocs {
    ranking = opened.blocs[at].ranking
    expect opened.blocs[at] == Bloc { ..bloc, ranking }
    for one in versions {
      expect ranking.places.has(one) == bloc.ranking.places.has(one)
      expect versions.all(other => ranking.prefers(one, other) == bloc.ranking.prefers(one, other))
    }
  }
}

test "a plan opens as it was saved or printed, whatever was typed in it" (
  titles: [Typing; 5],
  blocs: List<TypedBloc>,
  moves: List<(u8, Move)>,
  deletions: [u8; 5],
) {
  var plan = Plan.new()
  for title in titles { _ = plan.add_version(kept(title)) }
  for typed in blocs {
    TypedBloc { name, members, places, is_present } = typed
    plan.add_bloc(Bloc { name: kept(name), members, ranking: ranking_of(places), is_present })
  }

  for (choice, move) in moves { _ = plan.move(Int(choice) % 5, move) }
  for choice in deletions.first_items(each(0, 2, 5)) {
    plan.remove_version(Int(choice) % plan.outline.lines.size)
  }

  expect_same(parse(saved_form(plan)), plan)
  expect_same(parse(printed(plan)), plan)
  expect not has_result_heading(saved_form(plan))
}

test "any two awkward pieces can be a title and a name" {
  for first in awkward_pieces {
    for second in awkward_pieces {
      name = read_name(first + second) else continue
      var plan = Plan.new()
      _ = plan.add_version(name)
      plan.add_bloc(read_bloc(name, "2", "", []))
      expect parse(saved_form(plan)) == plan
    }
  }
}

test "wherever an editor shows a line break, the file opens as it looks or that line is refused" {
  for odd in unusual_breaks {
    for at in 0..example_file.size {
      // The break is added before a character, or takes its place.
      for end in [at, at + 1] {
        (before, rest) = (example_file[..at], example_file[end..])
        plan = parse(before + odd + rest) catch bad {
          is_within_line = not rest.cut('\n').0.is_blank()
          if is_within_line {
            expect bad.number == before.count("\n") + 1 and bad.problem.contains("line break")
          } else {
            expect bad.problem == refusal(before + "\n" + rest).problem
          }

          continue
        }

        expect plan == parse(before + "\n" + rest)
      }
    }
  }
}

test "a damaged file is refused, or opens as a plan that can be saved" (
  at: u16,
  cut: u8,
  typing: Typing,
) {
  start = Int(at) % example_file.size
  end = min(start + Int(cut) % 8, example_file.size)
  damaged = concat([example_file.bytes[..start], each("", kept(typing)), example_file.bytes[end..]])
  plan = parse(damaged) catch _ { return }
  expect_same(parse(saved_form(plan)), plan)
}
