// The format of a plan's file, which is also the first two parts of a printed report. This module
// both writes and reads it.
import printf
import unicode
import ./fields { read_bloc, read_name }
import ./plan { Plan }
import ./version { Version }
import ./voting { Bloc }

const outline_heading = "Outline"
const blocs_heading = "Blocs"

// In a printed report, the findings begin here.
pub const result_heading = "Result"

const absence_mark = ", absent"

// A motion or a bloc is indented by this much, and each level of amendment by as much again.
const indent_step = 2

fn indent_of(depth: Int) -> Int { indent_step * (depth + 1) }

// Returns what a plan's file holds. A part with nothing in it is left out.
pub fn saved_form(plan: Plan) -> Text {
  var text = ""
  if not plan.outline.lines.is_empty() { write_heading(edit text, outline_heading) }
  for line in plan.outline.lines {
    write_line(edit text, indent_of(line.depth), named(plan, line.version))
  }

  if not plan.blocs.is_empty() { write_heading(edit text, blocs_heading) }
  for bloc in plan.blocs {
    write_line(edit text, indent_step, describe_bloc(plan, bloc))
  }

  text
}

fn write_heading(edit text: Text, heading: Str) {
  if not text.is_empty() { text.add("\n") }
  text.add("{heading}\n")
}

// Nothing in the line can start another, or send commands to a terminal.
pub fn write_line(edit text: Text, indent: Size, line: Str) {
  text.add("{" ".repeat(indent)}{printf.replace_control_chars(line)}\n")
}

// `add_version` reads this back. The report and the forms name a version in the same way.
pub fn named(plan: Plan, version: Version) -> Text { "{version} ({plan.title(version)})" }

// `split_bloc` reads this back.
fn describe_bloc(plan: Plan, bloc: Bloc) -> Text {
  absence = if bloc.is_present { "" } else { absence_mark }
  ranking = bloc.ranking.in_full(plan.outline.lines.size)
  "{bloc.name} ({bloc.members.with_noun("member", "members")}{absence}): {ranking}"
}

pub data BadLine { number: Int, problem: Text }

// The parts of a file, in the order that they have to come.
type Part = start | outline | blocs

// Fails with the first line that's wrong. Nothing is read from the Result heading on.
pub fn parse(contents: [u8]) -> Plan {
  var plan = Plan.new(), part = Part.start, number = 0
  for bytes in without_mark(contents).split('\n') {
    number += 1
    line = line_text(bytes) else fail BadLine { number, problem: "This isn't UTF-8 text." }
    if line == result_heading { break }
    part = read_line(edit plan, part, line) catch mistake {
      fail BadLine { number, problem: mistake.problem }
    }
  }

  plan
}

// Returns whether opening this file would leave some of it unread. It needn't hold a plan.
pub fn has_result_heading(contents: [u8]) -> Bool {
  without_mark(contents).split('\n').any(bytes => line_text(bytes) == result_heading)
}

fn without_mark(contents: [u8]) -> [u8] { contents.strip_prefix("\u{feff}") else contents }

// Drops the spaces at the line's end. Returns none if it isn't UTF-8.
fn line_text(bytes: [u8]) -> Str? {
  unicode.split_suffix_where(try bytes.utf8(), char => char.is_space()).0
}

data Mistake { problem: Text }

// Returns the part that the next line is in.
fn read_line(edit plan: Plan, part: Part, line: Str) -> Part {
  // An editor may show two lines here, and the first could pass for part of a name or a title.
  if line.chars.any(is_unusual_break) {
    fail Mistake {
      problem: "This has an unusual line break. Delete it, or start a new line there.",
    }
  }

  if line.is_empty() { return part }
  if line == outline_heading and part is :start { return :outline }
  if line == blocs_heading and part is not :blocs { return :blocs }

  (indent, entry) = unicode.split_prefix_where(line, char => char == ' ')
  match part {
    :start => fail Mistake { problem: "A plan begins with the heading Outline or Blocs." }
    :outline => add_version(edit plan, indent.size, entry)
    :blocs => add_bloc(edit plan, indent.size, entry)
  }

  part
}

fn is_unusual_break(char: Char) -> Bool {
  char is '\r' | '\u{b}' | '\u{c}' | '\u{85}' | '\u{2028}' | '\u{2029}'
}

// A title may have brackets of its own, so it runs from the first to the last.
fn add_version(edit plan: Plan, indent: Size, entry: Str) {
  (letter, rest) = entry.cut_text(" (")
  written_title = rest?.strip_suffix(")") else fail Mistake {
    problem: "Expected a version, as in A (Title), or the heading Blocs or Result.",
  }

  version = Version.from_letter(letter)
    else fail Mistake { problem: "A version's letter is one to three capitals, after only spaces." }
  if plan.outline.row_of(version) is not none {
    fail Mistake { problem: "{version} is listed twice." }
  }

  title = read_name(written_title) else fail Mistake { problem: "{version} has no title." }
  plan.add_lettered(version, title, amended_row(plan, indent))
}

// Returns the row that a new line with this indentation amends, or none if it's a motion.
fn amended_row(plan: Plan, indent: Size) -> Size? {
  if indent == indent_step { return none }

  lines = plan.outline.lines
  row = lines.find_last_where(line => indent_of(line.depth) < indent)
  if row is some(above) and indent_of(lines[above].depth + 1) == indent { return above }
  fail Mistake {
    problem: "Indent a motion by two spaces, and an amendment by two more than the line it amends.",
  }
}

fn add_bloc(edit plan: Plan, indent: Size, entry: Str) {
  written = split_bloc(entry) else fail Mistake {
    problem: "Expected a bloc, as in Name (3 members): B > A, or the heading Result.",
  }

  if indent != indent_step { fail Mistake { problem: "Indent a bloc by two spaces." } }

  var bloc = read_bloc(
    written.name,
    written.members,
    written.ranking,
    plan.outline.versions(),
  ) catch error {
    fail Mistake { problem: error.message }
  }

  bloc.is_present = written.is_present
  plan.add_bloc(bloc)
}

data WrittenBloc { name: Str, members: Str, ranking: Str, is_present: Bool }

// A name may look like a whole line, but a size or a ranking has no brackets. So this works back
// from the end.
fn split_bloc(entry: Str) -> WrittenBloc? {
  (before, ranking) = entry.cut_last_text("):")
  (name, bracketed) = before.cut_last_text(" (")
  size_and_absence = try bracketed
  size = size_and_absence.trim_suffix(absence_mark)
  WrittenBloc {
    name,
    members: try (size.strip_suffix(" members") else size.strip_suffix(" member")),
    ranking: try ranking,
    is_present: size == size_and_absence,
  }
}
