// Presses keys, and reads the screen.
import system { FakeDisk }
import ./plan { Plan }
import ./trial { Trial, after }
import ./typing {
  clear_field, delete, down, end_key, escape, keys_for_bloc, keys_for_board, left, pasted, right,
  up,
}
import ./version { Version }

with Fs, Disk, FileInfo, FileControl = FakeDisk.new()

test "an empty screen says how to begin, and keys that need a version do nothing" {
  trial = after("aed[]{left}{right}\r")
  expect trial.screen.contains("Press m to add each motion") and trial.outline() == ""
}

test "motions and amendments are added, and the report follows" {
  trial = after("m Old \rmNew\raNewer\r{up}aNewest\r")
  expect trial.outline() == "A B .C .D" and trial.screen.contains("└ D Newest")
  expect trial.screen.contains("A (Old) wins.")
}

test "a blank title is refused, and Esc leaves the plan alone" {
  expect after(each("m  \r", "m\u{3000}\r")).screen.contains("Type a title first.")
  trial = after("mOld\re and more{escape}mquit{escape}")
  expect trial.outline() == "A" and trial.screen.contains("A (Old) wins unopposed.")
  expect not trial.session.has_quit()
}

test "a version is renamed" {
  expect after("mOld\reer\r").screen.contains("A Older")
  expect after("mOld\r\r{clear_field}New\r").screen.contains("A New")
}

test "a tab or a direction mark that's pasted doesn't spoil the printed report" {
  trial = after("m{pasted("1.\tPay maintainers")}\r" + keys_for_bloc(pasted("\u{200e}Staff"), "3"))
  text = report.printed(trial.app.plan)
  expect text.contains("A (1. Pay maintainers) wins") and text.contains("  Staff (3 members)")
}

test "a size and a ranking are read as they look, whatever is pasted with them" {
  (members, ranking) = (pasted("\u{202a}3\u{202c}"), pasted("\u{200e}B\u{a0}>\tA"))
  trial = after("x" + keys_for_bloc("Staff", members, ranking))
  expect trial.screen.contains("Staff        3  B > A > rest")
}

// A generated Char is seldom one of these.
const hidden_chars: List<Char> = [
  ' ', '\t', '\n', '\u{7}', '\u{85}', '\u{a0}', '\u{200f}', '\u{2028}', '\u{202a}', '\u{2066}',
]

fn visible(text: Str) -> List<Char> {
  text.char_list().filter(char => not char.is_space() and not char.is_unsafe_to_print())
}

test "whatever is pasted as a title or a name is printed as it's kept" (pieces: List<(u8, Char?)>) {
  var text = ""
  for (choice, char) in pieces {
    text.push_char(char else hidden_chars[Int(choice) % hidden_chars.size])
  }

  is_title = each(true, false)
  var trial = after(if is_title { "m" } else { "b" })
  trial.paste(text)
  trial.press(if is_title { "\r" } else { "\r3\r\r" })
  plan = trial.app.plan
  if visible(text).is_empty() {
    expect plan == Plan.new()
    return
  }

  kept = if is_title { plan.title(Version { number: 0 }) } else { plan.blocs[0].name[..] }
  expect visible(kept) == visible(text)
  expect report.printed(plan).contains(if is_title { "  A ({kept})\n" } else { "  {kept} (3 " })
}

test "the selection follows a line as it's moved, and the winner changes" {
  expect after("x").screen.contains("E (Security work only) wins.")
  trial = after("x]]")
  expect trial.outline() == "B .C D .E A" and trial.screen.contains("A (Current policy) wins.")
  expect after("x]]{right}[").outline() == "B .C D .A .E"
  expect after("x]]{right}[{left}[").outline() == "B .C A D .E"
}

test "the last of eighteen nested versions can be read" {
  trial = after("m" + List.filled_by(18, at => "V{at + 1}\r").join("a"))
  expect trial.screen.contains(" 16 └ Q V17") and trial.screen.contains(" 17 └ R V18")
  text = report.printed(trial.app.plan)
  expect text.contains("\n  A (V1)\n") and text.contains("\n  {" ".repeat(34)}R (V18)\n")
}

// Returns what the outline's panel shows before these words, if it shows them.
fn Trial.outline_before(self, words: Str) -> Text? {
  (panels, _) = @screen.cut_text("╭ Report")
  row = try panels.lines().first_where(shown => shown.contains(" {words}"))
  "{row.cut_text(" {words}").0} ".trim_prefix("│ ")
}

// Reads a line's depth as the chair would: from its number if it has one, or else its indentation.
fn apparent_depth(branch: Str) -> Int {
  branch.replace("└", "").trim().to_int() else branch.char_count() / 2
}

// Each step climbs out by some levels, and then nests a run of amendments.
type Levels = Size where it <= 20

test "any line shows its letter, its title's start and its depth" (steps: [(Levels, Levels); 3]) {
  (start, rest) = each(("Security", " work only, for now"), ("安全対策だけに資", "金を出す"))
  var plan = Plan.new(), depth = 0
  for (climb, run) in steps {
    depth = max(depth - climb, 0)
    for _ in 0..=run {
      parent = plan.outline.lines.find_last_where(line => line.depth == depth - 1)
      _ = plan.add_version(start + rest, parent)
      depth += 1
    }
  }

  var trial = Trial.new(App.new(plan))
  for row, line in plan.outline.lines {
    // Five deep, the full indentation leaves room for just seven wide characters (see NOTES.md).
    text = "{line.version} {if line.depth == 5 { start.first_bytes(21) } else { start }}"
    if trial.outline_before(text) is none {
      trial.app.selected_row = row
      trial.render()
    }

    branch = trial.outline_before(text) else panic("{text} is hidden at depth {line.depth}")
    expect apparent_depth(branch) == line.depth
    if line.depth <= 5 {
      expect branch == ["", "└ ", "  └ ", "    └ ", "      └ ", "        └ "][line.depth]
    }
  }
}

test "a move that can't be made says why, until the next key" {
  expect after("x[").screen.contains("A already comes first at its level.")
  expect not after("x[{down}").screen.contains("already")
}

test "versions can be deleted until none is left" {
  expect after("x{down}d").outline() == "A C D .E"
  expect after("x{down.repeat(4)}dddddd").outline() == ""
}

test "the Delete key removes the selected line or bloc, and Enter edits the next bloc" {
  var trial = after("x{down}{delete}")
  expect trial.outline() == "A C D .E"
  trial.press("\t{down}{delete}")
  expect trial.app.plan.blocs.map(bloc => bloc.name) == ["Maintainers", "Stewards", "Users"]
  words = trial.report_words()
  expect words.contains("C (Cap each grant) wins.") and words.contains("C beats every rival.")
  expect words.contains(
    "Agenda, with 11 members taking part 1. Replace A (Current policy) with C (Cap each grant)? "
      + "5 for, 4 against, 2 abstaining. Carried, so C replaces A."
  )
  trial.press("\r")
  expect trial.screen.contains("Edit the bloc") and trial.screen.contains("Name     Stewards")
  expect trial.screen.contains("Ranking  A > C > E > D ")
}

test "a form's heading names the selected version" {
  var trial = after("x{down}a")
  expect trial.screen.contains("New amendment to B (Pay maintainers)")
  trial.press("{escape}e")
  expect trial.screen.contains("Rename B") and trial.screen.contains("Title    Pay maintainers ")
}

test "a bloc outlasts the versions that it ranked, and its long name is cut short in the list" {
  var trial = after("mOld\rmNew\r" + keys_for_bloc("Maintainers of the core", "3", "B") + "\t\td")
  expect trial.screen.contains("Maintainers o…  3  no preferences")
  expect trial.screen.contains("A (Old) wins unopposed.")
  trial.press("d")
  expect trial.screen.contains("Would the order of voting decide the result?")
}

test "the example never replaces the chair's own work" {
  expect after("mOld\rx").outline() == "A"
  expect after(keys_for_bloc("Staff", "3") + "x").app.plan.blocs.map(bloc => bloc.members) == [3]
}

test "a bloc is entered, and its votes count" {
  trial = after("mOld\rmNew\r" + keys_for_bloc("Staff", "3", "b a"))
  expect trial.screen.contains("Staff  3  B > A") and trial.screen.contains("B (New) wins.")
  expect trial.session.focused_name() == "blocs"
}

test "a size and a ranking can be typed as the report prints them" {
  trial = after("x" + keys_for_bloc("Staff", "1,200", "c > rest"))
  expect trial.screen.contains("Staff        1200  C > rest")
  largest = after(keys_for_bloc("All", "9,223,372,036,854,775,807"))
  expect largest.app.plan.blocs[0].members == Int.max_value()
  indifferent = after("x" + keys_for_bloc("Staff", "3", "no preferences"))
  expect indifferent.app.plan == after("x" + keys_for_bloc("Staff", "3")).app.plan
}

test "a mistake in a bloc is explained, and the focus goes to its field" {
  (keys, message, name) = each(
    (keys_for_bloc("", "3", "A"), "Type a name", "Name"),
    (keys_for_bloc("Staff", "", "A"), "whole number", "Members"),
    (keys_for_bloc("Staff", "0", "A"), "whole number", "Members"),
    (keys_for_bloc("Staff", "-2", "A"), "whole number", "Members"),
    (keys_for_bloc("Staff", "1,20", "A"), "whole number", "Members"),
    (keys_for_bloc("Staff", ",200", "A"), "whole number", "Members"),
    (keys_for_bloc("Staff", "9223372036854775808", "A"), "whole number", "Members"),
    (keys_for_bloc("Staff", "3", "A > F"), "There's no version F.", "Ranking"),
  )
  trial = after("x{keys}")
  expect trial.screen.contains(message) and trial.session.focused_name() == name
  expect trial.app.plan.blocs.size == 4
}

test "a ranking that mixes a comma with > stays in the form until she says which she means" {
  var trial = after(keys_for_board(3, [(3, "C > B > A"), (2, "B > C > A")]))
  trial.press(keys_for_bloc("Bloc", "2", "A > B, C"))
  expect trial.screen.contains("Don't mix commas with >. Write > for better than, and = for")
  expect trial.screen.contains("A > B, C") and trial.session.focused_name() == "Ranking"
  expect trial.app.plan.blocs.size == 2

  (typed, ranking, winner) = each(
    ("A > B = C", "A > B = C", "C"),
    ("A, B = C", "A > B = C", "C"),
    ("A, B, C", "A > B > C", "B"),
    ("A > B C", "A > B > C", "B"),
  )
  trial.press("{clear_field}{typed}\r")
  expect "{trial.app.plan.blocs[2].ranking}" == ranking
  words = trial.report_words()
  expect words.contains("{winner} (x) wins.") and words.contains("{winner} beats every rival.")
  if winner == "C" {
    expect report.printed(trial.app.plan).contains("2 for, 3 against, 2 abstaining")
  }
}

test "a bloc is edited, and stays absent" {
  trial = after("x\t{down} e too\r0\r{clear_field}c\r")
  bloc = trial.app.plan.blocs[1]
  expect bloc.name == "Sponsors too" and bloc.members == 40 and "{bloc.ranking}" == "C"
  expect not bloc.is_present and trial.screen.contains("absent")
  expect after("x\te too{escape}").app.plan.blocs[0].name == "Maintainers"
}

test "Space, + and - change who takes part" {
  expect after("x\t ").screen.contains("with 10 members taking part")
  expect after("x\t  ++-").screen.contains("with 16 members taking part")
}

test "a bloc's size stays in range" {
  expect after("x\t-----").screen.contains("A bloc needs a member.")
  expect after(keys_for_bloc("All", "9223372036854775807") + "+").screen.contains("whole number")
}

test "blocs can be deleted until none is left" {
  expect after("x\t{down}d").app.plan.blocs.map(bloc => bloc.members) == [5, 4, 2]
  expect after("x\t{down.repeat(3)}ddddde+ ").screen.contains("Nobody is taking part")
}

test "a new version comes last for the blocs that are there, and the chair is told" {
  trial = after("x\tmLate\r")
  expect trial.screen.contains("Every bloc puts F last") and trial.screen.contains("A > rest")
  expect trial.session.focused_name() == "outline"
}

test "u undoes one change at a time, and brings back a version's place in the rankings" {
  expect after("xd\td uuu").app.plan == Plan.example()
  expect after("xe\ru").app.plan == Plan.new()
  expect after("xuu").screen.contains("There's nothing to undo.")
}

test "the keys of the focused panel are listed, and fit in 80 columns" {
  expect after("x").screen.contains("d delete") and after("x").screen.contains("q quit")
  expect after("x").screen.contains("a amend") and not after("x").screen.contains("absent")
  expect after("x\t").screen.contains("Space absent")
  expect after("x\t\t").screen.contains("PgDn scroll")
}

test "the report scrolls to its end" {
  expect after("x\t\t{end_key}")
    .report_words()
    .ends_with(
      "Circular majorities "
        + "A beats B by 10 to 5, B beats D by 9 to 6 and D beats A by 11 to 4. "
        + "A beats B by 10 to 5, B beats E by 9 to 6 and E beats A by 11 to 4. "
        + "A beats C by 8 to 5, C beats D by 9 to 6 and D beats A by 11 to 4. "
        + "A beats C by 8 to 5, C beats E by 9 to 6 and E beats A by 11 to 4."
    )
}

test "the screen's list of circles ends with the number that are left out" {
  blocs = [(2, "d a b f c e"), (4, "f a e c b d"), (3, "c f a e d b"), (6, "e b c d f a")]
  expect after("{keys_for_board(6, blocs)}\t\t{end_key}")
    .report_words()
    .ends_with("and F beats A by 13 to 2. There are 3 more circles of three.")
}

test "? explains the keys, which do nothing until it's closed" {
  trial = after("x?d")
  expect trial.screen.contains("A tie keeps") and trial.app.plan == Plan.example()
  expect trial.screen.contains("same first motion") and trial.screen.contains("report and quit")
  expect after("x?{escape}d").outline() == "B .C D .E"
}

test "a second ? closes the help" {
  var trial = after("x{down}a{escape}e{escape}?")
  expect trial.screen.contains("Help (Esc closes)")
  trial.press("?")
  expect not trial.screen.contains("Help") and trial.app.dialog is none
}

test "the keys for saving are listed, and the whole help still fits on 24 rows" {
  expect after("x").screen.contains("s save")
  shown = after("x?").screen
  expect shown.contains("Help (Esc closes)") and shown.contains("Print the report and quit")
  expect shown.contains("s      Save the plan") and shown.contains("S      Save it under")
}

// A view that panics fails the test.
test "whatever is pressed, the plan stays whole and can be undone" (choices: List<u8>) {
  keys = [
    "mNew\r",
    "aNew\r",
    keys_for_bloc("Some", "2", "b a=c"),
    keys_for_bloc("Few", "1", "a"),
    "e",
    "\r",
    escape,
    "\t",
    "d",
    "u",
    "w",
    "[",
    "]",
    up,
    down,
    left,
    right,
    " ",
    "+",
    "-",
    "x",
    "?",
    "q",
    "m",
    "b",
  ]
  var trial = after(each("", "x"))
  for choice in choices.first_items(40) {
    trial.press(keys[Int(choice) % keys.size])
    plan = trial.app.plan
    expect plan.blocs.all(
      bloc => bloc.ranking.places.keys().all(version => plan.outline.row_of(version) is not none)
    )
  }

  trial.press(escape + "u".repeat(100))
  expect trial.app.plan == Plan.new()
}

test "a screen of any size can be drawn" (columns: u8, rows: u8) {
  keys = each("", "x", "xa", "xb", "x?", "xq", "xs", "xsa\rSa\r")
  _ = Trial.new(App.new(), keys, (Int(columns), Int(rows)))
}
