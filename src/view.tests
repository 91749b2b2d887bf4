// How the screen is laid out: the outline's rows, scrolling, the row of keys and the help.
import system { FakeDisk }
import ./plan { Plan }
import ./trial { Trial, after }
import ./typing { down, end_key, escape, keys_for_board, left, right }

with Fs, Disk, FileInfo, FileControl = FakeDisk.new()

test "an empty screen says how to begin, and keys that need a version do nothing" {
  trial = after("aed[]{left}{right}\r")
  expect trial.screen.contains("Press m to add each motion") and trial.outline() == ""
}

test "the last of eighteen nested versions can be read" {
  trial = after("m" + List.filled_by(18, at => "V{at + 1}\r").join("a"))
  expect trial.screen.contains(" 16 └ Q V17") and trial.screen.contains(" 17 └ R V18")
  text = report.printed(trial.app.plan)
  expect text.contains("\n  A (V1)\n") and text.contains("\n  {" ".repeat(34)}R (V18)\n")
}

// Returns what the outline's panel shows before these words, if it shows them.
fn Trial.outline_before(self, words: Str) -> Text? {
  (panels, _) = @screen.cut_text("╭ Report")
  row = try panels.lines().first_where(shown => shown.contains(" {words}"))
  "{row.cut_text(" {words}").0} ".trim_prefix("│ ")
}

// Reads a line's depth as the chair would: from its number if it has one, or else its indentation.
fn apparent_depth(branch: Str) -> Int {
  branch.replace("└", "").trim().to_int() else branch.char_count() / 2
}

// Each step climbs out by some levels, and then nests a run of amendments.
type Levels = Size where it <= 20

test "any line shows its letter, its title's start and its depth" (steps: [(Levels, Levels); 3]) {
  (start, rest) = each(("Security", " work only, for now"), ("安全対策だけに資", "金を出す"))
  var plan = Plan.new(), depth = 0
  for (climb, run) in steps {
    depth = max(depth - climb, 0)
    for _ in 0..=run {
      parent = plan.outline.lines.find_last_where(line => line.depth == depth - 1)
      _ = plan.add_version(start + rest, parent)
      depth += 1
    }
  }

  var trial = Trial.new(App.new(plan))
  for row, line in plan.outline.lines {
    // Five deep, the full indentation leaves room for just seven wide characters (see NOTES.md).
    text = "{line.version} {if line.depth == 5 { start.first_bytes(21) } else { start }}"
    if trial.outline_before(text) is none {
      trial.app.selected_row = row
      trial.render()
    }

    branch = trial.outline_before(text) else panic("{text} is hidden at depth {line.depth}")
    expect apparent_depth(branch) == line.depth
    if line.depth <= 5 {
      expect branch == ["", "└ ", "  └ ", "    └ ", "      └ ", "        └ "][line.depth]
    }
  }
}

test "the keys of the focused panel are listed, and fit in 80 columns" {
  expect after("x").screen.contains("d delete") and after("x").screen.contains("q quit")
  expect after("x").screen.contains("a amend") and not after("x").screen.contains("absent")
  expect after("x\t").screen.contains("Space absent")
  expect after("x\t\t").screen.contains("PgDn scroll")
}

test "the report scrolls to its end" {
  expect after("x\t\t{end_key}")
    .report_words()
    .ends_with(
      "Circular majorities "
        + "A beats B by 10 to 5, B beats D by 9 to 6 and D beats A by 11 to 4. "
        + "A beats B by 10 to 5, B beats E by 9 to 6 and E beats A by 11 to 4. "
        + "A beats C by 8 to 5, C beats D by 9 to 6 and D beats A by 11 to 4. "
        + "A beats C by 8 to 5, C beats E by 9 to 6 and E beats A by 11 to 4."
    )
}

test "the screen's list of circles ends with the number that are left out" {
  blocs = [(2, "d a b f c e"), (4, "f a e c b d"), (3, "c f a e d b"), (6, "e b c d f a")]
  expect after("{keys_for_board(6, blocs)}\t\t{end_key}")
    .report_words()
    .ends_with("and F beats A by 13 to 2. There are 3 more circles of three.")
}

test "? explains the keys, which do nothing until it's closed" {
  trial = after("x?d")
  expect trial.screen.contains("A tie keeps") and trial.app.plan == Plan.example()
  expect trial.screen.contains("same first motion") and trial.screen.contains("report and quit")
  expect after("x?{escape}d").outline() == "B .C D .E"
}

test "a second ? closes the help" {
  var trial = after("x{down}a{escape}e{escape}?")
  expect trial.screen.contains("Help (Esc closes)")
  trial.press("?")
  expect not trial.screen.contains("Help") and trial.app.dialog is none
}

test "the keys for saving are listed, and the whole help still fits on 24 rows" {
  expect after("x").screen.contains("s save")
  shown = after("x?").screen
  expect shown.contains("Help (Esc closes)") and shown.contains("Print the report and quit")
  expect shown.contains("s      Save the plan") and shown.contains("S      Save it under")
}

test "a screen of any size can be drawn" (columns: u8, rows: u8) {
  keys = each("", "x", "xa", "xb", "x?", "xq", "xs", "xsa\rSa\r")
  _ = Trial.new(App.new(), keys, (Int(columns), Int(rows)))
}
