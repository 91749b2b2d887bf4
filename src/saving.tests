// Presses the keys that save and quit. plan_file.tests tries the disk's faults.
import file_details
import io
import system { FakeDisk, FileTime }
import ./helpers { written }
import ./plan { Plan }
import ./plan_text
import ./report
import ./sample_files { example_file, file_text, unusual_breaks, with_maintainers }
import ./trial { Trial, after, opened, started_with }
import ./typing { clear_field, down, escape, keys_for_bloc, pasted, up }

with Fs, Disk, FileInfo, FileControl = FakeDisk.new()

test "q asks first if there's work to lose" {
  expect after(each("q", "xqy")).session.has_quit()
  keys = each("xq", "xqny", "xq{escape}y", keys_for_bloc("Staff", "3") + "q")
  expect not after(keys).session.has_quit()
}

test "the screen shows the end of the file's name, and whether the plan is unsaved" {
  expect opened(example_file, "").screen.contains("Report on plan.txt ")
  expect started_with("plan.txt", "x").screen.contains("Report on plan.txt (unsaved)")
  folder = each("minutes", "議事録").repeat(20)
  expect started_with("./{folder}/plan.txt", "x").screen.contains("/plan.txt (unsaved)")
}

test "a plan is unsaved just while it differs from the one that was opened" {
  expect opened(example_file, each("{down}w", "\t+", "\t ", "]", "es\r", "d")).shows_unsaved()
  expect not opened(example_file, each("", "u", "{down}wu", "\t+-", "][", "e\r")).shows_unsaved()
  expect opened(example_file, "u").app.plan == Plan.example()
}

test "a plan with no file is unsaved unless it's empty" {
  expect after(each("x", keys_for_bloc("Staff", "3"))).shows_unsaved()
  expect not after(each("", "xu", "mOld\rd")).shows_unsaved()
}

test "a ranking that's the same again isn't unsaved, however it got there" {
  text = "Outline\n  A (x)\n  B (x)\nBlocs\n  Staff (3 members): A > B\n"
  expect not opened(text, "mx\r\te\r\r{clear_field}c a b\r\t\td").shows_unsaved()
}

test "q asks only when the plan is unsaved, even if it's been emptied" {
  expect opened(example_file, each("q", "duq", "dqy")).session.has_quit()
  expect not opened(example_file, each("dq", "ddddd\tddddq")).session.has_quit()
}

test "the first save makes the file, from any panel" {
  var trial = started_with("plan.txt", each("x", "x\t", "x\t\t"))
  expect trial.shows_unsaved() and file_text("plan.txt") is none
  trial.press("s")
  expect trial.screen.contains("Saved to plan.txt.") and not trial.shows_unsaved()
  expect file_text("plan.txt") == example_file
  trial.press("q")
  expect trial.session.has_quit()
}

test "a plan with no file asks for a name, and odd titles and names open as they were" {
  trial = after(
    "mFund (capped): \"all\" #1)\rmGone\rm資金\r"
      + keys_for_bloc("Staff (2 members): B", "1,200", "c > rest")
      + keys_for_bloc("Result", "1")
      + " \t\t{up}dsodd.txt\r"
  )
  text = """
    Outline
      A (Fund (capped): "all" #1))
      C (資金)

    Blocs
      Staff (2 members): B (1,200 members): C > rest
      Result (1 member, absent): no preferences

    """
  expect file_text("odd.txt") == text and trial.screen.contains("Report on odd.txt")

  again = opened(text, "")
  expect report.printed(again.app.plan) == report.printed(trial.app.plan)
  expect again.screen.contains("C (資金) wins.")
  expect again.screen.contains("1200 for, 0 against, 0 abstaining")
  expect opened(text, "mNew\r").outline() == "A C B"
}

test "an unusual line break that's pasted becomes a space, so the plan saves and opens" {
  text = pasted("Fund{each(unusual_breaks)}audits")
  _ = started_with("plan.txt", "m{text}\r" + keys_for_bloc(text, "2", "a") + "s")
  saved = "Outline\n  A (Fund audits)\n\nBlocs\n  Fund audits (2 members): A\n"
  expect file_text("plan.txt") == saved and opened(saved, "").screen.contains("A Fund audits")
}

test "a file that was edited by hand is saved in the printed form, without asking" {
  var trial = opened(
    "\u{feff}Outline\r\n  D (Keep)\r\n\r\n  B (Change)\r\nBlocs\r\n"
      + "  Yes (3 member): b, d\r\n  No (3 members): D",
    "",
  )
  expect not trial.shows_unsaved() and trial.screen.contains("D (Keep) wins.")
  expect trial.screen.contains("3 for, 3 against, 0 abstaining. Tied, so D stands.")
  trial.press("s")
  expect file_text("plan.txt")
    == "Outline\n  D (Keep)\n  B (Change)\n\n"
      + "Blocs\n  Yes (3 members): B > D\n  No (3 members): D > rest\n"
}

test "an empty plan is saved as an empty file" {
  expect not opened(example_file, "ddddd\tdddds").shows_unsaved() and file_text("plan.txt") == ""
}

test "s asks before it replaces another program's change, and u goes back past a save" {
  var trial = opened(example_file, "\t+")
  theirs = example_file.replace("Users", "Donors")
  Fs.write_file("plan.txt", theirs)
  trial.press("s")
  expect trial.screen.contains("Replace plan.txt?")
  trial.press(escape)
  expect file_text("plan.txt") == theirs and trial.shows_unsaved()
  trial.press("sy")
  expect file_text("plan.txt") == with_maintainers(6)
  trial.press("+s")
  expect file_text("plan.txt") == with_maintainers(7)
  expect not trial.shows_unsaved()
  trial.press("u")
  expect trial.app.plan.blocs[0].members == 6 and trial.shows_unsaved()
}

test "after S the new name is the plan's file, and the old one is like any other" {
  var trial = opened(example_file, "{down.repeat(4)}dSdraft.txt\r{up}ds")
  expect written(plan_file.open("draft.txt").0.outline) == "A B D"
  trial.press("Splan.txt\r")
  expect trial.screen.contains("Replace plan.txt?") and file_text("plan.txt") == example_file
  trial.press(escape)
  expect trial.screen.contains("Report on draft.txt") and file_text("plan.txt") == example_file
}

test "a blank file name is refused, and Esc cancels a save" {
  expect after("xs \r").screen.contains("Type a name first.")
  expect after("xsplan.txt{escape}").shows_unsaved() and Fs.files.is_empty()
}

test "a save that fails says why, and the plan keeps its file and stays unsaved" {
  var trial = opened(example_file, "d")
  Fs.free_bytes = 0
  (keys, reason) = each(("s", "full"), ("Sno/plan.txt\r", "no such file or folder"))
  trial.press(keys)
  expect trial.screen.contains("The plan can't be saved: ") and trial.screen.contains(reason)
  expect trial.screen.contains("Report on plan.txt (unsaved)")
  expect file_text("plan.txt") == example_file and Fs.files.size == 1
}

test "if another copy has the file, a save on the way out says that it's busy, and doesn't quit" {
  var trial = opened(example_file, "\t-")
  folder = io.Folder.open_to_edit(".")
  :ok(_turn) = Disk.draft_in_turn(folder.handle, "plan.txt", :writable, none) else panic("no turn")
  trial.press("qs")
  expect trial.screen.contains("The plan can't be saved: ") and trial.screen.contains("busy")
  expect trial.shows_unsaved() and not trial.session.has_quit()
  trial.press("Sother.txt\r")
  expect file_text("other.txt") == with_maintainers(4) and file_text("plan.txt") == example_file
}

test "the end of a long file name shows when a save asks, and when it's done" {
  name = "{"minutes".repeat(20)}.txt"
  Fs.write_file(name, "")
  expect after("xs{name}\r").screen.contains("minutes.txt?")
  expect after("xs{name}\ry").screen.contains("minutes.txt.") and file_text(name) == example_file
}

test "q and then s saves and quits, and y quits without saving" {
  expect opened(example_file, "\t+qy").session.has_quit() and file_text("plan.txt") == example_file
  expect opened(example_file, "\t+qs").session.has_quit()
  expect file_text("plan.txt") == with_maintainers(6)
  expect after("xqsplan.txt\ry").session.has_quit() and file_text("plan.txt") == example_file
}

test "a save on the way out that fails or is cancelled doesn't quit, and nor does the next save" {
  Fs.write_file("taken.txt", "Minutes")
  var trial = after("xqs{each(escape, "taken.txt\r{escape}", "nowhere/plan.txt\r")}")
  expect not trial.session.has_quit() and trial.screen.contains("Report (unsaved)")
  trial.press("splan.txt\r")
  expect not trial.session.has_quit() and trial.screen.contains("Saved to plan.txt.")
}

test "n at \"Replace?\" keeps the file, and a save on the way out then doesn't quit" {
  Fs.write_file("other.txt", "Minutes")
  var trial = after("xqsother.txt\r")
  expect trial.screen.contains("Replace other.txt?")
  trial.press("n")
  expect trial.app.dialog is none and not trial.session.has_quit() and trial.shows_unsaved()
  expect file_text("other.txt") == "Minutes"
}

test "saving a plan that hasn't changed leaves its file's date alone" {
  var trial = opened(example_file, "")
  long_ago = FileTime.from_seconds(1_000_000_000)
  file_details.set_times("plan.txt", long_ago, long_ago)
  trial.press("s")
  expect trial.screen.contains("Saved to plan.txt.")
  expect file_details.metadata("plan.txt", follow: true)?.modified == long_ago
}

test "a name that begins with ~ isn't expanded, and no folder is made for it" {
  var trial = opened(example_file, "")
  folders = Fs.folders
  trial.press("S~/plan.txt\r")
  expect trial.screen.contains("The plan can't be saved: no such file or folder.")
  expect Fs.files.keys() == ["plan.txt"] and Fs.folders == folders
}

const example_report = report.printed(Plan.example())
const annotated_report = example_report + "Notes: call the treasurer.\n"

fn Trial.warns_of_unread_text(self) -> Bool {
  @screen.contains(`Everything from "Result" on will be lost`)
}

test "s asks before it cuts an opened report down to its plan, and then it asks no more" {
  text = each(annotated_report, example_report, example_report.repeat(2))
  var trial = opened(text, "")
  expect not trial.shows_unsaved()
  trial.press("s")
  expect trial.screen.contains("Replace plan.txt?") and trial.warns_of_unread_text()
  trial.press(escape)
  expect file_text("plan.txt") == text
  trial.press("sy")
  expect file_text("plan.txt") == example_file
  trial.press("\t+s")
  expect file_text("plan.txt") == with_maintainers(6) and trial.app.dialog is none
}

test "S and a save on the way out ask before they cut an opened report, and a new name keeps it" {
  var trial = opened(annotated_report, "\t+")
  for keys in ["qs", "Splan.txt\r", "S./plan.txt\r"] {
    trial.press(keys)
    expect trial.screen.contains("plan.txt?") and trial.warns_of_unread_text()
    trial.press(escape)
    expect not trial.session.has_quit() and trial.shows_unsaved()
  }

  trial.press("Sdraft.txt\r")
  expect file_text("draft.txt") == with_maintainers(6) and file_text("plan.txt") == annotated_report
  expect opened(annotated_report, "\t+qsy").session.has_quit()
  expect file_text("plan.txt") == with_maintainers(6)
}

test "a save's warning speaks of Result just when it's in the plan's file, and of any change there" {
  theirs = annotated_report.replace("Users", "Donors")
  (first, then, keys, warning) = each(
    (annotated_report, annotated_report, "s", "on will be lost. Press y"),
    (annotated_report, theirs, "s", "on will be lost, and so will what"),
    (example_file, theirs, "s", "on will be lost, and so will what"),
    (annotated_report, example_file, "s", "What that file holds now will be lost."),
    (annotated_report, annotated_report, "Sa.txt\rSplan.txt\r", "What that file holds now"),
  )
  var trial = opened(first, "")
  Fs.write_file("plan.txt", then)
  trial.press(keys)
  expect trial.screen.contains("Replace plan.txt?") and trial.screen.contains(warning)
  expect file_text("plan.txt") == then
}

test "a motion or a bloc that's called Result isn't a heading" {
  var trial = started_with("plan.txt", "mResult\r" + keys_for_bloc("Result", "1", "a") + "s")
  for members in 2..=3 {
    trial.press("+s")
    expect file_text("plan.txt")
      == "Outline\n  A (Result)\n\nBlocs\n  Result ({members} members): A\n"
  }
}

// This doesn't know where reading stops. The note is unread if the file opens and the plan lacks
// it.
test "whatever opening left unread is kept, until she presses y" (choices: [u8; 4]) {
  note = "Call the treasurer."
  start = each("", "\u{feff}", "Outline\n  A (Result)\n", example_file, example_report)
  pieces = ["Result\n", "Result \r\n", "Result\u{3000}\u{c}\n", "\n", "Blocs\n", "# ", example_file]
  text = start + choices[..each(1..=3)].map(at => pieces[Int(at) % pieces.size]).join("") + note
  plan = plan_text.parse(text) catch _ { return }
  expect not plan_text.saved_form(plan).contains(note)

  saves = ["s", "us", "qs", "Splan.txt\r", "S/here/plan.txt\r", "Sa.txt\rSplan.txt\r"]
  _ = opened(text, "mNew\r" + saves[Int(choices[3]) % saves.size])
  expect file_text("plan.txt") == text
}

// Returns the printed report of the plan in a file.
fn report_of(name: Str) -> Text { report.printed(plan_file.open("./{name}").0) }

test "whatever is pressed, a file changes only as it's saved to" (choices: List<u8>) {
  keys = [
    "mNew\r",
    "d",
    "u",
    "w",
    "]",
    down,
    "\t",
    "+",
    "-",
    " ",
    "s",
    "Sa.txt\r",
    "Splan.txt\r",
    "y",
    escape,
  ]
  var trial = opened(example_file, ""), own = "plan.txt"
  for choice in choices.first_items(20) {
    before = copy Fs.files
    key = keys[Int(choice) % keys.size]
    trial.press(key)
    saved = ["a.txt", "plan.txt"].filter(name => trial.screen.contains("Saved to {name}."))
    if saved is [name] {
      expect key == "y" or key == "s" or key.starts_with("S")
      own = name
    }

    for name in ["a.txt", "plan.txt"] {
      expect saved.has(name) or Fs.files.get(name) == before.get(name)
    }

    is_unsaved = report_of(own) != report.printed(trial.app.plan)
    expect saved.is_empty() or not is_unsaved
    expect trial.app.dialog is not none or trial.shows_unsaved() == is_unsaved
  }
}
