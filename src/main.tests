// These tests run the real main on a fake terminal. Time is simulated, so waiting takes no time.
import sockets { FakeSignals }
import system { FakeDisk, FakeEnv, FakeLog, FakeStdin, FakeStdout }
import unix { FakeTerminal, SignalKind }
import ./helpers { bloc, first_versions }
import ./sample_files { example_file, file_text, unusual_breaks, with_maintainers }
import ./typing { keys_for_bloc }
import ./voting { Bloc }

with Env = FakeEnv.new(),
  Fs, Disk, FileInfo, FileControl = FakeDisk.new(),
  Log = FakeLog.new(),
  Signals = FakeSignals.new(),
  Stdin = FakeStdin { input: [], stays_open: true },
  Stdout, Console = FakeStdout.new(),
  Terminal = FakeTerminal.new()

fn has_printed_example() -> Bool { Stdout.out.ends_with(report.printed(Plan.example())) }

test "quitting puts the terminal back, and prints the report" {
  // If the q were lost, the program would rightly keep running.
  run_as_written()
  Stdin.after(1s, "x")
  Stdin.after(2s, "qy")
  expect main() == 0 and Terminal.mode is :normal
  expect has_printed_example()
}

test "Ctrl-C isn't a success, but the work is still printed" {
  run_as_written()
  Stdin.after(1s, "x\x03")
  expect main() == 130 and has_printed_example()
}

test "the terminal is put back after SIGTERM, and the work is printed" {
  run_as_written()  // If the signal were lost, the program would rightly keep running.
  Stdin.after(1s, "x")
  Signals.after(2s, :term)
  _ = main()
  expect Terminal.mode is :normal and Signals.exit_signal == :term
  expect has_printed_example()
}

test "SIGINT, SIGQUIT and SIGHUP print the plan without what's in a form, and don't save it" {
  run_as_written()
  Fs.write_file("plan.txt", example_file)
  Env.arguments = ["plan.txt"]
  Stdin.after(1s, "\t+mHalf")
  signal = each(SignalKind.int, SignalKind.quit, SignalKind.hup)
  Signals.after(2s, signal)
  _ = main()
  changed = plan_text.parse(with_maintainers(6))
  expect Stdout.out.ends_with(report.printed(changed)) and Signals.exit_signal == signal
  expect file_text("plan.txt") == example_file
}

test "a plan whose versions were all deleted prints just its blocs" {
  run_as_written()
  Stdin.after(1s, "mOld\rmNew\r" + keys_for_bloc("Maintainers of the core", "3", "B") + "\t\tddqy")
  expect main() == 0
  (_, printed) = Stdout.out.cut_last_bytes("\x1b[?1049l")  // This leaves the full screen.
  expect printed == "Blocs\n  Maintainers of the core (3 members): no preferences\n"
}

test "with no terminal, the program says so and fails" {
  Terminal.attached = false
  expect main() == 1 and Log.lines.any(line => line.contains("can't use the terminal"))
}

test "Esc by itself cancels a form, and the next key is a command again" {
  run_as_written()
  Stdin.after(1s, "xmNew\x1b")
  Stdin.after(1200ms, "qy")
  expect main() == 0 and has_printed_example()
}

test "Alt-D deletes a word of a title, and not the version" {
  run_as_written()
  Stdin.after(1s, "xe\x01\x1bdNew\r\x03")  // Ctrl-A goes to the start of the field.
  expect main() == 130 and Stdout.out.contains("A (New policy)")
}

// Returns what a terminal sends for each printable key and Backspace with Alt, and for each arrow
// with Alt, which has two encodings.
fn alt_keys() -> List<Text> {
  List.filled_by(96, at => "\x1b{Char(u8(32 + at))}")
    + ["A", "B", "C", "D"].flat_map(arrow => ["\x1b[1;3{arrow}", "\x1b\x1b[{arrow}"])
}

test "a key that's pressed with Alt stays in the form, and changes nothing else" {
  run_as_written()
  var expected = Plan.example()
  (opening, typed) = each(("e", "New\r"), ("\te\r\r", "C\r"))
  if opening == "e" {
    expected.retitle(0, "New")
  } else {
    expected.replace_bloc(0, Bloc { ..bloc(5, "C"), name: "Maintainers" })
  }

  Stdin.after(1s, "x{opening}")
  Stdin.after(2s, each(alt_keys()))
  Stdin.after(4s, "\x05\x15{typed}\x03")  // Ctrl-E and Ctrl-U clear the field.
  expect main() == 130 and Stdout.out.ends_with(report.printed(expected))
}

test "--report prints a saved plan's report, or a printed one's, with no terminal" {
  run_as_written()
  Terminal.attached = false
  Fs.write_file("plan.txt", each(example_file, report.printed(Plan.example())))
  Env.arguments = ["--report", "plan.txt"]
  expect main() == 0 and Stdout.out == report.printed(Plan.example()) and Log.lines.is_empty()
}

const readme: [u8] = embed "../README.md"

// Returns the indented block that follows these words in README.md.
fn readme_block(lead: Str) -> Text {
  text = readme.utf8_lossy()
  (_, some(rest)) = text.cut_text("{lead}\n\n") else panic("README.md doesn't say {lead}")
  var block = ""
  for line in rest.lines() {
    if not line.is_empty() and not line.starts_with("    ") { break }
    block.add("{line.trim_prefix("    ")}\n")
  }

  block.trim_suffix("\n")
}

test "the example in README.md runs as it's shown" {
  run_as_written()
  Fs.write_file("plan.txt", readme_block("as `plan.txt`:"))
  Env.arguments = ["--report", "plan.txt"]
  expect main() == 0 and Stdout.out == readme_block("prints this:")
}

test "an agenda's tenth count lines up under its question, and its numbers have no commas" {
  run_as_written()
  motions = first_versions(11).map(version => "  {version} (x)\n").join("")
  Fs.write_file("plan.txt", "Outline\n{motions}Blocs\n  All (1,200 members): K\n")
  Env.arguments = ["--report", "plan.txt"]
  expect main() == 0 and Stdout.out.contains("\nAgenda, with 1200 members taking part\n")
  expect Stdout.out.contains(
    "\n  9. Replace A (x) with J (x)?\n"
      + "     0 for, 0 against, 1200 abstaining. Tied, so A stands.\n"
      + "  10. Replace A (x) with K (x)?\n"
      + "      1200 for, 0 against, 0 abstaining. Carried, so K replaces A.\n\n"
  )
}

test "--report needs a name" {
  Env.arguments = ["--report"]
  expect main() == 2 and Stdout.out == ""
}

test "a missing file is an error for --report" {
  run_as_written()
  Env.arguments = ["--report", "plan.txt"]
  expect main() == 1 and Stdout.out == ""
  expect Log.lines == ["amendments: plan.txt: no such file or folder"]
}

test "a missing file opens on the screen as an empty plan, and quitting doesn't make it" {
  run_as_written()
  Env.arguments = ["plan.txt"]
  Stdin.after(1s, "xqy")
  expect main() == 0 and has_printed_example() and Fs.files.is_empty()
}

test "opening can't be undone, and neither w nor Ctrl-C nor a signal saves" {
  run_as_written()
  Fs.write_file("plan.txt", example_file)
  Env.arguments = ["plan.txt"]
  Stdin.after(1s, "u\x1b[Bwuw")
  if each(true, false) { Stdin.after(2s, "\x03") } else { Signals.after(2s, :term) }
  expect main() == 130 and Stdout.out.contains("Result\n  B (Pay maintainers) wins.")
  expect file_text("plan.txt") == example_file
}

test "a file with a bad line is refused before any screen opens" {
  run_as_written()
  (line, edited, number) = each(
    ("  D (Match donations)", "  B (Match donations)", 5),
    ("    C (Cap", "      C (Cap", 4),
    ("    C (Cap", "   C (Cap", 4),
    ("  A (Current", "    A (Current", 2),
    ("(Pay maintainers)", "( )", 3),
    ("    E (Security work only)\n", "", 8),
    ("Sponsors (4", "Sponsors (0", 10),
    ("Blocs", "Blocks", 8),
  )
  text = example_file.replace(line, edited)
  Fs.write_file("plan.txt", text)
  Env.arguments = if each(true, false) { ["plan.txt"] } else { ["--report", "plan.txt"] }
  expect main() == 1 and Stdout.out == "" and file_text("plan.txt") == text
  expect Log.lines is [only] and only.starts_with("amendments: plan.txt: line {number}: ")
}

test "a file with an unusual line break within a line is refused before any screen opens" {
  run_as_written()
  (before, replaced, number) = each(("= E > A", "\n", 9), ("policy)", "\n", 2), ("Pay", " ", 3))
  Fs.write_file("plan.txt", example_file.replace(before + replaced, before + each(unusual_breaks)))
  Env.arguments = if each(true, false) { ["--report", "plan.txt"] } else { ["plan.txt"] }
  expect main() == 1 and Stdout.out == ""
  expect Log.lines is [only]
    and only.starts_with("amendments: plan.txt: line {number}: ")
    and only.contains("line break")
}

test "a file that can't be read is refused, and isn't taken for a missing one" {
  run_as_written()
  Fs.write_file("plans/secret.txt", example_file)
  Fs.denied = ["plans/secret.txt"]
  (name, reason) = each(("plans/secret.txt", "denied"), ("plans", "folder"))
  Env.arguments = [name]
  expect main() == 1 and Stdout.out == ""
  expect Log.lines is [only] and only.starts_with("amendments: {name}: ") and only.contains(reason)
}

test "after a failed save, q and s ask for a name again, and then print the report" {
  run_as_written()
  Stdin.after(1s, "xqsnowhere/plan.txt\r")
  Stdin.after(2s, "qsplan.txt\r")
  expect main() == 0 and has_printed_example()
  expect Stdout.out.contains("no such file or folder") and file_text("plan.txt") == example_file
}
