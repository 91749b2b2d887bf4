// These tests run the real main on a fake terminal. Time is simulated, so waiting takes no time.
import sockets { FakeSignals }
import system { FakeEnv, FakeLog, FakeStdin, FakeStdout }
import unix { FakeTerminal }
import ./helpers { bloc }
import ./plan { Plan }
import ./voting { Bloc }

with Env = FakeEnv.new(),
  Log = FakeLog.new(),
  Signals = FakeSignals.new(),
  Stdin = FakeStdin { input: [], stays_open: true },
  Stdout, Console = FakeStdout.new(),
  Terminal = FakeTerminal.new()

fn has_printed_example() -> Bool { Stdout.out.ends_with(report.printed(Plan.example())) }

test "quitting puts the terminal back, and prints the report" {
  // If the q were lost, the program would rightly keep running.
  run_as_written()
  Stdin.after(1s, "x")
  Stdin.after(2s, "qy")
  expect main() == 0 and Terminal.mode is :normal
  expect has_printed_example()
}

test "Ctrl-C isn't a success, but the work is still printed" {
  run_as_written()
  Stdin.after(1s, "x\x03")
  expect main() == 130 and has_printed_example()
}

test "the terminal is put back after SIGTERM, and the work is printed" {
  run_as_written()  // If the signal were lost, the program would rightly keep running.
  Stdin.after(1s, "x")
  Signals.after(2s, :term)
  _ = main()
  expect Terminal.mode is :normal and Signals.exit_signal == :term
  expect has_printed_example()
}

test "it says so if there's no terminal" {
  Terminal.attached = false
  expect main() == 1 and Log.lines.any(line => line.contains("can't use the terminal"))
}

test "Esc by itself cancels a form, and the next key is a command again" {
  run_as_written()
  Stdin.after(1s, "xmNew\x1b")
  Stdin.after(1200ms, "qy")
  expect main() == 0 and has_printed_example()
}

test "Alt-D deletes a word of a title, and not the version" {
  run_as_written()
  Stdin.after(1s, "xe\x01\x1bdNew\r\x03")  // Ctrl-A goes to the start of the field.
  expect main() == 130 and Stdout.out.contains("A (New policy)")
}

// Returns what a terminal sends for each printable key and Backspace with Alt, and for each arrow
// with Alt, which has two encodings.
fn alt_keys() -> List<Text> {
  List.filled_by(96, at => "\x1b{Char(u8(32 + at))}")
    + ["A", "B", "C", "D"].flat_map(arrow => ["\x1b[1;3{arrow}", "\x1b\x1b[{arrow}"])
}

test "a key that's pressed with Alt stays in the form, and changes nothing else" {
  run_as_written()
  var expected = Plan.example()
  (opening, typed) = each(("e", "New\r"), ("\te\r\r", "C\r"))
  if opening == "e" {
    expected.retitle(0, "New")
  } else {
    expected.replace_bloc(0, Bloc { ..bloc(5, "C"), name: "Maintainers" })
  }

  Stdin.after(1s, "x{opening}")
  Stdin.after(2s, each(alt_keys()))
  Stdin.after(4s, "\x05\x15{typed}\x03")  // Ctrl-E and Ctrl-U clear the field.
  expect main() == 130 and Stdout.out.ends_with(report.printed(expected))
}
