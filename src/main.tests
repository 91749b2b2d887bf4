// These tests run the real main on a fake terminal. Time is simulated, so waiting takes no time.
import sockets { FakeSignals }
import system { FakeEnv, FakeLog, FakeStdin, FakeStdout }
import unix { FakeTerminal }
import ./plan { Plan }

with Env = FakeEnv.new(),
  Log = FakeLog.new(),
  Signals = FakeSignals.new(),
  Stdin = FakeStdin { input: [], stays_open: true },
  Stdout, Console = FakeStdout.new(),
  Terminal = FakeTerminal.new()

fn has_printed_example() -> Bool { Stdout.out.ends_with(report.printed(Plan.example())) }

test "quitting puts the terminal back, and prints the report" {
  // If the q were lost, the program would rightly keep running.
  run_as_written()
  Stdin.after(1s, "x")
  Stdin.after(2s, "qy")
  expect main() == 0 and Terminal.mode is :normal
  expect has_printed_example()
}

test "Ctrl-C isn't a success, but the work is still printed" {
  run_as_written()
  Stdin.after(1s, "x\x03")
  expect main() == 130 and has_printed_example()
}

test "the terminal is put back after SIGTERM, and the work is printed" {
  run_as_written()  // If the signal were lost, the program would rightly keep running.
  Stdin.after(1s, "x")
  Signals.after(2s, :term)
  _ = main()
  expect Terminal.mode is :normal and Signals.exit_signal == :term
  expect has_printed_example()
}

test "it says so if there's no terminal" {
  Terminal.attached = false
  expect main() == 1 and Log.lines.any(line => line.contains("can't use the terminal"))
}

test "Alt-D deletes a word of a title, and not the version" {
  run_as_written()
  Stdin.after(1s, "xe\x01\x1bdNew\r\x03")  // Ctrl-A goes to the start of the field.
  expect main() == 130 and Stdout.out.contains("A (New policy)")
}
