// amendments [--report] [FILE]
//
// Lets a chair arrange an agenda on the screen, and prints its report when she leaves.
import cli
import io
import screen_io { ScreenIo }
import system
import terminal
import extra/term_ui as ui
import ./app { App }
import ./plan { Plan }
import ./plan_file { PlanFile }
import ./plan_text { BadLine }
import ./report
import ./saving
import ./view

// Shows whether the order of voting on rival amendments would decide the result.
data Options {
  file: cli.File?,     // the plan to open, which is made at the first save if it's missing
  only_reports: Bool,  // print the plan's report and exit
} where file is not none or not only_reports, "--report needs a FILE"

Options is cli.Cli { file as "FILE", only_reports as "--report" }

// Nothing but a save changes a file, and only the key s and the dialogs for saving lead to one.
claim never uses files except [files.read, plan_file.save]
claim never uses plan_file.save except [App.save]
claim never uses App.save except [saving.save, saving.name_dialog, saving.replace_dialog]

// How long the program has to finish after a signal such as SIGTERM.
const time_to_stop = 5s

// Takes over the terminal, runs the view until it ends, and then puts the terminal back.
fn run_on_screen(edit app: App) -> ui.Ending {
  // The screen still shows if the report is going to a file or a pipe.
  (ending, received) = terminal.take_over_output(() => {
    terminal.full_screen(time_to_stop, screen => with ScreenIo = screen.io() {
      ui.run(edit app, (edit draft, edit provider) => with ui.View = edit provider {
        view.show(edit draft)
      })
    })
  })

  // If a signal stopped the program, it exits by that signal once main has returned.
  if received is some(signal) { Signals.exit_with_signal(signal) }
  ending
}

fn main() -> u8 {
  options = cli.read<Options>("amendments") catch e { return cli.report(e) }
  path = options.file?.path() else return work_on(App.new())
  (plan, file) = plan_file.open(path) catch e {
    match e {
      io.Error { reason: :missing, .. } if not options.only_reports =>
        (Plan.new(), PlanFile.unmade(path))
      io.Error(error) => return refuse(path, "{error.reason}")
      BadLine(line) => return refuse(path, "line {line.number}: {line.problem}")
    }
  }

  if options.only_reports { print_report(plan, 0) } else { work_on(App.new(plan, file)) }
}

fn refuse(path: Path, problem: Str) -> u8 {
  io.report(1, "amendments: {system.unquoted_line("{path.display()}: {problem}")}")
}

// Returns the exit code.
fn work_on(take app: App) -> u8 {
  ending = run_on_screen(edit app) catch e {
    return io.report(1, "amendments: can't use the terminal: {e}")
  }

  exit_code: u8 = match ending {
    :quit => 0
    :interrupted => 130  // as a shell reports Ctrl-C
  }

  // The report may be the only record of her work, so it's printed however the screen ended.
  print_report(app.plan, exit_code)
}

// Returns `exit_code`, or 1 if the report can't be written.
fn print_report(plan: Plan, exit_code: u8) -> u8 {
  text = report.printed(plan)
  as_cleanup(() => io.write_stdout(text)) catch e {
    io.print_error(text)
    return io.report(1, "amendments: can't write the report, so it's shown above: {e}")
  }

  exit_code
}
