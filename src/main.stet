// amendments
//
// Lets a chair arrange an agenda on the screen, and prints its report when she leaves.
import cli
import io
import screen_io { ScreenIo }
import terminal
import extra/term_ui as ui
import ./app { App }
import ./report
import ./view

// Shows whether the order of voting on rival amendments would decide the result.
data Options is cli.Cli {}

// How long the program has to finish after a signal such as SIGTERM.
const time_to_stop = 5s

// Takes over the terminal, runs the view until it ends, and then puts the terminal back.
fn run_on_screen(edit app: App) -> ui.Ending {
  // The screen still shows if the report is going to a file or a pipe.
  (ending, received) = terminal.take_over_output(() => {
    terminal.full_screen(time_to_stop, screen => with ScreenIo = screen.io() {
      ui.run(edit app, (edit draft, edit provider) => with ui.View = edit provider {
        view.show(edit draft)
      })
    })
  })

  // If a signal stopped the program, it exits by that signal once main has returned.
  if received is some(signal) { Signals.exit_with_signal(signal) }
  ending
}

fn main() -> u8 {
  _ = cli.read<Options>("amendments") catch e { return cli.report(e) }
  var app = App.new()
  ending = run_on_screen(edit app) catch e {
    return io.report(1, "amendments: can't use the terminal: {e}")
  }

  // The report is the only record of her work, so it's printed however the screen ended.
  text = report.printed(app.plan)
  as_cleanup(() => io.write_stdout(text)) catch e {
    io.print_error(text)
    return io.report(1, "amendments: can't write the report, so it's shown above: {e}")
  }

  match ending {
    :quit => 0
    :interrupted => 130  // as a shell reports Ctrl-C
  }
}
