// A Session runs the view with no terminal.
import ./helpers { written }

const up = "\x1b[A"
const down = "\x1b[B"
const right = "\x1b[C"
const left = "\x1b[D"
const escape = "\x1b"
const clear_field = "\x15"

type Trial { app: App, session: ui.Session, screen: Text = "" }

fn Trial.render(edit self) {
  frame = @session.render((edit provider) => with ui.View = edit provider { show(edit @app) })
  @screen = frame.text()
}

fn Trial.outline(self) -> Text { written(@app.plan.outline) }

fn after(keys: Str, size: (Int, Int) = (80, 24)) -> Trial {
  var trial = Trial { app: App.new(), session: ui.Session.new(size) }
  trial.session.send_keys(keys, uses_alt: false)
  trial.render()
  trial
}

test "an empty screen says how to begin, and keys that need a version do nothing" {
  trial = after("aed[]{left}{right}\r")
  expect trial.screen.contains("Press m to add each motion") and trial.outline() == ""
}

test "motions and amendments are added, and the report follows" {
  trial = after("m Old \rmNew\raNewer\r{up}aNewest\r")
  expect trial.outline() == "A B .C .D" and trial.screen.contains("└ D Newest")
  expect trial.screen.contains("A (Old) wins.")
}

test "a blank title is refused, and Esc leaves the plan alone" {
  expect after("m  \r").screen.contains("Type a title first.")
  trial = after("mOld\re and more{escape}mquit{escape}")
  expect trial.outline() == "A" and trial.screen.contains("A (Old) wins unopposed.")
  expect not trial.session.has_quit()
}

test "a version is renamed" {
  expect after("mOld\reer\r").screen.contains("A Older")
  expect after("mOld\r\r{clear_field}New\r").screen.contains("A New")
}

test "the selection follows a line as it's moved, and the winner changes" {
  expect after("x").screen.contains("E (Security work only) wins.")
  trial = after("x]]")
  expect trial.outline() == "B .C D .E A" and trial.screen.contains("A (Current policy) wins.")
  expect after("x]]{right}[").outline() == "B .C D .A .E"
  expect after("x]]{right}[{left}[").outline() == "B .C A D .E"
}

test "a move that can't be made says why, until the next key" {
  expect after("x[").screen.contains("A already comes first at its level.")
  expect not after("x[{down}").screen.contains("already")
}

test "versions can be deleted until none is left" {
  expect after("x{down}d").outline() == "A C D .E"
  expect after("x{down.repeat(4)}dddddd").outline() == ""
}

test "the example never replaces the chair's own work" { expect after("mOld\rx").outline() == "A" }

test "a screen of any size can be drawn" (columns: u8, rows: u8) {
  _ = after(each("", "x", "xa"), (Int(columns), Int(rows)))
}
