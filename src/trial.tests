// Runs the view with no terminal, for the tests that press keys and read the screen.
import system { FakeDisk }
import extra/term_ui as ui
import ./app { App }
import ./helpers { written }
import ./plan_file { PlanFile }
import ./view

with Fs, Disk, FileInfo, FileControl = FakeDisk.new()

pub data Trial { app: App, session: ui.Session, screen: Text = "" }

pub fn Trial.new(take app: App, keys: Str = "", size: (Int, Int) = (80, 24)) -> Trial {
  var trial = Trial { app, session: ui.Session.new(size) }
  trial.press(keys)
  trial
}

// Starts with no plan and no file, and presses the keys.
pub fn after(keys: Str) -> Trial { Trial.new(App.new(), keys) }

// Opens plan.txt, which holds this text, and presses the keys.
pub fn opened(text: Str, keys: Str) -> Trial {
  Fs.write_file("plan.txt", text)
  (plan, file) = plan_file.open("plan.txt")
  Trial.new(App.new(plan, file), keys)
}

// Starts with the name of a file that doesn't exist, and presses the keys.
pub fn started_with(path: Path, keys: Str) -> Trial {
  Trial.new(App.new(file: PlanFile.unmade(path)), keys)
}

// All the keys arrive at once, so `uses_alt: false` stands for the pause that a person leaves after
// Esc. main.tests presses Alt.
pub fn Trial.press(edit self, keys: Str) {
  @session.send_keys(keys, uses_alt: false)
  @render()
}

// Unlike `typing.pasted`, this can paste any text, even what would end a terminal's paste.
pub fn Trial.paste(edit self, text: Str) {
  @session.send_event(:paste(text))
  @render()
}

pub fn Trial.render(edit self) {
  frame = @session.render((edit provider) => with ui.View = edit provider { view.show(edit @app) })
  @screen = frame.text()
}

pub fn Trial.outline(self) -> Text { written(@app.plan.outline) }

pub fn Trial.shows_unsaved(self) -> Bool { @screen.contains("unsaved") }

// Returns the words that show in the report's panel, however they're wrapped.
pub fn Trial.report_words(self) -> Text {
  (_, some(below_title)) = @screen.cut_text("╭ Report") else panic("the report isn't showing")
  rows = below_title.lines().filter(row => row.starts_with("│")).join(" ")
  rows.replace("│", " ").replace("┃", " ").words().list().join(" ")
}
