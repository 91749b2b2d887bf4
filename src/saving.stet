// The questions that the chair is asked before she saves or quits, and what she's told afterwards.
import extra/term_ui as ui
import ./app { AfterSave, App, NameForm, SaveRequest }
import ./fields { read_name }
import ./forms
import ./plan_file { Loss, shown_name, typed_path }

// Saves to the plan's own file, or asks for a name if it has none.
pub fn save(edit app: App, then: AfterSave) {
  file = app.file else return ask_for_name(edit app, then)
  attempt(edit app, SaveRequest { path: file.path, then })
}

pub fn ask_for_name(edit app: App, then: AfterSave) { app.dialog = :file_name(NameForm { then }) }

fn attempt(edit app: App, request: SaveRequest, may_replace: Bool = false) {
  // Her work is never lost by quitting after a save that didn't happen.
  claim before ui.quit() { App.save returned :saved(_) }

  app.dialog = none
  match app.save(request.path, may_replace) {
    :saved(_) => {
      app.notice = "Saved to {shown_name(request.path)}."
      if request.then is :quit { ui.quit() }
    }
    :needs_consent(loss) => app.dialog = :replace(request, loss)
    :failed(reason) => app.notice = "The plan can't be saved: {reason}."
  }
}

pub fn name_dialog(edit app: App) {
  ui.dialog("file name", "Save the plan", width: forms.width, () => {
    some(:file_name(form)) = edit app.dialog else return
    if forms.field("File", edit form.name, "a name for the file") { submit_name(edit app) }

    forms.footer(app.notice, "Enter saves, and Esc cancels.")
    if ui.is_pressed(:escape) { app.dialog = none }
  })
}

fn submit_name(edit app: App) {
  some(:file_name(form)) = app.dialog else panic("the form isn't open")
  name = read_name(form.name) else return app.notice.add("Type a name first.")
  attempt(edit app, SaveRequest { path: typed_path(name), then: form.then })
}

table warning(loss: Loss) -> Str {
  :whole_file              => "What that file holds now will be lost."
  :unread_text             => `Everything from "Result" on will be lost.`
  :unread_text_and_changes => `Everything from "Result" on will be lost, and so will what another program has put in that file.`
}

pub fn replace_dialog(edit app: App, request: SaveRequest, loss: Loss) {
  ui.dialog("replace", "Replace {shown_name(request.path)}?", width: :fixed(68), () => {
    ui.text("{warning(loss)} Press y to replace it, or Esc to keep it.")
    if ui.is_pressed(:char('y')) { attempt(edit app, request, may_replace: true) }
    if ui.is_pressed(:char('n')) or ui.is_pressed(:escape) { app.dialog = none }
  })
}

pub fn quit_dialog(edit app: App) {
  ui.dialog("quit", "Print the report and quit?", () => {
    ui.text(
      "The plan is unsaved. Press s to save it and quit, y to quit without saving, or Esc to go back."
    )
    if ui.is_pressed(:char('s')) { save(edit app, :quit) }
    if ui.is_pressed(:char('y')) { ui.quit() }
    if ui.is_pressed(:char('n')) or ui.is_pressed(:escape) { app.dialog = none }
  })
}
