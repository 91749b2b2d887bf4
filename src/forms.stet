// The dialogs in which the chair types.
import extra/term_ui as ui
import ./app { App }
import ./report { named }

const width = ui.Length.fixed(64)

pub fn title_dialog(edit app: App) {
  purpose = app.title_form?.purpose else panic("the form isn't open")
  heading = match purpose {
    :motion => "New motion"
    :amend(row) => "New amendment to {named(app.plan, app.plan.outline.lines[row].version)}"
    :rename(row) => "Rename {app.plan.outline.lines[row].version}"
  }

  ui.dialog("title", heading, width: width, () => {
    edit form = app.title_form else return
    if field("Title", edit form.title, "a few words for this version") { app.submit_title() }
    footer(app.notice, "Enter accepts, and Esc cancels.")
    if ui.is_pressed(:escape) { app.title_form = none }
  })
}

// Returns true when Enter is pressed in it.
fn field(name: Str, edit value: Text, placeholder: Str) -> Bool {
  var is_submitted = false
  ui.row(() => {
    style = if ui.has_focus(name) { ui.theme().focus } else { ui.theme().muted }
    ui.label(name, style: style, width: :fixed(9))
    is_submitted = ui.text_input(name, edit value, placeholder: placeholder)
  })

  is_submitted
}

fn footer(problem: Str, hint: Str) {
  ui.separator()
  if problem.is_empty() {
    ui.text(hint, style: ui.theme().muted)
  } else {
    ui.text(problem, style: ui.theme().error)
  }
}
