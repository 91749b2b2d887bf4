// The dialogs in which the chair types.
import extra/term_ui as ui
import ./app { App }
import ./fields { BlocField }
import ./plan_text { named }

pub const width = ui.Length.fixed(64)

pub fn title_dialog(edit app: App) {
  some(:title(opened)) = app.dialog else panic("the form isn't open")
  heading = match opened.purpose {
    :motion => "New motion"
    :amend(row) => "New amendment to {named(app.plan, app.plan.outline.lines[row].version)}"
    :rename(row) => "Rename {app.plan.outline.lines[row].version}"
  }

  ui.dialog("title", heading, width: width, () => {
    some(:title(form)) = edit app.dialog else return
    if field("Title", edit form.title, "a few words for this version") {
      app.submit_title()
      if app.dialog is none { ui.focus("outline") }
    }

    footer(app.notice, "Enter accepts, and Esc cancels.")
    if ui.is_pressed(:escape) { app.dialog = none }
  })
}

const ranking_hint = """
  Rank the letters, best first, with = between equals. Any left out come last. Enter moves on, and Esc cancels.
  """

pub fn bloc_dialog(edit app: App) {
  some(:bloc(opened)) = app.dialog else panic("the form isn't open")
  heading = if opened.row is none { "New bloc" } else { "Edit the bloc" }
  ui.dialog("bloc", heading, width: width, () => {
    some(:bloc(form)) = edit app.dialog else return
    if field(BlocField.bloc_name.label, edit form.name, "who they are") {
      ui.focus(BlocField.members.label)
    }

    if field(BlocField.members.label, edit form.members, "how many votes they cast") {
      ui.focus(BlocField.ranking.label)
    }

    if field(BlocField.ranking.label, edit form.ranking, "such as B > A = C") {
      submit_bloc(edit app)
    }

    footer(app.notice, ranking_hint)

    // The dialog may cover the outline.
    ui.separator()
    for version in app.plan.outline.versions() { ui.label("{version}  {app.plan.title(version)}") }
    if ui.is_pressed(:escape) { app.dialog = none }
  })
}

fn submit_bloc(edit app: App) {
  app.submit_bloc() catch error {
    app.notice = error.message
    return ui.focus(error.field.label)
  }

  ui.focus("blocs")
}

// Returns true when Enter is pressed in it.
pub fn field(name: Str, edit value: Text, placeholder: Str) -> Bool {
  var is_submitted = false
  ui.row(() => {
    style = if ui.has_focus(name) { ui.theme().focus } else { ui.theme().muted }
    ui.label(name, style: style, width: :fixed(9))
    is_submitted = ui.text_input(name, edit value, placeholder: placeholder)
  })

  is_submitted
}

pub fn footer(problem: Str, hint: Str) {
  ui.separator()
  if problem.is_empty() {
    ui.text(hint, style: ui.theme().muted)
  } else {
    ui.text(problem, style: ui.theme().error)
  }
}
