// Tells the chair which keys there are.
import extra/term_ui as ui
import extra/tui { Run, Style }
import ./app { App }

pub table Scope | title: Str {
  outline       | "In the outline"
  blocs         | "In the blocs"
  report        | "In the report"
  anywhere      | "Anywhere"
}

// A hint with no word is only in the help, since the row of keys has no room for it.
table Hint    | scope: Scope | keys: Str       | word: Str        | meaning: Str {
  amend       | :outline     | "a"             | "amend"          | "Add an amendment to the selected line"
  rename      | :outline     | "e"             | "edit"           | "Change its title"
  reorder     | :outline     | "[ ]"           | "earlier, later" | "Move it past a rival, with its amendments"
  nest        | :outline     | "→ ←"           | "nest, unnest"   | "Make it amend the rival above, or move it out"
  win         | :outline     | "w"             | "make win"       | "Make it win, if it can with the same first motion"
  delete      | :outline     | "d"             | "delete"         | "Delete it, but keep its amendments"
  edit_bloc   | :blocs       | "e"             | "edit"           | "Change the selected bloc"
  resize      | :blocs       | "+ -"           | "members"        | "Add or remove one member"
  absent      | :blocs       | "Space"         | "absent"         | "Mark it absent, or present again"
  delete_bloc | :blocs       | "d"             | "delete"         | "Delete it"
  scroll      | :report      | "↑ ↓ PgUp PgDn" | "scroll"         | "Scroll"
  motion      | :anywhere    | "m"             | "add motion"     | "Add a motion at the end of the outline"
  bloc        | :anywhere    | "b"             | "add bloc"       | "Add a bloc of voters"
  panel       | :anywhere    | "Tab"           | "next panel"     | "Go to the next panel"
  undo        | :anywhere    | "u"             | "undo"           | "Undo the last change"
  save        | :anywhere    | "s"             | "save"           | "Save the plan to its file"
  save_as     | :anywhere    | "S"             | ""               | "Save it under another name"
  help        | :anywhere    | "?"             | "help"           | "Show this page"
  quit        | :anywhere    | "q"             | "quit"           | "Print the report and quit"
}

const key_style = Style { color: :cyan, bold: true }

const heading_style = Style { bold: true }

const procedure = """
  The first motion is the standing text, and other orders keep it first. Lines are put from the top down, each after its own amendments are settled. A tie keeps the standing text. ↑ ↓ select.
  """

pub fn key_row(scope: Scope) {
  var runs = List<Run>()
  for hint in Hint.all.filter(hint => hint.scope == scope and not hint.word.is_empty()) {
    runs.push(Run { text: " {hint.keys}", style: key_style })
    runs.push(Run { text: " {hint.word} ", style: ui.theme().muted })
  }

  ui.styled_text(runs, wraps: false)
}

pub fn dialog(edit app: App) {
  ui.dialog("help", "Help (Esc closes)", width: :fixed(78), () => {
    ui.text(procedure)

    // Each heading is beside its keys, so that they all fit on 24 rows.
    for scope in [Scope.outline, Scope.blocs, Scope.anywhere] {
      for at, hint in Hint.all.filter(hint => hint.scope == scope) {
        ui.row(() => {
          ui.label(if at == 0 { scope.title } else { "" }, style: heading_style, width: :fixed(16))
          ui.label(hint.keys, style: key_style, width: :fixed(7))
          ui.text(hint.meaning, width: :fill)
        })
      }
    }

    if ui.is_pressed(:escape) or ui.is_pressed(:char('?')) { app.dialog = none }
  })
}
