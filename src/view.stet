// What the screen shows, and what each key does.
import unicode
import extra/term_ui as ui
import extra/tui { Run, Style }
import ./app { App, BlocForm }
import ./forms
import ./help
import ./outline { Line }
import ./plan_file { shown_name }
import ./report { Tone }
import ./saving

// A longer name is cut short in the list, to leave room for the ranking.
const max_bloc_name_width = 14

// A deeper line has its depth as a number, so that there's room for the start of its title.
const max_plain_depth = 5
const min_title_characters = 8

const muted = Style { dim: true }
const letter_style = Style { color: :cyan, bold: true }

const welcome = """
  Would the order of voting decide the result?

  Press m to add each motion, beginning with the standing text, and a to add an amendment to the selected line. Then press b to add each bloc of voters. The votes are played out here after every change.

  To look around first, press x for an example.
  """

table style_of(tone: Tone) -> Style {
  :heading     => Style { bold: true, underline: true }
  :plain       => Style {}
  :winner      => Style { bold: true }
  :warning     => Style { color: :yellow }
  :reassurance => Style { color: :green }
}

pub fn show(edit app: App) {
  ui.intercept_keys(_ => {
    app.notice.clear()
    false
  })

  ui.with_size((_, rows) => {
    // The report keeps over half of the screen, however long the lists are.
    longest = max(app.plan.outline.lines.size, app.plan.blocs.size)
    list_rows = max(min(longest + 2, rows * 2 / 5), 3)
    ui.row(height: :fixed(list_rows), () => {
      outline_panel(edit app)
      bloc_panel(edit app)
    })

    report_panel(app)
  })

  shortcuts(edit app)
  status_lines(app)
  match app.dialog {
    none => {}
    some(:title(_)) => forms.title_dialog(edit app)
    some(:bloc(_)) => forms.bloc_dialog(edit app)
    some(:file_name(_)) => saving.name_dialog(edit app)
    some(:replace(request, loss)) => saving.replace_dialog(edit app, request, loss)
    some(:help) => help.dialog(edit app)
    some(:quit) => saving.quit_dialog(edit app)
  }
}

fn outline_panel(edit app: App) {
  ui.panel("Outline", width: :percent(42), padding: (1, 0), () => {
    app.selected_row = ui.list("outline", app.plan.outline.lines.size, app.selected_row, row => {
      line = app.plan.outline.lines[row]
      outline_row(line, app.plan.title(line.version))
    })

    if not app.plan.outline.lines.is_empty() { outline_keys(edit app) }
  })
}

fn outline_row(line: Line, title: Str) {
  ui.with_size(height: :fixed(1), (columns, _) => {
    shortest = "{line.version} {unicode.first_graphemes(title, min_title_characters)}…"
    runs: List<Run> = [
      Run { text: branch(line.depth, columns - tui.display_width(shortest)), style: muted },
      Run { text: "{line.version}", style: letter_style },
      Run { text: " {title}" },
    ]
    ui.styled_text(runs, wraps: false)
  })
}

// Returns what goes before a line's letter. A numbered line is indented only if there's room.
fn branch(depth: Size, room: Int) -> Text {
  if depth == 0 { return "" }
  if depth <= max_plain_depth { return "  ".repeat(depth - 1) + "└ " }
  "{depth} └ ".pad_start(room.clamp(0, 2 * (max_plain_depth + 1)))
}

fn outline_keys(edit app: App) {
  if ui.is_pressed(:char('a')) { app.ask_for_title(:amend(app.selected_row)) }
  if ui.is_pressed(:char('e')) or ui.is_pressed(:enter) {
    app.ask_for_title(:rename(app.selected_row))
  }

  if ui.is_pressed(:char('[')) { app.move_version(:earlier) }
  if ui.is_pressed(:char(']')) { app.move_version(:later) }
  if ui.is_pressed(:right) { app.move_version(:nest) }
  if ui.is_pressed(:left) { app.move_version(:unnest) }
  if ui.is_pressed(:char('w')) { app.make_winner() }
  if ui.is_pressed(:char('d')) or ui.is_pressed(:delete) { app.remove_version() }
}

fn bloc_panel(edit app: App) {
  ui.panel("Blocs", width: :fill, padding: (1, 0), () => {
    blocs = app.plan.blocs
    name_width =
      min(blocs.map(bloc => tui.display_width(bloc.name)).max() else 0, max_bloc_name_width)
    count_width = blocs.map(bloc => "{bloc.members}".size).max() else 0
    app.selected_bloc = ui.list("blocs", blocs.size, app.selected_bloc, row => {
      bloc = blocs[row]
      style = if bloc.is_present { Style {} } else { muted }
      ranking = bloc.ranking.in_full(app.plan.outline.lines.size)
      ui.row(gap: 2, () => {
        ui.label(bloc.name, style: style, width: :fixed(name_width))
        ui.label("{bloc.members}", style: style, align: :right, width: :fixed(count_width))
        ui.label(if bloc.is_present { ranking } else { "absent" }, style: style, width: :fill)
      })
    })

    if not app.plan.blocs.is_empty() { bloc_keys(edit app) }
  })
}

fn bloc_keys(edit app: App) {
  if ui.is_pressed(:char('e')) or ui.is_pressed(:enter) { app.edit_bloc() }
  if ui.is_pressed(:char('+')) { app.resize_bloc(1) }
  if ui.is_pressed(:char('-')) { app.resize_bloc(-1) }
  if ui.is_pressed(:char(' ')) { app.toggle_presence() }
  if ui.is_pressed(:char('d')) or ui.is_pressed(:delete) { app.remove_bloc() }
}

fn report_panel(app: App) {
  source = if app.file is some(file) { " on {shown_name(file.path)}" } else { "" }
  title = "Report{source}{if app.is_unsaved { " (unsaved)" } else { "" }}"
  ui.panel(title, height: :fill, padding: (1, 0), () => {
    paragraphs = app.report.value
    if paragraphs.is_empty() { return ui.text(welcome) }

    ui.scroll_list("report", paragraphs.size, at => {
      paragraph = paragraphs[at]
      ui.row(() => {
        ui.label("", width: :fixed(paragraph.indent))
        ui.text(paragraph.text, style: style_of(paragraph.tone), width: :fill)
      })
    })
  })
}

// These work in every panel.
fn shortcuts(edit app: App) {
  if ui.is_pressed(:char('m')) { app.ask_for_title(:motion) }
  if ui.is_pressed(:char('b')) { app.dialog = :bloc(BlocForm {}) }
  if ui.is_pressed(:char('u')) { app.undo() }
  if ui.is_pressed(:char('s')) { saving.save(edit app, :stay) }
  if ui.is_pressed(:char('S')) { saving.ask_for_name(edit app, :stay) }
  is_blank = app.plan.outline.lines.is_empty() and app.plan.blocs.is_empty()
  if is_blank and ui.is_pressed(:char('x')) { app.load_example() }
  if ui.is_pressed(:char('?')) { app.dialog = :help }
  if ui.is_pressed(:char('q')) {
    if app.is_unsaved { app.dialog = :quit } else { ui.quit() }
  }
}

fn status_lines(app: App) {
  // A dialog has its own keys, and shows its own notices.
  if app.dialog is not none {
    return ui.column(height: :fixed(2), () => {})
  }

  if not app.notice.is_empty() {
    ui.label(app.notice, style: style_of(:warning))
  } else if ui.has_focus("outline") and not app.plan.outline.lines.is_empty() {
    help.key_row(:outline)
  } else if ui.has_focus("blocs") and not app.plan.blocs.is_empty() {
    help.key_row(:blocs)
  } else if ui.has_focus("report") {
    help.key_row(:report)
  } else {
    ui.label("")
  }

  help.key_row(:anywhere)
}
