// The state of the interface, and what the chair can do to it. This knows nothing of the screen.
import unicode
import ./outline { Move }
import ./plan { Plan }
import ./report { Paragraph, report }
import ./version { Version }

// What a title that's being typed is for. The numbers are rows of the outline.
pub type Purpose = motion | amend(Size) | rename(Size)

pub data TitleForm { purpose: Purpose, title: Text = "" }

pub type App {
  pub readonly plan: Plan,
  // The view runs several times for each key, so the report is only worked out after a change.
  pub readonly report: Frozen<List<Paragraph>>,
  pub selected_row: Size = 0,
  pub title_form: TitleForm? = none,
  // Says why the last key did nothing, or what else it did.
  pub notice: Text = "",
}
  // The report is never out of date.
  claim @report.value == report(@plan)

pub fn App.new(take plan: Plan = Plan.new()) -> App {
  App { report: Frozen.of(report(plan)), plan }
}

// Every change to the plan goes through here.
fn App.adopt(edit self, take plan: Plan) {
  @report = Frozen.of(report(plan))
  @plan = plan
}

fn App.select(edit self, version: Version) {
  @selected_row = @plan.outline.row_of(version) else panic("{version} isn't in the outline")
}

pub fn App.selected_version(self) -> Version { @plan.outline.lines[@selected_row].version }

pub fn App.ask_for_title(edit self, purpose: Purpose) {
  title = if purpose is :rename(row) { @plan.title(@plan.outline.lines[row].version) } else { "" }
  @title_form = TitleForm { purpose, title }
}

pub fn App.submit_title(edit self) {
  form = @title_form else panic("the form isn't open")
  title = unicode.trim(form.title)
  if title.is_empty() { return @notice.add("Type a title first.") }

  var plan = copy @plan
  version = match form.purpose {
    :motion => plan.add_version(title)
    :amend(row) => plan.add_version(title, parent: row)
    :rename(row) => {
      plan.retitle(row, title)
      plan.outline.lines[row].version
    }
  }

  @title_form = none
  @adopt(plan)
  @select(version)
}

pub fn App.remove_version(edit self) {
  var plan = copy @plan
  plan.remove_version(@selected_row)
  @selected_row = min(@selected_row, max(plan.outline.lines.size - 1, 0))
  @adopt(plan)
}

table obstacle(move: Move) -> Str {
  :earlier => "already comes first at its level"
  :later   => "already comes last at its level"
  :nest    => "has nothing above it at its level to amend"
  :unnest  => "is already a motion"
}

pub fn App.move_version(edit self, move: Move) {
  version = @selected_version()
  var plan = copy @plan
  if not plan.move(@selected_row, move) { return @notice.add("{version} {obstacle(move)}.") }

  @adopt(plan)
  @select(version)
}

pub fn App.load_example(edit self) { @adopt(Plan.example()) }
