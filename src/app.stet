// The state of the interface, and what the chair can do to it. This knows nothing of the screen.
import ./fields { bad_members, read_bloc, read_name }
import ./meeting { play }
import ./orders { cannot_win, contenders }
import ./outline { Move, has_same_versions }
import ./plan { Plan }
import ./plan_file { Loss, PlanFile, SaveOutcome }
import ./plan_text { saved_form }
import ./report { Paragraph, report }
import ./version { Version }
import ./voting { Bloc, Members }

// What a title that's being typed is for. The numbers are rows of the outline.
pub type Purpose = motion | amend(Size) | rename(Size)

pub data TitleForm { purpose: Purpose, title: Text = "" }

// `row` is the bloc that's being edited, or none for a new one.
pub data BlocForm { row: Size? = none, name: Text = "", members: Text = "", ranking: Text = "" }

// What follows a save, if it succeeds.
pub type AfterSave = stay | quit

pub data NameForm { then: AfterSave, name: Text = "" }

pub data SaveRequest { path: Path, then: AfterSave }

pub type Dialog =
  | title(TitleForm)
  | bloc(BlocForm)
  | file_name(NameForm)
  | replace(SaveRequest, Loss)
  | help
  | quit

pub type App {
  pub readonly plan: Plan,
  // The view runs several times for each key, so the report is only worked out after a change.
  pub readonly report: Frozen<List<Paragraph>>,
  pub readonly file: PlanFile?,
  // The plan that was last opened or saved, as a save would write it. That may not be what's in
  // `PlanFile.contents`, since a file can have its own spelling, or a report below the plan. It's
  // kept as text, since two rankings can number their places differently and mean the same.
  last_saved: Frozen<Text>,
  pub readonly is_unsaved: Bool = false,
  // The plan before each change, with the latest last.
  history: List<Frozen<Plan>> = [],
  pub selected_row: Size = 0,
  pub selected_bloc: Size = 0,
  pub dialog: Dialog? = none,
  // Says why the last key did nothing, or what else it did.
  pub notice: Text = "",
}
  // The report is never out of date.
  claim @report.value == report(@plan)
  // Nor is the word "unsaved".
  claim @is_unsaved == (saved_form(@plan) != @last_saved.value)

pub fn App.new(take plan: Plan = Plan.new(), take file: PlanFile? = none) -> App {
  App { report: Frozen.of(report(plan)), last_saved: Frozen.of(saved_form(plan)), plan, file }
}

// Every change to the plan goes through here, so that it can be undone.
fn App.adopt(edit self, take plan: Plan) {
  if plan == @plan { return }
  @history.push(Frozen.of(@plan))
  @show(plan)
}

fn App.show(edit self, take plan: Plan) {
  @selected_row = min(@selected_row, max(plan.outline.lines.size - 1, 0))
  @selected_bloc = min(@selected_bloc, max(plan.blocs.size - 1, 0))
  @report = Frozen.of(report(plan))
  @is_unsaved = saved_form(plan) != @last_saved.value
  @plan = plan
}

pub fn App.undo(edit self) {
  earlier = @history.pop() else return @notice.add("There's nothing to undo.")
  selected = @plan.outline.lines.get(@selected_row)?.version
  @show(earlier.value)
  if selected is some(version) {
    @selected_row = @plan.outline.row_of(version) else @selected_row
  }
}

// Once a save has succeeded, `path` is the plan's file.
pub fn App.save(edit self, path: Path, may_replace: Bool) -> SaveOutcome {
  claim identical(@plan, old @plan) and identical(@history, old @history)
  claim before plan_file.save(_, text, _, _) { text == saved_form(old @plan) }
  claim (result is :saved(_))
    == any plan_file.save(_, _, _, _) returned outcome { outcome is :saved(_) }
  claim if result is :saved(_) {
    not @is_unsaved
  } else {
    identical(@file, old @file) and identical(@last_saved, old @last_saved)
  }

  text = saved_form(@plan)
  outcome = plan_file.save(path, text, @file, may_replace)
  if outcome is :saved(file) {
    @file = file
    @last_saved = Frozen.of(text)
    @is_unsaved = false
  }

  outcome
}

fn App.select(edit self, version: Version) {
  @selected_row = @plan.outline.row_of(version) else panic("{version} isn't in the outline")
}

pub fn App.selected_version(self) -> Version { @plan.outline.lines[@selected_row].version }

pub fn App.ask_for_title(edit self, purpose: Purpose) {
  title = if purpose is :rename(row) { @plan.title(@plan.outline.lines[row].version) } else { "" }
  @dialog = :title(TitleForm { purpose, title })
}

pub fn App.submit_title(edit self) {
  some(:title(form)) = @dialog else panic("the form isn't open")
  title = read_name(form.title) else return @notice.add("Type a title first.")

  var plan = copy @plan
  version = match form.purpose {
    :motion => plan.add_version(title)
    :amend(row) => plan.add_version(title, parent: row)
    :rename(row) => {
      plan.retitle(row, title)
      plan.outline.lines[row].version
    }
  }

  // Otherwise the plan could be saved, but never opened.
  if not version.fits_in_file() { return @notice.add("Every letter up to ZZZ is taken.") }

  is_new = form.purpose is not :rename(_)
  @dialog = none
  @adopt(plan)
  @select(version)
  if is_new and not @plan.blocs.is_empty() {
    @notice = "Every bloc puts {version} last until you add it to their rankings."
  }
}

pub fn App.remove_version(edit self) {
  var plan = copy @plan
  plan.remove_version(@selected_row)
  @adopt(plan)
}

table obstacle(move: Move) -> Str {
  :earlier => "already comes first at its level"
  :later   => "already comes last at its level"
  :nest    => "has nothing above it at its level to amend"
  :unnest  => "is already a motion"
}

pub fn App.move_version(edit self, move: Move) {
  claim has_same_versions(@plan.outline, (old @plan).outline)

  version = @selected_version()
  var plan = copy @plan
  if not plan.move(@selected_row, move) { return @notice.add("{version} {obstacle(move)}.") }

  @adopt(plan)
  @select(version)
}

// Shows how a chair could arrange the votes for the selected version to win.
pub fn App.make_winner(edit self) {
  claim has_same_versions(@plan.outline, (old @plan).outline)
  claim identical(@plan.blocs, (old @plan).blocs)
  claim @plan.outline.first_motion() == (old @plan).outline.first_motion()

  // The version wins afterwards, unless no outline with this first motion would do.
  claim play(@plan.outline, @plan.blocs)?.winner == (old self).selected_version()
    or cannot_win(@plan.blocs, @plan.outline.lines, (old self).selected_version())

  version = @selected_version()
  winner = play(@plan.outline, @plan.blocs)?.winner else panic("the outline is empty")
  if winner == version { return @notice.add("{version} already wins in this order.") }

  var plan = copy @plan
  if not plan.arrange_for(version) {
    if not contenders(@plan.outline, winner, @plan.blocs).has(version) {
      return @notice.add("{version} can't win in any order.")
    }

    standing = @plan.outline.lines[0].version
    return @notice.add("{version} can't win while {standing} is the standing text.")
  }

  @adopt(plan)
  @select(version)
  @notice = "{version} wins in this order. Press u to go back to yours."
}

pub fn App.load_example(edit self) { @adopt(Plan.example()) }

pub fn App.edit_bloc(edit self) {
  bloc = @plan.blocs[@selected_bloc]
  @dialog = :bloc(BlocForm {
    row: @selected_bloc,
    name: bloc.name,
    members: "{bloc.members}",
    ranking: "{bloc.ranking}",
  })
}

// Fails with the first field that's wrong, and leaves the form open.
pub fn App.submit_bloc(edit self) {
  some(:bloc(form)) = @dialog else panic("the form isn't open")
  bloc = read_bloc(form.name, form.members, form.ranking, @plan.outline.versions())
  var plan = copy @plan
  if form.row is some(row) {
    plan.replace_bloc(row, Bloc { ..bloc, is_present: plan.blocs[row].is_present })
  } else {
    @selected_bloc = plan.blocs.size
    plan.add_bloc(bloc)
  }

  @dialog = none
  @adopt(plan)
}

pub fn App.remove_bloc(edit self) {
  var plan = copy @plan
  plan.remove_bloc(@selected_bloc)
  @adopt(plan)
}

pub fn App.toggle_presence(edit self) {
  var plan = copy @plan
  bloc = @plan.blocs[@selected_bloc]
  plan.replace_bloc(@selected_bloc, Bloc { ..bloc, is_present: not bloc.is_present })
  @adopt(plan)
}

pub fn App.resize_bloc(edit self, change: Int) {
  bloc = @plan.blocs[@selected_bloc]
  total = bloc.members.checked_add(change) else return @notice.add(bad_members().message)
  members = Members.of(total)
    else return @notice.add("A bloc needs a member. Press Space to mark it absent.")
  var plan = copy @plan
  plan.replace_bloc(@selected_bloc, Bloc { ..bloc, members })
  @adopt(plan)
}
