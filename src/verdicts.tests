// Types in boards, and checks what the screen says about who could win, and what w does.
import system { FakeDisk }
import ./app { App }
import ./helpers { SampleBloc, a, b, c, divided_samples, first_versions }
import ./models { model_could_replace_a, model_could_win, model_list, model_tally }
import ./plan { Plan }
import ./plan_text
import ./report
import ./trial { Trial, after }
import ./typing { down, keys_for_bloc, keys_for_board, keys_for_samples, up }
import ./version { Version }

with Fs, Disk, FileInfo, FileControl = FakeDisk.new()

test "the screen says who could win, and who would beat the winner by how much" {
  shown = Trial.new(App.new(), "x", (each(36, 80, 200), 24)).report_words()
  expect shown.starts_with(
    "Result E (Security work only) wins. "
      + "The order of voting decides the result: A, B, C, D or E could win. "
      + "B (Pay maintainers) would beat E head to head: 9 for, 6 against, 0 abstaining. "
      + "C (Cap each grant) would beat E head to head: 9 for, 6 against, 0 abstaining. "
      + "Some majorities are circular, as listed below."
  )
}

test "the warnings leave the screen when the board agrees, and come back with undo" {
  agreed = "x" + keys_for_bloc("All", "99", "c")
  shown = after(agreed).report_words()
  expect shown.contains("The order of voting doesn't matter: C beats every rival.")
  expect not shown.contains("would beat") and not shown.contains("could win")
  expect after("{agreed}u").report_words() == after("x").report_words()
}

test "for any board that's typed in, the screen warns as a model does" (typed: [SampleBloc; 3]) {
  samples = typed + if each(false, true) { divided_samples } else { [] }
  shown = after(keys_for_samples(samples)).report_words()
  winner = first_versions(5).first_where(version => shown.contains("{version} (x) wins."))
    else panic("the screen shows no winner")

  for rival in first_versions(5) {
    tally = model_tally(samples, rival, winner)
    counts = "{tally.in_favor} for, {tally.against} against, {tally.abstaining} abstaining"
    if tally.in_favor > tally.against {
      expect shown.contains("{rival} (x) would beat {winner} head to head: {counts}.")
    } else {
      expect not shown.contains("{rival} (x) would beat")
    }
  }

  at_all = first_versions(5).filter(one => model_could_win(samples, one))
  named = at_all.filter(one => model_could_replace_a(samples, one))
  others = at_all.filter(one => not named.has(one))
  expect shown.contains("result: {model_list(named)} could win.") == (named.size > 1)
  expect shown.contains("matter: {model_list(named)} beats every rival.") == (at_all.size == 1)
  expect shown.contains("matter: A is the standing text, and no rival beats it.")
    == (named.size == 1 and not others.is_empty())
  expect shown.contains("If another text") != others.is_empty()
  expect shown.contains("were standing, {model_list(others)} could win too.") != others.is_empty()
}

const tied_pair = keys_for_board(2, [(3, "A > B"), (3, "B > A")])
const only_b_beats_a = keys_for_board(3, [(3, "B > A > C"), (3, "C > B > A")])
const c_ties_with_a = keys_for_board(3, [(3, "C > B > A"), (2, "A > C > B"), (1, "B > A > C")])
const both_beat_a = keys_for_board(3, [(3, "B > C > A"), (3, "C > B > A")])

// Returns whether the result is just these lines, both on the screen and in print.
fn Trial.has_result(self, lines: [Str]) -> Bool {
  @report_words().starts_with("Result {lines.join(" ")} Agenda")
    and report.printed(@app.plan).contains("Result\n  {lines.join("\n  ")}\n\nAgenda")
}

test "a tie with the standing text doesn't make the order matter" {
  expect after(tied_pair).has_result([
    "A (x) wins.",
    "The order of voting doesn't matter: A is the standing text, and no rival beats it.",
    "If another text were standing, B could win too.",
  ])

  expect after(keys_for_board(3, [])).has_result([
    "A (x) wins.",
    "Nobody is taking part, so every vote is a tie.",
    "The order of voting doesn't matter: A is the standing text, and no rival beats it.",
    "If another text were standing, B or C could win too.",
  ])
}

test "the report follows when the chair changes the standing text" {
  expect after("{tied_pair}{down}[").has_result([
    "B (x) wins.",
    "The order of voting doesn't matter: B is the standing text, and no rival beats it.",
    "If another text were standing, A could win too.",
  ])

  expect after("{both_beat_a}d").has_result([
    "B (x) wins.",
    "The order of voting doesn't matter: B is the standing text, and no rival beats it.",
    "If another text were standing, C could win too.",
  ])
}

test "the report lists just the versions that could win with this standing text" {
  expect after(only_b_beats_a).has_result([
    "B (x) wins.",
    "The order of voting decides the result: A or B could win.",
    "If another text were standing, C could win too.",
  ])

  expect after(c_ties_with_a)
    .has_result(["C (x) wins.", "The order of voting decides the result: A, B or C could win."])

  expect after(both_beat_a)
    .has_result(["B (x) wins.", "The order of voting decides the result: B or C could win."])
}

test "w arranges for each version of the example to win, and u goes back" {
  row = each(0..4)
  version = Plan.example().outline.lines[row].version
  keys = "x{down.repeat(row)}w"
  expect after(keys).screen.contains("{version} ({Plan.example().title(version)}) wins.")
  expect after("{keys}u").app.plan == Plan.example()
  expect after("{keys}u").app.selected_version() == version
}

test "w leaves the outline alone if the version already wins, or never can" {
  winner = after("x{down.repeat(4)}w")
  expect winner.screen.contains("E already wins") and winner.outline() == "A B .C D .E"
  loser = after("xmLate\rw")
  expect loser.screen.contains("F can't win in any order.") and loser.outline() == "A B .C D .E F"
}

// Selects a version with the arrow keys, and presses w.
fn Trial.press_w_on(edit self, version: Version) {
  row = @app.plan.outline.row_of(version) else panic("{version} isn't in the outline")
  @press("{up.repeat(@app.plan.outline.lines.size)}{down.repeat(row)}w")
}

test "w elects a version that's on the list, and keeps the standing text" {
  (keys, version) = each(
    (only_b_beats_a, a),
    (c_ties_with_a, a),
    (c_ties_with_a, b),
    (c_ties_with_a, c),
    (both_beat_a, c),
  )
  var trial = after(keys)
  trial.press_w_on(version)
  expect trial.app.plan.outline.first_motion() == a and trial.screen.contains("{version} (x) wins.")
}

test "w says whether it's the standing text that stops a version" {
  (keys, version, notice) = each(
    (tied_pair, b, "B can't win while A is the standing text."),
    ("{tied_pair}]", a, "A can't win while B is the standing text."),
    (only_b_beats_a, c, "C can't win while A is the standing text."),
    (both_beat_a, a, "A can't win in any order."),
  )
  var trial = after(keys)
  trial.press_w_on(version)
  expect trial.screen.contains(notice) and trial.app.plan == after(keys).app.plan
}

test "on the example, w goes no deeper than an amendment to an amendment" {
  var trial = after("x")
  for version in [each(first_versions(5)), each(first_versions(5))] {
    trial.press_w_on(version)
    plan = trial.app.plan
    expect trial.screen.contains("{plan_text.named(plan, version)} wins.")
    expect plan.outline.first_motion() == a and plan.outline.lines.all(line => line.depth <= 2)
  }
}

test "for any board that's typed in, w does as a model says" (typed: [SampleBloc; 3], choice: u8) {
  samples = typed + if each(false, true) { divided_samples } else { [] }
  var trial = after(keys_for_samples(samples))
  version = first_versions(5)[Int(choice) % 5]
  trial.press_w_on(version)
  if model_could_win(samples, version) and model_could_replace_a(samples, version) {
    expect trial.screen.contains("{version} (x) wins.") and trial.outline().starts_with("A ")
  } else {
    obstacle = if model_could_win(samples, version) {
      "while A is the standing text"
    } else {
      "in any order"
    }

    expect trial.screen.contains("{version} can't win {obstacle}.")
      and trial.outline() == "A B .C D .E"
  }
}
