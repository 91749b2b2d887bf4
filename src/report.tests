import ./helpers { SampleBloc, bloc, blocs_of, divided_board, first_versions }
import ./helpers { divided_samples, example_file, model_tally }
import ./outline { Move }
import ./voting { count_votes }

// Returns a plan of motions whose titles are "a", "b" and so on.
fn plan_of(motions: Size, blocs: [Bloc]) -> Plan {
  var plan = Plan.new()
  for version in first_versions(motions) { _ = plan.add_version("{version}".lower_ascii()) }
  for each_bloc in blocs { plan.add_bloc(each_bloc) }
  plan
}

test "the report for a divided board" {
  expect printed(plan_of(3, divided_board())) == """
    Outline
      A (a)
      B (b)
      C (c)

    Blocs
      Bloc (4 members): A > B > C
      Bloc (3 members): B > C > A
      Bloc (2 members): C > A > B

    Result
      C (c) wins.
      The order of voting decides the result: A, B or C could win.
      B (b) would beat C head to head: 7 for, 2 against, 0 abstaining.
      Some majorities are circular, as listed below.

    Agenda, with 9 members taking part
      1. Replace A (a) with B (b)?
         3 for, 6 against, 0 abstaining. Defeated, so A stands.
      2. Replace A (a) with C (c)?
         5 for, 4 against, 0 abstaining. Carried, so C replaces A.

    Each rival against the winner
      A (a) loses to C: 4 for, 5 against, 0 abstaining.
      B (b) beats C: 7 for, 2 against, 0 abstaining.

    Circular majorities
      A beats B by 6 to 3, B beats C by 7 to 2 and C beats A by 5 to 4.

    """
}

test "a version that beats all the others is safe from the order" {
  text = printed(plan_of(3, [bloc(1, "B")]))
  expect text.contains("The order of voting doesn't matter: B beats every rival.")
  expect text.contains("Bloc (1 member): B > rest") and text.contains("with 1 member taking")
  expect not text.contains("would beat") and not text.contains("ircular")
}

test "a tie keeps the standing text, and the report says what another text would do" {
  text = printed(plan_of(2, [bloc(2, "A"), bloc(2, "B"), bloc(1, "")]))
  expect text.contains("2 for, 2 against, 1 abstaining. Tied, so A stands.")
  expect text.contains("were standing, B could win too.") and text.contains("B (b) ties with A")
  expect text.contains("Bloc (1 member): no preferences") and not text.contains("would beat")
}

test "the report says if nobody is taking part" {
  text = printed(plan_of(2, [Bloc { ..bloc(3, "B A"), is_present: false }]))
  expect text.contains("Bloc (3 members, absent): B > A")
  expect text.contains("A (a) wins.\n  Nobody is taking part")
}

test "one version is unopposed, and an empty plan prints nothing" {
  expect printed(plan_of(1, [])) == "Outline\n  A (a)\n\nResult\n  A (a) wins unopposed.\n"
  expect printed(Plan.new()) == ""
}

test "a plan is saved as the first two parts of its report" {
  expect saved_form(Plan.example()) == example_file and saved_form(Plan.new()) == ""
  expect printed(Plan.example()).starts_with("{example_file}\nResult\n")
}

test "amendments are indented in the printed outline" {
  expect printed(Plan.example()).contains("\n  B (Pay maintainers)\n    C (Cap each grant)\n")
}

test "a title can't send commands to the terminal or add a line" {
  var plan = plan_of(1, [])
  plan.retitle(0, "x\x1b[2J\ny")
  expect printed(plan).contains("A (x�[2J�y) wins")
}

test "each rival that beats the winner is named" (
  moves: List<(u8, Move)>,
  samples: List<SampleBloc>,
) {
  var plan = plan_of(5, blocs_of(samples) + if each(false, true) { divided_board() } else { [] })
  for (choice, move) in moves { _ = plan.move(Int(choice) % 5, move) }
  text = printed(plan)
  winner = first_versions(5).first_where(version => text.contains("{named(plan, version)} wins."))
    else panic("the report has no winner")

  var is_unrivaled = true, is_unbeaten = true
  for rival in first_versions(5).filter(version => version != winner) {
    tally = count_votes(plan.blocs, rival, winner)
    sentence = "{named(plan, rival)} would beat {winner} head to head: {tally}."
    expect text.contains(sentence) == (tally.in_favor > tally.against)
    if tally.in_favor >= tally.against { is_unrivaled = false }
    if tally.in_favor > tally.against { is_unbeaten = false }
  }

  holds_on_ties = is_unbeaten and not is_unrivaled and plan.outline.lines[0].version == winner
  expect text.contains("doesn't matter: {winner} beats every rival.") == is_unrivaled
  expect text.contains("doesn't matter: {winner} is the standing text, and no") == holds_on_ties
  expect text.contains("decides the result") != (is_unrivaled or holds_on_ties)
}

fn lettered(letter: Str) -> Version { Version { number: Int(letter[0] - 'A') } }

test "each circle that's printed closes, and has a model's counts" (extra: [SampleBloc; 3]) {
  samples = divided_samples + extra.first_items(each(0..=3))
  text = printed(plan_of(5, blocs_of(samples)))
  (_, circles) = text.cut_text("Circular majorities\n")
  expect text.contains("Some majorities are circular") == (circles is not none)
  for line in (circles else "").lines() {
    steps = line.trim_suffix(".").replace(" and ", ", ").split(',').map(step => "{step.trim()}")
    for at, step in steps {
      (winner, loser) = (lettered(step), lettered(steps[(at + 1) % steps.size]))
      tally = model_tally(samples, winner, loser)
      expect step == "{winner} beats {loser} by {tally.in_favor} to {tally.against}"
      expect tally.in_favor > tally.against
    }
  }
}
