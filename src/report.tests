import random
import ./helpers { SampleBloc, bloc, blocs_of, divided_board, divided_samples, first_versions }
import ./models { model_tally }
import ./outline { Move }
import ./ranking { Ranking }
import ./voting { Bloc, count_votes }

// Returns a plan of motions whose titles are "a", "b" and so on.
fn plan_of(motions: Size, blocs: [Bloc]) -> Plan {
  var plan = Plan.new()
  for version in first_versions(motions) { _ = plan.add_version("{version}".lower_ascii()) }
  for each_bloc in blocs { plan.add_bloc(each_bloc) }
  plan
}

test "the report for a divided board" {
  expect printed(plan_of(3, divided_board())) == """
    Outline
      A (a)
      B (b)
      C (c)

    Blocs
      Bloc (4 members): A > B > C
      Bloc (3 members): B > C > A
      Bloc (2 members): C > A > B

    Result
      C (c) wins.
      The order of voting decides the result: A, B or C could win.
      B (b) would beat C head to head: 7 for, 2 against, 0 abstaining.
      Some majorities are circular, as listed below.

    Agenda, with 9 members taking part
      1. Replace A (a) with B (b)?
         3 for, 6 against, 0 abstaining. Defeated, so A stands.
      2. Replace A (a) with C (c)?
         5 for, 4 against, 0 abstaining. Carried, so C replaces A.

    Each rival against the winner
      A (a) loses to C: 4 for, 5 against, 0 abstaining.
      B (b) beats C: 7 for, 2 against, 0 abstaining.

    Circular majorities
      A beats B by 6 to 3, B beats C by 7 to 2 and C beats A by 5 to 4.

    """
}

test "a version that beats all the others is safe from the order" {
  text = printed(plan_of(3, [bloc(1, "B")]))
  expect text.contains("The order of voting doesn't matter: B beats every rival.")
  expect text.contains("Bloc (1 member): B > rest") and text.contains("with 1 member taking")
  expect not text.contains("would beat") and not text.contains("ircular")
}

test "a tie keeps the standing text, and the report says what another text would do" {
  text = printed(plan_of(2, [bloc(2, "A"), bloc(2, "B"), bloc(1, "")]))
  expect text.contains("2 for, 2 against, 1 abstaining. Tied, so A stands.")
  expect text.contains("were standing, B could win too.") and text.contains("B (b) ties with A")
  expect text.contains("Bloc (1 member): no preferences") and not text.contains("would beat")
}

test "the report says if nobody is taking part" {
  text = printed(plan_of(2, [Bloc { ..bloc(3, "B A"), is_present: false }]))
  expect text.contains("Bloc (3 members, absent): B > A")
  expect text.contains("A (a) wins.\n  Nobody is taking part")
}

test "one version is unopposed, and an empty plan prints nothing" {
  expect printed(plan_of(1, [])) == "Outline\n  A (a)\n\nResult\n  A (a) wins unopposed.\n"
  expect printed(Plan.new()) == ""
}

test "amendments are indented in the printed outline" {
  expect printed(Plan.example()).contains("\n  B (Pay maintainers)\n    C (Cap each grant)\n")
}

test "a title can't send commands to the terminal or add a line" {
  var plan = plan_of(1, [])
  plan.retitle(0, "x\x1b[2J\ny")
  expect printed(plan).contains("A (x�[2J�y) wins")
}

test "each rival that beats the winner is named" (
  moves: List<(u8, Move)>,
  samples: List<SampleBloc>,
) {
  var plan = plan_of(5, blocs_of(samples) + if each(false, true) { divided_board() } else { [] })
  for (choice, move) in moves { _ = plan.move(Int(choice) % 5, move) }
  text = printed(plan)
  winner = first_versions(5).first_where(version => text.contains("{named(plan, version)} wins."))
    else panic("the report has no winner")

  var is_unrivaled = true, is_unbeaten = true
  for rival in first_versions(5).filter(version => version != winner) {
    tally = count_votes(plan.blocs, rival, winner)
    sentence = "{named(plan, rival)} would beat {winner} head to head: {tally}."
    expect text.contains(sentence) == (tally.in_favor > tally.against)
    if tally.in_favor >= tally.against { is_unrivaled = false }
    if tally.in_favor > tally.against { is_unbeaten = false }
  }

  holds_on_ties = is_unbeaten and not is_unrivaled and plan.outline.lines[0].version == winner
  expect text.contains("doesn't matter: {winner} beats every rival.") == is_unrivaled
  expect text.contains("doesn't matter: {winner} is the standing text, and no") == holds_on_ties
  expect text.contains("decides the result") != (is_unrivaled or holds_on_ties)
}

fn lettered(letter: Str) -> Version { Version { number: Int(letter[0] - 'A') } }

test "each circle that's printed closes, and has a model's counts" (extra: [SampleBloc; 3]) {
  samples = divided_samples + extra.first_items(each(0..=3))
  text = printed(plan_of(5, blocs_of(samples)))
  (_, circles) = text.cut_text("Circular majorities\n")
  expect text.contains("Some majorities are circular") == (circles is not none)
  for line in (circles else "").lines() {
    steps = line.trim_suffix(".").replace(" and ", ", ").split(',').map(step => "{step.trim()}")
    for at, step in steps {
      (winner, loser) = (lettered(step), lettered(steps[(at + 1) % steps.size]))
      tally = model_tally(samples, winner, loser)
      expect step == "{winner} beats {loser} by {tally.in_favor} to {tally.against}"
      expect tally.in_favor > tally.against
    }
  }
}

// Returns the printed lines under "Circular majorities", without their two spaces.
fn circle_lines(plan: Plan) -> List<Text> {
  text = printed(plan)
  (_, list) = text.cut_text("\nCircular majorities\n")
  (list else "").lines().map(line => "{line.strip_prefix("  ") else panic("it isn't indented")}")
}

test "the example's circles are the same in any order of voting" {
  var plan = Plan.example()
  match each("as it is", "for B", "with D first") {
    "for B" => expect plan.arrange_for(lettered("B"))
    "with D first" => expect plan.move(3, :earlier) and plan.move(1, :earlier)
    else => {}
  }

  expect circle_lines(plan) == [
    "A beats B by 10 to 5, B beats D by 9 to 6 and D beats A by 11 to 4.",
    "A beats B by 10 to 5, B beats E by 9 to 6 and E beats A by 11 to 4.",
    "A beats C by 8 to 5, C beats D by 9 to 6 and D beats A by 11 to 4.",
    "A beats C by 8 to 5, C beats E by 9 to 6 and E beats A by 11 to 4.",
  ]
}

fn example_without(row: Size) -> Plan {
  var plan = Plan.example()
  plan.replace_bloc(row, Bloc { ..plan.blocs[row], is_present: false })
  plan
}

test "an absence leaves the example with one circle, or with none and no heading" {
  expect circle_lines(example_without(2))
    == ["A beats B by 6 to 5, B beats C by 9 to 2 and C beats A by 5 to 4."]
  expect not printed(example_without(0)).contains("ircular")
}

test "a circle is as strong as its smallest margin" {
  blocs = [bloc(5, "A D C B"), bloc(6, "C = D B A"), bloc(3, "C A = B D")]
  expect circle_lines(plan_of(4, blocs)) == [
    "A beats D by 8 to 6, D beats C by 5 to 3 and C beats A by 9 to 5.",
    "A beats D by 8 to 6, D beats B by 11 to 3 and B beats A by 6 to 5.",
  ]
}

test "five circles of three are all listed, and no line follows them" {
  blocs = [bloc(4, "D B A E C"), bloc(3, "C B A D E"), bloc(4, "D C B E A"), bloc(6, "E A C D B")]
  expect circle_lines(plan_of(5, blocs)) == [
    "A beats C by 10 to 7, C beats B by 13 to 4 and B beats A by 11 to 6.",
    "B beats E by 11 to 6, E beats C by 10 to 7 and C beats B by 13 to 4.",
    "A beats D by 9 to 8, D beats B by 14 to 3 and B beats A by 11 to 6.",
    "A beats D by 9 to 8, D beats E by 11 to 6 and E beats A by 10 to 7.",
    "C beats D by 9 to 8, D beats E by 11 to 6 and E beats C by 10 to 7.",
  ]
}

test "the weakest of six circles is left out, and counted" {
  blocs = [
    bloc(5, "E A F B D C"),
    bloc(3, "D A E B C F"),
    bloc(5, "A C B F D E"),
    bloc(4, "D C B E F A"),
  ]
  expect circle_lines(plan_of(6, blocs)) == [
    "C beats F by 12 to 5, F beats D by 10 to 7 and D beats C by 12 to 5.",
    "D beats E by 12 to 5, E beats F by 12 to 5 and F beats D by 10 to 7.",
    "A beats B by 13 to 4, B beats E by 9 to 8 and E beats A by 9 to 8.",
    "A beats C by 13 to 4, C beats E by 9 to 8 and E beats A by 9 to 8.",
    "A beats D by 10 to 7, D beats E by 12 to 5 and E beats A by 9 to 8.",
    "There is 1 more circle of three.",
  ]
}

test "the three weakest of eight circles are left out, and counted" {
  blocs = [
    bloc(2, "D A B F C E"),
    bloc(4, "F A E C B D"),
    bloc(3, "C F A E D B"),
    bloc(6, "E B C D F A"),
  ]
  expect circle_lines(plan_of(6, blocs)) == [
    "A beats E by 9 to 6, E beats C by 10 to 5 and C beats A by 9 to 6.",
    "C beats F by 9 to 6, F beats E by 9 to 6 and E beats C by 10 to 5.",
    "A beats B by 9 to 6, B beats C by 8 to 7 and C beats A by 9 to 6.",
    "A beats B by 9 to 6, B beats D by 10 to 5 and D beats A by 8 to 7.",
    "A beats B by 9 to 6, B beats F by 8 to 7 and F beats A by 13 to 2.",
    "There are 3 more circles of three.",
  ]
}

test "Z comes before AA, whatever the outline's order" {
  file = """
    Outline
      AA (aa)
      Z (z)
      C (c)
      B (b)
    Blocs
      One (1 member): B > Z = AA > C
      Two (1 member): Z = AA > C > B
      Three (1 member): C > B > Z = AA
    """
  expect circle_lines(plan_text.parse(file)) == [
    "B beats Z by 2 to 1, Z beats C by 2 to 1 and C beats B by 2 to 1.",
    "B beats AA by 2 to 1, AA beats C by 2 to 1 and C beats B by 2 to 1.",
  ]
}

test "the report still gives a circle when ties leave no circle of three" {
  plan = plan_of(4, ["A B C D", "B C D A", "C D A B", "D A B C"].map(ranking => bloc(1, ranking)))
  expect printed(plan).contains("Some majorities are circular, as listed below.")
  expect circle_lines(plan)
    == ["A beats B by 3 to 1, B beats C by 3 to 1, C beats D by 3 to 1 and D beats A by 3 to 1."]
}

// A slow model of the list, as README.md describes it. It tries every three letters.
fn model_circle_lines(versions: [Version], blocs: [Bloc]) -> List<Text> {
  var circles = List<(i128, Text)>()
  for at, first in versions {
    for second in versions[at + 1..] {
      for third in versions[at + 1..] {
        steps = [(first, second), (second, third), (third, first)].map(
          ((winner, loser)) => (winner, loser, count_votes(blocs, winner, loser))
        )
        margins = steps.map(((_, _, tally)) => tally.in_favor - tally.against).sorted()
        words = steps.map(((winner, loser, tally)) => {
          "{winner} beats {loser} by {tally.in_favor} to {tally.against}"
        })

        if margins[0] > 0 {
          circles.push((margins[0], "{words[0]}, {words[1]} and {words[2]}."))
        }
      }
    }
  }

  var lines = circles.sorted_by(circle => -circle.0).first_items(5).map(circle => circle.1)
  if circles.size == 6 { lines.push("There is 1 more circle of three.") }
  if circles.size > 6 {
    lines.push("There are {circles.size - 5} more circles of three.")
  }

  lines
}

test "the list of circles is a model's" (seed: u64, moves: [(u8, Move); 4]) {
  var rng = random.new(seed)
  versions = first_versions(4 + rng.below(10))
  blocs = List.filled_by(3 + rng.below(4), _ => Bloc {
    name: "Bloc",
    members: 2 + rng.below(3),
    ranking: Ranking { places: Map.of(versions, version => (version, rng.below(12))) },
    is_present: rng.below(8) > 0,
  })

  var plan = plan_of(versions.size, blocs)
  for (choice, move) in moves { _ = plan.move(Int(choice) % versions.size, move) }
  lines = circle_lines(plan)
  model = model_circle_lines(versions, blocs)

  // The model knows nothing of the longer circle that stands in when there's none of three.
  is_longer_circle = lines is [only] and only.count(" beats ") > 3
  expect model == if is_longer_circle { [] } else { lines }
}

test "a large number of circles is written like the votes, without commas" {
  groups = first_versions(33).chunks(11).map(group => group.map(one => "{one}").join(" = "))
  blocs = List.filled_by(3, at => {
    ranking = Ranking.parse("{groups[at]} > {groups[(at + 1) % 3]}", first_versions(33))
    Bloc { name: "Bloc", members: 1, ranking }
  })

  expect circle_lines(plan_of(33, blocs))[5] == "There are 1326 more circles of three."
}
