import ./findings { Findings, examine }
import ./helpers { SampleBloc, a, b, bloc, blocs_of, c, d, divided_board, first_versions }
import ./helpers { outline_after, outline_of, written }
import ./outline { Move }

fn winner_under(outline: Outline, blocs: [Bloc]) -> Version {
  play(outline, blocs)?.winner else panic("the outline is empty")
}

fn findings_for(outline: Outline, blocs: [Bloc]) -> Findings {
  examine(outline, blocs) else panic("the outline is empty")
}

fn could_win(outline: Outline, blocs: [Bloc]) -> Set<Version> {
  Set.of(findings_for(outline, blocs).possible_winners)
}

test "any version in a circle at the top could win, but not one that they all beat" {
  expect could_win(outline_of("D A B C"), divided_board()) == Set.of([a, b, c])
  expect winning_order(outline_of("A B C D"), each(a, d), d, divided_board()) is none
}

test "a circle among the losers doesn't make the order matter" {
  blocs = [bloc(1, "D A B C"), bloc(1, "D B C A"), bloc(1, "D C A B")]
  expect could_win(outline_of("A B C D"), blocs) == Set.of([d])
}

test "a tie at the top makes the order matter only if the standing text can be replaced" {
  blocs = [bloc(2, "A B"), bloc(2, "B A")]
  expect could_win(outline_of("C A B"), blocs) == Set.of([a, b])
  expect could_win(outline_of("A B C"), blocs) == Set.of([a])
  expect findings_for(outline_of("A B C"), blocs).winners_under_other_text == [b]
}

test "a winning order has another version remove the one that would beat the favorite" {
  order = winning_order(outline_of("A B C D"), a, a, divided_board()) else panic("A can win")
  expect written(order) == "A .B ..C .D"
}

test "a winning order has the standing text replaced by one that the favorite beats" {
  order = winning_order(outline_of("A B C D"), a, b, divided_board()) else panic("B can win")
  expect written(order) == "A .D C B"
}

// Adds the winner of every outline that begins with `start` and goes on with the unplaced versions.
fn add_winners(start: Outline, unplaced: [Version], blocs: [Bloc], edit winners: Set<Version>) {
  if unplaced.is_empty() { return winners.add(winner_under(start, blocs)) }

  deepest = if start.lines.last() is some(line) { line.depth + 1 } else { 0 }
  for next in unplaced {
    for depth in 0..=deepest {
      var longer = copy start
      longer.add(next, start.lines.find_last_where(line => line.depth == depth - 1))
      add_winners(longer, unplaced.filter(version => version != next), blocs, edit winners)
    }
  }
}

test "the two lists have the winners of all 336 outlines of four" (samples: [SampleBloc; 4]) {
  blocs = blocs_of(samples)
  var same_text = Set<Version>(), other_text = Set<Version>()
  for first in first_versions(4) {
    edit winners = if first == c { same_text } else { other_text }
    others = first_versions(4).filter(version => version != first)
    add_winners(outline_of("{first}"), others, blocs, edit winners)
  }

  found = findings_for(outline_of("C A .D B"), blocs)
  expect Set.of(found.possible_winners) == same_text
  expect Set.of(found.winners_under_other_text) == other_text.difference(same_text)
}

test "each possible winner has a winning order" (
  moves: List<(u8, Move)>,
  samples: List<SampleBloc>,
) {
  blocs = blocs_of(samples) + if each(false, true) { divided_board() } else { [] }
  given = outline_after(moves)
  first = given.lines[0].version
  named = could_win(given, blocs)
  for favorite in first_versions(5) {
    found = winning_order(given, first, favorite, blocs)
    expect (found is not none) == named.has(favorite)
    if found is some(order) {
      expect winner_under(order, blocs) == favorite and order.versions() == first_versions(5)
      expect order.first_motion() == first
    }
  }
}
