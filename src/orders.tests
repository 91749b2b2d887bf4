import ./helpers { SampleBloc, a, b, bloc, blocs_of, c, d, divided_board, first_versions }
import ./helpers { outline_after, outline_of, written }
import ./outline { Move }

fn winner_under(outline: Outline, blocs: [Bloc]) -> Version {
  play(outline, blocs)?.winner else panic("the outline is empty")
}

fn could_win(outline: Outline, blocs: [Bloc]) -> Set<Version> {
  possible_winners(outline, winner_under(outline, blocs), blocs)
}

test "any version in a circle at the top could win, but not one that they all beat" {
  expect could_win(outline_of("D A B C"), divided_board()) == Set.of([a, b, c])
  expect winning_order(outline_of("A B C D"), d, divided_board()) is none
}

test "a circle among the losers doesn't make the order matter" {
  blocs = [bloc(1, "D A B C"), bloc(1, "D B C A"), bloc(1, "D C A B")]
  expect could_win(outline_of("A B C D"), blocs) == Set.of([d])
}

test "a tie at the top makes the order matter, though nothing beats the winner" {
  expect could_win(outline_of("A B C"), [bloc(2, "A B"), bloc(2, "B A")]) == Set.of([a, b])
}

test "a winning order has another version remove the one that would beat the favorite" {
  order = winning_order(outline_of("A B C D"), a, divided_board()) else panic("A can win")
  expect written(order) == "A .B ..C .D"
}

// Adds the winner of every outline that begins with `start` and goes on with the unplaced versions.
fn add_winners(start: Outline, unplaced: [Version], blocs: [Bloc], edit winners: Set<Version>) {
  if unplaced.is_empty() { return winners.add(winner_under(start, blocs)) }

  deepest = if start.lines.last() is some(line) { line.depth + 1 } else { 0 }
  for next in unplaced {
    for depth in 0..=deepest {
      var longer = copy start
      longer.add(next, start.lines.find_last_where(line => line.depth == depth - 1))
      add_winners(longer, unplaced.filter(version => version != next), blocs, edit winners)
    }
  }
}

test "the possible winners are those of all 336 outlines of four" (samples: [SampleBloc; 4]) {
  blocs = blocs_of(samples)
  var winners = Set<Version>()
  add_winners(Outline.new(), first_versions(4), blocs, edit winners)
  expect could_win(outline_of("C A .D B"), blocs) == winners
}

test "each possible winner has a winning order" (
  moves: List<(u8, Move)>,
  samples: List<SampleBloc>,
) {
  blocs = blocs_of(samples) + if each(false, true) { divided_board() } else { [] }
  named = could_win(outline_after(moves), blocs)
  for favorite in first_versions(5) {
    found = winning_order(outline_after(moves), favorite, blocs)
    expect (found is not none) == named.has(favorite)
    if found is some(order) {
      expect winner_under(order, blocs) == favorite and order.versions() == first_versions(5)
    }
  }
}
