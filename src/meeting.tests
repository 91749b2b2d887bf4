import ./helpers { SampleBloc, a, b, bloc, blocs_of, c, divided_board, first_versions }
import ./helpers { outline_after, outline_of }
import ./models { model_tally }
import ./outline { Move }

fn played(text: Str, blocs: [Bloc]) -> Meeting {
  play(outline_of(text), blocs) else panic("the outline is empty")
}

fn pairs(votes: [Vote]) -> Text {
  votes.map(vote => "{vote.proposed}/{vote.standing}").join(" ")
}

test "each motion is put against the one that stands" {
  meeting = played("A B C", divided_board())
  expect pairs(meeting.votes) == "B/A C/A" and meeting.winner == c
  expect meeting.votes[1].tally == Tally { in_favor: 5, against: 4 }
}

test "amendments are settled before the text that they amend is put" {
  meeting = played("A B .C", divided_board())
  expect pairs(meeting.votes) == "C/B B/A" and meeting.winner == a
  expect pairs(played("A .B ..C .D E", [bloc(1, "E D C B A")]).votes) == "C/B C/A D/C E/D"
}

test "a tie keeps the standing text, even if that began as an amendment" {
  expect played("A B", [bloc(2, "A"), bloc(2, "B")]).winner == a
  expect played("B A", [bloc(2, "A"), bloc(2, "B")]).winner == b
  expect played("A .B C", [bloc(2, "B C A"), bloc(2, "C B A")]).winner == b
  expect played("C .A B", []).winner == c
}

test "one version wins without a vote, and an empty outline has no winner" {
  expect played("B", divided_board()) == Meeting { votes: [], winner: b }
  expect play(Outline.new(), divided_board()) is none
}

test "the winner is compared with every rival, including one that it never met" {
  votes = challenges(first_versions(3), c, divided_board())
  expect pairs(votes) == "A/C B/C"
  expect votes[1].tally == Tally { in_favor: 7, against: 2 }
}

// A slow model, which reads the outline as a tree. Returns what survives of the first line, after
// the rest have been put against it.
fn model_survivor(lines: [Line], samples: [SampleBloc], edit votes: List<Vote>) -> Version {
  var standing = lines[0].version, start = 1
  while start < lines.size {
    var end = start + 1
    while end < lines.size and lines[end].depth > lines[start].depth { end += 1 }
    proposed = model_survivor(lines[start..end], samples, edit votes)
    tally = model_tally(samples, proposed, standing)
    votes.push(Vote { proposed, standing, tally })
    if tally.in_favor > tally.against { standing = proposed }
    start = end
  }

  standing
}

test "the votes match a slow model's" (moves: List<(u8, Move)>, samples: List<SampleBloc>) {
  outline = outline_after(moves)
  var votes = List<Vote>()
  winner = model_survivor(outline.lines, samples, edit votes)
  expect play(outline, blocs_of(samples)) == Meeting { votes, winner }
}
