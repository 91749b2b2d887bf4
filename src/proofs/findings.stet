// What follows from `examine`'s claims about who could win. README.md calls these proved, so keep
// each one, though no code calls it.
part of findings

// Each version that's said to be able to win really can. `winning_order` finds it an outline of the
// same versions, with the same first motion, under which it wins.
pub proof fn each_named_version_can_win(outline: Outline, blocs: [Bloc], favorite: Version) {
  claim if examine(outline, blocs) returns some(found) and found.possible_winners.has(favorite) {
    if winning_order(outline, outline.lines[0].version, favorite, blocs) returns answer {
      answer is some(order)
        and has_same_versions(order, outline)
        and order.first_motion() == outline.first_motion()
        and play(order, blocs)?.winner == favorite
    }
  }
}

// So can each that's said to need another standing text, once it's the standing text itself.
pub proof fn each_other_version_can_win(outline: Outline, blocs: [Bloc], favorite: Version) {
  claim if examine(outline, blocs) returns some(found)
      and found.winners_under_other_text.has(favorite) {
    if winning_order(outline, favorite, favorite, blocs) returns answer {
      answer is some(order)
        and has_same_versions(order, outline)
        and play(order, blocs)?.winner == favorite
    }
  }
}

// Each version that wins under some outline of the same versions is named. If that outline has the
// same first motion, it's on the first list, and isn't said to need another standing text.
pub proof fn each_winner_is_named(outline: Outline, other: Outline, blocs: [Bloc]) {
  require has_same_versions(outline, other)

  claim if examine(outline, blocs) returns some(found)
      and play(other, blocs) returns some(meeting) {
    found.possible_winners.has(meeting.winner) or found.winners_under_other_text.has(meeting.winner)
  }

  claim if other.first_motion() == outline.first_motion()
      and examine(outline, blocs) returns some(found)
      and play(other, blocs) returns some(meeting) {
    found.possible_winners.has(meeting.winner)
      and not found.winners_under_other_text.has(meeting.winner)
  }

  no_order_elects_another(outline, other, blocs)
  only_a_successor_wins(outline, other, blocs)
}

// The chair is warned when the list has two or more. That's just when another version is on it.
pub proof fn warning_means_another_could_win(outline: Outline, blocs: [Bloc]) {
  claim if examine(outline, blocs) returns some(found) {
    (found.possible_winners.size > 1)
      == any version in found.possible_winners { version != found.meeting.winner }
  }

  each_winner_is_named(outline, outline, blocs)
}

// When she isn't warned, no rival beats the winner, and one only ties with it if it's the standing
// text.
pub proof fn reassurance_is_true(outline: Outline, blocs: [Bloc], rival: Version) {
  require times_listed(outline.lines, rival) > 0

  claim if examine(outline, blocs) returns some(found) and found.possible_winners.size <= 1 {
    winner = found.meeting.winner
    rival == winner
      or beats(blocs, winner, rival)
      or outline.first_motion() == winner and not beats(blocs, rival, winner)
  }

  each_winner_is_named(outline, outline, blocs)
  only_a_successor_wins(outline, outline, blocs)
  found = examine(outline, blocs) else return
  if found.possible_winners.size > 1 { return }
  (first, winner) = (outline.lines[0].version, found.meeting.winner)
  (contending, succeeding) = (contenders(outline, winner, blocs), successors(outline, first, blocs))
  prove contending.has(winner) and succeeding.has(winner)
  prove every line in outline.lines {
    if contending.has(line.version) and succeeding.has(line.version) { line.version == winner }
  }

  prove any line in outline.lines { line.version == rival }
  if rival == winner or beats(blocs, winner, rival) { return }
  prove contending.has(rival) and not succeeding.has(rival)
  prove not beats(blocs, rival, winner) and not beats(blocs, rival, first)
  prove contending.has(first)
}
