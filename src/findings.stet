// Everything that the report has to say about an outline, before it's put into words.
import ./circle_rules { goes_round, is_real }
import ./circles { Circles, find_circles }
import ./meeting { Meeting, Vote, challenges, play }
import ./orders { cannot_win, contenders, loses_under_every_text, no_order_elects_another }
import ./orders { only_a_successor_wins, successors, winning_order }
import ./outline { Outline, has_same_versions, times_listed }
import ./version { Version }
import ./voting { Bloc, beats, is_true_count }

pub data Findings {
  meeting: Meeting,
  // Each other version, as if it were proposed against the winner.
  challenges: List<Vote>,
  // The challenges that would carry.
  upsets: List<Vote>,
  // The versions that win under some outline with the same first motion, which include the winner.
  possible_winners: List<Version>,
  // The versions that win only under outlines with another first motion.
  winners_under_other_text: List<Version>,
  circles: Circles,
}

// Returns none for an empty outline.
pub fn examine(outline: Outline, blocs: [Bloc]) -> Findings? {
  claim result?.meeting == play(outline, blocs)

  // The winner is compared with every rival.
  claim if result is some(found) {
    every line in outline.lines {
      line.version == found.meeting.winner
        or any vote in found.challenges { vote.proposed == line.version }
    }
  }

  claim if result is some(found) {
    every vote in found.challenges {
      vote.standing == found.meeting.winner
        and is_true_count(blocs, vote.proposed, vote.standing, vote.tally)
    }
  }

  claim if result is some(found) { found.challenges.is_empty() == (outline.lines.size == 1) }

  // Every version that would beat the winner is named.
  claim if result is some(found) {
    every line in outline.lines {
      if beats(blocs, line.version, found.meeting.winner) {
        any upset in found.upsets { upset.proposed == line.version }
      }
    }
  }

  // Each one that's named does beat the winner, and has the right count.
  claim if result is some(found) {
    every upset in found.upsets {
      upset.standing == found.meeting.winner
        and beats(blocs, upset.proposed, found.meeting.winner)
        and is_true_count(blocs, upset.proposed, found.meeting.winner, upset.tally)
    }
  }

  // No contender is left off the lists, and the first list has just those that could succeed.
  claim if result is some(found) {
    every line in outline.lines {
      (found.possible_winners.has(line.version) or found.winners_under_other_text.has(line.version))
        == contenders(outline, found.meeting.winner, blocs).has(line.version)
    }
  }

  claim if result is some(found) {
    every version in found.winners_under_other_text {
      not successors(outline, outline.lines[0].version, blocs).has(version)
    }
  }

  // The lists have only versions of this outline, once each, and none that's ruled out.
  claim if result is some(found) {
    every version: Version {
      found.possible_winners.count_of(version) + found.winners_under_other_text.count_of(version)
        <= times_listed(outline.lines, version)
    }
  }

  claim if result is some(found) {
    every version in found.possible_winners { not cannot_win(blocs, outline.lines, version) }
  }

  claim if result is some(found) {
    every version in found.winners_under_other_text {
      not loses_under_every_text(blocs, outline.lines, version)
    }
  }

  // Every circle is real, and if the majorities go round in any ring, there's a circle to show.
  claim if result is some(found) {
    every circle in found.circles.listed { is_real(blocs, outline.versions(), circle) }
  }

  claim if result is some(found) {
    every ring: List<Version> {
      if not ring.is_empty() and goes_round(blocs, outline.versions(), ring) {
        not found.circles.listed.is_empty()
      }
    }
  }

  // So all that's claimed of that list holds for this outline's versions.
  claim if result is some(found) { found.circles == find_circles(outline.versions(), blocs) }

  meeting = try play(outline, blocs)
  versions = outline.versions()
  against_winner = challenges(versions, meeting.winner, blocs)
  prove every line in outline.lines { versions.has(line.version) }
  prove every version in versions {
    version == meeting.winner or against_winner.map(vote => vote.proposed).has(version)
  }

  // A contender wins under some standing text. It could win under this one if it's a successor too.
  contending = contenders(outline, meeting.winner, blocs)
  succeeding = successors(outline, outline.lines[0].version, blocs)
  Findings {
    meeting,
    challenges: against_winner,
    upsets: against_winner.filter(vote => vote.tally.is_carried()),
    possible_winners: versions.filter(one => contending.has(one) and succeeding.has(one)),
    winners_under_other_text: versions.filter(
      one => contending.has(one) and not succeeding.has(one)
    ),
    circles: find_circles(versions, blocs),
  }
}

// Each version that's said to be able to win really can. `winning_order` finds it an outline of the
// same versions, with the same first motion, under which it wins.
pub proof fn each_named_version_can_win(outline: Outline, blocs: [Bloc], favorite: Version) {
  claim if examine(outline, blocs) returns some(found) and found.possible_winners.has(favorite) {
    if winning_order(outline, outline.lines[0].version, favorite, blocs) returns answer {
      answer is some(order)
        and has_same_versions(order, outline)
        and order.first_motion() == outline.first_motion()
        and play(order, blocs)?.winner == favorite
    }
  }
}

// So can each that's said to need another standing text, once it's the standing text itself.
pub proof fn each_other_version_can_win(outline: Outline, blocs: [Bloc], favorite: Version) {
  claim if examine(outline, blocs) returns some(found)
      and found.winners_under_other_text.has(favorite) {
    if winning_order(outline, favorite, favorite, blocs) returns answer {
      answer is some(order)
        and has_same_versions(order, outline)
        and play(order, blocs)?.winner == favorite
    }
  }
}

// Each version that wins under some outline of the same versions is named. If that outline has the
// same first motion, it's on the first list, and isn't said to need another standing text.
pub proof fn each_winner_is_named(outline: Outline, other: Outline, blocs: [Bloc]) {
  require has_same_versions(outline, other)

  claim if examine(outline, blocs) returns some(found)
      and play(other, blocs) returns some(meeting) {
    found.possible_winners.has(meeting.winner) or found.winners_under_other_text.has(meeting.winner)
  }

  claim if other.first_motion() == outline.first_motion()
      and examine(outline, blocs) returns some(found)
      and play(other, blocs) returns some(meeting) {
    found.possible_winners.has(meeting.winner)
      and not found.winners_under_other_text.has(meeting.winner)
  }

  no_order_elects_another(outline, other, blocs)
  only_a_successor_wins(outline, other, blocs)
}

// The chair is warned when the list has two or more. That's just when another version is on it.
pub proof fn warning_means_another_could_win(outline: Outline, blocs: [Bloc]) {
  claim if examine(outline, blocs) returns some(found) {
    (found.possible_winners.size > 1)
      == any version in found.possible_winners { version != found.meeting.winner }
  }

  each_winner_is_named(outline, outline, blocs)
}

// When she isn't warned, no rival beats the winner, and one only ties with it if it's the standing
// text.
pub proof fn reassurance_is_true(outline: Outline, blocs: [Bloc], rival: Version) {
  require times_listed(outline.lines, rival) > 0

  claim if examine(outline, blocs) returns some(found) and found.possible_winners.size <= 1 {
    winner = found.meeting.winner
    rival == winner
      or beats(blocs, winner, rival)
      or outline.first_motion() == winner and not beats(blocs, rival, winner)
  }

  each_winner_is_named(outline, outline, blocs)
  only_a_successor_wins(outline, outline, blocs)
  found = examine(outline, blocs) else return
  if found.possible_winners.size > 1 { return }
  (first, winner) = (outline.lines[0].version, found.meeting.winner)
  (contending, succeeding) = (contenders(outline, winner, blocs), successors(outline, first, blocs))
  prove contending.has(winner) and succeeding.has(winner)
  prove every line in outline.lines {
    if contending.has(line.version) and succeeding.has(line.version) { line.version == winner }
  }

  prove any line in outline.lines { line.version == rival }
  if rival == winner or beats(blocs, winner, rival) { return }
  prove contending.has(rival) and not succeeding.has(rival)
  prove not beats(blocs, rival, winner) and not beats(blocs, rival, first)
  prove contending.has(first)
}
