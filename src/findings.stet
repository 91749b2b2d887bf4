// Everything that the report has to say about an outline, before it's put into words.
part proofs/findings

import ./circles { Circles, find_circles }
import ./meeting { Meeting, Vote, challenges, play }
import ./orders { cannot_win, contenders, loses_under_every_text, no_order_elects_another }
import ./orders { only_a_successor_wins, successors, winning_order }
import ./outline { Line, Outline, has_same_versions, times_listed }
import ./version { Version }
import ./voting { Bloc, beats, is_true_count }

pub data Findings {
  meeting: Meeting,
  // Each other version, as if it were proposed against the winner.
  challenges: List<Vote>,
  // The challenges that would carry.
  upsets: List<Vote>,
  // The versions that win under some outline with the same first motion, which include the winner.
  possible_winners: List<Version>,
  // The versions that win only under outlines with another first motion.
  winners_under_other_text: List<Version>,
  circles: Circles,
}

// Returns none for an empty outline.
pub fn examine(outline: Outline, blocs: [Bloc]) -> Findings? {
  claim result?.meeting == play(outline, blocs)
  claim if result is some(found) { challenges_every_rival(blocs, outline.lines, found) }
  claim if result is some(found) { names_just_the_upsets(blocs, outline.lines, found) }
  claim if result is some(found) { lists_only_possible_winners(blocs, outline.lines, found) }

  // No contender is left off the lists, and the first list has just those that could succeed.
  claim if result is some(found) {
    every line in outline.lines {
      (found.possible_winners.has(line.version) or found.winners_under_other_text.has(line.version))
        == contenders(outline, found.meeting.winner, blocs).has(line.version)
    }
  }

  claim if result is some(found) {
    every version in found.winners_under_other_text {
      not successors(outline, outline.lines[0].version, blocs).has(version)
    }
  }

  // All that `find_circles` claims holds for this outline's versions.
  claim if result is some(found) { found.circles == find_circles(outline.versions(), blocs) }

  meeting = try play(outline, blocs)
  versions = outline.versions()
  against_winner = challenges(versions, meeting.winner, blocs)
  prove every line in outline.lines { versions.has(line.version) }
  prove every version in versions {
    version == meeting.winner or against_winner.map(vote => vote.proposed).has(version)
  }

  // A contender wins under some standing text. It could win under this one if it's a successor too.
  contending = contenders(outline, meeting.winner, blocs)
  succeeding = successors(outline, outline.lines[0].version, blocs)
  Findings {
    meeting,
    challenges: against_winner,
    upsets: against_winner.filter(vote => vote.tally.is_carried()),
    possible_winners: versions.filter(one => contending.has(one) and succeeding.has(one)),
    winners_under_other_text: versions.filter(
      one => contending.has(one) and not succeeding.has(one)
    ),
    circles: find_circles(versions, blocs),
  }
}

// The winner is compared with every rival, and each count is right.
spec fn challenges_every_rival(blocs: [Bloc], lines: [Line], found: Findings) -> Bool {
  winner = found.meeting.winner
  found.challenges.is_empty() == (lines.size == 1)
    and (every line in lines {
      line.version == winner or proposes(found.challenges, line.version)
    })
    and every vote in found.challenges { is_true_challenge(blocs, winner, vote) }
}

// Every version that would beat the winner is named. Each that's named does beat it, and has the
// right count.
spec fn names_just_the_upsets(blocs: [Bloc], lines: [Line], found: Findings) -> Bool {
  winner = found.meeting.winner
  are_all_named = every line in lines {
    if beats(blocs, line.version, winner) { proposes(found.upsets, line.version) }
  }

  are_all_named and every upset in found.upsets {
    beats(blocs, upset.proposed, winner) and is_true_challenge(blocs, winner, upset)
  }
}

// The two lists have only versions of this outline, once each, and none that's ruled out.
spec fn lists_only_possible_winners(blocs: [Bloc], lines: [Line], found: Findings) -> Bool {
  (same_text, other_text) = (found.possible_winners, found.winners_under_other_text)
  (every version in same_text { not cannot_win(blocs, lines, version) })
    and (every version in other_text { not loses_under_every_text(blocs, lines, version) })
    and every version: Version {
      same_text.count_of(version) + other_text.count_of(version) <= times_listed(lines, version)
    }
}

spec fn proposes(votes: [Vote], version: Version) -> Bool {
  any vote in votes { vote.proposed == version }
}

spec fn is_true_challenge(blocs: [Bloc], winner: Version, vote: Vote) -> Bool {
  vote.standing == winner and is_true_count(blocs, vote.proposed, winner, vote.tally)
}
