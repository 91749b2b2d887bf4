// Plays out an outline as a series of two-way votes.
part proofs/meeting

import ./outline { Line, Outline, times_listed }
import ./procedure { Question, after_vote, next_put, questions, survivor }
import ./version { Version }
import ./voting { Bloc, Tally, beats, count_votes, is_true_count }

// A vote on replacing the standing text with the proposed one.
pub data Vote { proposed: Version, standing: Version, tally: Tally }

pub data Meeting { votes: List<Vote>, winner: Version }

// Rivals are taken from the top down. The amendments to each are settled first, and whatever
// survives them is put against the text that stands by then. Returns none for an empty outline.
pub fn play(outline: Outline, blocs: [Bloc]) -> Meeting? {
  claim (result is none) == outline.lines.is_empty()
  claim if result is some(meeting) { are_true_counts(blocs, meeting.votes) }

  // The right two versions meet in each vote, the right way round and in the right order.
  claim if result is some(meeting) { asked(meeting.votes) == questions(blocs, outline.lines) }
  claim result?.winner == survivor(blocs, outline.lines)

  // The winner is never voted out, and every other version is voted out exactly once.
  claim if result is some(meeting) {
    every version: Version {
      times_voted_out(blocs, meeting.votes, version) + Int(version == meeting.winner)
        == times_listed(outline.lines, version)
    }
  }

  // No order lets an outsider past a group that beats all outsiders. So a version that beats every
  // other always wins, and one that loses to every other never does.
  claim every group: Set<Version> {
    if is_dominant(blocs, outline.lines, group) and lists_any_of(outline.lines, group) {
      result is some(meeting) and group.has(meeting.winner)
    }
  }

  // These lines are still open to amendment, and each holds the text that stands there now.
  var pending = List<Line>(), votes = List<Vote>()
  for at, line in outline.lines {
    invariant survivor(blocs, pending + outline.lines[at..]) == survivor(blocs, outline.lines)
    invariant asked(votes) + questions(blocs, pending + outline.lines[at..])
      == questions(blocs, outline.lines)
    invariant every version: Version {
      times_voted_out(blocs, votes, version) + times_listed(pending, version)
        == times_listed(outline.lines[..at], version)
    }

    invariant every group: Set<Version> {
      if is_dominant(blocs, outline.lines, group) and lists_any_of(outline.lines[..at], group) {
        lists_any_of(pending, group)
      }
    }

    proof dominates_part(blocs, outline.lines, pending)
    settle(edit pending, edit votes, outline.lines[at..], blocs)
    pending.push(line)
  }

  proof dominates_part(blocs, outline.lines, pending)
  settle(edit pending, edit votes, [], blocs)
  Meeting { votes, winner: (try pending.first()).version }
}

// Puts each pending line that the unread ones don't amend to the vote, starting with the innermost.
// The first motion always stays, since it's the standing text for the motions that follow it.
fn settle(edit pending: List<Line>, edit votes: List<Vote>, unread: [Line], blocs: [Bloc]) {
  proved require is_chain(pending)

  claim is_chain(pending + unread.first_items(1))
  claim survivor(blocs, pending + unread) == survivor(blocs, old pending + unread)
  claim asked(votes) + questions(blocs, pending + unread)
    == asked(old votes) + questions(blocs, old pending + unread)
  claim pending.is_empty() == (old pending).is_empty()
  claim not unread.is_empty() or pending.size <= 1
  claim if are_true_counts(blocs, old votes) { are_true_counts(blocs, votes) }
  claim every version: Version {
    times_voted_out(blocs, votes, version) + times_listed(pending, version)
      == times_voted_out(blocs, old votes, version) + times_listed(old pending, version)
  }

  claim every group: Set<Version> {
    if is_dominant(blocs, old pending, group) and lists_any_of(old pending, group) {
      lists_any_of(pending, group)
    }
  }

  depth = unread.first()?.depth else 0
  while pending.size >= 2 and pending[pending.size - 1].depth >= depth {
    // A member of a dominant group only ever loses to another member.
    invariant every group: Set<Version> {
      if is_dominant(blocs, old pending, group) and lists_any_of(old pending, group) {
        is_dominant(blocs, pending, group) and lists_any_of(pending, group)
      }
    }

    // Each turn takes one step of the procedure, on the lines that haven't been struck out.
    last = pending.size - 1
    spec remaining = pending + unread
    spec earlier_votes = votes
    prove next_put(remaining) == last
    proposed = pending[last].version
    standing = pending[last - 1].version
    tally = count_votes(blocs, proposed, standing)
    votes.push(Vote { proposed, standing, tally })
    if tally.is_carried() { pending[last - 1].version = proposed }
    pending.truncate(last)
    prove pending + unread == after_vote(blocs, remaining, last)
    prove asked(votes) == asked(earlier_votes) + [Question { proposed, standing }]
  }
}

// Returns how each of the other versions would do if it were proposed against the winner.
pub fn challenges(versions: [Version], winner: Version, blocs: [Bloc]) -> List<Vote> {
  claim are_true_counts(blocs, result)
  claim every vote in result { vote.standing == winner }
  claim result.map(vote => vote.proposed) == versions.filter(version => version != winner)

  versions.filter(version => version != winner).map(rival => {
    Vote { proposed: rival, standing: winner, tally: count_votes(blocs, rival, winner) }
  })
}

// The rest of this file has the terms that the claims above use.

// A proposal has to win outright, so a tie keeps the standing text.
spec fn loser(blocs: [Bloc], vote: Vote) -> Version {
  if beats(blocs, vote.proposed, vote.standing) { vote.standing } else { vote.proposed }
}

pub spec fn asked(votes: [Vote]) -> [Question] {
  votes.map(vote => Question { proposed: vote.proposed, standing: vote.standing })
}

spec fn times_voted_out(blocs: [Bloc], votes: [Vote], version: Version) -> Int {
  votes.count(vote => loser(blocs, vote) == version)
}

spec fn are_true_counts(blocs: [Bloc], votes: [Vote]) -> Bool {
  every vote in votes {
    is_true_count(blocs, vote.proposed, vote.standing, vote.tally)
  }
}

// Each member of the group beats every listed version that's outside it.
pub spec fn is_dominant(blocs: [Bloc], lines: [Line], group: Set<Version>) -> Bool {
  every member in group {
    every line in lines {
      group.has(line.version) or beats(blocs, member, line.version)
    }
  }
}

pub spec fn lists_any_of(lines: [Line], group: Set<Version>) -> Bool {
  any line in lines { group.has(line.version) }
}
