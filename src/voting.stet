// Blocs of voters, and how they divide in one two-way vote.
import ./ranking { Ranking, is_ranked_above }
import ./version { Version }

pub type Members = Int where it >= 1

pub data Bloc { name: Text, members: Members, ranking: Ranking, is_present: Bool = true }

// The counts are wider than Members, so no number of blocs can overflow them.
pub data Tally { in_favor: i128 = 0, against: i128 = 0, abstaining: i128 = 0 }

pub fn Tally.is_carried(self) -> Bool { @in_favor > @against }

pub fn Tally.is_tied(self) -> Bool { @in_favor == @against }

pub fn Tally.margin(self) -> i128 { @in_favor - @against }

pub Tally is Shown {
  fn text(self) -> Text {
    "{@in_favor} for, {@against} against, {@abstaining} abstaining"
  }
}

// The members who are present and rank `one` above `other`.
pub spec fn support(blocs: [Bloc], one: Version, other: Version) -> Int {
  blocs.sum(bloc => {
    if bloc.is_present and is_ranked_above(bloc.ranking, one, other) { bloc.members } else { 0 }
  })
}

pub spec fn attendance(blocs: [Bloc]) -> Int {
  blocs.sum(bloc => if bloc.is_present { bloc.members } else { 0 })
}

pub spec fn beats(blocs: [Bloc], one: Version, other: Version) -> Bool {
  support(blocs, one, other) > support(blocs, other, one)
}

// Everyone votes as their ranking says, and the three counts add up to the members taking part.
pub spec fn is_true_count(
  blocs: [Bloc],
  proposed: Version,
  standing: Version,
  tally: Tally,
) -> Bool {
  tally.in_favor == support(blocs, proposed, standing)
    and tally.against == support(blocs, standing, proposed)
    and tally.in_favor + tally.against + tally.abstaining == attendance(blocs)
    and tally.in_favor >= 0
    and tally.against >= 0
    and tally.abstaining >= 0
}

pub fn members_taking_part(blocs: [Bloc]) -> i128 {
  claim result == attendance(blocs)

  var total: i128 = 0
  for bloc in blocs {
    if bloc.is_present { total += bloc.members }
  }

  total
}

// Counts a vote on replacing the standing text with the proposed one.
pub fn count_votes(blocs: [Bloc], proposed: Version, standing: Version) -> Tally {
  claim is_true_count(blocs, proposed, standing, result)

  var tally = Tally {}
  for at, bloc in blocs {
    invariant is_true_count(blocs[..at], proposed, standing, tally)

    if not bloc.is_present { continue }
    if bloc.ranking.prefers(proposed, standing) {
      tally.in_favor += bloc.members
    } else if bloc.ranking.prefers(standing, proposed) {
      tally.against += bloc.members
    } else {
      tally.abstaining += bloc.members
    }
  }

  tally
}
