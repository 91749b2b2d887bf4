// Slow, plain models of the voting, for tests to compare the program with. They call none of its
// code, so that one slip can't change both.
import ./helpers { SampleBloc, a, first_versions }
import ./version { Version }
import ./voting { Tally }

// A slow model of a vote, in which each member votes alone.
pub fn model_tally(samples: [SampleBloc], proposed: Version, standing: Version) -> Tally {
  var tally = Tally {}
  for sample in samples.filter(sample => not sample.is_absent) {
    new_place = sample.places[proposed.number] else 99
    old_place = sample.places[standing.number] else 99
    for _ in 0..sample.members {
      if new_place < old_place { tally.in_favor += 1 }
      if new_place > old_place { tally.against += 1 }
      if new_place == old_place { tally.abstaining += 1 }
    }
  }

  tally
}

// Returns whether a chain of wins and ties leads from this version to each of the others.
pub fn model_could_win(samples: [SampleBloc], version: Version) -> Bool {
  var reached = Set.of([version])
  for _ in 0..5 {
    for rival in first_versions(5) {
      tallies = reached.map(member => model_tally(samples, member, rival))
      if tallies.any(tally => tally.in_favor >= tally.against) { reached.add(rival) }
    }
  }

  reached.size == 5
}

// Returns whether a chain of outright wins leads from this version to A, or it's A itself.
pub fn model_could_replace_a(samples: [SampleBloc], version: Version) -> Bool {
  var reached = Set.of([version])
  for _ in 0..5 {
    for rival in first_versions(5) {
      tallies = reached.map(member => model_tally(samples, member, rival))
      if tallies.any(tally => tally.in_favor > tally.against) { reached.add(rival) }
    }
  }

  reached.has(a)
}

pub fn model_list(versions: [Version]) -> Text {
  var letters = versions.map(version => "{version}")
  last = letters.pop() else ""
  if letters.is_empty() { last } else { "{letters.join(", ")} or {last}" }
}
