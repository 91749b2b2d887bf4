// The terms in which `find_circles` says what its list has to be. Only claims use them, so keep
// them apart from the search.
import ./circles { Circle, Majority }
import ./version { Version }
import ./voting { Bloc, beats, is_true_count, support }

pub spec fn following(at: Int, size: Int) -> Int {
  if at + 1 == size { 0 } else { at + 1 }
}

// It closes, and each step is an outright majority for one of the versions, with the right count.
pub spec fn is_real(blocs: [Bloc], versions: [Version], circle: [Majority]) -> Bool {
  circle.size >= 3 and every at, step in circle {
    versions.has(step.winner)
      and beats(blocs, step.winner, step.loser)
      and is_true_count(blocs, step.winner, step.loser, step.tally)
      and step.loser == circle[following(at, circle.size)].winner
  }
}

// Each of the ring is one of the versions and beats the next, and the last beats the first.
pub spec fn goes_round(blocs: [Bloc], versions: [Version], ring: [Version]) -> Bool {
  every at, version in ring {
    versions.has(version) and beats(blocs, version, ring[following(at, ring.size)])
  }
}

pub spec fn margin(blocs: [Bloc], winner: Version, loser: Version) -> Int {
  support(blocs, winner, loser) - support(blocs, loser, winner)
}

// These are in the order that a line of the report names them.
pub type ThreeVersions = (Version, Version, Version)

pub spec fn has_all_three(versions: [Version], three: ThreeVersions) -> Bool {
  versions.has(three.0) and versions.has(three.1) and versions.has(three.2)
}

// The majorities go round these versions, starting from the earliest letter.
pub spec fn is_circle_of_three(blocs: [Bloc], three: ThreeVersions) -> Bool {
  (first, second, third) = three
  first.number < second.number
    and first.number < third.number
    and beats(blocs, first, second)
    and beats(blocs, second, third)
    and beats(blocs, third, first)
}

pub spec fn number_of_circles_of_three(blocs: [Bloc], versions: [Version]) -> Int {
  versions.sum(first => {
    versions.sum(
      second => versions.count(third => is_circle_of_three(blocs, (first, second, third)))
    )
  })
}

pub spec fn strength(blocs: [Bloc], three: ThreeVersions) -> Int {
  (first, second, third) = three
  min(margin(blocs, first, second), min(margin(blocs, second, third), margin(blocs, third, first)))
}

// The stronger comes first, and equally strong ones go by their letters.
pub spec fn comes_before(blocs: [Bloc], one: ThreeVersions, other: ThreeVersions) -> Bool {
  strength(blocs, one) > strength(blocs, other)
    or strength(blocs, one) == strength(blocs, other)
      and (one.0.number, one.1.number, one.2.number)
        < (other.0.number, other.1.number, other.2.number)
}

pub spec fn three_of(circle: [Majority]) -> ThreeVersions? {
  if circle.size != 3 { return none }
  (circle[0].winner, circle[1].winner, circle[2].winner)
}

// Each circle of three starts from its earliest letter, and they're in order, so none is repeated.
pub spec fn is_in_order(blocs: [Bloc], listed: [Circle]) -> Bool {
  every at, circle in listed {
    if three_of(circle) is some(three) {
      is_circle_of_three(blocs, three) and every earlier in 0..at {
        three_of(listed[earlier]) is some(other) and comes_before(blocs, other, three)
      }
    }
  }
}

// It's listed, or else five circles are, which all come before it and are at least as strong.
pub spec fn is_listed_or_outranked(blocs: [Bloc], listed: [Circle], three: ThreeVersions) -> Bool {
  (any circle in listed { three_of(circle) == three })
    or listed.size == 5 and every circle in listed {
      three_of(circle) is some(shown)
        and comes_before(blocs, shown, three)
        and strength(blocs, three) <= strength(blocs, shown)
    }
}
