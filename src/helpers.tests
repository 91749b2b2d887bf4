// Short ways to write test data.
import ./outline { Move, Outline }
import ./ranking { Ranking }
import ./version { Version }
import ./voting { Bloc, Members }

pub const a = Version { number: 0 }
pub const b = Version { number: 1 }
pub const c = Version { number: 2 }
pub const d = Version { number: 3 }
pub const e = Version { number: 4 }

pub fn first_versions(count: Size) -> List<Version> {
  List.filled_by(count, number => Version { number })
}

// Five versions and four places make ties common.
pub type Place = Size where it < 4
pub type Places = [Place?; 5]

pub fn ranking_of(places: Places) -> Ranking {
  var ranking = Ranking {}
  for number, place in places {
    if place is some(given) { ranking.places[Version { number }] = given }
  }

  ranking
}

pub fn bloc(members: Members, ranking: Str) -> Bloc {
  parsed = Ranking.parse(ranking, first_versions(26)) catch error { panic("{error}") }
  Bloc { name: "Bloc", members, ranking: parsed }
}

// Reads an outline such as "A .B ..C D", which has a dot for each level of nesting.
pub fn outline_of(text: Str) -> Outline {
  var result = Outline.new()
  for word in text.words() {
    depth = word.size - 1
    parent = result.lines.find_last_where(line => line.depth == depth - 1)
    result.add(Version { number: Int(word[depth] - 'A') }, parent)
  }

  result
}

pub fn written(given: Outline) -> Text {
  given.lines.map(line => ".".repeat(line.depth) + "{line.version}").join(" ")
}

// A majority prefers A to B, B to C and C to A.
pub fn divided_board() -> List<Bloc> { [bloc(4, "A B C"), bloc(3, "B C A"), bloc(2, "C A B")] }

// Small blocs make tied votes common.
pub type FewMembers = Int where 1 <= it <= 3
pub data SampleBloc { members: FewMembers, places: Places, is_absent: Bool }

pub fn blocs_of(samples: [SampleBloc]) -> List<Bloc> {
  samples.map(sample => Bloc {
    name: "Bloc",
    members: sample.members,
    ranking: ranking_of(sample.places),
    is_present: not sample.is_absent,
  })
}

// Random blocs seldom make a circle by themselves. These put A over B, B over C and C over A.
pub const divided_samples: List<SampleBloc> = [
  SampleBloc { members: 3, places: [0, 1, 2, none, none], is_absent: false },
  SampleBloc { members: 3, places: [2, 0, 1, none, none], is_absent: false },
  SampleBloc { members: 2, places: [1, 2, 0, none, none], is_absent: false },
]

// Returns some outline of the five versions from A to E.
pub fn outline_after(moves: [(u8, Move)]) -> Outline {
  var result = outline_of("A .B ..C D .E")
  for (choice, move) in moves { _ = result.move(Int(choice) % 5, move) }
  result
}
