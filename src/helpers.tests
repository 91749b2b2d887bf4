// Short ways to write test data.
import ./outline { Outline }
import ./ranking { Ranking }
import ./version { Version }
import ./voting { Bloc, Members }

pub const a = Version { number: 0 }
pub const b = Version { number: 1 }
pub const c = Version { number: 2 }
pub const d = Version { number: 3 }
pub const e = Version { number: 4 }

pub fn first_versions(count: Size) -> List<Version> {
  List.filled_by(count, number => Version { number })
}

// Five versions and four places make ties common.
pub type Place = Size where it < 4
pub type Places = [Place?; 5]

pub fn ranking_of(places: Places) -> Ranking {
  var ranking = Ranking {}
  for number, place in places {
    if place is some(given) { ranking.places[Version { number }] = given }
  }

  ranking
}

pub fn bloc(members: Members, ranking: Str) -> Bloc {
  parsed = Ranking.parse(ranking, first_versions(26)) catch error { panic("{error}") }
  Bloc { name: "Bloc", members, ranking: parsed }
}

// Reads an outline such as "A .B ..C D", which has a dot for each level of nesting.
pub fn outline_of(text: Str) -> Outline {
  var result = Outline.new()
  for word in text.words() {
    depth = word.size - 1
    parent = result.lines.find_last_where(line => line.depth == depth - 1)
    result.add(Version { number: Int(word[depth] - 'A') }, parent)
  }

  result
}

pub fn written(given: Outline) -> Text {
  given.lines.map(line => ".".repeat(line.depth) + "{line.version}").join(" ")
}
