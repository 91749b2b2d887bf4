// A bloc's preferences among the versions, and how the chair writes them, as in "B > A = C".
import unicode
import ./version { Version }

// A lower place is better, and versions may share one. Those that are left out come last together.
pub data Ranking { places: Map<Version, Size> = Map() }

pub fn Ranking.prefers(self, one: Version, other: Version) -> Bool {
  claim result == is_ranked_above(self, one, other)

  place = @places.get(one) else return false
  other_place = @places.get(other) else return true
  place < other_place
}

pub spec fn is_ranked_above(ranking: Ranking, one: Version, other: Version) -> Bool {
  ranking.places.has(one)
    and (not ranking.places.has(other) or ranking.places[one] < ranking.places[other])
}

pub spec fn names_only(ranking: Ranking, versions: [Version]) -> Bool {
  every version, _ in ranking.places { versions.has(version) }
}

pub fn Ranking.forget(edit self, version: Version) {
  claim not @places.has(version)
  claim every other: Version {
    other == version or @places.get(other) == (old @places).get(other)
  }

  _ = @places.swap_remove(version)
}

pub Ranking is Shown {
  fn text(self) -> Text {
    entries = @places.entry_list().sorted_by(entry => (entry.value, entry.key.number))
    var written = ""
    for at, entry in entries {
      if at > 0 {
        written.add(if entries[at - 1].value == entry.value { " = " } else { " > " })
      }

      written.add("{entry.key}")
    }

    written
  }
}

// Returns the ranking as a file or the list of blocs has it, with words for what it leaves out.
pub fn Ranking.in_full(self, version_count: Size) -> Text {
  if @places.is_empty() { return "no preferences" }
  if @places.size < version_count { "{self} > rest" } else { "{self}" }
}

// Drops the words that `in_full` adds, since versions that are left out come last anyway.
fn letters_and_signs(words: [Str]) -> [Str] {
  match words {
    ["NO", "PREFERENCES"] => []
    [.., "=", "REST"] => words  // Nothing can tie with the rest, so this is left to be refused.
    [_, .., ">", "REST"] => words[..words.size - 2]
    [_, .., "REST"] => words[..words.size - 1]
    else => words
  }
}

pub type RankingError = unknown(Text) | repeated(Version) | stray_sign | mixed_commas

pub RankingError is Shown {
  fn text(self) -> Text {
    match self {
      :unknown(word) => "There's no version {word}. Write letters, best first, as in B > A = C."
      :repeated(version) => "{version} is ranked twice."
      :stray_sign => "Each > or = needs a letter on both sides."
      :mixed_commas => "Don't mix commas with >. Write > for better than, and = for equals."
    }
  }
}

// Reads letters in either case, best first. A space can stand for >, and so can a comma if there's
// no >. It also takes what `in_full` writes.
pub fn Ranking.parse(text: Str, versions: [Version]) -> Ranking {
  claim if succeeds { names_only(result, versions) }

  // In "A > B, C", nobody can tell whether B is better than C or equal to it.
  if text.has(',') and text.has('>') { fail RankingError.mixed_commas }

  by_letter = Map.of(versions, version => ("{version}", version))
  spaced = text.upper_ascii().replace(",", " ").replace(">", " > ").replace("=", " = ")
  words = letters_and_signs(unicode.words(spaced))
  var ranking = Ranking {}, place: Size = 0
  for at, word in words {
    if is_sign(word) {
      if at == 0 or at == words.size - 1 or is_sign(words[at + 1]) { fail RankingError.stray_sign }
      continue
    }

    version = by_letter.get(word) else fail RankingError.unknown(word)
    if ranking.places.has(version) { fail RankingError.repeated(version) }
    is_tied = at > 0 and words[at - 1] == "="
    if not is_tied { place += 1 }
    ranking.places[version] = place
  }

  ranking
}

fn is_sign(word: Str) -> Bool { word == ">" or word == "=" }
