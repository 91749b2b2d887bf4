// One of the competing texts. It keeps its letter wherever it's moved to in the outline.
pub data Version { number: Size }

pub Version is Shown {
  // The letters run from A to Z, and go on with AA, AB and so on.
  fn text(self) -> Text {
    var letters = "", rest = @number + 1
    while rest > 0 {
      letters = "{Char(u8(65 + (rest - 1) % 26))}{letters}"
      rest = (rest - 1) / 26
    }

    letters
  }
}

pub spec fn is_in_letter_order(versions: [Version]) -> Bool {
  every at, version in versions {
    every earlier in 0..at { versions[earlier].number < version.number }
  }
}

const max_capitals = 3

pub fn Version.fits_in_file(self) -> Bool { "{self}".size <= max_capitals }

// Reads one to three capitals.
pub fn Version.from_letter(letter: Str) -> Version? {
  if not 1 <= letter.size <= max_capitals { return none }

  var position = 0
  for byte in letter.bytes {
    if byte is not 'A'..='Z' { return none }
    position = 26 * position + Int(byte - 'A') + 1
  }

  Version { number: position - 1 }
}

test "every letter up to ZZZ reads back as its version" {
  for number in 0..=18_277 {
    expect Version.from_letter("{Version { number }}") == Version { number }
  }

  expect Version.from_letter(each("", "AAAA", "a", "A1", "É", "A ")) is none
}

test "letters carry on past Z" {
  letters = [0, 1, 25, 26, 27, 701, 702].map(number => "{Version { number }}")
  expect letters == ["A", "B", "Z", "AA", "AB", "ZZ", "AAA"]
}
