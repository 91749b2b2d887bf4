// One of the competing texts. It keeps its letter wherever it's moved to in the outline.
pub data Version { number: Size }

pub Version is Shown {
  // The letters run from A to Z, and go on with AA, AB and so on.
  fn text(self) -> Text {
    var letters = "", rest = @number + 1
    while rest > 0 {
      letters = "{Char(u8(65 + (rest - 1) % 26))}{letters}"
      rest = (rest - 1) / 26
    }

    letters
  }
}

test "letters carry on past Z" {
  letters = [0, 1, 25, 26, 27, 701, 702].map(number => "{Version { number }}")
  expect letters == ["A", "B", "Z", "AA", "AB", "ZZ", "AAA"]
}
