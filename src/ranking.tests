import ./helpers { Places, a, b, c, d, e, first_versions, ranking_of }

fn parsed(text: Str) -> Ranking { Ranking.parse(text, first_versions(5)) }

test "an earlier letter is preferred, and equals aren't preferred either way" {
  ranking = parsed("B > A = C")
  expect ranking.prefers(b, a) and ranking.prefers(b, c) and not ranking.prefers(a, b)
  expect not ranking.prefers(a, c) and not ranking.prefers(c, a)
}

test "versions that are left out come last together" {
  ranking = parsed("B > A")
  expect ranking.prefers(a, d) and not ranking.prefers(d, a)
  expect not ranking.prefers(d, e) and not ranking.prefers(e, d)
}

test "case and spacing don't matter, and a space or a comma stands for >" {
  expect "{parsed(each("b>c=a>e", " B  c = a, e ", "b,a=c,e"))}" == "B > A = C > E"
}

test "a no-break or a wide space is a space too" {
  space = each("\u{a0}", "\u{202f}", "\u{3000}")
  expect "{parsed("B{space}>{space}A{space}C")}" == "B > A > C"
}

test "a ranking may be empty" { expect parsed(each("", "  ")) == Ranking {} }

test "a ranking in full has words for the versions that it leaves out" {
  expect parsed("B A").in_full(2) == "B > A" and parsed("B A").in_full(3) == "B > A > rest"
  expect parsed("").in_full(each(0, 3)) == "no preferences"
}

test "what the report prints for versions that are left out is read too" {
  expect parsed(each("B > A > rest", "b>a>REST", "b, a, Rest")) == parsed("B > A")
  expect parsed("A B C D E > rest") == parsed("A B C D E")
  expect parsed(each("no preferences", " No  Preferences ")) == Ranking {}
}

test "the rest can only come last, after some letter" {
  expect parsed(each("rest", "A = rest", "A > rest > B", "A rest rest")) fails :unknown("REST")
  expect parsed(each("> rest", "A > > rest")) fails :stray_sign
  expect parsed(each("no preferences > rest", "A > no preferences")) fails :unknown("NO")
}

test "a mistake is refused, with its reason" {
  expect parsed("A > F") fails :unknown("F")
  expect parsed("abc") fails :unknown("ABC")
  expect parsed("A < B") fails :unknown("<")
  expect parsed("A > B = a") fails :repeated(Version { number: 0 })
  expect parsed(each("> A", "= A", "A >", "A =", "A >= B", "=")) fails :stray_sign
}

test "forgetting a version leaves the others in order" {
  var ranking = parsed("C > A > B = D")
  ranking.forget(a)
  expect "{ranking}" == "C > B = D"
}

test "a ranking that's written out reads back with the same preferences" (places: Places) {
  ranking = ranking_of(places)
  again = parsed("{ranking}")
  for one in first_versions(5) {
    for other in first_versions(5) {
      expect again.prefers(one, other) == ranking.prefers(one, other)
    }
  }
}

// Returns the ranking that's meant by someone who puts these between A, B, C, D and E.
fn meant(separators: [Text], is_comma_a_tie: Bool) -> Ranking {
  var places: Places = [none; 5], place = 0
  for at, separator in separators {
    places[at] = place
    if not (separator == "=" or (separator == "," and is_comma_a_tie)) { place += 1 }
  }

  var ranking = ranking_of(places)
  ranking.places[e] = place
  ranking
}

test "a ranking is read just when it can have only one meaning, and then as it's meant" {
  separators = List.filled_by(4, _ => each<Text>(">", "=", ",", " "))
  gap = each("", " ")
  var text = "A"
  for at, letter in ["B", "C", "D", "E"] { text.add("{gap}{separators[at]}{gap}{letter}") }

  // A plain list is best first. But someone who writes > may use commas for equals, or may not.
  readings = [false, separators.has(">")].map(is_tie => "{meant(separators, is_tie)}")
  read = "{parsed(text)}" catch _ { "refused" }
  expect read == if readings[0] == readings[1] { readings[0][..] } else { "refused" }
}

test "any text is either read or refused" (text: Text) {
  _ = parsed(text) catch _ { return }
}
