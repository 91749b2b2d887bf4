// Types and pastes into the forms for a title and a bloc.
import system { FakeDisk }
import ./plan { Plan }
import ./report
import ./trial { after }
import ./typing { clear_field, down, escape, keys_for_bloc, keys_for_board, pasted }
import ./version { Version }

with Fs, Disk, FileInfo, FileControl = FakeDisk.new()

test "a form's heading names the selected version" {
  var trial = after("x{down}a")
  expect trial.screen.contains("New amendment to B (Pay maintainers)")
  trial.press("{escape}e")
  expect trial.screen.contains("Rename B") and trial.screen.contains("Title    Pay maintainers ")
}

test "a blank title is refused, and Esc leaves the plan alone" {
  expect after(each("m  \r", "m\u{3000}\r")).screen.contains("Type a title first.")
  trial = after("mOld\re and more{escape}mquit{escape}")
  expect trial.outline() == "A" and trial.screen.contains("A (Old) wins unopposed.")
  expect not trial.session.has_quit()
}

test "a version is renamed" {
  expect after("mOld\reer\r").screen.contains("A Older")
  expect after("mOld\r\r{clear_field}New\r").screen.contains("A New")
}

test "a bloc is entered, and its votes count" {
  trial = after("mOld\rmNew\r" + keys_for_bloc("Staff", "3", "b a"))
  expect trial.screen.contains("Staff  3  B > A") and trial.screen.contains("B (New) wins.")
  expect trial.session.focused_name() == "blocs"
}

test "a bloc is edited, and stays absent" {
  trial = after("x\t{down} e too\r0\r{clear_field}c\r")
  bloc = trial.app.plan.blocs[1]
  expect bloc.name == "Sponsors too" and bloc.members == 40 and "{bloc.ranking}" == "C"
  expect not bloc.is_present and trial.screen.contains("absent")
  expect after("x\te too{escape}").app.plan.blocs[0].name == "Maintainers"
}

test "a size and a ranking can be typed as the report prints them" {
  trial = after("x" + keys_for_bloc("Staff", "1,200", "c > rest"))
  expect trial.screen.contains("Staff        1200  C > rest")
  largest = after(keys_for_bloc("All", "9,223,372,036,854,775,807"))
  expect largest.app.plan.blocs[0].members == Int.max_value()
  indifferent = after("x" + keys_for_bloc("Staff", "3", "no preferences"))
  expect indifferent.app.plan == after("x" + keys_for_bloc("Staff", "3")).app.plan
}

test "a mistake in a bloc is explained, and the focus goes to its field" {
  (keys, message, name) = each(
    (keys_for_bloc("", "3", "A"), "Type a name", "Name"),
    (keys_for_bloc("Staff", "", "A"), "whole number", "Members"),
    (keys_for_bloc("Staff", "0", "A"), "whole number", "Members"),
    (keys_for_bloc("Staff", "-2", "A"), "whole number", "Members"),
    (keys_for_bloc("Staff", "1,20", "A"), "whole number", "Members"),
    (keys_for_bloc("Staff", ",200", "A"), "whole number", "Members"),
    (keys_for_bloc("Staff", "9223372036854775808", "A"), "whole number", "Members"),
    (keys_for_bloc("Staff", "3", "A > F"), "There's no version F.", "Ranking"),
  )
  trial = after("x{keys}")
  expect trial.screen.contains(message) and trial.session.focused_name() == name
  expect trial.app.plan.blocs.size == 4
}

test "a ranking that mixes a comma with > stays in the form until she says which she means" {
  var trial = after(keys_for_board(3, [(3, "C > B > A"), (2, "B > C > A")]))
  trial.press(keys_for_bloc("Bloc", "2", "A > B, C"))
  expect trial.screen.contains("Don't mix commas with >. Write > for better than, and = for")
  expect trial.screen.contains("A > B, C") and trial.session.focused_name() == "Ranking"
  expect trial.app.plan.blocs.size == 2

  (typed, ranking, winner) = each(
    ("A > B = C", "A > B = C", "C"),
    ("A, B = C", "A > B = C", "C"),
    ("A, B, C", "A > B > C", "B"),
    ("A > B C", "A > B > C", "B"),
  )
  trial.press("{clear_field}{typed}\r")
  expect "{trial.app.plan.blocs[2].ranking}" == ranking
  words = trial.report_words()
  expect words.contains("{winner} (x) wins.") and words.contains("{winner} beats every rival.")
  if winner == "C" {
    expect report.printed(trial.app.plan).contains("2 for, 3 against, 2 abstaining")
  }
}

test "a tab or a direction mark that's pasted doesn't spoil the printed report" {
  trial = after("m{pasted("1.\tPay maintainers")}\r" + keys_for_bloc(pasted("\u{200e}Staff"), "3"))
  text = report.printed(trial.app.plan)
  expect text.contains("A (1. Pay maintainers) wins") and text.contains("  Staff (3 members)")
}

test "a size and a ranking are read as they look, whatever is pasted with them" {
  (members, ranking) = (pasted("\u{202a}3\u{202c}"), pasted("\u{200e}B\u{a0}>\tA"))
  trial = after("x" + keys_for_bloc("Staff", members, ranking))
  expect trial.screen.contains("Staff        3  B > A > rest")
}

// A generated Char is seldom one of these.
const hidden_chars: List<Char> = [
  ' ', '\t', '\n', '\u{7}', '\u{85}', '\u{a0}', '\u{200f}', '\u{2028}', '\u{202a}', '\u{2066}',
]

fn visible(text: Str) -> List<Char> {
  text.char_list().filter(char => not char.is_space() and not char.is_unsafe_to_print())
}

test "whatever is pasted as a title or a name is printed as it's kept" (pieces: List<(u8, Char?)>) {
  var text = ""
  for (choice, char) in pieces {
    text.push_char(char else hidden_chars[Int(choice) % hidden_chars.size])
  }

  is_title = each(true, false)
  var trial = after(if is_title { "m" } else { "b" })
  trial.paste(text)
  trial.press(if is_title { "\r" } else { "\r3\r\r" })
  plan = trial.app.plan
  if visible(text).is_empty() {
    expect plan == Plan.new()
    return
  }

  kept = if is_title { plan.title(Version { number: 0 }) } else { plan.blocs[0].name[..] }
  expect visible(kept) == visible(text)
  expect report.printed(plan).contains(if is_title { "  A ({kept})\n" } else { "  {kept} (3 " })
}
