// Presses the keys that change the outline and the blocs, and undoes them.
import system { FakeDisk }
import ./plan { Plan }
import ./trial { after }
import ./typing { delete, down, escape, keys_for_bloc, left, right, up }

with Fs, Disk, FileInfo, FileControl = FakeDisk.new()

test "motions and amendments are added, and the report follows" {
  trial = after("m Old \rmNew\raNewer\r{up}aNewest\r")
  expect trial.outline() == "A B .C .D" and trial.screen.contains("└ D Newest")
  expect trial.screen.contains("A (Old) wins.")
}

test "a new version comes last for the blocs that are there, and the chair is told" {
  trial = after("x\tmLate\r")
  expect trial.screen.contains("Every bloc puts F last") and trial.screen.contains("A > rest")
  expect trial.session.focused_name() == "outline"
}

test "the selection follows a line as it's moved, and the winner changes" {
  expect after("x").screen.contains("E (Security work only) wins.")
  trial = after("x]]")
  expect trial.outline() == "B .C D .E A" and trial.screen.contains("A (Current policy) wins.")
  expect after("x]]{right}[").outline() == "B .C D .A .E"
  expect after("x]]{right}[{left}[").outline() == "B .C A D .E"
}

test "a move that can't be made says why, until the next key" {
  expect after("x[").screen.contains("A already comes first at its level.")
  expect not after("x[{down}").screen.contains("already")
}

test "versions can be deleted until none is left" {
  expect after("x{down}d").outline() == "A C D .E"
  expect after("x{down.repeat(4)}dddddd").outline() == ""
}

test "the Delete key removes the selected line or bloc, and Enter edits the next bloc" {
  var trial = after("x{down}{delete}")
  expect trial.outline() == "A C D .E"
  trial.press("\t{down}{delete}")
  expect trial.app.plan.blocs.map(bloc => bloc.name) == ["Maintainers", "Stewards", "Users"]
  words = trial.report_words()
  expect words.contains("C (Cap each grant) wins.") and words.contains("C beats every rival.")
  expect words.contains(
    "Agenda, with 11 members taking part 1. Replace A (Current policy) with C (Cap each grant)? "
      + "5 for, 4 against, 2 abstaining. Carried, so C replaces A."
  )
  trial.press("\r")
  expect trial.screen.contains("Edit the bloc") and trial.screen.contains("Name     Stewards")
  expect trial.screen.contains("Ranking  A > C > E > D ")
}

test "a bloc outlasts the versions that it ranked, and its long name is cut short in the list" {
  var trial = after("mOld\rmNew\r" + keys_for_bloc("Maintainers of the core", "3", "B") + "\t\td")
  expect trial.screen.contains("Maintainers o…  3  no preferences")
  expect trial.screen.contains("A (Old) wins unopposed.")
  trial.press("d")
  expect trial.screen.contains("Would the order of voting decide the result?")
}

test "the example never replaces the chair's own work" {
  expect after("mOld\rx").outline() == "A"
  expect after(keys_for_bloc("Staff", "3") + "x").app.plan.blocs.map(bloc => bloc.members) == [3]
}

test "Space, + and - change who takes part" {
  expect after("x\t ").screen.contains("with 10 members taking part")
  expect after("x\t  ++-").screen.contains("with 16 members taking part")
}

test "a bloc's size stays in range" {
  expect after("x\t-----").screen.contains("A bloc needs a member.")
  expect after(keys_for_bloc("All", "9223372036854775807") + "+").screen.contains("whole number")
}

test "blocs can be deleted until none is left" {
  expect after("x\t{down}d").app.plan.blocs.map(bloc => bloc.members) == [5, 4, 2]
  expect after("x\t{down.repeat(3)}ddddde+ ").screen.contains("Nobody is taking part")
}

test "u undoes one change at a time, and brings back a version's place in the rankings" {
  expect after("xd\td uuu").app.plan == Plan.example()
  expect after("xe\ru").app.plan == Plan.new()
  expect after("xuu").screen.contains("There's nothing to undo.")
}

// A view that panics fails the test.
test "whatever is pressed, the plan stays whole and can be undone" (choices: List<u8>) {
  keys = [
    "mNew\r",
    "aNew\r",
    keys_for_bloc("Some", "2", "b a=c"),
    keys_for_bloc("Few", "1", "a"),
    "e",
    "\r",
    escape,
    "\t",
    "d",
    "u",
    "w",
    "[",
    "]",
    up,
    down,
    left,
    right,
    " ",
    "+",
    "-",
    "x",
    "?",
    "q",
    "m",
    "b",
  ]
  var trial = after(each("", "x"))
  for choice in choices.first_items(40) {
    trial.press(keys[Int(choice) % keys.size])
    plan = trial.app.plan
    expect plan.blocs.all(
      bloc => bloc.ranking.places.keys().all(version => plan.outline.row_of(version) is not none)
    )
  }

  trial.press(escape + "u".repeat(100))
  expect trial.app.plan == Plan.new()
}
