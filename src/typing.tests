// What a terminal sends as the chair types.
import ./helpers { SampleBloc, ranking_of }

pub const up = "\x1b[A"
pub const down = "\x1b[B"
pub const right = "\x1b[C"
pub const left = "\x1b[D"
pub const end_key = "\x1b[F"
pub const delete = "\x1b[3~"
pub const escape = "\x1b"
pub const clear_field = "\x15"

pub fn pasted(text: Str) -> Text { "\x1b[200~{text}\x1b[201~" }

// Returns the keys that add a bloc. They leave the focus in the blocs, unless it's refused.
pub fn keys_for_bloc(name: Str, members: Str, ranking: Str = "") -> Text {
  "b{name}\r{members}\r{ranking}\r"
}

// Returns the keys that enter some motions, each titled x, and some blocs, and then select A.
pub fn keys_for_board(motions: Size, blocs: [(Int, Str)]) -> Text {
  "mx\r".repeat(motions)
    + blocs.map(((members, ranking)) => keys_for_bloc("Bloc", "{members}", ranking)).join("")
    + (if blocs.is_empty() { "" } else { "\t\t" })
    + up.repeat(motions)
}

// Returns the keys that enter the outline A B .C D .E, with the title x, and one or more generated
// blocs. They end in the outline.
pub fn keys_for_samples(samples: [SampleBloc]) -> Text {
  var keys = "mx\rmx\rax\rmx\rax\r"
  for sample in samples {
    keys.add(keys_for_bloc("Bloc", "{sample.members}", "{ranking_of(sample.places)}"))
    if sample.is_absent { keys.add(" ") }
  }

  keys + "\t\t"
}
