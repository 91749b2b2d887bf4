// Reads a title or a bloc from the text that the chair gave for it.
import unicode
import ./ranking { Ranking, names_only }
import ./version { Version }
import ./voting { Bloc, Members }

pub table BlocField | label: Str {
  bloc_name         | "Name"
  members           | "Members"
  ranking           | "Ranking"
}

pub data FieldError { field: BlocField, message: Text }

// Pasted text can have tabs and invisible marks, which can be neither parsed nor printed.
fn printable(typed: Str) -> Text {
  var text = ""
  for char in typed.chars {
    if not char.is_unsafe_to_print() {
      text.push_char(char)
    } else if char.is_space() {
      text.push(' ')
    }
  }

  unicode.trim(text)
}

// Reads a title or a name. Returns none if it's blank.
pub fn read_name(typed: Str) -> Text? {
  name = printable(typed)
  if name.is_empty() { none } else { name }
}

// Fails with the first field that's wrong.
pub fn read_bloc(name: Str, members: Str, ranking: Str, versions: [Version]) -> Bloc {
  claim if succeeds { names_only(result.ranking, versions) }

  Bloc {
    name: read_name(name)
      else fail FieldError { field: :bloc_name, message: "Type a name for the bloc." },
    members: read_members(members) else fail bad_members(),
    ranking: Ranking.parse(printable(ranking), versions) catch error {
      fail FieldError { field: :ranking, message: "{error}" }
    },
  }
}

// Commas have to be where the report prints them, since "1,20" or "2,5" could mean anything.
fn read_members(typed: Str) -> Members? {
  written = printable(typed)
  number = try written.replace(",", "").to_int()
  if written.has(',') and written != number.with_commas() { return none }
  Members.of(number)
}

pub fn bad_members() -> FieldError {
  FieldError { field: :members, message: "Members is a whole number from 1 to {Int.max_value()}." }
}
