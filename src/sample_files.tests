// Plans' files for the tests, and a way to read them back from the fake disk.
import system { FakeDisk }

with Fs, Disk, FileInfo, FileControl = FakeDisk.new()

// Returns none if there's no such file.
pub fn file_text(name: Str) -> Text? { (try Fs.files.get(name)).utf8_lossy() }

pub const example_file = """
  Outline
    A (Current policy)
    B (Pay maintainers)
      C (Cap each grant)
    D (Match donations)
      E (Security work only)

  Blocs
    Maintainers (5 members): B > C > D = E > A
    Sponsors (4 members): D > E > A > B > C
    Stewards (4 members): A > C > B > E > D
    Users (2 members): E > D > A = C > B

  """

// Returns the example's file with another number of Maintainers.
pub fn with_maintainers(members: Int) -> Text {
  example_file.replace("5 members", "{members} members")
}

// An editor may start a new line at any of these.
pub const unusual_breaks: List<Text> = ["\r", "\u{b}", "\u{c}", "\u{85}", "\u{2028}", "\u{2029}"]
