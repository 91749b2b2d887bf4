// The file that a plan is kept in. No other module uses the disk.
import io
import printf
import unicode
import ./plan { Plan }
import ./plan_text

pub type PlanFile {
  pub readonly path: Path,
  // What was last opened or saved, or none if the file has yet to be made.
  contents: Frozen<List<u8>>?,
}

pub fn PlanFile.unmade(path: Path) -> PlanFile { PlanFile { path, contents: none } }

pub fn open(path: Path) -> (Plan, PlanFile) {
  contents = io.read(path)
  (plan_text.parse(contents), PlanFile { path, contents: Frozen.of(contents) })
}

// Leaves room on a row of 80 columns for the words around a name.
const max_name_width = 52

// Returns as much of the end of a file's name as the screen shows.
pub fn shown_name(path: Path) -> Text {
  unicode.truncate_start(printf.replace_control_chars(path.display()), max_name_width)
}
