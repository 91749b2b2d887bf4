// The file that a plan is kept in. No other module uses the disk.
import io
import ./plan { Plan }
import ./plan_text

pub type PlanFile {
  pub readonly path: Path,
  // What was last opened or saved, or none if the file has yet to be made.
  contents: Frozen<List<u8>>?,
}

pub fn PlanFile.unmade(path: Path) -> PlanFile { PlanFile { path, contents: none } }

pub fn open(path: Path) -> (Plan, PlanFile) {
  contents = io.read(path)
  (plan_text.parse(contents), PlanFile { path, contents: Frozen.of(contents) })
}
