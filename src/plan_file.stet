// The file that a plan is kept in. No other module uses the disk.
import file_changes { Snapshot }
import io
import printf
import system
import tasks
import unicode
import ./plan { Plan }
import ./plan_text { has_result_heading }

pub type PlanFile {
  pub readonly path: Path,
  // What was last opened or saved, or none if the file has yet to be made.
  contents: Frozen<List<u8>>?,
}

pub fn PlanFile.unmade(path: Path) -> PlanFile { PlanFile { path, contents: none } }

pub fn open(path: Path) -> (Plan, PlanFile) {
  contents = io.read(path)
  (plan_text.parse(contents), PlanFile { path, contents: Frozen.of(contents) })
}

// Writes the whole text or none of it, and returns the plan's new file. `own` is its file so far.
// Unless `may_replace` is set, this returns none in place of overwriting what the chair hasn't
// seen.
pub fn save(path: Path, text: Str, own: PlanFile?, may_replace: Bool) -> PlanFile? {
  // Every write is of a whole file, and of this one.
  claim never uses files except [files.read, io.update]
  claim never uses io.update except [replace_if_unchanged]
  claim before io.update(target, _, _, _) { identical(target, path) }

  // It takes at most two turns at the file, and never asks to wait long for one.
  claim io.update.calls.size <= 2
  claim before io.update(_, _, wait, _) { wait <= 1500ms }

  // Without her consent, nothing is overwritten but what she last opened or saved, or this text.
  // If what she opened has a Result heading, she hasn't seen the rest.
  claim before replace_if_unchanged(seen, _, _) {
    if seen.bytes is some(lost) and not may_replace {
      lost == text.bytes
        or (own is some(file)
          and file.contents is some(known)
          and lost == known.value
          and not has_result_heading(known.value))
    }
  }

  // It never passes for saved unless this text was written.
  claim if succeeds and result is some(file) {
    identical(file.path, path)
      and file.contents is some(known)
      and known.value == text.bytes
      and any replace_if_unchanged(_, _, written) returned _ { written == text.bytes }
  }

  kind = io.stat(path)?.kind
  if kind == :folder { fail io.error(path, :is_folder) }

  // A pipe could block for ever, and a device keeps nothing.
  if kind is not none and kind != :file { fail io.error(path, :not_file) }

  system.private_file_modes()  // This is for a new file. One that's replaced keeps its mode.
  expected = if may_replace {
    look_at(path)
  } else if kind is none {
    Snapshot { bytes: none }
  } else {
    seen = try last_seen(path, own)
    if look_at(path).bytes != seen.bytes { return none }
    seen
  }

  replace_if_unchanged(expected, path, text) catch error {
    if error.reason is :changed { return none }
    if error.may_be_partly_done { put_back(path, expected, text) }
    fail error
  }

  PlanFile { path, contents: Frozen.of(copy text.bytes) }
}

// How long to wait for a turn at a file. A save waits at most three times: to read the file, to
// write it, and to put the old text back or word a question. That has to be under five seconds.
const max_wait = 1500ms

// Opening a file waits while another program has a lease on it, as a file server may, and io.update
// has no limit for that. So a file is always looked at before it's replaced.
fn look_at(path: Path) -> Snapshot {
  tasks.limit_waits(max_wait, () => file_changes.snapshot(path))
}

// Fails with `changed` unless the file is as expected, and with `busy` if its turn doesn't come.
// Snapshot's own method has no such limit, and a deadline around it would also stop a slow disk.
fn replace_if_unchanged(expected: Snapshot, path: Path, contents: [u8]) {
  var has_begun = false
  io.update(path, wait: max_wait, found => {
    if found != expected.bytes { fail io.error(path, :changed) }
    has_begun = true
    copy contents
  }) catch error {
    fail io.Error { ..error, may_be_partly_done: has_begun }
  }
}

// A save's last step can fail when the new text has already taken the old file's place.
fn put_back(path: Path, earlier: Snapshot, text: Str) {
  contents = earlier.bytes else return

  // This usually fails with `changed`, as the text never got there. The caller reports its own
  // failure.
  replace_if_unchanged(Snapshot { bytes: copy text.bytes }, path, contents) catch _ {}
}

// Returns what was last opened or saved, if `path` is the plan's own file and all of it was read.
fn last_seen(path: Path, own: PlanFile?) -> Snapshot? {
  file = try own
  known = try file.contents
  if not file.is_at(path) or has_result_heading(known.value) { return none }
  Snapshot { bytes: known.value }
}

// If her own file is out of reach, she can still be asked about another.
fn PlanFile.is_at(self, path: Path) -> Bool {
  io.is_same_file(@path, path) catch _ { false }
}

// What the chair is warned of before she agrees to replace a file. The unread text is that of the
// plan's own file, from its Result heading on.
pub type Loss = whole_file | unread_text | unread_text_and_changes

pub fn loss_at(path: Path, own: PlanFile?) -> Loss {
  if own is not some(file) or not file.is_at(path) { return :whole_file }

  // If it can't be read, she's warned of the worst.
  found = look_at(path) catch _ { return :whole_file }
  contents = found.bytes else return :whole_file
  if not has_result_heading(contents) { return :whole_file }
  if file.contents?.value == contents { :unread_text } else { :unread_text_and_changes }
}

// The chair types the name herself, so it may be any path, as it may on the command line.
pub fn typed_path(name: Str) -> Path { system.any_path(name) }

// Leaves room on a row of 80 columns for the words around a name.
const max_name_width = 52

// Returns as much of the end of a file's name as the screen shows.
pub fn shown_name(path: Path) -> Text {
  unicode.truncate_start(printf.replace_control_chars(path.display()), max_name_width)
}
