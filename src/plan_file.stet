// The file that a plan is kept in. No other module uses the disk.
import file_changes { Snapshot }
import io
import printf
import system
import tasks
import unicode
import ./plan { Plan }
import ./plan_text { has_result_heading }

pub type PlanFile {
  pub readonly path: Path,
  // The very bytes that were last opened or saved, or none if the file has yet to be made. They
  // show whether another program has changed the file, while `App.last_saved` shows whether the
  // chair has changed the plan.
  contents: Frozen<List<u8>>?,
}

pub fn PlanFile.unmade(path: Path) -> PlanFile { PlanFile { path, contents: none } }

pub fn open(path: Path) -> (Plan, PlanFile) {
  contents = io.read(path)
  (plan_text.parse(contents), PlanFile { path, contents: Frozen.of(contents) })
}

pub type SaveOutcome =
  | saved(PlanFile)      // This is the plan's file from now on.
  | needs_consent(Loss)  // Nothing was written, since the chair has to be asked first.
  | failed(system.FsError)

// What the chair is warned of before she agrees to replace a file. The unread text is that of the
// plan's own file, from its Result heading on.
pub type Loss = whole_file | unread_text | unread_text_and_changes

// Writes the whole text or none of it. `own` is the plan's file so far. Unless `may_replace` is
// set, this never overwrites what the chair hasn't seen.
pub fn save(path: Path, text: Str, own: PlanFile?, may_replace: Bool) -> SaveOutcome {
  // Every write is of a whole file, and of this one.
  claim never uses files except [files.read, io.update]
  claim never uses io.update except [replace_if_unchanged]
  claim before io.update(target, _, _, _) { identical(target, path) }

  // It takes at most two turns at the file, and never asks to wait long for one.
  claim io.update.calls.size <= 2
  claim before io.update(_, _, wait, _) { wait <= 1500ms }

  // Without her consent, nothing is overwritten but what she last opened or saved, or this text.
  // If what she opened has a Result heading, she hasn't seen the rest.
  claim before replace_if_unchanged(seen, _, _) {
    if seen.bytes is some(lost) and not may_replace {
      lost == text.bytes
        or (own is some(file)
          and file.contents is some(known)
          and lost == known.value
          and not has_result_heading(known.value))
    }
  }

  // It never passes for saved unless this text was written.
  claim if result is :saved(file) {
    identical(file.path, path)
      and file.contents is some(known)
      and known.value == text.bytes
      and any replace_if_unchanged(_, _, written) returned _ { written == text.bytes }
  }

  expected = replaceable_contents(path, own, may_replace) catch obstacle {
    return match obstacle {
      Loss(loss) => :needs_consent(loss)
      io.Error(error) => :failed(error.reason)
    }
  }

  write_or_put_back(expected, path, text) catch error {
    if error.reason is :changed { return :needs_consent(loss_after_change(path, own)) }
    return :failed(error.reason)
  }

  :saved(PlanFile { path, contents: Frozen.of(copy text.bytes) })
}

// Returns what the file holds, if a save may replace that. Fails with a Loss if she must be asked.
fn replaceable_contents(path: Path, own: PlanFile?, may_replace: Bool) -> Snapshot {
  exists = has_ordinary_file(path)
  if may_replace { return look_at(path) }
  if not exists { return Snapshot { bytes: none } }
  if own is not some(file) or not file.is_at(path) { fail Loss.whole_file }

  found = look_at(path) catch error {
    if file.was_read_whole() { fail error }
    fail Loss.whole_file  // She'd be asked whatever it holds, so she's warned of the worst.
  }

  if found.bytes != file.contents?.value or not file.was_read_whole() { fail file.loss_of(found) }
  found
}

// Returns false if the name is free, and fails if something other than a file has it.
fn has_ordinary_file(path: Path) -> Bool {
  kind = io.stat(path)?.kind else return false
  if kind == :folder { fail io.error(path, :is_folder) }

  // A pipe could block for ever, and a device keeps nothing.
  if kind != :file { fail io.error(path, :not_file) }
  true
}

// If her own file is out of reach, she can still be asked about another.
fn PlanFile.is_at(self, path: Path) -> Bool {
  io.is_same_file(@path, path) catch _ { false }
}

fn PlanFile.was_read_whole(self) -> Bool {
  @contents is some(known) and not has_result_heading(known.value)
}

// Returns what a save would erase, given what the plan's own file holds now.
fn PlanFile.loss_of(self, found: Snapshot) -> Loss {
  bytes = found.bytes else return :whole_file
  if not has_result_heading(bytes) { return :whole_file }
  if @contents?.value == bytes { :unread_text } else { :unread_text_and_changes }
}

// Another program changed the file during the save, so the first look at it is out of date.
fn loss_after_change(path: Path, own: PlanFile?) -> Loss {
  if own is not some(file) or not file.is_at(path) { return :whole_file }
  file.loss_of(look_at(path)) catch _ { :whole_file }
}

// How long to wait for a turn at a file. A save waits at most three times: to read the file, to
// write it, and to put the old text back or word a question. That has to be under five seconds.
const max_wait = 1500ms

// Opening a file waits while another program has a lease on it, as a file server may, and io.update
// has no limit for that. So a file is always looked at before it's replaced.
fn look_at(path: Path) -> Snapshot {
  tasks.limit_waits(max_wait, () => file_changes.snapshot(path))
}

// A save's last step can fail when the new text has already taken the old file's place.
fn write_or_put_back(expected: Snapshot, path: Path, text: Str) {
  system.private_file_modes()  // This is for a new file. One that's replaced keeps its mode.
  replace_if_unchanged(expected, path, text) catch error {
    if error.may_be_partly_done and expected.bytes is some(earlier) {
      // This usually fails with `changed`, as the text never got there.
      replace_if_unchanged(Snapshot { bytes: copy text.bytes }, path, earlier) catch _ {}
    }

    fail error
  }
}

// Fails with `changed` unless the file is as expected, and with `busy` if its turn doesn't come.
// Snapshot's own method has no such limit, and a deadline around it would also stop a slow disk.
fn replace_if_unchanged(expected: Snapshot, path: Path, contents: [u8]) {
  // A save that never began to write must put nothing back. If the file holds the same text by
  // then, that's another copy's save, which would be undone.
  var has_begun_writing = false
  io.update(path, wait: max_wait, found => {
    if found != expected.bytes { fail io.error(path, :changed) }
    has_begun_writing = true
    copy contents
  }) catch error {
    fail io.Error { ..error, may_be_partly_done: has_begun_writing }
  }
}

// The chair types the name herself, so it may be any path, as it may on the command line.
pub fn typed_path(name: Str) -> Path { system.any_path(name) }

// Leaves room on a row of 80 columns for the words around a name.
const max_file_name_width = 52

// Returns as much of the end of a file's name as the screen shows.
pub fn shown_name(path: Path) -> Text {
  unicode.truncate_start(printf.replace_control_chars(path.display()), max_file_name_width)
}
