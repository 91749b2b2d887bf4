import file_details
import sim
import system { FakeDisk }
import tasks
import ./sample_files { example_file, file_text, with_maintainers }

with Fs, Disk, FileInfo, FileControl = FakeDisk.new()

fn mode_of(path: Path) -> Int? { (try file_details.metadata(path, follow: true)).mode & 0o777 }

fn opened_example() -> PlanFile {
  io.save("plan.txt", example_file)
  open("plan.txt").1
}

test "a new file is made without asking, and then it's the plan's own" {
  :saved(file) = save("plan.txt", example_file, none, false) else panic("it wasn't saved")
  expect file_text("plan.txt") == example_file and file.path.display() == "plan.txt"
  expect save("plan.txt", with_maintainers(6), file, false) is :saved(_)
  expect file_text("plan.txt") == with_maintainers(6)
  expect Fs.files.size == 1
}

test "the plan's own file is replaced without asking, under any of its names" {
  file = opened_example()
  file_details.make_symlink("plan.txt", "link.txt")
  path: Path = each("plan.txt", "./plan.txt", "/here/plan.txt", "link.txt")
  expect save(path, with_maintainers(6), file, false) is :saved(_)
  expect file_text("plan.txt") == with_maintainers(6)
}

test "a file that isn't the plan's own is kept until the chair agrees, whatever it holds" {
  own = if each(true, false) { opened_example() } else { none }
  other = each("", "Minutes", example_file)
  io.save("other.txt", other)
  expect save("other.txt", with_maintainers(6), own, false) is :needs_consent(:whole_file)
  expect file_text("other.txt") == other
  expect save("other.txt", with_maintainers(6), own, true) is :saved(_)
  expect file_text("other.txt") == with_maintainers(6)
}

test "a save asks before it replaces the plan's own file, if another program changed or made it" {
  file = if each(true, false) { opened_example() } else { PlanFile.unmade("plan.txt") }
  theirs = each("", example_file + "\n", example_file.replace("Users", "Peers"))
  io.save("plan.txt", theirs)
  expect save("plan.txt", with_maintainers(6), file, false) is :needs_consent(:whole_file)
  expect file_text("plan.txt") == theirs
}

test "a save over a file that can't be read fails, after any question that it would ask anyway" {
  has_notes = each(false, true)
  io.save("plan.txt", example_file + if has_notes { "Result\nNotes" } else { "" })
  (_, file) = open("plan.txt")
  file_details.chmod("plan.txt", 0o200)
  outcome = save("plan.txt", with_maintainers(6), file, false)
  expect if has_notes {
    outcome is :needs_consent(:whole_file)
  } else {
    outcome is :failed(:denied)
  }

  expect save("plan.txt", with_maintainers(6), file, true) is :failed(:denied)
}

test "the plan's own file is made again if it was removed" {
  file = opened_example()
  io.remove("plan.txt")
  expect save("plan.txt", with_maintainers(6), file, false) is :saved(_)
  expect file_text("plan.txt") == with_maintainers(6)
}

test "a new file is private, and one that's replaced keeps its mode" {
  :saved(file) = save("plan.txt", example_file, none, false) else panic("it wasn't saved")
  expect mode_of("plan.txt") == 0o600
  file_details.chmod("plan.txt", 0o664)
  expect save("plan.txt", with_maintainers(6), file, each(true, false)) is :saved(_)
  expect mode_of("plan.txt") == 0o664
}

test "a save to a folder, a device or a missing folder fails" {
  io.make_folders("plans")
  may_replace = each(true, false)
  expect save("plans", with_maintainers(6), none, may_replace) is :failed(:is_folder)
  expect save("/dev/null", with_maintainers(6), none, may_replace) is :failed(:not_file)
  expect save("no/plan.txt", with_maintainers(6), none, may_replace) is :failed(:missing)
}

test "a full disk leaves the old file, and nothing beside it" {
  file = opened_example()
  Fs.free_bytes = each(0, 100)
  expect save("plan.txt", with_maintainers(6), file, each(true, false)) is :failed(:full)
  expect file_text("plan.txt") == example_file and Fs.files.size == 1
}

test "whichever step of a save fails, the old file is as it was" {
  file = opened_example()
  step = each(0..10)
  Fs.failing_changes = [step]
  is_saved = save("plan.txt", with_maintainers(6), file, each(true, false)) is :saved(_)
  expect file_text("plan.txt") == if is_saved { with_maintainers(6) } else { example_file }
  if step == 9 { expect is_saved }  // So no step was left out.
}

// Expects the save to end within five seconds. The limit here only stops one that never would.
fn prompt_save(path: Path, text: Str, own: PlanFile?, may_replace: Bool) -> SaveOutcome {
  start = Clock.monotonic()
  outcome = tasks.limit_waits(1m, () => save(path, text, own, may_replace))
  expect Clock.monotonic() - start < 5s
  outcome
}

test "whichever call fails, a save ends promptly, and the chair can save elsewhere" {
  file = opened_example()
  call = each(0..80)
  Fs.failing_calls = [call]
  outcome = prompt_save("plan.txt", with_maintainers(6), file, each(true, false))
  expect file_text("plan.txt")
    == if outcome is :saved(_) { with_maintainers(6) } else { example_file }
  if call == 79 { expect Fs.failing_calls.size == 1 }  // So no call was left out.

  Fs.failing_calls = []
  expect prompt_save("other.txt", with_maintainers(6), file, false) is :saved(_)
}

// Does what another copy's save does if it stalls for a while, and then gives up.
fn hold_turn(name: Str, stall: Duration) {
  folder = io.Folder.open_to_edit(".")
  :ok(draft) = Disk.draft_in_turn(folder.handle, name, :writable, none) else panic("it's taken")
  _ = tasks.sleep(stall)
  _ = Disk.unlink(draft)
  _ = Disk.close(draft)
}

test "however long another copy has the file, a save ends promptly, and says so if it's busy" {
  run_as_written()
  file = opened_example()
  name = each("plan.txt", "new.txt")
  before = Fs.files.get(name)
  stall = each(1s, 6s, 1h)
  text = each(with_maintainers(6), example_file)
  may_replace = each(true, false)
  (outcome, _) =
    tasks.all(() => prompt_save("./{name}", text, file, may_replace), () => hold_turn(name, stall))

  if stall == 1s {
    expect outcome is :saved(_) and file_text(name) == text
  } else {
    expect outcome is :failed(:busy) and Fs.files.get(name) == before
  }
}

test "a save that gives up doesn't undo another copy's save of the same plan" {
  run_as_written()
  file = opened_example()
  stall = each(1s, 2500ms, 3500ms, 6s)
  _ = tasks.all(
    () => prompt_save("plan.txt", with_maintainers(6), file, false),
    () => {
      hold_turn("plan.txt", stall)
      Fs.write_file("plan.txt", with_maintainers(6))
    },
  )

  expect file_text("plan.txt") == with_maintainers(6)
}

test "if a report is put in the file while a save waits for its turn, the chair is warned of it" {
  run_as_written()
  file = opened_example()
  theirs = example_file + "Result\nNotes"
  may_replace = each(true, false)
  (outcome, _) = tasks.all(
    () => prompt_save("plan.txt", with_maintainers(6), file, may_replace),
    () => tasks.all(
      () => hold_turn("plan.txt", 1s),
      () => {
        _ = tasks.sleep(500ms)
        Fs.write_file("plan.txt", theirs)
      },
    ),
  )

  expect outcome is :needs_consent(:unread_text_and_changes) and file_text("plan.txt") == theirs
}

test "if two copies save at once, one is saved and the other is asked" {
  file = opened_example()
  theirs = with_maintainers(4)
  (first, second) = tasks.all(
    () => prompt_save("plan.txt", with_maintainers(6), file, false),
    () => prompt_save("plan.txt", theirs, file, false),
  )

  expect [first, second] is [:saved(_), :needs_consent(_)] | [:needs_consent(_), :saved(_)]
  expect file_text("plan.txt") == if first is :saved(_) { with_maintainers(6) } else { theirs }
}

test "after a power cut, the file holds all of the old plan or all of the new one" {
  file = opened_example()
  step = each(0..10)
  Disk.power_loss_after = step
  is_saved = save("plan.txt", with_maintainers(6), file, each(true, false)) is :saved(_)
  Disk.restart(each(0..10))
  expect file_text("plan.txt") == with_maintainers(6)
    or (not is_saved and file_text("plan.txt") == example_file)
  if step == 9 { expect is_saved }  // So no step was left out.
}
