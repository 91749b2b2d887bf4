import file_details
import sim
import system { FakeDisk }
import ./helpers { example_file }

with Fs, Disk, FileInfo, FileControl = FakeDisk.new()

const revised = example_file.replace("5 members", "6 members")

fn holds(name: Str, text: Str) -> Bool { Fs.files.get(name) == text.bytes }

fn opened_example() -> PlanFile {
  io.save("plan.txt", example_file)
  open("plan.txt").1
}

test "a new file is made without asking, and then it's the plan's own" {
  file = save("plan.txt", example_file, none, false) else panic("it asked")
  expect holds("plan.txt", example_file) and file.path.display() == "plan.txt"
  expect save("plan.txt", revised, file, false) is not none and holds("plan.txt", revised)
  expect Fs.files.size == 1
}

test "the plan's own file is replaced without asking, under any of its names" {
  file = opened_example()
  file_details.make_symlink("plan.txt", "link.txt")
  path: Path = each("plan.txt", "./plan.txt", "/here/plan.txt", "link.txt")
  expect save(path, revised, file, false) is not none and holds("plan.txt", revised)
}

test "any other file is kept until she agrees, even if it holds the same plan" {
  own = if each(true, false) { opened_example() } else { none }
  other = each("", "Minutes", example_file)
  io.save("other.txt", other)
  expect save("other.txt", revised, own, false) is none and holds("other.txt", other)
  expect save("other.txt", revised, own, true) is not none and holds("other.txt", revised)
}

test "so is her own, if another program has changed or made it" {
  file = if each(true, false) { opened_example() } else { PlanFile.unmade("plan.txt") }
  theirs = each("", example_file + "\n", example_file.replace("Users", "Peers"))
  io.save("plan.txt", theirs)
  expect save("plan.txt", revised, file, false) is none and holds("plan.txt", theirs)
}

test "her own file is made again if it was removed" {
  file = opened_example()
  io.remove("plan.txt")
  expect save("plan.txt", revised, file, false) is not none and holds("plan.txt", revised)
}

test "a save to a folder, a device or a missing folder fails" {
  io.make_folders("plans")
  may_replace = each(true, false)
  expect save("plans", revised, none, may_replace) fails io.Error { reason: :is_folder, .. }
  expect save("/dev/null", revised, none, may_replace) fails io.Error { reason: :not_file, .. }
  expect save("no/plan.txt", revised, none, may_replace) fails io.Error { reason: :missing, .. }
}

test "a full disk leaves the old file, and nothing beside it" {
  file = opened_example()
  Fs.free_bytes = each(0, 100)
  expect save("plan.txt", revised, file, each(true, false)) fails io.Error { reason: :full, .. }
  expect holds("plan.txt", example_file) and Fs.files.size == 1
}

test "whichever step of a save fails, the old file is as it was" {
  file = opened_example()
  step = each(0..10)
  Fs.failing_changes = [step]
  is_saved = (save("plan.txt", revised, file, each(true, false)) is not none) catch _ { false }
  expect holds("plan.txt", if is_saved { revised } else { example_file })
  if step == 9 { expect is_saved }  // So no step was left out.
}

test "after a power cut, the file holds all of the old plan or all of the new one" {
  file = opened_example()
  step = each(0..10)
  Disk.power_loss_after = step
  is_saved = (save("plan.txt", revised, file, each(true, false)) is not none) catch _ { false }
  Disk.restart(each(0..10))
  expect holds("plan.txt", revised) or (not is_saved and holds("plan.txt", example_file))
  if step == 9 { expect is_saved }  // So no step was left out.
}
