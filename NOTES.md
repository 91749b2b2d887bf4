# Notes

## Open questions
None.

## Rules that must always hold
1. Votes for, votes against and abstentions add up to the members taking part, and everyone votes
   as their ranking says.
2. A tie keeps the standing text.
3. If some version would beat the winner head to head, the report names it and gives the count.
4. Every version gets its vote. Nesting and ordering never lose a version or list one twice.
5. Each version in the outline has a title, and a ranking names only versions in the outline.
6. I'm told that the order decides the result when, with my first motion still first, it does, and
   only then. The report names each version that could win only under another standing text, and
   names no other version that way.
7. `w` never changes the standing text, and elects the selected version whenever some order with that
   standing text would.
8. If the majorities go round in a circle I'm told so, and every circle that I'm shown is real. No
   circle of three that's left out is stronger than one that's listed. Those that are listed, and the
   number that I'm told are left out, add up to all the circles of three that there are.
9. A plan that I save opens as the same plan: the same letters, titles, nesting, order, blocs,
   rankings and absences, whatever I typed in them. Every rule for a plan that I typed holds for one
   that I opened.
10. A file changes only when I save to it, and then holds all of the old plan or all of the new one.
    Unless I agree to it, a save never erases any text that opening the file left unread.
11. An unusual line break, or a comma mixed with `>`, never changes the votes without my being told.
12. A save never leaves me waiting more than five seconds for its turn at a file. The one known
    exception is in README.md, under "Limits".

## Other rules
These are the ones that neither SPEC.md nor README.md gives.

### The outline
- A version keeps its letter when it moves. A new one gets the first free letter, and every bloc puts
  it last until its ranking is edited.
- A line moves with its amendments, and only past its rivals. Unnesting puts it after all the other
  amendments to the text that it amended. Deleting a line moves its amendments out by one level.
- On the screen, no line is indented further than one that's six deep. At 80 columns each line shows
  its letter and at least eight characters of its title, or seven wide ones if it's five deep. Deeper
  than that, its indentation gives way if they need the room.
- If the selected version can't win, `w` changes nothing, and says whether it's the standing text that
  stops it. On the example that `x` loads, `w` nests no deeper than an amendment to an amendment.

### What's typed
- A title or a bloc's name can't be blank, but two may be the same.
- A bloc has at least one member, and at most what a 64-bit integer holds. Its size may have commas
  only where the report would print them, so `1,20` is refused.
- A tab or a line break that's pasted into a form becomes a space. Other control characters and
  direction marks are dropped.
- In a ranking, case doesn't matter, and nor does the kind of space. An empty ranking is the same as
  `no preferences`.
- The refusal of a comma with a `>` comes before any other mistake in that ranking. It holds even for
  the `>` in `> rest`, and for a comma at an end.

### The report
- An absent bloc isn't taking part, so it doesn't count as abstaining.
- If only the winner could win but it ties with a rival, the report says that it's the standing text
  and that no rival beats it.
- Only a bloc's size is printed with commas. Counts of votes, of members taking part and of circles
  have none.
- Among circles, Z comes before AA, and the outline's order makes no difference.
- The longer circle that's listed is the shortest through the earliest letter that's in any circle, and
  equally short ones go by their letters. Other longer circles aren't counted.

### Keys and quitting
- A key that's pressed with Alt is never a command, and never closes a form. Terminals send Alt as
  Esc, so a key that comes within 50 ms of Esc counts as Alt and that key.
- `x` loads the example only when nothing has been entered.
- Opening a file can't be undone, and what `u` undoes can't be redone.
- Ctrl-C never asks. It prints the report, and the exit code is 130.
- After a closed terminal, SIGHUP, SIGINT, SIGQUIT or SIGTERM, the report is printed if there's time
  (see "Limits" in README.md). It leaves out what's still in a form. The program then ends by the signal.
- If the report can't be written, it goes to standard error, and the exit code is 1.

### Files
- In a file, Outline comes before Blocs, and either may be empty or left out. A heading isn't
  indented, a motion or a bloc has two spaces, and each level of amendment has two more.
- "Unsaved" goes by how the plan would be written, so a file's own spelling makes no difference. A plan
  that was never opened or saved is compared with an empty one.
- The plan's own file counts as its own under any of its names, and as changed if any byte differs.
- If the plan's own file has a Result heading now, "Replace?" says that everything from "Result" on
  will be lost, and also warns if another program has changed the file. For any other file, it says
  that what the file holds will be lost.
- A name that's typed for a save is read like a title, and may be any path. `~` isn't expanded, and no
  folder is made. A save to a folder, a pipe or a device fails, and so does one over a file that
  can't be read.
- A save gives up as busy after waiting a second and a half for a file. A slow disk has no time limit.
- A file that's replaced keeps its permissions. One that already holds just the plan's text is left in
  place, with its date.
- If a save fails at its last step, when the new plan is already in place, the old contents are put
  back. If the disk fails at that too, the file may hold all of the new plan.
