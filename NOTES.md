# Notes

## Open questions
None.

## Rules that must always hold
1. Votes for, votes against and abstentions add up to the members taking part, and everyone votes
   as their ranking says.
2. A tie keeps the standing text.
3. If some version would beat the winner head to head, the report names it and gives the count.
4. Every version gets its vote. Nesting and ordering never lose a version or list one twice.
5. I'm told that the order decides the result when, with my first motion still first, it does, and
   only then.
6. If the majorities go round in a circle I'm told so, and every circle that I'm shown is real.
7. Each version in the outline has a title, and a ranking names only versions in the outline.
8. `w` never changes the standing text, and elects the selected version whenever some order with that
   standing text would.
9. If a version could win only under another standing text, the report names it as such, and names no
   other version that way.
10. A plan that I save opens as the same plan: the same letters, titles, nesting, order, blocs,
    rankings and absences, whatever I typed in them.
11. A file changes only when I save to it, and then holds all of the old plan or all of the new one.
12. Every rule for a plan that I typed holds for one that I opened.
13. No circle of three that's left out is stronger than one that's listed.
14. The circles of three that are listed, and the number that I'm told are left out, add up to all the
    circles of three that there are.
15. Unless I agree to it, a save never erases any text that opening the file left unread.
16. An unusual line break, or a comma mixed with `>`, never changes the votes without my being told.
17. A save never leaves me waiting more than five seconds for its turn at a file.

## Other rules
- A version keeps its letter when it moves. A new one gets the first free letter, and every bloc puts
  it last until its ranking is edited. The letters end at ZZZ, since a file can have no longer one.
- A line moves with its amendments, and only past its rivals. Unnesting puts it after all the other
  amendments to the text that it amended. Deleting a line moves its amendments out by one level.
- On the screen, a line that's more than five deep is indented no further than one that's six deep,
  and has its depth as a number. At 80 columns it shows its letter and at least eight characters of its
  title, and its indentation gives way if they need the room. A line that's five deep keeps its
  indentation, even where that leaves room for only seven wide characters.
- An absent bloc isn't taking part, so it doesn't count as abstaining.
- A bloc has at least one member, and at most what a 64-bit integer holds. A title or a bloc's name
  can't be blank, but two may be the same.
- A tab or a line break that's pasted into a form becomes a space. Other control characters and
  direction marks are dropped.
- In a ranking, case doesn't matter, and any kind of space can stand for `>`. An empty ranking abstains
  on every vote, and so does `no preferences`. A closing `> rest` changes nothing.
- A ranking with both a comma and a `>` is refused for that, whatever else is wrong with it. So is one
  whose only `>` is in `> rest`, or whose comma is at an end.
- A size may have commas, but only where the report would print them, so `1,20` is refused.
- "Another order" is any outline of the same versions, of any depth, that has the same first motion.
  Nesting has no limit.
- If only the winner could win but it ties with a rival, the report says that it's the standing text
  and that no rival beats it.
- Only outright majorities make a circle. The report lists the five strongest circles of three, and
  says how many more there are, without commas. A circle is as strong as its smallest margin of votes
  for over votes against.
- A circle starts from its earliest letter, where Z comes before AA. Equally strong circles go by
  their first letter, then their second and then their third, whatever the outline's order.
- A longer circle is listed only if there's no circle of three, and then just one, with no count of
  others. It's the shortest through the earliest letter that's in any circle, and equally short ones
  go by their letters.
- For a version that could win only under another standing text, `w` changes nothing and says so.
- `w` may nest to any depth, but on the example it goes no deeper than an amendment to an amendment.
- A key that's pressed with Alt is never a command, and never closes a form. Terminals send Alt as
  Esc, so a key that comes within 50 ms of Esc counts as Alt and that key.
- `x` loads the example only when nothing has been entered.
- What `u` undoes can't be redone.
- In a file, Outline comes before Blocs, and either may be empty or left out. A heading isn't
  indented, a motion or a bloc has two spaces, and each level of amendment has two more.
- A file is opened whole or refused. Opening can't be undone, and saving leaves the undo history alone.
- A plan is unsaved just when it would be written differently from the one last opened or saved, or
  from an empty one if there's none. Nothing saves by itself.
- A save asks before it replaces a file, unless that's the plan's own file, under any of its names, has
  the very bytes that were last opened or saved, and has no Result heading.
- If the plan's own file has a Result heading now, the question says that everything from "Result" on
  will be lost, and also warns if another program has changed the file. For any other file, it says
  that what the file holds will be lost.
- A name that's typed for a save is read like a title, and may be any path. `~` isn't expanded, and no
  folder is made. A save to a folder, a pipe or a device fails, and so does one over a file that
  can't be read.
- A save gives up as busy after waiting a second and a half for a file. A slow disk has no time limit.
- A file that a save makes is private to me, and one that it replaces keeps its permissions. One that
  already holds just the plan's text is left in place, with its date.
- If a save fails at its last step, when the new plan is already in place, the old contents are put
  back. If the disk fails at that too, the file may hold all of the new plan.
- `q` asks only if the plan is unsaved, and Ctrl-C never asks. The report is also printed
  after Ctrl-C (exit code 130), a closed terminal, SIGTERM, SIGINT or SIGQUIT. If it can't be written,
  it goes to standard error and the exit code is 1.
