# Notes

## Open questions
- **May a line that's five deep give up some indentation for a title in wide characters, such as
  Chinese?** At 80 columns it can have room for only seven of them, where every line should show eight.
  But lines up to five deep are to keep their look, so here it doesn't.

## Rules that must always hold
1. Votes for, votes against and abstentions add up to the members taking part, and everyone votes
   as their ranking says.
2. A tie keeps the standing text.
3. If some version would beat the winner head to head, the report names it and gives the count.
4. Every version gets its vote. Nesting and ordering never lose a version or list one twice.
5. I'm told that the order decides the result when, with my first motion still first, it does, and
   only then.
6. If the majorities go round in a circle I'm told so, and every circle that I'm shown is real.
7. Each version in the outline has a title, and a ranking names only versions in the outline.
8. `w` never changes the standing text, and elects the selected version whenever some order with that
   standing text would.
9. If a version could win only under another standing text, the report names it as such, and names no
   other version that way.

## Other rules
- A version keeps its letter when it moves. A new one gets the first free letter, and every bloc puts
  it last until its ranking is edited.
- A line moves with its amendments, and only past its rivals. Unnesting puts it after all the other
  amendments to the text that it amended. Deleting a line moves its amendments out by one level.
- On the screen, a line that's more than five deep is indented no further than one that's six deep,
  and has its depth as a number. At 80 columns it shows its letter and at least eight characters of its
  title, and its indentation gives way if they need the room.
- An absent bloc isn't taking part, so it doesn't count as abstaining.
- A bloc has at least one member, and at most what a 64-bit integer holds. A title or a bloc's name
  can't be blank, but two may be the same.
- A tab or a line break that's pasted into a form becomes a space. Other control characters and
  direction marks are dropped.
- In a ranking, case doesn't matter, and any kind of space or a comma can stand for `>`. An empty
  ranking abstains on every vote.
- "Another order" is any outline of the same versions, of any depth, that has the same first motion.
  Nesting has no limit.
- If only the winner could win but it ties with a rival, the report says that it's the standing text
  and that no rival beats it.
- Only outright majorities make a circle. There can be very many circles, so the report lists enough
  of them to show each circular majority at least once.
- For a version that could win only under another standing text, `w` changes nothing and says so.
- `w` may nest to any depth, but on the example it goes no deeper than an amendment to an amendment.
- A key that's pressed with Alt is never a command, and never closes a form. Terminals send Alt as
  Esc, so a key that comes within 50 ms of Esc counts as Alt and that key.
- `x` loads the example only when nothing has been entered.
- What `u` undoes can't be redone.
- `q` asks first, unless nothing has been entered, and Ctrl-C doesn't ask. The report is also printed
  after Ctrl-C (exit code 130), a closed terminal, SIGTERM, SIGINT or SIGQUIT. If it can't be written,
  it goes to standard error and the exit code is 1.
