# Notes

## Open questions
- **May another order change which text is standing?** Here it may, so "could win" and `w` can move
  the first motion. If a new policy ties 3 to 3 with the current one, the report says that either could
  win, and `w` puts the new one first. With the first motion fixed, only the current one could.
- **Should a plan be kept between runs?** SPEC.md names no file, so the program opens none. The
  printed report has all that was entered, but it can't be read back in. Ctrl-C quits without asking,
  and what `u` undoes can't be redone.
- **How deep may amendments nest?** Many rule books stop at an amendment to an amendment. SPEC.md
  gives no limit, so there's none, and "could win in another order" counts outlines of any depth.
  `w` nests three deep for the example's C or D. At 80 columns, a line that's about 14 deep is
  indented out of sight.
- **Who abstains?** SPEC.md doesn't say. Here a bloc abstains when it ranks the two versions equally,
  and a vote is carried by more for than against, however many abstain.

## Rules that must always hold
1. Votes for, votes against and abstentions add up to the members taking part, and everyone votes
   as their ranking says.
2. A tie keeps the standing text.
3. If some version would beat the winner head to head, the report names it and gives the count.
4. Every version gets its vote. Nesting and ordering never lose a version or list one twice.
5. I'm told that the order decides the result when it does, and only then.
6. If the majorities go round in a circle I'm told so, and every circle that I'm shown is real.
7. Each version in the outline has a title, and a ranking names only versions in the outline.

## Other rules
- A version keeps its letter when it moves. A new one gets the first free letter, and every bloc puts
  it last until its ranking is edited.
- A line moves with its amendments, and only past its rivals. Unnesting puts it after all the other
  amendments to the text that it amended. Deleting a line moves its amendments out by one level.
- An absent bloc isn't taking part, so it doesn't count as abstaining.
- A bloc has at least one member, and at most what a 64-bit integer holds. A title or a bloc's name
  can't be blank, but two may be the same.
- A tab or a line break that's pasted into a form becomes a space. Other control characters and
  direction marks are dropped.
- In a ranking, case doesn't matter, and any kind of space or a comma can stand for `>`. An empty
  ranking abstains on every vote.
- A tie at the top counts as the order deciding the result, since whichever text stands would win.
- Only outright majorities make a circle. There can be very many circles, so the report lists enough
  of them to show each circular majority at least once.
- `w` may move the first motion too, and may nest to any depth.
- A key that's pressed with Alt is never a command, and never closes a form. Terminals send Alt as
  Esc, so a key that comes within 50 ms of Esc counts as Alt and that key.
- `x` loads the example only when nothing has been entered.
- `q` asks first, unless nothing has been entered. The report is also printed after Ctrl-C (exit code
  130), a closed terminal, SIGTERM, SIGINT or SIGQUIT. If it can't be written, it goes to standard
  error and the exit code is 1.
