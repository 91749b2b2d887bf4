# Order of Amendments

Shows a board's chair whether the order of voting would decide the result. She outlines the motions
and their amendments, and enters sample blocs of voters with their rankings. After each change the
program plays out the two-way votes, compares the winner with every rival, says which versions could
win in another order, and notes any circular majorities.

    stet build
    tmp/main                 # prints the agenda and the report when you quit
    tmp/main > agenda.txt    # the same, into a file

Press `x` for an example, whose report begins:

    Result
      E (Security work only) wins.
      The order of voting decides the result: A, B, C, D or E could win.
      B (Pay maintainers) would beat E head to head: 9 for, 6 against, 0 abstaining.

| Where | Keys |
|-|-|
| Anywhere | `m` adds a motion, `b` adds a bloc, Tab goes to the next panel, `u` undoes, `?` helps and `q` quits |
| Outline | ↑ ↓ select, `a` adds an amendment, `e` renames, `[` `]` reorder, → ← nest and unnest, `d` deletes, and `w` rearranges the outline so that the selected version wins |
| Blocs | ↑ ↓ select, `e` edits, `+` `-` change the size, Space marks a bloc absent or present, and `d` deletes |
| Report | ↑ ↓, Page Up and Page Down scroll |

The first motion is the standing text, so list the current policy first if keeping it is an option.
Lines are put from the top down, each after its own amendments are settled. So the example's E is put
against D, and whichever survives is put against the text that stands by then.

A ranking is written as `B > A = C`. Versions that are left out come last together, and a bloc
abstains between equals. Nothing is kept between runs.

## What's proved
- In every vote, each bloc that's present votes as its ranking says, and for, against and abstaining
  add up to the members taking part.
- A vote replaces the standing text only with more for than against, so a tie keeps it. The winner is
  never voted out, and every other version is voted out exactly once.
- Every version that would beat the winner head to head is found, with the right count, and no other.
- No outline of the same versions elects one that's missing from the list of those that could win.
  A version that beats every other wins under any outline.
- Moving a line never loses a version or lists one twice, and a deleted version leaves every
  ranking.
- The report that the screen draws from is always the one for the current outline and blocs.

## What's only tested
- Which two versions meet in each vote, and which of them is standing, against a slow model.
- That each version that's said to be able to win really can, against every outline of four versions,
  and that `w` finds it an outline with all the versions.
- That the circles are real and show every circular majority, against a slow model.
- Reading rankings, putting the findings into words, the screen, the keys, undo and printing.

A script enters 60 versions and 40 blocs into the built program, and counts the votes again. There's
no limit on either, but at 200 versions and 100 blocs each change takes a second or two.
