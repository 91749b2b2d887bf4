# Order of Amendments

This program shows a board's chair whether the order of voting would decide the result. She outlines
the motions and their amendments, and enters sample blocs of voters with their rankings. After each
change the program plays out the two-way votes, compares the winner with every rival, says which
versions could win in another order, and notes any circular majorities.

## An example
A board of nine has three versions of a funding policy. Save this plan as `plan.txt`:

    Outline
      A (Current policy)
      B (Pay maintainers)
      C (Match donations)

    Blocs
      Stewards (4 members): A > B > C
      Maintainers (3 members): B > C > A
      Sponsors (2 members): C > A > B

Then build the program, and ask for the plan's report:

    stet build
    tmp/main --report plan.txt

The second command prints this:

    Outline
      A (Current policy)
      B (Pay maintainers)
      C (Match donations)

    Blocs
      Stewards (4 members): A > B > C
      Maintainers (3 members): B > C > A
      Sponsors (2 members): C > A > B

    Result
      C (Match donations) wins.
      The order of voting decides the result: A, B or C could win.
      B (Pay maintainers) would beat C head to head: 7 for, 2 against, 0 abstaining.
      Some majorities are circular, as listed below.

    Agenda, with 9 members taking part
      1. Replace A (Current policy) with B (Pay maintainers)?
         3 for, 6 against, 0 abstaining. Defeated, so A stands.
      2. Replace A (Current policy) with C (Match donations)?
         5 for, 4 against, 0 abstaining. Carried, so C replaces A.

    Each rival against the winner
      A (Current policy) loses to C: 4 for, 5 against, 0 abstaining.
      B (Pay maintainers) beats C: 7 for, 2 against, 0 abstaining.

    Circular majorities
      A beats B by 6 to 3, B beats C by 7 to 2 and C beats A by 5 to 4.

C wins only because B is voted out before they meet. If you indent C's line by two more spaces, it
becomes an amendment to B, and the same voters keep A.

## Working on the screen
Without `--report`, the program fills the terminal and reads single keys. It prints the report when
you quit.

    tmp/main                 # starts with an empty plan
    tmp/main plan.txt        # opens a plan, or starts one that will be saved there
    tmp/main > agenda.txt    # sends the printed report to a file

Press `m` to add each motion, `a` to amend the selected line, and `b` to add each bloc. To look around
first, press `x` in an empty plan, which loads a board with five versions.

| Where | Keys |
|-|-|
| Anywhere | `m` adds a motion, `b` adds a bloc, Tab goes to the next panel, `u` undoes, `s` saves, `S` saves under another name, `?` helps and `q` quits |
| Outline | ↑ ↓ select, `a` adds an amendment, `e` renames, `[` `]` reorder, → ← nest and unnest, `d` deletes, and `w` rearranges the outline so that the selected version wins, with the same first motion |
| Blocs | ↑ ↓ select, `e` edits, `+` `-` change the size, Space marks a bloc absent or present, and `d` deletes |
| Report | ↑ ↓, Page Up and Page Down scroll |

A line that's more than five deep shows its depth as a number, as in `17 └ R`.

## Writing a ranking
A ranking is written best first, as in `B > A = C`. Versions that are left out come last together, and
a bloc abstains between equals. The forms also take what the report prints: `B > rest`,
`no preferences` and a size such as `1,200`.

A comma or a space between two letters means "better than", so `A, B, C`, `A B C` and `A > B C` are all
`A > B > C`. Only `=` makes equals. A ranking with both a comma and a `>`, such as `A > B, C`, is refused
in a form or a file, since it could mean either.

## Reading the report
The first motion is the standing text, so list the current policy first if keeping it is an option.
Lines are put to the vote from the top down, each after its own amendments are settled. So if C amends
B, then C is put against B, and whichever survives is put against the text that stands by then. A tie
keeps the standing text.

Another order is any outline of the same versions, of any depth, that has the same first motion. So
the "could win" list and `w` leave the standing text where it is. A board with no policy yet may put
any version first, so the report also names those that would need that, as in "If another text were
standing, B could win too." To try one, move it to the top yourself.

Under "Circular majorities" are the five strongest circles of three versions, strongest first, and then
how many more there are. A circle is as strong as its smallest margin of votes for over votes against.
Ties can leave the majorities going round though no three do, and then one longer circle is listed.

## Saving and opening
Nothing saves by itself. The report's panel has the file's name in its title, with "unsaved" while the
plan differs from the one last opened or saved. Only then does `q` ask first, and offer to save.

A save asks before it replaces a file, unless that's the plan's own, nobody else has changed it and it
has no Result heading. A save writes just the plan, so replacing a report loses everything from
"Result" on, including any notes. If a save fails, the screen says why, and the old file is kept. If
another copy of the program is stalled in saving the same file, a save gives up within five seconds and
says that the file is busy.

A plan's file is the Outline and Blocs parts of its report, in UTF-8, so it can be sent to a colleague
or corrected in a text editor. A version's letter is one to three capitals, and an absent bloc is
written as in `Users (1 member, absent): B > rest`. Everything from a "Result" heading on is ignored, so
a printed report opens too. If a file has several reports, only the first opens.

A file with any mistake is refused with exit code 1, and a message that names the first bad line.
Blank lines, spaces at a line's end, Windows line ends and a byte order mark don't matter. Lines end at
line feeds, and are counted by them. A carriage return, a vertical tab, a form feed, U+0085, U+2028 or
U+2029 within a line is a mistake, since an editor may show it as a line break. They don't matter among
the spaces at a line's end, or after the Result heading.

## What's proved and what's only tested
What's proved holds for every plan, while what's tested has only been tried on some. The counts, the
winner and the versions that could win are proved. The list of circles rests on checks that are made on
every call, and saving is proved in part.

The proofs are about the results that the program works out, for a plan that's typed or opened. Reading
what's typed or opened, acting on a key, and putting the results into words are only tested. Nor do the
proofs rule out a panic or a hang. To check it all yourself, run these:

    stet prove --thorough
    stet test --thorough --scripts

### The votes and the winner
These are proved:
- In every vote, each bloc that's present votes as its ranking says, and for, against and abstaining
  add up to the members taking part.
- Lines are put from the top down, each after its own amendments are settled, and each against the
  text that stands by then. That text is always from higher up the outline.
- A vote replaces the standing text only with more for than against, so a tie keeps it, and a first
  motion that nothing beats wins. The winner is never voted out, and every other version is voted out
  exactly once.
- The winner is compared with every rival. Each that would beat it head to head is found, with the
  right count, and each that's found does beat it.

### Other orders of voting
These are proved:
- A version is on the "could win" list if some outline of the same versions, with the same first
  motion, elects it, and only then. Those outlines may have any depth.
- The report says that the order decides just when a version besides the winner is on that list.
  Otherwise no rival beats the winner, and one ties with it only if the winner is the first motion.
- A version that beats every other wins under any outline.
- A version is said to need another standing text if some outline elects it but none with this first
  motion does, and only then.
- After `w`, the outline has the same versions and the same first motion, and the blocs are as they
  were. The selected version then wins, unless no outline with that first motion would elect it.

What `w` says, how deep it nests, and that it changes nothing when the version can't win are only tested.

### Circular majorities
A library says which majorities are circular, and finds any longer circle. The program checks its
answers on every call, and panics at one that could break a rule below. When the checks pass, these are
proved:
- Each listed circle closes, and each step is an outright majority with the right count.
- If the majorities go round in any circle, at least one is listed. A longer one is listed alone, and
  only if there's no circle of three.
- At most five circles are listed. Each circle of three is there at most once and starts from its
  earliest letter. The strongest comes first, and equally strong ones go by their letters.
- A circle of three is left out only if five are listed that all come before it in that order, so none
  that's left out is stronger than one that's listed.
- The circles of three that are listed and the number left out add up to all that there are.

These are only tested:
- The checks never fail.
- The right longer circle is chosen, and it never passes through a version twice.
- The report prints the listed circles in their order, once each and with no others.

### Editing, the screen and the report
These are proved:
- Adding, moving or deleting a line never loses another version or lists one twice. A deleted version
  leaves every ranking, and the others keep their places there.
- Each version in the outline has a title, and a ranking names only versions in the outline.
- The report leaves out none of these findings: each version that would beat the winner, whether the
  order decides between rivals, any versions that need another standing text, each listed circle, and
  how many more circles of three there are.
- The report that's kept for the screen is always the one for the current outline and blocs.

These are only tested:
- A title, a name, a size or a ranking is read rightly from what's typed or pasted.
- A line that's moved goes to the right place, and takes its amendments along.
- A bloc can be added, edited, resized, deleted and marked absent.
- The screen, undo, printing and the keys work, and a key acts on the selected line or bloc.
- Each line of the outline can be read at 80 columns, however deep it is.
- The report shows the agenda and each rival's count against the winner, and says nothing more.
- The report has the right words, letters and numbers, and names the right winner. For generated
  boards, its "would beat" lines, what it says of other orders and standing texts, and its circles are
  compared with slow models. A script also types 60 versions and 40 blocs into the built program,
  and works out the counts, the circles and the "could win" list again.

### Saving and opening
These are proved:
- Only a save changes a file, and it changes just one.
- Unless a save has permission to replace a file, it writes only where it expects to lose nothing: where
  there's no file, or the file holds the text that's being saved, or it holds just what was last opened
  or saved and no Result heading was found in that.
- A save takes at most two turns at writing a file, and asks to wait at most a second and a half for each.
- A save counts as done only once the current plan's text has been written, and "save and quit" quits
  only then.
- Saving leaves the plan and the undo history alone. After a save that doesn't happen, the plan keeps
  the file name that it had.
- The plan is marked as unsaved just when its text differs from what was last opened or saved.

These are only tested, and the rules above rely on the first five:
- A save goes to the file that the chair named, and has permission to replace it only if she agreed.
- The plan's text holds the whole plan, so that a saved plan or a printed report opens as the same one,
  however awkward its titles and names are.
- The program rightly remembers what was last opened or saved.
- A Result heading is found whenever opening the file left some text unread.
- The file on disk is compared with what the save expects, and is then replaced in one piece. So it holds
  all of the old plan or all of the new one after a power cut, and the old one if any one step fails.
- A save ends within five seconds if any one call fails, or another copy has the file. A script also
  tries both on the built program, and a leased file, where strace can be run.
- The right keys save, and "Replace?" is asked when it should be and says what will be lost.
- A bad file is refused at the right line, wherever an unusual line break is put in it.

## Limits
- The letters end at ZZZ, so a plan has at most 18,278 versions. At 200 versions and 100 blocs, each
  change takes about half a second.
- A title or a name that's just an invisible character, such as U+200B, isn't refused as blank.
- On a terminal that doesn't mark pastes, a second pasted line runs as keys.
- Two lines of a file that are joined by a slip, or by a control character that isn't named above, such
  as U+001E, may open as one. A file that's cut short may open as a smaller plan.
- A newly saved file is private to its owner, even in a shared folder.
- A failed save may leave the whole plan under its new name, or a hidden `.saving~` file.
- If another program, such as a file server, takes a lease on the file in the middle of a save, it can
  hold the save up for over five seconds.
- Saving to the file that the report is redirected to loses the report. `--report` gives it again.
- `q` doesn't ask if someone else has removed or changed the plan's file.
- After a signal the program has five seconds to end, so if it's in the middle of a slower change, it
  prints no report.
