# Order of Amendments

Shows a board's chair whether the order of voting would decide the result. She outlines the motions
and their amendments, and enters sample blocs of voters with their rankings. After each change the
program plays out the two-way votes, compares the winner with every rival, says which versions could
win in another order, and notes any circular majorities.

    stet build
    tmp/main                      # prints the agenda and the report when you quit
    tmp/main > agenda.txt         # the same, into a file
    tmp/main plan.txt             # opens a plan, or starts one that will be saved there
    tmp/main --report plan.txt    # just prints its report, and needs no terminal

Press `x` for an example, whose report begins:

    Result
      E (Security work only) wins.
      The order of voting decides the result: A, B, C, D or E could win.
      B (Pay maintainers) would beat E head to head: 9 for, 6 against, 0 abstaining.

| Where | Keys |
|-|-|
| Anywhere | `m` adds a motion, `b` adds a bloc, Tab goes to the next panel, `u` undoes, `s` saves, `S` saves under another name, `?` helps and `q` quits |
| Outline | ↑ ↓ select, `a` adds an amendment, `e` renames, `[` `]` reorder, → ← nest and unnest, `d` deletes, and `w` rearranges the outline so that the selected version wins, with the same first motion |
| Blocs | ↑ ↓ select, `e` edits, `+` `-` change the size, Space marks a bloc absent or present, and `d` deletes |
| Report | ↑ ↓, Page Up and Page Down scroll |

The first motion is the standing text, so list the current policy first if keeping it is an option.
Lines are put from the top down, each after its own amendments are settled. So the example's E is put
against D, and whichever survives is put against the text that stands by then.

Another order is any outline of the same versions, of any depth, that has the same first motion. So
the "could win" list and `w` leave the standing text where it is. A board with no policy yet may put
any version first, so the report also names those that would need that, as in "If another text were
standing, B could win too." To try one, move it to the top yourself.

Under "Circular majorities" are the five strongest circles of three versions, strongest first, and then
how many more there are. A circle is as strong as its smallest margin of votes for over votes against.
Ties can leave the majorities going round though no three do, and then one longer circle is listed.

On the screen, a line that's more than five deep has its depth as a number, as in `17 └ R`.

A ranking is written as `B > A = C`. Versions that are left out come last together, and a bloc
abstains between equals. The forms also take what the report prints: `B > rest`, `no preferences`
and a size such as `1,200`.

A comma or a space between two letters means "better than", so `A, B, C`, `A B C` and `A > B C` are all
`A > B > C`. Only `=` makes equals. A ranking with both a comma and a `>`, such as `A > B, C`, is refused
in a form or a file, since it could mean either.

## Saving and opening
A plan's file is the Outline and Blocs parts of its report, in UTF-8, so it can be sent to a colleague
or corrected in a text editor:

    Outline
      A (Current policy)
      B (Pay maintainers)
        C (Cap each grant)

    Blocs
      Maintainers (1,200 members): B > C > rest
      Users (1 member, absent): no preferences

Everything from a "Result" heading on is ignored, so a printed report opens too. If a file has several
reports, only the first opens. Blank lines, spaces at a line's end, Windows line ends and a byte order
mark don't matter. A letter is one to three capitals.
A file with any mistake is refused with exit code 1, and a message that names the first bad line.

Lines end at line feeds, and are counted by them. A carriage return, a vertical tab, a form feed,
U+0085, U+2028 or U+2029 within a line is a mistake, since an editor may show it as a line break. They
don't matter among the spaces at a line's end, or after the Result heading.

Nothing saves by itself. The report's panel has the file's name in its title, with "unsaved" while the
plan differs from the one last opened or saved. Only then does `q` ask first, and offer to save. A save
asks before it replaces a file, unless that's the plan's own, nobody else has changed it and it has no
Result heading. A save writes just the plan, so replacing a report loses everything from "Result" on,
including any notes. If a save fails, the screen says why, and the old file is kept. If another copy of
the program is stalled in saving the same file, a save gives up within five seconds and says that the
file is busy.

## Limits
- The letters end at ZZZ, so a plan has at most 18,278 versions. At 200 versions and 100 blocs, each
  change takes about half a second.
- A title or a name that's just an invisible character, such as U+200B, isn't refused as blank.
- On a terminal that doesn't mark pastes, a second pasted line runs as keys.
- Two lines of a file that are joined by a slip, or by a control character that isn't named above, such
  as U+001E, may open as one. A file that's cut short may open as a smaller plan.
- A newly saved file is private to its owner, even in a shared folder.
- A failed save may leave the whole plan under its new name, or a hidden `.saving~` file.
- If another program, such as a file server, takes a lease on the file in the middle of a save, it can
  hold the save up for over five seconds.
- Saving to the file that the report is redirected to loses the report. `--report` gives it again.
- `q` doesn't ask if someone else has removed or changed the plan's file.
- After a signal the program has five seconds to end, so if it's in the middle of a slower change, it
  prints no report.

## What's proved
The proofs here and in the next section are about the results that the program works out. Reading
what's typed or opened, acting on a key, and putting the results into words are only tested. Nor do the
proofs rule out a panic or a hang.

- In every vote, each bloc that's present votes as its ranking says, and for, against and abstaining
  add up to the members taking part.
- Lines are put from the top down, each after its own amendments are settled, and each against the
  text that stands by then. That text is always from higher up the outline.
- A vote replaces the standing text only with more for than against, so a tie keeps it, and a first
  motion that nothing beats wins. The winner is never voted out, and every other version is voted out
  exactly once.
- The winner is compared with every rival. Each that would beat it head to head is found, with the
  right count, and each that's found does beat it.
- A version is on the "could win" list if some outline of the same versions, with the same first
  motion, elects it, and only then. Those outlines may have any depth.
- The report says that the order decides just when a version besides the winner is on that list.
  Otherwise no rival beats the winner, and one ties with it only if the winner is the first motion.
- A version that beats every other wins under any outline.
- A version is said to need another standing text if some outline elects it but none with this first
  motion does, and only then.
- After `w`, the outline has the same versions and the same first motion, and the blocs are as they
  were. The selected version then wins, unless no outline with that first motion would elect it.
- Adding, moving or deleting a line never loses another version or lists one twice. A deleted version
  leaves every ranking, and the others keep their places there.
- Each version in the outline has a title, and a ranking names only versions in the outline.
- The report leaves out none of these findings: each version that would beat the winner, whether the
  order decides between rivals, any versions that need another standing text, each listed circle, and
  how many more circles of three there are.
- The report that's kept for the screen is always the one for the current outline and blocs.
- All of that holds for a plan that's opened, as for one that's typed.

Saving is proved only in part:
- Only a save changes a file, and it changes just one.
- Unless a save has permission to replace a file, it writes only where it expects to lose nothing: where
  there's no file, or the file holds the text that's being saved, or it holds just what was last opened
  or saved and no Result heading was found in that.
- A save takes at most two turns at writing a file, and asks to wait at most a second and a half for each.
- A save counts as done only once the current plan's text has been written, and "save and quit" quits
  only then.
- Saving leaves the plan and the undo history alone. After a save that doesn't happen, the plan keeps
  the file name that it had.
- The plan is marked as unsaved just when its text differs from what was last opened or saved.

Those rules rely on five things that are only tested:
- A save goes to the file that the chair named, and has permission to replace it only if she agreed.
- The plan's text holds the whole plan.
- The program rightly remembers what was last opened or saved.
- A Result heading is found whenever opening the file left some text unread.
- The file on disk is compared with what the save expects, and is then replaced in one piece.

## What's checked on every call
A library says which majorities are circular, and finds any longer circle. The program checks its
answers, and panics at one that could break a rule below. That the checks never fail is only tested.
When they pass, it's proved that:
- Each listed circle closes, and each step is an outright majority with the right count.
- If the majorities go round in any circle, at least one is listed. A longer one is listed alone, and
  only if there's no circle of three.
- At most five circles are listed. Each circle of three is there at most once and starts from its
  earliest letter. The strongest comes first, and equally strong ones go by their letters.
- A circle of three is left out only if five are listed that all come before it in that order, so none
  that's left out is stronger than one that's listed.
- The circles of three that are listed and the number left out add up to all that there are.

That the report prints those circles in that order, once each and with no others, is only tested.

## What's only tested
- Reading a title, a name, a size or a ranking from what's typed or pasted.
- That a saved plan or a printed report opens as the same plan, for generated plans with awkward titles
  and names, and that a bad file is refused at the right line. Each unusual line break is tried at every
  place in the example's file.
- That a file holds all of the old plan or all of the new one after a power cut at any step of a save,
  and the old one if any one step fails.
- That a save ends within five seconds if any one call fails, or another copy has the file. A script
  also tries both on the built program, and a leased file, where strace can be run.
- Which keys save, when "Replace?" is asked, and what it says will be lost.
- The report's words, letters and numbers, including which version it names as the winner. For
  generated boards, the "would beat" lines, the verdict on the order and the line about another
  standing text on the screen, and the printed list of circles, are compared with a slow model.
- What `w` says, that it changes nothing when the version can't win, and how deep it nests.
- That the report shows the agenda and each rival's count against the winner, and says nothing more.
- Which longer circle is listed, and that it never passes through a version twice.
- Where a line goes when it's moved, and that it takes its amendments along.
- Adding, editing, resizing or deleting a bloc, and marking it absent.
- That each line of the outline can be read at 80 columns, however deep it is.
- The screen, undo, printing and the keys, including that a key acts on the selected line or bloc.

A script enters 60 versions and 40 blocs into the built program, and works out the counts, the circles
and the "could win" list again. It also saves that plan and opens it. slow/last_letter.py fills an
outline up to ZZZ.
