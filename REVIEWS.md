# Reviews

## 2027-01-07, at fcfa60e
One bug was found, and it needs an unusual file. None was found in the voting or the list of circles.
Below, `plan.txt` is the example's file, as `x` and `s` save it.

### Bug: an unusual line break loses a bloc or a version without warning
**Input.** In `plan.txt`, end the Maintainers line with a lone carriage return, or with the line
separator U+2028, as text that's pasted from another program may. U+2029, U+0085 and a vertical tab do
the same.

    sed '9{N;s/\n/\r/}' plan.txt > edited.txt
    tmp/main --report edited.txt

**The right answer.** Either the example's report, with 15 members and "The order of voting decides the
result", or a refusal that names line 9. README.md says that a file with any mistake is refused, and in
an editor that breaks lines there, the file looks correct. A name's line breaks do become spaces in the
forms, but no saved name holds one, so rule 10 doesn't need this reading.

**What it did.** It exited with 0, left out the five Maintainers, and gave the opposite verdict:

    Maintainers (5 members): B > C > D = E > A   Sponsors (4 members): D > E > A > B > C
    ...
    The order of voting doesn't matter: E beats every rival.
    ...
    Agenda, with 10 members taking part

B and C, which would each beat E by 9 to 6, aren't named. The screen shows "Maintainers (…" with the
Sponsors' size and ranking, and `s` writes the two lines as one, without asking. In the outline,
`Outline\n  A (Old)\r  B (New)\n` loses B, and gives "A (Old)   B (New) wins unopposed."

### For the owner to decide
Each of these was seen. They follow the rules as written, or need a plan that no board would have.
1. **Two lines that are joined by a slip in an editor** open as one, with the same wrong verdict as
   above. Rule 10 allows a name that looks like a whole line, so the file can't be refused. Should the
   program warn of such a name or title?
2. **`s` on an opened report drops everything from "Result" on, without asking.** That includes notes
   that the chair added below it. If she gathers reports in one file with `>>`, only the oldest opens,
   and `s` erases the later plans: 74 lines became 12. Should that save ask first?
3. **A file that's cut short often opens as a smaller plan**, as 85 of the 298 cuts of `plan.txt` did.
   `head -c 242 plan.txt` ends inside a ranking, and elects D in place of E, with no warning.
4. **Saving to the file that the report is going to loses the report.** Run `tmp/main > agenda.txt`,
   press `x`, `q` and `s`, name `agenda.txt` and agree to replace it. The plan is saved and the exit
   code is 0, but the report is neither in the file nor on standard error.
5. **`q` doesn't ask if the plan's file was removed or changed by someone else** while the plan on the
   screen is as it was opened. The printed report may then be the only copy of that plan.
6. **SIGTERM during a very slow change prints no report**, though NOTES.md says that it does. With
   18,278 versions and one bloc that ranks them all, a report takes 15 s and 2 GB. A signal just after
   `d` ended the program in 5 s, with nothing printed.

### What was tried
- 4,000 generated plans of 2 to 8 versions, with ties, absences, sizes near 2^63, letters up to ZZZ and
  titles that look like headings or blocs. Each whole report matched a separate model, which searches
  every outline for the possible winners. 562 had circles, of which 34 had more than five circles of
  three, and 23 had only longer ones.
- 300 sessions of up to 60 random edits, moves, deletions and undos in the built program. Each saved file
  matched a model, and opened with the report that had been printed.
- `w` twice on each version of the example, Ctrl and Alt keys, a paste outside a form, Ctrl-Z, screens
  down to 2 by 2, and signals and a closed terminal with a form open.
- Saves through symbolic, dangling, looping and hard links, to a pipe, a device, a folder and the longest
  name, and over a file that changed meanwhile. Disk faults and file permissions weren't tried.
- Files that were cut, doubled, in UTF-16 or had odd sizes and rankings, and a report piped back in.
- `--report` took 0.4 s for 200 versions and 100 blocs, 3.4 s for 1,500 versions and 5 blocs, and 0.2 s
  or less for 2,000 levels of nesting or 20,000 blocs.

## 2027-01-07, a second review, at 90e1df9
This one looked where the first didn't: at disk faults, two copies at once, the mouse and the screen as
a terminal draws it. One more bug was found, and it needs a rare disk fault, which was injected. The
code hasn't changed, so the bug and the six points above are still open.

### Bug: one disk error during a save freezes the program
**Input.** Start it as below, and press Tab, `+` and `s`. The save's first close of the old file fails
once with an I/O error, as it might on a network drive. Every other call works.

    strace -o /dev/null -P plan.txt -e inject=close:error=EIO:when=2 tmp/main plan.txt

**The right answer.** Either the save succeeds, or the screen says why it didn't and the program goes
on, so that the chair can save elsewhere. README.md says "If a save fails, the screen says why". That
does happen with `when=3`.

**What it did.** The screen froze with no message, Ctrl-C did nothing, and it was still frozen 40 s
later. SIGTERM from outside ended it. It then printed the report, and "waiting for the lock on
plan.txt: end the run that has it", though there was no other run. The old file was whole, and a hidden
file ending in `.saving~` was left beside it.

### For the owner to decide
Each of these was seen.

7. **A comma in a ranking means "better than", even beside a `>`.** Someone who writes `A > B, C` may
   mean that B and C are equal. Take the motions A, B and C, and 2 members with that ranking, 3 with
   `C > B > A` and 2 with `B > C > A`. The report says that B beats every rival, but with `A > B = C`
   it's C. Neither the form nor README.md mentions commas. Should a mix of `,` and `>` be refused?
8. **On a terminal that doesn't mark pastes, a second pasted line runs as keys.** Open `plan.txt`, press
   `m`, and paste the lines "Fund audits" and "Funds are capped". The `u`, `d` and `s` of "Funds" undo
   the new motion, delete E and save the file without it. A marked paste becomes one title, as it should.
9. **A save waits for another copy's save to the same file, with no message, and Ctrl-C doesn't end the
   wait.** That shows only if the other save stalls. Should it give up, and say that the file is busy?
10. **A save to a new name that fails at its last step leaves the file**, with the whole plan in it,
    while the screen says that it can't be saved. NOTES.md covers only a file that had old contents.
11. **A title or a name may be just an invisible character**, such as U+200B or U+2060. It isn't
    refused as blank, and the printed line looks like `F ()`.

### What was tried
- An I/O error at each of 111 system calls in and around a save, to the plan's own file and to a new
  one. Also failing syncs, a full disk, a limit on file size, denied access, and a kill just before the
  rename. The file always held a whole plan, and the next save after the kill worked. Denied access was
  injected, since the review ran as root, so real permissions and other users' files are still untried.
- Two copies saving one file at once, 30 times. One always saved, and the other asked "Replace?". Also a
  file that another program had locked, and 17 odd names, such as `plan.txt/.` and `no/../plan.txt`.
  None replaced a file without asking.
- 12 reports with long, wide and accented titles, scrolled line by line in tmux at four sizes. Each had
  the same text as the printed one.
- 800 random clicks, moves, resizes, deletions, `w` and `u` on outlines of 24 versions. At all 200
  checks, the highlighted line was in view and was the one that `e` opened. Also a click behind a form,
  a form that's taller than the screen, and edits while the report was scrolled to its end.
- Ctrl-Z followed by `fg`, `bg`, `kill`, leaving the shell or closing the terminal. The report was
  printed each time. A piped standard input is refused with exit code 1.
- 10,000 changes and then 10,000 undos took under 8 s and gave back the plan. Opening, renaming and
  saving a title of 1 MB took under a second.
