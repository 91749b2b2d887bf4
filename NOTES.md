# Notes

## Open questions
- **Should a plan be kept between runs?** SPEC.md names no file, so the program opens none. The
  printed report has all that was entered, but it can't be read back in.
- **How deep may amendments nest?** Many rule books stop at an amendment to an amendment. SPEC.md
  gives no limit, so there's none, and "could win in another order" counts outlines of any depth.
- **Who abstains?** SPEC.md doesn't say. Here a bloc abstains when it ranks the two versions equally,
  and a vote is carried by more for than against, however many abstain.

## Rules that must always hold
1. Votes for, votes against and abstentions add up to the members taking part, and everyone votes
   as their ranking says.
2. A tie keeps the standing text.
3. If some version would beat the winner head to head, the report names it and gives the count.
4. Every version gets its vote. Nesting and ordering never lose a version or list one twice.
5. I'm told that the order decides the result when it does, and only then.
6. If the majorities go round in a circle I'm told so, and every circle that I'm shown is real.
