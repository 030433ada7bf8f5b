# Notes

## Open questions
- SPEC.md gives no formula, thresholds or list length. The ones in README.md are our choice, and
  nobody has fitted them to a real province's results.
- "This year's numbers" is taken to mean each program's intake, since that's the only such number
  that advisers supply. A change in the number of candidates, or in other programs' intake, moves
  no cutoff.

## Rules that must always hold
1. My list never has the same program twice.
2. My list is never longer than I'm allowed.
3. My list never has a program whose subject requirements I don't meet.
4. A better rank never lowers my chance at a program.
5. A program with no history is never labeled safe.
6. I'm never told that a program is safe if my rank would have missed it in one of the last five
   years.
7. If any program is safe for me and I'm eligible for it, my list has a safe choice.
