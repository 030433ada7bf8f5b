# Notes

## Open questions
- Should rule 15 also hold with `--safe-from` under 90? The ticket says "however high", and leaves
  REVIEWS.md's case 2 as it is. So with 60, a short list's safe choice may be at 65%, and a program
  at 99% may be left off.

## Rules that must always hold
1. My list never has the same program twice.
2. My list is never longer than I'm allowed.
3. My list never has a program whose subject requirements I don't meet.
4. A better rank never lowers my chance at a program.
5. A program with no history is never labeled safe.
6. I'm never told that a program is safe if my rank would have missed it in one of the last five
   years, however low `--safe-from` is.
7. If any program is safe for me, I'm eligible for it and I haven't ruled it out, my list has a safe
   choice.
8. More seats at a program this year never lower my chance at that program.
9. If I'm eligible and my rank is no worse than a program's seats, my chance there is at least 50%.
10. My list never has a program that I ruled out.
11. Each program that I want is on my list, in my order, or a warning says why it isn't.
12. No program is labeled safe for me when my chance there is under `--safe-from`.
13. `--safe-from` changes no chance or cutoff, and both commands give me the same label at a program.
14. Without `--safe-from`, every answer is the same as with 90.
15. If a program would be safe for me at 90, I'm eligible for it and I haven't ruled it out, my list
    has a choice of 90% or more, however far above 90 `--safe-from` is.
16. No option that I give is silently ignored.

## Other rules
- "This year's numbers" in SPEC.md means intake alone. The number of candidates moves no cutoff.
- Headings, codes, universities, students, subjects and fields are compared without regard to case
  or to spaces around them.
- These stop the run before anything is printed, with the file and line: a needed column that's
  missing or repeated, a program or student that's listed twice, two cutoffs for one program and
  year, and history from `--year` or later. So does a history in which no program has any of the
  last five years, as when there are no programs.
- So do these in the wishes file, once the other files have no mistake: a student who isn't in the
  students file or has two rows, even blank ones, a want that's no program's code, and an avoid that
  matches no program. Only the first is reported.
- A blank entry among the wishes is skipped. A `;` always separates entries, so a code or
  university that has one can't be named there.
- A rank is from 1 to two billion, a year has four digits, and seats are at least 1. A program that
  admits nobody this year has to be left out of the programs file.
- Recent history for a code that isn't a program, a subject that no program asks for and an
  interest that's no program's field each get one warning on standard error, and the run goes on.
- A warning that can't be written to standard error is lost, and the run goes on.
- Warnings of seats come after those of unknown codes, and before any about the students. They name
  no file, and are given even if the students or wishes then stop the run.
- Warnings of required subjects that no student has come last, in the order of the most selective
  program that asks for each.
- More seats at one program may lower a chance at another that has no history, by widening the
  spread that it borrows.
- The median of an even number of cutoffs is the harder of the middle two.
- Rules 5 and 6 outrank `--safe-from`. A program that they keep from being safe keeps its chance, and
  is likely even if that's N or more. It isn't picked as a safe choice, and no warning counts it as one.
- Interests aren't ranked: their order makes no difference.
- Programs with the same expected cutoff are ordered by code, in lower case. Students keep their file's order.
- `estimates` shows no chance at a program that the student is ineligible for.
- CSV output starts with a byte-order mark, and puts a ' before a cell that could run as a formula.
  A warning about a whole list is a row of its own, with only the student and the warning.
