# Notes

## Rules that must always hold
1. My list never has the same program twice.
2. My list is never longer than I'm allowed.
3. My list never has a program whose subject requirements I don't meet, or one that I ruled out.
4. Each program that I want is on my list, in my order, or a warning says why it isn't.
5. Among the programs that I'm eligible for and haven't ruled out, if any is safe for me, my list has
   a safe choice. With `--safe-from` of 90 or more, if any would be safe at 90, my list has a choice
   of 90% or more.
6. A program is only labeled safe for me if it has a history, my rank wouldn't have missed it in any
   of the last five years, and my chance there is at least `--safe-from`. One that fails either of
   the first two keeps its chance, but is never picked or counted as a safe choice.
7. A better rank never lowers my chance at a program.
8. More seats at a program this year never lower my chance at that program.
9. If I'm eligible and my rank is no worse than a program's seats, my chance there is at least 50%.
10. `--safe-from` changes no chance or cutoff, and both commands give me the same label at a program.
11. No option that I give is silently ignored.

## Other rules
- "This year's numbers" in SPEC.md means intake alone. The number of candidates moves no cutoff.
- Headings, codes, universities, students, subjects and fields are compared without regard to case
  or to spaces around them.
- A rank is from 1 to two billion, a year has four digits, and seats are at least 1. A program that
  admits nobody this year has to be left out of the programs file.
- These stop the run before anything is printed, with the file and line: a needed column that's
  missing or repeated, a program or student that's listed twice, two cutoffs for one program and
  year, and history from `--year` or later. So does a history in which no program has any of the
  last five years, as when there are no programs.
- Only the first mistake is reported, and one in the wishes only once the other files have none. Two
  rows of wishes for a student are a mistake even if they're blank.
- A blank entry among the wishes is skipped. A `;` always separates entries, so a code or
  university that has one can't be named there.
- Warnings on standard error come once each, and in this order: unknown codes in the history, seats,
  subjects that no program asks for, interests that are no program's field, and required subjects
  that no student has. The last go in the order of the most selective program that asks for each.
  Those of seats name no file, and are given even if the students or wishes then stop the run.
- A warning that can't be written to standard error is lost, and the run goes on.
- The median of an even number of cutoffs is the harder of the middle two.
- Interests aren't ranked: their order makes no difference.
- Programs with the same expected cutoff are ordered by code, in lower case. Students keep their
  file's order.
- `estimates` shows no chance at a program that the student is ineligible for.
- CSV output starts with a byte-order mark, and puts a ' before a cell that could run as a formula.
  A warning about a whole list is a row of its own, with only the student and the warning.
