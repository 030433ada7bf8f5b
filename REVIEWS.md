# Reviews

## 2027-01-09, at 99e7e32
No bug was found.

### What was tried
- About 7,500 drawn seasons of up to 4,500 programs, with wishes, lengths from 1 to 5,000 and
  `--safe-from` from 60 to 99, against a separate model of README.md. Cutoffs, labels, lists and
  warnings agreed, and chances were within 4.5 points of a normal curve's. Over 150 drawn histories,
  no added seat from 1 to 300 lowered a chance at that program.
- About 64,000 damaged copies of the example's files. None panicked, and each that was accepted gave
  the same lists as a clean copy of its cells. By hand: odd numbers, names, encodings and line endings,
  empty and doubled files, and the edges of the ranks, seats, `--length` and `--safe-from`.
- The benchmark's season. Without `--safe-from`, or with 90, its lists are the same bytes as before the
  option. They're the same on one to four cores, through pipes and a link, and with a column of notes
  that look like rows. Two million students, 500,000 tied ranks and `--length 20000` each took under 5 s.
- Replacing the students file during a run gave the answer for the old file or the new, never a mix.
  A full disk gave exit code 3, and the program's own output was refused as input.

### For the owner to decide
Each of these was seen, follows the written rules, and could hurt a student. Past cutoffs are for 2022
to 2026, with the same seats every year.
1. **Raising `--safe-from` can make a list riskier, or empty it.** With the example's programs, the
   student `S,34500,biology,law` gets Nursing at 97%. With 99 they get an empty list, and its warning
   doesn't mention Nursing. A list of two went from 76% and 96% to 35% and 76%, with the warning that
   nothing is safe. When nothing reaches N, should the best chance be kept?
2. **Lowering it can drop the only sure choice, with no warning.** With 60, a list of three went from
   35%, 76% and 99% to 35%, 65% and 76%.
3. **A cutoff under a mistyped code doesn't count.** Program `0301` has 10000 for four years, and its
   5000 for 2026 is under `301`, as a spreadsheet might save it. Rank 7000 is safe at 99%, with
   `thin history`. The only sign of the lost row is a warning on standard error. Should it stop the run?
4. **An avoid only matches a whole cell.** Avoiding `River College` leaves a program on the list whose
   university has two spaces between those words, and avoiding `law` leaves one whose field is
   `law;business`. There's no warning, as long as the avoid matches some other program.
5. **A steady trend gets no warning.** With 14000, 13000, 12000, 11000 and 10000, rank 9300 is safe at
   91%, though one more such year would miss it. Rank 11000, which missed last year, is likely at 60%.
6. **A real drop in demand is ignored, at a sharp edge.** After four years at 10000, a cutoff of 20000
   gives rank 12000 a chance of 65%. One of 20001 gives it 3%, which keeps the program off the list.
7. **A file that's cut short in a row's last cell is accepted.** The example's wishes, cut after
   `L02,`, put River College back on Li Wei's list. A `requires` that's cut to `physics` admits a student
   without chemistry. The only sign would be the missing line ending.
8. **The open question in NOTES.md.** With 10000 and then four years at 12000, and `--safe-from 60`,
   ranks 9999 and 10000 both get 83%. The first is safe and the second likely, which is the cautious side.
