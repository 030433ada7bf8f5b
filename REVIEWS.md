# Reviews
Each review is as it was written. The owner has since decided cases 1, 3, 4, 9 and 10, which are
mended as README.md describes. Case 8 is settled as it was, and the others stay as they are.

## 2027-01-09, at 99e7e32
No bug was found.

### What was tried
- About 7,500 drawn seasons of up to 4,500 programs, with wishes, lengths from 1 to 5,000 and
  `--safe-from` from 60 to 99, against a separate model of README.md. Cutoffs, labels, lists and
  warnings agreed, and chances were within 4.5 points of a normal curve's. Over 150 drawn histories,
  no added seat from 1 to 300 lowered a chance at that program.
- About 64,000 damaged copies of the example's files. None panicked, and each that was accepted gave
  the same lists as a clean copy of its cells. By hand: odd numbers, names, encodings and line endings,
  empty and doubled files, and the edges of the ranks, seats, `--length` and `--safe-from`.
- The benchmark's season. Without `--safe-from`, or with 90, its lists are the same bytes as before the
  option. They're the same on one to four cores, through pipes and a link, and with a column of notes
  that look like rows. Two million students, 500,000 tied ranks and `--length 20000` each took under 5 s.
- Replacing the students file during a run gave the answer for the old file or the new, never a mix.
  A full disk gave exit code 3, and the program's own output was refused as input.

### For the owner to decide
Each of these was seen, follows the written rules, and could hurt a student. Past cutoffs are for 2022
to 2026, with the same seats every year.
1. **Raising `--safe-from` can make a list riskier, or empty it.** With the example's programs, the
   student `S,34500,biology,law` gets Nursing at 97%. With 99 they get an empty list, and its warning
   doesn't mention Nursing. A list of two went from 76% and 96% to 35% and 76%, with the warning that
   nothing is safe. When nothing reaches N, should the best chance be kept?
2. **Lowering it can drop the only sure choice, with no warning.** With 60, a list of three went from
   35%, 76% and 99% to 35%, 65% and 76%.
3. **A cutoff under a mistyped code doesn't count.** Program `0301` has 10000 for four years, and its
   5000 for 2026 is under `301`, as a spreadsheet might save it. Rank 7000 is safe at 99%, with
   `thin history`. The only sign of the lost row is a warning on standard error. Should it stop the run?
4. **An avoid only matches a whole cell.** Avoiding `River College` leaves a program on the list whose
   university has two spaces between those words, and avoiding `law` leaves one whose field is
   `law;business`. There's no warning, as long as the avoid matches some other program.
5. **A steady trend gets no warning.** With 14000, 13000, 12000, 11000 and 10000, rank 9300 is safe at
   91%, though one more such year would miss it. Rank 11000, which missed last year, is likely at 60%.
6. **A real drop in demand is ignored, at a sharp edge.** After four years at 10000, a cutoff of 20000
   gives rank 12000 a chance of 65%. One of 20001 gives it 3%, which keeps the program off the list.
7. **A file that's cut short in a row's last cell is accepted.** The example's wishes, cut after
   `L02,`, put River College back on Li Wei's list. A `requires` that's cut to `physics` admits a student
   without chemistry. The only sign would be the missing line ending.
8. **The open question in NOTES.md.** With 10000 and then four years at 12000, and `--safe-from 60`,
   ranks 9999 and 10000 both get 83%. The first is safe and the second likely, which is the cautious side.

## 2027-01-09, at 242d7a9
No bug was found. This review looked where the one above didn't.

### What was tried
- About 7,500 students files of 1.3 MB, damaged where they're divided among the cores. The quick
  scanner and the plain reader gave the same lists, or the same mistake at the same line.
- About 340 drawn seasons with odd codes and names (line breaks, quotes, formulas, terminal codes,
  emoji, Uyghur), in all three commands and both formats. Each row had the same chance, label and
  cutoff as with plain names, CSV kept the names, and no name broke a line of text.
- Provinces of 20,000 and 80,000 programs, with 40 subjects, up to 20,000 fields and up to 120 wants each.
  For 1,050 of their students, the list and its warnings were what README.md's rules make of `estimates`.
- Unusual sizes: 300,000 programs, different subjects for nearly every student, free text as interests,
  96 wants for each of 200,000 students, 16,384 columns and a million blank rows. Each took under 4 s.
- The output was the same bytes with `STET_CORES` from 1 to 256, under valgrind, to a terminal, a socket
  and a non-blocking pipe, when paused and resumed, and with a reader or writer that stalled for over a
  minute. An interrupted run never exited with 0.
- By hand: ways to write and repeat the options, odd file names, closed streams, numbers such as
  `12.000` and `1.2E+04` (refused), and a mistake's line number after blank lines and cells of two lines.

### For the owner to decide
Each of these was seen, and could hurt a student, but no written rule clearly forbids it. The eight above
still stand.

9. **A typo in this year's seats can make a program safe, with no warning.** After five years at 10000
   with 50 seats, 500 in place of 50 takes rank 9950 from likely at 55% to safe at 99%, and rank 15000
   from 1% to 89%. Should so large a change in intake get a warning?
10. **A repeated option silently keeps only its last value.** With the example's files,
    `--wishes wishes.csv --wishes other.csv` ignores the first file, so River College is back on Li Wei's
    list. `--safe-from x --safe-from 95` is accepted too. Should a repeat stop the run?
11. **Ambitious choices are mostly the programs that least is known about.** A band takes its most
    selective programs, which on that side have the widest spreads. In the benchmark's season (some.csv),
    89% of the ambitious choices had an erratic history or none, against 26% of the programs.
12. **Two years when a program didn't fill both count.** With 10000 in 2022, 2025 and 2026, and 60000 in
    2023 and 2024, rank 20000 is likely at 63%. With 60000 in 2024 alone it gets 1%. Both say
    `erratic history`.
13. **A program's university and field are never checked.** A new program at the example's
    `Capital University` gives Li Wei 2%. Typed as `Capital Univ.`, it borrows everyone's median and is
    likely at 63%, with the same `no history`. Giving Data Science the field `computing;engineering` takes
    it off Li Wei's list, though those are Li Wei's two interests. Neither gets a warning.
14. **`every program within reach is ruled out` can be untrue as it reads.** With the example's programs
    and `--safe-from 99`, the student `S,34500,biology,education` who avoids R03 gets it. Nursing, at 97%,
    isn't ruled out, and is only outside their interests.
15. **Two ditto marks in an ignored column hide the rows between them.** In a hand-written wishes file
    with a `note` column, the rows `Chen Yu,C02,,"` and `Li Wei,,River College,"` are one row of valid
    CSV. So River College stays on Li Wei's list, with no warning.
