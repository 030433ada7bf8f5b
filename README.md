# chances

`chances` is a command for placement advisers, who help students choose among thousands of university
programs after a provincial exam. From each program's past cutoff ranks, it estimates a student's
chance of getting in. Then it builds that student's application list, with ambitious, likely and safe
choices.

The chances are estimates, from a model that hasn't been fitted to real admissions. Before you advise
anyone by them, read [what you can rely on](#what-you-can-rely-on) and the
[known limits](#known-limits).

## Building students' lists
You need three CSV files: this year's programs, their past cutoffs and the students. There are made-up
ones in example/. From the project's top, build the command and run it on them:

    stet build -o tmp/chances
    cd example
    ../tmp/chances lists programs.csv history.csv students.csv --year 2027 --length 5

It prints a list for each student, in the order in which they should apply:

    Li Wei, rank 8200
    choice  chance  label       cutoff  code  university           name                     warnings
         1     24%  ambitious     7814  H01   Harbor Tech          Software Engineering
         2     42%  ambitious     7814  H02   Harbor Tech          Artificial Intelligence  no history
         3     84%  likely        9800  L01   Lakeside University  Data Science             thin history
         4     99%  safe         26300  R01   River College        Information Systems
         5     99%  safe         16933  L03   Lakeside University  Pharmacy
    warning: from choice 5 on, these are safe programs outside this student's interests

    Chen Yu, rank 3950
    choice  chance  label       cutoff  code  university           name                     warnings
         1     39%  ambitious     3880  C02   Capital University   Law
         2     99%  safe         12925  L02   Lakeside University  Law
         3     99%  safe         16933  L03   Lakeside University  Pharmacy
    warning: from choice 3 on, these are safe programs outside this student's interests

    Wang Fang, rank 42000
    choice  chance  label       cutoff  code  university           name                     warnings
         1     35%  ambitious    40875  R02   River College        Nursing
    warning: no program is safe for this student

A `cutoff` is the rank that's expected to be the last one admitted this year, and rank 1 is the best.
`--year` is the year of applying, and `--length` is the longest list allowed, which is 45 by default.

Two other commands show each program's expected cutoff, and each student's chance at every program.
Like all the examples below, these run in example/.

    ../tmp/chances cutoffs programs.csv history.csv --year 2027
    ../tmp/chances estimates programs.csv history.csv students.csv --year 2027 --format csv

Every command takes `--format csv`, and no option may be given twice. The exit code is 2 for a mistake
in the input, 3 if the output couldn't be written, and 141 if its reader went away, as with `| head`.

CSV output has codes and student numbers just as they were given. In a spreadsheet, import those
columns as text, or it may turn 0301 into 301 and shorten a long number.

## What you can rely on
Some rules are proved: the compiler has checked them for every input and every `--safe-from`, on the
code that the commands run. The rest is only tested, on many examples.

### What's proved
These hold for every list:
- It never has the same program twice, and is never longer than `--length`.
- It has no program that the student is ineligible for or has ruled out, and no remote one unless they
  want it.
- It has a safe choice whenever a program is safe for the student, they're eligible for it and they
  haven't ruled it out.
- If a `--safe-from` over 90 leaves no such program, but some would be safe at 90, the list has one of
  those with the highest chance. So it still has a choice of 90% or more.
- The wanted programs on it are at the top, in the student's order. Each one that's left off gets a
  true reason, and that's only `no room` if the list is full.

These hold for every chance and label, in both `lists` and `estimates`:
- A program is never labeled safe if it has no history, if the student's rank would have missed it in
  one of the last five years, or if the chance is under `--safe-from`.
- A better rank never lowers a chance.
- An eligible student whose rank is no worse than a program's seats has at least a 50% chance there.
- With the same `--safe-from`, the two commands give the same chance and label. That option changes no
  chance, and only moves labels between likely and safe.
- `estimates` calls a program ineligible just when the student doesn't meet its requirements.

The proofs start from what was read from the files, so they can't know of a mistyped code, rank or
university. They cover the runs that finish. A few things are checked as the program runs instead,
such as that its output comes in order. If such a check fails, that's a bug, and the exit code is 101.

### What's only tested
- **The model is only tested.** That covers the expected cutoffs, the spreads, the shape of the curve
  and the warnings about history. So it's only tested that more seats at a program never lower a chance
  there, and that a rank which clearly beat every past cutoff is safe once its chance is high enough.
- **The rest of a list is only tested.** That covers which other programs it has, their order, how
  interests count, who gets the room on a full list, and its other warnings. The proofs alone would
  allow a list of one choice, or an empty one where nothing is safe or would be at 90. The tests
  compare lists with those of a separate, plain builder.
- **Most of reading the files is only tested.** That covers finding every row, what each cell means,
  whose it is, which rows are refused and the warnings on standard error. The quick scanners are
  compared with plain readers, on damaged files too.
- **Most of printing is only tested.** It's proved that each row has its own chance, label and choice
  number. The names, codes and cutoffs beside them are only partly proved, and the headings, the
  warnings and the `cutoffs` command are only tested.
- **Joining the parts is only tested.** That covers passing the options and files to the proved code,
  and its results between cores. Each command's whole output is compared with a plain version's, and
  test/province.py checks the rules on the printed lists of 500,000 students.

`stet prove --list-claims` lists every claim, including the smaller ones about reading and printing.

## Known limits
- A low `--safe-from` may leave the surest choice off a short list. With 60, a list of three may have
  35%, 65% and 76%, and leave out a program at 99%.
- A steady trend in cutoffs isn't followed. The expected cutoff is an average, so a program that gets
  harder every year looks easier than it is.
- Two years when a program didn't fill both count, so it looks easier than it is. Only a single such
  year is left out.
- Ambitious choices lean to programs with an erratic history or none. Their wide spreads give a small
  chance from further away, and a list takes the most selective program in each band.
- More seats at one program may lower a chance at another that has no history, by widening the spread
  that it borrows.
- A file that's cut short in its last cell may be accepted, and so lose an avoid or a requirement.
- Two ditto marks (`"`) may hide the rows between them, since CSV reads all of that as one quoted
  cell. That happens even in a column that's ignored.
- A name of many kilobytes can take gigabytes of memory.

## The files
The files are CSV in UTF-8, with these headings in any order. Other columns are ignored.

| File | Columns |
|-|-|
| programs | `code`, `university`, `name`, `field`, `seats` (this year's intake), `requires` |
| history | `code`, `year`, `cutoff` (the rank of the last student admitted), `seats` (that year's intake) |
| students | `student` (a unique name or number), `rank` (1 is best), `subjects`, `interests` |
| wishes (optional) | `student`, `wants`, `avoids` |

Subjects and interests are separated by `;`. An interest is a program's `field`, and a student with
none is open to every field. `requires` is blank for none, or reads like `physics;chemistry|biology`,
which means physics and also one of chemistry and biology. A typo there would take a program off
every list, so `estimates` and `lists` warn once, on standard error, of each subject in `requires`
that no student in the file has, even if it's one of several alternatives. The run goes on.

A program has one field, so a `;` there stops the run. So does a university that differs from an
earlier program's only in white space, such as `River College` and `RiverCollege`, or the same with
two spaces or a no-break or full-width one. The same goes for fields. Other misspellings aren't
noticed: `River Colege` is another university, which avoiding `River College` doesn't rule out.

A history row from the last five years stops the run if its code is no program's, but differs from
one only in leading zeros, as when a spreadsheet saves 0301 as 301. Both may be programs. Any other
unknown code gets a warning, since its program may have closed, and its cutoffs don't count.

A slip in `seats` could make a program look safe. So if they're five or more times those of the
latest of its last five years, or a fifth or less, every command warns once on standard error, most
selective program first. The run goes on with the seats as they were typed.

    chances: warning: program A has 500 seats, but had 50 in 2026

## Wishes
With `--wishes FILE`, `lists` follows what students want and what they won't attend. `wants` has
program codes, favorite first. `avoids` has codes, universities or fields, and rules out every
program that an entry matches in any of those ways, even a wanted one. Entries are separated by `;`,
and either cell may be blank. example/wishes.csv has:

    student,wants,avoids
    Li Wei,L01;C01;L02,River College

So after

    ../tmp/chances lists programs.csv history.csv students.csv --year 2027 --length 5 --wishes wishes.csv

the other students keep their lists, and the first gets:

    Li Wei, rank 8200
    choice  chance  label       cutoff  code  university           name                     warnings
         1     84%  likely        9800  L01   Lakeside University  Data Science             thin history
         2      1%  remote        2163  C01   Capital University   Computer Science
         3     42%  ambitious     7814  H02   Harbor Tech          Artificial Intelligence  no history
         4     85%  likely       11945  H03   Harbor Tech          Civil Engineering        erratic history
         5     99%  safe         16933  L03   Lakeside University  Pharmacy
    warning: wanted L02 is left off: ineligible
    warning: from choice 5 on, these are safe programs outside this student's interests

Wishes change no chance, label or cutoff. An unknown or repeated student, or an entry that matches no
program, stops the run with the file and line.

## Where safe starts
`estimates` and `lists` take `--safe-from N`, the lowest chance at which a program can be labeled safe.
It's a whole number from 60 to 99, and 90 by default. Raise it for a family that can't risk a year
without a place, or lower it to keep a list within a student's interests. After

    ../tmp/chances lists programs.csv history.csv students.csv --year 2027 --length 5 --safe-from 80

the first student no longer needs Pharmacy as a safe choice:

    Li Wei, rank 8200
    choice  chance  label       cutoff  code  university           name                     warnings
         1     24%  ambitious     7814  H01   Harbor Tech          Software Engineering
         2     42%  ambitious     7814  H02   Harbor Tech          Artificial Intelligence  no history
         3     84%  safe          9800  L01   Lakeside University  Data Science             thin history
         4     85%  safe         11945  H03   Harbor Tech          Civil Engineering        erratic history
         5     99%  safe         26300  R01   River College        Information Systems

N is compared with the chance as printed, and changes no chance or cutoff. A list's safe choices and
its closing warning follow the labels, but the six bands and the warning of a high chance (both below)
don't move. However low N is, a program is likely at best if it has no history, or if the student's
rank didn't beat each of its cutoffs of the last five years. If a high N leaves nothing safe, the list
still has the best chance that would be safe at 90 (see How a list is built).

## How a chance is estimated
1. Each cutoff of the last five years is multiplied by the fourth root of the change in intake
   since then, so twice the seats ease it by 19%. The expected cutoff is their average, with
   weights from 5 for last year down to 1. If that's harder than this year's seats, it's raised to
   the seats.
2. If a program has three or more of those years, and one adjusted cutoff is over twice each of the
   others, it's taken not to have filled that year. The year counts as missing for the average and
   the spread, but not for the warnings or the limit in step 5. A very hard year always stays in.
   A real, lasting drop in demand is mistaken for such a year until it repeats.
3. The spread combines a gap with a doubt that grows as years are missing: 6% with all five, and 19%
   with only last year. The gap runs from the average to the hardest adjusted cutoff. For a rank
   that's worse than the expected cutoff, it's the smaller of that and the gap to the easiest. Both
   are taken before any rounding or raising, so this year's seats never move them. A program with
   no history has one spread for both sides. It combines the gap from the median to the harder
   quartile with a doubt of 30%, or of a factor of two if the university has no history either.
4. The chance is an S-curve of the ratio of the student's rank to the cutoff: 50% at the cutoff,
   84% one spread ahead of it, and always from 1% to 99%. From 15% a program is **ambitious**, from
   50% **likely**, and from 90%, or `--safe-from`, **safe**. Below 15% it's **remote**, and only listed
   if wanted.
5. A rank that equals or is worse than any actual cutoff of the last five years gets 89% at most, and
   is never safe, whatever `--safe-from` is. A rank within 0.2% of such a cutoff may count as equal
   to it.

| Warning | Meaning |
|-|-|
| thin history | It has fewer than three of the last five years, or lacks last year. |
| erratic history | One adjusted cutoff is over one and a half times another. |
| no history | It has none of the last five years. It gets its university's median expected cutoff, or else that of all programs, with a wide spread, and is then raised to its own seats. It's labeled likely at best, whatever its chance. |

## How a list is built
Only programs that the student is eligible for, and hasn't ruled out, are picked.
1. Three safe choices are picked first, or a third of the length, rounded up, if that's fewer. Wanted
   ones are taken first, in the student's order, and then the most selective. Only these may come
   from outside the student's interests, and only if the interests have too few. A wanted program
   counts as inside them.

   If no program is safe, one is picked in their place, even from outside the interests: of those
   that would be safe at 90, the one with the highest chance. Ties go in the same order as the safe
   choices. It keeps its label, and doesn't count as safe for the closing warning.
2. The other wanted programs are added in the student's order, while there's room.
3. Six bands of chances take turns to add their most selective program: 70–89%, 30–49%, 97–99%,
   50–69%, 15–29% and 90–96%. A band that runs out leaves its turns to the others.
4. Wanted programs go at the top, in the student's order. Of the rest, the most selective goes first,
   and any outside the student's interests go last. This assumes that a student is placed at the
   first choice whose cutoff they reach.

Warnings follow the list, in this order:
1. One for each wanted program that's left off, with the first of these reasons that applies:
   `ineligible`, `ruled out` or `no room`.
2. One for the first wanted choice that has a chance of 90% or more and comes anywhere before a choice
   with a harder expected cutoff, since the student would probably never reach that one.
3. One if the list is empty, has no safe choice or goes outside the student's interests. If it only
   lacks a safe choice because of the student's wishes, that's `every safe program is ruled out`.
   Otherwise, if it's only empty because of them, it's `every program within reach is ruled out`.

## Speed
`bench/season.py tmp/season tmp/chances` makes up 20,000 programs and 500,000 students, and times
these on them. The times are for four cores, and vary by a third with the machine's load.

| Command | Output | Thrown away | Through a pipe | Memory |
|-|-|-|-|-|
| `lists`, as CSV | 1.8 GB | 0.2 s | 0.8 s | 43 MB |
| `lists`, as text | 2.5 GB | 0.2 s | 1.2 s | 44 MB |
| `lists`, as CSV, with a few wishes for every student | 1.9 GB | 1.3 s | 1.8 s | 175 MB |
| `estimates` for 20,000 of the students, as CSV | 32 GB | 0.4 s | 11 s | 22 MB |

A `--safe-from` over 90 adds up to a few hundredths of a second to `lists`.

## Working on the code
`stet prove --thorough` proves the claims, and `stet test --thorough --scripts` runs all the tests.
NOTES.md has the rules that must always hold.

- src/main.stet is the command line, and the only module that reads files or prints.
- src/input/ has a module for each file. All but the wishes are scanned quickly, with the students on
  all cores. A file that has a mistake, a repeated heading or a number such as `5.0` is read again in a
  slower, plain way.
- src/forecast.stet, src/chance.stet and src/verdicts.stet work out cutoffs, chances and labels.
- src/plans.stet builds the lists, and src/rules.stet says what's proved of them. They're picked from
  sets of programs, for thousands of students at a time and in order of rank, so that each band of
  chances only has to be updated (src/sweep.stet, src/picking.stet).
- src/printing.stet has all the cores make pieces of output, which are written in order. A program's
  line is formatted once (src/report.stet), and then copied in blocks (src/buffers.stet).
- src/checks/ has the plain list builder. No command runs it, and it's only there to be compared with.
- src/command/ tests the whole command, with a file for each subject. The scripts in test/ try the
  built program.
