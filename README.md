# chances

Estimates a student's chance at every university program from past cutoff ranks, and builds an
application list of ambitious, likely and safe choices.

Build it with `stet build -o tmp/chances`, and try it on the made-up data in example/:

    cd example
    ../tmp/chances lists programs.csv history.csv students.csv --year 2027 --length 5

The first student's list is:

    Li Wei, rank 8200
    choice  chance  label       cutoff  code  university           name                     warnings
         1     34%  ambitious     7814  H01   Harbor Tech          Software Engineering
         2     84%  likely        9800  L01   Lakeside University  Data Science             thin history
         3     85%  likely       11945  H03   Harbor Tech          Civil Engineering        erratic history
         4     99%  safe         26300  R01   River College        Information Systems
         5     99%  safe         16933  L03   Lakeside University  Pharmacy
    warning: from choice 5 on, these are safe programs outside this student's interests

The other commands show each program's expected cutoff, and each student's chance at every program:

    ../tmp/chances cutoffs programs.csv history.csv --year 2027
    ../tmp/chances estimates programs.csv history.csv students.csv --year 2027 --format csv

`--year` is the year of applying, and `--length` is the longest list allowed (45 by default). Every
command takes `--format csv`. The exit code is 2 for a mistake in the input, and 3 if the output
couldn't be written.

Lists for 500,000 students and 20,000 programs take about 4 seconds and 260 MB on four cores.

## The files
They're CSV in UTF-8, with these headings in any order. Other columns are ignored.

| File | Columns |
|-|-|
| programs | `code`, `university`, `name`, `field`, `seats` (this year's intake), `requires` |
| history | `code`, `year`, `cutoff` (the rank of the last student admitted), `seats` (that year's intake) |
| students | `student` (a unique name or number), `rank` (1 is best), `subjects`, `interests` |

Subjects and interests are separated by `;`. An interest is a program's `field`, and a student with
none is open to every field. `requires` is blank for none, or reads like `physics;chemistry|biology`,
which means physics and also one of chemistry and biology.

## How a chance is estimated
1. Each cutoff of the last five years is multiplied by the fourth root of the change in intake
   since then, so twice the seats ease it by 19%. The expected cutoff is their average, with
   weights from 5 for last year down to 1.
2. Its spread combines the gap to the hardest of those cutoffs, adjusted or not, with a doubt that
   grows as years are missing: 6% with all five, and 19% with only last year.
3. The chance is an S-curve of the ratio of the student's rank to the cutoff: 50% at the cutoff,
   84% one spread ahead of it, and always from 1% to 99%. From 15% a program is **ambitious**, from
   50% **likely**, and from 90% **safe**. Below 15% it's **remote**, and never listed.

| Warning | Meaning |
|-|-|
| thin history | It has fewer than three of the last five years, or lacks last year. |
| erratic history | One adjusted cutoff is over one and a half times another. |
| no history | It has none of the last five years. It gets its university's median cutoff, or else that of all programs, with a wide spread. It's labeled likely at best, whatever its chance. |

The chances are estimates from a model that hasn't been fitted to real admissions.

## How a list is built
1. Three safe choices are picked first, or a third of the length, rounded up, if that's fewer. Only
   these may come from outside the student's interests, and only if the interests have too few.
2. Six bands of chances take turns to add their most selective program: 70–89%, 30–49%, 97–99%,
   50–69%, 15–29% and 90–96%. A band that runs out leaves its turns to the others.
3. The most selective choice goes first, and any outside the student's interests go last. This
   assumes that a student is placed at the first choice whose cutoff they reach.

A list that is empty, has no safe choice or goes outside the student's interests ends with a warning.

## What's proved, and what's tested
These are proved of the lists and chances that the program works out from the data it has read:
- A list never repeats a program, exceeds its length, or has a program whose subject requirements
  the student doesn't meet.
- A better rank never lowers a chance.
- A program with no history is never labeled safe.
- Nor is a program whose cutoff the student's rank would have missed in any of the last five years.
- If some program is safe for a student who is eligible for it, their list has a safe choice.
- The vector loop for chances gives the same answers as working out one program at a time.

These are only tested: reading the files (which includes refusing a repeated code, and matching
history to its program and year), the expected cutoffs and warnings, which other programs a list
has and in what order, and printing. The vector loops for cutoffs and the choice of programs are
compared with plain versions, and test/province.py checks the first four rules on printed output.
Indexes and arithmetic that aren't proved safe are checked at run time.
