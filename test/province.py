#!/usr/bin/env python3
"""Runs the built program, $PROGRAM, on a made-up province, and checks the rules on what it prints.

Each check writes its own files in its own folder, so their order doesn't matter. To run only some,
give their names as arguments.
"""
import contextlib
import csv
import functools
import io
import itertools
import os
import random
import subprocess
import sys
import tempfile
import traceback
from collections import namedtuple

PROGRAM = os.path.abspath(os.environ["PROGRAM"])
PROGRAM_COUNT, STUDENT_COUNT, LENGTH = 20_000, 500_000, 45
SUBJECTS = ["physics", "chemistry", "biology", "history", "politics", "geography"]
REQUIREMENTS = ["", "", "physics", "physics;chemistry", "chemistry|biology", "history;politics|geography"]
FIELDS = [f"field {number}" for number in range(40)]
NOTHING_SAFE = "no program is safe for this student"

# The rows of the four files.
Program = namedtuple("Program", "code university name field seats requires")
Admissions = namedtuple("Admissions", "code year cutoff seats")
Student = namedtuple("Student", "student rank subjects interests")
Wishes = namedtuple("Wishes", "student wants avoids")


def make_province(rng):
    """Returns the programs and their histories by code, and the students by rank and shuffled."""
    programs, histories = {}, {}
    for number in range(PROGRAM_COUNT):
        code, university, seats = f"P{number}", number // 20, rng.randint(2, 120)
        level = 50 + 0.4 * university**2 * rng.uniform(0.8, 1.25)
        noise, requires, field = rng.choice([0.03, 0.06, 0.1, 0.3]), rng.choice(REQUIREMENTS), rng.choice(FIELDS)
        programs[code] = Program(code, f"University {university}", field.title(), field, seats, requires)
        histories[code] = []
        for year in range(2027 - rng.choice([0, 1, 2, 3, 5, 5, 5, 5]), 2027):
            cutoff, had = round(level * rng.lognormvariate(0, noise)), max(1, round(seats * rng.uniform(0.8, 1.2)))
            histories[code].append(Admissions(code, year, cutoff, had))
    students = [
        Student(f"S{rank}", rank, ";".join(rng.sample(SUBJECTS, 3)), ";".join(rng.sample(FIELDS, rng.randint(0, 4))))
        for rank in range(1, STUDENT_COUNT + 1)
    ]
    return programs, histories, students, rng.sample(students, STUDENT_COUNT)


# Out of rank order, the province takes many groups, plans and pieces.
PROGRAMS, HISTORIES, STUDENTS, SHUFFLED = make_province(random.Random(1))
HARDEST_CUTOFFS = {code: min(past.cutoff for past in history) for code, history in HISTORIES.items() if history}
NAMES = {code: (code, program.university, program.field) for code, program in PROGRAMS.items()}

# These students' lists are compared with their estimates, which are worked out another way.
SAMPLED = SHUFFLED[:: STUDENT_COUNT // 20]


def all_rounders(ranks, interests=""):
    return [Student(f"S{rank}", rank, ";".join(SUBJECTS), interests) for rank in ranks]


FROM_BEST_TO_WORST = all_rounders([1, 60, 5_000, 5_001, 5_100, 90_000, 400_000, 2_000_000_000])


# Running the program


def write(name, row_type, rows):
    with open(name, "w", newline="") as file:
        csv.writer(file).writerows([row_type._fields, *rows])
    return name


def command(name, students=None, options=(), programs=PROGRAMS.values()):
    """Writes the files that a command needs, and returns its arguments."""
    history = itertools.chain(*HISTORIES.values())
    files = [write("programs.csv", Program, programs), write("history.csv", Admissions, history)]
    if students:
        files.append(write("students.csv", Student, students))
    return [PROGRAM, name, *files, "--year", "2027", *map(str, options)]


@contextlib.contextmanager
def output_of(arguments):
    # Thousands of warnings would bury a failed check, so they're only shown if the command fails.
    with open("stderr.txt", "w+") as stderr:
        with subprocess.Popen([*arguments, "--format", "csv"], stdout=subprocess.PIPE, stderr=stderr) as running:
            yield running.stdout
        stderr.seek(0)
        assert running.returncode == 0, ("the command succeeds", running.returncode, stderr.readlines()[-5:])


def each_student(name, students, *options, programs=PROGRAMS.values()):
    """Yields each student with their rows, as the command prints them."""
    with output_of(command(name, students, options, programs)) as output:
        rows = csv.DictReader(io.TextIOWrapper(output, "utf-8-sig", newline=""))
        printed = itertools.groupby(rows, lambda row: row["student"])
        remaining = iter(students)
        for printed_name, group in printed:
            student = next(remaining, None)
            assert student and student.student == printed_name, ("students are printed once and in order", printed_name)
            yield student, list(group)
    assert not list(remaining), "every student is printed"


def rows_by_student(*arguments, **more):
    return dict(each_student(*arguments, **more))


@functools.cache
def sampled_estimates():
    return rows_by_student("estimates", SAMPLED)


def choices_in(rows):
    return [row for row in rows if row["choice"]]


def warnings_in(rows):
    return [row["warnings"] for row in rows if not row["choice"]]


def count_safe(rows):
    return sum(row["label"] == "safe" for row in rows)


# The rules that several checks share


def is_eligible(code, student):
    needs = [need.split("|") for need in PROGRAMS[code].requires.split(";") if need]
    return all(set(need) & set(student.subjects.split(";")) for need in needs)


def expect_true_label(student, row, safe_from=90):
    chance, hardest = int(row["chance"]), HARDEST_CUTOFFS.get(row["code"])
    if row["label"] == "safe":
        assert hardest, ("a program with no history is never safe", row)
        assert student.rank < hardest, ("only a rank that beat each past cutoff is safe", student, row)
        assert chance >= safe_from, ("no chance under --safe-from is safe", row)
    elif chance >= safe_from:
        assert row["label"] == "likely", ("a high chance that isn't safe is likely", row)
        assert not hardest or student.rank > 0.998 * hardest, (
            "a high chance is safe if the rank beat each past cutoff", student, row
        )
    if student.rank <= PROGRAMS[row["code"]].seats:
        assert chance >= 50, ("a rank that's sure of a seat has at least 50%", student, row)


def expect_valid_list(student, choices, length, safe_from=90):
    assert len({row["code"] for row in choices}) == len(choices), ("a list never repeats a program", student)
    assert len(choices) <= length, ("a list is never too long", student)
    for number, row in enumerate(choices, 1):
        assert row["choice"] == str(number), ("choices are numbered from 1", row)
        assert is_eligible(row["code"], student), (
            "a list has only programs that the student is eligible for", student, row
        )
        expect_true_label(student, row, safe_from)


def expect_same_verdicts(choices, estimates):
    verdicts = {row["code"]: (row["chance"], row["label"]) for row in estimates}
    for row in choices:
        assert verdicts[row["code"]] == (row["chance"], row["label"]), (
            "both commands give the same chance and label", row
        )


def expect_wishes_followed(student, rows, wants, avoids, length):
    choices = choices_in(rows)
    expect_valid_list(student, choices, length)
    codes = [row["code"] for row in choices]
    for code in codes:
        assert avoids.isdisjoint(NAMES[code]), ("a list has no program that's ruled out", student, code)

    listed = set(codes)
    top = [code for code in wants if code in listed]
    others = choices[len(top) :]
    assert codes[: len(top)] == top, ("wanted programs go at the top, in the student's order", student)
    assert all(row["label"] != "remote" for row in others), ("only a wanted choice may be remote", student)

    def reason(code):
        if not is_eligible(code, student):
            return "ineligible"
        if not avoids.isdisjoint(NAMES[code]):
            return "ruled out"
        assert len(codes) == length and count_safe(others) == len(others), (
            "only wants and safe choices crowd out a want", student
        )
        return "no room"

    warnings = [warning for warning in warnings_in(rows) if warning.startswith("wanted ")]
    expected = [f"wanted {code} is left off: {reason(code)}" for code in wants if code not in listed]
    assert warnings == expected, ("each want that's left off gets a warning, with its reason", student)


# The checks

CHECKS = {}


def check(function):
    CHECKS[function.__name__] = function
    return function


@check
def usual_lists_keep_the_rules():
    for student, rows in each_student("lists", STUDENTS[::100]):
        choices = choices_in(rows)
        expect_valid_list(student, choices, LENGTH)
        if student.rank < 100_000:
            assert len(choices) == LENGTH and count_safe(choices), (
                "a good rank gets a full list with a safe choice", student
            )


@check
def a_better_rank_never_lowers_a_chance():
    estimates = rows_by_student("estimates", FROM_BEST_TO_WORST)
    for student, rows in estimates.items():
        assert len(rows) == PROGRAM_COUNT, ("there's an estimate for every program", student)
        for row in rows:
            expect_true_label(student, row)
    for better, worse in itertools.pairwise(estimates.values()):
        for high, low in zip(better, worse):
            assert high["code"] == low["code"], ("all students have the programs in the same order", high, low)
            assert int(high["chance"]) >= int(low["chance"]), ("a better rank never lowers a chance", high, low)


@check
def lists_agree_with_estimates():
    estimates = sampled_estimates()
    for student, rows in each_student("lists", SHUFFLED, "--length", 2):
        choices = choices_in(rows)
        expect_valid_list(student, choices, 2)
        if student in estimates:
            expect_same_verdicts(choices, estimates[student])
            for row in estimates[student]:
                assert (row["label"] != "ineligible") == is_eligible(row["code"], student), (
                    "eligibility goes by subjects", student, row
                )
            assert bool(count_safe(choices)) == bool(count_safe(estimates[student])), (
                "a list has a safe choice if it could", student
            )


@check
def safe_from_only_moves_labels():
    usual_estimates = sampled_estimates()
    for safe_from in [60, 99]:
        lists = rows_by_student("lists", SAMPLED, "--safe-from", safe_from)
        for student, rows in each_student("estimates", SAMPLED, "--safe-from", safe_from):
            for row, usual in zip(rows, usual_estimates[student], strict=True):
                if row != usual:
                    assert row | {"label": usual["label"]} == usual, (
                        "--safe-from changes no chance or cutoff", row, usual
                    )
                    assert {row["label"], usual["label"]} == {"likely", "safe"}, (
                        "labels only move between likely and safe", row, usual
                    )
                if row["label"] != "ineligible":
                    expect_true_label(student, row, safe_from)
            expect_same_verdicts(choices_in(lists[student]), rows)
            assert count_safe(lists[student]) >= min(3, count_safe(rows)), (
                "a list has three safe choices if it could", student
            )


@check
def the_best_chance_stands_in_for_a_safe_choice():
    strugglers, stand_ins = all_rounders(range(540_000, 700_000, 10_000), FIELDS[0]), 0
    estimates = rows_by_student("estimates", strugglers)
    for student, (first, *rest) in each_student("lists", strugglers, "--length", 1, "--safe-from", 99):
        best = max((int(row["chance"]) for row in estimates[student] if row["label"] == "safe"), default=0)
        if 90 <= best < 99:
            assert (int(first["chance"]), first["label"]) == (best, "likely"), (
                "the list has the best chance that's safe at 90", first
            )
            assert [row["warnings"] for row in rest] == [NOTHING_SAFE], ("a stand-in doesn't count as safe", student)
            stand_ins += 1
    assert stand_ins >= 10, ("enough of these students need a stand-in", stand_ins)


@check
def a_single_choice_is_safe_or_warned_of():
    for student, (first, *rest) in each_student("lists", SHUFFLED, "--length", 1, "--safe-from", 70):
        if first["choice"]:
            expect_true_label(student, first, 70)
            assert (first["label"] == "safe") != (NOTHING_SAFE in warnings_in(rest)), (
                "a list is warned of just if it isn't safe", first
            )


@check
def full_lists_are_printed_in_order_to_the_end():
    # They come to over a gigabyte, so only one line of each chunk is read.
    end, ranks = b"", []
    with output_of(command("lists", STUDENTS)) as output:
        while chunk := output.read(1 << 20):
            end = (end + chunk[-500:])[-500:]
            ranks.append(int(end.split(b"\n")[1].split(b",")[0][1:]))
    assert ranks == sorted(ranks), "students keep their file's order"
    assert end.splitlines()[-1].startswith(b"S%d," % STUDENT_COUNT), ("the last student is printed", end)


@check
def every_students_wishes_are_followed():
    rng, codes, names = random.Random(2), list(PROGRAMS), list(itertools.chain(*NAMES.values()))
    wishes = {student: [rng.sample(words, rng.randint(0, 4)) for words in (codes, names)] for student in STUDENTS}

    # Their rows are in another order than the students' own.
    file = write("wishes.csv", Wishes, [(each.student, *map(";".join, cells)) for each, cells in wishes.items()])
    estimates = sampled_estimates()
    for student, rows in each_student("lists", SHUFFLED, "--length", 3, "--wishes", file):
        wants, avoids = wishes[student][0], set(wishes[student][1])
        expect_wishes_followed(student, rows, wants, avoids, 3)
        if student in estimates:
            allowed = [row for row in estimates[student] if avoids.isdisjoint(NAMES[row["code"]])]
            assert bool(count_safe(rows)) == bool(count_safe(allowed)), (
                "a list has a safe choice unless all are ruled out", student
            )


@check
def a_student_may_want_every_program_and_avoid_half():
    codes, student = list(PROGRAMS), STUDENTS[999]
    wants, avoids = random.Random(3).sample(codes, PROGRAM_COUNT), codes[::2]
    file = write("wishes.csv", Wishes, [(student.student, ";".join(wants), ";".join(avoids))])
    for length in [LENGTH, PROGRAM_COUNT]:
        [rows] = rows_by_student("lists", [student], "--length", length, "--wishes", file).values()
        expect_wishes_followed(student, rows, wants, set(avoids), length)


@check
def more_seats_never_lower_a_chance():
    rng, before = random.Random(4), rows_by_student("estimates", FROM_BEST_TO_WORST)

    # A new program's spread goes by the others' cutoffs, so it gets its seats in a run of its own.
    for has_history in [True, False]:
        grown = {code for code, history in HISTORIES.items() if bool(history) == has_history}
        programs = [
            program._replace(seats=program.seats + rng.randint(1, 300)) if code in grown else program
            for code, program in PROGRAMS.items()
        ]
        for student, rows in each_student("estimates", FROM_BEST_TO_WORST, programs=programs):
            chances = {row["code"]: int(row["chance"]) for row in rows}
            for row in before[student]:
                if row["code"] in grown:
                    assert chances[row["code"]] >= int(row["chance"]), ("more seats never lower a chance", row)


@check
def seats_with_a_zero_too_many_are_warned_of():
    programs = [each._replace(seats=each.seats * 10) for each in PROGRAMS.values()]
    ran = subprocess.run(command("cutoffs", programs=programs), capture_output=True, text=True, check=True)
    codes = [line.split()[1] for line in ran.stdout.splitlines()[1:]]
    expected = [
        f"chances: warning: program {code} has {PROGRAMS[code].seats * 10} seats, "
        f"but had {HISTORIES[code][-1].seats} in 2026"
        for code in codes
        if HISTORIES[code]
    ]
    assert ran.stderr.splitlines() == expected, "each leap in seats gets one warning, most selective first"


def passes(name):
    with tempfile.TemporaryDirectory(dir=".") as folder, contextlib.chdir(folder):
        try:
            CHECKS[name]()
            return True
        except Exception:
            print(f"{name} failed:\n{traceback.format_exc()}", file=sys.stderr)
            return False


failed = [name for name in sys.argv[1:] or CHECKS if not passes(name)]
if failed:
    sys.exit(f"failed: {', '.join(failed)}")
