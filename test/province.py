#!/usr/bin/env python3
"""Runs the built program, $PROGRAM, on a made-up province, and checks the rules on what it prints."""
import csv
import io
import itertools
import os
import random
import subprocess

PROGRAMS, STUDENTS, CHECKED_STUDENTS, LENGTH = 20_000, 500_000, 5_000, 45
SUBJECTS = ["physics", "chemistry", "biology", "history", "politics", "geography"]
REQUIREMENTS = ["", "", "physics", "physics;chemistry", "chemistry|biology", "history;politics|geography"]
FIELDS = [f"field {number}" for number in range(40)]
rng = random.Random(1)


def write(name, headings, rows):
    with open(name, "w", newline="") as file:
        csv.writer(file).writerows([headings.split(","), *rows])


def write_students(name, rows):
    write(name, "student,rank,subjects,interests", rows)


def command(name, students_file, *options):
    files = ["programs.csv", "history.csv", students_file]
    return [os.environ["PROGRAM"], name, *files, "--year", "2027", "--format", "csv", *options]


def rows_by_student(name, students, *options):
    write_students("some.csv", students)
    printed = subprocess.run(command(name, "some.csv", *options), stdout=subprocess.PIPE, check=True).stdout
    rows = csv.DictReader(io.StringIO(printed.decode("utf-8-sig")))
    groups = [list(group) for _, group in itertools.groupby(rows, lambda row: row["student"])]
    assert [group[0]["student"] for group in groups] == [student[0] for student in students]
    return groups


programs, history, requirements, past_cutoffs, intakes = [], [], {}, {}, {}
for number in range(PROGRAMS):
    code, university, seats = f"P{number}", number // 20, rng.randint(2, 120)
    level = 50 + 0.4 * university**2 * rng.uniform(0.8, 1.25)
    noise = rng.choice([0.03, 0.06, 0.1, 0.3])
    requirements[code], past_cutoffs[code], intakes[code] = rng.choice(REQUIREMENTS), [], seats
    field = rng.choice(FIELDS)
    programs.append([code, f"University {university}", field.title(), field, seats, requirements[code]])
    for year in range(2027 - rng.choice([0, 1, 2, 3, 5, 5, 5, 5]), 2027):
        past_cutoffs[code].append(round(level * rng.lognormvariate(0, noise)))
        history.append([code, year, past_cutoffs[code][-1], max(1, round(seats * rng.uniform(0.8, 1.2)))])

students = [
    [f"S{rank}", rank, ";".join(rng.sample(SUBJECTS, 3)), ";".join(rng.sample(FIELDS, rng.randint(0, 4)))]
    for rank in range(1, STUDENTS + 1)
]
write("programs.csv", "code,university,name,field,seats,requires", programs)
write("history.csv", "code,year,cutoff,seats", history)
write_students("students.csv", students)


def is_eligible(code, subjects):
    needs = [need.split("|") for need in requirements[code].split(";") if need]
    return all(set(need) & set(subjects.split(";")) for need in needs)


def check_label(row, rank, safe_from=90):
    cutoffs = past_cutoffs[row["code"]]
    if row["label"] == "safe":
        assert cutoffs and rank < min(cutoffs) and int(row["chance"]) >= safe_from, row
    elif int(row["chance"]) >= safe_from:
        assert row["label"] == "likely" and (not cutoffs or rank > 0.998 * min(cutoffs)), row
    if rank <= intakes[row["code"]]:
        assert int(row["chance"]) >= 50, row


checked = students[:: STUDENTS // CHECKED_STUDENTS]
for (_, rank, subjects, _), rows in zip(checked, rows_by_student("lists", checked)):
    choices = [row for row in rows if row["choice"]]
    assert len({row["code"] for row in choices}) == len(choices) <= LENGTH, rank
    if rank < 100_000:
        assert len(choices) == LENGTH and any(row["label"] == "safe" for row in choices), rank
    for row in choices:
        assert is_eligible(row["code"], subjects), row
        check_label(row, rank)

ranks = [1, 60, 5_000, 5_001, 5_100, 90_000, 400_000, 2_000_000_000]
all_rounders = [[f"S{rank}", rank, ";".join(SUBJECTS), ""] for rank in ranks]
estimates = rows_by_student("estimates", all_rounders)
for rank, rows in zip(ranks, estimates):
    assert len(rows) == PROGRAMS
    for row in rows:
        check_label(row, rank)
for better, worse in zip(estimates, estimates[1:]):
    assert all(a["code"] == b["code"] and int(a["chance"]) >= int(b["chance"]) for a, b in zip(better, worse))

# Out of rank order, the province takes many groups, plans and pieces. A few of its students are
# picked out, to compare their lists with their estimates, which are worked out another way.
shuffled = rng.sample(students, STUDENTS)
write_students("shuffled.csv", shuffled)
sampled = {student[0]: student for student in shuffled[:: STUDENTS // 20]}
estimated = dict(zip(sampled, rows_by_student("estimates", list(sampled.values()))))
with subprocess.Popen(command("lists", "shuffled.csv", "--length", "2"), stdout=subprocess.PIPE) as running:
    rows = csv.DictReader(io.TextIOWrapper(running.stdout, "utf-8-sig", newline=""))
    lists = itertools.groupby(rows, lambda row: row["student"])
    for (name, rank, subjects, _), (printed_name, group) in zip(shuffled, lists, strict=True):
        choices = [row for row in group if row["choice"]]
        assert printed_name == name and [row["choice"] for row in choices] == ["1", "2"][: len(choices)], name
        for row in choices:
            assert is_eligible(row["code"], subjects), row
            check_label(row, rank)
        if name in sampled:
            verdicts = {row["code"]: (row["chance"], row["label"]) for row in estimated[name]}
            assert all(verdicts[row["code"]] == (row["chance"], row["label"]) for row in choices), name
            assert all((label != "ineligible") == is_eligible(code, subjects) for code, (_, label) in verdicts.items())
            could_be_safe = any(label == "safe" for _, label in verdicts.values())
            assert any(row["label"] == "safe" for row in choices) == could_be_safe, name
assert running.returncode == 0

# --safe-from changes no chance or cutoff, and lists go by the labels that estimates gives.
for safe_from in [60, 99]:
    option, some = ["--safe-from", str(safe_from)], list(sampled.values())
    relabeled, lists = rows_by_student("estimates", some, *option), rows_by_student("lists", some, *option)
    for (name, rank, *_), rows, listed in zip(some, relabeled, lists, strict=True):
        for row, usual in zip(rows, estimated[name], strict=True):
            assert row == usual or (row | {"label": usual["label"]} == usual and {row["label"], usual["label"]} == {"likely", "safe"}), row
            if row["label"] != "ineligible":
                check_label(row, rank, safe_from)
        verdicts = {row["code"]: (row["chance"], row["label"]) for row in rows}
        assert all(verdicts[row["code"]] == (row["chance"], row["label"]) for row in listed if row["choice"]), name
        safe_in_all, safe_listed = (sum(row["label"] == "safe" for row in each) for each in (rows, listed))
        assert safe_listed >= min(3, safe_in_all), name

# Where a high --safe-from leaves nothing safe, a list of one is the best that would be safe at 90.
strugglers = [[f"S{rank}", rank, ";".join(SUBJECTS), FIELDS[0]] for rank in range(540_000, 700_000, 10_000)]
lists, fallbacks = rows_by_student("lists", strugglers, "--length", "1", "--safe-from", "99"), 0
for (name, *_), rows, (first, *rest) in zip(strugglers, rows_by_student("estimates", strugglers), lists, strict=True):
    best = max((int(row["chance"]) for row in rows if row["label"] == "safe"), default=0)
    if 90 <= best < 99:
        assert (int(first["chance"]), first["label"]) == (best, "likely"), name
        assert [row["warnings"] for row in rest] == ["no program is safe for this student"], name
        fallbacks += 1
assert fallbacks >= 10

# Every student of the province gets one choice, which is safe unless a warning says otherwise.
with subprocess.Popen(command("lists", "shuffled.csv", "--length", "1", "--safe-from", "70"), stdout=subprocess.PIPE) as running:
    rows = csv.DictReader(io.TextIOWrapper(running.stdout, "utf-8-sig", newline=""))
    lists = itertools.groupby(rows, lambda row: row["student"])
    for (name, rank, *_), (printed_name, (first, *rest)) in zip(shuffled, lists, strict=True):
        assert printed_name == name
        if first["choice"]:
            check_label(first, rank, 70)
            assert (first["label"] == "safe") != any(row["warnings"] == "no program is safe for this student" for row in rest), name
assert running.returncode == 0

# The whole province's lists come to over a gigabyte, so only their order and their end are checked.
with subprocess.Popen(command("lists", "students.csv"), stdout=subprocess.PIPE) as running:
    end, seen = b"", []
    while chunk := running.stdout.read(1 << 20):
        end = (end + chunk[-500:])[-500:]
        seen.append(int(end.split(b"\n")[1].split(b",")[0][1:]))
assert seen == sorted(seen)
assert running.returncode == 0 and end.splitlines()[-1].startswith(b"S%d," % STUDENTS), end

names_of = {code: {code, university, field} for code, university, _, field, *_ in programs}


def check_wishes(student, rows, wants, avoids, length):
    _, rank, subjects, _ = student
    choices = [row for row in rows if row["choice"]]
    codes = [row["code"] for row in choices]
    listed = set(codes)
    assert len(listed) == len(codes) <= length, student
    for row in choices:
        assert is_eligible(row["code"], subjects) and avoids.isdisjoint(names_of[row["code"]]), row
        check_label(row, rank)

    top = [code for code in wants if code in listed]
    assert codes[: len(top)] == top and all(row["label"] != "remote" for row in choices[len(top) :]), student

    def reason(code):
        if not is_eligible(code, subjects):
            return "ineligible"
        if not avoids.isdisjoint(names_of[code]):
            return "ruled out"
        assert len(codes) == length and all(row["label"] == "safe" for row in choices[len(top) :]), student
        return "no room"

    warnings = [row["warnings"] for row in rows if not row["choice"] and row["warnings"].startswith("wanted ")]
    assert warnings == [f"wanted {code} is left off: {reason(code)}" for code in wants if code not in listed], student


# Every student has a few wishes, and their rows are in another order than the students' own.
all_codes = list(names_of)
all_names = [name for code, university, _, field, *_ in programs for name in (code, university, field)]
wishes = {name: (rng.sample(all_codes, rng.randint(0, 4)), rng.sample(all_names, rng.randint(0, 4))) for name, *_ in students}
write("wishes.csv", "student,wants,avoids", [[name, *map(";".join, cells)] for name, cells in wishes.items()])
with subprocess.Popen(command("lists", "shuffled.csv", "--length", "3", "--wishes", "wishes.csv"), stdout=subprocess.PIPE) as running:
    rows = csv.DictReader(io.TextIOWrapper(running.stdout, "utf-8-sig", newline=""))
    lists = itertools.groupby(rows, lambda row: row["student"])
    for student, (name, group) in zip(shuffled, lists, strict=True):
        assert name == student[0]
        group, wants, avoids = list(group), wishes[name][0], set(wishes[name][1])
        check_wishes(student, group, wants, avoids, 3)
        if name in sampled:
            could_be_safe = any(row["label"] == "safe" and avoids.isdisjoint(names_of[row["code"]]) for row in estimated[name])
            assert any(row["label"] == "safe" for row in group) == could_be_safe, name
assert running.returncode == 0

# One student wants every program, and rules out half of them one by one.
student, wants, avoids = students[999], rng.sample(all_codes, PROGRAMS), all_codes[::2]
write("wishes.csv", "student,wants,avoids", [[student[0], ";".join(wants), ";".join(avoids)]])
for length in [LENGTH, PROGRAMS]:
    [rows] = rows_by_student("lists", [student], "--length", str(length), "--wishes", "wishes.csv")
    check_wishes(student, rows, wants, set(avoids), length)

# A new program's spread goes by the others' cutoffs, so it gets its seats in a run of its own.
for has_history in [True, False]:
    grown = {code for code, cutoffs in past_cutoffs.items() if bool(cutoffs) == has_history}
    more = [[*row[:4], row[4] + rng.randint(1, 300) * (row[0] in grown), row[5]] for row in programs]
    write("programs.csv", "code,university,name,field,seats,requires", more)
    for before, after in zip(estimates, rows_by_student("estimates", all_rounders)):
        chances = {row["code"]: int(row["chance"]) for row in after}
        assert all(chances[row["code"]] >= int(row["chance"]) for row in before if row["code"] in grown)

# Every program's seats have a zero too many.
write("programs.csv", "code,university,name,field,seats,requires", [[*row[:4], row[4] * 10, row[5]] for row in programs])
ran = subprocess.run([os.environ["PROGRAM"], "cutoffs", "programs.csv", "history.csv", "--year", "2027"], capture_output=True, text=True, check=True)
latest = {code: seats for code, year, _, seats in history if year == 2026}
assert ran.stderr.splitlines() == [
    f"chances: warning: program {code} has {intakes[code] * 10} seats, but had {latest[code]} in 2026"
    for _, code, *_ in map(str.split, ran.stdout.splitlines()[1:])
    if code in latest
]
