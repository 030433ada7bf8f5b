#!/usr/bin/env python3
"""Times builds of the program on a made-up season of 20,000 programs and 500,000 students.

    bench/season.py FOLDER PROGRAM...

It writes the season's files in FOLDER, unless they're there already. Each command is timed with its
output thrown away, or with --pipe, read through a pipe. With --compare, it checks instead that all
the builds print the same bytes.
"""
import argparse
import csv
import hashlib
import os
import random
import subprocess
import time

UNIVERSITIES, PROGRAMS, STUDENTS, ESTIMATED_STUDENTS = 1_000, 20_000, 500_000, 20_000
SUBJECTS = ["physics", "chemistry", "biology", "history", "politics", "geography"]
REQUIREMENTS = [
    "", "", "", "physics", "physics", "physics;chemistry", "chemistry|biology", "history",
    "history;politics|geography",
]
FIELDS = [f"field {number}" for number in range(60)]
POPULARITY = [1 / (number + 2) for number in range(60)]
HANZI = "北南东西华中山海江河湖林安宁京州理工科技师范农医财经政法交通电子机械材料化学生物信息管"
WORDS = "North Harbor Lakeside Central River Applied Civil Data Marine Clinical Public Modern".split()
COMMANDS = [
    "lists programs.csv history.csv students.csv --format csv",
    "lists programs.csv history.csv students.csv --format text",
    "lists programs.csv history.csv students.csv --format csv --wishes wishes.csv",
    "estimates programs.csv history.csv some.csv --format csv",
]


def write(name, headings, rows):
    with open(name, "w", newline="", encoding="utf-8") as file:
        csv.writer(file).writerows([headings.split(","), *rows])


def write_season():
    rng = random.Random(1)

    def title(is_chinese, chinese_ending, english_ending):
        if is_chinese:
            return "".join(rng.choices(HANZI, k=rng.randint(2, 6))) + chinese_ending
        return " ".join(rng.sample(WORDS, rng.randint(1, 2)) + [english_ending])

    universities = [title(number % 2, "大学", f"University {number}") for number in range(UNIVERSITIES)]
    programs, history = [], []
    for number in range(PROGRAMS):
        code, university, seats = f"P{number:05}", number * UNIVERSITIES // PROGRAMS, rng.randint(2, 120)
        name, [field] = title(university % 2, "学", "Studies"), rng.choices(FIELDS, POPULARITY)
        programs.append([code, universities[university], name, field, seats, rng.choice(REQUIREMENTS)])
        level = 50 + 480_000 * (university / UNIVERSITIES) ** 1.5 * rng.uniform(0.8, 1.25)
        noise = rng.choice([0.03, 0.06, 0.1, 0.3])
        for year in range(2027 - (5 if rng.random() < 0.58 else rng.randint(0, 3)), 2027):
            seats_then = max(1, round(seats * rng.uniform(0.8, 1.2)))
            history.append([code, year, round(level * rng.lognormvariate(0, noise)), seats_then])

    students = []
    for number, rank in enumerate(rng.sample(range(1, STUDENTS + 1), STUDENTS)):
        interests = dict.fromkeys(rng.choices(FIELDS, POPULARITY, k=rng.randint(0, 4)))
        students.append([f"S{number:07}", rank, ";".join(rng.sample(SUBJECTS, 3)), ";".join(interests)])

    wishes = []
    for student, rank, *_ in rng.sample(students, STUDENTS):
        near = PROGRAMS * min(1, rank / 480_000) ** (1 / 1.5)
        wants = [programs[min(PROGRAMS - 1, int(near * rng.uniform(0.8, 1.2)))][0] for _ in range(rng.randint(1, 6))]
        avoids = [rng.choice(programs)[rng.choice([0, 1, 3])] for _ in range(rng.randint(0, 4))]
        wishes.append([student, ";".join(wants), ";".join(avoids)])

    write("programs.csv", "code,university,name,field,seats,requires", programs)
    write("history.csv", "code,year,cutoff,seats", history)
    write("some.csv", "student,rank,subjects,interests", students[:ESTIMATED_STUDENTS])
    write("students.csv", "student,rank,subjects,interests", students)
    write("wishes.csv", "student,wants,avoids", wishes)


def digest(command):
    with subprocess.Popen(command, stdout=subprocess.PIPE) as running:
        found = hashlib.file_digest(running.stdout, "sha1").hexdigest()
    assert running.returncode == 0
    return found


def measure(command, is_piped):
    """Returns the seconds that a run took, and its peak memory in MB."""
    reader = subprocess.Popen(["cat"], stdin=subprocess.PIPE, stdout=subprocess.DEVNULL)
    start = time.perf_counter()
    running = subprocess.Popen(command, stdout=reader.stdin if is_piped else subprocess.DEVNULL)
    _, status, usage = os.wait4(running.pid, 0)
    seconds = time.perf_counter() - start
    reader.communicate()
    assert status == 0
    return seconds, usage.ru_maxrss / 1024


parser = argparse.ArgumentParser(description=__doc__)
parser.add_argument("folder")
parser.add_argument("programs", nargs="*", type=os.path.abspath)
parser.add_argument("--runs", type=int, default=5)
parser.add_argument("--pipe", action="store_true")
parser.add_argument("--compare", action="store_true")
options = parser.parse_args()
os.makedirs(options.folder, exist_ok=True)
os.chdir(options.folder)
if not os.path.exists("wishes.csv"):
    # A child starts with its parent's peak memory, so the parent has to stay small.
    if os.fork() == 0:
        write_season()
        os._exit(0)
    os.wait()

for words in COMMANDS:
    print(words)
    commands = [[program, *words.split(), "--year", "2027"] for program in options.programs]
    if options.compare:
        assert len({digest(command) for command in commands}) == 1, "the outputs differ"
        continue
    rounds = [[measure(command, options.pipe) for command in commands] for _ in range(options.runs)]
    for program, runs in zip(options.programs, zip(*rounds)):
        seconds, megabytes = sorted(runs)[len(runs) // 2]
        print(f"  {seconds:7.3f} s {megabytes:5.0f} MB  {program}")
