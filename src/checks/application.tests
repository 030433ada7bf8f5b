import ../forecast
import ../helpers { program_with }
import ../programs { Program }

fn steady(code: Str, cutoff: Int, field: Str = "law") -> Program {
  Program { ..program_with([cutoff; 5]), code, field }
}

// Programs with cutoffs from 8,000 up to 12,000, enough to fill every band for rank 10,000.
fn ladder() -> List<Program> {
  List.filled_by(200, step => steady("P{step}", 8000 + 20 * step))
}

fn student_with(rank: Int, interests: List<Text> = []) -> Student {
  Student { name: "Ann", rank, subjects: [], interests }
}

fn labels(all: [Program], rank: Int, length: Length, safe_from: SafeFrom = 90) -> List<Label> {
  build(Catalog(all), student_with(rank), length, safe_from).map(choice => choice.label)
}

fn codes(all: [Program], student: Student, length: Length, safe_from: SafeFrom = 90) -> List<Text> {
  known = Catalog(all)
  build(known, student, length, safe_from).map(choice => known.entries[choice.entry].program.code)
}

test "a list runs from ambitious to safe, and the shortest is safe" {
  expect labels(ladder(), 10_000, 1) == [:safe]
  expect labels(ladder(), 10_000, 3) == [:ambitious, :likely, :safe]
  full = labels(ladder(), 10_000, 45)
  expect full
    == List.filled(14, Label.ambitious)
      + List.filled(14, Label.likely)
      + List.filled(17, Label.safe)
}

test "the best student gets the most selective programs, and the last gets none" {
  expect codes(ladder(), student_with(1), 4) == ["P0", "P1", "P2", "P3"]
  expect codes(ladder(), student_with(50_000), 4).is_empty()
  expect codes([], student_with(1), 4) fails forecast.NoHistory {}
}

test "a new program is listed by its cutoff, and doesn't count as the safe choice" {
  all = [Program { ..program_with([]), code: "new" }, steady("old", 5000)]
  expect labels(all, 1, 2) == [:likely, :safe]
  expect codes(all, student_with(1), 1) == ["old"]
}

test "programs outside the interests only make up the safe choices, and come last" {
  all = ladder() + [steady("art", 40_000, field: "art")]
  expect codes(all, student_with(1, interests: ["art"]), 45) == ["art", "P0", "P1"]
}

test "ties are broken by code, whatever the order of the file" {
  expect codes([steady("B", 100), steady("A", 100)], student_with(1), 2) == ["A", "B"]
}

test "ties are broken by code, whatever its case" {
  expect codes([steady("B", 100), steady("a", 100)], student_with(1), 1) == ["a"]
}

test "wanted programs go first, in the student's order, and leave room for a safe choice" {
  student = Student { ..student_with(10_000), wants: ["p100", "p0", "p100", "p50"] }
  expect codes(ladder(), student, 3).first_items(2) == ["P100", "P0"]
  expect build(Catalog(ladder()), student, 3, 90).map(choice => choice.label)
    == [:likely, :remote, :safe]
}

test "a program is ruled out by its code, university or field, even if it's wanted" {
  all = [Program { ..steady("A", 100, field: "art"), university: "South" }, steady("B", 200)]
  student = Student { ..student_with(1), wants: ["a"], avoids: [each("a", "south", "art")] }
  expect codes(all, student, 2) == ["B"]
}

test "the safe choice is the most selective program that's safe from the given chance" {
  (known, safe_from) = (Catalog(ladder()), each(60, 75, 90, 98))
  [choice] = build(known, student_with(10_000), 1, safe_from) else panic("it has one choice")
  harder = known.entries[choice.entry - 1].forecast.curve
  expect choice.label is :safe and harder.chance(10_000) < safe_from <= choice.chance
}

test "a program whose past cutoff the student missed is never the safe choice" {
  all = [Program { ..steady("grown", 9990), seats: 20 }, steady("easy", 30_000)]
  expect labels(all, 10_000, 2, safe_from: 60) == [:likely, :safe]
  expect codes(all, student_with(10_000), 1, safe_from: 60) == ["easy"]
}

test "if nothing is safe, the highest chance that would be safe at 90 is picked first" {
  all = [steady("91", 10_900), steady("97", 11_300, field: "art"), steady("76", 10_400)]
  student = student_with(10_000, interests: ["law"])
  expect codes(all, student, 1, safe_from: each(98, 99)) == ["97"]
  expect codes(all, student, 45, safe_from: 99) == ["76", "91", "97"]
  expect codes(all, Student { ..student, avoids: ["art"] }, 1, safe_from: 99) == ["91"]
}

test "only one program stands in for the safe choices, and never a new one" {
  new = Program { ..program_with([]), code: "new", field: "art", seats: 50_000 }
  all = [new, steady("A", 11_300, field: "art"), steady("B", 11_310, field: "art")]
  expect codes(all, student_with(10_000, interests: ["law"]), 45, safe_from: 99) == ["A"]
}

// With few subjects and fields, and cutoffs that are close together, every band gets programs.
type Subject = physics | history | biology
type Field = law | art | medicine
type Offset = Int where 0 <= it <= 40
type Years = Int where 0 <= it <= 5

data Sketch {
  offset: Offset,
  years: Years,
  has_grown: Bool,
  field: Field,
  needs: List<(Subject, Subject)>,
}

fn program_from(index: Int, sketch: Sketch) -> Program {
  Program {
    ..program_with(
      List.filled(sketch.years, 900 + 10 * sketch.offset),
      seats: if sketch.has_grown { 16 } else { 10 },
    ),
    code: "P{index}",
    university: "U{index % 7}",
    field: sketch.field.name,
    requirements: Frozen.of(sketch.needs.first_items(2)
      .map(((a, b)) => Requirement { alternatives: [a.name, b.name] })),
  }
}

fn place_among_wants(known: Catalog, student: Student, choice: Choice) -> Size? {
  student.wants.find(known.entries[choice.entry].program.code.lower_ascii())
}

// Follows README.md, one program at a time.
fn plain_build(known: Catalog, student: Student, length: Int, safe_from: Int) -> List<Choice> {
  var open = List<Choice>(), safe_at_90 = Set<Size>()
  for at, entry in known.entries {
    program = entry.program
    if program.requirements.any(
      need => not need.alternatives.any(each => student.subjects.has(each))
    ) {
      continue
    }

    names = [program.code, program.university, program.field].map(name => name.lower_ascii())
    if names.any(name => student.avoids.has(name)) { continue }
    is_wanted = student.wants.has(names[0])
    percent = entry.forecast.curve.chance(student.rank)
    if percent < 15 and not is_wanted { continue }
    cutoffs = program.history.filter_map(year => year?.cutoff)
    beat_all = cutoffs.min() is some(hardest) and student.rank < hardest
    is_safe = percent >= safe_from and beat_all
    if percent >= 90 and beat_all { safe_at_90.add(at) }
    open.push(Choice {
      entry: at,
      chance: percent,
      label: match percent {
        _ if is_safe => :safe
        1..=14 => :remote
        15..=49 => :ambitious
        else => :likely
      },
      is_of_interest: is_wanted
        or student.interests.is_empty()
        or student.interests.has(program.field),
    })
  }

  open.sort_by(choice => not choice.is_of_interest)
  open.sort_by(choice => place_among_wants(known, student, choice) else student.wants.size)
  var picked = open.filter(choice => choice.label is :safe)
  picked.truncate(if length <= 3 { 1 } else if length <= 6 { 2 } else { 3 })
  if picked.is_empty() {
    picked = open.filter(choice => safe_at_90.has(choice.entry))
    picked.sort_by(choice => 99 - choice.chance)
    picked.truncate(1)
  }

  for choice in open {
    if place_among_wants(known, student, choice) is not none and picked.size < length {
      picked.push_unique(choice)
    }
  }

  for _ in 0..length {
    for (low, high) in [(70, 89), (30, 49), (97, 99), (50, 69), (15, 29), (90, 96)] {
      next = open.first_where(
        choice => choice.is_of_interest and low <= choice.chance <= high and not picked.has(choice)
      ) else continue
      if picked.size < length { picked.push(next) }
    }
  }

  open.filter(choice => picked.has(choice))
}

test "a list matches a plain model" (
  sketches: [Sketch; 40],
  offset: Offset,
  subjects: List<Subject>,
  interests: List<Field>,
  extra_length: Offset,
  wants: List<Offset>,
  avoids: List<Offset>,
  safe_from: SafeFrom,
) {
  all = List.filled_by(40, index => program_from(index, sketches[index])) + [steady("last", 1000)]
  known = Catalog(all)
  student = Student {
    name: "Ann",
    rank: 800 + 10 * offset,
    subjects: subjects.map(subject => Text(subject.name)),
    interests: interests.map(field => Text(field.name)),
  }

  names: List<Text> = ["law", "art", "u1", "u2", "u3"]
  wishing = Student {
    ..student,
    wants: wants.map(number => "p{number % 40}"),
    avoids: avoids.first_items(4).map(number => names.get(number) else "p{number}"),
  }

  length = 1 + extra_length
  for from in [90, 99, safe_from] {
    expect build(known, student, length, from) == plain_build(known, student, length, from)
    expect build(known, wishing, length, from) == plain_build(known, wishing, length, from)
  }
}
