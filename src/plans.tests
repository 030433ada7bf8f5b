import random
import ./checks/application
import ./input/student_file
import ./plain
import ./seasons { Season }

fn expect_plain_lists(season: Season, lengths: [Length], safe_from: SafeFrom = 90) {
  (known, all) = (season.catalog(), plain.students_of(season))
  group = season.groups(known, 1000)[0]
  var plan = Plan()
  for length in lengths {
    Planner(known, length, safe_from).fill(edit plan, group, 0, group.size())
    for number in 0..group.size() {
      expected = application.build(known, all[number], length, safe_from)
      Choices { entries, summary, .. } = plan.choices(number)
      expect entries == expected.map(choice => u32(choice.entry))
      expect summary.outside_count == expected.count(choice => not choice.is_of_interest)
      expect summary.has_safe_choice == expected.any(choice => choice.label is :safe)
    }
  }
}

test "each list is the one that the plain builder makes" (
  seed: u64,
  program_count: u8,
  length: Length,
) {
  set_time_limit(120s)
  expect_plain_lists(Season(seed, 1 + Int(program_count), student_count: 30), [length, 1, 4, 7, 45])
}

test "so is each list of a student who has wishes" (seed: u64, program_count: u8, length: Length) {
  set_time_limit(120s)
  season = Season(seed, 1 + Int(program_count), student_count: 20).with_wishes(seed)
  expect_plain_lists(season, [length, 1, 4, 7, 45])
}

test "so is each list, wherever safe starts" (seed: u64, program_count: u8, safe_from: SafeFrom) {
  set_time_limit(120s)
  season = Season(seed, 1 + Int(program_count), student_count: 20).with_wishes(seed)
  expect_plain_lists(season, [1, 4, 7, 45], safe_from)
}

// Between these ranks, the easiest programs go from safe to under 90%.
test "so is each list of a student who has nothing that's safe" (seed: u64) {
  set_time_limit(120s)
  drawn = Season(seed, program_count: 1 + Int(seed % 100), student_count: 0)
  easiest = drawn.catalog().entries.last()?.forecast.cutoff else panic("there are programs")
  rows = List.filled_by(
    20,
    at => "S{at},{easiest * (75 + at) / 100},physics,{["", "law", "art", "lwa"][at % 4]}\n",
  )
  season = Season { ..drawn, students: "student,rank,subjects,interests\n{rows.join("")}" }
  expect_plain_lists(season.with_wishes(seed), [1, 4, 45], safe_from: 91 + Int(seed % 9))
  expect_plain_lists(season.with_wishes(seed), [1, 4, 45], safe_from: 99)
}

// The programs have only a few cutoffs, so that many tie for the best chance, which is under 99%.
fn close_season(seed: u64) -> Season {
  var rng = random.new(seed), programs = "code,university,name,field,seats,requires\n"
  var history = "code,year,cutoff,seats\n", students = "student,rank,subjects,interests\n"
  for number in 0..80 {
    requires = ["", "art"][rng.below(2)]
    programs.add("P{number},U{rng.below(5)},Law,f{rng.below(9)},10,{requires}\n")
    if number % 7 == 3 { continue }
    cutoff = 9900 + 200 * rng.below(8)
    for year in 2022..2027 { history.add("P{number},{year},{cutoff},10\n") }
  }

  for number in 0..20 {
    students.add("S{number},{9900 + 30 * number},{["", "art"][rng.below(2)]},f{rng.below(10)}\n")
  }

  Season { programs, history, students }
}

test "so is each list where several programs could stand in for the safe choices" (seed: u64) {
  set_time_limit(120s)
  for safe_from in [91 + Int(seed % 8), 99] {
    expect_plain_lists(close_season(seed).with_wishes(seed), [1, 2, 4, 45], safe_from)
  }
}

// These need several windows, have rare fields, and take each way of putting picks in order.
test "so is each list from thousands of programs" {
  set_time_limit(120s)
  seed = u64(each(0..4))
  season = Season(seed, program_count: 4500, student_count: 30)
  expect_plain_lists(season, [45, 100, 500])
  expect_plain_lists(season.with_wishes(seed), [5, 45, 500])
  expect_plain_lists(season.with_wishes(seed), [5, 45], safe_from: [60, 80, 95, 99][Int(seed)])
}

test "no list repeats a program, is too long, or has one that the student is ineligible for" (
  seed: u64,
  length: Length,
  safe_from: SafeFrom,
) {
  season = Season(seed, program_count: 100, student_count: 30)
  (known, group) = (season.catalog(), student_file.plain_read_students(season.students, 1000)[0])
  var plan = Plan()
  Planner(known, length, safe_from).fill(edit plan, group, 0, group.size())
  for number, student in plain.read_students(season.students) {
    entries = plan.choices(number).entries
    expect Set.of(entries).size == entries.size <= length
    expect entries.all(at => student.meets(known.entries[at].program.requirements))
  }
}
