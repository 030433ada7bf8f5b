import random
import ../checks/application { Student }
import ../plain
import ../seasons { Season, damaged }

pub const student_headings = "student,rank,subjects,interests\n"

fn unpacked(groups: [Group]) -> List<Student> {
  groups.flat_map(group => List.filled_by(group.size(), number => plain.unpack(group, number)))
}

fn scanned_students(text: Str, group_bytes: Size) -> List<Student> {
  unpacked(scan_text(text, group_bytes))
}

// The scanner has to give up on whatever the plain reader refuses.
pub fn students_in(text: Str) -> List<Student> {
  scanned_students(text, 10) catch _ { unpacked(plain_read_students(text, 2)) }
}

fn expect_students(text: Str, group_bytes: Size) {
  expected =
    plain.read_students(text).map(each => Student { ..each, subjects: each.subjects.sorted() })
  expect scanned_students(text, group_bytes) == expected
  expect unpacked(plain_read_students(text, 7)) == expected
}

test "students are read with their interests, and only once" {
  expect students_in("{student_headings}Ann,70,Art,Law; Medicine")
    == [Student { name: "Ann", rank: 70, subjects: ["art"], interests: ["law", "medicine"] }]
  expect students_in("{student_headings}Ann,1,,\nann,2,,") fails BadInput {
    line: 3,
    problem: "student ann is listed twice",
  }

  expect students_in("{student_headings}Ann,,,") fails BadInput {
    line: 2,
    problem: "rank: is empty, but must be a whole number",
  }
}

test "students come back as they were, wherever their file is cut" (seed: u64, group_bytes: u8) {
  expect_students(Season(seed, program_count: 0, student_count: 20).students, 1 + Int(group_bytes))
}

test "students keep their file's order, whichever core finishes first" {
  text = Season(3, program_count: 0, student_count: 12).students
  simulate(only: [], () => expect_students(text, 1))
}

test "a repeated student is refused, whichever groups the two are in" {
  (first, second) = (each(0..6), each(6..12))
  lines = List.filled_by(12, at => "S{if at == second { first } else { at }},1,,\n")
  expect students_in("{student_headings}{lines.join("")}") fails BadInput { .. }
}

test "a row may be very long, and a group may have very many subjects and fields" {
  words = List.filled_by(400, number => "word {number}")
  lines = words.map(word => "{word},1,{word},{word}\n").join("")
  expect_students("{student_headings}{lines}Ann,2,,{words.join(";")}\nBo,3,,", each(1, 100_000))
}

test "damaged students are only scanned as the plain reader has them" (seed: u64) {
  season = Season(seed, program_count: 3, student_count: 3)
  var rng = random.new(seed)
  for _ in 0..20 {
    students = damaged(season.students, edit rng)
    if (some(scanned_students(students, 1 + rng.below(99))) catch _ { none }) is some(scanned) {
      expect scanned == unpacked(plain_read_students(students, 2))
    }
  }
}
