import random
import ../checks/application { Student }
import ../seasons { Season, damaged }
import ./student_file { student_headings, students_in }

pub const one_program = "code,university,name,seats,field,requires\nA1,North,Law,12,law,\n"

type Few = Int where 0 <= it <= 3

table Gap         | text: Str {
  missing         | ""
  space           | " "
  two_spaces      | "  "
  tab             | "\t"
  line_break      | "\n"
  no_break        | "\u{a0}"
  narrow_no_break | "\u{202f}"
  full_width      | "\u{3000}"
}

// Two words, which read the same whatever the gaps and the case.
data Spelling { is_law: Bool, gap: Gap, is_upper: Bool, is_padded: Bool }

fn Spelling.typed(self) -> Text {
  words = "Café{@gap.text}{if @is_law { "Law" } else { "Art" }}"
  "{if @is_upper { unicode.upper(words) } else { words }}{if @is_padded { "\u{a0}" } else { "" }}"
}

fn is_eligible(requires: Str, subjects: Str) -> Bool {
  program = read_programs("{one_program}B2,South,Art,3,art,{requires}")[1]
  students_in("{student_headings}Ann,1,{subjects},")[0].meets(program.requirements)
}

test "a spreadsheet's habits are accepted" {
  expect read_programs(
    "\u{feff}Seats, Name ,note,CODE,university,field,requires\r\n12, Law,x,A1,North,LAW,\r\n,,,,,,\r\n"
  ) == read_programs(one_program)
}

test "other columns are ignored even if they have the same heading" {
  notes = each("note,note", "note,Note ")
  expect read_programs(
    "code,university,name,seats,field,requires,{notes}\nA1,North,Law,12,law,,x,y"
  ) == read_programs(one_program)
}

test "mistakes in the programs are refused" {
  expect read_programs("") fails BadInput { line: 1, problem: "there's no code column" }
  expect read_programs("{one_program}a1,South,Art,3,art,") fails BadInput {
    line: 3,
    problem: "program a1 is listed twice",
  }

  expect read_programs("{one_program} ,South,Art,3,art,") fails BadInput {
    line: 3,
    problem: "code: can't be blank",
  }

  expect read_programs("{one_program}B2,South,Art,0,art,") fails BadInput {
    line: 3,
    problem: "seats: must be at least 1",
  }

  expect read_programs("{one_program}B2,South") fails BadInput {
    line: 3,
    problem: "a row has a different number of cells than the header",
  }
}

test "an avoid rules out every program whose name reads the same, or the programs are refused" (
  first: Spelling,
  others: List<Spelling>,
  is_field: Bool,
  is_scannable: Bool,
) {
  (spellings, column) =
    ([first] + others.first_items(3), if is_field { "field" } else { "university" })
  var text = "code,{column},{if is_field { "university" } else { "field" }},name,seats,requires\n"
  for at, spelling in spellings {
    line = text.count("\n") + 1
    text.add("P{at},\"{spelling.typed()}\",CaféLaw,Law,{if is_scannable { "9" } else { "9.0" }},\n")
    earlier = spellings.first_where(each => each.is_law == spelling.is_law) else continue
    if earlier.gap != spelling.gap {
      problem =
        "{column}: \"{spelling.typed()}\" differs from \"{earlier.typed()}\" only in white space"
      expect read_programs(text) fails BadInput { line, problem }
      return
    }
  }

  avoids = keywords(first.typed())
  student = Student { name: "Ann", rank: 1, subjects: [], interests: [], avoids }
  for at, program in read_programs(text) {
    if spellings[at].is_law == first.is_law { expect application.is_ruled_out(program, student) }
  }
}

test "a program's field can be named in a list of words, or the program is refused" (
  parts: List<Few>,
) {
  field = parts.first_items(4).map(part => ["law", ";", " ", "|"][part]).join("")
  text = "{one_program}B2,South,Art,3,{field},"
  if field.is_blank() or field.has(';') {
    expect read_programs(text) fails BadInput { line: 3, .. }
  } else {
    expect keywords(field) == [read_programs(text)[1].field]
  }
}

test "a student needs every requirement, and one of each one's alternatives" {
  expect is_eligible("", "")
  expect is_eligible("Physics; chemistry | biology;", "BIOLOGY ;physics")
  expect is_eligible("物理;化学|生物", "物理;化学")
  expect not is_eligible("physics;chemistry|biology", "chemistry;biology")
  expect not is_eligible("physics;chemistry|biology", "physics")
  expect not is_eligible("physics", "astrophysics")
}

test "requirements that are missing or broken are never taken to mean none" {
  expect read_programs("code,university,name,seats,field\n") fails BadInput {
    line: 1,
    problem: "there's no requires column",
  }

  expect is_eligible("physics|", "") fails BadInput {
    line: 3,
    problem: "requires: a | needs a subject on each side",
  }
}

test "a season's programs are scanned without giving up" (seed: u64) {
  season = Season(seed, program_count: 30, student_count: 0)
  expect scan_programs(season.programs) == plain_read_programs(season.programs)
}

test "no program is lost after very long headings" {
  note = "n".repeat(5000)
  expect read_programs("code,university,name,seats,field,requires,{note}\nA1,North,Law,12,law,,\n")
    == read_programs(one_program)
}

// The claim on `read_programs` compares it with the plain reader.
test "damaged programs are only accepted as the plain reader has them" (seed: u64) {
  season = Season(seed, program_count: 3, student_count: 0)
  var rng = random.new(seed)
  for _ in 0..20 {
    _ = read_programs(damaged(season.programs, edit rng)) catch _ { [] }
  }
}
