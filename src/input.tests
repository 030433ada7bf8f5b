import random
import ./catalog { Catalog }
import ./checks/application { Student }
import ./plain
import ./seasons { Season }
import ./subsets

const one_program = "code,university,name,seats,field,requires\nA1,North,Law,12,law,\n"

fn history_of(rows: Str) -> [Admissions?; history_years] {
  var all = read_programs(one_program)
  _ = add_history(edit all, "code,year,cutoff,seats\n{rows}", 2027)
  all[0].history
}

test "a spreadsheet's habits are accepted" {
  expect read_programs(
    "\u{feff}Seats, Name ,note,CODE,university,field,requires\r\n12, Law,x,A1,North,LAW,\r\n,,,,,,\r\n"
  ) == read_programs(one_program)
}

test "other columns are ignored even if they have the same heading" {
  notes = each("note,note", "note,Note ")
  expect read_programs(
    "code,university,name,seats,field,requires,{notes}\nA1,North,Law,12,law,,x,y"
  ) == read_programs(one_program)
}

test "history may come in any order, and only the last five years count" {
  expect history_of("A1,2022,500,9\na1,2026,100,10\nA1,2021,600,8\n") == [
    Admissions { cutoff: 100, seats: 10 },
    none,
    none,
    none,
    Admissions { cutoff: 500, seats: 9 },
  ]
}

test "history for an unknown program is reported once" {
  var all = read_programs(one_program)
  expect add_history(edit all, "code,year,cutoff,seats\nB2,2026,1,1\nB2,2025,1,1\n", 2027) == ["B2"]
}

test "an unknown program is reported once, however its code is spelled" {
  var all = read_programs(one_program)
  rows = "B2,2026,1,1\nb2,2025,1,1\nB2\u{3000},2024,1,{each("1", "1.0")}\n"
  expect add_history(edit all, "code,year,cutoff,seats\n{rows}", 2027) == ["B2"]
}

// A code is one of a few stems, after some zeros that a spreadsheet may add or drop.
type Few = Int where 0 <= it <= 3
type YearsAgo = Int where 1 <= it <= 7

data PaddedCode { zeros: Few, stem: Few }

fn PaddedCode.typed(self) -> Text { "{"0".repeat(@zeros)}{["0", "31", "301", "310A"][@stem]}" }

test "a recent cutoff counts or is refused, unless no zeros would make its code a program's" (
  first: PaddedCode,
  others: List<PaddedCode>,
  code: PaddedCode,
  years_ago: YearsAgo,
  is_scannable: Bool,
) {
  codes = Set.of([first] + others.first_items(2)).keys()
  lines = codes.map(each => "{each.typed()},North,Law,12,law,\n")
  var all = read_programs("code,university,name,seats,field,requires\n{lines.join("")}")
  typed = code.typed().lower_ascii()
  row = "{typed},{2027 - years_ago},100,{if is_scannable { "10" } else { "10.0" }}"
  history = "code,year,cutoff,seats\ngone,2026,1,1\n{row}"
  if years_ago > 5 {
    expect add_history(edit all, history, 2027) == ["gone"]
  } else if codes.find(code) is some(at) {
    expect add_history(edit all, history, 2027) == ["gone"] and all[at].has_history()
  } else if codes.first_where(each => each.stem == code.stem) is some(meant) {
    problem = "there's no program {typed}, but {meant.typed()} differs only in leading zeros"
    expect add_history(edit all, history, 2027) fails BadInput { line: 3, problem }
  } else {
    expect add_history(edit all, history, 2027) == ["gone", typed]
  }
}

test "mistakes in the programs are refused" {
  expect read_programs("") fails BadInput { line: 1, problem: "there's no code column" }
  expect read_programs("{one_program}a1,South,Art,3,art,") fails BadInput {
    line: 3,
    problem: "program a1 is listed twice",
  }

  expect read_programs("{one_program} ,South,Art,3,art,") fails BadInput {
    line: 3,
    problem: "code: can't be blank",
  }

  expect read_programs("{one_program}B2,South,Art,0,art,") fails BadInput {
    line: 3,
    problem: "seats: must be at least 1",
  }

  expect read_programs("{one_program}B2,South") fails BadInput {
    line: 3,
    problem: "a row has a different number of cells than the header",
  }
}

table Gap         | text: Str {
  missing         | ""
  space           | " "
  two_spaces      | "  "
  tab             | "\t"
  line_break      | "\n"
  no_break        | "\u{a0}"
  narrow_no_break | "\u{202f}"
  full_width      | "\u{3000}"
}

// Two words, which read the same whatever the gaps and the case.
data Spelling { is_law: Bool, gap: Gap, is_upper: Bool, is_padded: Bool }

fn Spelling.typed(self) -> Text {
  words = "Café{@gap.text}{if @is_law { "Law" } else { "Art" }}"
  "{if @is_upper { unicode.upper(words) } else { words }}{if @is_padded { "\u{a0}" } else { "" }}"
}

test "an avoid rules out every program whose name reads the same, or the programs are refused" (
  first: Spelling,
  others: List<Spelling>,
  is_field: Bool,
  is_scannable: Bool,
) {
  (spellings, column) =
    ([first] + others.first_items(3), if is_field { "field" } else { "university" })
  var text = "code,{column},{if is_field { "university" } else { "field" }},name,seats,requires\n"
  for at, spelling in spellings {
    line = text.count("\n") + 1
    text.add("P{at},\"{spelling.typed()}\",CaféLaw,Law,{if is_scannable { "9" } else { "9.0" }},\n")
    earlier = spellings.first_where(each => each.is_law == spelling.is_law) else continue
    if earlier.gap != spelling.gap {
      problem =
        "{column}: \"{spelling.typed()}\" differs from \"{earlier.typed()}\" only in white space"
      expect read_programs(text) fails BadInput { line, problem }
      return
    }
  }

  avoids = keywords(first.typed())
  student = Student { name: "Ann", rank: 1, subjects: [], interests: [], avoids }
  for at, program in read_programs(text) {
    if spellings[at].is_law == first.is_law { expect application.is_ruled_out(program, student) }
  }
}

test "a program's field can be named in a list of words, or the program is refused" (
  parts: List<Few>,
) {
  field = parts.first_items(4).map(part => ["law", ";", " ", "|"][part]).join("")
  text = "{one_program}B2,South,Art,3,{field},"
  if field.is_blank() or field.has(';') {
    expect read_programs(text) fails BadInput { line: 3, .. }
  } else {
    expect keywords(field) == [read_programs(text)[1].field]
  }
}

test "mistakes in the history are refused" {
  expect history_of("A1,2027,100,10") fails BadInput {
    line: 2,
    problem: "year 2027 isn't before 2027",
  }

  expect history_of("A1,2026,100,10\nA1,2026,100,10") fails BadInput {
    line: 3,
    problem: "program A1 has two cutoffs for 2026",
  }

  expect history_of("A1,2026,0,10") fails BadInput {
    line: 2,
    problem: "cutoff: must be 1 to 2000000000",
  }

  expect history_of("A1,2026,many,10") fails BadInput {
    line: 2,
    problem: "cutoff: must be a whole number",
  }
}

const student_headings = "student,rank,subjects,interests\n"

fn unpacked(groups: [Group]) -> List<Student> {
  groups.flat_map(group => List.filled_by(group.size(), number => plain.unpack(group, number)))
}

fn scanned_students(text: Str, group_bytes: Size) -> List<Student> {
  unpacked(
    scan_students(
      group_bytes,
      (start, size) => copy text.bytes[start..].first_items(size),
      () => true,
    ).0
  )
}

// The scanner has to give up on whatever the plain reader refuses.
fn students_in(text: Str) -> List<Student> {
  scanned_students(text, 10) catch _ { unpacked(read_students(text, 2)) }
}

fn is_eligible(requires: Str, subjects: Str) -> Bool {
  program = read_programs("{one_program}B2,South,Art,3,art,{requires}")[1]
  students_in("{student_headings}Ann,1,{subjects},")[0].meets(program.requirements)
}

test "a student needs every requirement, and one of each one's alternatives" {
  expect is_eligible("", "")
  expect is_eligible("Physics; chemistry | biology;", "BIOLOGY ;physics")
  expect is_eligible("物理;化学|生物", "物理;化学")
  expect not is_eligible("physics;chemistry|biology", "chemistry;biology")
  expect not is_eligible("physics;chemistry|biology", "physics")
  expect not is_eligible("physics", "astrophysics")
}

test "requirements that are missing or broken are never taken to mean none" {
  expect read_programs("code,university,name,seats,field\n") fails BadInput {
    line: 1,
    problem: "there's no requires column",
  }

  expect is_eligible("physics|", "") fails BadInput {
    line: 3,
    problem: "requires: a | needs a subject on each side",
  }
}

test "students are read with their interests, and only once" {
  expect students_in("{student_headings}Ann,70,Art,Law; Medicine")
    == [Student { name: "Ann", rank: 70, subjects: ["art"], interests: ["law", "medicine"] }]
  expect students_in("{student_headings}Ann,1,,\nann,2,,") fails BadInput {
    line: 3,
    problem: "student ann is listed twice",
  }

  expect students_in("{student_headings}Ann,,,") fails BadInput {
    line: 2,
    problem: "rank: is empty, but must be a whole number",
  }
}

test "a season's programs and history are scanned without giving up" (seed: u64) {
  season = Season(seed, program_count: 30, student_count: 0)
  var scanned = scan_programs(season.programs), expected = plain_read_programs(season.programs)
  history = "{season.history}2026,gone,,5,5\n2001,long gone,,5,5\n"
  expect scan_history(edit scanned, history, 2027)
    == plain_add_history(edit expected, history, 2027)
  expect scanned == expected
}

test "what the scanner gives up on is still read, or refused" {
  expect history_of("A1,2026,100.0,+10") == history_of("A1,2026,100,10")
  expect history_of(each("A1,2001,1,1\na1,2001,1,1", "B,2026,1,1\nb,2026,1,1")) fails BadInput {
    line: 3,
    ..,
  }
}

test "no program or cutoff is lost after very long headings" {
  note = "n".repeat(5000)
  var all =
    read_programs("code,university,name,seats,field,requires,{note}\nA1,North,Law,12,law,,\n")
  expect all == read_programs(one_program)
  _ = add_history(edit all, "code,year,cutoff,seats,{note}\nA1,2026,100,10,\n", 2027)
  expect all[0].history == history_of("A1,2026,100,10")
}

fn expect_students(text: Str, group_bytes: Size) {
  expected =
    plain.read_students(text).map(each => Student { ..each, subjects: each.subjects.sorted() })
  expect scanned_students(text, group_bytes) == expected
  expect unpacked(read_students(text, 7)) == expected
}

test "students come back as they were, wherever their file is cut" (seed: u64, group_bytes: u8) {
  expect_students(Season(seed, program_count: 0, student_count: 20).students, 1 + Int(group_bytes))
}

test "students keep their file's order, whichever core finishes first" {
  text = Season(3, program_count: 0, student_count: 12).students
  simulate(only: [], () => expect_students(text, 1))
}

test "a repeated student is refused, whichever groups the two are in" {
  (first, second) = (each(0..6), each(6..12))
  lines = List.filled_by(12, at => "S{if at == second { first } else { at }},1,,\n")
  expect students_in("{student_headings}{lines.join("")}") fails BadInput { .. }
}

test "a row may be very long, and a group may have very many subjects and fields" {
  words = List.filled_by(400, number => "word {number}")
  lines = words.map(word => "{word},1,{word},{word}\n").join("")
  expect_students("{student_headings}{lines}Ann,2,,{words.join(";")}\nBo,3,,", each(1, 100_000))
}

test "the scanners accept a damaged file only if the plain readers do, and agree with them" (
  seed: u64,
) {
  season = Season(seed, program_count: 3, student_count: 3)
  var rng = random.new(seed)
  for _ in 0..20 {
    students = damaged(season.students, edit rng)
    if (some(scanned_students(students, 1 + rng.below(99))) catch _ { none }) is some(scanned) {
      expect scanned == unpacked(read_students(students, 2))
    }

    // The claims on these two compare them with the plain readers.
    _ = read_programs(damaged(season.programs, edit rng)) catch _ { [] }
    var all = read_programs(season.programs)
    _ = add_history(edit all, damaged(season.history, edit rng), 2027) catch _ { [] }
  }
}

fn damaged(text: Str, edit rng: random.Rng) -> Text {
  at = rng.below(text.char_count())
  added =
    ["", ",", "\"", "\n", "\r", " ", "0", "1", "-", ";", "|", "\u{feff}", "\u{3000}"][rng.below(13)]
  "{text.first_chars(at)}{added}{text.trim_prefix(text.first_chars(at + rng.below(3)))}"
}

const wish_headings = "student,wants,avoids\n"

// Returns the codes that each of Ann, Bo and Cy wants, and those that they've ruled out.
fn wishes_in(text: Str) -> List<(Text, Text)> {
  var all = read_programs("{one_program}B2,South,Art,3,art,\nArt,South,Music,3,music,")
  _ = add_history(edit all, "code,year,cutoff,seats\nA1,2026,100,12", 2027)
  known = Catalog(all)
  var groups = read_students("{student_headings}Ann,1,,\nBo,2,,\nCy,3,,", 2)
  add_wishes(edit groups, text, Directory(known))
  codes = known.entries.map(entry => entry.program.code)
  groups.flat_map(group => List.filled_by(group.size(), number => {
    given = group.wishes_of(number)
    allowed = given.allowed(subsets.words_where(codes.size, _ => true))
    avoided = List.filled_by(codes.size, at => at).filter(at => not subsets.has(allowed, at))
    (given.wants.map(at => codes[at]).join(" "), avoided.map(at => codes[at]).join(" "))
  }))
}

test "wishes go to their own student, and a repeated want counts at its first place" {
  expect wishes_in("Avoids,note,student, wants\n,x, cy ,b2; ;A1;B2\n a1 ;,,ANN,")
    == [("", "A1"), ("", ""), ("B2 A1", "")]
}

test "an avoid rules out all that it matches, by code, university or field" {
  expect wishes_in("{wish_headings}Ann,,ART\nBo,,south;music\nCy,,Law")
    == [("", "Art B2"), ("", "Art B2"), ("", "A1")]
}

test "mistakes in the wishes are refused" {
  for (row, problem) in [
    ("Anne,,", "there's no student Anne"),
    (" BO,,", "student BO is listed twice"),
    (",A1,", "student: can't be blank"),
    ("Cy,A1; North ,", "wants: there's no program North"),
    ("Cy,A1,law; Suoth", "avoids: no code, university or field is Suoth"),
  ] {
    expect wishes_in("{wish_headings}Bo,,\n{row}") fails BadInput { line: 3, problem }
  }

  expect wishes_in("student,wants\n") fails BadInput {
    line: 1,
    problem: "there's no avoids column",
  }
}
