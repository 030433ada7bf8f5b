import random
import ../seasons { Season, damaged }
import ./program_file { one_program, read_programs }

fn history_of(rows: Str) -> [Admissions?; history_years] {
  var all = read_programs(one_program)
  _ = add_history(edit all, "code,year,cutoff,seats\n{rows}", 2027)
  all[0].history
}

// A code is one of a few stems, after some zeros that a spreadsheet may add or drop.
type Few = Int where 0 <= it <= 3
type YearsAgo = Int where 1 <= it <= 7

data PaddedCode { zeros: Few, stem: Few }

fn PaddedCode.typed(self) -> Text { "{"0".repeat(@zeros)}{["0", "31", "301", "310A"][@stem]}" }

test "history may come in any order, and only the last five years count" {
  expect history_of("A1,2022,500,9\na1,2026,100,10\nA1,2021,600,8\n") == [
    Admissions { cutoff: 100, seats: 10 },
    none,
    none,
    none,
    Admissions { cutoff: 500, seats: 9 },
  ]
}

test "history for an unknown program is reported once" {
  var all = read_programs(one_program)
  expect add_history(edit all, "code,year,cutoff,seats\nB2,2026,1,1\nB2,2025,1,1\n", 2027) == ["B2"]
}

test "an unknown program is reported once, however its code is spelled" {
  var all = read_programs(one_program)
  rows = "B2,2026,1,1\nb2,2025,1,1\nB2\u{3000},2024,1,{each("1", "1.0")}\n"
  expect add_history(edit all, "code,year,cutoff,seats\n{rows}", 2027) == ["B2"]
}

test "a recent cutoff counts or is refused, unless no zeros would make its code a program's" (
  first: PaddedCode,
  others: List<PaddedCode>,
  code: PaddedCode,
  years_ago: YearsAgo,
  is_scannable: Bool,
) {
  codes = Set.of([first] + others.first_items(2)).keys()
  lines = codes.map(each => "{each.typed()},North,Law,12,law,\n")
  var all = read_programs("code,university,name,seats,field,requires\n{lines.join("")}")
  typed = code.typed().lower_ascii()
  row = "{typed},{2027 - years_ago},100,{if is_scannable { "10" } else { "10.0" }}"
  history = "code,year,cutoff,seats\ngone,2026,1,1\n{row}"
  if years_ago > 5 {
    expect add_history(edit all, history, 2027) == ["gone"]
  } else if codes.find(code) is some(at) {
    expect add_history(edit all, history, 2027) == ["gone"] and all[at].has_history()
  } else if codes.first_where(each => each.stem == code.stem) is some(meant) {
    problem = "there's no program {typed}, but {meant.typed()} differs only in leading zeros"
    expect add_history(edit all, history, 2027) fails BadInput { line: 3, problem }
  } else {
    expect add_history(edit all, history, 2027) == ["gone", typed]
  }
}

test "mistakes in the history are refused" {
  expect history_of("A1,2027,100,10") fails BadInput {
    line: 2,
    problem: "year 2027 isn't before 2027",
  }

  expect history_of("A1,2026,100,10\nA1,2026,100,10") fails BadInput {
    line: 3,
    problem: "program A1 has two cutoffs for 2026",
  }

  expect history_of("A1,2026,0,10") fails BadInput {
    line: 2,
    problem: "cutoff: must be 1 to 2000000000",
  }

  expect history_of("A1,2026,many,10") fails BadInput {
    line: 2,
    problem: "cutoff: must be a whole number",
  }
}

test "what the scanner gives up on is still read, or refused" {
  expect history_of("A1,2026,100.0,+10") == history_of("A1,2026,100,10")
  expect history_of(each("A1,2001,1,1\na1,2001,1,1", "B,2026,1,1\nb,2026,1,1")) fails BadInput {
    line: 3,
    ..,
  }
}

test "a season's history is scanned without giving up" (seed: u64) {
  season = Season(seed, program_count: 30, student_count: 0)
  var scanned = read_programs(season.programs), expected = read_programs(season.programs)
  history = "{season.history}2026,gone,,5,5\n2001,long gone,,5,5\n"
  expect scan_history(edit scanned, history, 2027)
    == plain_add_history(edit expected, history, 2027)
  expect scanned == expected
}

test "no cutoff is lost after very long headings" {
  var all = read_programs(one_program)
  _ = add_history(edit all, "code,year,cutoff,seats,{"n".repeat(5000)}\nA1,2026,100,10,\n", 2027)
  expect all[0].history == history_of("A1,2026,100,10")
}

// The claim on `add_history` compares it with the plain reader.
test "a damaged history is only accepted as the plain reader has it" (seed: u64) {
  season = Season(seed, program_count: 3, student_count: 0)
  var rng = random.new(seed)
  for _ in 0..20 {
    var all = read_programs(season.programs)
    _ = add_history(edit all, damaged(season.history, edit rng), 2027) catch _ { [] }
  }
}
