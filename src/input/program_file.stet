// Reads the programs file. It's scanned quickly, and only read in the plain way if that gives up,
// as it does at any mistake.
import csv
import unicode
import ../keywords { keywords }
import ../programs { Program, Requirement, Seats, have_distinct_codes, history_years }
import ./rows { GaveUp }
import ./sheet { BadInput, Name }
import ./spellings { Spellings }

data ProgramRow {
  code: Name,
  university: Name,
  name: Name,
  field: Name,
  seats: Seats,
  requires: Text,
}

ProgramRow is csv.Csv

// Reads text such as "physics; chemistry|biology". It's none if an alternative is blank.
fn parse_requirements(text: Str) -> Frozen<List<Requirement>>? {
  var requirements = List<Requirement>()
  for part in keywords(text) {
    alternatives = part.split('|').map(subject => unicode.name_key(subject))
    if alternatives.any(subject => subject.is_empty()) { return none }
    requirements.push(Requirement { alternatives })
  }

  Frozen.of(requirements)
}

// Many programs have the same `requires` cell, so each is parsed only once.
type ParsedRequirements { by_cell: Map<Text, Frozen<List<Requirement>>> = Map() }
  claim every cell, requirements in @by_cell { parse_requirements(cell) == requirements }

inline fn ParsedRequirements.of_cell(edit self, cell: Str) -> Frozen<List<Requirement>> {
  claim if succeeds { parse_requirements(cell) == result }

  @by_cell.get_or_insert_by(cell, () => parse_requirements(cell) else fail GaveUp {})
}

spec fn are_new(all: [Program]) -> Bool {
  have_distinct_codes(all) and every program in all { not program.has_history() }
}

// The programs have no history until `add_history` is called.
pub fn read_programs(text: Str) -> List<Program> {
  claim if succeeds { are_new(result) }
  tested claim same as plain_read_programs

  scan_programs(text) catch _ { plain_read_programs(text) }
}

spec fn are_listed_once(all: [Program], codes: Set<Text>) -> Bool {
  are_new(all) and every program in all { codes.has(unicode.name_key(program.code)) }
}

simd fn scan_programs(text: Str) -> List<Program> {
  claim if succeeds { are_new(result) }

  var all = List<Program>()
  var codes = Set<Text>()
  var parsed = ParsedRequirements {}, universities = Spellings(), fields = Spellings()
  most_rows = min(text.bytes.count(byte => byte == '\n'), text.size / "A,B,C,D,1,".size)
  all.reserve(most_rows)
  codes.reserve(most_rows)
  rows.each_in_file(text, ["code", "university", "name", "field", "seats", "requires"], row => {
    invariant are_listed_once(all, codes)

    [code, university, name, field, seats, requires] = row
    if not codes.put(unicode.name_key(code)) or field.has(';') { fail GaveUp {} }
    if universities.add(university) is not none or fields.add(field) is not none { fail GaveUp {} }
    all.push(Program {
      code: rows.name(code),
      university: rows.name(university),
      name: rows.name(name),
      field: unicode.name_key(rows.name(field)),
      requirements: parsed.of_cell(requires),
      seats: Seats.of(rows.number(seats)) else fail GaveUp {},
      history: [none; history_years],
    })
  })

  all
}

fn plain_read_programs(text: Str) -> List<Program> {
  claim if succeeds { are_new(result) }

  var all = List<Program>(), codes = Set<Text>(), universities = Spellings(), fields = Spellings()
  sheet.each_row<ProgramRow>(text, (row, line) => {
    invariant are_listed_once(all, codes)

    if not codes.add(unicode.name_key(row.code)) {
      fail BadInput { line, problem: "program {row.code} is listed twice" }
    }

    requirements = parse_requirements(row.requires)
      else fail BadInput { line, problem: "requires: a | needs a subject on each side" }
    if row.field.has(';') {
      fail BadInput { line, problem: "field: a program has one field, so it can't have a ;" }
    }

    check_spelling(edit universities, "university", row.university, line)
    check_spelling(edit fields, "field", row.field, line)
    all.push(Program {
      code: row.code,
      university: row.university,
      name: row.name,
      field: unicode.name_key(row.field),
      requirements,
      seats: row.seats,
      history: [none; history_years],
    })
  })

  all
}

fn check_spelling(edit earlier: Spellings, column: Str, typed: Str, line: Int) {
  other = earlier.add(typed) else return
  problem = "{column}: \"{typed}\" differs from \"{other}\" only in white space"
  fail BadInput { line, problem }
}
