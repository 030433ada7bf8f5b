// The formats of the advisers' files.
import csv
import unicode
import ./programs { Admissions, Program, Seats, history_years }
import ./ranks { Rank }
import ./sheet { BadInput, Name }
import ./students { Keyword, Requirement, Student }

pub type Year = Int where 1000 <= it <= 9999

data ProgramRow {
  code: Name,
  university: Name,
  name: Name,
  field: Name,
  seats: Seats,
  requires: Text,
}

data HistoryRow { code: Name, year: Year, cutoff: Rank, seats: Seats }
data StudentRow { student: Name, rank: Rank, subjects: Text, interests: Text }

ProgramRow is csv.Csv
HistoryRow is csv.Csv
StudentRow is csv.Csv

fn keywords(text: Str) -> List<Keyword> {
  text.split(';').map(word => unicode.name_key(word)).filter(word => not word.is_empty())
}

// Reads text such as "physics; chemistry|biology". It's none if an alternative is blank.
fn parse_requirements(text: Str) -> List<Requirement>? {
  var requirements = List<Requirement>()
  for part in keywords(text) {
    alternatives = part.split('|').map(subject => unicode.name_key(subject))
    if alternatives.any(subject => subject.is_empty()) { return none }
    requirements.push(Requirement { alternatives })
  }

  requirements
}

// The programs have no history until `add_history` is called.
pub fn read_programs(text: Str) -> List<Program> {
  var all = List<Program>(), codes = Set<Text>()
  sheet.each_row<ProgramRow>(text, (row, line) => {
    if not codes.add(unicode.name_key(row.code)) {
      fail BadInput { line, problem: "program {row.code} is listed twice" }
    }

    requirements = parse_requirements(row.requires)
      else fail BadInput { line, problem: "requires: a | needs a subject on each side" }
    all.push(Program {
      code: row.code,
      university: row.university,
      name: row.name,
      field: unicode.name_key(row.field),
      requirements,
      seats: row.seats,
      history: [none; history_years],
    })
  })

  all
}

// Returns the codes that match no program, which are either discontinued or mistyped.
pub fn add_history(edit all: [Program], text: Str, this_year: Year) -> List<Text> {
  var index_by_code = Map<Text, Int>(), seen = Set<(Text, Year)>(), unknown = Set<Text>()
  for at, program in all { index_by_code[unicode.name_key(program.code)] = at }

  sheet.each_row<HistoryRow>(text, (row, line) => {
    code = unicode.name_key(row.code)
    if row.year >= this_year {
      fail BadInput { line, problem: "year {row.year} isn't before {this_year}" }
    }

    if not seen.add((code, row.year)) {
      fail BadInput { line, problem: "program {row.code} has two cutoffs for {row.year}" }
    }

    years_ago = this_year - row.year
    if years_ago > history_years { return }
    if index_by_code.get(code) is some(at) {
      all[at].history[years_ago - 1] = Admissions { cutoff: row.cutoff, seats: row.seats }
    } else {
      _ = unknown.add(row.code)
    }
  })

  unknown.keys()
}

pub fn read_students(text: Str) -> List<Student> {
  var all = List<Student>(), names = Set<Text>()
  sheet.each_row<StudentRow>(text, (row, line) => {
    if not names.add(unicode.name_key(row.student)) {
      fail BadInput { line, problem: "student {row.student} is listed twice" }
    }

    all.push(Student {
      name: row.student,
      rank: row.rank,
      subjects: keywords(row.subjects),
      interests: keywords(row.interests),
    })
  })

  all
}
