// Reads the history file into the programs. It's scanned quickly, and only read in the plain way if
// that gives up, as it does at any mistake.
import csv
import unicode
import ../programs {
  Admissions, Program, Seats, differ_only_in_history, have_distinct_codes, history_years,
}
import ../ranks { Rank }
import ./matching { Finder, UnpaddedCodes }
import ./rows { GaveUp }
import ./sheet { BadInput, Name }

pub type Year = Int where 1000 <= it <= 9999

data HistoryRow { code: Name, year: Year, cutoff: Rank, seats: Seats }

HistoryRow is csv.Csv

// Returns the codes that match no program, which are either discontinued or mistyped. Each comes
// once, as it was first spelled. One that only misses by its leading zeros is refused.
pub fn add_history(edit all: [Program], text: Str, this_year: Year) -> List<Text> {
  claim differ_only_in_history(old all, all)
  claim if have_distinct_codes(old all) { have_distinct_codes(all) }
  tested claim same as plain_add_history

  scan_history(edit all, text, this_year) catch _ { plain_add_history(edit all, text, this_year) }
}

simd fn scan_history(edit all: [Program], text: Str, this_year: Year) -> List<Text> {
  claim differ_only_in_history(old all, all)

  var finder = Finder(all), unused = Set<(Text, Year)>(), unknown = Map<Text, Text>()
  var unpadded = UnpaddedCodes()
  rows.each_in_file(text, ["code", "year", "cutoff", "seats"], row => {
    code = rows.name(row[0])
    year = Year.of(rows.number(row[1])) else fail GaveUp {}
    cutoff = Rank.of(rows.number(row[2])) else fail GaveUp {}
    seats = Seats.of(rows.number(row[3])) else fail GaveUp {}
    if year >= this_year { fail GaveUp {} }
    years_ago = this_year - year
    if finder.file(edit all, code, years_ago, Admissions { cutoff, seats }) { return }
    key = unicode.name_key(code)
    if not unused.put((key, year)) { fail GaveUp {} }
    if years_ago > history_years or unknown.has(key) { return }
    if unpadded.find_program_code(all, code) is not none { fail GaveUp {} }
    unknown[key] = code
  })

  unknown.values()
}

fn plain_add_history(edit all: [Program], text: Str, this_year: Year) -> List<Text> {
  claim differ_only_in_history(old all, all)

  var index_by_code = Map<Text, Int>(), seen = Set<(Text, Year)>(), unknown = Map<Text, Text>()
  var unpadded = UnpaddedCodes()
  for at, program in all { index_by_code[unicode.name_key(program.code)] = at }

  sheet.each_row<HistoryRow>(text, (row, line) => {
    code = unicode.name_key(row.code)
    if row.year >= this_year {
      fail BadInput { line, problem: "year {row.year} isn't before {this_year}" }
    }

    if not seen.add((code, row.year)) {
      fail BadInput { line, problem: "program {row.code} has two cutoffs for {row.year}" }
    }

    years_ago = this_year - row.year
    if years_ago > history_years { return }
    if index_by_code.get(code) is some(at) {
      all[at].history[years_ago - 1] = Admissions { cutoff: row.cutoff, seats: row.seats }
    } else if unpadded.find_program_code(all, code) is some(meant) {
      problem = "there's no program {row.code}, but {meant} differs only in leading zeros"
      fail BadInput { line, problem }
    } else if not unknown.has(code) {
      unknown[code] = row.code
    }
  })

  unknown.values()
}
