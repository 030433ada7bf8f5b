// The formats of the advisers' files. Each but the wishes is scanned quickly, and only read in the
// plain way if that gives up, as it does at any mistake.
import cores
import csv
import unicode
import csv/split
import ./history { Finder, UnpaddedCodes }
import ./keywords { Keyword, keywords }
import ./programs {
  Admissions, Program, Requirement, Seats, differ_only_in_history, have_distinct_codes,
  history_years,
}
import ./ranks { Rank }
import ./repeats { Fingerprints }
import ./roster { Builder, Group }
import ./rows { Columns, GaveUp }
import ./sheet { BadInput, Name }
import ./spellings { Spellings }
import ./wishes { Directory }

pub type Year = Int where 1000 <= it <= 9999

data ProgramRow {
  code: Name,
  university: Name,
  name: Name,
  field: Name,
  seats: Seats,
  requires: Text,
}

data HistoryRow { code: Name, year: Year, cutoff: Rank, seats: Seats }
data StudentRow { student: Name, rank: Rank, subjects: Text, interests: Text }
data WishRow { student: Name, wants: Text, avoids: Text }

ProgramRow is csv.Csv
HistoryRow is csv.Csv
StudentRow is csv.Csv
WishRow is csv.Csv

// Reads text such as "physics; chemistry|biology". It's none if an alternative is blank.
fn parse_requirements(text: Str) -> Frozen<List<Requirement>>? {
  var requirements = List<Requirement>()
  for part in keywords(text) {
    alternatives = part.split('|').map(subject => unicode.name_key(subject))
    if alternatives.any(subject => subject.is_empty()) { return none }
    requirements.push(Requirement { alternatives })
  }

  Frozen.of(requirements)
}

// Many programs have the same `requires` cell, so each is parsed only once.
type ParsedRequirements { by_cell: Map<Text, Frozen<List<Requirement>>> = Map() }
  claim every cell, requirements in @by_cell { parse_requirements(cell) == requirements }

inline fn ParsedRequirements.of_cell(edit self, cell: Str) -> Frozen<List<Requirement>> {
  claim if succeeds { parse_requirements(cell) == result }

  @by_cell.get_or_insert_by(cell, () => parse_requirements(cell) else fail GaveUp {})
}

spec fn are_new(all: [Program]) -> Bool {
  have_distinct_codes(all) and every program in all { not program.has_history() }
}

// The programs have no history until `add_history` is called.
pub fn read_programs(text: Str) -> List<Program> {
  claim if succeeds { are_new(result) }
  tested claim same as plain_read_programs

  scan_programs(text) catch _ { plain_read_programs(text) }
}

spec fn are_listed_once(all: [Program], codes: Set<Text>) -> Bool {
  are_new(all) and every program in all { codes.has(unicode.name_key(program.code)) }
}

simd fn scan_programs(text: Str) -> List<Program> {
  claim if succeeds { are_new(result) }

  var all = List<Program>()
  var codes = Set<Text>()
  var parsed = ParsedRequirements {}, universities = Spellings(), fields = Spellings()
  most_rows = min(text.bytes.count(byte => byte == '\n'), text.size / "A,B,C,D,1,".size)
  all.reserve(most_rows)
  codes.reserve(most_rows)
  rows.each_in_file(text, ["code", "university", "name", "field", "seats", "requires"], row => {
    invariant are_listed_once(all, codes)

    [code, university, name, field, seats, requires] = row
    if not codes.put(unicode.name_key(code)) or field.has(';') { fail GaveUp {} }
    if universities.add(university) is not none or fields.add(field) is not none { fail GaveUp {} }
    all.push(Program {
      code: rows.name(code),
      university: rows.name(university),
      name: rows.name(name),
      field: unicode.name_key(rows.name(field)),
      requirements: parsed.of_cell(requires),
      seats: Seats.of(rows.number(seats)) else fail GaveUp {},
      history: [none; history_years],
    })
  })

  all
}

fn plain_read_programs(text: Str) -> List<Program> {
  claim if succeeds { are_new(result) }

  var all = List<Program>(), codes = Set<Text>(), universities = Spellings(), fields = Spellings()
  sheet.each_row<ProgramRow>(text, (row, line) => {
    invariant are_listed_once(all, codes)

    if not codes.add(unicode.name_key(row.code)) {
      fail BadInput { line, problem: "program {row.code} is listed twice" }
    }

    requirements = parse_requirements(row.requires)
      else fail BadInput { line, problem: "requires: a | needs a subject on each side" }
    if row.field.has(';') {
      fail BadInput { line, problem: "field: a program has one field, so it can't have a ;" }
    }

    check_spelling(edit universities, "university", row.university, line)
    check_spelling(edit fields, "field", row.field, line)
    all.push(Program {
      code: row.code,
      university: row.university,
      name: row.name,
      field: unicode.name_key(row.field),
      requirements,
      seats: row.seats,
      history: [none; history_years],
    })
  })

  all
}

fn check_spelling(edit earlier: Spellings, column: Str, typed: Str, line: Int) {
  other = earlier.add(typed) else return
  problem = "{column}: \"{typed}\" differs from \"{other}\" only in white space"
  fail BadInput { line, problem }
}

// Returns the codes that match no program, which are either discontinued or mistyped. Each comes
// once, as it was first spelled. One that only misses by its leading zeros is refused.
pub fn add_history(edit all: [Program], text: Str, this_year: Year) -> List<Text> {
  claim differ_only_in_history(old all, all)
  claim if have_distinct_codes(old all) { have_distinct_codes(all) }
  tested claim same as plain_add_history

  scan_history(edit all, text, this_year) catch _ { plain_add_history(edit all, text, this_year) }
}

simd fn scan_history(edit all: [Program], text: Str, this_year: Year) -> List<Text> {
  claim differ_only_in_history(old all, all)

  var finder = Finder(all), unused = Set<(Text, Year)>(), unknown = Map<Text, Text>()
  var unpadded = UnpaddedCodes()
  rows.each_in_file(text, ["code", "year", "cutoff", "seats"], row => {
    code = rows.name(row[0])
    year = Year.of(rows.number(row[1])) else fail GaveUp {}
    cutoff = Rank.of(rows.number(row[2])) else fail GaveUp {}
    seats = Seats.of(rows.number(row[3])) else fail GaveUp {}
    if year >= this_year { fail GaveUp {} }
    years_ago = this_year - year
    if finder.file(edit all, code, years_ago, Admissions { cutoff, seats }) { return }
    key = unicode.name_key(code)
    if not unused.put((key, year)) { fail GaveUp {} }
    if years_ago > history_years or unknown.has(key) { return }
    if unpadded.like(all, code) is not none { fail GaveUp {} }
    unknown[key] = code
  })

  unknown.values()
}

fn plain_add_history(edit all: [Program], text: Str, this_year: Year) -> List<Text> {
  claim differ_only_in_history(old all, all)

  var index_by_code = Map<Text, Int>(), seen = Set<(Text, Year)>(), unknown = Map<Text, Text>()
  var unpadded = UnpaddedCodes()
  for at, program in all { index_by_code[unicode.name_key(program.code)] = at }

  sheet.each_row<HistoryRow>(text, (row, line) => {
    code = unicode.name_key(row.code)
    if row.year >= this_year {
      fail BadInput { line, problem: "year {row.year} isn't before {this_year}" }
    }

    if not seen.add((code, row.year)) {
      fail BadInput { line, problem: "program {row.code} has two cutoffs for {row.year}" }
    }

    years_ago = this_year - row.year
    if years_ago > history_years { return }
    if index_by_code.get(code) is some(at) {
      all[at].history[years_ago - 1] = Admissions { cutoff: row.cutoff, seats: row.seats }
    } else if unpadded.like(all, code) is some(meant) {
      problem = "there's no program {row.code}, but {meant} differs only in leading zeros"
      fail BadInput { line, problem }
    } else if not unknown.has(code) {
      unknown[code] = row.code
    }
  })

  unknown.values()
}

type Job = other | scan(start: Size, List<u8>)
type Finished<T> = other(T) | scanned(start: Size, Group, Fingerprints)

type Progress<T> {
  other: T? = none,
  groups: List<(Size, Group)> = [],
  names: List<Fingerprints> = [],
}

// Scans the students on all cores, about `group_bytes` of the file at a time, so that it's never
// all in memory. `read_at` returns that many bytes from an offset, or fewer at the end. One of the
// cores first runs `other_work`, whose result is returned too.
pub fn scan_students<T: Copy + Owned>(
  group_bytes: Size,
  read_at: concurrent fn(Size, Size) -> List<u8> fails GaveUp,
  other_work: pure fn() -> T,
) -> (List<Group>, T) {
  heading_row = whole_rows(0, 1, read_at)
  columns =
    Columns(heading_row.utf8() else fail GaveUp {}, ["student", "rank", "subjects", "interests"])

  first_offset: Size? = none
  (progress, _) = cores.fold_stream(
    first_offset,
    (edit offset) => {
      start = offset else {
        offset = heading_row.size
        return some(Job.other)
      }

      bytes = whole_rows(start, group_bytes, read_at)
      offset = start + bytes.size
      if bytes.is_empty() { none } else { some(Job.scan(start, bytes)) }
    },
    :any_order,
    Progress<T> {},
    (take job) => match job {
      :other => Finished<T>.other(other_work())
      :scan(start, bytes) => {
        (group, fingerprints) = scan_group(bytes.utf8() else fail GaveUp {}, columns)
        :scanned(start, group, fingerprints)
      }
    },
    (edit so_far, take finished) => match take finished {
      :other(result) => so_far.other = result
      :scanned(start, group, fingerprints) => {
        so_far.groups.push((start, group))
        so_far.names.push(fingerprints)
      }
    },
  )

  if repeats.has_repeat(progress.names) { fail GaveUp {} }
  var groups = List<Group>()
  for (_, group) in (take progress.groups).sorted_by(each => each.0) { groups.push(group) }
  (groups, take progress.other else panic("the other work was the first job"))
}

// Returns the rows from `start` up to the first that ends over `size` bytes on.
fn whole_rows(
  start: Size,
  size: Size,
  read_at: fn(Size, Size) -> List<u8> fails GaveUp,
) -> List<u8> {
  var asked = size + 1024
  loop {
    var bytes = read_at(start, asked)
    if split.split_offsets(bytes, size).first() is some(end) {
      bytes.truncate(end)
      return bytes
    }

    if bytes.size < asked { return bytes }
    asked *= 2
  }
}

simd fn scan_group(text: Str, columns: Columns<4>) -> (Group, Fingerprints) {
  var builder = Builder(), fingerprints = List<u64>(), scratch = List<u8>()
  columns.each_row(text, row => {
    [name, rank, subjects, interests] = row
    builder.add(
      rows.name(name),
      Rank.of(rows.number(rank)) else fail GaveUp {},
      subjects,
      interests,
    )
    fingerprints.push(repeats.fingerprint(name, edit scratch))
  })

  (builder.finish(), Fingerprints(fingerprints))
}

// For a file that `scan_students` has given up on.
pub fn read_students(text: Str, group_size: Size) -> List<Group> {
  var groups = List<Group>(), builder = Builder(), keys = Set<Text>()
  sheet.each_row<StudentRow>(text, (row, line) => {
    if not keys.add(unicode.name_key(row.student)) {
      fail BadInput { line, problem: "student {row.student} is listed twice" }
    }

    builder.add(row.student, row.rank, row.subjects, row.interests)
    if keys.size % group_size == 0 or builder.is_full() {
      groups.push(replace(edit builder, Builder()).finish())
    }
  })

  groups + [builder.finish()]
}

// Where a student is among the groups, and whether their row of wishes has been read.
data Place { group: Size, number: Size, has_row: Bool = false }

pub fn add_wishes(edit groups: [Group], text: Str, directory: Directory) {
  var places = Map<Text, Place>()
  places.reserve(groups.sum(group => group.size()))
  for at, group in groups {
    for number in 0..group.size() {
      places[unicode.name_key(group.member(number).name.utf8_lossy())] = Place { group: at, number }
    }
  }

  sheet.each_row<WishRow>(text, (row, line) => {
    edit place = places.get(unicode.name_key(row.student))
      else fail BadInput { line, problem: "there's no student {row.student}" }
    if place.has_row {
      fail BadInput { line, problem: "student {row.student} is listed twice" }
    }

    place.has_row = true

    given = directory.wishes(keywords(row.wants), keywords(row.avoids)) catch unknown {
      fail BadInput {
        line,
        problem: match unknown {
          :want(code) => "wants: there's no program {spelling(code, row.wants)}"
          :avoid(name) => "avoids: no code, university or field is {spelling(name, row.avoids)}"
        },
      }
    }

    groups[place.group].set_wishes(place.number, given)
  })
}

// Returns one of the cell's keywords as it was typed.
fn spelling(keyword: Keyword, cell: Str) -> Text {
  typed = cell.split(';').first_where(word => unicode.name_key(word) == keyword)
  unicode.trim(typed else panic("the keyword came from this cell"))
}
