// What each command prints, worked out the plain way: one student and one line at a time, with the
// libraries' own readers and writers.
import csv
import printf
import unicode
import ./catalog { Catalog, Entry }
import ./chance { SafeFrom }
import ./checks/application { Choice, Student }
import ./input/sheet
import ./keywords { Keyword, keywords }
import ./plans { Length }
import ./ranks
import ./report { Format }
import ./roster { Group }
import ./seasons { Season }

data StudentRow { student: Text, rank: Int, subjects: Text, interests: Text }
data WishRow { student: Text, wants: Text, avoids: Text }

StudentRow is csv.Csv
WishRow is csv.Csv

pub fn read_students(text: Str) -> List<Student> {
  var all = List<Student>()
  sheet.each_row<StudentRow>(text, (row, _) => all.push(Student {
    name: row.student,
    rank: row.rank,
    subjects: keywords(row.subjects),
    interests: keywords(row.interests),
  }))

  all
}

// One of a group's students, without their wishes. Their subjects are in alphabetical order.
pub fn unpack(group: Group, number: Size) -> Student {
  member = group.member(number)
  var interests = List<Keyword>()
  member.each_interest(field => interests.push(group.fields.key_at(field)))
  subjects = group.subject_sets.key_at(member.subject_set)
  Student { name: member.name.utf8_lossy(), rank: member.rank, subjects, interests }
}

// The season's students, with their wishes.
pub fn students_of(season: Season) -> List<Student> {
  var all = read_students(season.students)
  sheet.each_row<WishRow>(season.wishes, (row, _) => {
    for edit student in all {
      if unicode.name_key(student.name) == unicode.name_key(row.student) {
        (student.wants, student.avoids) = (keywords(row.wants), keywords(row.avoids))
      }
    }
  })

  all
}

fn csv_line(cells: [Text]) -> Text {
  var writer = csv.Writer.for_people(',', line_ending: :lf)
  writer.write_row(cells)
  writer.take_text()
}

pub fn table_lines(rows: [List<Text>], format: Format) -> List<Text> {
  match format {
    :text => unicode.format_table(rows, [:right]).lines().map(line => "{line}\n")
    :csv => rows.map(row => csv_line(row))
  }
}

// The headings come first.
fn program_lines(known: Catalog, format: Format) -> List<Text> {
  var rows: List<List<Text>> = [["cutoff", "code", "university", "name", "warnings"]]
  for Entry { program, forecast } in known.entries {
    warnings = forecast.warnings.map(warning => warning.text).join("; ")
    rows.push(["{forecast.cutoff}", program.code, program.university, program.name, warnings])
  }

  table_lines(rows, format)
}

fn name_cell(student: Student) -> Text { csv_line([student.name]).trim_suffix("\n") }

fn title(student: Student) -> Text {
  "{printf.replace_control_chars(student.name)}, rank {student.rank}\n"
}

pub fn cutoffs(known: Catalog, format: Format) -> Text {
  "{if format is :csv { "\u{feff}" } else { "" }}{program_lines(known, format).join("")}"
}

fn label_of(entry: Entry, student: Student, safe_from: SafeFrom) -> Str {
  chance = entry.forecast.curve.chance(student.rank)
  hardest = entry.program.history.filter_map(year => year?.cutoff).min()
  match chance {
    _
      if chance >= safe_from
        and hardest is some(cutoff)
        and ranks.position(student.rank) < ranks.position(cutoff) => "safe"
    1..=14 => "remote"
    15..=49 => "ambitious"
    else => "likely"
  }
}

pub fn estimates(known: Catalog, all: [Student], format: Format, safe_from: SafeFrom) -> Text {
  lines = program_lines(known, format)
  var out = if format is :csv { "\u{feff}student,chance,label,{lines[0]}" } else { "" }
  for student in all {
    if format is :text { out.add("{title(student)}chance  label       {lines[0]}") }
    for at, entry in known.entries {
      chance = entry.forecast.curve.chance(student.rank)
      is_eligible = student.meets(entry.program.requirements)
      label = if is_eligible { label_of(entry, student, safe_from) } else { "ineligible" }
      out.add(match format {
        :text => "{(if is_eligible { "{chance}%" } else { "-" }).pad_start(6)}  {label.pad_end(12)}"
        :csv => "{name_cell(student)},{if is_eligible { "{chance}" } else { "" }},{label},"
      })

      out.add(lines[at + 1])
    }

    if format is :text { out.add("\n") }
  }

  out
}

pub fn lists(
  known: Catalog,
  all: [Student],
  format: Format,
  length: Length,
  safe_from: SafeFrom,
) -> Text {
  lines = program_lines(known, format)
  var out = if format is :csv { "\u{feff}student,choice,chance,label,{lines[0]}" } else { "" }
  for student in all {
    choices = application.build(known, student, length, safe_from)
    if format is :text { out.add(title(student)) }
    if format is :text and choices.size > 0 { out.add("choice  chance  label       {lines[0]}") }
    for at, Choice { entry, chance, label, .. } in choices {
      out.add(match format {
        :text => "{"{at + 1}".pad_start(6)}  {"{chance}%".pad_start(6)}  {label.name.pad_end(12)}"
        :csv => "{name_cell(student)},{at + 1},{chance},{label.name},"
      })

      out.add(lines[entry + 1])
    }

    for warning in warnings(known, student, choices, length, safe_from) {
      out.add(match format {
        :text => "warning: {printf.replace_control_chars(warning)}\n"
        :csv => "{name_cell(student)},,,,,,,,{csv_line([warning])}"
      })
    }

    if format is :text { out.add("\n") }
  }

  out
}

fn warnings(
  known: Catalog,
  student: Student,
  choices: [Choice],
  length: Length,
  safe_from: SafeFrom,
) -> List<Text> {
  var all = List<Text>()
  wanted = application.wanted_entries(known, student)
  for at in wanted {
    if choices.any(choice => choice.entry == at) { continue }
    program = known.entries[at].program
    reason = if not student.meets(program.requirements) {
      "ineligible"
    } else if application.is_ruled_out(program, student) {
      "ruled out"
    } else {
      "no room"
    }

    all.push("wanted {program.code} is left off: {reason}")
  }

  cutoffs = choices.map(choice => known.entries[choice.entry].forecast.cutoff)
  for at, choice in choices {
    if wanted.has(choice.entry)
        and choice.chance >= 90
        and cutoffs[at + 1..].any(later => later < cutoffs[at]) {
      all.push("choice {at + 1} has a high chance and comes before a more selective one")
      break
    }
  }

  without_wishes =
    application.build(known, Student { ..student, wants: [], avoids: [] }, length, safe_from)
  if closing_warning(choices, without_wishes) is some(warning) { all.push(warning) }
  all
}

fn has_safe(choices: [Choice]) -> Bool { choices.any(choice => choice.label is :safe) }

fn closing_warning(choices: [Choice], without_wishes: [Choice]) -> Text? {
  if not has_safe(choices) and has_safe(without_wishes) { return "every safe program is ruled out" }
  if choices.is_empty() and not without_wishes.is_empty() {
    return "every program within reach is ruled out"
  }

  if choices.is_empty() {
    return "no program that fits this student's subjects and interests is within reach"
  }

  if not has_safe(choices) { return "no program is safe for this student" }

  first_outside = try choices.find_where(choice => not choice.is_of_interest)
  "from choice {first_outside + 1} on, these are safe programs outside this student's interests"
}
