// Lays out the results, as aligned text or as CSV.
import csv
import printf
import unicode
import ./application { Choice }
import ./buffers { Buffer }
import ./catalog { Catalog, Entry }
import ./chance { Label }
import ./students { Student }

pub type Format = text | csv

// Without this, Excel misreads any letter that isn't ASCII.
const byte_order_mark = "\u{feff}"

const program_headings: List<Text> = ["cutoff", "code", "university", "name", "warnings"]

fn program_cells(entry: Entry) -> List<Text> {
  [
    "{entry.forecast.cutoff}",
    entry.program.code,
    entry.program.university,
    entry.program.name,
    entry.forecast.warnings.map(warning => warning.text).join("; "),
  ]
}

// No cell of the line will run as a spreadsheet's formula.
fn csv_line(cells: [Text]) -> Text {
  var writer = csv.Writer.for_people(',', line_ending: :lf)
  writer.write_row(cells)
  writer.take_text()
}

// The parts of a line that are the same for every student, so that they're formatted only once.
pub type Layout {
  format: Format,
  program_heading: Text,
  program_lines: List<Text>,
  numbers: List<Text>,         // By a choice's index. A list has at most one for each program.
  verdicts: List<List<Text>>,  // By label, and then by chance.
}

pub fn Layout.new(known: Catalog, format: Format) -> Layout {
  rows = [program_headings] + known.entries.map(program_cells)
  var lines = match format {
    :text => unicode.format_table(rows, [:right]).lines().map(line => "{line}\n")
    :csv => rows.map(row => csv_line(row))
  }

  program_heading = lines.remove(0)
  numbers = List.filled_by(lines.size, at => format.number(at + 1))
  verdicts =
    Label.all.map(label => List.filled_by(100, chance => format.verdict(chance, label.name)))
  Layout { format, program_heading, program_lines: lines, numbers, verdicts }
}

// Every program's expected cutoff.
pub fn Layout.cutoffs(self) -> Text {
  start = if @format is :csv { byte_order_mark } else { "" }
  "{start}{@program_heading}{@program_lines.join("")}"
}

// What comes before the first student. CSV has its headings there, and text repeats them.
pub fn Layout.preamble(self, is_numbered: Bool) -> Text {
  match @format {
    :text => ""
    :csv => "{byte_order_mark}student,{if is_numbered { "choice," } else { "" }}chance,label,{@program_heading}"
  }
}

// A student's chance at every program.
pub fn Layout.add_estimates(self, edit out: Buffer, known: Catalog, student: Student) {
  line_start = @begin_student(edit out, student)
  if @format is :text { out.add("chance  label       {@program_heading}") }

  ineligible = @format.verdict(none, "ineligible")
  for at, chance in known.chances(student.rank) {
    entry = known.entries[at]
    out.add(line_start)
    if student.meets(entry.program.requirements) {
      out.add(@verdicts[Int(entry.label(chance))][chance])
    } else {
      out.add(ineligible)
    }

    out.add(@program_lines[at])
  }

  if @format is :text { out.add("\n") }
}

// A student's application list.
pub fn Layout.add_list(self, edit out: Buffer, student: Student, choices: [Choice]) {
  line_start = @begin_student(edit out, student)
  if @format is :text and not choices.is_empty() {
    out.add("choice  chance  label       {@program_heading}")
  }

  for at, choice in choices {
    out.add(line_start)
    out.add(@numbers[at])
    out.add(@verdicts[Int(choice.label)][choice.chance])
    out.add(@program_lines[choice.entry])
  }

  if list_warning(choices) is some(warning) {
    match @format {
      :text => out.add("warning: {warning}\n")
      :csv => out.add("{line_start},,,,,,,{csv_line([warning])}")
    }
  }

  if @format is :text { out.add("\n") }
}

// Text names the student in a title, and CSV on every line. Returns what each line starts with.
fn Layout.begin_student(self, edit out: Buffer, student: Student) -> Text {
  if @format is :csv { return "{csv_line([student.name]).trim_suffix("\n")}," }
  out.add("{printf.replace_control_chars(student.name)}, rank {student.rank}\n")
  ""
}

fn Format.number(self, choice: Int) -> Text {
  match self {
    :text => "{choice}  ".pad_start(8)
    :csv => "{choice},"
  }
}

fn Format.verdict(self, chance: Int?, label: Str) -> Text {
  match self {
    :text => "{(chance.map(percent => "{percent}%") else "-").pad_start(6)}  {label.pad_end(10)}  "
    :csv => "{chance.map(percent => "{percent}") else ""},{label},"
  }
}

fn list_warning(choices: [Choice]) -> Text? {
  if choices.is_empty() {
    return "no program that fits this student's subjects and interests is within reach"
  }

  if not choices.any(choice => choice.label is :safe) {
    return "no program is safe for this student"
  }

  first_outside = try choices.find_where(choice => not choice.is_of_interest)
  "from choice {first_outside + 1} on, these are safe programs outside this student's interests"
}
