// Lays out the results, as aligned text or as CSV.
import printf
import ./buffers { Buffer, Cell, Cells, Lines, Rows }
import ./catalog { Catalog }
import ./names
import ./picking { Summary }
import ./plans { Choices }
import ./roster { Member }
import ./tables { Table, csv_line }
import ./verdicts

pub type Format = text | csv

// Without this, Excel misreads any letter that isn't ASCII.
const byte_order_mark = "\u{feff}"

// The parts of a line that are the same for every student, so that they're formatted only once.
pub type Layout {
  format: Format,
  program_heading: Text,
  program_lines: Lines,
  numbers: List<Cell>,  // By a choice's index.
  verdicts: Cells,
}

// It can number up to `most_choices` lines for a student.
pub fn Layout.new(known: Catalog, format: Format, most_choices: Size = 0) -> Layout {
  Table { heading, lines } = match format {
    :text => tables.as_text(known.entries)
    :csv => tables.as_csv(known.entries)
  }

  Layout {
    format,
    program_heading: heading,
    program_lines: lines,
    numbers: List.filled_by(most_choices, at => Cell(format.number(at + 1))),
    verdicts: Cells(List.filled_by(verdicts.count, verdict => match verdicts.meaning(verdict) {
      some((percent, label)) => format.verdict(percent, label.name)
      none => format.verdict(none, "ineligible")
    })),
  }
}

// Every program's expected cutoff.
pub fn Layout.cutoffs(self) -> List<u8> {
  start = if @format is :csv { byte_order_mark } else { "" }
  concat([start, @program_heading, @program_lines.between(0, @program_lines.count())])
}

// What comes before the first student. CSV has its headings there, and text repeats them.
pub fn Layout.preamble(self, is_numbered: Bool) -> Text {
  match @format {
    :text => ""
    :csv => "{byte_order_mark}student,{if is_numbered { "choice," } else { "" }}chance,label,{@program_heading}"
  }
}

// Roughly how many bytes a line about a program takes.
pub fn Layout.line_size(self) -> Size {
  24 + @program_lines.between(0, @program_lines.count()).size / max(1, @program_lines.count())
}

// A student's verdicts at the programs from `first` on.
pub fn Layout.add_estimates(self, edit out: Buffer, student: Member, first: Size, found: [u8]) {
  if @format is :text and first == 0 {
    add_title(edit out, student)
    out.add("chance  label       ")
    out.add(@program_heading)
  }

  start = @line_start(student)
  out.add_rows(Rows { start, cells: @verdicts, choices: found, lines: @program_lines }, first)
  if @format is :text and first + found.size == @program_lines.count() { out.add("\n") }
}

// A student's application list, with their verdict at each choice.
pub fn Layout.add_list(self, edit out: Buffer, student: Member, choices: Choices, found: [u8]) {
  if @format is :text {
    add_title(edit out, student)
    if not choices.entries.is_empty() {
      out.add("choice  chance  label       ")
      out.add(@program_heading)
    }
  }

  start = @line_start(student)
  rows = Rows { start, cells: @verdicts, choices: found, lines: @program_lines }
  out.add_numbered_rows(rows, @numbers, choices.entries, coming: choices.next_entries)
  if list_warning(choices.summary) is some(warning) {
    out.add(start)
    match @format {
      :text => out.add("warning: {warning}\n")
      :csv => out.add(",,,,,,,{csv_line([warning])}")
    }
  }

  if @format is :text { out.add("\n") }
}

// Text names the student in a title.
fn add_title(edit out: Buffer, student: Member) {
  if names.is_ordinary(student.name) {
    out.add(student.name)
  } else {
    out.add(printf.replace_control_chars(student.name.utf8_lossy()))
  }

  out.add(", rank {student.rank}\n")
}

// CSV names the student at the start of every line.
fn Layout.line_start(self, student: Member) -> List<u8> {
  if @format is :text { return [] }
  if names.is_ordinary(student.name) { return concat([student.name, ","]) }
  concat([csv_line([student.name.utf8_lossy()]).trim_suffix("\n"), ","])
}

fn Format.number(self, choice: Int) -> Text {
  match self {
    :text => "{choice}  ".pad_start(8)
    :csv => "{choice},"
  }
}

fn Format.verdict(self, chance: Int?, label: Str) -> Text {
  match self {
    :text => "{(chance.map(percent => "{percent}%") else "-").pad_start(6)}  {label.pad_end(10)}  "
    :csv => "{chance.map(percent => "{percent}") else ""},{label},"
  }
}

fn list_warning(summary: Summary) -> Text? {
  if summary.count == 0 {
    return "no program that fits this student's subjects and interests is within reach"
  }

  if summary.safe_count == 0 { return "no program is safe for this student" }
  if summary.outside_count == 0 { return none }
  first_outside = summary.count - summary.outside_count + 1
  "from choice {first_outside} on, these are safe programs outside this student's interests"
}
