// Lays out the results, as aligned text or as CSV.
import printf
import ./buffers { Buffer, Cell, Cells, Lines, Rows }
import ./catalog { Catalog }
import ./chance { Chance, Curve }
import ./names
import ./picking { Summary }
import ./plans { Choices }
import ./roster { Member }
import ./tables { Table, csv_line }

pub type Format = text | csv

// Without this, Excel misreads any letter that isn't ASCII.
const byte_order_mark = "\u{feff}"

// A verdict is a chance and its label. Its number is the chance, plus this if there's no history.
const without_history = 100
const ineligible = 0

fn first_verdict(has_history: Bool) -> u8 {
  if has_history { 0 } else { without_history }
}

// The parts of a line that are the same for every student, so that they're formatted only once.
pub type Layout {
  format: Format,
  program_heading: Text,
  program_lines: Lines,
  numbers: List<Cell>,  // By a choice's index.
  verdicts: Cells,
  curves: List<Curve>,
  first_verdicts: List<u8>,  // What to add to the chance at each program.
}

// It can number up to `most_choices` lines for a student.
pub fn Layout.new(known: Catalog, format: Format, most_choices: Size = 0) -> Layout {
  Table { heading, lines } = match format {
    :text => tables.as_text(known.entries)
    :csv => tables.as_csv(known.entries)
  }

  var verdicts = [Cell(format.verdict(none, "ineligible")); 256]
  for percent in u8(1)..=99 {
    for has_history in [true, false] {
      label = chance.label(percent, has_history)
      verdicts[first_verdict(has_history) + percent] = Cell(format.verdict(percent, label.name))
    }
  }

  Layout {
    format,
    program_heading: heading,
    program_lines: lines,
    numbers: List.filled_by(most_choices, at => Cell(format.number(at + 1))),
    verdicts,
    curves: known.entries.map(entry => entry.forecast.curve),
    first_verdicts: known.entries.map(entry => first_verdict(entry.program.has_history())),
  }
}

// Every program's expected cutoff.
pub fn Layout.cutoffs(self) -> List<u8> {
  start = if @format is :csv { byte_order_mark } else { "" }
  concat([start, @program_heading, @program_lines.between(0, @program_lines.count())])
}

// What comes before the first student. CSV has its headings there, and text repeats them.
pub fn Layout.preamble(self, is_numbered: Bool) -> Text {
  match @format {
    :text => ""
    :csv => "{byte_order_mark}student,{if is_numbered { "choice," } else { "" }}chance,label,{@program_heading}"
  }
}

// Roughly how many bytes a line about a program takes.
pub fn Layout.line_size(self) -> Size {
  24 + @program_lines.between(0, @program_lines.count()).size / max(1, @program_lines.count())
}

// A student's chances at the programs from `first` on, which is a multiple of 64. `open` has all
// that the student is eligible for.
pub simd fn Layout.add_estimates(
  self,
  edit out: Buffer,
  student: Member,
  open: [u64],
  first: Size,
  chances: [Chance],
) {
  if @format is :text and first == 0 {
    add_title(edit out, student)
    out.add("chance  label       ")
    out.add(@program_heading)
  }

  verdicts =
    verdict_numbers(chances, @first_verdicts[first..first + chances.size], open[first / 64..])
  out.add_rows(
    Rows {
      start: @line_start(student),
      cells: @verdicts,
      choices: verdicts,
      lines: @program_lines,
    },
    first,
  )
  if @format is :text and first + chances.size == @program_lines.count() { out.add("\n") }
}

inline fn verdict_numbers(chances: [Chance], first_verdicts: [u8], open: [u64]) -> List<u8> {
  require first_verdicts.size == chances.size

  var verdicts = List.filled(chances.size.round_up(64), u8(ineligible))
  for at in 0..chances.size { verdicts[at] = chances[at] +% first_verdicts[at] }
  for word in 0..verdicts.size / 64 {
    edit block = verdicts.chunk(word, 64)
    members = open[word]
    for lane in 0..64 {
      block[lane] = if ((members >> lane) & 1) == 1 { block[lane] } else { ineligible }
    }
  }

  verdicts.truncate(chances.size)
  verdicts
}

// A student's application list.
pub fn Layout.add_list(self, edit out: Buffer, student: Member, choices: Choices) {
  if @format is :text {
    add_title(edit out, student)
    if not choices.entries.is_empty() {
      out.add("choice  chance  label       ")
      out.add(@program_heading)
    }
  }

  line_start = @line_start(student)
  var verdicts = List.filled(choices.entries.size, u8(0))
  chance.fill_chosen_chances(@curves, choices.entries, student.rank, edit verdicts)
  for at, entry in choices.entries { verdicts[at] += @first_verdicts[entry] }
  rows = Rows { start: line_start, cells: @verdicts, choices: verdicts, lines: @program_lines }
  out.add_numbered_rows(rows, @numbers, choices.entries, coming: choices.next_entries)
  if list_warning(choices.summary) is some(warning) {
    out.add(line_start)
    match @format {
      :text => out.add("warning: {warning}\n")
      :csv => out.add(",,,,,,,{csv_line([warning])}")
    }
  }

  if @format is :text { out.add("\n") }
}

// Text names the student in a title.
fn add_title(edit out: Buffer, student: Member) {
  if names.is_ordinary(student.name) {
    out.add(student.name)
  } else {
    out.add(printf.replace_control_chars(student.name.utf8_lossy()))
  }

  out.add(", rank {student.rank}\n")
}

// CSV names the student at the start of every line.
fn Layout.line_start(self, student: Member) -> List<u8> {
  if @format is :text { return [] }
  if names.is_ordinary(student.name) { return concat([student.name, ","]) }
  concat([csv_line([student.name.utf8_lossy()]).trim_suffix("\n"), ","])
}

fn Format.number(self, choice: Int) -> Text {
  match self {
    :text => "{choice}  ".pad_start(8)
    :csv => "{choice},"
  }
}

fn Format.verdict(self, chance: Int?, label: Str) -> Text {
  match self {
    :text => "{(chance.map(percent => "{percent}%") else "-").pad_start(6)}  {label.pad_end(10)}  "
    :csv => "{chance.map(percent => "{percent}") else ""},{label},"
  }
}

fn list_warning(summary: Summary) -> Text? {
  if summary.count == 0 {
    return "no program that fits this student's subjects and interests is within reach"
  }

  if summary.safe_count == 0 { return "no program is safe for this student" }
  if summary.outside_count == 0 { return none }
  first_outside = summary.count - summary.outside_count + 1
  "from choice {first_outside} on, these are safe programs outside this student's interests"
}
