// Lays out the results, as aligned text or as CSV.
import printf
import ./buffers { Buffer, Cell, Cells, Lines, Rows }
import ./catalog { Catalog, Entry }
import ./chance { SafeFrom }
import ./names
import ./picking { Summary }
import ./plans { Choices }
import ./ranks { Rank }
import ./roster { Member }
import ./tables { Table, csv_line }
import ./verdicts { is_ineligible, is_verdict }
import ./wishes { LeftOff, Reason }

pub type Format = text | csv

// Without this, Excel misreads any letter that isn't ASCII.
const byte_order_mark = "\u{feff}"

// A wanted choice with this chance would probably place the student, wherever safe starts.
const high_chance = 90

// The parts of a line that are the same for every student, so that they're formatted only once.
pub type Layout {
  pub readonly entries: ProofOnly<List<Entry>>,
  pub readonly safe_from: ProofOnly<SafeFrom>,
  format: Format,
  program_heading: Text,
  program_lines: Lines,
  numbers: List<Cell>,  // By a choice's index.
  verdicts: Cells,
  codes: List<Text>,
  expected_cutoffs: List<Rank>,
}
  claim @program_lines.count() == @entries.size and @verdicts.count == verdicts.count
  claim every at, entry in @entries { @format.describes(@program_lines.line(at), entry) }
  claim @codes == @entries.map(entry => entry.program.code)
  claim every at, number in @numbers { number.text() == @format.number(at + 1) }
  claim every verdict in 0..verdicts.count {
    @verdicts.text(u8(verdict)) == @format.numbered_verdict(verdict, @safe_from)
  }

spec fn Format.describes(self, line: [u8], entry: Entry) -> Bool {
  match self {
    :text => tables.is_text_line(line, entry)
    :csv => tables.is_csv_line(line, entry)
  }
}

// The row has this student and the program `at`, with their own chance and label there.
spec fn Layout.is_row_about(self, rows: Rows, row: Int, student: Member, at: Int) -> Bool {
  0 <= row < rows.choices.size and 0 <= at < @entries.size and {
    (entry, cell) = (@entries[at], rows.cells.text(rows.choices[row]))
    rows.start == @line_start(student)
      and @format.describes(rows.lines.line(at), entry)
      and cell
        == if is_ineligible(rows.choices[row]) {
          @format.verdict(none, "ineligible")
        } else {
          @format.verdict(
            entry.forecast.curve.chance(student.rank),
            entry.label_for(student.rank, @safe_from).name,
          )
        }
  }
}

// It can number up to `most_choices` lines for a student.
pub fn Layout.new(
  known: Catalog,
  format: Format,
  safe_from: SafeFrom = chance.usual_safe_from,
  most_choices: Size = 0,
) -> Layout {
  claim identical(result.entries, known.entries) and result.safe_from == safe_from

  Table { heading, lines } = match format {
    :text => tables.as_text(known.entries)
    :csv => tables.as_csv(known.entries)
  }

  Layout {
    entries: proof_only(known.entries),
    safe_from: proof_only(safe_from),
    format,
    program_heading: heading,
    program_lines: lines,
    numbers: List.filled_by(most_choices, at => Cell(format.number(at + 1))),
    verdicts: Cells(
      List.filled_by(verdicts.count, verdict => format.numbered_verdict(verdict, safe_from))
    ),
    codes: known.entries.map(entry => entry.program.code),
    expected_cutoffs: known.entries.map(entry => entry.forecast.cutoff),
  }
}

// Every program's expected cutoff.
pub fn Layout.cutoffs(self) -> List<u8> {
  start = if @format is :csv { byte_order_mark } else { "" }
  concat([start, @program_heading, @program_lines.between(0, @program_lines.count())])
}

// What comes before the first student. CSV has its headings there, and text repeats them.
pub fn Layout.preamble(self, is_numbered: Bool) -> Text {
  match @format {
    :text => ""
    :csv => "{byte_order_mark}student,{if is_numbered { "choice," } else { "" }}chance,label,{@program_heading}"
  }
}

// Roughly how many bytes a line about a program takes.
pub fn Layout.line_size(self) -> Size {
  24 + @program_lines.between(0, @program_lines.count()).size / max(1, @program_lines.count())
}

// A student's verdicts at the programs from `first` on.
pub fn Layout.add_estimates(self, edit out: Buffer, student: Member, first: Size, found: [u8]) {
  proved require first + found.size <= @entries.size
  proved require every row, verdict in found {
    is_ineligible(verdict) or is_verdict(verdict, @entries[first + row], student.rank)
  }

  claim Buffer.add_rows.calls.size == 1
  claim before Buffer.add_rows(_, rows, first_line) {
    rows.choices == found
      and first_line == first
      and every row in 0..found.size { @is_row_about(rows, row, student, first + row) }
  }

  if @format is :text and first == 0 {
    add_title(edit out, student)
    out.add("chance  label       ")
    out.add(@program_heading)
  }

  start = @line_start(student)
  out.add_rows(Rows { start, cells: @verdicts, choices: found, lines: @program_lines }, first)
  if @format is :text and first + found.size == @program_lines.count() { out.add("\n") }
}

// A student's application list, with their verdict at each choice, and then its warnings.
pub fn Layout.add_list(
  self,
  edit out: Buffer,
  student: Member,
  choices: Choices,
  found: [u8],
  left_off: [LeftOff],
) {
  proved require found.size == choices.entries.size
  proved require every row, at in choices.entries {
    at < @entries.size and is_verdict(found[row], @entries[at], student.rank)
  }

  claim Buffer.add_numbered_rows.calls.size == 1
  claim before Buffer.add_numbered_rows(_, rows, numbers, lines, _) {
    rows.choices == found
      and lines == choices.entries
      and (every row, number in numbers { number.text() == @format.number(row + 1) })
      and every row, at in lines { @is_row_about(rows, row, student, at) }
  }

  // Each program that's left off gets a warning, in order, with its own code and reason.
  claim Layout.add_left_off.calls.size == left_off.size
  claim before Layout.add_left_off(_, _, _, code, reason) {
    left_off.get(Layout.add_left_off.calls.size) is some(each)
      and each.entry < @entries.size
      and code == @entries[each.entry].program.code
      and reason == each.reason
  }

  if @format is :text {
    add_title(edit out, student)
    if not choices.entries.is_empty() {
      out.add("choice  chance  label       ")
      out.add(@program_heading)
    }
  }

  start = @line_start(student)
  rows = Rows { start, cells: @verdicts, choices: found, lines: @program_lines }
  out.add_numbered_rows(rows, @numbers, choices.entries, coming: choices.next_entries)
  for each in left_off {
    @add_left_off(edit out, start, @codes[each.entry], each.reason)
  }

  if @first_blocking(choices, found) is some(row) {
    @add_warning(
      edit out,
      start,
      "choice {row + 1} has a high chance and comes before a more selective one",
    )
  }

  if list_warning(choices.summary) is some(warning) { @add_warning(edit out, start, warning) }
  if @format is :text { out.add("\n") }
}

fn Layout.add_left_off(self, edit out: Buffer, start: [u8], code: Str, reason: Reason) {
  shown = if @format is :text { printf.replace_control_chars(code) } else { Text(code) }
  @add_warning(edit out, start, "wanted {shown} is left off: {reason.text}")
}

fn Layout.add_warning(self, edit out: Buffer, start: [u8], warning: Str) {
  out.add(start)
  match @format {
    :text => out.add("warning: {warning}\n")
    :csv => out.add(",,,,,,,{csv_line([warning])}")
  }
}

// Finds the first wanted choice that would probably place the student before they're considered for
// a more selective one.
fn Layout.first_blocking(self, choices: Choices, found: [u8]) -> Size? {
  wanted_count = choices.summary.wanted_count
  if wanted_count == 0 { return none }

  var first: Size? = none, hardest_later: Rank = ranks.max_rank
  for row, at in reverse choices.entries {
    cutoff = @expected_cutoffs[at]
    percent = verdicts.chance_of(found[row]) else panic("a choice isn't ineligible")
    if row < wanted_count and percent >= high_chance and hardest_later < cutoff { first = row }
    hardest_later = min(hardest_later, cutoff)
  }

  first
}

// Text names the student in a title.
fn add_title(edit out: Buffer, student: Member) {
  if names.is_ordinary(student.name) {
    out.add(student.name)
  } else {
    out.add(printf.replace_control_chars(student.name.utf8_lossy()))
  }

  out.add(", rank {student.rank}\n")
}

// CSV names the student at the start of every line.
fn Layout.line_start(self, student: Member) -> List<u8> {
  claim if @format is :csv and names.is_ordinary(student.name) { result == student.name + "," }

  if @format is :text { return [] }
  if names.is_ordinary(student.name) { return concat([student.name, ","]) }
  concat([csv_line([student.name.utf8_lossy()]).trim_suffix("\n"), ","])
}

fn Format.number(self, choice: Int) -> Text {
  match self {
    :text => "{choice}  ".pad_start(8)
    :csv => "{choice},"
  }
}

fn Format.numbered_verdict(self, verdict: Size, safe_from: SafeFrom) -> Text {
  match verdicts.meaning(verdict, safe_from) {
    some((percent, label)) => @verdict(percent, label.name)
    none => @verdict(none, "ineligible")
  }
}

fn Format.verdict(self, chance: Int?, label: Str) -> Text {
  match self {
    :text => "{(chance.map(percent => "{percent}%") else "-").pad_start(6)}  {label.pad_end(10)}  "
    :csv => "{chance.map(percent => "{percent}") else ""},{label},"
  }
}

fn list_warning(summary: Summary) -> Text? {
  match summary.loss {
    :every_safe => return "every safe program is ruled out"
    :every_in_reach => return "every program within reach is ruled out"
    :nothing => {}
  }

  if summary.count == 0 {
    return "no program that fits this student's subjects and interests is within reach"
  }

  if not summary.has_safe_choice { return "no program is safe for this student" }
  if summary.outside_count == 0 { return none }
  first_outside = summary.count - summary.outside_count + 1
  "from choice {first_outside} on, these are safe programs outside this student's interests"
}
