// The line that describes each program, as aligned text or as CSV. A row of ordinary names is
// written directly, and any other is left to the libraries.
import csv
import unicode
import ./buffers { Lines, are_bounds }
import ./catalog { Entry }
import ./names

pub data Table { heading: Text, lines: Lines }

const headings: List<Text> = ["cutoff", "code", "university", "name", "warnings"]

fn warnings_cell(entry: Entry) -> Text {
  entry.forecast.warnings.map(warning => warning.text).join("; ")
}

fn cells(entry: Entry) -> List<Text> {
  Entry { program, forecast } = entry
  ["{forecast.cutoff}", program.code, program.university, program.name, warnings_cell(entry)]
}

// The widths of the code, the university and the name, or none if any of them isn't ordinary.
fn name_widths(entry: Entry) -> [Size; 3]? {
  [
    try names.ordinary_width(entry.program.code),
    try names.ordinary_width(entry.program.university),
    try names.ordinary_width(entry.program.name),
  ]
}

// No cell of the line will run as a spreadsheet's formula.
pub fn csv_line(row: [Text]) -> Text {
  var writer = csv.Writer.for_people(',', line_ending: :lf)
  writer.write_row(row)
  writer.take_text()
}

// The line is about this entry. What the library makes of odd names is left out.
pub spec fn is_csv_line(line: [u8], entry: Entry) -> Bool {
  Entry { program, forecast } = entry
  appears_at(line, "{forecast.cutoff},{program.code},{program.university},{program.name},", 0)
    or line == csv_line(cells(entry))
}

pub fn as_csv(entries: [Entry]) -> Table {
  claim result.lines.count() == entries.size
  claim every at, entry in entries { is_csv_line(result.lines.line(at), entry) }

  var text = "", starts: List<Size> = [0]
  for at, entry in entries {
    invariant starts.size == at + 1 and starts[at] == text.size and are_bounds(starts, text.size)
    invariant every done in 0..at {
      is_csv_line(text.bytes[starts[done]..starts[done + 1]], entries[done])
    }

    add_csv(edit text, entry)
    starts.push(text.size)
  }

  Table { heading: csv_line(headings), lines: Lines(text.into_bytes(), starts) }
}

fn add_csv(edit text: Text, entry: Entry) {
  claim (old text).bytes.is_prefix_of(text.bytes)
    and is_csv_line(text.bytes[old text.size..], entry)

  // The semicolon between two warnings needs quotes.
  Entry { program, forecast } = entry
  if forecast.warnings.size >= 2 or name_widths(entry) is none {
    return text.add(csv_line(cells(entry)))
  }

  text.add("{forecast.cutoff},{program.code},{program.university},{program.name},")
  if forecast.warnings.first() is some(warning) { text.add(warning.text) }
  text.push('\n')
}

const gap = 2

// The line starts with this entry's cutoff and code. It says nothing of a line with an odd name.
pub spec fn is_text_line(line: [u8], entry: Entry) -> Bool {
  name_widths(entry) is none or any indent in 0..line.size {
    appears_at(
      line,
      repeated_byte(' ', indent) + "{entry.forecast.cutoff}  {entry.program.code}",
      0,
    )
  }
}

pub fn as_text(entries: [Entry]) -> Table {
  claim result.lines.count() == entries.size
  claim every at, entry in entries { is_text_line(result.lines.line(at), entry) }

  widths = entries.map(entry => name_widths(entry))

  // The library gets the odd rows, and a ruler that stands for the widest of the ordinary ones.
  var odd_rows: List<List<Text>> = [headings], widest: [Size; 4] = [1; 4]
  for at, entry in entries {
    [code, university, name] = widths[at] else {
      odd_rows.push(cells(entry))
      continue
    }

    for column, width in [digits(entry), code, university, name] {
      widest[column] = max(widest[column], width)
    }
  }

  odd_rows.push(widest.map(width => "x".repeat(width)) + ["x"])
  odd_text = unicode.format_table(odd_rows, [:right])
  odd_lines = odd_text.lines()
  ruler = odd_lines[odd_lines.size - 1]
  columns = List
    .filled_by(ruler.size, at => at)
    .filter(at => at > 0 and ruler[at] == 'x' and ruler[at - 1] == ' ')
    .last_items(4)
    .list()

  var bytes = List<u8>(), starts: List<Size> = [0], odd_count = 0
  for at, entry in entries {
    invariant starts.size == at + 1 and starts[at] == bytes.size and are_bounds(starts, bytes.size)
    invariant every done in 0..at {
      is_text_line(bytes[starts[done]..starts[done + 1]], entries[done])
    }

    if widths[at] is some(found) {
      add_aligned(edit bytes, entry, found, columns)
    } else {
      odd_count += 1
      bytes.extend(odd_lines[odd_count])
      bytes.push('\n')
    }

    starts.push(bytes.size)
  }

  Table { heading: "{odd_lines[0]}\n", lines: Lines(bytes, starts) }
}

fn digits(entry: Entry) -> Size { u64(entry.forecast.cutoff).ilog10() + 1 }

// `columns` are where the code, the university, the name and the warnings start.
fn add_aligned(edit bytes: List<u8>, entry: Entry, widths: [Size; 3], columns: [Int]) {
  claim (old bytes).is_prefix_of(bytes) and is_text_line(bytes[old bytes.size..], entry)

  bytes.grow_by(columns[0] - gap - digits(entry), ' ')
  bytes.extend_number(entry.forecast.cutoff, 10)
  bytes.grow_by(gap, ' ')
  bytes.extend(entry.program.code)
  bytes.grow_by(columns[1] - columns[0] - widths[0], ' ')
  bytes.extend(entry.program.university)
  bytes.grow_by(columns[2] - columns[1] - widths[1], ' ')
  bytes.extend(entry.program.name)
  if not entry.forecast.warnings.is_empty() {
    bytes.grow_by(columns[3] - columns[2] - widths[2], ' ')
    bytes.extend(warnings_cell(entry))
  }

  bytes.push('\n')
  prove appears_at(
    bytes[old bytes.size..],
    repeated_byte(' ', columns[0] - gap - digits(entry))
      + "{entry.forecast.cutoff}  {entry.program.code}",
    0,
  )
}
