// The line that describes each program, as aligned text or as CSV. A row of ordinary names is
// written directly, and any other is left to the libraries.
import csv
import unicode
import ./buffers { Lines }
import ./catalog { Entry }
import ./names

pub data Table { heading: Text, lines: Lines }

const headings: List<Text> = ["cutoff", "code", "university", "name", "warnings"]

fn warnings_cell(entry: Entry) -> Text {
  entry.forecast.warnings.map(warning => warning.text).join("; ")
}

fn cells(entry: Entry) -> List<Text> {
  Entry { program, forecast } = entry
  ["{forecast.cutoff}", program.code, program.university, program.name, warnings_cell(entry)]
}

// The widths of the code, the university and the name, or none if any of them isn't ordinary.
fn name_widths(entry: Entry) -> [Size; 3]? {
  [
    try names.ordinary_width(entry.program.code),
    try names.ordinary_width(entry.program.university),
    try names.ordinary_width(entry.program.name),
  ]
}

// No cell of the line will run as a spreadsheet's formula.
pub fn csv_line(row: [Text]) -> Text {
  var writer = csv.Writer.for_people(',', line_ending: :lf)
  writer.write_row(row)
  writer.take_text()
}

pub fn as_csv(entries: [Entry]) -> Table {
  var text = "", starts: List<Size> = [0]
  for entry in entries {
    Entry { program, forecast } = entry

    // The semicolon between two warnings needs quotes.
    if forecast.warnings.size < 2 and name_widths(entry) is not none {
      text.add("{forecast.cutoff},{program.code},{program.university},{program.name},")
      for warning in forecast.warnings { text.add(warning.text) }
      text.push('\n')
    } else {
      text.add(csv_line(cells(entry)))
    }

    starts.push(text.size)
  }

  Table { heading: csv_line(headings), lines: Lines(text.into_bytes(), starts) }
}

const gap = 2

pub fn as_text(entries: [Entry]) -> Table {
  widths = entries.map(entry => name_widths(entry))

  // The library gets the odd rows, and a ruler that stands for the widest of the ordinary ones.
  var odd_rows: List<List<Text>> = [headings], widest: [Size; 4] = [1; 4]
  for at, entry in entries {
    [code, university, name] = widths[at] else {
      odd_rows.push(cells(entry))
      continue
    }

    for column, width in [digits(entry), code, university, name] {
      widest[column] = max(widest[column], width)
    }
  }

  odd_rows.push(widest.map(width => "x".repeat(width)) + ["x"])
  odd_text = unicode.format_table(odd_rows, [:right])
  odd_lines = odd_text.lines()
  ruler = odd_lines[odd_lines.size - 1]
  columns = List
    .filled_by(ruler.size, at => at)
    .filter(at => at > 0 and ruler[at] == 'x' and ruler[at - 1] == ' ')
    .last_items(4)
    .list()

  var bytes = List<u8>(), starts: List<Size> = [0], odd_count = 0
  for at, entry in entries {
    if widths[at] is some(found) {
      add_aligned(edit bytes, entry, found, columns)
    } else {
      odd_count += 1
      bytes.extend(odd_lines[odd_count])
    }

    bytes.push('\n')
    starts.push(bytes.size)
  }

  Table { heading: "{odd_lines[0]}\n", lines: Lines(bytes, starts) }
}

fn digits(entry: Entry) -> Size { u64(entry.forecast.cutoff).ilog10() + 1 }

// `columns` are where the code, the university, the name and the warnings start.
fn add_aligned(edit bytes: List<u8>, entry: Entry, widths: [Size; 3], columns: [Int]) {
  bytes.grow_by(columns[0] - gap - digits(entry), ' ')
  bytes.extend_number(entry.forecast.cutoff, 10)
  bytes.grow_by(gap, ' ')
  bytes.extend(entry.program.code)
  bytes.grow_by(columns[1] - columns[0] - widths[0], ' ')
  bytes.extend(entry.program.university)
  bytes.grow_by(columns[2] - columns[1] - widths[1], ' ')
  bytes.extend(entry.program.name)
  if entry.forecast.warnings.is_empty() { return }
  bytes.grow_by(columns[3] - columns[2] - widths[2], ' ')
  bytes.extend(warnings_cell(entry))
}
