// Reads the rows of an adviser's CSV file, and says where a mistake is.
import csv
import unicode

pub type Name = Text where not unicode.trim(it).is_empty(), "can't be blank"

pub data BadInput { line: Int, problem: Text }

// Passes each row to `handle`, with its line number. Headings may be in any order and any case.
pub fn each_row<Row: csv.Csv + Owned>(text: Str, handle: fn(Row, Int) fails BadInput) {
  // The library refuses any repeated heading, even of a column that's ignored. So it gets a line of
  // our own headings before the file's, and its line numbers are one too high.
  body = text.strip_prefix("\u{feff}") else text
  headed = "{wanted_headings(text, csv.column_names<Row>()).join(",")}\n{body}"
  {
    var reader = csv.named_reader(headed, ',')
    _ = reader.next()  // These are the file's headings.
    while reader.next() {
      // A spreadsheet saves a row that was cleared as a line of commas.
      if reader.row.all(cell => cell.is_blank()) { continue }
      handle(reader.decode<Row>(csv.RecordOptions { trim_cells: true }), reader.line - 1)
    }
  } catch e {
    fail match e {
      csv.ParseError(error) => BadInput { line: error.line - 1, problem: "{error.kind.message()}" }
      csv.RecordError(error) => BadInput {
        line: error.line - 1,
        problem: "{error.column}: {error.message}",
      }
      BadInput(error) => error
    }
  }
}

// Returns a heading for each of the file's columns, which is blank unless it's one of `wanted`.
fn wanted_headings(text: Str, wanted: [Text]) -> List<Text> {
  var reader = csv.reader(text, ',')
  _ = reader.next() catch e {
    fail BadInput { line: e.line, problem: "{e.kind.message()}" }
  }

  keys = reader.row.map(heading => unicode.name_key(heading))
  for column in wanted {
    count = keys.count(key => key == column)
    if count == 0 {
      fail BadInput { line: reader.line, problem: "there's no {column} column" }
    }

    if count > 1 {
      fail BadInput { line: reader.line, problem: "there's more than one {column} column" }
    }
  }

  keys.map(key => if wanted.has(key) { Text(key) } else { "" })
}
