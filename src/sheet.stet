// Reads the rows of an adviser's CSV file, and says where a mistake is.
import csv
import unicode

pub type Name = Text where not unicode.trim(it).is_empty(), "can't be blank"

pub data BadInput { line: Int, problem: Text }

// Passes each row to `handle`, with its line number. Headings may be in any order and any case.
pub fn each_row<Row: csv.Csv + Owned>(text: Str, handle: fn(Row, Int) fails BadInput) {
  {
    var reader = csv.named_reader(text, ',')
    reader.rename_columns(heading => unicode.name_key(heading))
    for column in csv.column_names<Row>() {
      if not reader.names.has(column) {
        fail BadInput { line: 1, problem: "there's no {column} column" }
      }
    }

    while reader.next() {
      // A spreadsheet saves a row that was cleared as a line of commas.
      if reader.row.all(cell => cell.is_blank()) { continue }
      handle(reader.decode<Row>(csv.RecordOptions { trim_cells: true }), reader.line)
    }
  } catch e {
    fail match e {
      csv.ParseError(error) => BadInput { line: error.line, problem: "{error.kind.message()}" }
      csv.RecordError(error) => BadInput {
        line: error.line,
        problem: "{error.column}: {error.message}",
      }
      BadInput(error) => error
    }
  }
}
