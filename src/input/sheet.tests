import random { Rng }

data Pair { a: Text, b: Int }

Pair is csv.Csv

fn rows_of(text: Str) -> List<(Pair, Int)> {
  var found = List<(Pair, Int)>()
  each_row<Pair>(text, (pair, line) => found.push((pair, line)))
  found
}

fn line_of_mistake(text: Str) -> Int? {
  _ = rows_of(text) catch e { return e.line }
  none
}

const other_cells: List<Text> = ["", " ", "note", " NOTE", "1", "\"a,b\"", "\"two\nlines\""]

// Draws what goes in the other columns. `wanted` has the cell for each column that isn't one.
fn row_with(wanted: [Text?], edit rng: Rng) -> Text {
  wanted.map(cell => cell else other_cells[rng.below(other_cells.size)]).join(",") + "\r\n"
}

test "other columns make no difference, whatever their headings and cells" (seed: u64) {
  var rng = random.new(seed)
  var columns = List.filled_by(2 + rng.below(6), column => column)
  rng.shuffle(edit columns)
  var text = ["", "\u{feff}"][rng.below(2)] + "\n".repeat(rng.below(3))
  headings: List<Text> = [" A", "b"]
  text.add(row_with(columns.map(column => headings.get(column)), edit rng))

  var expected = List<(Pair, Int)>()
  for number in 0..3 {
    cells: List<Text> = ["x{number}", "{number}"]
    expected.push((Pair { a: cells[0], b: number }, text.count("\n") + 1))
    text.add(row_with(columns.map(column => cells.get(column)), edit rng))
  }

  expect rows_of(text) == expected

  // Each kind of mistake is still found, on its own line.
  line = text.count("\n") + 1
  not_a_number = row_with(columns.map(_ => "x"), edit rng)
  for mistake in [not_a_number, "x\n", "x{",1".repeat(columns.size)}\n", "x\"\n"] {
    expect line_of_mistake(text + mistake) == line
  }
}

test "a column that's needed can't be there twice" {
  expect line_of_mistake("\na,b,{each("a", " A")}\nx,1,y\n") == 2
}

test "a missing column is reported at the line of the headings" {
  expect line_of_mistake("\n\r\na,c\nx,1\n") == 3
}
