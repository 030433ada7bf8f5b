// Scans CSV quickly, without copying its cells. It gives up on anything that may be a mistake, and
// the caller then reads the file by the `sheet` module, which decides, and says what's wrong.
import csv
import masks
import unicode
import csv/split

pub data GaveUp {}

// Where a file has each of the columns that are wanted from it.
pub type Columns<n> { count: Size, wanted: [Size; n] }

// `heading_row` has to be the file's first row, and no more.
pub fn Columns.new<n>(heading_row: Str, names: [Str; n]) -> Columns<n> {
  headings = {
    var reader = csv.named_reader(heading_row, ',')
    reader.rename_columns(heading => unicode.name_key(heading))
    if reader.next() { fail GaveUp {} }
    reader.names
  } catch _ {
    fail GaveUp {}
  }

  var wanted: [Size; n] = [0; n]
  for at, name in names { wanted[at] = headings.find(name) else fail GaveUp {} }
  Columns { count: headings.size, wanted }
}

// Passes the named cells of each row of a whole file to `handle`.
pub inline fn each_in_file<n>(text: Str, names: [Str; n], handle: fn([Str; n]) fails GaveUp) {
  end = split.split_offsets(text.bytes.first_items(4096), 1).first() else text.size
  columns = Columns(between(text, 0, end), names)
  columns.each_row(between(text, end, text.size), handle)
}

// Passes the wanted cells of each row to `handle`, without the spaces and tabs around them.
pub inline fn Columns.each_row(self, text: Str, handle: fn([Str; n]) fails GaveUp) {
  var scanner = Scanner { text, marks: marks_at(text, 0) }, cells = List.filled(@count, text)
  var unescaped = List<Text>()
  while scanner.at < text.size {
    if not scanner.read_row(edit cells) or cells.all(is_blank) { continue }
    var row = [text; n]
    for at, column in @wanted { row[at] = trimmed(cells[column]) }
    if scanner.has_doubled_quote {
      unescaped = row.map(cell => cell.replace("\"\"", "\""))
      for at in 0..n { row[at] = unescaped[at] }
    }

    handle(row)
  }
}

// Reads a cell that has only digits.
pub inline fn number(cell: Str) -> Int { cell.bytes.parse_digits(10) else fail GaveUp {} }

// Checks that a cell isn't blank.
pub inline fn name(cell: Str) -> Str {
  if not starts_visibly(cell) and unicode.trim(cell).is_empty() { fail GaveUp {} }
  cell
}

inline fn starts_visibly(cell: Str) -> Bool { cell.get(0) is some('!'..='~') }
inline fn is_blank(cell: Str) -> Bool { not starts_visibly(cell) and cell.is_blank() }

const padding = ascii_set(" \t")

inline fn trimmed(cell: Str) -> Str {
  if cell.is_empty() or (cell[0] > ' ') & (cell[cell.size - 1] > ' ') { return cell }
  cell.trim_chars(padding)
}

inline fn between(text: Str, start: Size, end: Size) -> Str {
  text.slice(start, end) else panic("a cell starts and ends beside an ASCII character")
}

// The marks are the commas, quotes and line endings. Those of one block of 64 bytes are found at
// once, and `marks` has a bit for each that's still to come.
type Scanner {
  text: Str,
  at: Size = 0,
  block: Size = 0,
  marks: u64,
  has_doubled_quote: Bool = false,
}

inline fn is_mark(byte: u8) -> Bool {
  (byte == ',') | (byte == '"') | (byte == '\n') | (byte == '\r')
}

// The end of the text counts as a line ending.
inline fn byte_at(text: Str, at: Size) -> u8 { text.get(at) else '\n' }

inline fn marks_at(text: Str, at: Size) -> u64 {
  if at + 64 > text.size { return marks_near_end(text, at) }
  block = text.bytes[at..at + 64]
  u64(masks.bitmask_x32(lane => is_mark(block[lane])))
    | u64(masks.bitmask_x32(lane => is_mark(block[32 + lane]))) << 32
}

fn marks_near_end(text: Str, at: Size) -> u64 {
  masks.bitmask_x64(lane => is_mark(byte_at(text, at + lane)))
}

inline fn Scanner.next_mark(edit self) -> Size {
  while @marks == 0 {
    @block += 64
    @marks = marks_at(@text, @block)
  }

  found = @block + masks.first_set_bit(@marks)
  @marks = masks.clear_first_set_bit(@marks)
  found
}

// Fills `cells` from the next row, which has to have that many. Returns false for an empty line.
inline fn Scanner.read_row(edit self, edit cells: [Str]) -> Bool {
  @has_doubled_quote = false
  for column in 0..cells.size {
    start = @at
    var end = @next_mark()
    if end == start and byte_at(@text, start) == '"' {
      cells[column] = between(@text, start + 1, @closing_quote())
      end = @next_mark()
      if end != @at { fail GaveUp {} }
    } else {
      cells[column] = between(@text, start, end)
    }

    @at = end + 1
    mark = byte_at(@text, end)
    if mark == ',' { continue }
    if mark == '\r' and @text.get(@at) == '\n' {
      @at = @next_mark() + 1
    } else if mark != '\n' {
      break
    }

    if column == 0 and end == start { return false }
    if column == cells.size - 1 { return true }
    break
  }

  fail GaveUp {}
}

// Finds the end of a quoted cell, and moves past it.
inline fn Scanner.closing_quote(edit self) -> Size {
  loop {
    mark = @next_mark()
    if mark >= @text.size { fail GaveUp {} }
    if @text[mark] != '"' { continue }
    @at = mark + 1
    if @text.get(@at) != '"' { return mark }
    @has_doubled_quote = true
    _ = @next_mark()
  }
}
