// Puts output together in memory. Text is copied in blocks of a fixed size, which is far quicker
// than copying its exact length. The next copy overwrites whatever was copied past its end.
import cpu/simd512

const cell_room = 32

type CellSize = u8 where it <= cell_room

// Text of a few bytes, such as a number.
pub type Cell { bytes: [u8; cell_room], size: CellSize }

pub inline fn Cell.new(text: [u8]) -> Cell {
  require text.size <= cell_room

  var bytes = [u8(0); cell_room]
  bytes[..text.size].copy_from(text)
  Cell { bytes, size: u8(text.size) }
}

fn Cell.text(self) -> [u8] { @bytes[..@size] }

// Returns where the cell ends.
inline fn Cell.put(self, edit to: [u8], at: Size) -> Size {
  copy_block<cell_room>(edit to[at..], @bytes)
  at + @size
}

const usual_reach = 96
const far_reach = 160

// A line's start, times 256, plus its size or at most 255.
type Span = u64

// Lines that are printed many times, end to end.
pub type Lines {
  bytes: List<u8>,    // It has room for a copy to overrun the last line.
  spans: List<Span>,  // The last is the end of them all.

  // A longer line needs a second copy. If many do, it's 0, so that the test stays predictable.
  short_size: Size,
}

// `starts` ends with the end of the last line.
pub fn Lines.new(take bytes: List<u8>, starts: [Size]) -> Lines {
  var spans = starts.map(start => u64(start) << 8), long_count = 0
  for line in 0..starts.size - 1 {
    size = starts[line + 1] - starts[line]
    spans[line] += u64(min(size, 255))
    long_count += Int(size > usual_reach)
  }

  bytes.grow_by(far_reach, 0)
  Lines { bytes, spans, short_size: if long_count > spans.size / 32 { 0 } else { usual_reach } }
}

pub fn Lines.count(self) -> Size { @spans.size - 1 }

pub fn Lines.between(self, first: Size, end: Size) -> [u8] {
  @bytes[Int(@spans[first] >> 8)..Int(@spans[end] >> 8)]
}

// It keeps its memory when it's cleared.
pub type Buffer { bytes: List<u8> = [], size: Size = 0 }

pub fn Buffer.new() -> Buffer { Buffer {} }
pub fn Buffer.contents(self) -> [u8] { @bytes[..@size] }
pub fn Buffer.clear(edit self) { @size = 0 }

pub fn Buffer.add(edit self, more: [u8]) {
  if @size + more.size + row_room > @bytes.size { @bytes.grow_to(@size + more.size + 4096, 0) }
  @bytes[@size..@size + more.size].copy_from(more)
  @size += more.size
}

const row_room = 3 * cell_room + far_reach

// There is one for each value of a byte.
pub type Cells = [Cell; 256]

// Rows that each have `start`, then a choice of cell, and then one of the lines.
pub data Rows { start: [u8], cells: read Cells, choices: [u8], lines: read Lines }

// The rows have consecutive lines, from `first_line` on.
pub fn Buffer.add_rows(edit self, rows: Rows, first_line: Size) {
  var row: Size = 0
  loop {
    (row, @size) = put_rows(edit @bytes, @size, rows, row, first_line)
    if row == rows.choices.size { return }
    @add_row_slowly(rows, row, [], first_line + row)
    row += 1
  }
}

// Each row has one of `numbers` after its start, and the line that `line_numbers` gives. The lines
// that are `coming`, of which there are as many, are fetched into the cache meanwhile.
pub fn Buffer.add_numbered_rows(
  edit self,
  rows: Rows,
  numbers: [Cell],
  line_numbers: [u32],
  coming: [u32],
) {
  var row: Size = 0
  loop {
    (row, @size) = put_numbered_rows(edit @bytes, @size, rows, row, numbers, line_numbers, coming)
    if row == rows.choices.size { return }
    @add_row_slowly(rows, row, numbers[row].text(), line_numbers[row])
    row += 1
  }
}

// For a row that's too long for blocks, or when the buffer has to grow.
fn Buffer.add_row_slowly(edit self, rows: Rows, row: Size, number: [u8], line: Size) {
  @add(rows.start)
  @add(number)
  @add(rows.cells[rows.choices[row]].text())
  @add(rows.lines.between(line, line + 1))
}

// Returns the first row that it couldn't put, and where the others end.
simd fn put_rows(
  edit bytes: [u8],
  first_at: Size,
  rows: Rows,
  first_row: Size,
  first_line: Size,
) -> (Size, Size) {
  simd512.enable()
  if rows.start.size > cell_room { return (first_row, first_at) }
  (start, cells, choices) = (Cell(rows.start), rows.cells[..], rows.choices)
  (texts, short_size) = (rows.lines.bytes[..], rows.lines.short_size)
  spans = rows.lines.spans[first_line..first_line + choices.size]
  var at = first_at
  for row in first_row..choices.size {
    if at > bytes.size - row_room { return (row, at) }
    edit room = bytes[at..at + row_room]
    head_size = cells[choices[row]].put(edit room, start.put(edit room, 0))
    texts.prefetch(Int(spans[row] >> 8) + 512)
    at += put_line(edit room, head_size, texts, spans[row], short_size) else return (row, at)
  }

  (choices.size, at)
}

simd fn put_numbered_rows(
  edit bytes: [u8],
  first_at: Size,
  rows: Rows,
  first_row: Size,
  numbers: [Cell],
  line_numbers: [u32],
  coming: [u32],
) -> (Size, Size) {
  require numbers.size >= rows.choices.size, line_numbers.size == rows.choices.size
  require coming.size == rows.choices.size

  simd512.enable()
  if rows.start.size > cell_room { return (first_row, first_at) }
  (start, cells, choices) = (Cell(rows.start), rows.cells[..], rows.choices)
  (texts, spans, short_size) = (rows.lines.bytes[..], rows.lines.spans[..], rows.lines.short_size)
  var at = first_at
  for row in first_row..choices.size {
    if at > bytes.size - row_room { return (row, at) }
    edit room = bytes[at..at + row_room]
    coming_start = Int(spans[coming[row]] >> 8)
    texts.prefetch(coming_start)
    texts.prefetch(coming_start + 64)
    head_size =
      cells[choices[row]].put(edit room, numbers[row].put(edit room, start.put(edit room, 0)))
    at += put_line(edit room, head_size, texts, spans[line_numbers[row]], short_size)
      else return (row, at)
  }

  (choices.size, at)
}

// Returns where the line ends, or none if it's too long.
inline fn put_line(edit room: [u8], at: Size, texts: [u8], span: Span, short_size: Size) -> Size? {
  (from, size) = (Int(span >> 8), Int(span & 255))
  text = texts[from..from + far_reach]
  room.prefetch(512)
  room.prefetch(576)
  copy_block<64>(edit room[at..], text)
  copy_block<32>(edit room[at + 64..], text[64..])
  if size > short_size {
    if size > far_reach { return none }
    copy_block<64>(edit room[at + usual_reach..], text[usual_reach..])
  }

  at + size
}

inline fn copy_block<n>(edit to: [u8], from: [u8]) {
  require n <= to.size, n <= from.size

  var block = [u8(0); n]
  for at in 0..n { block[at] = from[at] }
  for at in 0..n { to[at] = block[at] }
}
