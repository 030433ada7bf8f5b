// Puts output together in memory. Text is copied in blocks of a fixed size, which is far quicker
// than copying its exact length. The next copy overwrites whatever was copied past its end.

const cell_room = 32

type CellSize = u8 where it <= cell_room

// Text of a few bytes, such as a number.
pub type Cell { bytes: [u8; cell_room], size: CellSize }

pub inline fn Cell.new(text: [u8]) -> Cell {
  require text.size <= cell_room
  claim result.text() == text

  var bytes = [u8(0); cell_room]
  bytes[..text.size].copy_from(text)
  Cell { bytes, size: u8(text.size) }
}

pub fn Cell.text(self) -> [u8] { @bytes[..@size] }

// Returns where the cell ends.
inline fn Cell.put(self, edit to: [u8], at: Size) -> Size {
  claim result == at + @size and result <= to.size and to[..result] == (old to)[..at] + @text()

  copy_block<cell_room>(edit to[at..], @bytes)
  at + @size
}

const usual_reach = 96
const far_reach = 160
const lines_overrun = 1024

// A line's start, times 256, plus its size or at most 255.
type Span = u64

spec fn start_of(span: Span) -> Int { span >> 8 }

// Lines that are printed many times, end to end.
pub type Lines {
  bytes: List<u8>,    // It has room for a copy to overrun the last line.
  spans: List<Span>,  // The last is the end of them all.

  // A longer line needs a second copy. If many do, it's 0, so that the test stays predictable.
  short_size: Size,
}
  claim @short_size <= usual_reach and @spans.size >= 1
  claim every span in @spans { start_of(span) <= @bytes.size }
  claim every at in 0..@spans.size - 1 {
    size = start_of(@spans[at + 1]) - start_of(@spans[at])
    size >= 0 and @spans[at] & 255 == min(size, 255)
  }

pub spec fn Lines.line(self, at: Int) -> [u8] {
  if 0 <= at < @spans.size - 1 {
    @bytes[start_of(@spans[at])..start_of(@spans[at + 1])]
  } else {
    []
  }
}

pub spec fn are_bounds(starts: [Size], size: Int) -> Bool {
  starts.size >= 1
    and (every start in starts { start <= size })
    and every at in 1..starts.size { starts[at - 1] <= starts[at] }
}

// `starts` ends with the end of the last line.
pub fn Lines.new(take bytes: List<u8>, starts: [Size]) -> Lines {
  proved require are_bounds(starts, bytes.size)
  claim result.count() == starts.size - 1
  claim every at in 0..starts.size - 1 { result.line(at) == bytes[starts[at]..starts[at + 1]] }

  var spans = starts.map(start => u64(start) << 8), long_count = 0
  for line in 0..starts.size - 1 {
    invariant every at, span in spans {
      span == starts[at] * 256 + if at < line { min(starts[at + 1] - starts[at], 255) } else { 0 }
    }

    size = starts[line + 1] - starts[line]
    spans[line] += u64(min(size, 255))
    long_count += Int(size > usual_reach)
  }

  bytes.grow_by(lines_overrun, 0)
  Lines { bytes, spans, short_size: if long_count > spans.size / 32 { 0 } else { usual_reach } }
}

pub fn Lines.count(self) -> Size { @spans.size - 1 }

pub fn Lines.between(self, first: Size, end: Size) -> [u8] {
  @bytes[Int(@spans[first] >> 8)..Int(@spans[end] >> 8)]
}

// It keeps its memory when it's cleared.
pub type Buffer { bytes: List<u8> = [], size: Size = 0 }
  claim @size <= @bytes.size

pub fn Buffer.new() -> Buffer { Buffer {} }
pub fn Buffer.contents(self) -> [u8] { @bytes[..@size] }
pub fn Buffer.clear(edit self) { @size = 0 }

pub fn Buffer.add(edit self, more: [u8]) {
  claim @contents() == (old self).contents() + more

  if @size + more.size + batch_room > @bytes.size {
    @bytes.grow_to(@size + more.size + 8 * batch_room, 0)
  }

  @bytes[@size..@size + more.size].copy_from(more)
  @size += more.size
}

const row_room = 3 * cell_room + far_reach

// Cells that are chosen by a byte.
pub type Cells { all: [Cell; 256], pub readonly count: Size where it <= 256, widest: Size }
  claim @widest <= cell_room and every cell in @all { cell.size <= @widest }

pub spec fn Cells.text(self, choice: u8) -> [u8] { @all[choice].text() }

pub fn Cells.new(texts: [Text]) -> Cells {
  claim result.count == texts.size and every at, text in texts { result.text(u8(at)) == text }

  var all = [Cell(""); 256]
  for at, text in texts { all[at] = Cell(text) }
  Cells { all, count: texts.size, widest: texts.map(text => text.size).max() else 0 }
}

// Rows that each have `start`, then a choice of cell, and then one of the lines.
pub data Rows { start: [u8], cells: read Cells, choices: [u8], lines: read Lines }

pub spec fn Rows.row(self, row: Int, number: [u8], line: Int) -> [u8] {
  if 0 <= row < @choices.size {
    @start + number + @cells.text(@choices[row]) + @lines.line(line)
  } else {
    []
  }
}

// The first `count` rows, with consecutive lines.
pub spec fn Rows.consecutive(self, first_line: Int, count: Int) -> [u8] {
  if count <= 0 { return [] }
  @consecutive(first_line, count - 1) + @row(count - 1, [], first_line + count - 1)
}

// The first `count` rows, each with its own number and line.
pub spec fn Rows.numbered(self, numbers: [Cell], line_numbers: [u32], count: Int) -> [u8] {
  if count <= 0 or count > min(numbers.size, line_numbers.size) { return [] }
  @numbered(numbers, line_numbers, count - 1)
    + @row(count - 1, numbers[count - 1].text(), line_numbers[count - 1])
}

spec fn Rows.are_in_range(self, first_line: Int) -> Bool {
  first_line + @choices.size <= @lines.count()
    and every choice in @choices { choice < @cells.count }
}

// The rows have consecutive lines, from `first_line` on.
pub fn Buffer.add_rows(edit self, rows: Rows, first_line: Size) {
  proved require rows.are_in_range(first_line)
  claim @contents() == (old self).contents() + rows.consecutive(first_line, rows.choices.size)

  if rows.start.size + rows.cells.widest <= cell_room {
    @add_rows_with_heads<32>(rows, first_line)
  } else if rows.start.size <= cell_room {
    @add_rows_with_heads<64>(rows, first_line)
  } else {
    for row in 0..rows.choices.size { @add_row_slowly(rows, row, [], first_line + row) }
  }
}

// A head is the rows' start and one of the cells, which are joined so that one copy does for both.
spec fn Rows.has_heads(self, heads: [u8], sizes: [u8], room: Int, count: Int) -> Bool {
  every choice in 0..min(count, min(256, sizes.size)) {
    sizes[choice] <= room
      and sizes[choice] == @start.size + @cells.text(u8(choice)).size
      and appears_at(heads, @start + @cells.text(u8(choice)), choice * room)
  }
}

simd fn Buffer.add_rows_with_heads<head_room>(edit self, rows: Rows, first_line: Size) {
  proved require rows.are_in_range(first_line) and rows.start.size + rows.cells.widest <= head_room
  claim @contents() == (old self).contents() + rows.consecutive(first_line, rows.choices.size)

  var heads = [u8(0); 257 * head_room], head_sizes = [u8(0); 256]
  start = Cell(rows.start)
  for choice in 0..rows.cells.count {
    edit head = heads[choice * head_room..]
    middle = start.put(edit head, 0)
    head_sizes[choice] = u8(rows.cells.all[choice].put(edit head, middle))
  }

  var row: Size = 0
  loop {
    (row, @size) = put_rows<head_room>(
      edit @bytes,
      @size,
      rows,
      row,
      first_line,
      heads,
      head_sizes,
      proof_only((old self).contents()),
    )
    if row == rows.choices.size { return }
    @add_row_slowly(rows, row, [], first_line + row)
    row += 1
  }
}

// Each row has one of `numbers` after its start, and the line that `line_numbers` gives. The lines
// that are `coming`, of which there are as many, are fetched into the cache meanwhile.
pub fn Buffer.add_numbered_rows(
  edit self,
  rows: Rows,
  numbers: [Cell],
  line_numbers: [u32],
  coming: [u32],
) {
  proved require every line in line_numbers { line < rows.lines.count() }
  claim @contents()
    == (old self).contents() + rows.numbered(numbers, line_numbers, rows.choices.size)

  var row: Size = 0
  loop {
    (row, @size) = put_numbered_rows(
      edit @bytes,
      @size,
      rows,
      row,
      numbers,
      line_numbers,
      coming,
      proof_only((old self).contents()),
    )
    if row == rows.choices.size { return }
    @add_row_slowly(rows, row, numbers[row].text(), line_numbers[row])
    row += 1
  }
}

// For a row that's too long for blocks, or when the buffer has to grow.
fn Buffer.add_row_slowly(edit self, rows: Rows, row: Size, number: [u8], line: Size) {
  claim @contents() == (old self).contents() + rows.row(row, number, line)

  @add(rows.start)
  @add(number)
  @add(rows.cells.all[rows.choices[row]].text())
  @add(rows.lines.between(line, line + 1))
}

const batch_rows = 4
const batch_room = batch_rows * 512

// Returns the first row that it couldn't put, and where the others end. It checks for room
// and fetches ahead once for each batch of rows.
inline fn put_rows<head_room>(
  edit bytes: [u8],
  first_at: Size,
  rows: Rows,
  first_row: Size,
  first_line: Size,
  heads: [u8],
  head_sizes: [u8; 256],
  earlier: ProofOnly<List<u8>>,
) -> (Size, Size) {
  require heads.size >= 256 * head_room
  proved require first_at <= bytes.size
    and first_row <= rows.choices.size
    and rows.are_in_range(first_line)
  proved require bytes[..first_at] == earlier + rows.consecutive(first_line, first_row)
  proved require rows.has_heads(heads, head_sizes, head_room, rows.cells.count)
  claim result.0 <= rows.choices.size and result.1 <= bytes.size
  claim bytes[..result.1] == earlier + rows.consecutive(first_line, result.0)

  (texts, short_size) = (rows.lines.bytes[..], rows.lines.short_size)
  spans = rows.lines.spans[first_line..first_line + rows.choices.size]
  choices = rows.choices
  var at = first_at, row = first_row, from = Int(rows.lines.spans[first_line + first_row] >> 8)
  while row + batch_rows <= choices.size and at <= bytes.size - batch_room {
    invariant row <= choices.size
      and 0 <= at <= bytes.size
      and from == start_of(rows.lines.spans[first_line + row])

    edit room = bytes[at..at + batch_room]
    text = texts[from..from + lines_overrun]
    for line in 0..5 { room.prefetch(512 + 64 * line) }
    for line in 0..4 { text.prefetch(512 + 64 * line) }
    var put = 0, taken = 0

    // Going through an array makes the compiler unroll the second loop.
    var batch = [[0, 0]; batch_rows]
    for step in 0..batch_rows {
      batch[step] = [Int(choices[row + step]), Int(spans[row + step] & 255)]
    }

    for step in 0..batch_rows {
      invariant 0 <= put <= room.size
        and from + taken == start_of(rows.lines.spans[first_line + row + step])

      [choice, size] = batch[step]
      copy_block<head_room>(edit room[put..], heads[choice * head_room..])
      line_at = put + head_sizes[choice]
      if not put_line(edit room[line_at..], text[taken..], size, short_size) {
        return (row + step, at + put)
      }

      (put, taken) = (line_at + size, taken + size)
    }

    (at, from, row) = (at + put, from + taken, row + batch_rows)
  }

  (row, at)
}

simd fn put_numbered_rows(
  edit bytes: [u8],
  first_at: Size,
  rows: Rows,
  first_row: Size,
  numbers: [Cell],
  line_numbers: [u32],
  coming: [u32],
  earlier: ProofOnly<List<u8>>,
) -> (Size, Size) {
  require numbers.size >= rows.choices.size, line_numbers.size == rows.choices.size
  require coming.size == rows.choices.size
  proved require first_at <= bytes.size and first_row <= rows.choices.size
  proved require every line in line_numbers { line < rows.lines.count() }
  proved require bytes[..first_at] == earlier + rows.numbered(numbers, line_numbers, first_row)
  claim result.0 <= rows.choices.size and result.1 <= bytes.size
  claim bytes[..result.1] == earlier + rows.numbered(numbers, line_numbers, result.0)

  if rows.start.size > cell_room { return (first_row, first_at) }
  (start, cells, choices) = (Cell(rows.start), rows.cells.all[..], rows.choices)
  (texts, spans, short_size) = (rows.lines.bytes[..], rows.lines.spans[..], rows.lines.short_size)
  var at = first_at
  for row in first_row..choices.size {
    if at > bytes.size - row_room { return (row, at) }
    edit room = bytes[at..at + row_room]
    coming_start = Int(spans[coming[row]] >> 8)
    texts.prefetch(coming_start)
    texts.prefetch(coming_start + 64)
    head_size =
      cells[choices[row]].put(edit room, numbers[row].put(edit room, start.put(edit room, 0)))
    span = spans[line_numbers[row]]
    (from, size) = (Int(span >> 8), Int(span & 255))
    room.prefetch(512)
    room.prefetch(576)
    if not put_line(edit room[head_size..], texts[from..from + far_reach], size, short_size) {
      return (row, at)
    }

    at += head_size + size
  }

  (choices.size, at)
}

// Returns false if the line is too long.
inline fn put_line(edit to: [u8], text: [u8], size: Size, short_size: Size) -> Bool {
  proved require short_size <= usual_reach
  claim if result {
    size <= min(far_reach, min(to.size, text.size)) and to[..size] == text[..size]
  }

  copy_block<64>(edit to, text)
  copy_block<32>(edit to[64..], text[64..])
  if size <= short_size { return true }
  copy_block<64>(edit to[usual_reach..], text[usual_reach..])
  size <= far_reach
}

inline fn copy_block<n>(edit to: [u8], from: [u8]) {
  require n <= to.size, n <= from.size
  claim to[..n] == from[..n] and to[n..] == (old to)[n..]

  // The compiler makes a version for AVX-512 where it sees arrays of 64 bytes, and no smaller ones.
  if n < 64 { return to[..n].copy_from(from[..n]) }
  var block = [u8(0); n]
  for at in 0..n { block[at] = from[at] }
  for at in 0..n { to[at] = block[at] }
}
