// Keeps the set of programs in each band of chances, while going from the best rank to the worst.
// A program leaves each band only once, so that's far less work than finding them for each student.
import ./bands { list_bands }
import ./chance { Chance, Curves, SafeFrom, highest_safe_from, lowest_safe_from, usual_safe_from }
import ./counting { Sorted }
import ./ranks { Position, position_count }
import ./subsets { contains }

pub const band_count = 6

// Each set is followed by this many empty words, so that a search can read past its end.
pub const spare_words = 32

// The rows are, in order:
// - One for each band, with the programs whose chance is in that band or higher.
// - `safe_row`, with those that are safe if they have a history.
// - One for each point that safe starts above where it usually does. Each has the programs that
//   would be safe if it started a point lower than for the row before.
// - Any that are left over, which are empty. The last, `empty_row`, always is.
pub const safe_row = band_count
const most_timed_rows = safe_row + 1 + (highest_safe_from - usual_safe_from)
const row_count = most_timed_rows + 1
const empty_row = row_count - 1
const rows_above: List<Size> = list_bands.map(band => row_from(band.high + 1))

// The safe row, or one after it. A list's anchors come from one of these.
pub type AnchorRow = Int where safe_row <= it < most_timed_rows

// How many rows aren't left over.
fn timed_rows(safe_from: SafeFrom) -> Size { safe_row + 1 + max(0, safe_from - usual_safe_from) }

// The lowest chance that a program in this row can have.
pub fn threshold(row: AnchorRow, safe_from: SafeFrom) -> Int { safe_from - (row - safe_row) }

fn row_from(chance: u8) -> Size {
  list_bands.find_where(band => band.low == chance) else empty_row
}

pub fn row_size(program_count: Size) -> Size { subsets.word_count(program_count) + spare_words }

spec fn is_reached(
  curves: Curves,
  safe_from: SafeFrom,
  row: Int,
  at: Int,
  student: Position,
) -> Bool {
  0 <= row < timed_rows(safe_from)
    and 0 <= at < curves.centers.size
    and if row >= safe_row {
      curves.chance(at, student) >= threshold(row, safe_from)
        and curves.is_before_limit(at, student)
    } else {
      curves.chance(at, student) >= list_bands[row].low
    }
}

// `ends` has an item for each bit of the first rows, which is the first position that lacks it.
spec fn are_ends(
  ends: [u16],
  curves: Curves,
  safe_from: SafeFrom,
  timed_count: Int,
  row_bits: Int,
) -> Bool {
  0 <= timed_count <= timed_rows(safe_from)
    and ends.size == timed_count * row_bits
    and every row in 0..timed_count {
      every at in 0..row_bits {
        row * row_bits + at < ends.size and every student: Position {
          (student < ends[row * row_bits + at]) == is_reached(curves, safe_from, row, at, student)
        }
      }
    }
}

// When each program drops out of each row.
pub type Timetable {
  pub readonly curves: ProofOnly<Curves>,
  pub readonly safe_from: ProofOnly<SafeFrom>,
  pub readonly last_row: AnchorRow,
  ends: ProofOnly<List<u16>>,
  row_size: Size,
  drops: Sorted,  // Bits of a Sweep's rows, in order of position.
}
  claim @curves.centers.size <= @row_size * 64
  claim @last_row + 1 == timed_rows(@safe_from)
  claim are_ends(@ends, @curves, @safe_from, @last_row + 1, @row_size * 64)
  claim @drops.sorts(@ends)

pub fn Timetable.new(curves: Curves, safe_from: SafeFrom) -> Timetable {
  claim identical(result.curves, curves) and result.safe_from == safe_from

  (timed_count, size) = (timed_rows(safe_from), row_size(curves.centers.size))
  var ends = List<u16>()
  ends.reserve(timed_count * size * 64)
  for row in 0..timed_count {
    ends.extend(
      if row >= safe_row {
        curves.first_unsafe_positions(threshold(row, safe_from))
      } else {
        curves.first_positions_under(list_bands[row].low)
      }
    )

    // The bits past the last program drop out at once.
    ends.grow_by(size * 64 - curves.centers.size, 0)
  }

  Timetable {
    curves: proof_only(curves),
    safe_from: proof_only(safe_from),
    last_row: timed_count - 1,
    ends: proof_only(ends),
    row_size: size,
    drops: counting.sort(ends, position_count + 1),
  }
}

pub type Sweep {
  pub readonly timetable: read Timetable,
  drops_done: Size = 0,
  row_size: Size,
  rows: List<u64>,

  // The words before these are empty in each row.
  pub readonly first_words: [Size; most_timed_rows] = [0; most_timed_rows],
}
  claim @row_size == @timetable.row_size and @rows.size == row_count * @row_size
  claim @drops_done <= @timetable.drops.order.size
  claim every bit: Int {
    contains(@rows, bit)
      == (0 <= bit < @timetable.ends.size
        and every done in 0..@drops_done { @timetable.drops.order[done] != bit })
  }
  claim every row in 0..most_timed_rows { starts_empty(@rows, row * @row_size, @first_words[row]) }

spec fn starts_empty(rows: [u64], start: Int, word_count: Int) -> Bool {
  every bit in start * 64..(start + word_count) * 64 { not contains(rows, bit) }
}

pub spec fn Sweep.has(self, row: Int, at: Int) -> Bool {
  0 <= at < @row_size * 64 and contains(@rows, row * @row_size * 64 + at)
}

// Each row has just the programs that a student at this position reaches it at.
pub spec fn Sweep.is_at(self, student: Position) -> Bool {
  every row in 0..row_count {
    every at: Int {
      @has(row, at) == is_reached(@timetable.curves, @timetable.safe_from, row, at, student)
    }
  }
}

// The program's chance is in one of `list_bands`.
pub spec fn Sweep.is_in(self, band: Int, at: Int) -> Bool {
  0 <= band < band_count and @has(band, at) and not @has(rows_above[band], at)
}

// No program in the row has a lower chance, wherever safe starts.
spec fn floor_of(row: Int) -> Int {
  if 0 <= row < band_count { list_bands[row].low } else { lowest_safe_from }
}

// A program that's in a row is in the lower bands too.
pub spec fn Sweep.is_nested(self) -> Bool {
  every high in 0..most_timed_rows {
    every low in 0..band_count {
      every at: Int {
        if @has(high, at) and list_bands[low].low <= floor_of(high) { @has(low, at) }
      }
    }
  }
}

pub proof fn bands_are_apart(sweep: Sweep, band: Int, at: Size) {
  require sweep.is_nested(), sweep.is_in(band, at)

  claim every other in 0..band_count {
    if sweep.is_in(other, at) { other == band }
  }
}

// It has to be moved to a position before it's used.
pub fn Sweep.new(timetable: Timetable) -> Sweep {
  claim identical(result.timetable, timetable)

  var rows = List.filled((timetable.last_row + 1) * timetable.row_size, u64.max_value())
  rows.grow_to(row_count * timetable.row_size, 0)
  Sweep { timetable, row_size: timetable.row_size, rows }
}

// It can't go back to a better position.
pub inline fn Sweep.move_to(edit self, position: Position) {
  claim @is_at(position) and @is_nested() and identical(@timetable, old @timetable)

  drops = @timetable.drops.order[@drops_done..@timetable.drops.ends[position]]
  remove_all(edit @rows, drops)
  @drops_done += drops.size
  for row in 0..@timetable.last_row + 1 {
    invariant every each in 0..most_timed_rows {
      starts_empty(@rows, each * @row_size, @first_words[each])
    }

    @first_words[row] =
      skip_empty(@rows, row * @row_size, @first_words[row], @row_size - spare_words)
  }

  prove every bit: Int {
    contains(@rows, bit) == (0 <= bit < @timetable.ends.size and position < @timetable.ends[bit])
  }
}

inline fn remove_all(edit rows: [u64], bits: [u32]) {
  claim every bit: Int {
    contains(rows, bit) == (contains(old rows, bit) and every each in bits { each != bit })
  }

  for dropped in bits { subsets.remove(edit rows, dropped) }
}

// Returns how many of the words from `start` are empty, up to `most`, given that `known` are.
inline fn skip_empty(rows: [u64], start: Size, known: Size, most: Int) -> Size {
  proved require starts_empty(rows, start, known)
  claim starts_empty(rows, start, result)

  var count = known
  while rows[start + count] == 0 and count < most { count += 1 }

  count
}

// The programs whose chance is in one of `list_bands` or higher, or else those of an AnchorRow.
pub inline fn Sweep.reaching(self, row: Size) -> [u64] {
  claim every at: Int { contains(result, at) == @has(row, at) }

  @rows.chunk(row, @row_size)
}

// The programs whose chance is higher than any in the band.
pub inline fn Sweep.above(self, band: Size) -> [u64] {
  claim band < band_count and every at: Int { contains(result, at) == @has(rows_above[band], at) }

  @reaching(rows_above[band])
}

// No word before this one, which starts a block, has a program of the row.
pub inline fn Sweep.first_block(self, row: Size) -> Size {
  claim result % subsets.block_words == 0
  claim every at: Int {
    if @has(row, at) { at >= result * 64 }
  }

  @first_words[row] & ~(subsets.block_words - 1)
}
