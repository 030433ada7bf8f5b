// Keeps the set of programs in each band of chances, while going from the best rank to the worst.
// A program leaves each band only once, so that's far less work than finding them for each student.
import ./bands { list_bands }
import ./chance { Chance, Curves }
import ./ranks { Position, position_count }
import ./subsets

pub const band_count = 6

// Each set is followed by this many empty words, so that a search can read past its end.
pub const spare_words = 32

// Row `band` has the programs whose chance is in that band or higher, and one more row is empty.
const empty_row = band_count
const rows_above: List<Size> = list_bands.map(band => row_from(band.high + 1))

fn row_from(chance: u8) -> Size {
  list_bands.find_where(band => band.low == chance) else empty_row
}

// When each program drops out of each row.
pub type Timetable {
  program_count: Size,
  drops: List<u32>,       // Bits of a Sweep's rows, in order of position.
  drops_upto: List<u32>,  // How many of them happen at each position or before it.
}

pub fn row_size(program_count: Size) -> Size { subsets.word_count(program_count) + spare_words }

pub fn Timetable.new(curves: Curves) -> Timetable {
  program_count = curves.centers.size
  positions_by_row = list_bands.map(band => curves.first_positions_under(band.low))

  // This is a counting sort. Each position's start moves up to its end as its drops are placed.
  var next = List.filled(position_count + 2, u32(0))
  for positions in positions_by_row {
    for position in positions { next[Int(position) + 1] += 1 }
  }

  for position in 1..next.size { next[position] += next[position - 1] }
  var drops = List.filled(band_count * program_count, u32(0))
  for row, positions in positions_by_row {
    first_bit = row * row_size(program_count) * 64
    for at, position in positions {
      drops[next[position]] = u32(first_bit + at)
      next[position] += 1
    }
  }

  Timetable { program_count, drops, drops_upto: next }
}

pub type Sweep {
  timetable: read Timetable,
  drops_done: Size = 0,
  row_size: Size,
  rows: List<u64>,

  // The words before these are empty in each row.
  pub readonly first_words: [Size; band_count] = [0; band_count],
}

// It has to be moved to a position before it's used.
pub fn Sweep.new(timetable: Timetable) -> Sweep {
  var row = subsets.words_where(timetable.program_count, _ => true)
  row.grow_by(spare_words, 0)
  var rows = row.repeat(band_count)
  rows.grow_by(row.size, 0)
  Sweep { timetable, row_size: row.size, rows }
}

// It can't go back to a better position.
pub inline fn Sweep.move_to(edit self, position: Position) {
  drops = @timetable.drops[@drops_done..@timetable.drops_upto[position]]
  edit rows = @rows[..]
  for bit in drops { subsets.remove(edit rows, bit) }
  @drops_done += drops.size
  for row in 0..band_count {
    while rows[row * @row_size + @first_words[row]] == 0
        and @first_words[row] < @row_size - spare_words {
      @first_words[row] += 1
    }
  }
}

// The programs whose chance is in one of `list_bands`, or higher.
pub inline fn Sweep.reaching(self, band: Size) -> [u64] { @rows.chunk(band, @row_size) }

// The programs whose chance is higher than any in the band.
pub inline fn Sweep.above(self, band: Size) -> [u64] { @reaching(rows_above[band]) }
