// Ranges of chances, and a vector search for the programs that fall in one.
import masks
import ./chance { Chance, SafeFrom, lowest_ambitious, lowest_likely }

// Both ends are included.
pub data Band { low: Chance, high: Chance }

pub inline fn Band.has(self, estimate: Chance) -> Bool { (@low <= estimate) & (estimate <= @high) }

pub fn safe_band(safe_from: SafeFrom) -> Band { Band { low: u8(safe_from), high: 99 } }

// Each label's usual range is split in two, so that a list's choices don't all sit at its riskiest
// edge. They take turns in this order, wherever safe starts.
pub const list_bands = [
  Band { low: 70, high: 89 },
  Band { low: 30, high: lowest_likely - 1 },
  Band { low: 97, high: 99 },
  Band { low: lowest_likely, high: 69 },
  Band { low: lowest_ambitious, high: 29 },
  Band { low: 90, high: 96 },
]

// Returns the first index, from `start` on, whose chance is in the band, or else the list's size.
pub simd fn Band.find(self, chances: [Chance], start: Size) -> Size {
  require start <= chances.size
  claim start <= result <= chances.size
  claim result == chances.size or @has(chances[result])
  claim every at in start..result { not @has(chances[at]) }

  var at = start
  while at + 32 <= chances.size {
    found = masks.bitmask_x32(lane => @has(chances[at + lane]))
    if found != 0 { return at + masks.first_set_bit(found) }
    at += 32
  }

  while at < chances.size and not @has(chances[at]) { at += 1 }
  at
}
