// The ranges of chances that a list's choices are drawn from.
import ./chance { Chance, lowest_ambitious, lowest_likely }

// Both ends are included.
pub data Band { low: Chance, high: Chance }

// Each label's usual range is split in two, so that a list's choices don't all sit at its riskiest
// edge. They take turns in this order, wherever safe starts.
pub const list_bands = [
  Band { low: 70, high: 89 },
  Band { low: 30, high: lowest_likely - 1 },
  Band { low: 97, high: 99 },
  Band { low: lowest_likely, high: 69 },
  Band { low: lowest_ambitious, high: 29 },
  Band { low: 90, high: 96 },
]
