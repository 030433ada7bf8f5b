// Exam ranks, and the logarithmic scale on which distances between them are measured. The gap from
// rank 100 to 110 matters as much as the gap from 10,000 to 11,000.

// Rank 1 is the best. The upper limit keeps a position within 15 bits.
pub const max_rank = 2_000_000_000
pub type Rank = Int where 1 <= it <= max_rank

pub const steps_per_doubling = 1024

// A rank's base-2 logarithm, in steps of about 0.07%.
pub type Position = i16 where 0 <= it < position_count

pub const position_count = 31 * steps_per_doubling

type Step = i16 where 0 <= it < steps_per_doubling

// The logarithms of evenly spaced numbers from 1 up to 2.
const steps_within_doubling: List<Step> = List.filled_by(steps_per_doubling, step_within_doubling)

fn step_within_doubling(index: Int) -> Step {
  i16(steps_in(1.0 + F64(index) / F64(steps_per_doubling)))
}

// How far apart two ranks are, given their ratio.
pub fn steps_in(ratio: F64) -> Int {
  (ratio.log2() * F64(steps_per_doubling)).round().to_int() else panic("a ratio is positive")
}

pub fn position(rank: Rank) -> Position {
  i16(doublings(rank) * steps_per_doubling + steps_within_doubling[fraction(rank)])
}

fn doublings(rank: Rank) -> Int { rank.bit_width() - 1 }

// The ten bits that follow the rank's highest one.
fn fraction(rank: Rank) -> Int {
  ((rank * steps_per_doubling) >> doublings(rank)) - steps_per_doubling
}

pub proof fn positions_keep_order(better: Rank, worse: Rank) {
  require better <= worse

  claim position(better) <= position(worse)

  if doublings(better) == doublings(worse) { steps_keep_order(fraction(better), fraction(worse)) }
}

proof fn steps_keep_order(low: Int, high: Int) {
  require 0 <= low <= high < steps_per_doubling

  claim steps_within_doubling[low] <= steps_within_doubling[high]

  prove steps_within_doubling.is_sorted()
}
