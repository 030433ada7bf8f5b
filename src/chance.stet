// Turns a student's distance from a cutoff into a chance of admission. It's all in integers, so
// that rounding can't put two ranks in the wrong order.
import ./ranks { Position, Rank, position }

// A percentage. No estimate is certain either way.
pub type Chance = u8 where 1 <= it <= 99

// How far the real cutoff is likely to be from the expected one: a standard deviation, in the steps
// of a Position.
pub type Spread = Int where 64 <= it < 1 << 16

// The curve is flat from four spreads away. Distances are scaled so that this is `reach`.
const spreads_in_reach = 4
const reach = 1024
const slope_bits = 12

type Slope = i16 where 1 <= it <= 1 << 14

// One program's chance, as a function of rank.
pub type Curve { center: Position, slope: Slope }

pub fn Curve.new(cutoff: Rank, spread: Spread) -> Curve {
  Curve {
    center: position(cutoff),
    slope: i16((reach << slope_bits) / (spreads_in_reach * spread)),
  }
}

pub fn Curve.chance(self, rank: Rank) -> Chance { chance_at(@center, @slope, position(rank)) }

// An S-curve that stays within three points of the normal distribution's, and needs only
// multiplications and shifts.
inline fn chance_at(center: Position, slope: Slope, student: Position) -> Chance {
  lead = i32(center) - i32(student)
  upset = tail(nearness(max(lead, -lead), slope))
  u8(if lead >= 0 { 99 - upset } else { 1 + upset })
}

// Falls from `reach` at the cutoff to 0 at four spreads from it.
inline fn nearness(distance: i32, slope: Slope) -> i32 {
  require 0 <= distance < 1 << 15

  reach - min((distance * i32(slope)) >> slope_bits, reach)
}

// Returns 49 * (near / reach)^4, rounded.
inline fn tail(near: i32) -> i32 {
  require 0 <= near <= reach

  squared = (near * near) >> 8
  (squared * squared * 49 + (1 << 23)) >> 24
}

pub proof fn better_rank_never_lowers_chance(curve: Curve, better: Rank, worse: Rank) {
  require better <= worse

  claim curve.chance(better) >= curve.chance(worse)

  ranks.positions_keep_order(better, worse)
  chance_falls(curve.center, curve.slope, position(better), position(worse))
}

proof fn chance_falls(center: Position, slope: Slope, better: Position, worse: Position) {
  require better <= worse

  claim chance_at(center, slope, better) >= chance_at(center, slope, worse)

  if worse <= center {
    tail_falls(i32(center - worse), i32(center - better), slope)
  } else if center < better {
    tail_falls(i32(better - center), i32(worse - center), slope)
  }
}

proof fn tail_falls(closer: i32, further: i32, slope: Slope) {
  require 0 <= closer <= further < 1 << 15

  claim tail(nearness(closer, slope)) >= tail(nearness(further, slope))

  prove nearness(closer, slope) >= nearness(further, slope)
}
