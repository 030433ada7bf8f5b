// Turns a student's distance from a cutoff into a chance of admission. It's all in integers, so
// that rounding can't put two ranks in the wrong order.
import ./ranks { Position, Rank, position, position_count }

// A percentage. No estimate is certain either way.
pub type Chance = u8 where 1 <= it <= 99

// How far the real cutoff is likely to be from the expected one: a standard deviation, in the steps
// of a Position.
pub type Spread = Int where 64 <= it < 1 << 16

// The curve is flat from four spreads away. Distances are scaled so that this is `reach`, whose
// square still fits in a 16-bit vector lane.
const spreads_in_reach = 4
const reach = 255

// One program's chance, as a function of rank. The slope scales a distance, in 65,536ths.
pub type Curve { center: Position, slope: u16 }

pub fn Curve.new(cutoff: Rank, spread: Spread) -> Curve {
  Curve { center: position(cutoff), slope: u16((reach << 16) / (spreads_in_reach * spread)) }
}

pub fn Curve.chance(self, rank: Rank) -> Chance { chance_at(@center, @slope, position(rank)) }

pub inline fn Curve.chance_from(self, student: Position) -> Chance {
  chance_at(@center, @slope, student)
}

// An S-curve that stays within three points of the normal distribution's, and needs only 16-bit
// multiplications.
inline fn chance_at(center: Position, slope: u16, student: Position) -> Chance {
  upset = tail(u16(max(center, student) - min(center, student)), slope)
  u8(if student <= center { 99 - upset } else { 1 + upset })
}

// Falls as a fourth power, from 49 at the cutoff to 0 at four spreads from it.
inline fn tail(distance: u16, slope: u16) -> u16 {
  claim result <= 49

  near = nearness(distance, slope)
  high_half(high_half(near * near, near * near), 50)
}

inline fn nearness(distance: u16, slope: u16) -> u16 {
  reach - min(high_half(distance, slope), reach)
}

inline fn high_half(a: u16, b: u16) -> u16 { u16((u32(a) * u32(b)) >> 16) }

pub proof fn better_rank_never_lowers_chance(curve: Curve, better: Rank, worse: Rank) {
  require better <= worse

  claim curve.chance(better) >= curve.chance(worse)

  ranks.positions_keep_order(better, worse)
  chance_falls(curve.center, curve.slope, position(better), position(worse))
}

proof fn chance_falls(center: Position, slope: u16, better: Position, worse: Position) {
  require better <= worse

  claim chance_at(center, slope, better) >= chance_at(center, slope, worse)

  if worse <= center {
    tail_falls(u16(center - worse), u16(center - better), slope)
  } else if center < better {
    tail_falls(u16(better - center), u16(worse - center), slope)
  }
}

proof fn tail_falls(closer: u16, further: u16, slope: u16) {
  require closer <= further

  claim tail(closer, slope) >= tail(further, slope)

  prove nearness(closer, slope) >= nearness(further, slope)
}

pub proof fn one_spread_ahead_is_not_safe(cutoff: Rank, spread: Spread, rank: Rank) {
  require position(cutoff) - position(rank) <= spread

  claim Curve(cutoff, spread).chance(rank) < lowest_safe

  curve = Curve(cutoff, spread)
  if position(rank) <= curve.center {
    distance = u16(curve.center - position(rank))

    // One spread is a quarter of the reach, where the chance is 84%.
    prove nearness(distance, curve.slope) >= 192
    prove tail(distance, curve.slope) >= 15
  }
}

pub type Label = remote | ambitious | likely | safe

pub const lowest_ambitious = 15
pub const lowest_likely = 50
pub const lowest_safe = 90

pub fn label(chance: Chance, has_history: Bool) -> Label {
  claim (result is :safe) == (chance >= 90 and has_history)

  if chance >= lowest_safe and has_history { return :safe }
  if chance >= lowest_likely { return :likely }
  if chance >= lowest_ambitious { :ambitious } else { :remote }
}

// Many programs' curves, with a list for each field so that vector loads can read them.
pub type Curves { pub readonly centers: List<Position>, pub readonly slopes: List<u16> }
  where centers.size == slopes.size

pub fn Curves.new(curves: [Curve]) -> Curves {
  claim result.holds(curves)

  Curves { centers: curves.map(curve => curve.center), slopes: curves.map(curve => curve.slope) }
}

pub spec fn Curves.holds(self, curves: [Curve]) -> Bool {
  @centers.size == curves.size
    and every at, curve in curves { @centers[at] == curve.center and @slopes[at] == curve.slope }
}

pub spec fn Curves.chance(self, at: Int, student: Position) -> Chance {
  require 0 <= at < @centers.size

  chance_at(@centers[at], @slopes[at], student)
}

// Returns a student's chance at every program.
pub fn Curves.chances(self, rank: Rank) -> List<Chance> {
  claim result.size == @centers.size
  claim every at, chance in result {
    chance == chance_at(@centers[at], @slopes[at], position(rank))
  }

  var chances = List<Chance>.filled(@centers.size, 1)
  fill_chances(@centers, @slopes, position(rank), edit chances)
  chances
}

// Returns a student's chance at each program from `start` up to `end`.
pub fn Curves.chances_between(self, start: Size, end: Size, rank: Rank) -> List<Chance> {
  require start <= end <= @centers.size
  claim result.size == end - start
  claim every at, chance in result {
    chance == chance_at(@centers[start + at], @slopes[start + at], position(rank))
  }

  var chances = List<Chance>.filled(end - start, 1)
  fill_chances(@centers[start..end], @slopes[start..end], position(rank), edit chances)
  chances
}

simd fn fill_chances(
  centers: [Position],
  slopes: [u16],
  student: Position,
  edit chances: [Chance],
) {
  require centers.size == chances.size, slopes.size == chances.size
  claim every at, chance in chances { chance == chance_at(centers[at], slopes[at], student) }

  for at in 0..chances.size { chances[at] = chance_at(centers[at], slopes[at], student) }
}

// The first position whose chance is under `level` is one of the `width` from `low` on.
spec fn is_narrowed(center: Position, slope: u16, level: Chance, low: Int, width: Int) -> Bool {
  0 <= low <= position_count
    and width >= 1
    and (low == 0 or chance_at(center, slope, i16(low - 1)) >= level)
    and (low + width > position_count or chance_at(center, slope, i16(low + width - 1)) < level)
}

proof fn narrowed_to_one(center: Position, slope: u16, level: Chance, first: Int) {
  require is_narrowed(center, slope, level, first, 1)

  claim every student: Position {
    (chance_at(center, slope, student) >= level) == (student < first)
  } by {
    if student < first {
      chance_falls(center, slope, student, i16(first - 1))
    } else {
      chance_falls(center, slope, i16(first), student)
    }
  }
}

// Returns the best position at which each program's chance is under `level`, or `position_count`
// if there's none. It's a binary search, since chances only fall.
pub simd fn Curves.first_positions_under(self, level: Chance) -> List<u16> {
  claim result.size == @centers.size
  claim every at, first in result {
    every student: Position { (@chance(at, student) >= level) == (student < first) }
  }

  (centers, slopes) = (@centers[..], @slopes[..])
  var found = List.filled(centers.size, u16(0))
  for bit in reverse 0..15 {
    invariant every at, low in found { is_narrowed(centers[at], slopes[at], level, low, 1 << bit) }

    step = u16(1) << bit
    for at in 0..found.size {
      next = min(found[at], position_count - step) + step
      is_reached = chance_at(centers[at], slopes[at], i16(max(next, 1) - 1)) >= level
      found[at] = if is_reached { next } else { found[at] }
    }
  }

  prove every at, first in found {
    every student: Position { (@chance(at, student) >= level) == (student < first) }
  } by {
    narrowed_to_one(centers[at], slopes[at], level, first)
  }

  found
}
