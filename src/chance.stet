// Turns a student's distance from a cutoff into a chance of admission. It's all in integers, so
// that rounding can't put two ranks in the wrong order.
import ./ranks { Position, Rank, position, position_count }

// A percentage. No estimate is certain either way.
pub type Chance = u8 where 1 <= it <= 99

// How far the real cutoff is likely to be from the expected one: a standard deviation, in the steps
// of a Position.
pub type Spread = Int where 64 <= it < 1 << 16

// The curve is flat from four spreads away. Distances are scaled so that this is `reach`, whose
// square still fits in a 16-bit vector lane.
const spreads_in_reach = 4
const reach = 255

// A position, or else one that's past them all.
type Limit = i16 where 0 <= it <= position_count

const highest_from_limit = 89

// One program's chance, as a function of rank. A slope scales a distance ahead of the center or
// behind it, in 65,536ths. From the limit on, the chance is held down, and nobody is safe.
pub type Curve { center: Position, slope_ahead: u16, slope_behind: u16, limit: Limit }

pub fn Curve.new(cutoff: Rank, ahead: Spread, behind: Spread, unsafe_from: Rank? = none) -> Curve {
  Curve {
    center: position(cutoff),
    slope_ahead: slope_of(ahead),
    slope_behind: slope_of(behind),
    limit: if unsafe_from is some(rank) { position(rank) } else { position_count },
  }
}

fn slope_of(spread: Spread) -> u16 { u16((reach << 16) / (spreads_in_reach * spread)) }

// This is for claims and checks. The commands find a position once, and use `chance_from`.
pub fn Curve.chance(self, rank: Rank) -> Chance { @chance_from(position(rank)) }

pub inline fn Curve.is_before_limit(self, student: Position) -> Bool { student < @limit }

// An S-curve that stays within three points of the normal distribution's, and needs only 16-bit
// multiplications.
pub inline fn Curve.chance_from(self, student: Position) -> Chance {
  slope = if student <= @center { @slope_ahead } else { @slope_behind }
  upset = tail(u16(max(@center, student) - min(@center, student)), slope)
  highest: u16 = if @is_before_limit(student) { 99 } else { highest_from_limit }
  u8(if student <= @center { min(99 - upset, highest) } else { 1 + upset })
}

// Falls as a fourth power, from 49 at the cutoff to 0 at four spreads from it.
inline fn tail(distance: u16, slope: u16) -> u16 {
  claim result <= 49

  near = nearness(distance, slope)
  high_half(high_half(near * near, near * near), 50)
}

inline fn nearness(distance: u16, slope: u16) -> u16 {
  reach - min(high_half(distance, slope), reach)
}

inline fn high_half(a: u16, b: u16) -> u16 { u16((u32(a) * u32(b)) >> 16) }

pub proof fn better_rank_never_lowers_chance(curve: Curve, better: Rank, worse: Rank) {
  require better <= worse

  claim curve.chance(better) >= curve.chance(worse)

  ranks.positions_keep_order(better, worse)
  chance_falls(curve, position(better), position(worse))
}

proof fn chance_falls(curve: Curve, better: Position, worse: Position) {
  require better <= worse

  claim curve.chance_from(better) >= curve.chance_from(worse)

  center = curve.center
  if worse <= center {
    tail_falls(u16(center - worse), u16(center - better), curve.slope_ahead)
  } else if center < better {
    tail_falls(u16(better - center), u16(worse - center), curve.slope_behind)
  }
}

// More seats ease the cutoff, and change nothing else about a curve.
pub proof fn easier_cutoff_never_lowers_chance(
  harder: Rank,
  easier: Rank,
  ahead: Spread,
  behind: Spread,
  unsafe_from: Rank?,
  rank: Rank,
) {
  require harder <= easier

  claim Curve(easier, ahead, behind, unsafe_from).chance(rank)
    >= Curve(harder, ahead, behind, unsafe_from).chance(rank)

  ranks.positions_keep_order(harder, easier)
  (low, high, student) = (position(harder), position(easier), position(rank))
  if student <= low {
    tail_falls(u16(low - student), u16(high - student), slope_of(ahead))
  } else if high < student {
    tail_falls(u16(student - high), u16(student - low), slope_of(behind))
  }
}

proof fn tail_falls(closer: u16, further: u16, slope: u16) {
  require closer <= further

  claim tail(closer, slope) >= tail(further, slope)

  prove nearness(closer, slope) >= nearness(further, slope)
}

pub type Label = remote | ambitious | likely | safe

pub const lowest_ambitious = 15
pub const lowest_likely = 50

// The lowest chance at which a program can be labeled safe.
pub type SafeFrom = Int where lowest_safe_from <= it <= highest_safe_from

pub const lowest_safe_from = 60
pub const highest_safe_from = 99
pub const usual_safe_from: SafeFrom = 90

pub fn label(chance: Chance, may_be_safe: Bool, safe_from: SafeFrom) -> Label {
  claim (result is :safe) == (chance >= safe_from and may_be_safe)
  claim (result is :likely | :safe) == (chance >= 50) and (result is :remote) == (chance < 15)

  if chance >= safe_from and may_be_safe { return :safe }
  if chance >= lowest_likely { return :likely }
  if chance >= lowest_ambitious { :ambitious } else { :remote }
}

// Many programs' curves, with a list for each field so that vector loads can read them.
pub type Curves {
  pub readonly centers: List<Position>,
  slopes_ahead: List<u16>,
  slopes_behind: List<u16>,
  limits: List<Limit>,
} where centers.size == slopes_ahead.size == slopes_behind.size == limits.size

pub fn Curves.new(curves: [Curve]) -> Curves {
  claim result.holds(curves)

  Curves {
    centers: curves.map(curve => curve.center),
    slopes_ahead: curves.map(curve => curve.slope_ahead),
    slopes_behind: curves.map(curve => curve.slope_behind),
    limits: curves.map(curve => curve.limit),
  }
}

inline fn Curves.curve(self, at: Int) -> Curve {
  require 0 <= at < @centers.size

  Curve {
    center: @centers[at],
    slope_ahead: @slopes_ahead[at],
    slope_behind: @slopes_behind[at],
    limit: @limits[at],
  }
}

pub spec fn Curves.holds(self, curves: [Curve]) -> Bool {
  @centers.size == curves.size and every at, curve in curves { @curve(at) == curve }
}

pub spec fn Curves.chance(self, at: Int, student: Position) -> Chance {
  require 0 <= at < @centers.size

  @curve(at).chance_from(student)
}

pub inline fn Curves.is_before_limit(self, at: Int, student: Position) -> Bool {
  require 0 <= at < @centers.size

  @curve(at).is_before_limit(student)
}

// Returns a student's chance at each program from `start` up to `end`.
pub simd fn Curves.chances_between(self, start: Size, end: Size, rank: Rank) -> List<Chance> {
  require start <= end <= @centers.size
  claim result.size == end - start
  claim every at, chance in result { chance == @chance(start + at, position(rank)) }

  student = position(rank)
  var chances = List<Chance>.filled(end - start, 1)
  for at in 0..chances.size { chances[at] = @curve(start + at).chance_from(student) }
  chances
}

// The first position whose chance is under `level` is one of the `width` from `low` on.
spec fn is_narrowed(curve: Curve, level: Chance, low: Int, width: Int) -> Bool {
  0 <= low <= position_count
    and width >= 1
    and (low == 0 or curve.chance_from(i16(low - 1)) >= level)
    and (low + width > position_count or curve.chance_from(i16(low + width - 1)) < level)
}

proof fn narrowed_to_one(curve: Curve, level: Chance, first: Int) {
  require is_narrowed(curve, level, first, 1)

  claim every student: Position { (curve.chance_from(student) >= level) == (student < first) } by {
    if student < first {
      chance_falls(curve, student, i16(first - 1))
    } else {
      chance_falls(curve, i16(first), student)
    }
  }
}

// Returns the best position at which each program's chance is under `level`, or `position_count`
// if there's none. It's a binary search, since chances only fall.
pub simd fn Curves.first_positions_under(self, level: Chance) -> List<u16> {
  claim result.size == @centers.size
  claim every at, first in result {
    every student: Position { (@chance(at, student) >= level) == (student < first) }
  }

  var found = List.filled(@centers.size, u16(0))
  for bit in reverse 0..15 {
    invariant every at, low in found { is_narrowed(@curve(at), level, low, 1 << bit) }

    step = u16(1) << bit
    for at in 0..found.size {
      next = min(found[at], position_count - step) + step
      is_reached = @curve(at).chance_from(i16(max(next, 1) - 1)) >= level
      found[at] = if is_reached { next } else { found[at] }
    }
  }

  prove every at, first in found {
    every student: Position { (@chance(at, student) >= level) == (student < first) }
  } by {
    narrowed_to_one(@curve(at), level, first)
  }

  found
}

// Returns the best position at which each program can't be safe, even if it has a history.
pub fn Curves.first_unsafe_positions(self, safe_from: SafeFrom) -> List<u16> {
  claim result.size == @centers.size
  claim every at, first in result {
    every student: Position {
      (@chance(at, student) >= safe_from and @is_before_limit(at, student)) == (student < first)
    }
  }

  under = @first_positions_under(u8(safe_from))
  List.filled_by(under.size, at => min(under[at], u16(@limits[at])))
}
