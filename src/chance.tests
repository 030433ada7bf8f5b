import random

test "a student at the cutoff has an even chance" (cutoff: Rank, ahead: Spread, behind: Spread) {
  expect Curve(cutoff, ahead, behind).chance(cutoff) == 50
}

test "the chance follows the normal distribution" {
  curve = Curve(16_000, 1024, 1024)  // Each doubling of the rank is one standard deviation.
  normal = [
    (1000, 100),
    (4000, 98),
    (8000, 84),
    (11_314, 69),
    (22_627, 31),
    (32_000, 16),
    (64_000, 2),
  ]
  for (rank, percent) in normal { expect (Int(curve.chance(rank)) - percent).abs() <= 3 }
}

test "the furthest ranks get 1% and 99%" {
  expect Curve(1, 64, 64).chance(ranks.max_rank) == 1
  expect Curve(ranks.max_rank, 64, 64).chance(1) == 99
}

// The copies make the list long enough for both whole vectors and a remainder.
test "the vector loop agrees with one curve at a time" (some_curves: List<Curve>, rank: Rank) {
  curves = List.filled(11, some_curves).flat_map(copies => copies)
  expect Curves(curves).chances_between(0, curves.size, rank)
    == curves.map(curve => curve.chance(rank))
}

test "labels change at 15%, 50% and where safe starts" {
  from = each(60..100)
  expect label(14, true, from) == :remote and label(15, true, from) == :ambitious
  expect label(49, true, from) == :ambitious and label(50, true, from) == :likely
  expect label(u8(from - 1), true, from) == :likely and label(u8(from), true, from) == :safe
  expect label(99, false, from) == :likely
}

test "the search finds just where a chance falls under a level" (
  curves: [Curve; 20],
  level: Chance,
) {
  for at, first in Curves(curves).first_positions_under(level) {
    expect first == position_count or curves[at].chance_from(i16(first)) < level
    expect first == 0 or curves[at].chance_from(i16(first - 1)) >= level
  }
}

test "the limit holds a chance to 89%, and spares any rank that's 0.2% better" (seed: u64) {
  var rng = random.new(seed)
  for _ in 0..50 {
    limit = 2 + rng.below(10.pow(1 + rng.below(9)))
    curve = Curve(ranks.max_rank, 64, 64, unsafe_from: limit)
    expect curve.chance(limit) == 89 and curve.chance(limit * 998 / 1000) == 99
  }
}
