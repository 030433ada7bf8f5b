import random
import ./helpers { program_with }

fn forecast_of(cutoffs: [Int], seats: Int = 10) -> Forecast {
  forecasts([program_with(cutoffs, seats)])[0]
}

test "a steady history gives its own cutoff and a steep curve" {
  steady = forecast_of([5000, 5000, 5000, 5000, 5000])
  expect steady.cutoff == 5000 and steady.warnings.is_empty()
  expect steady.curve.chance(4717) == 84 and steady.curve.chance(5000) == 50
}

test "a history is thin with under three years, or without last year" {
  expect forecast_of([5000, 5000]).warnings == [:thin]
  expect forecast_of([0, 5000, 5000, 5000, 5000]).warnings == [:thin]
  expect forecast_of([5000, 0, 5000, 0, 5000]).warnings.is_empty()
}

test "a history is erratic if one cutoff is over one and a half times another" {
  expect forecast_of([4000, 6000, 5000]).warnings.is_empty()
  expect forecast_of([4000, 6001, 5000]).warnings == [:erratic]
  expect forecast_of([4000, 9000]).warnings == [:thin, :erratic]
}

test "exactly one and a half times isn't erratic after a change of intake either" {
  expect forecast_of([4000, 6000, 5000], seats: each(1..40)).warnings.is_empty()
}

// The two years' seats differ by fourth powers, so that the limit falls on a whole rank.
test "a history is erratic from one place past the limit, at any intake" (seed: u64) {
  var rng = random.new(seed)
  for _ in 0..50 {
    (half, seats) = (1 + rng.below(10.pow(1 + rng.below(8))), 1 + rng.below(200))
    (hard_root, easy_root) = (1 + rng.below(5), 1 + rng.below(5))
    var program = program_with([], seats: 1 + rng.below(1000))
    hard_year = rng.below(5)
    easy_year = (hard_year + 1 + rng.below(4)) % 5
    program.history[hard_year] = programs.Admissions {
      cutoff: 2 * half * hard_root,
      seats: seats * hard_root.pow(4),
    }

    for past_limit in [-1, 0, 1] {
      program.history[easy_year] = programs.Admissions {
        cutoff: 3 * half * easy_root + past_limit,
        seats: seats * easy_root.pow(4),
      }

      expect forecasts([program])[0].warnings.has(:erratic) == (past_limit > 0)
    }
  }
}

test "a swing that a change of intake explains isn't erratic" {
  var program = program_with([1000, 1000, 1000])
  program.history[1] = programs.Admissions { cutoff: 2000, seats: 160 }
  expect forecasts([program])[0].warnings.is_empty()
}

test "a thin or erratic history makes the same lead less sure" {
  steady = forecast_of([5000, 5000, 5000, 5000, 5000]).curve.chance(4500)
  expect forecast_of([5000]).curve.chance(4500) < steady
  expect forecast_of([5000, 5000, 5000, 3500, 8000]).curve.chance(4500) < steady
}

test "a cutoff stays a rank after an extreme change of intake" {
  expect forecast_of([1], seats: 1).cutoff == 1
  expect forecast_of([max_rank], seats: Int.max_value()).cutoff == max_rank
}

test "a new program borrows its university's median cutoff, or else everyone's" {
  north = [3000, 1000, 2000, 0].map(cutoff => program_with([cutoff]))
  south = [8000, 9000].map(cutoff => Program { ..program_with([cutoff]), university: "South" })
  found = forecasts(north + south + [Program { ..program_with([]), university: "West" }])
  expect found[3].cutoff == 2000 and found[3].warnings == [:no_history]
  expect found[6].cutoff == 3000 and found[6].warnings == [:no_history]
}

// The chance is 84% one spread ahead of the cutoff. A spread is a ratio's logarithm.
fn expect_spread(found: Forecast, gap: F64, doubt: F64) {
  spread = (gap.ln().powi(2) + doubt.ln().powi(2)).sqrt()
  ahead = nearest_rank(F64(found.cutoff) / spread.exp())
  expect 83 <= found.curve.chance(ahead) <= 85
}

// It follows README.md. The cutoffs are large, so that rounding them to ranks doesn't matter.
test "a spread combines the gap to the hardest cutoff with the doubt of missing years" (seed: u64) {
  var rng = random.new(seed)
  (seats, noise) = ([10, 10, 5, 20][rng.below(4)], [1, 10_000, 200_000][rng.below(3)])
  cutoffs = List.filled_by(5, _ => if rng.below(2) == 0 { 0 } else { 100_000 + rng.below(noise) })
  lowest = cutoffs.filter(cutoff => cutoff > 0).min() else return
  known = cutoffs.filter(cutoff => cutoff > 0).sorted()
  var weight = 0
  for year, cutoff in cutoffs {
    is_unfilled = known.size >= 3 and cutoff > 2 * known[known.size - 2]
    if cutoff > 0 and not is_unfilled { weight += 5 - year }
  }

  found = forecast_of(cutoffs, seats)
  hardest = F64(lowest) * (F64(seats) / 10.0).pow(0.25)
  expect_spread(found, F64(found.cutoff) / hardest, doubt: F64(1.06).pow(15.0 / F64(weight)))
}

test "a new program's spread is wide, and wider if its university is new too" {
  north = [10_000, 15_000, 20_000, 25_000, 30_000, 0].map(cutoff => program_with([cutoff]))
  found = forecasts(north + [Program { ..program_with([]), university: "West" }])
  expect_spread(found[5], 20.0 / 15.0, doubt: 1.3)
  expect_spread(found[6], 20.0 / 15.0, doubt: 2.0)

  // It's the same on both sides.
  curve = found[each(5, 6)].curve
  expect curve.chance(10_000) + curve.chance(40_000) == 100
}

test "raising a cutoff to the seats changes no spread" {
  var program = program_with([], seats: 10_000)
  for year, cutoff in [9000, 9000, 9000, 9000, 6000] {
    program.history[year] = programs.Admissions { cutoff, seats: 10_000 }
  }

  raised = forecasts([program])[0]
  expect raised.cutoff == 10_000
  expect_spread(raised, 8800.0 / 6000.0, doubt: 1.06)
}

test "a new program takes its quartile from raised cutoffs, and keeps that spread when raised" {
  north = [15_000, 15_000, 20_000, 25_000, 30_000].map(seats => program_with([10], seats))
  found = forecasts(north + [program_with([]), program_with([], seats: 90_000)])
  expect found[5].cutoff == 20_000 and found[6].cutoff == 90_000
  expect_spread(found[each(5, 6)], 20.0 / 15.0, doubt: 1.3)
}

test "a university is the same however it's spelled" {
  all = [
    (1000, "North"),
    (2000, "NORTH"),
    (3000, "north"),
    (9000, "South"),
    (9500, "South"),
    (0, "NoRTH"),
  ].map(((cutoff, university)) => Program { ..program_with([cutoff]), university })
  expect forecasts(all)[5].cutoff == 2000
}

expect forecasts([program_with([])]) fails NoHistory {}
expect forecasts([]) fails NoHistory {}

test "missing a past cutoff by one place is never safe" (program: Program) {
  for admissions in program.history {
    past = admissions else continue
    expect forecasts([program])[0].curve.chance(min(past.cutoff + 1, max_rank)) < 90
  }
}

// It has from one to `digits` digits, and short ones are as common as long ones.
fn drawn_number(edit rng: random.Rng, digits: Int) -> Int {
  1 + rng.below(10.pow(1 + rng.below(digits)))
}

// Its history may be steady, noisy or missing, and may have odd years and changes of intake.
fn drawn_program(edit rng: random.Rng) -> Program {
  (level, seats) = (drawn_number(edit rng, 9), drawn_number(edit rng, 3))
  (noise, gap_percent) = ([0, 10, 100][rng.below(3)], [0, 0, 30, 70, 100][rng.below(5)])
  var program = program_with([], seats: drawn_number(edit rng, 4))
  for year in 0..5 {
    if rng.below(100) < gap_percent { continue }
    usual = level + rng.below(1 + level * noise / 100)
    program.history[year] = programs.Admissions {
      cutoff: if rng.below(6) == 0 { drawn_number(edit rng, 9) } else { usual },
      seats: if rng.below(4) == 0 { drawn_number(edit rng, 3) } else { seats },
    }
  }

  Program { ..program, university: ["North", "South", "West"][rng.below(3)] }
}

// It covers every rank, by finding where each curve falls under each percentage.
fn expect_no_lower_chance(program: Program, others: [Program], more_seats: Int) {
  intakes = [program, Program { ..program, seats: more_seats }]
  curves =
    chance.Curves(intakes.map(each => forecasts([each, program_with([5000])] + others)[0].curve))

  for level in 1..=99 {
    firsts = curves.first_positions_under(u8(level))
    expect firsts[0] <= firsts[1]
  }
}

test "more seats at a program never lower any rank's chance there" (seed: u64) {
  var rng = random.new(seed)
  (program, others) = (drawn_program(edit rng), List.filled_by(4, _ => drawn_program(edit rng)))
  for added in [1, drawn_number(edit rng, 3), drawn_number(edit rng, 18)] {
    expect_no_lower_chance(program, others, program.seats + added)
  }
}

test "nor do they at the furthest cutoffs and intakes" (program: Program, seats: programs.Seats) {
  fewer = Program { ..program, seats: min(program.seats, seats) }
  expect_no_lower_chance(fewer, [], max(program.seats, seats))
}

// The spreads are in doublings of the rank.
data PlainForecast { cutoff: F64, spread_ahead: F64, spread_behind: F64 }

// It follows README.md. It's none if the program has no history.
fn plain_forecast(program: Program) -> PlainForecast? {
  var years = List<(F64, F64)>()  // Each has a weight and an adjusted cutoff.
  for ago, admissions in program.history {
    past = admissions else continue
    years.push((F64(5 - ago), F64(past.cutoff) * (F64(program.seats) / F64(past.seats)).pow(0.25)))
  }

  years.sort_by(year => -year.1)
  if years.size >= 3 and years[0].1 > 2.000_000_000_001 * years[1].1 { _ = years.remove(0) }
  (hardest, easiest) = (try years.min_by(year => year.1), try years.max_by(year => year.1))
  weight = years.sum(year => year.0)
  average = years.sum(year => year.0 * year.1) / weight
  (to_hardest, to_easiest) = ((average / hardest.1).log2(), (easiest.1 / average).log2())
  doubt = F64(1.06).log2() * 15.0 / weight
  PlainForecast {
    cutoff: min(max(average, F64(program.seats)), F64(max_rank)),
    spread_ahead: to_hardest.hypot(doubt),
    spread_behind: min(to_hardest, to_easiest).hypot(doubt),
  }
}

// It's none if that's beyond the best or the worst rank.
fn Forecast.chance_past_cutoff(self, doublings: F64) -> Int? {
  steps = try (doublings * F64(ranks.steps_per_doubling)).round().to_int()
  Int(@curve.chance_from(try ranks.Position.of(position(@cutoff) + steps)))
}

test "the cutoff and the spread on each side of it match a plain model" (seed: u64) {
  var rng = random.new(seed)
  for _ in 0..20 {
    program = drawn_program(edit rng)
    expected = plain_forecast(program) else continue
    found = forecasts([program])[0]
    expect (F64(found.cutoff) - expected.cutoff).abs() <= 0.501
    if found.chance_past_cutoff(-expected.spread_ahead) is some(ahead) { expect 83 <= ahead <= 85 }
    if found.chance_past_cutoff(expected.spread_behind) is some(behind) {
      expect 15 <= behind <= 17
    }
  }
}

test "a rank far behind every adjusted cutoff gets 1%, however hard the hardest was" (hard: Rank) {
  var cutoffs = [10_000; 5]
  cutoffs[each(0..5)] = min(hard, 10_000)
  expect forecast_of(cutoffs).curve.chance(60_000) == 1
}

fn Forecast.is_estimated_as(self, other: Forecast) -> Bool {
  @cutoff == other.cutoff
    and [-1.0, -0.3, -0.1, 0.1, 0.3, 1.0].all(
      doublings => @chance_past_cutoff(doublings).map(percent => min(percent, 89))
        == other.chance_past_cutoff(doublings).map(percent => min(percent, 89))
    )
}

// The odd year's seats differ by a fourth power, so that the limit falls on a whole rank. The
// cutoffs are large, so that raising them to the seats can't hide a difference.
test "from one place past twice the others, a year counts as missing, at any intake" (seed: u64) {
  var rng = random.new(seed)
  for _ in 0..20 {
    (unit, seats) = (200_000 + drawn_number(edit rng, 7), 1 + rng.below(200))
    (root, odd_root) = (1 + rng.below(5), 1 + rng.below(5))
    var without = program_with([], seats: [seats * root.pow(4), 1 + rng.below(1000)][rng.below(2)])
    var years = [0, 1, 2, 3, 4]
    rng.shuffle(edit years)
    for at, year in years[1..3 + rng.below(3)] {
      cutoff = unit * root - if at == 0 { 0 } else { rng.below(unit / 2) }
      without.history[year] = programs.Admissions { cutoff, seats: seats * root.pow(4) }
    }

    for past_limit in [-1, 0, 1, drawn_number(edit rng, 9)] {
      var program = copy without
      program.history[years[0]] = programs.Admissions {
        cutoff: 2 * unit * odd_root + past_limit,
        seats: seats * odd_root.pow(4),
      }

      found = forecasts([program, without])
      expect found[0].is_estimated_as(found[1]) == (past_limit > 0)
      expect found[0].warnings.has(:erratic)
    }
  }
}

test "a year that's left out doesn't make a history thin, or reach a new program" {
  found = forecasts([program_with([30_000, 5000, 5000]), program_with([])])
  expect found[0].warnings == [:erratic] and found[1].cutoff == 5000
}
