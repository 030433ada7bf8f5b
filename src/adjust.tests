import ./helpers { program_with }

fn adjusted_alone(program: Program) -> Adjusted? { adjusted_cutoffs([program])[0] }

test "recent years count for more, and a gap counts for nothing" {
  var program = program_with([], seats: 16)  // Its fourth root is exact.
  program.history[0] = programs.Admissions { cutoff: 1000, seats: 16 }
  program.history[2] = programs.Admissions { cutoff: 1800, seats: 16 }
  expect adjusted_alone(program)
    == Adjusted { average: 1300.0, weight: 8, hard_gap: 1.3, easy_gap: 18.0 / 13.0, swing: 1.8 }
}

test "more seats ease the cutoff, and fewer tighten it" {
  expect adjusted_alone(program_with([1000], seats: 160))?.average == 2000.0
  expect adjusted_alone(program_with([1000], seats: 5))?.average.round() == 841.0
}

expect adjusted_alone(program_with([])) is none

data Year { weight: Int, now: F64, fixed: F64 }

fn plain_adjusted(program: Program) -> Adjusted? {
  var all = List<Year>()
  for year, year_weight in [5, 4, 3, 2, 1] {
    past = program.history[year] else continue
    all.push(Year {
      weight: year_weight,
      now: F64(past.cutoff) * (F64(program.seats) / F64(past.seats)).sqrt().sqrt(),
      fixed: F64(past.cutoff) * (1.0 / F64(past.seats)).sqrt().sqrt(),
    })
  }

  if all.is_empty() { return none }
  sorted = all.sorted_by(year => year.fixed).map(year => year.fixed)
  (hardest, easiest) = (sorted[0], sorted[sorted.size - 1])
  is_unfilled = all.size >= 3 and easiest > (2.0 + 1e-14) * sorted[sorted.size - 2]
  kept = all.filter(year => not (is_unfilled and year.fixed == easiest))
  weights = kept.sum(year => year.weight)
  average = kept.sum(year => F64(year.weight) * year.fixed) / F64(weights)
  Adjusted {
    average: kept.sum(year => F64(year.weight) * year.now) / F64(weights),
    weight: weights,
    hard_gap: average / hardest,
    easy_gap: sorted[kept.size - 1] / average,
    swing: easiest / hardest,
  }
}

test "the vector loops agree with one program at a time" (all: List<Program>) {
  expect adjusted_cutoffs(all) == all.map(plain_adjusted)
}
