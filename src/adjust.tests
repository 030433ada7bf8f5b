import ./helpers { program_with }

fn adjusted_alone(program: Program) -> Adjusted? { adjusted_cutoffs([program])[0] }

test "recent years count for more, and a gap counts for nothing" {
  expect adjusted_alone(program_with([1000, 0, 1800]))
    == Adjusted { average: 1300.0, hard_gap: 1.3, easy_gap: 1800.0 / 1300.0, swing: 1.8 }
}

test "more seats ease the cutoff, and fewer tighten it" {
  expect adjusted_alone(program_with([1000], seats: 160))?.average == 2000.0
  expect adjusted_alone(program_with([1000], seats: 5))?.average.round() == 841.0
}

expect adjusted_alone(program_with([])) is none

fn fourth_root(after: Int, before: Int) -> F64 { (F64(after) / F64(before)).sqrt().sqrt() }

fn plain_adjusted(program: Program) -> Adjusted? {
  latest = try program.history.filter_map(year => year).first()
  var cutoffs = List<F64>(), sum = 0.0, weights = 0.0
  for year, year_weight in [5.0, 4.0, 3.0, 2.0, 1.0] {
    past = program.history[year] else continue
    cutoff = F64(past.cutoff) * fourth_root(latest.seats, past.seats)
    cutoffs.push(cutoff)
    sum += year_weight * cutoff
    weights += year_weight
  }

  (hardest, easiest) = (try cutoffs.min_by(cutoff => cutoff), try cutoffs.max_by(cutoff => cutoff))
  Adjusted {
    average: sum / weights * fourth_root(program.seats, latest.seats),
    hard_gap: sum / weights / hardest,
    easy_gap: easiest / (sum / weights),
    swing: easiest / hardest,
  }
}

test "the vector loops agree with one program at a time" (all: List<Program>) {
  expect adjusted_cutoffs(all) == all.map(plain_adjusted)
}
