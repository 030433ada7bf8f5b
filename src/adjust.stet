// Adjusts every program's past cutoffs for this year's intake, and averages them. The work is laid
// out in columns, with one vector loop for each year.
import ./programs { Program, Seats, history_years }

// What a program's past cutoffs come to. Only the average depends on this year's intake.
pub data Adjusted {
  average: F64,   // As a rank.
  hard_gap: F64,  // The ratio of the average to the hardest cutoff.
  easy_gap: F64,  // The ratio of the easiest cutoff to the average.
  swing: F64,     // The ratio of the easiest cutoff to the hardest.
}

// Last year counts five times as much as five years ago.
pub fn weight(year_index: Int) -> Int { history_years - year_index }

// One item for each program.
type Totals { weighted_sums: List<F64>, weights: List<F64>, hardest: List<F64>, easiest: List<F64> }

// Returns an item for each program, which is none if it has no history.
pub fn adjusted_cutoffs(all: [Program]) -> List<Adjusted?> {
  claim result.size == all.size

  var totals = Totals {
    weighted_sums: List.filled(all.size, 0.0),
    weights: List.filled(all.size, 0.0),
    hardest: List.filled(all.size, F64.infinity()),
    easiest: List.filled(all.size, 0.0),
  }

  // The years are compared at the latest past intake, so that this year's can't move a ratio, even
  // by rounding.
  seats_last = all.map(program => F64(latest_seats(program)))
  for year in 0..history_years {
    cutoffs = all.map(program => F64(program.history[year]?.cutoff else 0))
    seats_then = all.map(program => F64(program.history[year]?.seats else 1))
    totals.add_year(F64(weight(year)), cutoffs, easings(seats_then, seats_last))
  }

  this_year = easings(seats_last, all.map(program => F64(program.seats)))
  List.filled_by(all.size, at => totals.of_program(at, this_year[at]))
}

fn latest_seats(program: Program) -> Seats {
  for year in program.history {
    if year is some(past) { return past.seats }
  }

  program.seats
}

// A cutoff mostly reflects the seats in all the better programs, so a program's own intake moves it
// only by the fourth root of the change.
simd fn easings(seats_before: [F64], seats_after: [F64]) -> List<F64> {
  require seats_after.size == seats_before.size

  var factors = List.filled(seats_before.size, 0.0)
  for at, before in seats_before { factors[at] = (seats_after[at] / before).sqrt().sqrt() }
  factors
}

// A cutoff of 0 means that the program has none for this year.
simd fn Totals.add_year(edit self, year_weight: F64, cutoffs: [F64], factors: [F64]) {
  require factors.size == cutoffs.size
  require @weighted_sums.size == cutoffs.size, @weights.size == cutoffs.size
  require @hardest.size == cutoffs.size, @easiest.size == cutoffs.size

  for at, cutoff in cutoffs {
    adjusted = cutoff * factors[at]
    @weighted_sums[at] += year_weight * adjusted
    @weights[at] += if cutoff > 0.0 { year_weight } else { 0.0 }
    @hardest[at] = if cutoff > 0.0 and adjusted < @hardest[at] { adjusted } else { @hardest[at] }
    @easiest[at] = if adjusted > @easiest[at] { adjusted } else { @easiest[at] }
  }
}

fn Totals.of_program(self, at: Int, easing: F64) -> Adjusted? {
  if @weights[at] == 0.0 { return none }
  average = @weighted_sums[at] / @weights[at]
  Adjusted {
    average: average * easing,
    hard_gap: average / @hardest[at],
    easy_gap: @easiest[at] / average,
    swing: @easiest[at] / @hardest[at],
  }
}
