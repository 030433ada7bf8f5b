// Adjusts every program's past cutoffs for this year's intake, and averages them. The work is laid
// out in columns, with one vector loop for each year.
import ./programs { Program, history_years }

// What a program's past cutoffs come to at this year's intake, as ranks.
pub data Adjusted { average: F64, hardest: F64, easiest: F64 }

// Last year counts five times as much as five years ago.
pub fn weight(year_index: Int) -> Int { history_years - year_index }

// One item for each program.
type Totals { weighted_sums: List<F64>, weights: List<F64>, hardest: List<F64>, easiest: List<F64> }

// Returns an item for each program, which is none if it has no history.
pub fn adjusted_cutoffs(all: [Program]) -> List<Adjusted?> {
  claim result.size == all.size

  var totals = Totals {
    weighted_sums: List.filled(all.size, 0.0),
    weights: List.filled(all.size, 0.0),
    hardest: List.filled(all.size, F64.infinity()),
    easiest: List.filled(all.size, 0.0),
  }

  seats_now = all.map(program => F64(program.seats))
  for year in 0..history_years {
    cutoffs = all.map(program => F64(program.history[year]?.cutoff else 0))
    seats_then = all.map(program => F64(program.history[year]?.seats else 1))
    totals.add_year(F64(weight(year)), cutoffs, seats_then, seats_now)
  }

  List.filled_by(all.size, at => totals.of_program(at))
}

// A cutoff of 0 means that the program has none for this year.
simd fn Totals.add_year(
  edit self,
  year_weight: F64,
  cutoffs: [F64],
  seats_then: [F64],
  seats_now: [F64],
) {
  require seats_then.size == cutoffs.size, seats_now.size == cutoffs.size
  require @weighted_sums.size == cutoffs.size, @weights.size == cutoffs.size
  require @hardest.size == cutoffs.size, @easiest.size == cutoffs.size

  for at, cutoff in cutoffs {
    // A cutoff mostly reflects the seats in all the better programs, so a program's own intake
    // moves it only by the fourth root of the change.
    adjusted = cutoff * (seats_now[at] / seats_then[at]).sqrt().sqrt()
    @weighted_sums[at] += year_weight * adjusted
    @weights[at] += if cutoff > 0.0 { year_weight } else { 0.0 }
    @hardest[at] = if cutoff > 0.0 and adjusted < @hardest[at] { adjusted } else { @hardest[at] }
    @easiest[at] = if adjusted > @easiest[at] { adjusted } else { @easiest[at] }
  }
}

fn Totals.of_program(self, at: Int) -> Adjusted? {
  if @weights[at] == 0.0 { return none }
  Adjusted {
    average: @weighted_sums[at] / @weights[at],
    hardest: @hardest[at],
    easiest: @easiest[at],
  }
}
