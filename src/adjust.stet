// Adjusts every program's past cutoffs for this year's intake, and averages them. The work is laid
// out in columns, with vector loops for each year.
import ./programs { Program, history_years }

// What a program's past cutoffs come to. Only the average depends on this year's intake, and only
// the swing counts a year when the program didn't fill.
pub data Adjusted {
  average: F64,   // As a rank.
  weight: Int,    // Of the years in the average.
  hard_gap: F64,  // The ratio of the average to the hardest cutoff.
  easy_gap: F64,  // The ratio of the easiest cutoff to the average.
  swing: F64,     // The ratio of the easiest cutoff to the hardest.
}

// Last year counts five times as much as five years ago.
fn weight(year_index: Int) -> Int { history_years - year_index }

const fewest_years_to_compare = 3

// Adjusting rounds a cutoff by a few parts in 10^16, which mustn't tip a tie over the limit.
const unfilled_ratio = 2.0 + 1e-14

// One year's cutoffs, with an item for each program. It's 0 if the program has none for that year.
type Column = List<F64>

// One item for each program.
type Totals { weighted_sums: List<F64>, weights: List<Int>, hardest: List<F64>, easiest: List<F64> }

// Returns an item for each program, which is none if it has no history.
pub fn adjusted_cutoffs(all: [Program]) -> List<Adjusted?> {
  claim result.size == all.size

  // Ratios are taken at a fixed intake, so that this year's can't move one, even by rounding.
  (seats_now, one_seat) = (all.map(program => F64(program.seats)), List.filled(all.size, 1.0))
  var at_seats_now = List<Column>(), at_one_seat = List<Column>()
  for year in 0..history_years {
    cutoffs = all.map(program => F64(program.history[year]?.cutoff else 0))
    seats_then = all.map(program => F64(program.history[year]?.seats else 1))
    at_seats_now.push(adjusted_column(cutoffs, seats_then, seats_now))
    at_one_seat.push(adjusted_column(cutoffs, seats_then, one_seat))
  }

  every_year = Totals(at_one_seat)
  for at in 0..all.size {
    year = unfilled_year(at_one_seat, at) else continue
    at_seats_now[year][at] = 0.0
    at_one_seat[year][at] = 0.0
  }

  (now, fixed) = (Totals(at_seats_now), Totals(at_one_seat))
  List.filled_by(all.size, at => {
    if now.weights[at] == 0 { return none }
    some(Adjusted {
      average: now.average(at),
      weight: now.weights[at],
      hard_gap: fixed.average(at) / fixed.hardest[at],
      easy_gap: fixed.easiest[at] / fixed.average(at),
      swing: every_year.easiest[at] / every_year.hardest[at],
    })
  })
}

// A cutoff mostly reflects the seats in all the better programs, so a program's own intake moves it
// only by the fourth root of the change.
simd fn adjusted_column(cutoffs: [F64], seats_before: [F64], seats_after: [F64]) -> Column {
  require seats_before.size == cutoffs.size, seats_after.size == cutoffs.size

  var adjusted = List.filled(cutoffs.size, 0.0)
  for at, cutoff in cutoffs {
    adjusted[at] = cutoff * (seats_after[at] / seats_before[at]).sqrt().sqrt()
  }

  adjusted
}

// A cutoff that's over twice each of the others is taken to mean that the program didn't fill.
fn unfilled_year(years: [Column], at: Size) -> Size? {
  if years.count(year => year[at] > 0.0) < fewest_years_to_compare { return none }
  easiest = try years.find_max_by(year => year[at])
  far_harder = years.count(year => years[easiest][at] > unfilled_ratio * year[at])
  if far_harder == years.size - 1 { easiest } else { none }
}

fn Totals.new(years: [Column]) -> Totals {
  size = years[0].size
  var totals = Totals {
    weighted_sums: List.filled(size, 0.0),
    weights: List.filled(size, 0),
    hardest: List.filled(size, F64.infinity()),
    easiest: List.filled(size, 0.0),
  }

  for year, cutoffs in years { totals.add_year(weight(year), cutoffs) }
  totals
}

simd fn Totals.add_year(edit self, year_weight: Int, cutoffs: [F64]) {
  require @weighted_sums.size == cutoffs.size, @weights.size == cutoffs.size
  require @hardest.size == cutoffs.size, @easiest.size == cutoffs.size

  for at, cutoff in cutoffs {
    @weighted_sums[at] += F64(year_weight) * cutoff
    @weights[at] += if cutoff > 0.0 { year_weight } else { 0 }
    @hardest[at] = if cutoff > 0.0 and cutoff < @hardest[at] { cutoff } else { @hardest[at] }
    @easiest[at] = if cutoff > @easiest[at] { cutoff } else { @easiest[at] }
  }
}

fn Totals.average(self, at: Size) -> F64 { @weighted_sums[at] / F64(@weights[at]) }
