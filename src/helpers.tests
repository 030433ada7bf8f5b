import ./programs { Admissions, Program, Seats, history_years }

// A program that had 10 seats in each past year. Last year's cutoff is first, and 0 marks a gap.
pub fn program_with(cutoffs: [Int], seats: Seats = 10) -> Program {
  var history: [Admissions?; history_years] = [none; history_years]
  for year, cutoff in cutoffs {
    if cutoff != 0 { history[year] = Admissions { cutoff, seats: 10 } }
  }

  Program {
    code: "A1",
    university: "North",
    name: "Law",
    field: "law",
    requirements: Frozen.of([]),
    seats,
    history,
  }
}
