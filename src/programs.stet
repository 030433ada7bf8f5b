// What advisers know about a program.
import unicode
import ./keywords { Keyword }
import ./ranks { Rank }

// How many past years count.
pub const history_years = 5

pub type Seats = Int where it >= 1

// One year's admissions. The cutoff is the rank of the last student who got in.
pub data Admissions { cutoff: Rank, seats: Seats }

// Any one of these subjects will do.
pub data Requirement { alternatives: List<Keyword> }

pub spec fn Requirement.is_met_by(self, subjects: [Keyword]) -> Bool {
  any subject in @alternatives { subjects.has(subject) }
}

pub data Program {
  code: Text,
  university: Text,
  name: Text,
  field: Keyword,
  requirements: Frozen<List<Requirement>>,  // Many programs have the same ones.
  seats: Seats,                             // This year's intake.
  history: [Admissions?; history_years],    // Last year comes first.
}

pub fn Program.has_history(self) -> Bool { @history.any(year => year is not none) }

// Seats that are this many times as many, or as few, as before may well be mistyped.
const doubtful_change = 5

pub data DoubtfulSeats { code: Text, seats: Seats, had: Seats, years_ago: Int }

// Compares this year's seats with those of the program's latest year.
pub fn Program.doubtful_seats(self) -> DoubtfulSeats? {
  for at, year in @history {
    past = year else continue
    if max(@seats, past.seats) / doubtful_change < min(@seats, past.seats) { return none }
    return DoubtfulSeats { code: @code, seats: @seats, had: past.seats, years_ago: at + 1 }
  }

  none
}

// No two have the same code, even in another case.
pub spec fn have_distinct_codes(all: [Program]) -> Bool {
  all.all_distinct(program => unicode.name_key(program.code))
}

pub spec fn differ_only_in_history(before: [Program], after: [Program]) -> Bool {
  before.size == after.size and every at, program in after {
    identical(program, Program { ..before[at], history: program.history })
  }
}
