// Forecasts each program's cutoff, and how far off that may be.
import unicode
import ./adjust { Adjusted }
import ./chance { Curve, Spread }
import ./programs { Program }
import ./ranks { Rank, max_rank, position, steps_in }

pub table Warning | text: Str {
  no_history      | "no history"
  thin            | "thin history"
  erratic         | "erratic history"
}

pub data Forecast { cutoff: Rank, curve: Curve, warnings: List<Warning> }

// A rank that's sure of a seat has at least an even chance. Even one that only just got in, in some
// past year, falls short of safe.
pub spec fn Forecast.respects(self, program: Program) -> Bool {
  @curve.chance(min(program.seats, max_rank)) >= 50 and every year in program.history {
    if year is some(past) {
      @curve.chance(past.cutoff) < 90 and not @curve.is_before_limit(position(past.cutoff))
    }
  }
}

// With no past cutoffs at all, there's nothing to forecast from.
pub data NoHistory {}

// What's unknown even if every past cutoff agrees, in the steps of a Position.
type Doubt = Int where 64 <= it <= 2048

const doubt_of_full_history = 86      // 6%
const doubt_of_new_program = 388      // 30%
const doubt_of_new_university = 1024  // A factor of two.

const full_weight = 15
const enough_years = 3

// Adjusting rounds a cutoff by a few parts in 10^16, which mustn't tip a tie over the limit.
const erratic_ratio = 1.5 + 1e-14

// Returns a forecast for each program, in the same order.
pub fn forecasts(all: [Program]) -> List<Forecast> {
  claim succeeds == any program in all { program.has_history() }
  claim if succeeds { result.size == all.size }
  claim if succeeds {
    every at, program in all { result[at].respects(program) }
  }

  if not all.any(program => program.has_history()) { fail NoHistory {} }
  adjusted = adjust.adjusted_cutoffs(all)
  peers = Peers(all, adjusted)
  var found = List<Forecast>()
  for at, program in all {
    if program.has_history() {
      own = adjusted[at] else panic("a program with a history has adjusted cutoffs")
      found.push(from_history(program, own))
    } else {
      found.push(peers.forecast(program))
    }
  }

  found
}

fn from_history(program: Program, adjusted: Adjusted) -> Forecast {
  claim result.respects(program)

  // New seats may not ease the cutoff at all, so it's the actual ones that limit who is safe.
  var hardest = max_rank
  for year in program.history {
    if year is some(past) { hardest = min(hardest, past.cutoff) }
  }

  var warnings = List<Warning>()
  if is_thin(program) { warnings.push(:thin) }
  if adjusted.swing > erratic_ratio { warnings.push(:erratic) }

  cutoff = raised_to_seats(nearest_rank(adjusted.average), program)
  doubt = doubt_of_full_history * full_weight / adjusted.weight
  ahead = spread(steps_in(adjusted.hard_gap), doubt)

  // A very hard year is no sign that the cutoff could be as far off the other way.
  behind = min(ahead, spread(steps_in(adjusted.easy_gap), doubt))
  curve = Curve(cutoff, ahead, behind, unsafe_from: hardest)
  proof ranks.positions_keep_order(min(program.seats, max_rank), cutoff)
  prove every year in program.history {
    if year is some(past) { not curve.is_before_limit(position(past.cutoff)) }
  } by {
    if year is some(past) { ranks.positions_keep_order(hardest, past.cutoff) }
  }

  Forecast { cutoff, curve, warnings }
}

fn is_thin(program: Program) -> Bool {
  program.history.count(year => year is not none) < enough_years or program.history[0] is none
}

// A cut in intake can push a cutoff past rank 1, which still means that only the best get in.
fn nearest_rank(cutoff: F64) -> Rank { cutoff.round().to_int_clamped(1, max_rank) }

// With 60 seats, the best 60 students can all get in.
fn raised_to_seats(cutoff: Rank, program: Program) -> Rank {
  max(cutoff, min(program.seats, max_rank))
}

fn spread(gap: Int, doubt: Doubt) -> Spread { (gap * gap + doubt * doubt).isqrt() }

// The expected cutoffs of the programs that have a history, hardest first.
type Peers { by_university: Map<Text, List<Rank>>, everywhere: List<Rank> }

fn Peers.new(all: [Program], adjusted: [Adjusted?]) -> Peers {
  var peers = Peers { by_university: Map(), everywhere: [] }
  var by_spelling = Map<Text, List<Rank>>()
  for at, program in all {
    own = adjusted[at] else continue
    cutoff = raised_to_seats(nearest_rank(own.average), program)
    by_spelling.get_or_insert(program.university, []).push(cutoff)
    peers.everywhere.push(cutoff)
  }

  // There are far fewer spellings than programs, and a key takes a while to work out.
  for spelling, cutoffs in by_spelling {
    peers.by_university.get_or_insert(unicode.name_key(spelling), []).extend(cutoffs)
  }

  for _, edit cutoffs in peers.by_university { cutoffs.sort() }
  peers.everywhere.sort_by_int(cutoff => cutoff)
  peers
}

// A program with no history is taken to be a typical one of its university, or else of them all.
fn Peers.forecast(self, program: Program) -> Forecast {
  if @by_university.get(unicode.name_key(program.university)) is some(cutoffs) {
    return typical_of(program, cutoffs, doubt_of_new_program)
  }

  typical_of(program, @everywhere, doubt_of_new_university)
}

fn typical_of(program: Program, sorted_cutoffs: [Rank], doubt: Doubt) -> Forecast {
  claim if not program.has_history() { result.respects(program) }

  last = sorted_cutoffs.size - 1
  (median, quartile) = (sorted_cutoffs[last / 2], sorted_cutoffs[last / 4])
  cutoff = raised_to_seats(median, program)
  proof ranks.positions_keep_order(min(program.seats, max_rank), cutoff)
  both_sides = spread(Int(position(median)) - position(quartile), doubt)
  Forecast { cutoff, curve: Curve(cutoff, both_sides, both_sides), warnings: [:no_history] }
}
