// All the programs with their forecasts, prepared once for every student.
import ./chance { Chance, Curves, Label }
import ./forecast { Forecast }
import ./programs { Program }
import ./ranks { Rank }

pub data Entry { program: Program, forecast: Forecast }

pub fn Entry.label(self, estimate: Chance) -> Label {
  claim (result is :safe) == (estimate >= 90 and any year in @program.history { year is not none })

  chance.label(estimate, @program.has_history())
}

// The most selective program comes first.
pub type Catalog { pub readonly entries: List<Entry>, curves: Curves }
  claim @curves.holds(@entries.map(entry => entry.forecast.curve))

pub fn Catalog.new(all: [Program]) -> Catalog {
  forecasts = forecast.forecasts(all)
  var entries = List.filled_by(all.size, at => Entry { program: all[at], forecast: forecasts[at] })
  entries.sort_by(entry => (entry.forecast.cutoff, entry.program.code[..]))
  curves = Curves(entries.map(entry => entry.forecast.curve))
  Catalog { entries, curves }
}

// Returns the chance at each entry, whatever subjects it requires.
pub fn Catalog.chances(self, rank: Rank) -> List<Chance> {
  claim result.size == @entries.size
  claim every at, entry in @entries { result[at] == entry.forecast.curve.chance(rank) }

  @curves.chances(rank)
}
