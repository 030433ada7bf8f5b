// All the programs with their forecasts, prepared once for every student.
import ./forecast { Forecast }
import ./programs { Program }

pub data Entry { program: Program, forecast: Forecast }

// The most selective program comes first.
pub type Catalog { pub readonly entries: List<Entry> }

pub fn Catalog.new(all: [Program]) -> Catalog {
  forecasts = forecast.forecasts(all)
  var entries = List.filled_by(all.size, at => Entry { program: all[at], forecast: forecasts[at] })
  entries.sort_by(entry => (entry.forecast.cutoff, entry.program.code[..]))
  Catalog { entries }
}
