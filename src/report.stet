// Lays out the results.
import unicode
import ./catalog { Catalog, Entry }

const program_headings: List<Text> = ["cutoff", "code", "university", "name", "warnings"]

fn program_cells(entry: Entry) -> List<Text> {
  [
    "{entry.forecast.cutoff}",
    entry.program.code,
    entry.program.university,
    entry.program.name,
    entry.forecast.warnings.map(warning => warning.text).join("; "),
  ]
}

// Every program's expected cutoff, under a line of headings.
pub fn cutoffs(known: Catalog) -> Text {
  unicode.format_table([program_headings] + known.entries.map(program_cells), [:right])
}
