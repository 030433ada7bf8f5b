import ./catalog { Catalog }
import ./helpers { program_with }
import ./plain
import ./programs { Program }
import ./seasons { odd_names }

fn lines_in(table: Table) -> List<Text> {
  [table.heading]
    + List.filled_by(table.lines.count(), at => table.lines.between(at, at + 1).utf8_lossy())
}

test "each odd name is laid out as the libraries would, beside narrower and wider ordinary ones" {
  cutoffs = each([7, 7, 7], [7, 0, 0], [2_000_000_000, 7, 0])
  for name in odd_names {
    odd = Program { ..program_with(cutoffs), code: name, university: name, name }
    entries = Catalog([odd, Program { ..program_with([50]), university: "北方大学 North" }]).entries
    rows = [headings] + entries.map(cells)
    expect lines_in(as_text(entries)) == plain.table_lines(rows, :text)
    expect lines_in(as_csv(entries)) == plain.table_lines(rows, :csv)
  }
}
