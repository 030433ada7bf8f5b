import ./input/student_file
import ./plain
import ./seasons { Season }

type Page { bytes: List<u8> = [] }

fn Page.add(edit self, more: [u8]) { @bytes.extend(more) }
fn Page.take_text(edit self) -> Text { @bytes.take().utf8_lossy() }

locked port Printed = Page { add, take_text }

test "the sizes make no difference to what's printed" (
  seed: u64,
  format: Format,
  safe_from: SafeFrom,
) with Printed = Page {} {
  set_time_limit(120s)
  season = Season(seed, program_count: 150, student_count: 9)
  (known, groups, all) = (
    season.catalog(),
    student_file.plain_read_students(season.students, 4),
    plain.read_students(season.students),
  )
  (expected_estimates, expected_lists) =
    (plain.estimates(known, all, format, safe_from), plain.lists(known, all, format, 12, safe_from))
  for sizes in [
    Sizes { piece_bytes: 1, plan_choices: 1000 },
    Sizes { piece_bytes: 12_000, plan_choices: 42 },
    Sizes { piece_bytes: 80_000, plan_choices: 1 },
  ] {
    EstimatePrinter(known, format, safe_from).print(groups, sizes, bytes => Printed.add(bytes))
    expect Printed.take_text() == expected_estimates
    ListPrinter(known, format, 12, safe_from).print(groups, sizes, bytes => Printed.add(bytes))
    expect Printed.take_text() == expected_lists
  }
}

test "lists with wishes have a plain version's warnings, whatever the sizes" (
  seed: u64,
  program_count: u8,
  format: Format,
  safe_from: SafeFrom,
) with Printed = Page {} {
  set_time_limit(120s)
  season = Season(seed, 1 + Int(program_count) / 4, student_count: 20).with_wishes(seed)
  (known, all) = (season.catalog(), plain.students_of(season))
  for (length, sizes) in [(2, Sizes { piece_bytes: 1, plan_choices: 12 }), (12, usual_sizes)] {
    ListPrinter(known, format, length, safe_from)
      .print(season.groups(known, 7), sizes, bytes => Printed.add(bytes))
    expect Printed.take_text() == plain.lists(known, all, format, length, safe_from)
  }
}

// The cores print one batch while they plan the next, and pass plans and buffers between them.
test "each student is printed once and in order, however the cores interleave"
    with Printed = Page {} {
  set_time_limit(120s)
  season = Season(7, program_count: 8, student_count: 11)
  (known, groups) = (season.catalog(), student_file.plain_read_students(season.students, 5))
  (printer, sizes) = (ListPrinter(known, :csv, 3, 90), Sizes { piece_bytes: 1, plan_choices: 10 })
  simulate(only: [], () => printer.print(groups, sizes, bytes => Printed.add(bytes)))
  expect Printed.take_text()
    == plain.lists(known, plain.read_students(season.students), :csv, 3, 90)
}
