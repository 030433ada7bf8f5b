// Compares each command's whole output with a plain version's, on drawn seasons.
import server/scenarios { run_command }
import ../chance { SafeFrom }
import ../plain
import ../plans { Length }
import ../report { Format }
import ../seasons { Season }
import ./tool { with_tool, write_season }

// `--wishes` and `--safe-from` are only given if there are any.
fn expect_plain_output(
  season: Season,
  format: Format,
  length: Length,
  safe_from: SafeFrom? = none,
) {
  (known, all) = (season.catalog(), plain.students_of(season))
  options = "--year 2027 --format {format.name}"
  safe_option = safe_from.map(from => " --safe-from {from}") else ""
  list_options = " --length {length}{if season.has_wishes() { " --wishes w" } else { "" }}"
  with_tool(() => {
    write_season(season)
    expect run_command("cutoffs p h {options}").stdout == plain.cutoffs(known, format)
    expect run_command("estimates p h s {options}{safe_option}").stdout
      == plain.estimates(known, all, format, safe_from else 90)
    expect run_command("lists p h s {options}{safe_option}{list_options}").stdout
      == plain.lists(known, all, format, length, safe_from else 90)
  })
}

test "each command prints what a plain version does" (
  seed: u64,
  program_count: u8,
  format: Format,
  length: Length,
) with scenarios {
  set_time_limit(120s)
  expect_plain_output(Season(seed, 1 + Int(program_count), student_count: 8), format, length)
}

test "lists with wishes are what a plain version prints" (
  seed: u64,
  program_count: u8,
  format: Format,
  length: Length,
) with scenarios {
  set_time_limit(120s)
  season = Season(seed, 1 + Int(program_count), student_count: 8).with_wishes(seed)
  expect_plain_output(season, format, length)
}

test "with --safe-from, both commands print what a plain version does" (
  seed: u64,
  program_count: u8,
  format: Format,
  length: Length,
  safe_from: SafeFrom,
) with scenarios {
  set_time_limit(120s)
  season = Season(seed, 1 + Int(program_count), student_count: 8).with_wishes(seed)
  expect_plain_output(season, format, length, safe_from)
}
