// The command line. This is the only module that reads files or prints.
import cli
import cores
import io
import system
import ./catalog { Catalog, Vocabulary }
import ./chance { SafeFrom, usual_safe_from }
import ./input/history_file { Year }
import ./input/program_file
import ./input/rows { GaveUp }
import ./input/sheet { BadInput }
import ./input/student_file
import ./input/wish_file
import ./plans { Length }
import ./printing { EstimatePrinter, ListPrinter }
import ./programs { DoubtfulSeats }
import ./report { Format, Layout }
import ./roster { Group }
import ./wishes { Directory }

// Estimates students' chances at university programs, and builds their application lists.
data Options {
  year: Year,  // the year that the students are applying in
  format: Format = :text,
  command: Command,
}

type Command =
  | cutoffs(programs: cli.File, history: cli.File)  // forecast every program's cutoff
  // show each student's chance at every program
  | estimates(programs: cli.File, history: cli.File, students: cli.File, EstimateOptions)
  // build each student's application list
  | lists(programs: cli.File, history: cli.File, students: cli.File, ListOptions)

data EstimateOptions {
  safe_from: SafeFrom = usual_safe_from,  // the lowest chance that can be labeled safe
}

data ListOptions {
  length: Length = 45,  // the most choices that a list may have
  wishes: cli.File?,  // the programs that students want, and those that they won't attend
  safe_from: SafeFrom = usual_safe_from,  // the lowest chance that can be labeled safe
}

EstimateOptions is cli.Cli { safe_from as "--safe-from N" }

ListOptions is cli.Cli {
  length as "--length N", wishes as "--wishes FILE", safe_from as "--safe-from N"
}

Options is cli.Cli {
  year as "--year YEAR", format as "--format", command as "COMMAND"
}

// With less input than this, starting other cores takes longer than the work.
const single_core_bytes = 16 * 1024

type Failure = bad_input(Text) | write_failed(Text)

fn read_text(file: cli.File) -> Text {
  io.read_text(file.path()) catch e { fail Failure.bad_input(e.unquoted()) }
}

fn mistake_in(file: cli.File, mistake: BadInput) -> Failure {
  :bad_input("{file.text()}:{mistake.line}: {mistake.problem}")
}

fn warn(message: Str) {
  io.print_error("chances: warning: {system.unquoted_line(message)}")
}

// What a command needs of the catalog, which is far smaller than the catalog itself.
type Outcome<T> = ready(T, Vocabulary) | bad_programs(BadInput) | bad_history(BadInput) | no_history

data Loaded<T> {
  unknown_codes: List<Text> = [],
  doubtful_seats: List<DoubtfulSeats> = [],
  outcome: Outcome<T>,
}

fn load<T: Owned>(
  programs: Str,
  history: Str,
  year: Year,
  prepare: pure fn(Catalog) -> T,
) -> Loaded<T> {
  var all = program_file.read_programs(programs) catch e {
    return Loaded { outcome: :bad_programs(e) }
  }

  unknown_codes = history_file.add_history(edit all, history, year) catch e {
    return Loaded { outcome: :bad_history(e) }
  }

  known = Catalog(all) catch _ { return Loaded { unknown_codes, outcome: :no_history } }
  doubtful_seats = known.entries.filter_map(entry => entry.program.doubtful_seats())
  Loaded { unknown_codes, doubtful_seats, outcome: :ready(prepare(known), known.vocabulary()) }
}

fn accept<T: Owned>(
  take loaded: Loaded<T>,
  programs: cli.File,
  history: cli.File,
  year: Year,
) -> (T, Vocabulary) {
  for code in loaded.unknown_codes {
    warn("{history.text()}: there's no program {code} this year")
  }

  for DoubtfulSeats { code, seats, had, years_ago } in loaded.doubtful_seats {
    warn("program {code} has {seats} seats, but had {had} in {year - years_ago}")
  }

  match take loaded.outcome {
    :ready(prepared, vocabulary) => (prepared, vocabulary)
    :bad_programs(mistake) => fail mistake_in(programs, mistake)
    :bad_history(mistake) => fail mistake_in(history, mistake)
    :no_history => fail Failure.bad_input(
      "{history.text()}: no program has a cutoff in the five years before {year}"
    )
  }
}

// Scans the students straight from the disk, beside `other_work`. `other_bytes` is the size of the
// programs' file. Fails if the file has a mistake, changes while it's read or can only be read
// once, like a pipe.
fn stream_students<T: Copy + Owned>(
  path: Path,
  other_bytes: Size,
  other_work: pure fn() -> T,
) -> (List<Group>, T) {
  stat = io.stat(path) else fail GaveUp {}
  if stat.kind is not :file { fail GaveUp {} }
  if other_bytes + stat.size < single_core_bytes { cores.at_most(1) }
  file = io.open(path)
  file.fail_if_changed(
    () => student_file.scan_students(student_file.usual_group_bytes, (start, size) => {
      var bytes = List.filled(size, u8(0))
      bytes.truncate(file.read_at(start, edit bytes) catch _ { fail GaveUp {} })
      bytes
    }, other_work)
  )
}

// For a file that `stream_students` has given up on.
fn read_whole_student_file(file: cli.File) -> List<Group> {
  text = read_text(file)
  student_file.read_students(text) catch e { fail mistake_in(file, e) }
}

// The catalog is built while the students are scanned, but its mistakes are still reported first.
fn load_with_students<T: Copy + Owned>(
  programs: cli.File,
  history: cli.File,
  students: cli.File,
  year: Year,
  prepare: pure fn(Catalog) -> T,
) -> (T, List<Group>) {
  (programs_text, history_text) = (read_text(programs), read_text(history))
  (scanned, loaded) = {
    (groups, both) = stream_students(
      students.path(),
      programs_text.size,
      () => load(programs_text, history_text, year, prepare),
    )
    (some(groups), both)
  } catch _ {
    (none, load(programs_text, history_text, year, prepare))
  }

  (prepared, vocabulary) = accept(loaded, programs, history, year)
  all = take scanned else read_whole_student_file(students)

  // A mistyped word would otherwise take programs off a list without a sign.
  for subject in vocabulary.unknown_subjects(all) {
    warn("{students.text()}: no program asks for the subject {subject}")
  }

  for field in vocabulary.unknown_interests(all) {
    warn("{students.text()}: no program is in the field {field}")
  }

  for subject in vocabulary.untaken_subjects(all) {
    warn("{programs.text()}: no student has the subject {subject}")
  }

  (prepared, all)
}

// A directory is only worth making if there are wishes to look up in it.
data WishSource { file: cli.File, directory: Directory }

fn read_wishes(edit groups: [Group], source: WishSource) {
  text = read_text(source.file)
  wish_file.add_wishes(edit groups, text, source.directory) catch e {
    fail mistake_in(source.file, e)
  }
}

fn print(bytes: [u8]) {
  io.with_stdout(add => add(bytes)) catch e {
    fail Failure.write_failed("the output is incomplete: {e.text()}")
  }
}

fn run(options: Options) {
  Options { year, format, command } = options
  match command {
    :cutoffs(programs, history) => {
      loaded = load(read_text(programs), read_text(history), year, known => Layout(known, format))
      print(accept(loaded, programs, history, year).0.cutoffs())
    }
    :estimates(programs, history, students, asked) => {
      (printer, groups) = load_with_students(
        programs,
        history,
        students,
        year,
        known => EstimatePrinter(known, format, asked.safe_from),
      )
      printer.print(groups, printing.usual_sizes, bytes => print(bytes))
    }
    :lists(programs, history, students, asked) => {
      var ((printer, wish_source), groups) = load_with_students(
        programs,
        history,
        students,
        year,
        known => (
          ListPrinter(known, format, asked.length, asked.safe_from),
          asked.wishes.map(file => WishSource { file, directory: Directory(known) }),
        ),
      )
      if wish_source is some(source) { read_wishes(edit groups, source) }
      printer.print(groups, printing.usual_sizes, bytes => print(bytes))
    }
  }
}

fn report_error(exit_code: u8, message: Str) -> u8 {
  io.report(exit_code, "chances: {system.unquoted_line(message)}")
}

fn main() -> u8 {
  options = cli.read<Options>("chances", reject_repeats: true) catch e { return cli.report(e) }
  run(options) catch failure {
    return match failure {
      :bad_input(message) => report_error(2, message)
      :write_failed(message) => report_error(3, message)
    }
  }

  0
}
