// The command line. This is the only module that reads files or prints.
import cli
import io
import system
import ./application { Length }
import ./catalog { Catalog }
import ./input { Year }
import ./printing
import ./report { Format, Layout }
import ./roster { Group }
import ./rows { GaveUp }
import ./sheet

// Estimates students' chances at university programs, and builds their application lists.
data Options {
  year: Year,  // the year that the students are applying in
  format: Format = :text,
  command: Command,
}

type Command =
  | cutoffs(programs: cli.File, history: cli.File)  // forecast every program's cutoff
  // show each student's chance at every program
  | estimates(programs: cli.File, history: cli.File, students: cli.File)
  // build each student's application list
  | lists(programs: cli.File, history: cli.File, students: cli.File, ListOptions)

data ListOptions {
  length: Length = 45,  // the most choices that a list may have
}

ListOptions is cli.Cli { length as "--length N" }

Options is cli.Cli {
  year as "--year YEAR", format as "--format", command as "COMMAND"
}

const group_bytes = 512 * 1024
const plain_group_size = 8192

type Failure = bad_input(Text) | write_failed(Text)

fn read_text(file: cli.File) -> Text {
  io.read_text(file.path()) catch e { fail Failure.bad_input(e.unquoted()) }
}

fn mistake_in(file: cli.File, mistake: sheet.BadInput) -> Failure {
  :bad_input("{file.text()}:{mistake.line}: {mistake.problem}")
}

fn warn(message: Str) {
  io.print_error("chances: warning: {system.unquoted_line(message)}")
}

fn load_catalog(programs_file: cli.File, history_file: cli.File, year: Year) -> Catalog {
  (programs_text, history_text) = (read_text(programs_file), read_text(history_file))
  var all = input.read_programs(programs_text) catch e { fail mistake_in(programs_file, e) }
  unknown = input.add_history(edit all, history_text, year) catch e {
    fail mistake_in(history_file, e)
  }

  for code in unknown {
    warn("{history_file.text()}: there's no program {code} this year")
  }

  Catalog(all) catch _ {
    fail Failure.bad_input(
      "{history_file.text()}: no program has a cutoff in the five years before {year}"
    )
  }
}

// Fails if the file has a mistake, changes while it's read or can only be read once, like a pipe.
fn scan_students(path: Path) -> List<Group> {
  if io.stat(path)?.kind is not some(:file) { fail GaveUp {} }
  file = io.open(path)
  file.fail_if_changed(() => input.scan_students(group_bytes, (start, size) => {
    var bytes = List.filled(size, u8(0))
    bytes.truncate(file.read_at(start, edit bytes) catch _ { fail GaveUp {} })
    bytes
  }))
}

fn read_students(file: cli.File) -> List<Group> {
  scan_students(file.path()) catch _ {
    text = read_text(file)
    input.scan_students(
      group_bytes,
      (start, size) => copy text.bytes[start..].first_items(size),
    ) catch _ {
      input.read_students(text, plain_group_size) catch e { fail mistake_in(file, e) }
    }
  }
}

fn load_students(file: cli.File, known: Catalog) -> List<Group> {
  all = read_students(file)

  // A mistyped word would otherwise take programs off a list without a sign.
  for subject in known.unknown_subjects(all) {
    warn("{file.text()}: no program asks for the subject {subject}")
  }

  for field in known.unknown_interests(all) {
    warn("{file.text()}: no program is in the field {field}")
  }

  all
}

fn print(bytes: [u8]) {
  io.with_stdout(add => add(bytes)) catch e {
    fail Failure.write_failed("the output is incomplete: {e.text()}")
  }
}

fn run(options: Options) {
  match options.command {
    :cutoffs(programs, history) =>
      print(Layout(load_catalog(programs, history, options.year), options.format).cutoffs())
    :estimates(programs, history, students) => {
      known = load_catalog(programs, history, options.year)
      groups = load_students(students, known)
      printing.estimates(known, groups, options.format, printing.usual_sizes, bytes => print(bytes))
    }
    :lists(programs, history, students, limits) => {
      known = load_catalog(programs, history, options.year)
      groups = load_students(students, known)
      printing.lists(
        known,
        groups,
        options.format,
        limits.length,
        printing.usual_sizes,
        bytes => print(bytes),
      )
    }
  }
}

fn report_error(exit_code: u8, message: Str) -> u8 {
  io.report(exit_code, "chances: {system.unquoted_line(message)}")
}

fn main() -> u8 {
  options = cli.read<Options>("chances") catch e { return cli.report(e) }
  run(options) catch failure {
    return match failure {
      :bad_input(message) => report_error(2, message)
      :write_failed(message) => report_error(3, message)
    }
  }

  0
}
