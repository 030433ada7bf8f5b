// Runs the real main on a simulated machine, for the tests in this folder and in main.tests. The
// programs are in the file p, the history in h, the students in s and the wishes in w.
import server/scenarios { CommandResult, run_command, write_file }
import ../main
import ../seasons { Season }

// These files have nothing to warn of on standard error.
pub const programs_csv = """
  code,university,name,field,seats,requires
  N1,North,Law,law,10,
  N2,North,Physics,science,10,physics
  N3,North,Biology,science,10,
  S1,South,Art,art,10,
  """

pub const history_csv = """
  code,year,cutoff,seats
  N1,2026,1000,10
  N1,2025,1000,10
  N1,2024,1000,10
  N2,2026,3000,10
  S1,2026,8000,10
  S1,2025,12800,10
  S1,2024,8000,10
  """

pub const students_csv = """
  student,rank,subjects,interests
  Ann,500,physics,science
  Bo,9600,,
  """

pub fn with_tool(scene: fn()) {
  scenarios.run(
    main.main,
    autostart: false,
    files: [("p", programs_csv), ("h", history_csv), ("s", students_csv)],
    scene,
  )
}

// Rows of a history file. Last year's cutoff comes first.
pub fn past(code: Str, cutoffs: [Int], seats: Int = 50) -> Text {
  List.filled_by(cutoffs.size, ago => "{code},{2026 - ago},{cutoffs[ago]},{seats}").join("\n")
}

pub fn write_rows(programs: [Text], history: [Text], students: [Text] = []) {
  write_file("p", "code,university,name,field,seats,requires\n{programs.join("\n")}\n")
  write_file("h", "code,year,cutoff,seats\n{history.join("\n")}\n")
  write_file("s", "student,rank,subjects,interests\n{students.join("\n")}\n")
}

// Each of `programs` had the same cutoff in all five years, and the same seats as it has now.
pub fn write_steady(programs: [(Str, Int)], students: [Text], new_programs: List<Text> = []) {
  history = programs.map(((row, cutoff)) => {
    [code, _, _, _, seats, _] = row.split(',').list() else panic("a program has six cells")
    past(code, [cutoff; 5], seats.to_int() else panic("seats are a number"))
  })

  write_rows(programs.map(((row, _)) => Text(row)) + new_programs, history, students)
}

pub fn write_wishes(wishes: [Text]) {
  write_file("w", "student,wants,avoids\n{wishes.join("\n")}\n")
}

pub fn write_season(season: Season) {
  write_file("p", season.programs)
  write_file("h", season.history)
  write_file("s", season.students)
  if season.has_wishes() { write_file("w", season.wishes) }
}

// What's printed on standard error for these warnings.
pub fn warned(warnings: [Text]) -> Text {
  warnings.map(warning => "chances: warning: {warning}\n").join("")
}

pub fn refused(message: Str, warnings: List<Text> = []) -> CommandResult {
  CommandResult { exit_code: 2, stderr: "{warned(warnings)}chances: {message}\n" }
}

pub fn expect_csv(command: Str, expected: Str, warnings: List<Text> = []) {
  expect run_command("{command} --year 2027 --format csv")
    == CommandResult { stdout: "\u{feff}{expected}\n", stderr: warned(warnings) }
}
