// Lays out the results.
import printf
import unicode
import ./application { Choice }
import ./catalog { Catalog, Entry }
import ./chance { Chance, Label }
import ./students { Student }

const program_headings: List<Text> = ["cutoff", "code", "university", "name", "warnings"]

fn program_cells(entry: Entry) -> List<Text> {
  [
    "{entry.forecast.cutoff}",
    entry.program.code,
    entry.program.university,
    entry.program.name,
    entry.forecast.warnings.map(warning => warning.text).join("; "),
  ]
}

// Every program's expected cutoff, under a line of headings.
pub fn cutoffs(known: Catalog) -> Text {
  unicode.format_table([program_headings] + known.entries.map(program_cells), [:right])
}

// The parts of a line that are the same for every student, so that they're formatted only once.
pub type Layout { program_heading: Text, program_lines: List<Text> }

pub fn Layout.new(known: Catalog) -> Layout {
  var lines = cutoffs(known).lines().map(line => "{line}\n")
  program_heading = lines.remove(0)
  Layout { program_heading, program_lines: lines }
}

fn verdict(chance: Str, label: Str) -> Text { "{chance.pad_start(6)}  {label.pad_end(10)}  " }

fn verdict_for(chance: Chance, label: Label) -> Text { verdict("{chance}%", label.name) }

fn title(student: Student) -> Text {
  "{printf.replace_control_chars(student.name)}, rank {student.rank}\n"
}

// A student's chance at every program.
pub fn Layout.estimates(self, known: Catalog, student: Student) -> Text {
  var out = "{title(student)}{verdict("chance", "label")}{@program_heading}"
  for at, chance in known.chances(student.rank) {
    entry = known.entries[at]
    is_eligible = student.meets(entry.program.requirements)
    out.add(
      if is_eligible {
        verdict_for(chance, entry.label(chance))
      } else {
        verdict("-", "ineligible")
      }
    )
    out.add(@program_lines[at])
  }

  out.add("\n")
  out
}

// A student's application list.
pub fn Layout.list(self, student: Student, choices: [Choice]) -> Text {
  var out = title(student)
  if not choices.is_empty() {
    out.add("choice  {verdict("chance", "label")}{@program_heading}")
  }

  for at, choice in choices {
    out.add("{"{at + 1}".pad_start(6)}  {verdict_for(choice.chance, choice.label)}")
    out.add(@program_lines[choice.entry])
  }

  if list_warning(choices) is some(warning) { out.add("warning: {warning}\n") }
  out.add("\n")
  out
}

fn list_warning(choices: [Choice]) -> Text? {
  if choices.is_empty() {
    return "no program that fits this student's subjects and interests is within reach"
  }

  if not choices.any(choice => choice.label is :safe) {
    return "no program is safe for this student"
  }

  first_outside = try choices.find_where(choice => not choice.is_of_interest)
  "from choice {first_outside + 1} on, these are safe programs outside this student's interests"
}
