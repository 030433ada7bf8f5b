// Builds a student's application list.
import ./bands { Band, list_bands, safe_band }
import ./catalog { Catalog }
import ./chance { Chance, Label }
import ./students { Student }

pub type Length = Int where it >= 1

// `entry` is an index into the catalog's entries.
pub data Choice { entry: Size, chance: Chance, label: Label, is_of_interest: Bool }

const safe_choices_wanted = 3

// A student is placed at the first choice whose cutoff they reach. So the most selective comes
// first, and those outside their interests come last.
pub fn build(known: Catalog, student: Student, max_length: Length) -> List<Choice> {
  chances = known.chances(student.rank)
  wanted = within_interests(known, student, chances)

  // Safe choices are picked first, so that nothing crowds them out.
  var picks = List<Size>()
  safe_count = min(safe_choices_wanted, max_length.ceil_div(3))
  pick_safe(edit picks, known, student, wanted, safe_count)
  pick_safe(edit picks, known, student, chances, safe_count)
  pick_in_turns(edit picks, known, student, wanted, max_length)

  picks.sort_by(at => if wanted[at] == chances[at] { at } else { at + chances.size })
  picks.map(at => Choice {
    entry: at,
    chance: chances[at],
    label: known.entries[at].label(chances[at]),
    is_of_interest: wanted[at] == chances[at],
  })
}

// Programs outside the student's interests get the lowest chance, which is in no band.
fn within_interests(known: Catalog, student: Student, chances: [Chance]) -> List<Chance> {
  if student.interests.is_empty() { return copy chances }

  var wanted = List<Chance>.filled(chances.size, 1)
  for field in student.interests {
    for at in known.in_field(field) { wanted[at] = chances[at] }
  }

  wanted
}

// Adds the most selective safe programs, until there are `count` picks.
fn pick_safe(
  edit picks: List<Size>,
  known: Catalog,
  student: Student,
  chances: [Chance],
  count: Int,
) {
  var start: Size = 0
  while picks.size < count {
    at = next_open(picks, known, student, chances, safe_band, start)
    if at == chances.size { return }
    if known.entries[at].label(chances[at]) is :safe { picks.push(at) }
    start = at + 1
  }
}

// Each band in turn adds its most selective program, until there are `count` picks or no programs.
fn pick_in_turns(
  edit picks: List<Size>,
  known: Catalog,
  student: Student,
  chances: [Chance],
  count: Int,
) {
  var starts: [Size; 6] = [0; 6]
  while starts.any(start => start < chances.size) {
    for turn, band in list_bands {
      if picks.size >= count { return }
      at = next_open(picks, known, student, chances, band, starts[turn])
      if at < chances.size { picks.push(at) }
      starts[turn] = min(at + 1, chances.size)
    }
  }
}

// Returns the first program in the band, from `start` on, that the student is eligible for and that
// hasn't been picked, or else the number of programs.
fn next_open(
  picks: [Size],
  known: Catalog,
  student: Student,
  chances: [Chance],
  band: Band,
  start: Size,
) -> Size {
  var at = band.find(chances, start)
  while at < chances.size {
    if student.meets(known.entries[at].program.requirements) and not picks.has(at) { break }
    at = band.find(chances, at + 1)
  }

  at
}
