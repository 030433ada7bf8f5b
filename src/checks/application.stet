// Builds one student's application list in a plain way, as an independent check. No command runs
// it. They get the same lists far faster from the `plans` module, which the tests compare with this
// one. Each has its own proof of the rules.
import unicode
import ../bands { Band, list_bands }
import ../catalog { Catalog }
import ../chance { Chance, Label, SafeFrom, usual_safe_from }
import ../keywords { Keyword }
import ../plans { Length }
import ../programs { Program, Requirement }
import ../ranks { Rank }

// The commands keep students packed in a `roster.Group` instead.
pub data Student {
  name: Text,
  rank: Rank,
  subjects: List<Keyword>,
  interests: List<Keyword>,
  wants: List<Keyword> = [],   // Codes, with the favorite first.
  avoids: List<Keyword> = [],  // Codes, universities and fields.
}

pub spec fn Student.qualifies(self, requirements: [Requirement]) -> Bool {
  every requirement in requirements { requirement.is_met_by(@subjects) }
}

pub fn Student.meets(self, requirements: [Requirement]) -> Bool {
  claim result == @qualifies(requirements)

  requirements.all(requirement => requirement.alternatives.any(subject => @subjects.has(subject)))
}

// `entry` is an index into the catalog's entries.
pub data Choice { entry: Size, chance: Chance, label: Label, is_of_interest: Bool }

const most_safe_picks = 3

fn safe_band(safe_from: SafeFrom) -> Band { Band { low: u8(safe_from), high: 99 } }

fn is_in(band: Band, estimate: Chance) -> Bool { band.low <= estimate <= band.high }

pub fn is_ruled_out(program: Program, student: Student) -> Bool {
  student.avoids.any(
    word => word == unicode.name_key(program.code)
      or word == unicode.name_key(program.university)
      or word == program.field
  )
}

spec fn is_allowed(known: Catalog, student: Student, at: Int) -> Bool {
  0 <= at < known.entries.size
    and student.qualifies(known.entries[at].program.requirements)
    and not is_ruled_out(known.entries[at].program, student)
}

fn may_pick(known: Catalog, student: Student, at: Size) -> Bool {
  claim result == is_allowed(known, student, at)

  program = known.entries[at].program
  student.meets(program.requirements) and not is_ruled_out(program, student)
}

// Returns indexes into the catalog's entries, in the student's order and each once.
pub fn wanted_entries(known: Catalog, student: Student) -> List<Size> {
  var wanted = List<Size>()
  for code in student.wants {
    wanted.push_unique(
      known.entries.find_where(entry => unicode.name_key(entry.program.code) == code)
        else panic("a want is a program's code")
    )
  }

  wanted
}

spec fn are_allowed(picks: [Size], known: Catalog, student: Student) -> Bool {
  every at in picks {
    is_allowed(known, student, at) and picks.count(each => each == at) == 1
  }
}

// A student is placed at the first choice whose cutoff they reach. So those that they want come
// first, then the most selective, and those outside their interests come last.
pub fn build(
  known: Catalog,
  student: Student,
  max_length: Length,
  safe_from: SafeFrom,
) -> List<Choice> {
  claim result.size <= max_length
  claim every choice in result { result.count(each => each.entry == choice.entry) == 1 }
  claim every choice in result { is_allowed(known, student, choice.entry) }
  claim every choice in result {
    entry = known.entries[choice.entry]
    choice.chance == entry.forecast.curve.chance(student.rank)
      and choice.label == entry.label_for(student.rank, safe_from)
  }

  // A student who could be safe somewhere is never left without a safe choice.
  claim every at, entry in known.entries {
    if is_allowed(known, student, at) and entry.label_for(student.rank, safe_from) is :safe {
      any choice in result { choice.label is :safe }
    }
  }

  // Asking for more safety never costs them their last choice of 90% or more.
  claim if safe_from >= 90 and could_be_safe(known, student, 90) {
    any choice in result { choice.chance >= 90 }
  }

  chances = known.entries.map(entry => entry.forecast.curve.chance(student.rank))
  of_interest = within_interests(known, student, chances)
  wanted = wanted_entries(known, student)

  // Safe choices are picked first, so that nothing crowds them out.
  var picks = List<Size>()
  picked_from = strictest_safe_from(known, student, safe_from)
  safe_count = if picked_from < safe_from {
    1
  } else {
    min(most_safe_picks, max_length.ceil_div(3))
  }

  wanted_safe = wanted.filter(at => known.entries[at].label_for(student.rank, picked_from) is :safe)
  pick_in_order(edit picks, known, student, wanted_safe, safe_count)
  pick_safe(edit picks, known, student, of_interest, safe_count, picked_from)
  pick_safe(edit picks, known, student, chances, safe_count, picked_from)
  spec safe_picks = picks

  pick_in_order(edit picks, known, student, wanted, max_length)
  pick_in_turns(edit picks, known, student, of_interest, max_length)

  picks.sort_by(at => (wanted.find(at) else wanted.size, of_interest[at] != chances[at], at))
  choices = picks.map(at => Choice {
    entry: at,
    chance: chances[at],
    label: known.entries[at].label_for(student.rank, safe_from),
    is_of_interest: wanted.has(at) or of_interest[at] == chances[at],
  })

  proof entries_are_distinct(picks, choices)

  // The later picks and the sort keep the first safe pick.
  prove if not safe_picks.is_empty() {
    any choice in choices {
      known.entries[choice.entry].label_for(student.rank, picked_from) is :safe
    }
  } by {
    // The first safe pick is the choice that shows it.
    prove picks.has(safe_picks[0])
  }

  choices
}

proof fn entries_are_distinct(picks: [Size], choices: [Choice]) {
  require choices.size == picks.size, every at, choice in choices { choice.entry == picks[at] }
  require every at in picks { picks.count(each => each == at) == 1 }

  claim every choice in choices { choices.count(each => each.entry == choice.entry) == 1 }
}

// If nothing is safe for the student, returns the highest chance that something would be safe from,
// but no less than the usual one.
fn strictest_safe_from(known: Catalog, student: Student, safe_from: SafeFrom) -> SafeFrom {
  claim min(safe_from, 90) <= result <= safe_from
  claim result <= 90 or could_be_safe(known, student, result)
  claim every at, entry in known.entries {
    if is_allowed(known, student, at) and entry.label_for(student.rank, safe_from) is :safe {
      result == safe_from
    }
  }

  var from = safe_from
  while from > usual_safe_from and not could_be_safe(known, student, from) { from -= 1 }
  from
}

fn could_be_safe(known: Catalog, student: Student, safe_from: SafeFrom) -> Bool {
  claim result == any at, entry in known.entries {
    is_allowed(known, student, at) and entry.label_for(student.rank, safe_from) is :safe
  }

  for at, entry in known.entries {
    if entry.label_for(student.rank, safe_from) is :safe and may_pick(known, student, at) {
      return true
    }
  }

  false
}

// Programs outside the student's interests get the lowest chance, which is in no band.
fn within_interests(known: Catalog, student: Student, chances: [Chance]) -> List<Chance> {
  claim result.size == chances.size
  claim every at, estimate in result { estimate == chances[at] or estimate == 1 }

  if student.interests.is_empty() { return copy chances }

  List<Chance>.filled_by(
    chances.size,
    at => if student.interests.has(known.entries[at].program.field) { chances[at] } else { 1 },
  )
}

// Adds the candidates in their own order, until there are `count` picks.
fn pick_in_order(
  edit picks: List<Size>,
  known: Catalog,
  student: Student,
  candidates: [Size],
  count: Int,
) {
  proved require are_allowed(picks, known, student)
  claim are_allowed(picks, known, student)
  claim picks.size <= max((old picks).size, count)
  claim every at in old picks { picks.has(at) }
  claim every at in picks { (old picks).has(at) or candidates.has(at) }

  for at in candidates {
    if picks.size < count and may_pick(known, student, at) and not picks.has(at) { picks.push(at) }
  }
}

// Adds the most selective safe programs, until there are `count` picks.
fn pick_safe(
  edit picks: List<Size>,
  known: Catalog,
  student: Student,
  chances: [Chance],
  count: Int,
  safe_from: SafeFrom,
) {
  proved require chances.size == known.entries.size, are_allowed(picks, known, student)
  claim are_allowed(picks, known, student)
  claim (old picks).size <= picks.size <= max((old picks).size, count)
  claim every at in picks {
    (old picks).has(at) or known.entries[at].label_for(student.rank, safe_from) is :safe
  }

  claim if count > 0 and picks.is_empty() {
    every at, entry in known.entries {
      not (is_allowed(known, student, at)
        and is_in(safe_band(safe_from), chances[at])
        and entry.label_for(student.rank, safe_from) is :safe)
    }
  }

  var start: Size = 0
  while picks.size < count {
    decreases chances.size - start

    at = next_open(picks, known, student, chances, safe_band(safe_from), start)
    if at == chances.size { return }
    if known.entries[at].label_for(student.rank, safe_from) is :safe { picks.push(at) }
    start = at + 1
  }
}

// Each band in turn adds its most selective program, until there are `count` picks or no programs.
fn pick_in_turns(
  edit picks: List<Size>,
  known: Catalog,
  student: Student,
  chances: [Chance],
  count: Int,
) {
  proved require chances.size == known.entries.size, are_allowed(picks, known, student)
  claim are_allowed(picks, known, student)
  claim picks.size <= max((old picks).size, count)
  claim every at in old picks { picks.has(at) }

  var starts: [Size; 6] = [0; 6]
  while starts.any(start => start < chances.size) {
    for turn, band in list_bands {
      if picks.size >= count { return }
      at = next_open(picks, known, student, chances, band, starts[turn])
      if at < chances.size { picks.push(at) }
      starts[turn] = min(at + 1, chances.size)
    }
  }
}

// Returns the first program in the band, from `start` on, that the student may have and that hasn't
// been picked, or else the number of programs.
fn next_open(
  picks: [Size],
  known: Catalog,
  student: Student,
  chances: [Chance],
  band: Band,
  start: Size,
) -> Size {
  require chances.size == known.entries.size, start <= chances.size
  claim start <= result <= chances.size
  claim result == chances.size or (is_allowed(known, student, result) and not picks.has(result))
  claim every at in start..result {
    not is_in(band, chances[at]) or not is_allowed(known, student, at) or picks.has(at)
  }

  for at in start..chances.size {
    if is_in(band, chances[at]) and may_pick(known, student, at) and not picks.has(at) { return at }
  }

  chances.size
}
