// All the programs with their forecasts, prepared once for every student.
import unicode
import ./chance { Curves, Label, SafeFrom }
import ./forecast { Forecast }
import ./keywords { Keyword }
import ./programs { Admissions, Program, have_distinct_codes }
import ./ranks { Rank, position }
import ./roster { Group }

pub data Entry { program: Program, forecast: Forecast }

// These two define a label, for the claims and the plain builder. No command calls them: `verdicts`
// is proved to give the same labels.
//
// No chance is high enough without a history, or for a rank that didn't beat each past cutoff.
pub fn Entry.may_be_safe(self, rank: Rank) -> Bool {
  @program.has_history() and @forecast.curve.is_before_limit(position(rank))
}

pub fn Entry.label_for(self, rank: Rank, safe_from: SafeFrom) -> Label {
  claim (result is :safe)
    == (@forecast.curve.chance(rank) >= safe_from
      and @forecast.curve.is_before_limit(position(rank))
      and any year in @program.history { year is not none })

  chance.label(@forecast.curve.chance(rank), @may_be_safe(rank), safe_from)
}

pub spec fn Entry.is_open_to(self, subjects: [Keyword]) -> Bool {
  every requirement in @program.requirements { requirement.is_met_by(subjects) }
}

// The most selective program comes first.
pub type Catalog {
  pub readonly entries: List<Entry>,
  pub readonly curves: Curves,
  pub readonly entries_by_field: Map<Keyword, List<Size>>,
}
  claim have_distinct_codes(@entries.map(entry => entry.program))
  claim @curves.holds(@entries.map(entry => entry.forecast.curve))
  claim every entry in @entries { entry.forecast.respects(entry.program) }

pub fn Catalog.new(take all: List<Program>) -> Catalog {
  proved require have_distinct_codes(all)

  // Nobody is advised without a past cutoff to go by, and nothing else is refused.
  claim succeeds == any program in all { program.has_history() }

  // It has every program, once.
  claim if succeeds {
    is_permutation(result.entries.map(entry => entry.program), all)
  }

  forecasts = forecast.forecasts(all)
  var entries = List<Entry>()
  entries.reserve(all.size)
  for at, program in take all { entries.push(Entry { program, forecast: forecasts[at] }) }
  spec unsorted = entries
  prove identical(unsorted.map(entry => entry.program), old all)
  entries.sort_by(entry => (entry.forecast.cutoff, unicode.name_key(entry.program.code)))
  proof permutation_map(entries, unsorted, entry => entry.program)
  curves = Curves(entries.map(entry => entry.forecast.curve))
  var entries_by_field = Map<Keyword, List<Size>>()
  for at, entry in entries {
    entries_by_field.get_or_insert(entry.program.field, []).push(at)
  }

  Catalog { entries, curves, entries_by_field }
}

pub proof fn missing_a_past_cutoff_is_never_safe(
  known: Catalog,
  at: Size,
  past: Admissions,
  rank: Rank,
  safe_from: SafeFrom,
) {
  require at < known.entries.size, known.entries[at].program.history.has(past), rank > past.cutoff

  claim known.entries[at].label_for(rank, safe_from) is not :safe

  ranks.positions_keep_order(past.cutoff, rank)
}

// The subjects that any program asks for, and the fields that any is in.
pub type Vocabulary { subjects: Set<Keyword>, fields: Set<Keyword> }

pub fn Catalog.vocabulary(self) -> Vocabulary {
  var subjects = Set<Keyword>()
  for entry in @entries {
    for requirement in entry.program.requirements { subjects.extend(requirement.alternatives) }
  }

  Vocabulary { subjects, fields: Set.of(@entries_by_field.keys()) }
}

fn taken_subjects(groups: [Group]) -> Set<Keyword> {
  var taken = Set<Keyword>()
  for group in groups { taken.add_all(group.subjects) }
  taken
}

// Returns the students' subjects that no program asks for.
pub fn Vocabulary.unknown_subjects(self, groups: [Group]) -> List<Keyword> {
  taken_subjects(groups).difference(@subjects).keys()
}

// Returns the subjects that a program asks for and no student has.
pub fn Vocabulary.untaken_subjects(self, groups: [Group]) -> List<Keyword> {
  @subjects.difference(taken_subjects(groups)).keys()
}

// Returns the students' interests that are no program's field.
pub fn Vocabulary.unknown_interests(self, groups: [Group]) -> List<Keyword> {
  var interests = Set<Keyword>()
  for group in groups { interests.add_all(group.fields) }
  interests.difference(@fields).keys()
}
