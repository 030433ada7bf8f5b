// Finds all the programs that a student is eligible for at once, as a set.
import ./catalog { Entry }
import ./keywords { Keyword }
import ./roster { Group }
import ./subsets { Subset, contains, is_listed, list_under }

// The first requirement of every program, or the second of every one, and so on.
type Hurdle { exempt: List<u64>, met_by: Map<Keyword, Subset> }

spec fn asks_for(entries: [Entry], at: Int, step: Int, subject: Keyword) -> Bool {
  0 <= at < entries.size
    and 0 <= step < entries[at].program.requirements.size
    and entries[at].program.requirements[step].alternatives.has(subject)
}

spec fn Hurdle.is_step(self, step: Int, entries: [Entry]) -> Bool {
  (every at, entry in entries {
    contains(@exempt, at) == (entry.program.requirements.size <= step)
  })
    and every subject: Keyword {
      every at in 0..entries.size {
        (@met_by.get(subject) is some(met) and met.contains(at))
          == asks_for(entries, at, step, subject)
      }
    }
}

// `asking` are the programs that have a requirement at this step.
fn Hurdle.new(entries: [Entry], step: Size, asking: [Size], every_program: [u64]) -> Hurdle {
  proved require every at in 0..entries.size { contains(every_program, at) }
  proved require every at, entry in entries {
    asking.has(at) == (step < entry.program.requirements.size)
  }

  claim result.is_step(step, entries)

  var exempt = copy every_program, members = Map<Keyword, List<Size>>()
  for done, at in asking {
    invariant every other in 0..entries.size {
      contains(exempt, other) == not asking[..done].has(other)
    }

    invariant every subject: Keyword {
      every other in 0..entries.size {
        is_listed(members, subject, other)
          == (asking[..done].has(other) and asks_for(entries, other, step, subject))
      }
    }

    subsets.remove(edit exempt, at)
    list_under(edit members, entries[at].program.requirements[step].alternatives, at)
  }

  Hurdle { exempt, met_by: subsets.by_key(members, entries.size) }
}

pub type Eligibility {
  pub readonly entries: ProofOnly<List<Entry>>,
  every_program: List<u64>,
  hurdles: List<Hurdle>,
}
  claim @every_program.size % subsets.block_words == 0 and @entries.size <= @every_program.size * 64
  claim every at: Int { contains(@every_program, at) == (0 <= at < @entries.size) }
  claim every step, hurdle in @hurdles { hurdle.is_step(step, @entries) }
  claim every entry in @entries { entry.program.requirements.size <= @hurdles.size }

pub fn Eligibility.new(entries: [Entry]) -> Eligibility {
  claim identical(result.entries, entries)

  var hurdles = List<Hurdle>(), asking = List<Size>.filled_by(entries.size, at => at)
  every_program = subsets.words_where(entries.size, _ => true)
  loop {
    asking.retain(at => hurdles.size < entries[at].program.requirements.size)
    if asking.is_empty() {
      return Eligibility { entries: proof_only(entries), every_program, hurdles }
    }

    hurdles.push(Hurdle(entries, hurdles.size, asking, every_program))
  }
}

// The set has just the programs whose requirements the subjects meet.
pub spec fn is_open_set(open: [u64], entries: [Entry], subjects: [Keyword]) -> Bool {
  open.size % subsets.block_words == 0 and entries.size <= open.size * 64 and every at: Int {
    contains(open, at) == (0 <= at < entries.size and entries[at].is_open_to(subjects))
  }
}

pub simd fn Eligibility.open_to(self, subjects: [Keyword]) -> List<u64> {
  claim is_open_set(result, @entries, subjects)

  var open = @every_program
  for step, hurdle in @hurdles {
    invariant every at: Int {
      contains(open, at)
        == (0 <= at < @entries.size
          and every earlier, requirement in @entries[at].program.requirements {
            if earlier < step { requirement.is_met_by(subjects) }
          })
    }

    open = hurdle.cleared_by(subjects, open)
  }

  open
}

// Returns those of `open` that the hurdle doesn't keep from a student with these subjects.
inline fn Hurdle.cleared_by(self, subjects: [Keyword], open: [u64]) -> List<u64> {
  proved require open.size % subsets.block_words == 0
  claim result.size == open.size
  claim every at: Int {
    contains(result, at)
      == (contains(open, at)
        and (contains(@exempt, at)
          or any subject in subjects { @met_by.get(subject) is some(met) and met.contains(at) }))
  }

  var cleared = List.filled_by(open.size, at => open[at] & @exempt[at])
  for done, each in subjects {
    invariant every at: Int {
      contains(cleared, at)
        == (contains(open, at)
          and (contains(@exempt, at) or any subject in subjects[..done] {
            @met_by.get(subject) is some(met) and met.contains(at)
          }))
    }

    if @met_by.get(each) is some(met) { met.add_allowed(open, edit cleared) }
  }

  cleared
}

// A real exam has few combinations of subjects. Any beyond these are worked out at each use.
const most_remembered = 256

// What's open to each of a group's sets of subjects.
pub type OpenSets {
  pub readonly eligibility: read Eligibility,
  pub readonly group: read Group,
  remembered: List<List<u64>>,
}
  claim @remembered.size <= @group.subject_sets.size
  claim every number, open in @remembered {
    is_open_set(open, @eligibility.entries, @group.subject_sets.key_at(number))
  }

pub fn OpenSets.new(eligibility: Eligibility, group: Group) -> OpenSets {
  claim identical(result.eligibility, eligibility) and identical(result.group, group)

  remembered = List.filled_by(
    min(group.subject_sets.size, most_remembered),
    number => eligibility.open_to(group.subject_sets.key_at(number)),
  )

  OpenSets { eligibility, group, remembered }
}

// Lends `use` the programs that are open to one of the group's sets of subjects.
pub inline fn OpenSets.lend(self, subject_set: Size, use: fn([u64])) {
  is_remembered = subject_set < @remembered.size
  worked_out: List<u64> = if is_remembered {
    []
  } else {
    @eligibility.open_to(@group.subject_sets.key_at(subject_set))
  }

  use(if is_remembered { @remembered[subject_set][..] } else { worked_out[..] })
}
