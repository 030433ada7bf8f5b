// Finds all the programs that a student is eligible for at once, as a set.
import ./catalog { Entry }
import ./roster { Group }
import ./students { Keyword }
import ./subsets { Subset }

// The first requirement of every program, or the second of every one, and so on.
type Hurdle { exempt: List<u64>, met_by: Map<Keyword, Subset> }

pub type Eligibility { every_program: List<u64>, hurdles: List<Hurdle> }

pub fn Eligibility.new(entries: [Entry]) -> Eligibility {
  var hurdles = List<Hurdle>(), asking = List.filled_by(entries.size, at => at)
  every_program = subsets.words_where(entries.size, _ => true)
  loop {
    asking.retain(at => hurdles.size < entries[at].program.requirements.size)
    if asking.is_empty() { return Eligibility { every_program, hurdles } }

    var exempt = every_program, members = Map<Keyword, List<Size>>()
    for at in asking {
      subsets.remove(edit exempt, at)
      for subject in entries[at].program.requirements[hurdles.size].alternatives {
        members.get_or_insert(subject, []).push(at)
      }
    }

    met_by = Map.of_pairs(members.map((subject, found) => (subject, Subset(found, entries.size))))
    hurdles.push(Hurdle { exempt, met_by })
  }
}

pub simd fn Eligibility.open_to(self, subjects: [Keyword]) -> List<u64> {
  var open = @every_program
  for hurdle in @hurdles {
    var cleared = List.filled_by(open.size, at => open[at] & hurdle.exempt[at])
    for subject in subjects {
      if hurdle.met_by.get(subject) is some(met) { met.add_allowed(open, edit cleared) }
    }

    open = cleared
  }

  open
}

// A real exam has few combinations of subjects. Any beyond these are worked out at each use.
const most_remembered = 256

// What's open to each of a group's sets of subjects.
pub type OpenSets { eligibility: read Eligibility, group: read Group, remembered: List<List<u64>> }

pub fn OpenSets.new(eligibility: Eligibility, group: Group) -> OpenSets {
  remembered = List.filled_by(
    min(group.subject_sets.size, most_remembered),
    number => eligibility.open_to(group.subject_sets.key_at(number)),
  )

  OpenSets { eligibility, group, remembered }
}

// Lends `use` the programs that are open to one of the group's sets of subjects.
pub inline fn OpenSets.lend(self, subject_set: Size, use: fn([u64])) {
  is_remembered = subject_set < @remembered.size
  worked_out: List<u64> = if is_remembered {
    []
  } else {
    @eligibility.open_to(@group.subject_sets.key_at(subject_set))
  }

  use(if is_remembered { @remembered[subject_set][..] } else { worked_out[..] })
}
