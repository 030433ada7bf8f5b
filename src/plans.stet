// Builds many students' application lists at once, in order of rank.
import ./application { Length }
import ./catalog { Catalog }
import ./chance { Chance, Curves }
import ./eligibility { Eligibility, OpenSets }
import ./picking { Summary }
import ./ranks { position }
import ./roster { Group }
import ./students { Keyword }
import ./subsets { Subset }
import ./sweep { Sweep, Timetable }

// What's needed of the catalog, as sets of programs.
pub type Planner {
  length: Length,
  curves: Curves,
  timetable: Timetable,
  eligibility: Eligibility,
  fields: Map<Keyword, Subset>,
  without_history: List<u64>,
}

pub fn Planner.new(known: Catalog, length: Length) -> Planner {
  program_count = known.entries.size
  var without_history =
    subsets.words_where(program_count, at => not known.entries[at].program.has_history())
  without_history.grow_by(sweep.spare_words, 0)
  Planner {
    length,
    curves: known.curves,
    timetable: Timetable(known.curves),
    eligibility: Eligibility(known.entries),
    fields: Map.of_pairs(
      known.entries_by_field.map((field, members) => (field, Subset(members, program_count)))
    ),
    without_history,
  }
}

pub fn Planner.most_choices(self) -> Size { min(@length, @curves.centers.size) }

// The lists of some students who are next to each other in a group. It can be filled many times.
pub type Plan {
  most_choices: Size = 0,
  summaries: List<Summary> = [],
  entries: List<u32> = [],  // Each student has `most_choices` of these, and of `chances`.
  chances: List<Chance> = [],
}

// `entries` are indexes into the catalog's entries.
pub data Choices { entries: [u32], chances: [Chance], summary: Summary }

pub fn Plan.new() -> Plan { Plan {} }

pub inline fn Plan.choices(self, number: Size) -> Choices {
  (summary, start) = (@summaries[number], number * @most_choices)
  end = start + summary.count
  Choices { entries: @entries[start..end], chances: @chances[start..end], summary }
}

// Replaces the plan's lists with those of `count` of the group's students, from `first` on.
pub simd fn Planner.fill(self, edit plan: Plan, group: Group, first: Size, count: Size) {
  most_choices = @most_choices()
  plan.most_choices = most_choices
  plan.summaries.grow_to(count, Summary {})
  plan.entries.grow_to(count * most_choices, 0)
  plan.chances.grow_to(count * most_choices, 1)

  var order = List.filled_by(count, number => (position(group.ranks[first + number]), u32(number)))
  order.sort_by_int(each => each.0)

  (open_sets, no_programs) = (OpenSets(@eligibility, group), Subset.sparse([]))
  fields = group.fields.map(field => @fields.get(field) else no_programs)
  var current = Sweep(@timetable), wanted = List.filled(@without_history.size, u64(0))
  var picks = List.filled(most_choices + picking.spare_picks, u32(0))
  for (student_position, number) in order {
    (student, start) = (group.member(first + number), number * most_choices)
    current.move_to(student_position)
    first_word = picking.first_word(current)
    edit entries = plan.entries[start..start + most_choices]
    var summary = Summary {}
    open_sets.lend(student.subject_set, open => {
      if student.has_interests() {
        wanted[first_word..open.size].fill(0)
        student.each_interest(field => fields[field].add_allowed(open, edit wanted, first_word))
      } else {
        wanted[first_word..open.size].copy_from(open[first_word..])
      }

      summary = picking.pick(
        current,
        @without_history,
        open,
        edit wanted,
        @length,
        edit picks,
        edit entries,
      )
    })

    plan.summaries[number] = summary
    @curves.fill_chances_at(
      entries[..summary.count],
      student_position,
      edit plan.chances[start..start + summary.count],
    )
  }
}
