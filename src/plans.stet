// Builds many students' application lists at once, in order of rank.
import ./application { Length }
import ./catalog { Catalog }
import ./eligibility { Eligibility, OpenSets }
import ./ordering
import ./picking { Summary }
import ./ranks { position }
import ./roster { Group }
import ./students { Keyword }
import ./subsets { Subset }
import ./sweep { Sweep, Timetable }

// What's needed of the catalog, as sets of programs.
pub type Planner {
  length: Length,
  program_count: Size,
  timetable: Timetable,
  eligibility: Eligibility,
  fields: Map<Keyword, Subset>,
  without_history: List<u64>,
}

pub fn Planner.new(known: Catalog, length: Length) -> Planner {
  program_count = known.entries.size
  var without_history =
    subsets.words_where(program_count, at => not known.entries[at].program.has_history())
  without_history.grow_by(sweep.spare_words, 0)
  Planner {
    length,
    program_count,
    timetable: Timetable(known.curves),
    eligibility: Eligibility(known.entries),
    fields: Map.of_pairs(
      known.entries_by_field.map((field, members) => (field, Subset(members, program_count)))
    ),
    without_history,
  }
}

pub fn Planner.most_choices(self) -> Size { min(@length, @program_count) }

// The lists of some students who are next to each other in a group. It can be filled many times.
pub type Plan {
  most_choices: Size = 0,
  summaries: List<Summary> = [],
  entries: List<u32> = [],  // Each student has `most_choices` of these.
}

// `entries` are indexes into the catalog's entries. `next_entries` are as many of the next
// student's, or any others, and are only good for fetching ahead.
pub data Choices { entries: [u32], next_entries: [u32], summary: Summary }

pub fn Plan.new() -> Plan { Plan {} }

pub inline fn Plan.choices(self, number: Size) -> Choices {
  (summary, start) = (@summaries[number], number * @most_choices)
  end = start + summary.count
  Choices {
    entries: @entries[start..end],
    next_entries: @entries[start + @most_choices..end + @most_choices],
    summary,
  }
}

// Replaces the plan's lists with those of `count` of the group's students, from `first` on.
pub simd fn Planner.fill(self, edit plan: Plan, group: Group, first: Size, count: Size) {
  tested claim every number in 0..count { plan.choices(number).entries.size <= @length }

  most_choices = @most_choices()
  plan.most_choices = most_choices
  plan.summaries.grow_to(count, Summary {})
  plan.entries.grow_to((count + 1) * most_choices, 0)

  var order = List.filled_by(count, number => (position(group.ranks[first + number]), u32(number)))
  order.sort_by_int(each => each.0)

  (open_sets, no_programs) = (OpenSets(@eligibility, group), Subset.sparse([]))
  fields = group.fields.map(field => @fields.get(field) else no_programs)
  var current = Sweep(@timetable), wanted = List.filled(@without_history.size, u64(0))
  var picks = List.filled(most_choices + ordering.spare_picks, u32(0))
  for at, (student_position, number) in order {
    // In order of rank, the students' records and lists are scattered.
    if order.get(at + 4) is some((_, later)) {
      group.prefetch(first + later)
      for line in 0..3 { plan.entries.prefetch(later * most_choices + 16 * line) }
    }

    (student, start) = (group.member(first + number), number * most_choices)
    current.move_to(student_position)
    first_word = picking.first_word(current)
    edit entries = plan.entries[start..start + most_choices]
    var summary = Summary {}
    open_sets.lend(student.subject_set, open => {
      if student.has_interests() {
        var is_first = true
        student.each_interest(field => {
          fields[field].add_allowed(open, edit wanted, first_word, is_replacing: is_first)
          is_first = false
        })
      } else {
        wanted[first_word..open.size].copy_from(open[first_word..])
      }

      summary = picking.pick(
        current,
        @without_history,
        open,
        edit wanted,
        @length,
        edit picks,
        edit entries,
      )
    })

    plan.summaries[number] = summary
  }
}
