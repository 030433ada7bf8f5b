// Divides the students' estimates and lists among the cores.
import ./application { Length }
import ./buffers { Buffer }
import ./catalog { Catalog }
import ./eligibility { Eligibility, OpenSets }
import ./pieces
import ./plans { Plan, Planner }
import ./report { Format, Layout }
import ./roster { Group }
import ./verdicts { Judge }

// How much work is done at once, which makes no difference to what's printed.
pub data Sizes { piece_bytes: Size where it > 0, plan_choices: Size }

// A piece fits in a core's cache, along with the lines that it's copied from.
pub const usual_sizes = Sizes { piece_bytes: 480 * 1024, plan_choices: 500_000 }

pub type EstimatePrinter {
  layout: Layout,
  judge: Judge,
  program_count: Size,
  eligibility: Eligibility,
}
  claim identical(@layout.entries, @judge.entries)
    and identical(@eligibility.entries, @judge.entries)
  claim @program_count == @judge.entries.size

pub fn EstimatePrinter.new(known: Catalog, format: Format) -> EstimatePrinter {
  EstimatePrinter {
    layout: Layout(known, format),
    judge: Judge(known),
    program_count: known.entries.size,
    eligibility: Eligibility(known.entries),
  }
}

// A piece has all the lines of several students, or else a stripe of one student's lines.
pub fn EstimatePrinter.print<E: Copy>(
  self,
  groups: [Group],
  sizes: Sizes,
  write: concurrent fn([u8]) fails E,
) {
  EstimatePrinter { layout, judge, program_count, eligibility } = self
  write(layout.preamble(is_numbered: false))
  student_bytes = (program_count + 2) * layout.line_size()
  students_per_piece = max(1, sizes.piece_bytes / student_bytes)
  stripe_size =
    max(1, program_count).ceil_div(student_bytes.ceil_div(sizes.piece_bytes)).round_up(64)
  stripes = max(1, program_count).ceil_div(stripe_size)
  var writer = pieces.Writer()
  for group in groups {
    open_sets = OpenSets(eligibility, group)
    writer.write_in_order(
      group.size().ceil_div(students_per_piece) * stripes,
      (piece, edit out) => {
        (first_student, start) =
          (piece / stripes * students_per_piece, piece % stripes * stripe_size)
        for number in first_student..min(first_student + students_per_piece, group.size()) {
          student = group.member(number)
          open_sets.lend(student.subject_set, open => {
            found =
              judge.between(start, min(start + stripe_size, program_count), student.rank, open)
            layout.add_estimates(edit out, student, start, found)
          })
        }
      },
      write,
    )
  }
}

pub type ListPrinter { layout: Layout, judge: Judge, planner: Planner }
  claim identical(@layout.entries, @judge.entries) and identical(@planner.entries, @judge.entries)

pub fn ListPrinter.new(known: Catalog, format: Format, length: Length) -> ListPrinter {
  planner = Planner(known, length)
  ListPrinter {
    layout: Layout(known, format, planner.most_choices()),
    judge: Judge(known),
    planner,
  }
}

pub fn ListPrinter.print<E: Copy>(
  self,
  groups: [Group],
  sizes: Sizes,
  write: concurrent fn([u8]) fails E,
) {
  ListPrinter { layout, planner, .. } = self
  write(layout.preamble(is_numbered: true))
  lines_each = planner.most_choices() + 2
  students_per_piece = max(1, sizes.piece_bytes / 2 / (lines_each * layout.line_size()))
  var runs = List<Run>()
  for number, group in groups {
    runs.extend(divide(number, group.size(), max(1, sizes.plan_choices / lines_each)))
  }

  // While one batch of runs is printed, the next is planned.
  var writer = pieces.Writer(), batch: [Run] = [], plans = List.filled(pieces.most_chores(), Plan())
  with NextPlans = Shelf { plans } {
    for next_batch in runs.chunks(plans.size).list() + [runs[..0]] {
      var parts = List<Run>()
      for at, run in batch { parts.extend(divide(at, run.count, students_per_piece)) }
      writer.write_beside_chores(
        parts.size,
        (piece, edit out) => {
          part = parts[piece]
          @add_lists(
            edit out,
            groups[batch[part.of].of],
            batch[part.of].first,
            plans[part.of],
            part,
          )
        },
        write,
        next_batch.size,
        at => {
          var plan = NextPlans.exchange(at, Plan())
          planner.fill(
            edit plan,
            groups[next_batch[at].of],
            next_batch[at].first,
            next_batch[at].count,
          )
          _ = NextPlans.exchange(at, plan)
        },
      )

      for at, edit plan in plans { plan = NextPlans.exchange(at, replace(edit plan, Plan())) }
      batch = next_batch
    }
  }
}

// `plan` starts at the group's student `first`, and `part` is some of the plan's students.
fn ListPrinter.add_lists(self, edit out: Buffer, group: Group, first: Size, plan: Plan, part: Run) {
  for number in part.first..part.first + part.count {
    (student, choices) = (group.member(first + number), plan.choices(number))
    @layout.add_list(edit out, student, choices, @judge.of_choices(choices.entries, student.rank))
  }
}

// Plans are passed between the cores, so that their memory is used again.
type Shelf { plans: List<Plan> }

fn Shelf.exchange(edit self, at: Size, take plan: Plan) -> Plan { replace(edit @plans[at], plan) }

locked port NextPlans = Shelf { exchange }

// Students who are next to each other, in the group or the plan whose number is `of`.
data Run { of: Size, first: Size, count: Size }

fn divide(of: Size, count: Size, most: Size) -> List<Run> {
  List.filled_by(count.ceil_div(most), at => Run {
    of,
    first: at * most,
    count: min(most, count - at * most),
  })
}
