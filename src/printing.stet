// Divides the students' estimates and lists among the cores.
import cores
import ./application { Length }
import ./catalog { Catalog }
import ./eligibility { Eligibility, OpenSets }
import ./pieces
import ./plans { Plan, Planner }
import ./report { Format, Layout }
import ./roster { Group }
import ./verdicts { Judge }

// How much work is done at once, which makes no difference to what's printed.
pub data Sizes { piece_bytes: Size where it > 0, plan_choices: Size }

// A piece fits in a core's cache, along with the lines that it's copied from.
pub const usual_sizes = Sizes { piece_bytes: 480 * 1024, plan_choices: 500_000 }

pub type EstimatePrinter {
  layout: Layout,
  judge: Judge,
  program_count: Size,
  eligibility: Eligibility,
}

pub fn EstimatePrinter.new(known: Catalog, format: Format) -> EstimatePrinter {
  EstimatePrinter {
    layout: Layout(known, format),
    judge: Judge(known),
    program_count: known.entries.size,
    eligibility: Eligibility(known.entries),
  }
}

// A piece has all the lines of several students, or else a stripe of one student's lines.
pub fn EstimatePrinter.print<E: Copy>(
  self,
  groups: [Group],
  sizes: Sizes,
  write: concurrent fn([u8]) fails E,
) {
  EstimatePrinter { layout, judge, program_count, eligibility } = self
  write(layout.preamble(is_numbered: false))
  student_bytes = (program_count + 2) * layout.line_size()
  students_per_piece = max(1, sizes.piece_bytes / student_bytes)
  stripe_size =
    max(1, program_count).ceil_div(student_bytes.ceil_div(sizes.piece_bytes)).round_up(64)
  stripes = max(1, program_count).ceil_div(stripe_size)
  for group in groups {
    open_sets = OpenSets(eligibility, group)
    pieces.write_in_order(
      group.size().ceil_div(students_per_piece) * stripes,
      (piece, edit out) => {
        (first_student, start) =
          (piece / stripes * students_per_piece, piece % stripes * stripe_size)
        for number in first_student..min(first_student + students_per_piece, group.size()) {
          student = group.member(number)
          open_sets.lend(student.subject_set, open => {
            found =
              judge.between(start, min(start + stripe_size, program_count), student.rank, open)
            layout.add_estimates(edit out, student, start, found)
          })
        }
      },
      write,
    )
  }
}

pub type ListPrinter { layout: Layout, judge: Judge, planner: Planner }

pub fn ListPrinter.new(known: Catalog, format: Format, length: Length) -> ListPrinter {
  planner = Planner(known, length)
  ListPrinter {
    layout: Layout(known, format, planner.most_choices()),
    judge: Judge(known),
    planner,
  }
}

pub fn ListPrinter.print<E: Copy>(
  self,
  groups: [Group],
  sizes: Sizes,
  write: concurrent fn([u8]) fails E,
) {
  ListPrinter { layout, judge, planner } = self
  write(layout.preamble(is_numbered: true))
  lines_each = planner.most_choices() + 2
  students_per_piece = max(1, sizes.piece_bytes / 2 / (lines_each * layout.line_size()))
  var runs = List<Run>(), plans = List.filled(cores.count(), Plan())
  for number, group in groups {
    runs.extend(divide(number, group.size(), max(1, sizes.plan_choices / lines_each)))
  }

  for batch in runs.chunks(plans.size) {
    plans[..batch.size].parallel_each((at, edit plan) => {
      planner.fill(edit plan, groups[batch[at].of], batch[at].first, batch[at].count)
    })

    var parts = List<Run>()
    for at, run in batch { parts.extend(divide(at, run.count, students_per_piece)) }
    pieces.write_in_order(parts.size, (piece, edit out) => {
      part = parts[piece]
      run = batch[part.of]
      for number in part.first..part.first + part.count {
        (student, choices) =
          (groups[run.of].member(run.first + number), plans[part.of].choices(number))
        layout.add_list(edit out, student, choices, judge.of_choices(choices.entries, student.rank))
      }
    }, write)
  }
}

// Students who are next to each other, in the group or the plan whose number is `of`.
data Run { of: Size, first: Size, count: Size }

fn divide(of: Size, count: Size, most: Size) -> List<Run> {
  List.filled_by(count.ceil_div(most), at => Run {
    of,
    first: at * most,
    count: min(most, count - at * most),
  })
}
