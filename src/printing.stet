// Divides the students' estimates and lists among the cores.
import ./buffers { Buffer }
import ./catalog { Catalog }
import ./chance { SafeFrom }
import ./eligibility { Eligibility, OpenSets }
import ./pieces
import ./plans { Length, Plan, Planner }
import ./portions { Block, Grid, Run }
import ./report { Format, Layout }
import ./roster { Group }
import ./rules
import ./verdicts { Judge, is_ineligible }

// How much work is done at once, which makes no difference to what's printed.
pub data Sizes { piece_bytes: Size where it > 0, plan_choices: Size }

// A piece fits in a core's cache, along with the lines that it's copied from.
pub const usual_sizes = Sizes { piece_bytes: 480 * 1024, plan_choices: 500_000 }

pub type EstimatePrinter {
  layout: Layout,
  judge: Judge,
  program_count: Size,
  eligibility: Eligibility,
}
  claim identical(@layout.entries, @judge.entries)
    and identical(@eligibility.entries, @judge.entries)
  claim @program_count == @judge.entries.size

pub fn EstimatePrinter.new(known: Catalog, format: Format, safe_from: SafeFrom) -> EstimatePrinter {
  claim identical(result.judge.entries, known.entries) and result.layout.safe_from == safe_from

  EstimatePrinter {
    layout: Layout(known, format, safe_from),
    judge: Judge(known),
    program_count: known.entries.size,
    eligibility: Eligibility(known.entries),
  }
}

pub fn EstimatePrinter.print<E: Copy>(
  self,
  groups: [Group],
  sizes: Sizes,
  write: concurrent fn([u8]) fails E,
) {
  write(@layout.preamble(is_numbered: false))
  grid = Grid(@program_count, @layout.line_size(), sizes.piece_bytes)
  var writer = pieces.Writer()
  for group in groups {
    open_sets = OpenSets(@eligibility, group)
    writer.write_in_order(
      grid.block_count(group.size()),
      (piece, edit out) => @add_block(edit out, open_sets, grid.block(group.size(), piece)),
      write,
    )
  }
}

fn EstimatePrinter.add_block(self, edit out: Buffer, open_sets: OpenSets, block: Block) {
  proved require identical(open_sets.eligibility, @eligibility) and block.first_program % 64 == 0

  // Each of the block's students comes once and in order, and is only called ineligible if they
  // are.
  claim Layout.add_estimates.calls.size == max(0, block.end_student - block.first_student)
  claim before Layout.add_estimates(_, _, student, first, found) {
    (group, number) = (open_sets.group, block.first_student + Layout.add_estimates.calls.size)
    group.has_at(number, student)
      and first == block.first_program
      and first + found.size == block.end_program <= @judge.entries.size
      and every row, verdict in found {
        is_ineligible(verdict)
          == not @judge.entries[first + row].is_open_to(group.subjects_of(number))
      }
  }

  for number in block.first_student..block.end_student {
    student = open_sets.group.member(number)
    open_sets.lend(student.subject_set, open => {
      found = @judge.between(block.first_program, block.end_program, student.rank, open)
      @layout.add_estimates(edit out, student, block.first_program, found)
    })
  }
}

pub type ListPrinter { layout: Layout, judge: Judge, planner: Planner }
  claim identical(@layout.entries, @judge.entries) and identical(@planner.entries, @judge.entries)

  // A list is picked by the labels that it's printed with.
  claim @layout.safe_from == @planner.safe_from

pub fn ListPrinter.new(
  known: Catalog,
  format: Format,
  length: Length,
  safe_from: SafeFrom,
) -> ListPrinter {
  claim identical(result.planner.entries, known.entries) and result.planner.length == length
  claim result.layout.safe_from == safe_from

  planner = Planner(known, length, safe_from)
  ListPrinter {
    layout: Layout(known, format, safe_from, planner.most_choices()),
    judge: Judge(known),
    planner,
  }
}

pub fn ListPrinter.print<E: Copy>(
  self,
  groups: [Group],
  sizes: Sizes,
  write: concurrent fn([u8]) fails E,
) {
  write(@layout.preamble(is_numbered: true))
  lines_each = @planner.most_choices() + 2
  students_per_piece = max(1, sizes.piece_bytes / 2 / (lines_each * @layout.line_size()))
  runs =
    portions.into_runs(groups.map(group => group.size()), max(1, sizes.plan_choices / lines_each))

  // While one batch of runs is printed, the next is planned.
  var writer = pieces.Writer(), batch: [Run] = []
  var plans = List.filled(pieces.most_chores(), RunPlan {})
  with NextPlans = Shelf { plans } {
    for next_batch in runs.chunks(plans.size).list() + [runs[..0]] {
      if plans[..batch.size].map(plan => plan.run) != batch {
        panic("each run was planned in its turn")
      }

      parts = portions.into_runs(batch.map(run => run.count), students_per_piece)
      writer.write_beside_chores(
        parts.size,
        (piece, edit out) => @add_lists(edit out, groups, plans[parts[piece].of], parts[piece]),
        write,
        next_batch.size,
        at => {
          var plan = NextPlans.exchange(at, RunPlan {})
          @fill(edit plan, groups, next_batch[at])
          _ = NextPlans.exchange(at, plan)
        },
      )

      for at, edit plan in plans {
        plan = NextPlans.exchange(at, replace(edit plan, RunPlan {}))
      }

      batch = next_batch
    }
  }
}

// A plan stays with its run, so that it can't be printed for other students.
type RunPlan { run: Run = Run { of: 0, first: 0, count: 0 }, lists: Plan = Plan() }

spec fn ListPrinter.has_filled(self, plan: RunPlan, groups: [Group]) -> Bool {
  plan.run.of < groups.size and every number in 0..plan.run.count {
    @planner.has_planned(plan.lists, groups[plan.run.of], plan.run.first, number)
  }
}

fn ListPrinter.fill(self, edit plan: RunPlan, groups: [Group], run: Run) {
  claim plan.run == run and @has_filled(plan, groups)

  plan.run = run
  @planner.fill(edit plan.lists, groups[run.of], run.first, run.count)
}

// `part` is some of the plan's students.
fn ListPrinter.add_lists(self, edit out: Buffer, groups: [Group], plan: RunPlan, part: Run) {
  require part.first + part.count <= plan.run.count

  // Each of them comes once and in order, with a list that keeps the rules for them, and the
  // reasons for what it leaves off.
  claim Layout.add_list.calls.size == part.count
  claim before Layout.add_list(_, _, student, choices, _, left_off) {
    number = plan.run.first + part.first + Layout.add_list.calls.size
    plan.run.of < groups.size
      and groups[plan.run.of].has_at(number, student)
      and if @has_filled(plan, groups) {
        (subjects, wishes) =
          (groups[plan.run.of].subjects_of(number), groups[plan.run.of].wishes_of(number))
        @planner.allows(choices.entries, choices.summary, subjects, wishes, student.rank)
          and rules.explains(
            left_off, choices.entries, @planner.entries, subjects, wishes, @planner.length,
          )
      }
  }

  group = groups[plan.run.of]
  for number in part.first..part.first + part.count {
    (student, choices) = (group.member(plan.run.first + number), plan.lists.choices(number))
    found = @judge.of_choices(choices.entries, student.rank)
    left_off = @planner.left_off(choices, group, plan.run.first + number)
    @layout.add_list(edit out, student, choices, found, left_off)
  }
}

// Plans are passed between the cores, so that their memory is used again.
type Shelf { plans: List<RunPlan> }

fn Shelf.exchange(edit self, at: Size, take plan: RunPlan) -> RunPlan {
  replace(edit @plans[at], plan)
}

locked port NextPlans = Shelf { exchange }
