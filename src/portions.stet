// Divides the output into portions, so that no line is left out, repeated or moved.

// Students who are next to each other, in the group or the plan whose number is `of`.
pub data Run { of: Size, first: Size, count: Size }

spec fn students_from(of: Int, first: Int, end: Int) -> [(Int, Int)] {
  range_list(first, end).map(number => (of, number))
}

pub spec fn students_in(runs: [Run]) -> [(Int, Int)] {
  runs.flat_map(run => students_from(run.of, run.first, run.first + run.count))
}

// Each student of each group, in order, as the group's number and their own.
pub spec fn everyone(group_sizes: [Size]) -> [(Int, Int)] {
  last = group_sizes.last() else return []
  everyone(group_sizes[..group_sizes.size - 1]) + students_from(group_sizes.size - 1, 0, last)
}

pub fn into_runs(group_sizes: [Size], longest: Size) -> List<Run> {
  require longest > 0
  claim students_in(result) == everyone(group_sizes)
  claim every run in result {
    run.of < group_sizes.size and run.first + run.count <= group_sizes[run.of]
  }

  var runs = List<Run>()
  for of, size in group_sizes {
    var first: Size = 0
    while first < size {
      invariant first <= size
        and students_in(runs) == everyone(group_sizes[..of]) + students_from(of, 0, first)

      count = min(longest, size - first)
      runs.push(Run { of, first, count })
      first += count
    }
  }

  runs
}

// A piece of the estimates has the lines of some of a group's students, for some of the programs.
pub data Block { first_student: Size, end_student: Size, first_program: Size, end_program: Size }

// A block has all the lines of several students, or else a stripe of one student's lines.
pub type Grid {
  pub readonly program_count: Size,
  block_students: Size,
  stripe_size: Size,
  stripes: Size,
}
  claim @block_students >= 1 and @stripes >= 1 and (@block_students == 1 or @stripes == 1)
  claim @stripe_size % 64 == 0
  claim (@stripes - 1) * @stripe_size < max(1, @program_count) <= @stripes * @stripe_size

pub fn Grid.new(program_count: Size, line_bytes: Size, block_bytes: Size) -> Grid {
  require line_bytes > 0, block_bytes > 0
  claim result.program_count == program_count

  student_bytes = (program_count + 2) * line_bytes
  stripe_size = max(1, program_count).ceil_div(student_bytes.ceil_div(block_bytes)).round_up(64)
  Grid {
    program_count,
    block_students: max(1, block_bytes / student_bytes),
    stripe_size,
    stripes: max(1, program_count).ceil_div(stripe_size),
  }
}

pub fn Grid.block_count(self, student_count: Size) -> Size {
  claim (result == 0) == (student_count == 0)

  student_count.ceil_div(@block_students) * @stripes
}

pub fn Grid.block(self, student_count: Size, number: Size) -> Block {
  claim result.first_program % 64 == 0
    and result.first_program <= result.end_program <= @program_count
  claim result.end_student <= student_count

  (first_student, first_program) =
    (number / @stripes * @block_students, number % @stripes * @stripe_size)
  Block {
    first_student,
    end_student: min(first_student + @block_students, student_count),
    first_program,
    end_program: min(first_program + @stripe_size, @program_count),
  }
}

// A line is named by its student and its program.
spec fn Block.first_line(self) -> (Int, Int) { (@first_student, @first_program) }

spec fn Block.line_after(self, program_count: Int) -> (Int, Int) {
  if @end_program == program_count { (@end_student, 0) } else { (@first_student, @end_program) }
}

// Taken in order, the blocks have every student's line for every program, once and in order.
pub proof fn blocks_follow_each_other(grid: Grid, student_count: Size, number: Size) {
  require number < grid.block_count(student_count)

  spec block = grid.block(student_count, number)

  // Its own lines are consecutive.
  claim block.end_student == block.first_student + 1
    or (block.first_student < block.end_student
      and block.first_program == 0
      and block.end_program == grid.program_count)
  claim if number == 0 { block.first_line() == (0, 0) }
  claim block.line_after(grid.program_count)
    == if number + 1 == grid.block_count(student_count) {
      (student_count, 0)
    } else {
      grid.block(student_count, number + 1).first_line()
    }

  (row, stripe, rows) =
    (number / grid.stripes, number % grid.stripes, student_count.ceil_div(grid.block_students))
  quotient_bound(number, grid.stripes, rows)
  mul_monotonic(row, rows - 1, grid.block_students)
  if stripe + 1 == grid.stripes {
    division_is_unique(number + 1, grid.stripes, row + 1, 0)
    if row + 1 < rows {
      mul_monotonic(row + 1, rows - 1, grid.block_students)
      mul_monotonic(row + 2, rows, grid.stripes)
    }
  } else {
    division_is_unique(number + 1, grid.stripes, row, stripe + 1)
    mul_monotonic(stripe + 1, grid.stripes - 1, grid.stripe_size)
    mul_monotonic(row + 1, rows, grid.stripes)
  }
}
