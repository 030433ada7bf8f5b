test "runs stop at the end of each group, and skip an empty one" {
  expect into_runs([3, 0, 2], 2) == [
    Run { of: 0, first: 0, count: 2 },
    Run { of: 0, first: 2, count: 1 },
    Run { of: 2, first: 0, count: 2 },
  ]
}

test "the blocks have each line once, in order" {
  (programs, students) = (each(0, 1, 64, 65, 200), each(0, 1, 7))
  grid = Grid(programs, 10, each(1, 700, 2020, 5000))
  var lines = List<Int>()
  for number in 0..grid.block_count(students) {
    block = grid.block(students, number)
    for student in block.first_student..block.end_student {
      for at in block.first_program..block.end_program { lines.push(student * programs + at) }
    }
  }

  expect lines == List.filled_by(students * programs, line => line)
}
