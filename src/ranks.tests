expect position(1) == 0
expect position(2) == 1024
expect position(3) == 1623
expect position(max_rank) == 31_639

test "a position is within two steps of the true logarithm" (rank: Rank) {
  expect (F64(Int(position(rank))) - F64(rank).log2() * 1024.0).abs() < 2.0
}
