test "the bands cover each chance from 15% up exactly once" {
  for estimate in 1..=99 {
    expect list_bands.count(band => band.low <= estimate <= band.high) == Int(estimate >= 15)
  }
}
