test "the bands cover each chance from 15% up exactly once" {
  for estimate in 1..=99 {
    expect list_bands.count(band => band.has(u8(estimate))) == Int(estimate >= 15)
  }
}

test "a lone match is found in a whole vector or in the remainder, unless it's before the start" {
  for at in 0..70 {
    var chances = List<Chance>.filled(70, 89)
    chances[at] = 90
    for start in 0..=70 {
      expect safe_band(90).find(chances, start) == if start <= at { at } else { 70 }
    }
  }
}

test "the vector search agrees with a plain one" (band: Band, chances: [Chance; 80]) {
  expect band.find(chances, 0)
    == (chances.find_where(each => band.low <= each <= band.high) else 80)
}
