test "picks are sorted, however many there are" {
  count = each(0, 1, spare_picks, spare_picks + 1, 8 * spare_picks, 8 * spare_picks + 1)
  picks = List.filled_by(count + spare_picks, at => u32(at * 37 % 1009))
  var choices = List.filled(count, u32(0))
  put_in_order(picks, count, edit choices)
  expect choices == picks[..count].sorted()
}
