type Key = u16 where it < 5

test "it gives the order of a stable sort" (keys: List<Key>) {
  Sorted { order, ends } = sort(keys.map(key => u16(key)), 5)
  expect order == List.filled_by(keys.size, item => u32(item)).sorted_by(item => keys[item])
  expect every key in 0..5 { ends[key] == keys.count(each => each <= key) }
}
