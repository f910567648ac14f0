test "items are arranged as a stable sort would" (numbers: List<u16>) {
  groups = numbers.map(number => number % 5)
  var order = List.filled(groups.size, -1)
  starts = arrange(groups, 5, (item, position) => { order[position] = item })
  expect order == List.filled_by(groups.size, item => item).sorted_by(item => groups[item])
  expect starts == List.filled_by(6, later => u32(groups.count(group => group < later)))
}
