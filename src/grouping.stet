// A counting sort, for items that each have a small number.

// Calls `place(item, position)` for each item, so that they're in order of group, and otherwise
// keep their order. Returns the position at which each group starts, and then their end.
pub inline fn arrange(groups: [u16], count: Size, place: fn(Size, Size)) -> List<u32> {
  var starts = List.filled(count + 1, u32(0))
  edit next = starts[1..]
  for group in groups { next[group] += 1 }

  var total: u32 = 0
  for edit size in next { total += replace(edit size, total) }

  for item, group in groups {
    position = next[group]
    next[group] = position + 1
    place(item, position)
  }

  starts
}
