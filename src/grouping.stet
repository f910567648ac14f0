// A counting sort, for items that each have a small number.
part proofs/grouping

// The items before `end` that are in a group.
pub spec fn members(groups: [u16], group: Int, end: Int) -> List<Int> {
  claim every item in result { 0 <= item < min(end, groups.size) and groups[item] == group }
  claim every item in 0..min(end, groups.size) { groups[item] != group or result.has(item) }
  claim every later in 0..result.size {
    every earlier in 0..later { result[earlier] < result[later] }
  }

  if end <= 0 { return [] }
  earlier = members(groups, group, end - 1)
  if end <= groups.size and groups[end - 1] == group { earlier + [end - 1] } else { earlier }
}

// How many items are in the groups before this one.
pub spec fn start_of(groups: [u16], group: Int) -> Int {
  claim result >= 0

  if group <= 0 { return 0 }
  start_of(groups, group - 1) + members(groups, group - 1, groups.size).size
}

spec fn next_position(groups: [u16], group: Int, item: Int) -> Int {
  start_of(groups, group) + members(groups, group, item).size
}

// Calls `place(item, position)` for each item, so that they're in order of group, and otherwise
// keep their order. Returns the position at which each group starts, and then their end.
pub inline fn arrange(groups: [u16], count: Size, place: fn(Int, Size)) -> List<u32> {
  claim result.size == count + 1, every group, start in result { start == start_of(groups, group) }

  var starts = List.filled(count + 1, u32(0))
  edit next = starts[1..]
  find_starts(groups, edit next)
  for item, group in groups {
    invariant every other in 0..count { next[other] == next_position(groups, other, item) }

    position = next[group]
    next[group] = position + 1
    place(item, position)
  }

  prove starts[0] == 0
  starts
}

inline fn find_starts(groups: [u16], edit starts: [u32]) {
  proved require every start in starts { start == 0 }
  claim every group, start in starts { start == start_of(groups, group) }

  for item, group in groups {
    invariant every other, size in starts { size == members(groups, other, item).size }

    starts[group] += 1
  }

  var total: u32 = 0
  for group in 0..starts.size {
    invariant total == start_of(groups, group)

    total += replace(edit starts[group], total)
  }
}

// Each group's part of `items` has just its members, in their first order.
pub spec fn is_order(groups: [u16], items: [u16], starts: [u32]) -> Bool {
  every group in 0..starts.size - 1 {
    starts[group] == start_of(groups, group)
      and starts[group] <= starts[group + 1] <= items.size
      and items[starts[group]..starts[group + 1]] == members(groups, group, groups.size)
  }
}

// Returns the items in the order that `arrange` gives them, and its starts.
pub inline fn order(groups: [u16], count: Size) -> (List<u16>, List<u32>) {
  claim result.0.size == groups.size,
    result.1.size == count + 1,
    is_order(groups, result.0, result.1)

  var items = List.filled(groups.size, u16(0))
  starts = arrange(groups, count, (item, position) => {
    invariant items.size == groups.size, are_placed(groups, count, items, item)

    spec before = items
    items[position] = u16(item)
    proof one_more_is_placed(groups, count, before, items, item)
  })

  (items, starts)
}
