part of grouping

spec fn is_group_placed(groups: [u16], group: Int, items: [u16], done: Int) -> Bool {
  start = start_of(groups, group)
  every at, item in members(groups, group, done) {
    start + at < items.size and items[start + at] == item
  }
}

spec fn are_placed(groups: [u16], count: Int, items: [u16], done: Int) -> Bool {
  every group in 0..count { is_group_placed(groups, group, items, done) }
}

proof fn members_grow(groups: [u16], group: Int, from: Int, to: Int) {
  require from <= to
  decreases to - from
  claim members(groups, group, from).size <= members(groups, group, to).size

  if from < to { members_grow(groups, group, from, to - 1) }
}

proof fn starts_grow(groups: [u16], from: Int, to: Int) {
  require from <= to
  decreases to - from
  claim start_of(groups, from) <= start_of(groups, to)

  if from < to { starts_grow(groups, from, to - 1) }
}

proof fn members_are_counted(groups: [u16], group: Int, end: Int) {
  require 0 <= end <= groups.size
  claim members(groups, group, end).size + groups[..end].count(other => other < group)
    == groups[..end].count(other => other < group + 1)

  if end > 0 { members_are_counted(groups, group, end - 1) }
}

proof fn starts_are_counts(groups: [u16], group: Int) {
  claim start_of(groups, group) == groups.count(other => other < group)

  if group > 0 {
    starts_are_counts(groups, group - 1)
    members_are_counted(groups, group - 1, groups.size)
  }
}

proof fn one_more_is_placed(groups: [u16], count: Int, before: [u16], after: [u16], item: Int) {
  require 0 <= item < min(groups.size, 1 << 16), are_placed(groups, count, before, item)

  spec position = next_position(groups, groups[item], item)

  require position < before.size, after == before.with_item_at(position, u16(item))

  claim are_placed(groups, count, after, item + 1)

  members_grow(groups, groups[item], item + 1, groups.size)
  prove every group in 0..count { is_group_placed(groups, group, after, item + 1) } by {
    members_grow(groups, group, item, groups.size)
    if group != groups[item] {
      starts_grow(groups, min(group, groups[item]) + 1, max(group, groups[item]))
    }
  }
}

proof fn position_has_a_group(groups: [u16], items: [u16], starts: [u32], at: Int, end: Int) {
  require is_order(groups, items, starts), 0 <= end < starts.size, 0 <= at < start_of(groups, end)
  decreases end
  claim at < items.size
    and items[at] < groups.size
    and start_of(groups, groups[items[at]]) <= at < start_of(groups, groups[items[at]] + 1)

  start = start_of(groups, end - 1)
  if at < start { position_has_a_group(groups, items, starts, at, end - 1) }
}

pub proof fn order_is_sorted(groups: [u16], items: [u16], starts: [u32]) {
  require is_order(groups, items, starts), items.size == groups.size <= 1 << 16
  require starts.size > 0, every group in groups { group < starts.size - 1 }
  claim every item in 0..groups.size { items.has(u16(item)) } by {
    prove members(groups, groups[item], groups.size).has(item)
  }

  claim every later in 1..items.size {
    max(items[later - 1], items[later]) < groups.size
      and groups[items[later - 1]] <= groups[items[later]]
  } by {
    position_has_a_group(groups, items, starts, later - 1, starts.size - 1)
    position_has_a_group(groups, items, starts, later, starts.size - 1)
  }

  starts_are_counts(groups, starts.size - 1)
}
