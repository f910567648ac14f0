part of reports

proof fn earlier_part_is_kept(before: [u64], after: [u64], earlier: Int, rank: Int, size: Int) {
  require 0 <= earlier < rank, size >= 0, rank * size <= before.size, before.size <= after.size
  require every at in 0..rank * size { after[at] == before[at] }
  claim own_part(after, earlier, size) == own_part(before, earlier, size)
}

proof fn site_has_its_model(
  rules: Thresholds,
  days: Filled,
  coding: Coding,
  code: Size,
  site: Site,
) {
  require coding.means(code, site)
  claim stand_at(Limits(rules), days, site) == stand_with(rules, days, coding, code)
}
