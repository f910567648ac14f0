part of reports

proof fn earlier_part_is_kept<T: Exact>(
  before: [T],
  after: [T],
  earlier: Int,
  rank: Int,
  size: Int,
) {
  require 0 <= earlier < rank, size >= 0, rank * size <= before.size, before.size <= after.size
  require every at in 0..rank * size { identical(after[at], before[at]) }
  claim identical(own_part(after, earlier, size), own_part(before, earlier, size))
}

proof fn site_has_its_model(
  rules: Thresholds,
  days: Filled,
  coding: Coding,
  code: Size,
  site: Site,
) {
  require coding.means(code, site)
  claim stand_at(Limits(rules), days, site) == stand_with(rules, days, coding, code)
}

proof fn site_has_its_trio(
  rules: Thresholds,
  cases: Cases,
  coding: Coding,
  code: Size,
  site: Site,
) {
  require coding.means(code, site)
  claim trio_at(Limits(rules), cases, site) == trio_with(rules, cases, coding, code)
}

proof fn warmer_days_make_a_warmer_stand(limits: Limits, cool: Filled, warm: Filled, site: Site) {
  require cool.is_no_warmer_than(warm)
  claim stand_at(limits, cool, site).is_no_warmer_than(stand_at(limits, warm, site))
}

proof fn same_days_start_alike(limits: Limits, days: Filled, other: Filled, site: Site) {
  require days.starts_like(other)
  claim stand_at(limits, days, site)
    .starts_like(stand_at(limits, other, site), days.coverage.measured_days)
}
