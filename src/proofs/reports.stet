part of reports

proof fn earlier_part_is_kept(before: [u64], after: [u64], earlier: Int, rank: Int, size: Int) {
  require 0 <= earlier < rank, size >= 0, rank * size <= before.size, before.size <= after.size
  require every at in 0..rank * size { after[at] == before[at] }
  claim own_part(after, earlier, size) == own_part(before, earlier, size)

  prove earlier * size + size <= rank * size
}

proof fn site_has_its_model(
  rules: Thresholds,
  days: Filled,
  coding: Coding,
  code: Size,
  site: Site,
) {
  require coding.means(code, site)
  claim stand_at(Limits(rules), days, site) == stand_with(rules, days, coding, code)
}

proof fn outlook_reads_back(words: [u64], flown: Flights, stand: Stand, coverage: Coverage) {
  require 0 < words.size <= 1 << 48, stand.has_flights(flown)
  require words[0] == flown.rest + (coverage.measured_days << 16), words[1..] == flown.words
  claim is_outlook(words, stand, coverage)

  prove read_outlook(words).0 == flown, read_outlook(words).1 == coverage
}
