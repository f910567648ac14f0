part of model

proof fn cold_spell_counts(stand: Stand, last: Int, count: Int) {
  require stand.rules.earliest_rest >= 0, count >= 0
  decreases count
  claim ends_cold_days(stand, last, count) == (stand.cold_spell(last + 1) >= count)

  if count > 0 { cold_spell_counts(stand, last - 1, count - 1) }
}

proof fn active_until_a_cold_spell(stand: Stand, days: Int) {
  require 0 <= days <= stand.rules.latest_rest

  spec end = stand.active_days(days)
  claim end == days or stand.cold_spell(end + 1) >= stand.rules.cold_days
  claim every day in 0..end { stand.cold_spell(day + 1) < stand.rules.cold_days }

  if days > 0 { active_until_a_cold_spell(stand, days - 1) }
}
