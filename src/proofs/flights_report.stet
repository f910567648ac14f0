part of reports

spec fn is_first_four(word: Endings, days: u64, marked_from: Int) -> Bool {
  not has_days_in_order(days) or every at in 0..4 {
    day = field(days, at)
    field(word, at) == if day == no_day { 0 } else { flight_code(at + 1, day, day >= marked_from) }
  }
}

spec fn is_unnumbered(
  word: Endings,
  days: u64,
  stand: Stand,
  coverage: Coverage,
  part: Int,
) -> Bool {
  has_days_in_order(days) and every at in 0..4 {
    row = part * flights_per_word + at
    if row < stand.flights().size {
      field(days, at) < no_day
        and field(word, at) > 0
        and ending(stand, coverage, row) <= 0xffff
        and field(word, at) + flight_code(part * flights_per_word, 0, false)
          == ending(stand, coverage, row)
    } else {
      field(days, at) == no_day and field(word, at) == 0
    }
  }
}

spec fn first_code(days: u64, marked: u64, at: Int) -> Int {
  flight_code(at + 1, field(days, at), false) + field(marked, at)
}

proof fn fields_add_up(codes: u64, days: u64, marked: u64) {
  require has_days_in_order(days),
    marked & in_each_field == marked,
    codes == first_four + 2 * days + marked
  claim every at in 0..4 { field(codes, at) == first_code(days, marked, at) }
}

proof fn fields_are_cleared(word: u64, spare: u64) {
  require spare & in_each_field == spare
  claim every at in 0..4 {
    field(word & ~u64(spare * 0xffff), at)
      == if field(spare, at) == 0 { field(word, at) } else { 0 }
  } by {
    field_is_masked(word, u64(spare * 0xffff), at)
  }

  prove every at in 0..4 {
    field(u64(spare * 0xffff), at) == if field(spare, at) == 0 { 0 } else { 0xffff }
  } by bits
}

proof fn field_is_masked(word: u64, mask: u64, at: Int) {
  require 0 <= at < 4
  claim if field(mask, at) == 0 { field(word & ~mask, at) == field(word, at) }
  claim if field(mask, at) == 0xffff { field(word & ~mask, at) == 0 }
}
