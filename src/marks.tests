test "every marked value is at its own code" {
  all = all_below(1 << value_bits)
  for value in 0..1 << value_bits {
    for is_marked in [false, true] {
      found = all[Marked(value, is_marked).code]
      expect found.value() == value and found.is_marked() == is_marked
    }
  }
}

test "a flight reads back, and is never taken for a spare place" {
  (number, day, is_marked) =
    (each(1, 2, calendar.max_flights), each(0, 1, no_day), each(false, true))
  flight = MarkedFlight(number, day, is_marked)
  expect flight.number() == number and flight.day() == Marked(day, is_marked)
  expect flight != no_row and MarkedFlight(0, no_day, is_marked) != no_row
}
