// An answer is *marked* if it depends on filled-in weather. The reports keep millions of answers,
// so each is packed with its mark into a *code* of 16 bits. That's also the number of the phrase
// that prints it.
import ./calendar { no_day }

// The mark is the code's lowest bit, and the value has the others.
pub data Marked { code: u16 }

pub const value_bits = 15

pub spec fn marked_code(value: Int, is_marked: Bool) -> Int { 2 * value + Int(is_marked) }
pub spec fn has_mark(code: Int) -> Bool { code % 2 == 1 }

pub inline fn Marked.new(value: Int, is_marked: Bool) -> Marked {
  claim result.code == marked_code(value, is_marked)
  claim result.value() == value, result.is_marked() == is_marked

  Marked { code: u16(2 * value + Int(is_marked)) }
}

pub inline fn Marked.value(self) -> u16 { @code / 2 }
pub inline fn Marked.is_marked(self) -> Bool { @code % 2 == 1 }

// Returns each value below `end`, without and with a mark. Each is at its code.
pub fn all_below(end: Size) -> List<Marked> {
  List.filled_by(2 * end, code => Marked { code: u16(code) })
}

// A flight's number and its marked day. The number 0, with `no_day`, says that there's no flight.
pub data MarkedFlight { code: u16 }

// Each number has a code for every day and for `no_day`, without and with a mark.
const codes_per_number = 2 * (no_day + 1)

// This fills the spare places in a list of rows. No row has its code, which is flight 0 on a day.
pub const no_row = MarkedFlight { code: 0 }

pub spec fn flight_code(number: Int, day: Int, is_marked: Bool) -> Int {
  marked_code(number * (no_day + 1) + day, is_marked)
}

pub inline fn MarkedFlight.new(number: Int, day: Int, is_marked: Bool) -> MarkedFlight {
  claim result.code == flight_code(number, day, is_marked)
  claim if 0 <= day <= no_day {
    result.number() == number and result.day().code == marked_code(day, is_marked)
  }

  MarkedFlight { code: u16(number * codes_per_number + 2 * day + Int(is_marked)) }
}

pub inline fn MarkedFlight.number(self) -> Int { @code / codes_per_number }
pub inline fn MarkedFlight.day(self) -> Marked { Marked { code: @code % codes_per_number } }
