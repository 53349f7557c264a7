// Exact decimal numbers, for times and for values in real units. std's Decimal has 18 digits in
// all, which is too few for a scale such as 180 / 2^20 times a 32-bit count.
import ./rhythm { BitRate }

const places = 18
const billion = 1_000_000_000
pub const one: i128 = 1_000_000_000_000_000_000

// No tick is later than this. README.md says what it takes for a recording to get so far.
pub const max_tick = 1 << 56

// A count of 10^-18.
pub type Amount = i128

// Reads a number such as -12.5, with up to 18 digits on each side of the point.
pub fn parse(text: Str) -> Amount? {
  (whole, after_point) = text.trim_prefix("-").cut('.')
  fraction = after_point else "0"
  if whole.size > places or fraction.size > places { return none }

  size = i128(try whole.parse_digits(10)) * one
    + i128(try fraction.parse_digits(10)) * 10.pow(places - fraction.size)
  if text.starts_with("-") { -size } else { size }
}

pub fn format(amount: Amount) -> Text {
  size = amount.abs()
  sign = if amount < 0 { "-" } else { "" }
  whole = size / one
  var fraction = Int(size - whole * one), digits = places
  if fraction == 0 { return "{sign}{whole}" }

  while fraction % 10 == 0 {
    fraction /= 10
    digits -= 1
  }

  "{sign}{whole}.{fraction.zero_pad(digits)}"
}

// Returns a tick's time in seconds, rounded down to a nanosecond.
pub fn seconds_at(tick: Size, rate: BitRate) -> Amount {
  claim result * rate <= tick * one < (result + billion) * rate

  i128(tick) * billion / rate * billion
}

// Returns the first tick whose time is at least this one, or `max_tick` if none is.
pub fn first_tick_from(time: Amount, rate: BitRate) -> Size {
  require 0 <= time <= one * one
  claim every tick in 0..max_tick { (tick >= result) == (seconds_at(tick, rate) >= time) }

  nanoseconds = (time + billion - 1) / billion
  Int(min((nanoseconds * rate + billion - 1) / billion, max_tick))
}

// **Each tick has its own time,** even at the highest rate.
pub proof fn later_ticks_have_later_times(earlier: Size, later: Size, rate: BitRate) {
  require earlier < later
  claim seconds_at(earlier, rate) < seconds_at(later, rate)
}
