// A stretch of a recording's bits. Positions count from the recording's first bit, and each byte's
// highest bit comes first.
import cursor/bits
import ./rhythm

pub const max_recording_bytes = 1 << 40

pub type ByteCount = Int where 0 <= it <= max_recording_bytes
pub type Width = Int where 1 <= it <= rhythm.max_word_bits

pub data Window { first_byte: ByteCount, bytes: List<u8> }
  where first_byte + bytes.size <= max_recording_bytes

pub fn Window.start(self) -> Int { 8 * @first_byte }

pub fn Window.end(self) -> Int { 8 * (@first_byte + @bytes.size) }

pub spec fn Window.holds(self, at: Int, width: Int) -> Bool { @start() <= at <= @end() - width }

// The `width` bits from `at` as a number, with the first of them highest.
pub spec fn Window.number_at(self, at: Int, width: Int) -> Int {
  opaque
  bits.number_at(@bytes, at - @start(), width)
}

pub spec fn Window.is_part_of(self, whole: Window) -> Bool {
  whole.start() <= @start()
    and @end() <= whole.end()
    and every i, byte in @bytes { byte == whole.bytes[@first_byte - whole.first_byte + i] }
}

pub proof fn parts_read_the_same(part: Window, whole: Window, at: Int, width: Int) {
  require part.is_part_of(whole), part.holds(at, width), width >= 0
  decreases width
  claim part.number_at(at, width) == whole.number_at(at, width)

  if width > 0 { parts_read_the_same(part, whole, at, width - 1) }
}

pub proof fn numbers_split(window: Window, at: Int, high: Size, low: Size) {
  require window.holds(at, high + low), high + low <= rhythm.max_word_bits
  claim window.number_at(at, high + low) >> low == window.number_at(at, high)
  claim window.number_at(at, high + low) % (1 << low) == window.number_at(at + high, low)

  numbers_join(window, at, high, low)
}

proof fn numbers_join(window: Window, at: Int, high: Size, low: Size) {
  require window.holds(at, high + low), high + low <= rhythm.max_word_bits
  decreases low
  claim window.number_at(at, high + low)
    == window.number_at(at, high) * (1 << low) + window.number_at(at + high, low)
  claim 0 <= window.number_at(at + high, low) < 1 << low

  if low > 0 { numbers_join(window, at, high, low - 1) }
}

// Returns the number in the `width` bits from `at`, or none if they aren't all here.
pub fn Window.get(self, at: Int, width: Width) -> Int? {
  claim (result is not none) == @holds(at, width)
  claim if result is some(number) { number == @number_at(at, width) and 0 <= number < 1 << width }

  if at < @start() or at > @end() - width { return none }
  word = bits.peek_at(@bytes, at - @start())
  proof bits.top_bits_are_number(word, @bytes, at - @start(), width)
  prove (word >> 1) >> (63 - width) == word >> (64 - width) by bits
  Int(word >> (64 - width))
}

test "a window reads the same as taking one bit at a time" (bytes: List<u8>, width: Width) {
  window = Window { first_byte: 3, bytes }
  expect window.get(23, width) is none and window.get(window.end() - width + 1, width) is none
  for at in 0..=8 * bytes.size - width {
    var number = 0
    for bit in at..at + width {
      number = 2 * number + Int(bytes[bit / 8] >> (7 - bit % 8)) % 2
    }

    expect window.get(24 + at, width) == number
  }
}
