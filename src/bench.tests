// A simulated bench for the tests. It makes a stream as a list of bits, and calls nothing of the
// collector's.
import random
import ./rhythm { Rhythm }
import ./window { Window }

// A subframe has 96 bits and lasts a second, and six markers make a lock.
pub const rig: Rhythm = Rhythm {
  word_bits: 12,
  subframe_words: 8,
  bits_per_second: 96,
  markers: [0x247, 0x5b8, 0xa47, 0xdb8],
}

// The four lines that a layout of this rhythm begins with.
pub fn header(rhythm: Rhythm) -> Text {
  markers = rhythm.markers.map(marker => "0x{marker.hex(1)}").join(" ")
  "word_bits {rhythm.word_bits}\nsubframe_words {rhythm.subframe_words}\n"
    + "bits_per_second {rhythm.bits_per_second}\nmarkers {markers}\n"
}

pub fn bits_of(number: Int, width: Int) -> List<Bool> {
  List.filled_by(width, i => (number >> (width - 1 - i)) % 2 == 1)
}

// `data` is given a subframe's number from 0, and a word's number from 2, since 1 is the marker.
pub fn stream(rhythm: Rhythm, subframes: Int, data: fn(Int, Int) -> Int) -> List<Bool> {
  var bits = List<Bool>()
  for subframe in 0..subframes {
    bits += bits_of(rhythm.markers[subframe % rhythm.markers.size], rhythm.word_bits)
    for word in 2..=rhythm.subframe_words {
      bits += bits_of(data(subframe, word), rhythm.word_bits)
    }
  }

  bits
}

// Fills the last byte with zeros.
pub fn pack(bits: [Bool]) -> List<u8> {
  var bytes = List.filled(bits.size.ceil_div(8), u8(0))
  for at, bit in bits {
    if bit { bytes[at / 8] |= u8(128) >> (at % 8) }
  }

  bytes
}

pub fn window_of(bits: [Bool]) -> Window { Window { first_byte: 0, bytes: pack(bits) } }

// Drops bits from `at` if `count` is negative, and otherwise adds that many random ones there.
pub fn slip(edit bits: List<Bool>, at: Int, count: Int, edit rng: random.Rng) {
  if count < 0 { bits.remove_range(at, at - count) }
  for _ in 0..count { bits.insert(at, rng.chance(0.5)) }
}

pub fn flip(edit bits: List<Bool>, at: Int) { bits[at] = not bits[at] }

// Returns what arrives of at least 50 of the rig's subframes, with slips of up to eight bits.
pub fn with_many_slips(sent: [Bool], edit rng: random.Rng) -> List<Bool> {
  var received = copy sent
  for pair in reverse 4..25 {
    // No two slips fall between the same markers, where they could cancel out.
    if rng.chance(0.25) {
      slip(edit received, 192 * pair + rng.below(96), rng.between(-8, 8), edit rng)
    }
  }

  received
}

// From subframe 10 up to `end`, word 4 repeats the marker.
pub fn imitated_until(end: Int, subframes: Int) -> List<Bool> {
  stream(rig, subframes, (subframe, word) => {
    if word == 4 and 10 <= subframe < end { rig.markers[subframe % 4] } else { 0 }
  })
}

const readme: Str = embed "../README.md"

// The 16-bit markers that README.md recommends, from the list there.
pub fn recommended_markers(count: Int) -> List<Int> {
  rows = readme.lines().filter(line => line.starts_with("    0x"))
  rows.join(" ").words().list()[..count].map(word => {
    word.trim_prefix("0x").parse_digits(16) else panic("{word} isn't a marker")
  })
}
