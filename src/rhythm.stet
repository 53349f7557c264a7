// The part of a layout that says how the stream repeats. A frame has one subframe for each marker,
// and each subframe begins with its marker.
import bytes { Bytes }

pub const max_word_bits = 32
pub const max_subframe_words = 8_192
pub const max_markers = 64

pub type WordBits = Int where 8 <= it <= max_word_bits
pub type SubframeWords = Int where 2 <= it <= max_subframe_words
pub type BitRate = Int where 1 <= it <= 1_000_000_000

pub data Rhythm {
  word_bits: WordBits,
  subframe_words: SubframeWords,  // This counts the marker.
  bits_per_second: BitRate,
  markers: List<Int>,
} where 2 <= markers.size <= max_markers

pub Rhythm is Bytes

pub spec fn Rhythm.has_distinct_markers(self) -> Bool {
  every later in 0..@markers.size {
    every earlier in 0..later { @markers[earlier] != @markers[later] }
  }
}

pub fn Rhythm.subframe_bits(self) -> Int { @word_bits * @subframe_words }

pub fn Rhythm.frame_bits(self) -> Int { @markers.size * @subframe_bits() }

// How many markers in a row confirm a lock. They hold 64 bits between them, so noise won't do it.
// Fewer than six would make a second rhythm so short that shifted markers could pass for one.
pub fn Rhythm.markers_to_lock(self) -> Int {
  claim 6 <= result <= 8 and result * @word_bits >= 64

  max(6, 64.ceil_div(@word_bits))
}

// How many bits those markers span.
pub fn Rhythm.bits_to_lock(self) -> Int { (@markers_to_lock() - 1) * @subframe_bits() + @word_bits }

// How many markers in a row make a second rhythm, which stops a lock. There's room for one more
// than this between a lock's markers, so that a damaged marker or a slip still leaves enough.
pub fn Rhythm.markers_to_rival(self) -> Int { @markers_to_lock() - 2 }

// How many bits it can take to rule out a second rhythm, which may begin just before a lock's last
// marker.
pub fn Rhythm.bits_to_decide(self) -> Int {
  @bits_to_lock() + (@markers_to_rival() - 1) * @subframe_bits()
}

// How many bits it can take to trust a subframe, since a second rhythm as long as a lock may begin
// at the end of the next one.
pub fn Rhythm.bits_to_trust(self) -> Int { 2 * @subframe_bits() + @bits_to_lock() }

// Returns whether a slip of up to half a word could leave this marker looking unmoved, as a slip of
// two bits does to 10101010 if the next two are 10.
pub fn hides_small_slips(marker: Int, word_bits: WordBits) -> Bool {
  for shift in 1..=word_bits / 2 {
    if marker >> shift == marker % (1 << (word_bits - shift)) { return true }
  }

  false
}

// Returns whether a flawless stream could hold a second rhythm, though every subframe has the same
// data. Steady data can't spell different markers by itself, so each word of that rhythm is part of
// a real marker, with the same data bits after it or before it.
pub fn Rhythm.can_be_read_out_of_step(self) -> Bool {
  for shift in 1..@word_bits {
    for real in 0..@markers.size {
      for seen in 0..@markers.size {
        if @can_be_read_late(shift, real, seen) or @can_be_read_early(shift, real, seen) {
          return true
        }
      }
    }
  }

  false
}

// Whether the markers from phase `real` on, read `shift` bits late, could be those from `seen` on.
pub fn Rhythm.can_be_read_late(self, shift: Int, real: Int, seen: Int) -> Bool {
  require 0 < shift < @word_bits

  kept = @word_bits - shift
  for i in 0..@markers_to_rival() {
    if @head(seen + i, kept) != @tail(real + i, kept) { return false }
    if @tail(seen + i, shift) != @tail(seen, shift) { return false }
  }

  true
}

pub fn Rhythm.can_be_read_early(self, shift: Int, real: Int, seen: Int) -> Bool {
  require 0 < shift < @word_bits

  kept = @word_bits - shift
  for i in 0..@markers_to_rival() {
    if @tail(seen + i, kept) != @head(real + i, kept) { return false }
    if @head(seen + i, shift) != @head(seen, shift) { return false }
  }

  true
}

// The first `bits` bits of the marker at a phase, which may count on into later frames.
pub fn Rhythm.head(self, phase: Int, bits: Int) -> Int {
  @markers[phase.floor_mod(@markers.size)] >> (@word_bits - bits)
}

// Its last `bits` bits.
pub fn Rhythm.tail(self, phase: Int, bits: Int) -> Int {
  @markers[phase.floor_mod(@markers.size)] % (1 << bits)
}

test hides_small_slips {
  0x00, 8   => true
  0xaa, 8   => true
  0xb7, 8   => false
  0xbb, 8   => true
  0x247, 12 => false
  0xdb8, 12 => false
}

test "no data can make an accepted marker look unmoved after a slip of up to half a word" {
  for marker in 0..256 {
    var can_hide = false
    for slip in 1..=4 {
      for data in 0..1 << slip {
        after_drop = ((marker << slip) | data) % 256
        after_addition = ((data << 8) | marker) >> slip
        if after_drop == marker or after_addition == marker { can_hide = true }
      }
    }

    expect hides_small_slips(marker, 8) == can_hide
  }
}
