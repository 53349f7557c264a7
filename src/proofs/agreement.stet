part of counter

spec fn is_held(window: Window, at: Int, pieces: [Piece]) -> Bool {
  every piece in pieces { window.holds(at + piece.start, piece.width) }
}

// Where the bit that's worth 2^power is sent, or none if the number is too narrow to have it.
spec fn bit_place(pieces: [Piece], power: Int) -> Int? {
  last = try pieces.last()
  if power < last.width { return last.start + last.width - 1 - power }
  bit_place(pieces[..pieces.size - 1], power - last.width)
}

spec fn share_low_bits(ours: [Piece], theirs: [Piece], count: Int) -> Bool {
  every power in 0..count { bit_place(ours, power) == bit_place(theirs, power) }
}

proof fn shared_bits_pick_the_same_frames(ours: Counter, theirs: Counter, count: Size) {
  require count <= max_counter_bits, share_low_bits(ours.pieces, theirs.pieces, count)
  claim if ours.phase == theirs.phase { ours.picks_the_same_frames(theirs, 1 << count) }

  prove every window: Window {
    every at: Size {
      if is_held(window, at, ours.pieces) and is_held(window, at, theirs.pieces) {
        joined(window, at, ours.pieces) % (1 << count)
          == joined(window, at, theirs.pieces) % (1 << count)
      }
    }
  } by {
    remainders_match(window, at, ours.pieces, theirs.pieces, count)
  }
}

proof fn remainders_match(window: Window, at: Int, ours: [Piece], theirs: [Piece], count: Size) {
  require count <= max_counter_bits, share_low_bits(ours, theirs, count)
  require is_held(window, at, ours), is_held(window, at, theirs)
  decreases count
  claim joined(window, at, ours) % (1 << count) == joined(window, at, theirs) % (1 << count)

  if count > 0 {
    remainders_match(window, at, ours, theirs, count - 1)
    bit_is_at_its_place(window, at, ours, count - 1)
    bit_is_at_its_place(window, at, theirs, count - 1)
  }
}

proof fn bit_is_at_its_place(window: Window, at: Int, pieces: [Piece], power: Size) {
  require power < max_counter_bits, is_held(window, at, pieces)
  decreases pieces.size
  claim joined(window, at, pieces) >= 0
  claim (joined(window, at, pieces) >> power) % 2
    == if bit_place(pieces, power) is some(place) { window.number_at(at + place, 1) } else { 0 }

  if pieces.last() is some(last) {
    spec higher = pieces[..pieces.size - 1]
    spec start = at + last.start
    bit_is_at_its_place(window, at, higher, max(power - last.width, 0))
    numbers_split(window, start, 0, last.width)
    bit_of_two_parts(
      joined(window, at, higher),
      window.number_at(start, last.width),
      last.width,
      power,
    )
    if power < last.width { numbers_split(window, start, last.width - power, power) }
  }
}

proof fn bit_of_two_parts(high: Int, low: Int, width: Width, power: Size) {
  require high >= 0, 0 <= low < 1 << width, power < max_counter_bits
  claim ((high * (1 << width) + low) >> power) % 2
    == if power < width { (low >> power) % 2 } else { (high >> (power - width)) % 2 }
}
