// The part of a layout that says where each frame's number is.
import ./measurements { Piece, joined }
import ./search { Phase }
import ./window { Width, Window, numbers_split }

part proofs/agreement

const max_counter_bits = 16

pub type CounterBits = Int where 2 <= it <= max_counter_bits

// It goes up by one each frame and wraps to 0. It numbers its whole frame, whatever its phase is.
pub data Counter { phase: Phase, pieces: List<Piece>, width: CounterBits }

// How many frames it takes to go once around.
pub fn Counter.cycle(self) -> Int { 1 << @width }

// Returns the number in the subframe at the position `at`.
pub fn Counter.read(self, window: Window, at: Size) -> Size {
  claim result == joined(window, at, @pieces)

  measurements.assemble(window, at, @pieces)
}

// Returns which of the number's bits is at this place in the subframe, where the lowest is 0.
pub fn Counter.power_at(self, place: Int) -> Int? {
  var lower = 0
  for _, piece in reverse @pieces {
    end = piece.start + piece.width
    if piece.start <= place < end { return lower + end - 1 - place }
    lower += piece.width
  }

  none
}

// Whatever is sent, the two counters of any one frame leave the same remainder by this period.
pub spec fn Counter.picks_the_same_frames(self, other: Counter, period: Int) -> Bool {
  opaque
  period >= 1 and @phase == other.phase and every window: Window {
    every at: Size {
      if is_held(window, at, @pieces) and is_held(window, at, other.pieces) {
        joined(window, at, @pieces) % period == joined(window, at, other.pieces) % period
      }
    }
  }
}

// Whether the other counter is this one or its lowest bits, however their pieces are written.
pub fn Counter.ends_with(self, other: Counter) -> Bool {
  claim if result {
    other.width <= @width
      and every bits in 0..=other.width { @picks_the_same_frames(other, 1 << bits) }
  }

  claim if self == other { result }

  if @phase != other.phase or other.width > @width { return false }
  for power in 0..other.width {
    invariant share_low_bits(@pieces, other.pieces, power)

    if place_of_bit(@pieces, power) != place_of_bit(other.pieces, power) { return false }
  }

  prove every bits in 0..=other.width { @picks_the_same_frames(other, 1 << bits) } by {
    shared_bits_pick_the_same_frames(self, other, bits)
  }

  true
}

// Returns the place in the subframe of one of a number's bits, where the lowest is 0.
fn place_of_bit(pieces: [Piece], power: Size) -> Int? {
  claim terminates
  claim result == bit_place(pieces, power)

  last = try pieces.last()
  if power < last.width { return last.start + last.width - 1 - power }

  // allow(deep-input): A counter has at most 16 pieces.
  place_of_bit(pieces[..pieces.size - 1], power - last.width)
}
