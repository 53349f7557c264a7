// The part of a layout that says where each frame's number is.
import ./measurements { Period, Piece }
import ./search { Phase }
import ./window { Window }

const max_counter_bits = 16

pub type CounterBits = Int where 2 <= it <= max_counter_bits

// It goes up by one each frame and wraps to 0. It numbers its whole frame, whatever its phase is.
pub data Counter { phase: Phase, pieces: List<Piece>, width: CounterBits }

// How many frames it takes to go once around.
pub fn Counter.cycle(self) -> Int { 1 << @width }

// Returns the number in the subframe at the position `at`.
pub fn Counter.read(self, window: Window, at: Size) -> Size {
  claim result == measurements.joined(window, at, @pieces)

  measurements.assemble(window, at, @pieces)
}

// Returns which of the number's bits is at this place in the subframe, where the lowest is 0.
pub fn Counter.power_at(self, place: Int) -> Int? {
  var lower = 0
  for _, piece in reverse @pieces {
    end = piece.start + piece.width
    if piece.start <= place < end { return lower + end - 1 - place }
    lower += piece.width
  }

  none
}

// Whether the two counters leave the same remainder by this period, whatever is sent. A period is a
// power of two, so that's when their lowest bits are sent in the same places.
pub fn Counter.agrees_with(self, other: Counter, period: Period) -> Bool {
  var power = 0
  while 1 << power < period {
    if @phase != other.phase or place_of(@pieces, power) != place_of(other.pieces, power) {
      return false
    }

    power += 1
  }

  true
}

// Returns the place in the subframe of one of a number's bits, where the lowest is 0.
fn place_of(pieces: [Piece], power: Size) -> Int? {
  last = try pieces.last()
  if power < last.width { return last.start + last.width - 1 - power }
  place_of(pieces[..pieces.size - 1], power - last.width)
}
