// The part of a layout that says where a measurement's bits are, and what they mean.
import ./amounts { Amount }
import ./layout { Name }
import ./search { Phase }
import ./window { Width, Window }

pub const max_scale = 1_000_000_000 * amounts.one

pub type Scale = Amount where -max_scale <= it <= max_scale

// Some bits of one word. They may lie in a later subframe than the one that `start` counts from.
pub data Piece { start: Size, width: Width }

pub const max_period = 64

// How many frames it is from one of a sample's values to the next.
pub type Period = Int where 1 <= it <= max_period

// One value in each period, which begins in the subframe with this phase. Its most significant
// piece is listed first, wherever that lies in the stream.
pub data Sample {
  phase: Phase,
  pieces: List<Piece>,
  period: Period = 1,
  frame: Int = 0,  // what that frame's number leaves, when it's divided by the period
}

pub data Measurement {
  name: Name,
  unit: Text,
  is_signed: Bool,
  scale: Scale,
  offset: Amount,
  width: Width,  // of each sample
  samples: List<Sample>,
}

// No bit of the sample is sent before this one.
pub spec fn Sample.begins_at(self, bit: Int) -> Bool {
  opaque
  (any piece in @pieces { piece.start == bit }) and every piece in @pieces { piece.start >= bit }
}

// A value was sampled no later than its first bit was sent, so that's the time that it's given.
pub fn Sample.first_bit(self) -> Size {
  claim @begins_at(result)

  @pieces.map(piece => piece.start).min() else panic("a sample has a piece")
}

// The pieces' bits side by side, with the first piece highest.
pub spec fn joined(window: Window, at: Int, pieces: [Piece]) -> Int {
  last = pieces.last() else return 0
  joined(window, at, pieces[..pieces.size - 1]) * (1 << last.width)
    + window.number_at(at + last.start, last.width)
}

pub fn assemble(window: Window, at: Size, pieces: [Piece]) -> Int {
  claim result == joined(window, at, pieces)

  var raw = 0
  for piece in pieces {
    bits = window.get(at + piece.start, piece.width) else panic("the window holds the pieces")
    raw = (raw << piece.width) + bits
  }

  raw
}

// In two's complement, the highest bit counts as negative.
pub spec fn Measurement.amount_for(self, raw: Int) -> Int {
  opaque
  spec highest = 1 << (@width - 1)
  spec count = raw % highest + (raw / highest) * if @is_signed { -highest } else { highest }
  count * @scale + @offset
}

// Converts a sample's bits to the measurement's unit.
pub fn Measurement.value_of(self, raw: Int) -> Amount {
  require 0 <= raw < 1 << @width
  claim result == @amount_for(raw)

  count = if @is_signed and raw >= 1 << (@width - 1) { raw - (1 << @width) } else { raw }
  i128(count) * @scale + @offset
}
