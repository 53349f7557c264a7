// Steady data is the same in every subframe, so it can't spell different markers. A counter's bits
// aren't, so together they may make a second rhythm in some of the cycle's frames. If that comes
// round again before each doubt has ended, a flawless stream never locks.
import ./counter { Counter }
import ./rhythm { Rhythm }
import ./tracker
import ./turns

// A bit of the counter has this value, so many frames after the one in which an imitation begins.
data Digit { frames_later: Int, power: Int, bit: Int }

// A second rhythm that begins in a subframe with this phase, whenever the counter has these digits
// and the steady data has these bits, by their place in a subframe.
data Imitation { phase: Int, digits: List<Digit>, steady: Map<Int, Int> }

// Returns whether a flawless stream might never lock, though all but its counter is steady. The
// markers mustn't be ones that can be read out of step with no counter.
//
// This may take many seconds, so it takes turns with other work.
pub fn can_stop_every_lock(rhythm: Rhythm, counter: Counter) -> Bool {
  can_fill_the_cycle(rhythm, counter, turns.run(() => find_imitations(rhythm, counter)))
}

fn find_imitations(rhythm: Rhythm, counter: Counter) -> List<Imitation> {
  var found = List<Imitation>()
  for offset in 1..rhythm.subframe_bits() {
    if not touches_counter(rhythm, counter, offset) { continue }
    for back in 0..min(rhythm.markers_to_rival() + 1, rhythm.markers.size) {
      phase = (counter.phase - back).floor_mod(rhythm.markers.size)
      for seen in 0..rhythm.markers.size {
        if imitation_at(rhythm, counter, offset, phase, seen) is some(each) { found.push(each) }
      }
    }
  }

  found
}

// Whether the word that begins `offset` bits into a subframe has the place of a counter's bit.
fn touches_counter(rhythm: Rhythm, counter: Counter, offset: Int) -> Bool {
  counter.pieces.any(piece => piece.start - rhythm.word_bits < offset < piece.start + piece.width)
}

// Returns what it takes to read the markers from `seen` on, `offset` bits into the subframes from
// `phase` on, or none if nothing would do.
fn imitation_at(
  rhythm: Rhythm,
  counter: Counter,
  offset: Int,
  phase: Int,
  seen: Int,
) -> Imitation? {
  var found = Imitation { phase, digits: [], steady: Map() }
  for i in reverse 0..rhythm.word_bits {
    place = (offset + i) % rhythm.subframe_bits()
    for turn in 0..rhythm.markers_to_rival() {
      subframe = phase + turn + (offset + i) / rhythm.subframe_bits()
      bit = rhythm.head(seen + turn, i + 1) % 2
      if place < rhythm.word_bits {
        if rhythm.head(subframe, place + 1) % 2 != bit { return none }
      } else if subframe % rhythm.markers.size == counter.phase
          and counter.power_at(place) is some(power) {
        found.digits.push(Digit { frames_later: subframe / rhythm.markers.size, power, bit })
      } else if found.steady.get_or_insert(place, bit) != bit {
        return none
      }
    }
  }

  found
}

// Whether some of these imitations, which agree about the steady data, leave no room for a lock.
fn can_fill_the_cycle(rhythm: Rhythm, counter: Counter, imitations: [Imitation]) -> Bool {
  if turns.run(() => leave_room_for_a_lock(rhythm, counter, imitations)) { return false }
  place = find_disagreement(imitations) else return true
  [0, 1].any(bit => {
    // allow(may-not-terminate): each call has fewer imitations, and settles another place
    can_fill_the_cycle(rhythm, counter, imitations.filter(each => each.steady.get(place) != bit))
  })
}

// Returns a place at which one imitation needs a 0, and another a 1.
fn find_disagreement(imitations: [Imitation]) -> Int? {
  var needed = Map<Int, Int>()
  for imitation in imitations {
    for place, bit in imitation.steady {
      if needed.get_or_insert(place, bit) != bit { return place }
    }
  }

  none
}

// A second rhythm stops the locks that reach it, those that begin within it, and those in the doubt
// that the last of them leaves. So a lock needs this many subframes in a row in which none begins.
fn leave_room_for_a_lock(rhythm: Rhythm, counter: Counter, imitations: [Imitation]) -> Bool {
  room = 2 * rhythm.markers_to_rival() + tracker.subframes_of_doubt - 1
  var first = 0
  while first < counter.cycle() * rhythm.markers.size {
    // Looking from the far end passes over most subframes.
    var end = first + room
    while not imitations.any(each => each.begins_in(rhythm, end - 1)) {
      end -= 1
      if end == first { return true }
    }

    first = end
  }

  false
}

// The subframe counts from the first of frame 0.
fn Imitation.begins_in(self, rhythm: Rhythm, subframe: Int) -> Bool {
  frame = subframe / rhythm.markers.size
  subframe % rhythm.markers.size == @phase
    and @digits.all(digit => ((frame + digit.frames_later) >> digit.power) % 2 == digit.bit)
}
