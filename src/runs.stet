// Runs of trusted subframes, and where they belong in time.
//
// Time is counted in *ticks*, of which the bench sends one bit in each. A slip moves the bits after
// it to other positions, but not to other ticks.
import bytes { Bytes }
import ./rhythm { Rhythm }
import ./search { Phase }

// Subframes that follow each other with no slip in them or between them.
pub data Run {
  start: Size,   // the position of its first bit
  tick: Size,    // when that bit was sent
  phase: Phase,  // of its first subframe
  subframes: Size,
  follows_ambiguity: Bool = false,  // whether two rhythms fitted in the gap before it
  follows_miscount: Bool = false,  // whether that gap has a counter that isn't one up on the last
  frame: Size = 0,  // the number of its first subframe's frame, if the layout has a counter
}

pub Run is Bytes

pub fn Run.bits(self, rhythm: Rhythm) -> Int { @subframes * rhythm.subframe_bits() }

pub fn Run.end(self, rhythm: Rhythm) -> Int { @start + @bits(rhythm) }

pub fn Run.end_tick(self, rhythm: Rhythm) -> Int { @tick + @bits(rhythm) }

// The phase of the subframe that's `index` after its first.
pub fn Run.phase_at(self, rhythm: Rhythm, index: Size) -> Phase {
  (@phase + index) % rhythm.markers.size
}

// The number of that subframe's frame, counted on past the end of the cycle.
pub fn Run.frame_at(self, rhythm: Rhythm, index: Size) -> Int {
  @frame + (@phase + index) / rhythm.markers.size
}

// Returns the tick of a subframe that's found at `start`. Its frame has this number, in a cycle of
// that many, and with no counter each frame is a cycle. Before the first run, there's no rhythm to
// go by, so each bit counts as a tick.
pub fn tick_after(
  rhythm: Rhythm,
  previous: Run?,
  start: Size,
  phase: Phase,
  frame: Size = 0,
  cycle: Size = 1,
) -> Size {
  require cycle >= 1

  // Time never goes back.
  claim if previous is some(run) { result >= run.end_tick(rhythm) } else { result == start }

  // The time is the true one, however many subframes the bench really sent in the gap.
  claim if previous is some(run) {
    every sent: Size {
      spec phases = rhythm.markers.size
      spec cycle_bits = cycle * phases * rhythm.subframe_bits()
      spec slip = start - run.end(rhythm) - sent * rhythm.subframe_bits()
      if (run.frame * phases + run.phase + run.subframes + sent) % (cycle * phases)
            == frame * phases + phase
          and -cycle_bits < 2 * slip < cycle_bits {
        result == run.end_tick(rhythm) + sent * rhythm.subframe_bits()
      }
    }
  }

  run = previous else return start
  places = cycle * rhythm.markers.size
  due = run.frame * rhythm.markers.size + run.phase + run.subframes
  turn = (frame * rhythm.markers.size + phase - due).floor_mod(places)

  missed = missed_subframes(start - run.end(rhythm), turn, rhythm.subframe_bits(), places)
  run.end_tick(rhythm) + missed * rhythm.subframe_bits()
}

// Returns how many subframes the bench sent during a gap. A cycle has this many `places` for them,
// and moved on by `turn`. That gives the answer apart from whole cycles, and the gap's length gives
// those.
fn missed_subframes(gap_bits: Int, turn: Size, subframe_bits: Size, places: Size) -> Size {
  require subframe_bits >= 1, turn < places
  claim result % places == turn

  // **Slips don't shift time.** The answer is the true one, if the gap lost or gained less than
  // half a cycle.
  claim every sent: Size {
    spec slip = gap_bits - sent * subframe_bits
    if sent % places == turn and -places * subframe_bits < 2 * slip < places * subframe_bits {
      result == sent
    }
  }

  cycle_bits = places * subframe_bits
  nearest = (2 * (gap_bits - turn * subframe_bits) + cycle_bits).floor_div(2 * cycle_bits)

  // If more than that was lost, the nearest may lie in the past, so take the first that doesn't.
  max(nearest, 0) * places + turn
}
