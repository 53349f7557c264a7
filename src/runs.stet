// Runs of trusted subframes, and where they belong in time.
//
// Time is counted in *ticks*, of which the bench sends one bit in each. A slip moves the bits after
// it to other positions, but not to other ticks.
import bytes { Bytes }
import ./rhythm { Rhythm }
import ./search { Phase }

// Subframes that follow each other with no slip in them or between them.
pub data Run {
  start: Size,   // the position of its first bit
  tick: Size,    // when that bit was sent
  phase: Phase,  // of its first subframe
  subframes: Size,
  follows_ambiguity: Bool = false,  // whether two rhythms fitted in the gap before it
}

pub Run is Bytes

pub fn Run.bits(self, rhythm: Rhythm) -> Int { @subframes * rhythm.subframe_bits() }

pub fn Run.end(self, rhythm: Rhythm) -> Int { @start + @bits(rhythm) }

pub fn Run.end_tick(self, rhythm: Rhythm) -> Int { @tick + @bits(rhythm) }

// The phase of the subframe that's `index` after its first.
pub fn Run.phase_at(self, rhythm: Rhythm, index: Size) -> Phase {
  (@phase + index) % rhythm.markers.size
}

// Returns the tick of a subframe that's found at `start`. Before the first run, there's no rhythm
// to go by, so each bit counts as a tick.
pub fn tick_after(rhythm: Rhythm, previous: Run?, start: Size, phase: Phase) -> Size {
  // Time never goes back.
  claim if previous is some(run) { result >= run.end_tick(rhythm) } else { result == start }

  // The time is the true one, however many subframes the bench really sent in the gap.
  claim if previous is some(run) {
    every sent: Size {
      spec frame_bits = rhythm.markers.size * rhythm.subframe_bits()
      spec slip = start - run.end(rhythm) - sent * rhythm.subframe_bits()
      if (run.phase + run.subframes + sent) % rhythm.markers.size == phase
          and -frame_bits < 2 * slip < frame_bits {
        result == run.end_tick(rhythm) + sent * rhythm.subframe_bits()
      }
    }
  }

  run = previous else return start
  turn = (phase - run.phase_at(rhythm, run.subframes)).floor_mod(rhythm.markers.size)

  missed =
    missed_subframes(start - run.end(rhythm), turn, rhythm.subframe_bits(), rhythm.markers.size)
  run.end_tick(rhythm) + missed * rhythm.subframe_bits()
}

// Returns how many subframes the bench sent during a gap. The phase moved on by `turn`, which gives
// the answer apart from whole frames, and the gap's length gives those.
fn missed_subframes(gap_bits: Int, turn: Size, subframe_bits: Size, phases: Size) -> Size {
  require subframe_bits >= 1, turn < phases
  claim result % phases == turn

  // **Slips don't shift time.** The answer is the true one, if the gap lost or gained less than
  // half a frame.
  claim every sent: Size {
    spec slip = gap_bits - sent * subframe_bits
    if sent % phases == turn and -phases * subframe_bits < 2 * slip < phases * subframe_bits {
      result == sent
    }
  }

  frame_bits = phases * subframe_bits
  nearest = (2 * (gap_bits - turn * subframe_bits) + frame_bits).floor_div(2 * frame_bits)

  // If more than that was lost, the nearest may lie in the past, so take the first that doesn't.
  max(nearest, 0) * phases + turn
}
