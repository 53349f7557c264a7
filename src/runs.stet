// Runs of trusted subframes, and where they belong in time.
//
// Time is counted in *ticks*, of which the bench sends one bit in each. A slip moves the bits after
// it to other positions, but not to other ticks.
import bytes { Bytes }
import ./rhythm { Rhythm }
import ./search { Phase }

// Subframes that the markers show to have no slip in them or between them. They have no time yet.
pub data MarkedRun {
  start: Size,   // the position of its first bit
  phase: Phase,  // of its first subframe
  subframes: Size,
  follows_ambiguity: Bool = false,  // whether two rhythms fitted in the gap before it
}

pub MarkedRun is Bytes

pub fn MarkedRun.end(self, rhythm: Rhythm) -> Int { @start + @subframes * rhythm.subframe_bits() }

// Where claims say that it ends. This calls nothing, not even `subframe_bits`, so it can't share a
// slip with the code. That checks `subframe_bits` too, and other claims may call it.
pub spec fn MarkedRun.exact_end(self, rhythm: Rhythm) -> Int {
  @start + @subframes * (rhythm.word_bits * rhythm.subframe_words)
}

// How many of its bits lie at or after this position, which isn't past its end.
pub spec fn MarkedRun.bits_from(self, rhythm: Rhythm, from: Int) -> Int {
  @exact_end(rhythm) - max(@start, from)
}

// The part of a marked run that's framed, with its time. Values are read from these.
pub data Run {
  start: Size,   // the position of its first bit
  tick: Size,    // when that bit was sent
  phase: Phase,  // of its first subframe
  subframes: Size,
  follows_ambiguity: Bool = false,  // whether two rhythms fitted in the gap before it
  follows_miscount: Bool = false,  // whether that gap has a counter that isn't one up on the last
  frame: Size = 0,  // the number of its first subframe's frame, if the layout has a counter
}

pub Run is Bytes

pub fn Run.bits(self, rhythm: Rhythm) -> Int { @subframes * rhythm.subframe_bits() }

pub fn Run.end(self, rhythm: Rhythm) -> Int { @start + @bits(rhythm) }

pub fn Run.end_tick(self, rhythm: Rhythm) -> Int { @tick + @bits(rhythm) }

pub spec fn Run.exact_end(self, rhythm: Rhythm) -> Int { @untimed().exact_end(rhythm) }

pub spec fn Run.untimed(self) -> MarkedRun {
  MarkedRun { start: @start, phase: @phase, subframes: @subframes }
}

// The phase of the subframe that's `index` after its first.
pub fn Run.phase_at(self, rhythm: Rhythm, index: Size) -> Phase {
  (@phase + index) % rhythm.markers.size
}

// The number of that subframe's frame, counted on past the end of the cycle.
pub fn Run.frame_at(self, rhythm: Rhythm, index: Size) -> Int {
  @frame + (@phase + index) / rhythm.markers.size
}

// Whether it's the marked run, or all of that but some subframes at its start.
pub fn Run.is_end_of(self, rhythm: Rhythm, marked: MarkedRun) -> Bool {
  left_out = marked.subframes - @subframes
  left_out >= 0
    and @start == marked.start + left_out * rhythm.subframe_bits()
    and @phase == (marked.phase + left_out) % rhythm.markers.size
}

// Gives a run of markers its time, with no counter. Subframes whose time would come before the end
// of the previous run are left out, which may be all of them. Before the first run, there's no
// rhythm to go by, so each bit counts as a tick.
pub fn timed_by_markers(rhythm: Rhythm, previous: Run?, marked: MarkedRun) -> Run? {
  require marked.subframes >= 1, marked.phase < rhythm.markers.size
  claim if result is some(run) { run.subframes >= 1 and run.is_end_of(rhythm, marked) }

  // **Time never goes back,** so no sample is listed twice.
  claim if previous is some(last) {
    if result is some(run) { run.tick >= last.end_tick(rhythm) }
  } else {
    result == Run {
      start: marked.start,
      tick: marked.start,
      phase: marked.phase,
      subframes: marked.subframes,
      follows_ambiguity: marked.follows_ambiguity,
    }
  }

  // **Slips don't shift time.** Say that the bench went on by `sent` subframes in the gap, or back
  // if that's negative. Then just the new subframes are kept, and they have their true times.
  claim if previous is some(last) {
    every sent: Int {
      spec size = rhythm.subframe_bits()
      spec slip = marked.start - last.end(rhythm) - sent * size
      if (last.phase + last.subframes + sent).floor_mod(rhythm.markers.size) == marked.phase
          and -rhythm.frame_bits() < 2 * slip < rhythm.frame_bits() {
        if result is some(run) {
          run.subframes == marked.subframes + min(sent, 0)
            and run.tick == last.end_tick(rhythm) + max(sent, 0) * size
        } else {
          marked.subframes + sent <= 0
        }
      }
    }
  }

  last = previous else return marked.without_first(rhythm, 0, marked.start)
  (size, phases) = (rhythm.subframe_bits(), rhythm.markers.size)
  turn = (marked.phase - last.phase - last.subframes).floor_mod(phases)
  missed = missed_subframes(marked.start - last.end(rhythm), turn, size, phases)
  repeated = max(-missed, 0)
  if repeated >= marked.subframes { return none }
  marked.without_first(rhythm, repeated, last.end_tick(rhythm) + (missed + repeated) * size)
}

// The run that's left without so many subframes at its start, and which then begins at `tick`.
fn MarkedRun.without_first(self, rhythm: Rhythm, subframes: Size, tick: Size) -> Run {
  Run {
    start: @start + subframes * rhythm.subframe_bits(),
    tick,
    phase: (@phase + subframes) % rhythm.markers.size,
    subframes: @subframes - subframes,
    follows_ambiguity: @follows_ambiguity,
  }
}

// Returns the tick of a subframe that's found at `start`, with a counter. Its frame has this
// number, in a cycle of that many. Before the first run, each bit counts as a tick here too.
pub fn tick_by_counter(
  rhythm: Rhythm,
  previous: Run?,
  start: Size,
  phase: Phase,
  frame: Size,
  cycle: Size,
) -> Size {
  require cycle >= 1

  // Time never goes back.
  claim if previous is some(run) { result >= run.end_tick(rhythm) } else { result == start }

  // The time is the true one, however many subframes the bench really sent in the gap.
  claim if previous is some(run) {
    every sent: Size {
      spec phases = rhythm.markers.size
      spec cycle_bits = cycle * phases * rhythm.subframe_bits()
      spec slip = start - run.end(rhythm) - sent * rhythm.subframe_bits()
      if (run.frame * phases + run.phase + run.subframes + sent) % (cycle * phases)
            == frame * phases + phase
          and -cycle_bits < 2 * slip < cycle_bits {
        result == run.end_tick(rhythm) + sent * rhythm.subframe_bits()
      }
    }
  }

  run = previous else return start
  places = cycle * rhythm.markers.size
  due = run.frame * rhythm.markers.size + run.phase + run.subframes
  turn = (frame * rhythm.markers.size + phase - due).floor_mod(places)

  missed = missed_subframes(start - run.end(rhythm), turn, rhythm.subframe_bits(), places)

  prove every sent: Size {
    if (due + sent) % places == frame * rhythm.markers.size + phase {
      sent.floor_mod(places) == turn and sent >= turn
    }
  } by {
    turn_is_the_least_that_fits(due, sent, places)
  }

  // A counter that goes back is taken for a dropout, of the fewest subframes that fit.
  run.end_tick(rhythm) + max(missed, turn) * rhythm.subframe_bits()
}

// Returns how many subframes the bench went on by during a gap, which is negative if it went back.
// A cycle has this many `places` for them, and moved on by `turn`. That gives the answer apart from
// whole cycles, and the gap's length gives those.
fn missed_subframes(gap_bits: Int, turn: Size, subframe_bits: Size, places: Size) -> Int {
  require subframe_bits >= 1, turn < places
  claim result.floor_mod(places) == turn

  // **Slips don't shift time.** The answer is the true one, if the gap lost or gained less than
  // half a cycle.
  claim every sent: Int {
    spec slip = gap_bits - sent * subframe_bits
    if sent.floor_mod(places) == turn
        and -places * subframe_bits < 2 * slip < places * subframe_bits {
      result == sent
    }
  }

  cycle_bits = places * subframe_bits
  nearest = (2 * (gap_bits - turn * subframe_bits) + cycle_bits).floor_div(2 * cycle_bits)
  prove every sent: Int {
    spec slip = gap_bits - sent * subframe_bits
    if sent.floor_mod(places) == turn and -cycle_bits < 2 * slip < cycle_bits {
      nearest * places + turn == sent
    }
  } by {
    rounds_to_whole_cycles(gap_bits - turn * subframe_bits, cycle_bits, sent.floor_div(places))
  }

  nearest * places + turn
}

proof fn rounds_to_whole_cycles(bits: Int, cycle_bits: Int, cycles: Int) {
  claim if -cycle_bits < 2 * (bits - cycles * cycle_bits) < cycle_bits {
    (2 * bits + cycle_bits).floor_div(2 * cycle_bits) == cycles
  }
}

proof fn turn_is_the_least_that_fits(due: Size, sent: Size, places: Size) {
  require places >= 1
  claim ((due + sent) % places - due).floor_mod(places) == sent.floor_mod(places)
  claim sent.floor_mod(places) <= sent
}
