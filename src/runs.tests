import ./bench { rig }

// This ends at position 288 and at tick 1,192, and would go on with phase 3.
const before: Run = Run { start: 96, tick: 1_000, phase: 1, subframes: 2 }

fn place(previous: Run?, start: Int, phase: Int, subframes: Int = 5) -> Run? {
  timed_by_markers(rig, previous, MarkedRun { start, phase, subframes })
}

test "the first run's time is its position" {
  expect place(none, 101, 2)?.tick == 101 and tick_by_counter(rig, none, 101, 2, 7, 16) == 101
}

test "a slip of less than half a frame doesn't shift the time after it" {
  for missed in 3..12 {
    for slip in -191..=191 {
      expect place(before, 288 + 96 * missed + slip, (3 + missed) % 4)?.tick == 1_192 + 96 * missed
    }
  }
}

test "a larger loss can shift time by whole frames, but never back into the run before" {
  expect place(before, 288 + 96 * 7 - 200, 2)?.tick == 1_192 + 96 * 3

  // This is taken for a repeat of one subframe.
  expect place(before, 288 + 10, 2) == Run { start: 394, tick: 1_192, phase: 3, subframes: 4 }
  expect place(before, 288 + 10, 2, 1) is none
}

// Returns how many subframes' time passes in a gap, with a cycle of 16 frames. The run before it
// would go on with phase 3 of frame 14, and the bench sends `sent` subframes in the gap.
fn counted_subframes(sent: Int, gap_bits: Int) -> Int {
  place = (14 * 4 + 3 + sent) % 64
  tick = tick_by_counter(rig, Run { ..before, frame: 14 }, 288 + gap_bits, place % 4, place / 4, 16)
  expect (tick - 1_192) % 96 == 0
  (tick - 1_192) / 96
}

test "with a counter, a slip of less than half its cycle doesn't shift the time after it" {
  for sent in 0..140 {
    for slip in [-3_071, -384, -240, 0, 1, 384, 3_071] {
      if 96 * sent + slip > 0 { expect counted_subframes(sent, 96 * sent + slip) == sent }
    }
  }
}

test "a tie between two cycles goes to the later, and one in the past is never taken" {
  expect counted_subframes(5, 96 * 5 + 3_072) == 69
  expect counted_subframes(69, 96 * 69 - 3_072) == 69
  expect counted_subframes(69, 96 * 69 - 3_073) == 5
  expect counted_subframes(63, 96) == 63
}
