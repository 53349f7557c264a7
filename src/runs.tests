import ./bench { rig }

// This ends at position 288 and at tick 1,192, and would go on with phase 3.
const before: Run = Run { start: 96, tick: 1_000, phase: 1, subframes: 2 }

test "the first run's time is its position" { expect tick_after(rig, none, 101, 2) == 101 }

test "a slip of less than half a frame doesn't shift the time after it" {
  for missed in 3..12 {
    for slip in -191..=191 {
      expect tick_after(rig, before, 288 + 96 * missed + slip, (3 + missed) % 4)
        == 1_192 + 96 * missed
    }
  }
}

test "a larger loss can shift time by whole frames, but never back into the run before" {
  expect tick_after(rig, before, 288 + 96 * 7 - 200, 2) == 1_192 + 96 * 3
  expect tick_after(rig, before, 288 + 10, 2) == 1_192 + 96 * 3
}
