import random
import ./bench { bits_of, flip, rig, stream, window_of }
import ./measurements { Piece }

// Its three bits are the low ones of word 7, with the highest sent last.
fn counter_in(phase: Int) -> Counter {
  Counter {
    phase,
    pieces: [Piece { start: 83, width: 1 }, Piece { start: 81, width: 2 }],
    width: 3,
  }
}

// The other data is random, so no two subframes are alike.
fn counted_stream(phase: Int, subframes: Int) -> List<Bool> {
  var rng = random.new(1)
  stream(rig, subframes, (subframe, word) => {
    frame = subframe / 4 % 8
    if word == 7 and subframe % 4 == phase { frame % 4 * 2 + frame / 4 } else { rng.below(4096) }
  })
}

fn audit(phase: Int, bits: [Bool]) -> List<Run> {
  var tracker = Tracker(rig), auditor = Auditor(rig, counter_in(phase))
  window = window_of(bits)
  marked = tracker.receive(window)
  auditor.receive(tracker, marked, window)
}

// Whether the run holds just what the bench sent at its time, and has that time's frame.
fn is_faithful(run: Run, received: [Bool], sent: [Bool]) -> Bool {
  received[run.start..run.end(rig)] == sent[run.tick..run.end_tick(rig)]
    and run.tick % (8 * 384) == 384 * run.frame + 96 * run.phase
}

test "a dropout of less than half a cycle, at any bit of a frame, leaves every run true" {
  phase = each(0, 3)
  sent = counted_stream(phase, 60)
  for at in 20 * 96..24 * 96 {
    for lost in [1, 96, 240, 384, 2 * 384, 3 * 384, 4 * 384 - 1] {
      received = sent[..at] + sent[at + lost..]
      found = audit(phase, received)
      expect found.size == 2 and found.all(run => is_faithful(run, received, sent))
    }
  }
}

test "any damage to any one counter leaves every run true, and costs no more than three frames" {
  phase = each(0..4)
  sent = counted_stream(phase, 60)
  whole = audit(phase, sent)[0]
  for frame in 0..15 {
    for damage in 1..8 {
      var received = copy sent
      for i, is_flipped in bits_of(damage, 3) {
        if is_flipped { flip(edit received, 384 * frame + 96 * phase + 81 + i) }
      }

      found = audit(phase, received)
      expect found.all(run => is_faithful(run, received, sent))
      expect found.sum(run => run.subframes) >= whole.subframes - 12
    }
  }
}

test "a counter that goes back looks like a dropout, and a whole cycle's loss isn't seen" {
  sent = counted_stream(0, 90)
  expect audit(0, sent[..40 * 96] + sent[32 * 96..]).map(run => run.tick / 96) == [5, 65]
  expect audit(0, sent[..30 * 96] + sent[62 * 96..]).size == 1
}
