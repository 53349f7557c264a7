import random
import ./bench { bits_of, flip, imitated_until, pack, rig, slip, stream, with_many_slips }
import ./window { Window }

// Feeds the bits to a tracker in chunks, and returns the runs as a timekeeper times them. No stream
// here has a repeat, so it has to frame all that the tracker does.
fn timed(bits: [Bool], chunk_size: Int = 1 << 20) -> List<Run> {
  bytes = pack(bits)
  var tracker = Tracker(rig), timekeeper = Timekeeper(rig), found = Map<Int, Run>()
  for from in 0..bytes.size by chunk_size {
    (first_byte, end) = (tracker.first_needed_byte(), min(from + chunk_size, bytes.size))
    marked = tracker.receive(Window { first_byte, bytes: bytes[first_byte..end] })
    for run in timekeeper.receive(tracker, marked) { found[run.start] = run }

    expect timekeeper.framed == tracker.framed
    expect timekeeper.framed == found.values().sum(run => run.bits(rig))
  }

  found.values()
}

// Whether each run holds just what the bench sent at that time, in the phase that it was sent in.
fn is_on_time(found: [Run], received: [Bool], sent: [Bool]) -> Bool {
  found.all(run => {
    received[run.start..run.end(rig)] == sent[run.tick..run.end_tick(rig)]
      and run.tick % 384 == 96 * run.phase
  })
}

test "the first run's time is its position, and time carries on across a slip" {
  var bits = stream(rig, 20, (_, _) => 0)
  bits.remove_range(9 * 96 + 40, 9 * 96 + 43)
  expect timed(bits) == [
    Run { start: 96, tick: 96, phase: 1, subframes: 7 },
    Run { start: 11 * 96 - 3, tick: 11 * 96, phase: 3, subframes: 7 },
  ]
}

test "a run that has been given a late time keeps it, and later runs go on from there" {
  var bits = stream(rig, 30, (_, _) => 0), tracker = Tracker(rig), timekeeper = Timekeeper(rig)
  first = tracker.receive(bench.window_of(bits[..10 * 96]))
  _ = timekeeper.receive(tracker, first)
  timekeeper.last_run = Run { start: 96, tick: 96 + 384, phase: 1, subframes: 7 }
  bits.remove_range(19 * 96 + 40, 19 * 96 + 48)
  marked = tracker.receive(bench.window_of(bits))
  expect timekeeper.receive(tracker, marked) == [
    Run { start: 96, tick: 96 + 384, phase: 1, subframes: 17 },
    Run { start: 21 * 96 - 8, tick: 21 * 96 + 384, phase: 1, subframes: 7 },
  ]
  expect timekeeper.framed == 24 * 96
}

test "a flipped bit shifts no time" {
  var rng = random.new(1)
  sent = stream(rig, 24, (_, _) => rng.below(4096))
  for at in 8 * 96..12 * 96 {
    var received = copy sent
    flip(edit received, at)
    expect timed(received).all(run => run.tick == run.start)
  }
}

test "a slip at any bit of a subframe shifts no time" {
  var rng = random.new(1)
  sent = stream(rig, 16, (_, _) => rng.below(4096))
  for at in 7 * 96..8 * 96 {
    for count in [-96, -12, -1, 1, 12, 96] {
      var received = copy sent
      slip(edit received, at, count, edit rng)
      found = timed(received)
      expect found.size == 2 and is_on_time(found, received, sent)
    }
  }
}

test "many slips shift no time, however the bytes arrive" (seed: u32) {
  var rng = random.new(seed)
  sent = stream(rig, 60, (_, _) => rng.below(4096))
  received = with_many_slips(sent, edit rng)
  whole = timed(received)
  expect is_on_time(whole, received, sent)
  expect timed(received, 1 + rng.below(40)) == whole
}

test "data that passes for a marker on either side of a slip shifts no time" {
  (decoy_word, marker, first, second) =
    each((8, 0xa47, (1, 8), (11, 7)), (2, 0x5b8, (1, 7), (10, 8)))
  sent = stream(rig, 20, (subframe, word) => {
    if (subframe, word) == (9, decoy_word) { marker } else { word }
  })

  found = timed(sent[..9 * 96 + 36] + bits_of(0, 12) + sent[9 * 96 + 36..])
  expect found.map(run => (run.tick / 96, run.subframes)) == [first, second]
}

test "a slip while data imitates the markers shifts no time" {
  sent = imitated_until(60, 60)
  received = sent[..20 * 96 + 60] + sent[21 * 96..]
  expect is_on_time(timed(received, 5), received, sent)
}

test "the run after an imitation has its true time, and is marked as following one" {
  var bits = imitated_until(30, 60)
  flip(edit bits, 20 * 96)
  expect timed(bits, 5) == [
    Run { start: 96, tick: 96, phase: 1, subframes: 8 },
    Run { start: 46 * 96, tick: 46 * 96, phase: 2, subframes: 12, follows_ambiguity: true },
  ]
}
