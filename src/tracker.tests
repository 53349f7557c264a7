import random
import ./bench { bits_of, flip, imitated_until, pack, rig, slip, stream, with_many_slips }

data Outcome { tracker: Tracker, runs: List<MarkedRun> }

// Feeds the bits in chunks, with no more of the earlier ones than the tracker asks for.
fn track(rhythm: Rhythm, bits: [Bool], chunk_size: Int = 1 << 20) -> Outcome {
  bytes = pack(bits)
  var tracker = Tracker(rhythm), found = Map<Int, MarkedRun>()
  for from in 0..bytes.size by chunk_size {
    (first_byte, end) = (tracker.first_needed_byte(), min(from + chunk_size, bytes.size))
    marked = tracker.receive(Window { first_byte, bytes: bytes[first_byte..end] })
    for run in marked { found[run.start] = run }

    expect tracker.framed + tracker.skipped + tracker.pending == 8 * end
    expect tracker.framed == found.values().sum(run => run.end(rhythm) - run.start)
  }

  Outcome { tracker, runs: found.values() }
}

// Whether each run holds just some whole subframes of the bench's, in the phase that they were sent
// in. Which ones they are is for a timekeeper to say.
fn is_faithful(found: [MarkedRun], received: [Bool], sent: [Bool]) -> Bool {
  found.all(run => {
    bits = received[run.start..run.end(rig)]
    for from in 96 * run.phase..=sent.size - bits.size by 384 {
      if sent[from..][..bits.size] == bits { return true }
    }

    false
  })
}

test "a clean stream is framed, apart from its first subframe and its last two" {
  var outcome = track(rig, stream(rig, 10, (_, _) => 0))
  expect outcome.runs == [MarkedRun { start: 96, phase: 1, subframes: 7 }]
  expect (outcome.tracker.mode, outcome.tracker.skipped, outcome.tracker.pending)
    == (:locked, 96, 192)

  outcome.tracker.close()
  expect (outcome.tracker.framed, outcome.tracker.skipped, outcome.tracker.pending) == (672, 288, 0)
}

test "markers that are numbered from 1 lock on a quiet stream" {
  // One bit early, the markers 3 and 4 read as 1 and 2. The last such pair may yet go on, so
  // two more subframes than usual are pending.
  rhythm = Rhythm { ..rig, word_bits: 16, markers: [1, 2, 3, 4] }
  expect track(rhythm, stream(rhythm, 40, (_, _) => 0)).runs
    == [MarkedRun { start: 128, phase: 1, subframes: 35 }]
}

// Small numbers, at either end of the word, often look like each other when they're shifted.
fn random_small_markers(edit rng: random.Rng) -> Rhythm {
  var markers = List<Int>()
  (word_bits, count) = (rng.between(8, 32), rng.between(2, 4))
  shift = [0, word_bits - 4][rng.below(2)]
  while markers.size < count {
    marker = rng.between(1, 8) << shift
    if not rhythm.hides_small_slips(marker, word_bits) { markers.push_unique(marker) }
  }

  Rhythm { ..rig, word_bits, markers }
}

test "with up to four markers, a clean stream of steady data is always framed" (seed: u32) {
  var rng = random.new(seed)
  for _ in 0..20 {
    rhythm = random_small_markers(edit rng)
    choices = [0, 0, rhythm.markers[0], rng.below(1 << rhythm.word_bits)]
    words = List.filled_by(9, _ => choices[rng.below(4)])
    tracker = track(rhythm, stream(rhythm, 20, (_, word) => words[word])).tracker
    size = rhythm.subframe_bits()
    expect tracker.mode is :locked and tracker.skipped == size

    // Up to three shifted markers at the very end may be the start of a second rhythm.
    expect 14 * size <= tracker.framed <= 17 * size
  }
}

test "a slip costs its own subframe and the one on each side" {
  var bits = stream(rig, 20, (_, _) => 0)
  bits.remove_range(9 * 96 + 40, 9 * 96 + 43)
  expect track(rig, bits).runs == [
    MarkedRun { start: 96, phase: 1, subframes: 7 },
    MarkedRun { start: 11 * 96 - 3, phase: 3, subframes: 7 },
  ]
}

test "a flipped bit breaks the lock if it's in a marker, and only then" {
  var rng = random.new(1)
  sent = stream(rig, 24, (_, _) => rng.below(4096))
  for at in 8 * 96..12 * 96 {
    var received = copy sent
    flip(edit received, at)
    found = track(rig, received).runs

    damaged = at / 96
    spans = found.map(run => (run.start / 96, run.end(rig) / 96))
    expect spans == if at % 96 < 12 { [(1, damaged - 2), (damaged + 2, 22)] } else { [(1, 22)] }
  }
}

test "data that takes a marker's place after a slip doesn't hide the slip" {
  // Subframe 9 gains a word, so its last word lands where subframe 10's marker was due.
  sent = stream(rig, 20, (subframe, word) => if (subframe, word) == (9, 8) { 0xa47 } else { word })
  found = track(rig, sent[..9 * 96 + 36] + bits_of(0, 12) + sent[9 * 96 + 36..]).runs
  expect found.map(run => (run.start, run.subframes)) == [(96, 8), (11 * 96 + 12, 7)]
}

test "data that looks like the first marker of the new rhythm doesn't hide the slip" {
  // Subframe 9 gains a word, so its second word lies one subframe before subframe 10's marker.
  sent = stream(rig, 20, (subframe, word) => if (subframe, word) == (9, 2) { 0x5b8 } else { word })
  found = track(rig, sent[..9 * 96 + 36] + bits_of(0, 12) + sent[9 * 96 + 36..]).runs
  expect found.map(run => (run.start, run.subframes)) == [(96, 7), (10 * 96 + 12, 8)]
}

test "a slip at any bit of a subframe is noticed, and recovered from" {
  var rng = random.new(1)
  sent = stream(rig, 16, (_, _) => rng.below(4096))
  for at in 7 * 96..8 * 96 {
    for count in [-96, -12, -1, 1, 12, 96] {
      var received = copy sent
      slip(edit received, at, count, edit rng)
      found = track(rig, received).runs
      expect found.size == 2 and is_faithful(found, received, sent)
    }
  }
}

test "with many slips, no run holds one, however the bytes arrive" (seed: u32) {
  var rng = random.new(seed)
  sent = stream(rig, 60, (_, _) => rng.below(4096))
  received = with_many_slips(sent, edit rng)
  whole = track(rig, received)
  expect is_faithful(whole.runs, received, sent)
  expect whole.tracker.mode is :locked
  expect track(rig, received, 1 + rng.below(40)) == whole
}

// Word 2 is the subframe's number, word 4 repeats its marker, and word 5 is where a lock on word 4
// would look for word 2.
fn imitated(rhythm: Rhythm, subframes: Int) -> List<Bool> {
  stream(rhythm, subframes, (subframe, word) => match word {
    2 => subframe
    4 => rhythm.markers[subframe % rhythm.markers.size]
    5 => 99
    else => 0
  })
}

// The first takes eight markers to lock, and the others take six.
const rigs: List<Rhythm> = [
  Rhythm { ..rig, word_bits: 8, markers: [0xb8, 0x47, 0xd8] },
  rig,
  Rhythm { ..rig, word_bits: 14 },
  Rhythm { ..rig, word_bits: 16, markers: [0xeb90, 0x146f] },
]

test "while data imitates the markers, no one damaged marker lets either have the lock" {
  for rhythm in rigs {
    for damaged in 0..24 {
      for word in [0, 3] {
        var bits = imitated(rhythm, 24)
        flip(edit bits, damaged * rhythm.subframe_bits() + word * rhythm.word_bits + 3)

        // The recording may begin with a real marker, or with a false one.
        for start in [0, 8] { expect track(rhythm, bits[start..], 5).runs == [] }
      }
    }
  }
}

test "while data imitates the markers, no slip gives a lock, even one that puts the two in step" {
  for rhythm in rigs {
    for subframe in 0..22 {
      for (word, words) in [(7, 3), (7, -3), (2, 5), (5, -5), (1, 1), (6, -1)] {
        var bits = imitated(rhythm, 24)
        at = subframe * rhythm.subframe_bits() + word * rhythm.word_bits
        count = words * rhythm.word_bits
        bits = bits[..at] + List.filled(max(count, 0), false) + bits[at + max(-count, 0)..]
        for start in [0, 8] { expect track(rhythm, bits[start..], 5).runs == [] }
      }
    }
  }
}

const before_imitation: MarkedRun = MarkedRun { start: 96, phase: 1, subframes: 8 }

test "a lock outlasts five imitated markers in a row, but not six, and isn't made again while they last" {
  expect track(rig, imitated_until(15, 40), 5).runs
    == [MarkedRun { ..before_imitation, subframes: 37 }]
  expect track(rig, imitated_until(16, 30), 5).runs == [before_imitation]

  var bits = imitated_until(40, 40)
  expect track(rig, bits).runs == [before_imitation]

  flip(edit bits, 20 * 96)
  expect track(rig, bits, 5).runs == [before_imitation]
}

test "a subframe stays pending while a second rhythm may be beginning in the next" {
  for (subframes, framed) in [(12, 8), (15, 8), (16, 13)] {
    tracker = track(rig, imitated_until(15, subframes), 5).tracker
    expect (tracker.mode, tracker.framed) == (:locked, 96 * framed)
  }
}

test "a slip doesn't move a held lock onto data that imitates the markers" {
  sent = imitated_until(60, 60)
  received = sent[..20 * 96 + 60] + sent[21 * 96..]
  expect is_faithful(track(rig, received, 5).runs, received, sent)
}

test "data that got the lock from damaged markers loses it as soon as they're whole again" {
  var bits = imitated_until(60, 60)
  for damaged in [11, 15] { flip(edit bits, damaged * 96) }
  expect track(rig, bits, 5).runs.all(run => run.end(rig) < 15 * 96)
}

test "no run holds a slip, however many markers the data then imitates where they were due" (
  seed: u32,
) {
  var rng = random.new(seed)
  for rhythm in rigs {
    (size, width) = (rhythm.subframe_bits(), rhythm.word_bits)
    var bits = stream(rhythm, 40, (_, _) => rng.below(1 << width))
    at = 12 * size + rng.between(width, size - 1)
    count = [-1, 1][rng.below(2)] * rng.between(width, size - width)
    slip(edit bits, at, count, edit rng)

    for due in 13..13 + rng.below(20) {
      for i, bit in bits_of(rhythm.markers[due % rhythm.markers.size], width) {
        bits[due * size + i] = bit
      }
    }

    for run in track(rhythm, bits, 1 + rng.below(40)).runs {
      // A run after the slip is in step with the real markers there.
      expect if run.start < at { run.end(rhythm) <= at } else { (run.start - count) % size == 0 }
    }
  }
}

test "once two rhythms have been seen, no damage to 16 markers in a row gives either the lock" (
  seed: u32,
) {
  var rng = random.new(seed)
  for rhythm in rigs {
    var bits = imitated(rhythm, 50)
    (first, chance) = (8 + rng.below(10), [0.15, 0.5, 1.0][rng.below(3)])
    for damaged in first..first + 16 {
      if rng.chance(chance) {
        flip(edit bits, damaged * rhythm.subframe_bits() + rng.below(8))
      }
    }

    expect track(rhythm, bits, 1 + rng.below(40)).runs == []
  }
}

test "damaged markers give no lock during an imitation that began while a lock was held" {
  var bits = imitated_until(60, 60)
  first = each(12, 20)
  bit = each(0, 3)  // Flipping bit 0 turns one of the rig's markers into another.
  for damaged in first..first + each(1..=16) { flip(edit bits, damaged * 96 + bit) }
  expect track(rig, bits, 5).runs == [before_imitation]
}

test "the lock is regained 16 subframes after the last one with an imitation" {
  var bits = imitated_until(30, 60)
  flip(edit bits, 20 * 96)
  expect track(rig, bits, 5).runs == [
    before_imitation,
    MarkedRun { start: 46 * 96, phase: 2, subframes: 12, follows_ambiguity: true },
  ]
}

test "noise is all skipped, even with the shortest markers" (seed: u32) {
  var rng = random.new(seed)
  rhythm = Rhythm { word_bits: 8, subframe_words: 2, bits_per_second: 1, markers: [0xb8, 0x47] }
  expect track(rhythm, List.filled_by(4_000, _ => rng.chance(0.5)), 100).tracker.framed == 0
}

test "after every byte, the tracker is as if the bytes so far had come at once" (seed: u32) {
  var rng = random.new(seed)

  // Each word imitates a few markers in a row, so several second rhythms begin together.
  earliest = [2, 2, 8][rng.below(3)]
  spans = List.filled_by(9, _ => (earliest + rng.below(4), rng.below(8)))
  bits = stream(rig, 18, (subframe, word) => {
    (first, count) = spans[word]
    if first <= subframe < first + count { rig.markers[subframe % 4] } else { 0 }
  })

  var tracker = Tracker(rig), so_far = Window { first_byte: 0, bytes: [] }
  for byte in pack(bits) {
    so_far.bytes.push(byte)
    _ = tracker.receive(so_far)
    expect tracker == track(rig, bits[..so_far.end()]).tracker
  }
}

// Searching a subframe for each byte would take more steps than a test is allowed.
test "a byte at a time is quick with the longest subframes, whatever the tracker waits for" {
  rhythm = Rhythm { ..rig, subframe_words: 8_192 }

  // One word, or every word, imitates some markers in a row, before the lock or after it.
  (first_word, last_word) = each((2, 2), (8_192, 8_192), (2, 8_192))
  (first, count) = (each(4, 8), each(3, 7))
  bits = stream(rhythm, 16, (subframe, word) => {
    is_imitated = first_word <= word <= last_word and first <= subframe < first + count
    if is_imitated { rhythm.markers[subframe % 4] } else { 0 }
  })

  var tracker = Tracker(rhythm), so_far = Window { first_byte: 0, bytes: [] }
  for byte in pack(bits) {
    so_far.bytes.push(byte)
    _ = tracker.receive(so_far)
  }

  expect tracker == track(rhythm, bits).tracker
}
