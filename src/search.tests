import random
import ./bench { rig, stream, window_of }

fn locks_in(bits: [Bool]) -> List<(Int, Int)> {
  window = window_of(bits)
  var locks = List<(Int, Int)>()
  for at in 0..bits.size {
    if judge(rig, window, at) is :lock(phase) { locks.push((at, phase)) }
  }

  locks
}

test "six markers in a row make a lock, at any bit and in any subframe, and five don't" {
  clean = stream(rig, 8, (_, _) => 0)
  expect locks_in(clean[91..]) == [(5, 1), (101, 2)]
  expect locks_in(clean[..5 * 96 + 12]) == [(0, 0)]
  expect locks_in(clean[..5 * 96]) == []
}

test "markers that are out of order, or all the same, make no lock" {
  for markers in [[0xdb8, 0xa47, 0x5b8, 0x247], [0x247, 0x247, 0x247, 0x247]] {
    expect locks_in(stream(Rhythm { ..rig, markers }, 12, (_, _) => 0)) == []
  }
}

test "a marker that's steady in the data neither takes the lock nor prevents it" {
  expect locks_in(stream(rig, 7, (_, _) => 0x247)) == [(0, 0), (96, 1)]
}

test "data that imitates every marker in turn gets no lock, however long it goes on" {
  bits = stream(rig, 20, (subframe, word) => if word == 4 { rig.markers[subframe % 4] } else { 0 })
  expect locks_in(bits) == []
  expect judge(rig, window_of(bits), 36) == :ambiguous
}

test "data made of markers is never locked onto" (seed: u32) {
  var rng = random.new(seed)
  bits = stream(rig, 12, (subframe, word) => {
    rig.markers[if rng.chance(0.6) { (subframe + word) % 4 } else { rng.below(4) }]
  })

  expect locks_in(bits).all(((at, phase)) => at % 96 == 0 and phase == at / 96 % 4)
}

// Word 4 repeats the marker in the subframes from `first` up to `end`.
fn imitated(first: Int, end: Int) -> List<Bool> {
  stream(rig, 20, (subframe, word) => {
    if word == 4 and first <= subframe < end { rig.markers[subframe % 4] } else { 0 }
  })
}

test "four markers in a row stop every lock that they overlap, and three stop none" {
  locks = locks_in(imitated(8, 12)).map(((at, _)) => at / 96)
  expect locks == [0, 1, 2, 3, 12, 13, 14]
  expect locks_in(imitated(8, 11)).size == 15
}

test "a lock waits for a second rhythm that may be beginning" {
  for (end, subframes, verdict) in [
    (7, 6, Verdict.undecided(36)),
    (7, 7, :undecided(36)),
    (7, 8, :lock(0)),
    (8, 7, :undecided(36)),
    (8, 8, :ambiguous),
  ] {
    expect judge(rig, window_of(imitated(4, end)[..96 * subframes]), 0) == verdict
  }
}
