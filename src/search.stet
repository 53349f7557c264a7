// Decides whether the rhythm begins at a position. A subframe's *phase* is its place in the frame,
// counted from 0.
import ./rhythm { Rhythm }
import ./window { Window, numbers_split, parts_read_the_same }

part proofs/search, proofs/steady

pub type Phase = Int where 0 <= it < rhythm.max_markers

pub type Verdict =
  | lock(Phase)
  | ambiguous  // The markers are there, but so is a second rhythm between them.
  // The markers are there, and only later bits can show whether a second rhythm is. One may be
  // beginning in step with this position, which is the last such in the first subframe.
  | undecided(Int)
  | nothing

type Rival = absent | possible | present

// There are `count` markers from `at`, one subframe apart and in the layout's order.
pub spec fn in_rhythm(rhythm: Rhythm, window: Window, at: Int, phase: Int, count: Int) -> Bool {
  every i in 0..count {
    has_marker(rhythm, window, at + i * rhythm.subframe_bits(), phase + i)
  }
}

pub spec fn has_marker(rhythm: Rhythm, window: Window, at: Int, phase: Int) -> Bool {
  window.holds(at, rhythm.word_bits)
    and window.number_at(at, rhythm.word_bits)
      == rhythm.markers[phase.floor_mod(rhythm.markers.size)]
}

spec fn has_rhythm(rhythm: Rhythm, window: Window, at: Int, count: Int) -> Bool {
  any phase in 0..rhythm.markers.size { in_rhythm(rhythm, window, at, phase, count) }
}

// The word at this position hasn't all arrived.
spec fn is_still_due(rhythm: Rhythm, window: Window, at: Int) -> Bool {
  at + rhythm.word_bits > window.end()
}

spec fn has_marker_or_will(rhythm: Rhythm, window: Window, at: Int, phase: Int) -> Bool {
  has_marker(rhythm, window, at, phase) or is_still_due(rhythm, window, at)
}

// There are `count` markers in a row from `at`, as far as the window goes.
spec fn may_be_in_rhythm(rhythm: Rhythm, window: Window, at: Int, phase: Int, count: Int) -> Bool {
  every i in 0..count {
    has_marker_or_will(rhythm, window, at + i * rhythm.subframe_bits(), phase + i)
  }
}

pub spec fn may_have_rhythm(rhythm: Rhythm, window: Window, at: Int, count: Int) -> Bool {
  any phase in 0..rhythm.markers.size { may_be_in_rhythm(rhythm, window, at, phase, count) }
}

// A *rival* is a second rhythm with a marker between those of a lock. Its other markers may lie
// before the lock's or after them. This one is in step with `other`, in the lock's first subframe.
spec fn has_rival(rhythm: Rhythm, window: Window, other: Int) -> Bool {
  opaque
  any turn in 1 - rhythm.markers_to_rival()..rhythm.markers_to_lock() - 1 {
    has_rhythm(rhythm, window, other + turn * rhythm.subframe_bits(), rhythm.markers_to_rival())
  }
}

// The same, but the window ends before the rival has all of its markers.
spec fn may_get_rival(rhythm: Rhythm, window: Window, other: Int) -> Bool {
  opaque
  any turn in 1 - rhythm.markers_to_rival()..rhythm.markers_to_lock() - 1 {
    is_unfinished_rival(rhythm, window, other + turn * rhythm.subframe_bits())
  }
}

spec fn is_unfinished_rival(rhythm: Rhythm, window: Window, at: Int) -> Bool {
  any count in 1..rhythm.markers_to_rival() {
    has_rhythm(rhythm, window, at, count)
      and is_still_due(rhythm, window, at + count * rhythm.subframe_bits())
  }
}

// A lock's markers are at `at`, and so is a rival.
pub spec fn is_ambiguous(rhythm: Rhythm, window: Window, at: Int) -> Bool {
  opaque
  has_rhythm(rhythm, window, at, rhythm.markers_to_lock())
    and any other in at + 1..at + rhythm.subframe_bits() { has_rival(rhythm, window, other) }
}

// A lock's markers are at `at`, and no later bits can give them a rival.
pub spec fn is_lock(rhythm: Rhythm, window: Window, at: Int) -> Bool {
  opaque
  has_rhythm(rhythm, window, at, rhythm.markers_to_lock())
    and every other in at + 1..at + rhythm.subframe_bits() {
      not has_rival(rhythm, window, other) and not may_get_rival(rhythm, window, other)
    }
}

// A lock's markers are at `at`, and a rival may be beginning.
pub spec fn may_wait(rhythm: Rhythm, window: Window, at: Int) -> Bool {
  opaque
  has_rhythm(rhythm, window, at, rhythm.markers_to_lock())
    and window.end() < at + rhythm.bits_to_decide()
    and any other in at + 1..at + rhythm.subframe_bits() { may_get_rival(rhythm, window, other) }
}

// Any rival of a lock at `at` has a marker that ends after `end`.
pub spec fn has_no_rival_by(rhythm: Rhythm, window: Window, at: Int, end: Int) -> Bool {
  opaque
  spec size = rhythm.subframe_bits()
  spec length = rhythm.markers_to_rival()
  every other in at + 1..at + size {
    every turn in 1 - length..rhythm.markers_to_lock() - 1 {
      if has_rhythm(rhythm, window, other + turn * size, length) {
        other + (turn + length - 1) * size + rhythm.word_bits > end
      }
    }
  }
}

// A *challenger* is a second rhythm that's as long as a lock, as far as the window goes. This one
// begins inside the subframe at `at`.
pub spec fn is_challenged(rhythm: Rhythm, window: Window, at: Int) -> Bool {
  opaque
  any other in at + 1..at + rhythm.subframe_bits() {
    may_have_rhythm(rhythm, window, other, rhythm.markers_to_lock())
  }
}

// There are `count` markers from `at`, and the data bits between each two of them are the same.
spec fn is_steady(rhythm: Rhythm, window: Window, at: Int, phase: Int, count: Int) -> Bool {
  spec size = rhythm.subframe_bits()
  in_rhythm(rhythm, window, at, phase, count) and every i in 0..count - 1 {
    every bit in at + rhythm.word_bits..at + size {
      window.number_at(bit + i * size, 1) == window.number_at(bit, 1)
    }
  }
}

// Wherever the data is steady for as far as a lock's rivals could reach, the lock is there.
pub spec fn locks_on_steady_data(rhythm: Rhythm) -> Bool {
  opaque
  spec margin = rhythm.markers_to_rival() - 1
  every window: Window {
    every first: Size {
      every phase: Phase {
        if is_steady(rhythm, window, first, phase, rhythm.markers_to_lock() + 2 * margin) {
          is_lock(rhythm, window, first + margin * rhythm.subframe_bits())
        }
      }
    }
  }
}

// A window from `start` holds the first marker of any rival of a lock at `at`.
pub spec fn looks_back_enough(rhythm: Rhythm, start: Int, at: Int) -> Bool {
  start <= max(at - (rhythm.markers_to_rival() - 1) * rhythm.subframe_bits(), 0)
}

pub fn is_in_rhythm(rhythm: Rhythm, window: Window, at: Int, phase: Int, count: Int) -> Bool {
  claim result == in_rhythm(rhythm, window, at, phase, count)

  for i in 0..count {
    word = window.get(at + i * rhythm.subframe_bits(), rhythm.word_bits)
    if word != rhythm.markers[(phase + i).floor_mod(rhythm.markers.size)] { return false }
  }

  true
}

// Returns the phase of the first marker, if there are `count` in a row from `at`.
fn find_phase(rhythm: Rhythm, window: Window, at: Int, count: Int) -> Phase? {
  require count >= 1
  claim (result is not none) == has_rhythm(rhythm, window, at, count)
  claim if result is some(phase) {
    phase < rhythm.markers.size and in_rhythm(rhythm, window, at, phase, count)
  }

  word = try window.get(at, rhythm.word_bits)
  for phase, marker in rhythm.markers {
    if word == marker and is_in_rhythm(rhythm, window, at, phase, count) { return phase }
  }

  none
}

// Returns how many markers there are in a row from `at`, up to as many as make a rival.
fn count_markers(rhythm: Rhythm, window: Window, at: Int) -> Int {
  claim 0 <= result <= rhythm.markers_to_rival()
  claim every count in 1..=rhythm.markers_to_rival() {
    has_rhythm(rhythm, window, at, count) == (count <= result)
  }

  for count in 0..rhythm.markers_to_rival() {
    if find_phase(rhythm, window, at, count + 1) is none { return count }
  }

  rhythm.markers_to_rival()
}

fn is_marker(rhythm: Rhythm, window: Window, at: Int) -> Bool {
  claim result == has_rhythm(rhythm, window, at, 1)

  find_phase(rhythm, window, at, 1) is not none
}

// Looks for a rival that's in step with `other`, a position in a lock's first subframe.
fn find_rival(rhythm: Rhythm, window: Window, other: Int) -> Rival {
  spec last_word = other + (rhythm.markers_to_lock() - 2) * rhythm.subframe_bits()
  proved require not is_still_due(rhythm, window, last_word)
  claim (result is :present) == has_rival(rhythm, window, other)
  claim if result is not :present {
    (result is :possible) == may_get_rival(rhythm, window, other)
  }

  claim if result is :possible {
    is_still_due(
      rhythm,
      window,
      last_word + (rhythm.markers_to_rival() - 1) * rhythm.subframe_bits(),
    )
  }

  size = rhythm.subframe_bits()
  last_turn = rhythm.markers_to_lock() - 2
  if not is_marker(rhythm, window, other)
      and not is_marker(rhythm, window, other + last_turn * size) {
    proof rival_touches_an_end(rhythm, window, other)
    return :absent
  }

  var rival: Rival = :absent
  for turn in 1 - rhythm.markers_to_rival()..last_turn + 1 {
    invariant rival is not :present
    invariant (rival is :possible) == any earlier in 1 - rhythm.markers_to_rival()..turn {
      is_unfinished_rival(rhythm, window, other + earlier * size)
    }

    first = other + turn * size
    count = count_markers(rhythm, window, first)
    if count == rhythm.markers_to_rival() { return :present }
    if count > 0 and first + count * size + rhythm.word_bits > window.end() { rival = :possible }
  }

  rival
}

// Steady data can imitate the markers for as long as it likes, so no count of them is enough by
// itself. But the real markers then lie between the false ones, and give them away.
pub fn judge(rhythm: Rhythm, window: Window, at: Int) -> Verdict {
  claim if result is :lock(phase) {
    phase < rhythm.markers.size and in_rhythm(rhythm, window, at, phase, rhythm.markers_to_lock())
  }

  claim (result is :nothing) == not has_rhythm(rhythm, window, at, rhythm.markers_to_lock())
  claim (result is :ambiguous) == is_ambiguous(rhythm, window, at)
  claim (result is :lock(_)) == is_lock(rhythm, window, at)
  claim if result is :undecided(_) { may_wait(rhythm, window, at) }

  phase = find_phase(rhythm, window, at, rhythm.markers_to_lock()) else return :nothing
  var awaited: Int? = none
  for other in at + 1..at + rhythm.subframe_bits() {
    invariant (awaited is not none)
      == any earlier in at + 1..other { may_get_rival(rhythm, window, earlier) }

    match find_rival(rhythm, window, other) {
      :present => return :ambiguous
      :possible => awaited = other
      :absent => {}
    }
  }

  if awaited is some(other) { :undecided(other) } else { :lock(phase) }
}

// The verdict at `at` was `:undecided(awaited)` when the bits ended at `old_end`. Returns true if
// it still is, at a cost that depends on the new bits and not on the size of a subframe.
pub fn is_still_undecided(
  rhythm: Rhythm,
  window: Window,
  at: Int,
  awaited: Int,
  old_end: Int,
) -> Bool {
  claim if result { may_wait(rhythm, window, at) }
  claim if result and has_no_rival_by(rhythm, window, at, old_end) {
    judge(rhythm, window, at) is :undecided(_)
  }

  size = rhythm.subframe_bits()
  if not at < awaited < at + size
      or find_phase(rhythm, window, at, rhythm.markers_to_lock()) is none
      or find_rival(rhythm, window, awaited) is not :possible {
    return false
  }

  // Only a word that has just arrived can have completed a rival.
  for word_end in old_end + 1..=window.end() {
    offset = (word_end - rhythm.word_bits - at).floor_mod(size)
    if offset > 0 and find_rival(rhythm, window, at + offset) is :present { return false }
  }

  proof old_rivals_and_new(rhythm, window, at, old_end)
  true
}

pub fn is_challenger(rhythm: Rhythm, window: Window, at: Int) -> Bool {
  require at + rhythm.word_bits <= window.end()
  claim result == may_have_rhythm(rhythm, window, at, rhythm.markers_to_lock())

  if not is_marker(rhythm, window, at) { return false }
  arrived = (window.end() - rhythm.word_bits - at) / rhythm.subframe_bits() + 1
  find_phase(rhythm, window, at, min(arrived, rhythm.markers_to_lock())) is not none
}

// Returns the position of the last challenger in the subframe at `at`.
pub fn find_challenger(rhythm: Rhythm, window: Window, at: Int) -> Int? {
  require at + rhythm.subframe_bits() + rhythm.word_bits <= window.end()
  claim (result is not none) == is_challenged(rhythm, window, at)

  // This runs for every bit of a stream, so most words are ruled out by their last bits alone.
  is_ending = marker_endings(rhythm)
  for other in reverse at + 1..at + rhythm.subframe_bits() {
    word = window.get(other, rhythm.word_bits) else continue
    if is_ending[word % endings] and is_challenger(rhythm, window, other) { return other }
  }

  none
}

const endings = 1 << 12

fn marker_endings(rhythm: Rhythm) -> [Bool; endings] {
  claim every marker in rhythm.markers { result[marker.floor_mod(endings)] }

  var is_ending = [false; endings]
  for marker in rhythm.markers { is_ending[marker.floor_mod(endings)] = true }
  is_ending
}
