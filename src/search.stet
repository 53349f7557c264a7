// Decides whether the rhythm begins at a position. A subframe's *phase* is its place in the frame,
// counted from 0.
import ./rhythm { Rhythm }
import ./window { Window }

pub type Phase = Int where 0 <= it < rhythm.max_markers

// `ambiguous` means that the markers are there, but so is a second rhythm between them.
pub type Verdict = lock(Phase) | ambiguous | nothing

// There are `count` markers from `at`, one subframe apart and in the layout's order.
pub spec fn in_rhythm(rhythm: Rhythm, window: Window, at: Int, phase: Int, count: Int) -> Bool {
  every i in 0..count {
    has_marker(rhythm, window, at + i * rhythm.subframe_bits(), phase + i)
  }
}

pub spec fn has_marker(rhythm: Rhythm, window: Window, at: Int, phase: Int) -> Bool {
  window.holds(at, rhythm.word_bits)
    and window.number_at(at, rhythm.word_bits)
      == rhythm.markers[phase.floor_mod(rhythm.markers.size)]
}

spec fn has_rhythm(rhythm: Rhythm, window: Window, at: Int, count: Int) -> Bool {
  any phase in 0..rhythm.markers.size { in_rhythm(rhythm, window, at, phase, count) }
}

// A second rhythm runs between the markers from `at`.
spec fn has_rival(rhythm: Rhythm, window: Window, at: Int) -> Bool {
  any other in at + 1..at + rhythm.subframe_bits() {
    has_rhythm(rhythm, window, other, rhythm.markers_to_lock() - 1)
  }
}

pub fn is_in_rhythm(rhythm: Rhythm, window: Window, at: Int, phase: Int, count: Int) -> Bool {
  claim result == in_rhythm(rhythm, window, at, phase, count)

  for i in 0..count {
    word = window.get(at + i * rhythm.subframe_bits(), rhythm.word_bits)
    if word != rhythm.markers[(phase + i).floor_mod(rhythm.markers.size)] { return false }
  }

  true
}

// Returns the phase of the first marker, if there are `count` in a row from `at`.
fn find_phase(rhythm: Rhythm, window: Window, at: Int, count: Int) -> Phase? {
  require count >= 1
  claim (result is not none) == has_rhythm(rhythm, window, at, count)
  claim if result is some(phase) {
    phase < rhythm.markers.size and in_rhythm(rhythm, window, at, phase, count)
  }

  word = try window.get(at, rhythm.word_bits)
  for phase, marker in rhythm.markers {
    if word == marker and is_in_rhythm(rhythm, window, at, phase, count) { return phase }
  }

  none
}

// Steady data can imitate the markers for as long as it likes, so no count of them is enough by
// itself. But the real markers then lie between the false ones, and give them away.
pub fn judge(rhythm: Rhythm, window: Window, at: Int) -> Verdict {
  claim if result is :lock(phase) {
    phase < rhythm.markers.size and in_rhythm(rhythm, window, at, phase, rhythm.markers_to_lock())
  }

  claim (result is :lock(_))
    == (has_rhythm(rhythm, window, at, rhythm.markers_to_lock())
      and not has_rival(rhythm, window, at))

  count = rhythm.markers_to_lock()
  phase = find_phase(rhythm, window, at, count) else return :nothing
  for other in at + 1..at + rhythm.subframe_bits() {
    if find_phase(rhythm, window, other, count - 1) is not none { return :ambiguous }
  }

  :lock(phase)
}

// **No lock by chance.** Say that the bench's real markers run from `real` without a slip, for as
// long as a lock takes. Then whatever its data is, there's no lock between the first two of them.
pub proof fn never_locks_on_data(rhythm: Rhythm, window: Window, real: Int, phase: Phase, at: Int) {
  require in_rhythm(rhythm, window, real, phase, rhythm.markers_to_lock())
  require real < at < real + rhythm.subframe_bits()
  claim judge(rhythm, window, at) is not :lock(_)

  // The rest of the real markers are a rival.
  skip_markers(rhythm, window, real, phase, rhythm.markers_to_lock(), 1)
}

pub proof fn skip_markers(
  rhythm: Rhythm,
  window: Window,
  at: Int,
  phase: Int,
  count: Int,
  skipped: Int,
) {
  require in_rhythm(rhythm, window, at, phase, count), skipped >= 0

  spec later = at + skipped * rhythm.subframe_bits()
  spec later_phase = (phase + skipped).floor_mod(rhythm.markers.size)
  claim in_rhythm(rhythm, window, later, later_phase, count - skipped)

  prove every i in 0..count - skipped {
    has_marker(rhythm, window, later + i * rhythm.subframe_bits(), later_phase + i)
  } by {
    prove (later_phase + i).floor_mod(rhythm.markers.size)
      == (phase + skipped + i).floor_mod(rhythm.markers.size)
  }
}
