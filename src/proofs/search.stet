part of search

// **No lock by chance.** Say that the bench's real markers run from `real` without a slip, for as
// long as a lock takes. Then whatever its data is, there's no lock between the first two of them.
pub proof fn never_locks_on_data(rhythm: Rhythm, window: Window, real: Int, phase: Phase, at: Int) {
  require in_rhythm(rhythm, window, real, phase, rhythm.markers_to_lock())
  require real < at < real + rhythm.subframe_bits()
  claim judge(rhythm, window, at) is not :lock(_)

  // The rest of the real markers are a rival.
  skip_markers(rhythm, window, real, phase, rhythm.markers_to_lock(), 1)
  never_locks_beside(
    rhythm,
    window,
    at,
    0,
    real + rhythm.subframe_bits() - at,
    (phase + 1).floor_mod(rhythm.markers.size),
  )
}

// **Nor when a marker is damaged.** Say that the first real marker after `at` is at `real`. Any one
// of those from there on may be damaged, and nothing is assumed about the bits before it.
pub proof fn never_locks_on_data_at_a_damaged_marker(
  rhythm: Rhythm,
  window: Window,
  real: Int,
  phase: Phase,
  damaged: Size,
  at: Int,
) {
  require at < real < at + rhythm.subframe_bits()
  require every i in 0..2 * rhythm.markers_to_rival() {
    i == damaged or has_marker_or_will(rhythm, window, real + i * rhythm.subframe_bits(), phase + i)
  }

  claim judge(rhythm, window, at) is not :lock(_)

  // The markers on one side of the damage are a rival.
  spec first = if damaged < rhythm.markers_to_rival() { damaged + 1 } else { 0 }
  never_locks_beside(rhythm, window, at, first, real - at, phase + first)
}

// **Nor at a slip.** Say that enough real markers for a rival run from `first`, and after a slip
// they resume at `resumed`. Then a lock among them is in step with those on its own side.
pub proof fn never_locks_on_data_at_a_slip(
  rhythm: Rhythm,
  window: Window,
  first: Size,
  phase: Phase,
  resumed: Size,
  resumed_phase: Phase,
  at: Size,
) {
  spec size = rhythm.subframe_bits()
  spec last = first + (rhythm.markers_to_rival() - 1) * size

  require runs_on(rhythm, window, first, phase), runs_on(rhythm, window, resumed, resumed_phase)
  require last < resumed <= last + (rhythm.markers_to_lock() - 1) * size
  require first <= at < resumed + size

  claim if judge(rhythm, window, at) is :lock(_) {
    (at - if at <= last { first } else { resumed }).floor_mod(size) == 0
  }

  spec distance = (if at <= last { first } else { resumed }) - at
  spec turn = distance.floor_div(size)
  spec offset = distance.floor_mod(size)
  if offset != 0 {
    never_locks_beside(
      rhythm,
      window,
      at,
      turn,
      offset,
      if at <= last { phase } else { resumed_phase },
    )
  }
}

// **Ordinary data doesn't stop a lock.** Once enough bits have come, the real markers from `at`
// make one, unless four markers in a row can also be read out of step with them.
pub proof fn locks_on_real_markers(rhythm: Rhythm, window: Window, at: Size, phase: Phase) {
  spec size = rhythm.subframe_bits()

  require in_rhythm(rhythm, window, at, phase, rhythm.markers_to_lock())
  require at + rhythm.bits_to_decide() <= window.end()
  require every data in window.start()..window.end() {
    (data - at).floor_mod(size) == 0 or not has_rhythm(rhythm, window, data, 4)
  }

  claim judge(rhythm, window, at) is :lock(_)

  skip_markers(rhythm, window, at, phase, rhythm.markers_to_lock(), 0)
  prove every other in at + 1..at + size {
    every turn in 1 - rhythm.markers_to_rival()..rhythm.markers_to_lock() - 1 {
      not has_rhythm(rhythm, window, other + turn * size, rhythm.markers_to_rival())
    }
  } by {
    prove (other + turn * size - at).floor_mod(size) == other - at
    prove not has_rhythm(rhythm, window, other + turn * size, 4)
  }
}

// **A verdict doesn't depend on how the bytes arrived.** `part` holds some of the bytes of `whole`,
// and begins early enough for any rival. If it decides on a position, `whole` decides the same.
pub proof fn later_bytes_change_no_verdict(rhythm: Rhythm, part: Window, whole: Window, at: Size) {
  require part.is_part_of(whole), at + rhythm.bits_to_lock() <= part.end()
  require looks_back_enough(rhythm, part.start(), at)
  claim if judge(rhythm, part, at) is not :undecided(_) {
    is_lock(rhythm, whole, at) == is_lock(rhythm, part, at)
      and is_ambiguous(rhythm, whole, at) == is_ambiguous(rhythm, part, at)
  }

  same_rhythm(rhythm, part, whole, at, rhythm.markers_to_lock())
  prove every other in at + 1..at + rhythm.subframe_bits() {
    (if has_rival(rhythm, part, other) { has_rival(rhythm, whole, other) })
      and (if has_rival(rhythm, whole, other) or may_get_rival(rhythm, whole, other) {
        has_rival(rhythm, part, other) or may_get_rival(rhythm, part, other)
      })
  } by {
    same_rivals(rhythm, part, whole, other)
  }
}

// While a verdict is undecided, any rival that a later window shows has a marker in the new bits.
pub proof fn undecided_has_no_rival_yet(
  rhythm: Rhythm,
  earlier: Window,
  later: Window,
  whole: Window,
  at: Size,
) {
  spec size = rhythm.subframe_bits()
  spec length = rhythm.markers_to_rival()

  require earlier.is_part_of(whole), later.is_part_of(whole)
  require looks_back_enough(rhythm, earlier.start(), at)
  require may_wait(rhythm, earlier, at), not is_ambiguous(rhythm, earlier, at)

  claim has_no_rival_by(rhythm, later, at, earlier.end())

  prove every other in at + 1..at + size {
    every turn in 1 - length..rhythm.markers_to_lock() - 1 {
      if has_rhythm(rhythm, later, other + turn * size, length) {
        other + (turn + length - 1) * size + rhythm.word_bits > earlier.end()
      }
    }
  } by {
    spec first = other + turn * size
    if has_rhythm(rhythm, later, first, length)
        and not is_still_due(rhythm, earlier, first + (length - 1) * size) {
      // Both windows read it as the whole recording does, so the earlier one was ambiguous.
      same_rhythm(rhythm, later, whole, first, length)
      same_rhythm(rhythm, earlier, whole, first, length)
    }
  }
}

// No word that ends after `from`, up to `to`, is in step with a rival of a lock at `at`.
spec fn completes_no_rival(rhythm: Rhythm, window: Window, at: Int, from: Int, to: Int) -> Bool {
  every word_end in from + 1..=to {
    spec offset = (word_end - rhythm.word_bits - at).floor_mod(rhythm.subframe_bits())
    offset == 0 or not has_rival(rhythm, window, at + offset)
  }
}

proof fn old_rivals_and_new(rhythm: Rhythm, window: Window, at: Int, old_end: Int) {
  spec size = rhythm.subframe_bits()
  spec length = rhythm.markers_to_rival()

  require completes_no_rival(rhythm, window, at, old_end, window.end())

  claim if has_no_rival_by(rhythm, window, at, old_end) { not is_ambiguous(rhythm, window, at) }

  if has_no_rival_by(rhythm, window, at, old_end) {
    prove every other in at + 1..at + size {
      every turn in 1 - length..rhythm.markers_to_lock() - 1 {
        not has_rhythm(rhythm, window, other + turn * size, length)
      }
    } by {
      if has_rhythm(rhythm, window, other + turn * size, length) {
        spec word_end = other + (turn + length - 1) * size + rhythm.word_bits
        prove old_end < word_end <= window.end()
        prove (word_end - rhythm.word_bits - at).floor_mod(size) == other - at
      }
    }
  }
}

// A lock's first framed subframe needs no search for a challenger, since one would be a rival.
pub proof fn lock_is_unchallenged(rhythm: Rhythm, window: Window, at: Int) {
  spec size = rhythm.subframe_bits()

  require is_lock(rhythm, window, at)

  claim not is_challenged(rhythm, window, at + 2 * size)

  prove every other in at + 2 * size + 1..at + 3 * size {
    every phase in 0..rhythm.markers.size { not runs_on(rhythm, window, other, phase) }
  } by {
    if runs_on(rhythm, window, other, phase) {
      never_locks_beside(rhythm, window, at, 2, other - at - 2 * size, phase)
    }
  }
}

// No markers run on for longer than a lock from inside the subframe at `at`, or inside the next.
// The bench's would after a slip in this subframe, or if its own markers were only data.
pub spec fn is_in_step_with_bench(rhythm: Rhythm, window: Window, at: Int) -> Bool {
  opaque
  spec size = rhythm.subframe_bits()
  every real in at + 1..at + 2 * size {
    real == at + size or not may_have_rhythm(rhythm, window, real, rhythm.markers_to_lock() + 1)
  }
}

pub proof fn unchallenged_is_in_step(rhythm: Rhythm, window: Window, at: Int) {
  spec size = rhythm.subframe_bits()
  spec length = rhythm.markers_to_lock() + 1

  claim is_challenged(rhythm, window, at + size) or is_in_step_with_bench(rhythm, window, at)

  prove every real in at + 1..at + 2 * size {
    every phase in 0..rhythm.markers.size {
      if real != at + size and may_be_in_rhythm(rhythm, window, real, phase, length) {
        is_challenged(rhythm, window, at + size)
      }
    }
  } by {
    still_runs_on(rhythm, window, real, phase, if real < at + size { 1 } else { 0 })
  }
}

proof fn still_runs_on(rhythm: Rhythm, window: Window, at: Int, phase: Int, skipped: Size) {
  spec later = at + skipped * rhythm.subframe_bits()
  spec later_phase = (phase + skipped).floor_mod(rhythm.markers.size)

  require may_be_in_rhythm(rhythm, window, at, phase, skipped + rhythm.markers_to_lock())

  claim may_have_rhythm(rhythm, window, later, rhythm.markers_to_lock())

  prove every i in 0..rhythm.markers_to_lock() {
    has_marker_or_will(rhythm, window, later + i * rhythm.subframe_bits(), later_phase + i)
  } by {
    prove (later_phase + i).floor_mod(rhythm.markers.size)
      == (phase + skipped + i).floor_mod(rhythm.markers.size)
  }

  prove may_be_in_rhythm(rhythm, window, later, later_phase, rhythm.markers_to_lock())
}

proof fn same_rivals(rhythm: Rhythm, part: Window, whole: Window, other: Int) {
  spec size = rhythm.subframe_bits()
  spec length = rhythm.markers_to_rival()

  require part.is_part_of(whole), part.start() <= max(other - (length - 1) * size, 0)
  require not is_still_due(rhythm, part, other + length * size)

  claim if has_rival(rhythm, part, other) { has_rival(rhythm, whole, other) }
  claim if has_rival(rhythm, whole, other) or may_get_rival(rhythm, whole, other) {
    has_rival(rhythm, part, other) or may_get_rival(rhythm, part, other)
  }

  prove every turn in 1 - length..rhythm.markers_to_lock() - 1 {
    spec first = other + turn * size
    (if has_rhythm(rhythm, part, first, length) { has_rhythm(rhythm, whole, first, length) })
      and (if has_rhythm(rhythm, whole, first, length)
          or is_unfinished_rival(rhythm, whole, first) {
            has_rhythm(rhythm, part, first, length) or is_unfinished_rival(rhythm, part, first)
          })
  } by {
    same_rival(rhythm, part, whole, other + turn * size)
  }
}

proof fn same_rival(rhythm: Rhythm, part: Window, whole: Window, at: Int) {
  spec length = rhythm.markers_to_rival()

  require part.is_part_of(whole), part.start() <= max(at, 0), not is_still_due(rhythm, part, at)

  claim if has_rhythm(rhythm, part, at, length) { has_rhythm(rhythm, whole, at, length) }
  claim if has_rhythm(rhythm, whole, at, length) or is_unfinished_rival(rhythm, whole, at) {
    has_rhythm(rhythm, part, at, length) or is_unfinished_rival(rhythm, part, at)
  }

  spec arrived = min((part.end() - rhythm.word_bits - at) / rhythm.subframe_bits() + 1, length)
  same_rhythm(rhythm, part, whole, at, arrived)
}

proof fn same_rhythm(rhythm: Rhythm, part: Window, whole: Window, at: Int, count: Int) {
  require part.is_part_of(whole), part.start() <= max(at, 0), count >= 1
  require not is_still_due(rhythm, part, at + (count - 1) * rhythm.subframe_bits())
  claim every phase: Int {
    in_rhythm(rhythm, part, at, phase, count) == in_rhythm(rhythm, whole, at, phase, count)
  }

  claim has_rhythm(rhythm, part, at, count) == has_rhythm(rhythm, whole, at, count)

  if at >= 0 {
    prove every i in 0..count {
      spec word = at + i * rhythm.subframe_bits()
      part.holds(word, rhythm.word_bits)
        and part.number_at(word, rhythm.word_bits) == whole.number_at(word, rhythm.word_bits)
    } by {
      parts_read_the_same(part, whole, at + i * rhythm.subframe_bits(), rhythm.word_bits)
    }
  }
}

// There are enough markers from `at` for a rival, as far as the window goes.
spec fn runs_on(rhythm: Rhythm, window: Window, at: Int, phase: Int) -> Bool {
  may_be_in_rhythm(rhythm, window, at, phase, rhythm.markers_to_rival())
}

proof fn never_locks_beside(
  rhythm: Rhythm,
  window: Window,
  at: Int,
  turn: Int,
  offset: Int,
  phase: Int,
) {
  spec other = at + turn * rhythm.subframe_bits() + offset

  require 1 <= offset < rhythm.subframe_bits()
  require 1 - rhythm.markers_to_rival() <= turn < rhythm.markers_to_lock() - 1
  require runs_on(rhythm, window, other, phase)

  claim judge(rhythm, window, at) is not :lock(_)

  if has_rhythm(rhythm, window, at, rhythm.markers_to_lock()) {
    is_rival_so_far(rhythm, window, other, phase, 1)
    prove has_rival(rhythm, window, at + offset) or may_get_rival(rhythm, window, at + offset)
  }
}

proof fn is_rival_so_far(rhythm: Rhythm, window: Window, at: Int, phase: Int, count: Int) {
  require runs_on(rhythm, window, at, phase), in_rhythm(rhythm, window, at, phase, count)
  require 1 <= count <= rhythm.markers_to_rival()
  decreases rhythm.markers_to_rival() - count
  claim has_rhythm(rhythm, window, at, rhythm.markers_to_rival())
    or is_unfinished_rival(rhythm, window, at)

  skip_markers(rhythm, window, at, phase, count, 0)
  if count < rhythm.markers_to_rival()
      and not is_still_due(rhythm, window, at + count * rhythm.subframe_bits()) {
    is_rival_so_far(rhythm, window, at, phase, count + 1)
  }
}

// A rival is too long to miss both a lock's first subframe and its last.
proof fn rival_touches_an_end(rhythm: Rhythm, window: Window, other: Int) {
  spec size = rhythm.subframe_bits()
  spec last_turn = rhythm.markers_to_lock() - 2

  require not is_still_due(rhythm, window, other + last_turn * size)
  require not has_rhythm(rhythm, window, other, 1),
    not has_rhythm(rhythm, window, other + last_turn * size, 1)

  claim not has_rival(rhythm, window, other) and not may_get_rival(rhythm, window, other)

  prove every turn in 1 - rhythm.markers_to_rival()..last_turn + 1 {
    not has_rhythm(rhythm, window, other + turn * size, rhythm.markers_to_rival())
      and not is_unfinished_rival(rhythm, window, other + turn * size)
  } by {
    spec skipped = if turn <= 0 { -turn } else { last_turn - turn }
    stops_before(rhythm, window, other + turn * size, skipped)
  }
}

proof fn stops_before(rhythm: Rhythm, window: Window, at: Int, skipped: Int) {
  spec missing = at + skipped * rhythm.subframe_bits()

  require 0 <= skipped < rhythm.markers_to_rival()
  require not has_rhythm(rhythm, window, missing, 1), not is_still_due(rhythm, window, missing)

  claim not has_rhythm(rhythm, window, at, rhythm.markers_to_rival())
  claim not is_unfinished_rival(rhythm, window, at)

  prove every count in skipped + 1..=rhythm.markers_to_rival() {
    every phase in 0..rhythm.markers.size { not in_rhythm(rhythm, window, at, phase, count) }
  } by {
    if in_rhythm(rhythm, window, at, phase, count) {
      skip_markers(rhythm, window, at, phase, skipped + 1, skipped)
    }
  }
}

pub proof fn skip_markers(
  rhythm: Rhythm,
  window: Window,
  at: Int,
  phase: Int,
  count: Int,
  skipped: Int,
) {
  require in_rhythm(rhythm, window, at, phase, count), skipped >= 0

  spec later = at + skipped * rhythm.subframe_bits()
  spec later_phase = (phase + skipped).floor_mod(rhythm.markers.size)
  claim in_rhythm(rhythm, window, later, later_phase, count - skipped)

  prove every i in 0..count - skipped {
    has_marker(rhythm, window, later + i * rhythm.subframe_bits(), later_phase + i)
  } by {
    prove (later_phase + i).floor_mod(rhythm.markers.size)
      == (phase + skipped + i).floor_mod(rhythm.markers.size)
  }
}
