part of search

// **Steady data doesn't stop a lock,** if the markers differ and can't be read out of step.
pub proof fn steady_data_locks(rhythm: Rhythm) {
  spec margin = rhythm.markers_to_rival() - 1

  require rhythm.has_distinct_markers(), not rhythm.can_be_read_out_of_step()

  claim locks_on_steady_data(rhythm)

  prove every window: Window {
    every first: Size {
      every phase: Phase {
        if is_steady(rhythm, window, first, phase, rhythm.markers_to_lock() + 2 * margin) {
          is_lock(rhythm, window, first + margin * rhythm.subframe_bits())
        }
      }
    }
  } by {
    locks_in_the_middle(rhythm, window, first, phase)
  }
}

proof fn locks_in_the_middle(rhythm: Rhythm, window: Window, first: Int, phase: Int) {
  spec size = rhythm.subframe_bits()
  spec margin = rhythm.markers_to_rival() - 1
  spec count = rhythm.markers_to_lock() + 2 * margin
  spec at = first + margin * size

  require rhythm.has_distinct_markers(), not rhythm.can_be_read_out_of_step()
  require is_steady(rhythm, window, first, phase, count)

  claim is_lock(rhythm, window, at)

  skip_markers(rhythm, window, first, phase, margin + rhythm.markers_to_lock(), margin)
  prove has_marker(rhythm, window, first + (count - 1) * size, phase + count - 1)
  prove every other in at + 1..at + size {
    every turn in 1 - rhythm.markers_to_rival()..rhythm.markers_to_lock() - 1 {
      not has_rhythm(rhythm, window, other + turn * size, rhythm.markers_to_rival())
    }
  } by {
    stays_steady(rhythm, window, first, phase, count, margin + turn)
    holds_no_rival(
      rhythm,
      window,
      at + turn * size,
      (phase + margin + turn).floor_mod(rhythm.markers.size),
      other - at,
    )
  }
}

proof fn stays_steady(
  rhythm: Rhythm,
  window: Window,
  at: Int,
  phase: Int,
  count: Int,
  skipped: Int,
) {
  spec size = rhythm.subframe_bits()
  spec length = rhythm.markers_to_rival() + 1
  spec later = at + skipped * size

  require is_steady(rhythm, window, at, phase, count), 0 <= skipped <= count - length

  claim is_steady(rhythm, window, later, (phase + skipped).floor_mod(rhythm.markers.size), length)

  skip_markers(rhythm, window, at, phase, skipped + length, skipped)
  prove every i in 0..length - 1 {
    every bit in later + rhythm.word_bits..later + size {
      window.number_at(bit + i * size, 1) == window.number_at(bit, 1)
    }
  } by {
    data_repeats(rhythm, window, at, phase, count, skipped, bit - later, 1)
    data_repeats(rhythm, window, at, phase, count, skipped + i, bit - later, 1)
  }
}

// No second rhythm begins `offset` bits after the real marker at `at`.
proof fn holds_no_rival(rhythm: Rhythm, window: Window, at: Int, phase: Int, offset: Int) {
  spec size = rhythm.subframe_bits()
  spec length = rhythm.markers_to_rival()

  require rhythm.has_distinct_markers(), not rhythm.can_be_read_out_of_step()
  require is_steady(rhythm, window, at, phase, length + 1)
  require 0 <= phase < rhythm.markers.size, 0 < offset < size

  claim not has_rhythm(rhythm, window, at + offset, length)

  prove every seen in 0..rhythm.markers.size {
    not in_rhythm(rhythm, window, at + offset, seen, length)
  } by {
    if in_rhythm(rhythm, window, at + offset, seen, length) {
      if offset < rhythm.word_bits {
        is_read_late(rhythm, window, at, phase, offset, seen)
      } else if offset > size - rhythm.word_bits {
        is_read_early(rhythm, window, at, phase, size - offset, seen)
      } else {
        // The words are all data, so two markers in a row would be the same.
        data_repeats(rhythm, window, at, phase, length + 1, 1, offset, rhythm.word_bits)
      }
    }
  }
}

proof fn is_read_late(rhythm: Rhythm, window: Window, at: Int, phase: Int, shift: Int, seen: Int) {
  spec size = rhythm.subframe_bits()
  spec length = rhythm.markers_to_rival()
  spec kept = rhythm.word_bits - shift

  require is_steady(rhythm, window, at, phase, length + 1), 0 < shift < rhythm.word_bits
  require in_rhythm(rhythm, window, at + shift, seen, length)
  require 0 <= phase < rhythm.markers.size, 0 <= seen < rhythm.markers.size

  claim rhythm.can_be_read_late(shift, phase, seen)

  marker_splits(rhythm, window, at + shift, seen, kept)
  prove every i in 0..length {
    rhythm.head(seen + i, kept) == rhythm.tail(phase + i, kept)
      and rhythm.tail(seen + i, shift) == rhythm.tail(seen, shift)
  } by {
    marker_splits(rhythm, window, at + i * size, phase + i, shift)
    marker_splits(rhythm, window, at + shift + i * size, seen + i, kept)
    data_repeats(rhythm, window, at, phase, length + 1, i, rhythm.word_bits, shift)
  }
}

proof fn is_read_early(rhythm: Rhythm, window: Window, at: Int, phase: Int, shift: Int, seen: Int) {
  spec size = rhythm.subframe_bits()
  spec length = rhythm.markers_to_rival()
  spec kept = rhythm.word_bits - shift
  spec real = (phase + 1).floor_mod(rhythm.markers.size)

  require is_steady(rhythm, window, at, phase, length + 1), 0 < shift < rhythm.word_bits
  require in_rhythm(rhythm, window, at + size - shift, seen, length)
  require 0 <= phase < rhythm.markers.size, 0 <= seen < rhythm.markers.size

  claim rhythm.can_be_read_early(shift, real, seen)

  skip_markers(rhythm, window, at, phase, length + 1, 1)
  marker_splits(rhythm, window, at + size - shift, seen, shift)
  prove every i in 0..length {
    rhythm.tail(seen + i, kept) == rhythm.head(real + i, kept)
      and rhythm.head(seen + i, shift) == rhythm.head(seen, shift)
  } by {
    marker_splits(rhythm, window, at + size + i * size, real + i, kept)
    marker_splits(rhythm, window, at + size - shift + i * size, seen + i, shift)
    data_repeats(rhythm, window, at, phase, length + 1, i, size - shift, shift)
  }
}

proof fn marker_splits(rhythm: Rhythm, window: Window, at: Int, phase: Size, high: Int) {
  spec low = rhythm.word_bits - high

  require has_marker(rhythm, window, at, phase), 0 < high < rhythm.word_bits

  claim rhythm.head(phase, high) == window.number_at(at, high)
  claim rhythm.tail(phase, low) == window.number_at(at + high, low)

  numbers_split(window, at, high, low)
}

// Any stretch of data reads the same `turn` subframes later.
proof fn data_repeats(
  rhythm: Rhythm,
  window: Window,
  at: Int,
  phase: Int,
  count: Int,
  turn: Int,
  offset: Int,
  width: Int,
) {
  spec size = rhythm.subframe_bits()

  require is_steady(rhythm, window, at, phase, count), 0 <= turn < count - 1
  require rhythm.word_bits <= offset <= offset + width <= size

  decreases width

  claim window.number_at(at + offset + turn * size, width) == window.number_at(at + offset, width)

  if width > 0 {
    data_repeats(rhythm, window, at, phase, count, turn, offset, width - 1)
    spec last = at + offset + width - 1
    prove window.number_at(last + turn * size, 1) == window.number_at(last, 1)
  }
}
