part of auditor

// Each of the row's counters is one up on the last, apart from any that begin before `from`.
spec fn counts_up(rhythm: Rhythm, counter: Counter, window: Window, row: Row, from: Int) -> Bool {
  every index in 0..row.counters {
    spec at = row.counter_position(rhythm, index)
    at < from or joined(window, at, counter.pieces) == (row.first + index) % (1 << counter.width)
  }
}

// A subframe with the counter's phase begins at this position, by the markers of the tracker's run.
spec fn has_counter(rhythm: Rhythm, counter: Counter, marked: MarkedRun, at: Int) -> Bool {
  opaque
  spec size = rhythm.subframe_bits()
  at >= marked.start
    and (at - marked.start) % size == 0
    and (marked.phase + (at - marked.start) / size - counter.phase).floor_mod(rhythm.markers.size)
      == 0
}

// Three or more counters in a row, in the tracker's run, vouch for this one.
spec fn is_vouched_for(
  rhythm: Rhythm,
  counter: Counter,
  window: Window,
  marked: MarkedRun,
  run: Run,
  from: Int,
) -> Bool {
  opaque
  any row: Row {
    row.counters >= 3
      and is_run_of(rhythm, counter, row, run)
      and counts_up(rhythm, counter, window, row, from)
      and has_counter(rhythm, counter, marked, row.start)
      and row.counter_position(rhythm, row.counters - 1) < marked.exact_end(rhythm)
  }
}

// **No frame is given the wrong number because of one damaged counter.** Say that the bench sent
// frame `first` where the row begins, and the next frames in turn, and that any one of their
// counters may be damaged. Then a row that's long enough to vouch has the true numbers.
pub proof fn one_damaged_counter_misleads_no_row(
  rhythm: Rhythm,
  counter: Counter,
  window: Window,
  row: Row,
  first: Size,
  damaged: Int,
) {
  spec cycle = 1 << counter.width

  require row.counters >= counters_to_vouch, counts_up(rhythm, counter, window, row, 0)
  require every index in 0..row.counters {
    index == damaged
      or joined(window, row.counter_position(rhythm, index), counter.pieces)
        == (first + index) % cycle
  }

  claim row.first % cycle == first % cycle
}

// **No run holds a dropout of whole frames,** short of a cycle. Say that two neighbors in a row
// have their frames' true numbers, and that `lost` frames were lost between them. Then none were.
pub proof fn no_row_spans_a_dropout(
  rhythm: Rhythm,
  counter: Counter,
  window: Window,
  row: Row,
  index: Size,
  frame: Size,
  lost: Size,
) {
  spec cycle = 1 << counter.width

  require counts_up(rhythm, counter, window, row, 0), index + 1 < row.counters, lost < cycle
  require joined(window, row.counter_position(rhythm, index), counter.pieces) == frame % cycle
  require joined(window, row.counter_position(rhythm, index + 1), counter.pieces)
    == (frame + 1 + lost) % cycle

  claim lost == 0
}

proof fn comes_each_frame(rhythm: Rhythm, counter: Counter, marked: MarkedRun, row: Row) {
  require has_counter(rhythm, counter, marked, row.start)
  claim has_counter(rhythm, counter, marked, row.counter_position(rhythm, row.counters))

  spec size = rhythm.subframe_bits()
  spec index = (row.start - marked.start) / size
  has_counter_at(rhythm, counter, marked, index + row.counters * rhythm.markers.size)
}

proof fn has_counter_at(rhythm: Rhythm, counter: Counter, marked: MarkedRun, index: Int) {
  require index >= 0, (marked.phase + index - counter.phase).floor_mod(rhythm.markers.size) == 0
  claim has_counter(rhythm, counter, marked, marked.start + index * rhythm.subframe_bits())
}

proof fn lies_wholly_in_the_run(rhythm: Rhythm, counter: Counter, marked: MarkedRun, at: Int) {
  require has_counter(rhythm, counter, marked, at), at < marked.exact_end(rhythm)
  claim at + rhythm.subframe_bits() <= marked.exact_end(rhythm)
}
