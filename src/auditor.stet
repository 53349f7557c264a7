// Reads the counters in the tracker's runs, and frames just the subframes that they vouch for. Bits
// are settled in order here too, but later than the tracker settles them.
import bytes { Bytes }
import ./counter { Counter }
import ./measurements { joined }
import ./rhythm { Rhythm }
import ./runs { MarkedRun, Run }
import ./tracker { Tracker }
import ./window { Window }

part proofs/vouching

// Two counters that are damaged in the same way are still one up on each other.
const counters_to_vouch = 3

// Counters in a row in one of the tracker's runs, each one up on the last.
data Row {
  start: Size,  // the position of the first one's subframe
  first: Size,  // its number
  counters: Size,
}

pub type Auditor {
  pub readonly rhythm: Rhythm,
  pub readonly counter: Counter,
  pub readonly seen: Size = 0,  // the bits that the tracker has settled
  pub readonly framed: Size = 0,
  pub readonly last_run: Run? = none,
  pub readonly has_seen_ambiguity: Bool = false,  // from the last run to the tracker's last
  pub readonly has_seen_miscount: Bool = false,   // since the last run
  row: Row? = none,                               // that the next counter may add to
}
  claim @framed <= (@last_run?.exact_end(@rhythm) else 0) <= @seen
  claim if @row is some(row) {
    row.counters >= 1
      and row.counter_position(@rhythm, row.counters - 1) + @rhythm.subframe_bits() <= @seen
      and @seen <= row.counter_position(@rhythm, row.counters)
      and if row.counters < counters_to_vouch {
        (@last_run?.exact_end(@rhythm) else 0) <= row.start
      } else {
        @last_run is some(run) and is_run_of(@rhythm, @counter, row, run)
      }
  }

// The position of the subframe that has, or would have, the row's counter with this index.
spec fn Row.counter_position(self, rhythm: Rhythm, index: Int) -> Int {
  @start + index * (rhythm.markers.size * rhythm.subframe_bits())
}

// The run is all that's strictly between the row's first counter and its last, and goes on from the
// first one's place in the cycle.
spec fn is_run_of(rhythm: Rhythm, counter: Counter, row: Row, run: Run) -> Bool {
  run.start == row.start + rhythm.subframe_bits()
    and run.subframes == (row.counters - 1) * rhythm.markers.size - 1
    and run.phase == (counter.phase + 1) % rhythm.markers.size
    and run.frame == (row.first + (counter.phase + 1) / rhythm.markers.size) % (1 << counter.width)
}

pub Auditor is Bytes

pub fn Auditor.new(rhythm: Rhythm, counter: Counter) -> Auditor { Auditor { rhythm, counter } }

// Whether its row is long enough to vouch, so that the next counter may add to the last run.
pub fn Auditor.is_vouching(self) -> Bool { @row is some(row) and row.counters >= counters_to_vouch }

// The position of the first pending bit. Later counters could vouch for the subframes from here on.
pub fn Auditor.settled(self) -> Size {
  claim 0 <= @seen - result < 2 * @rhythm.frame_bits()

  row = @row else return @seen
  if row.counters < counters_to_vouch {
    row.start + @rhythm.subframe_bits()
  } else {
    row.start + (row.counters - 1) * @rhythm.frame_bits()
  }
}

pub fn Auditor.skipped(self) -> Size { @settled() - @framed }

// Takes in the runs that the tracker has just found in `window`, and returns its own runs that
// began or grew.
pub fn Auditor.receive(
  edit self,
  tracker: Tracker,
  marked: [MarkedRun],
  window: Window,
) -> List<Run> {
  require every i in 1..marked.size { marked[i - 1].end(@rhythm) < marked[i].start }

  // **Only what the counters vouch for is framed.**
  claim every run in result {
    any each in marked {
      is_vouched_for(@rhythm, @counter, window, each, run, old @seen)
    }
  }

  claim @framed >= old @framed and @skipped() >= (old self).skipped()

  var changed = List<Run>()
  for done, run in marked {
    invariant @seen == if done == 0 { old @seen } else { marked[done - 1].exact_end(@rhythm) }

    changed += @follow(run, window, proof_only(old @seen))
  }

  @catch_up(tracker)
  changed
}

// A row ends with its run of markers, and so do the chances of its pending subframes.
pub fn Auditor.catch_up(edit self, tracker: Tracker) {
  claim @framed == old @framed and @skipped() >= (old self).skipped()
  claim if tracker.mode is not :locked { @settled() == tracker.settled() }

  if tracker.mode is not :locked { @skip_to(tracker.settled()) }
}

fn Auditor.skip_to(edit self, position: Size) {
  require position >= @seen

  @row = none
  @seen = position
}

// Reads the counters in the part of the tracker's run that's new.
fn Auditor.follow(edit self, marked: MarkedRun, window: Window, from: ProofOnly<Int>) -> List<Run> {
  require marked.end(@rhythm) >= @seen
  require if marked.start <= @seen and @row is some(row) { @is_counter_at(marked, row.start) }
  proved require marked.start > @seen or from == @seen

  claim every run in result { is_vouched_for(@rhythm, @counter, window, marked, run, from) }

  claim @framed >= old @framed and @skipped() >= (old self).skipped()
  claim @seen == marked.exact_end(@rhythm)

  if marked.start > @seen {
    @skip_to(marked.start)
    if marked.follows_ambiguity { @has_seen_ambiguity = true }
  }

  prove if @row is some(row) { counts_up(@rhythm, @counter, window, row, from) }

  var changed = List<Run>()
  while @next_counter(marked) < marked.end(@rhythm) {
    invariant old @seen <= @seen <= marked.exact_end(@rhythm)
    invariant if @row is some(row) { has_counter(@rhythm, @counter, marked, row.start) }
    invariant if @row is some(row) { counts_up(@rhythm, @counter, window, row, from) }
    invariant every run in changed { is_vouched_for(@rhythm, @counter, window, marked, run, from) }

    invariant @framed >= old @framed and @skipped() >= (old self).skipped()

    at = @next_counter(marked)
    prove has_counter(@rhythm, @counter, marked, at) by {
      if @row is some(row) { comes_each_frame(@rhythm, @counter, marked, row) }
    }

    proof lies_wholly_in_the_run(@rhythm, @counter, marked, at)
    if @count(at, @counter.read(window, at)) is some(run) {
      if changed.last()?.start == run.start { _ = changed.pop() }
      changed.push(run)
    }
  }

  @seen = marked.end(@rhythm)
  changed
}

fn Auditor.is_counter_at(self, marked: MarkedRun, at: Size) -> Bool {
  claim result == has_counter(@rhythm, @counter, marked, at)

  (bits, size) = (at - marked.start, @rhythm.subframe_bits())
  bits >= 0
    and bits % size == 0
    and (marked.phase + bits / size - @counter.phase).floor_mod(@rhythm.markers.size) == 0
}

// The position of the next subframe with a counter. With no row, that's the first in the run.
fn Auditor.next_counter(self, marked: MarkedRun) -> Size {
  if @row is some(row) { return row.start + row.counters * @rhythm.frame_bits() }
  marked.start
    + (@counter.phase - marked.phase).floor_mod(@rhythm.markers.size) * @rhythm.subframe_bits()
}

// Takes in the counter in the subframe at `at`, and returns the run that it vouches for.
fn Auditor.count(edit self, at: Size, number: Size) -> Run? {
  require at >= @seen, number < @counter.cycle()
  require if @row is some(before) { at == before.start + before.counters * @rhythm.frame_bits() }

  claim @seen == at + @rhythm.subframe_bits()
  claim @framed >= old @framed and @skipped() >= (old self).skipped()
  claim @row is some(now)
    and (result is not none) == (now.counters >= 3)
    and if old @row is some(before)
        and number == (before.first + before.counters) % (1 << @counter.width) {
          now.start == before.start
            and now.first == before.first
            and now.counters == before.counters + 1
        } else {
          now == Row { start: at, first: number, counters: 1 }
        }

  claim if result is none { @last_run == old @last_run } else { @last_run == result }

  // **A run's time comes from the last run and the counter,** and stays as it is while it grows.
  claim if result is some(run) {
    if (old self).is_vouching() {
      old @last_run is some(last) and run == Run { ..last, subframes: run.subframes }
    } else {
      run.tick == runs.tick_by_counter(
        @rhythm,
        old @last_run,
        run.start,
        run.phase,
        run.frame,
        1 << @counter.width,
      )
    }
  }

  var row = Row { start: at, first: number, counters: 1 }
  if @row is some(before) {
    if number == (before.first + before.counters) % @counter.cycle() {
      row = Row { ..before, counters: before.counters + 1 }
    } else {
      @has_seen_miscount = true
    }
  }

  end = at + @rhythm.subframe_bits()
  if row.counters < counters_to_vouch {
    @row = row
    @seen = end
    return none
  }

  var run = if row.counters == counters_to_vouch {
    @empty_run_after(row)
  } else {
    @last_run else panic("a row that vouches has a run")
  }

  // Whole frames may have been lost anywhere in the subframe of the first counter or of the last.
  subframes = (row.counters - 1) * @rhythm.markers.size - 1
  @framed += (subframes - run.subframes) * @rhythm.subframe_bits()
  run.subframes = subframes
  @row = row
  @seen = end
  @last_run = run
  @has_seen_ambiguity = false
  @has_seen_miscount = false
  run
}

// The row's run begins with the subframe after its first counter's, which may be in the next frame.
fn Auditor.empty_run_after(self, row: Row) -> Run {
  start = row.start + @rhythm.subframe_bits()
  phase = (@counter.phase + 1) % @rhythm.markers.size
  frame = (row.first + (@counter.phase + 1) / @rhythm.markers.size) % @counter.cycle()
  tick = runs.tick_by_counter(@rhythm, @last_run, start, phase, frame, @counter.cycle())
  Run {
    start,
    tick,
    phase,
    frame,
    subframes: 0,
    follows_ambiguity: @has_seen_ambiguity,
    follows_miscount: @has_seen_miscount,
  }
}
