// Reads the counters in the tracker's runs, and frames just the subframes that they vouch for. Bits
// are settled in order here too, but later than the tracker settles them.
import bytes { Bytes }
import ./counter { Counter }
import ./rhythm { Rhythm }
import ./runs { Run }
import ./tracker { Tracker }
import ./window { Window }

// Two counters that are damaged in the same way are still one up on each other.
const counters_to_vouch = 3

// Counters in a row in one of the tracker's runs, each one up on the last.
data Row {
  start: Size,  // the position of the first one's subframe
  first: Size,  // its number
  counters: Size,
}

pub type Auditor {
  pub readonly rhythm: Rhythm,
  pub readonly counter: Counter,
  pub readonly seen: Size = 0,  // the bits that the tracker has settled
  pub readonly framed: Size = 0,
  pub readonly last_run: Run? = none,
  pub readonly has_seen_ambiguity: Bool = false,  // from the last run to the tracker's last
  pub readonly has_seen_miscount: Bool = false,   // since the last run
  row: Row? = none,                               // that the next counter may add to
}

pub Auditor is Bytes

pub fn Auditor.new(rhythm: Rhythm, counter: Counter) -> Auditor { Auditor { rhythm, counter } }

// Whether the next counter may add to the last run.
pub fn Auditor.can_grow(self) -> Bool { @row is some(row) and row.counters >= counters_to_vouch }

// The position of the first pending bit. Later counters could vouch for the subframes from here on.
pub fn Auditor.settled(self) -> Size {
  row = @row else return @seen
  if row.counters < counters_to_vouch {
    row.start + @rhythm.subframe_bits()
  } else {
    row.start + (row.counters - 1) * @rhythm.frame_bits()
  }
}

// Takes in the runs that the tracker has just found in `window`, and returns its own runs that
// began or grew.
pub fn Auditor.receive(edit self, tracker: Tracker, marked: [Run], window: Window) -> List<Run> {
  var changed = List<Run>()
  for run in marked { changed += @follow(run, window) }
  @catch_up(tracker)
  changed
}

// A row ends with its run of markers, and so do the chances of its pending subframes.
pub fn Auditor.catch_up(edit self, tracker: Tracker) {
  if tracker.mode is not :locked { @skip_to(tracker.settled()) }
}

fn Auditor.skip_to(edit self, position: Size) {
  require position >= @seen

  @row = none
  @seen = position
}

// Reads the counters in the part of the tracker's run that's new.
fn Auditor.follow(edit self, marked: Run, window: Window) -> List<Run> {
  if marked.start > @seen {
    @skip_to(marked.start)
    if marked.follows_ambiguity { @has_seen_ambiguity = true }
  }

  var changed = List<Run>()
  while @next_counter(marked) < marked.end(@rhythm) {
    at = @next_counter(marked)
    if @count(at, @counter.read(window, at)) is some(run) {
      if changed.last()?.start == run.start { _ = changed.pop() }
      changed.push(run)
    }
  }

  @seen = marked.end(@rhythm)
  changed
}

// The position of the next subframe with a counter. With no row, that's the first in the run.
fn Auditor.next_counter(self, marked: Run) -> Size {
  if @row is some(row) { return row.start + row.counters * @rhythm.frame_bits() }
  marked.start
    + (@counter.phase - marked.phase).floor_mod(@rhythm.markers.size) * @rhythm.subframe_bits()
}

// Takes in the counter in the subframe at `at`, and returns the run that it vouches for.
fn Auditor.count(edit self, at: Size, number: Size) -> Run? {
  var row = Row { start: at, first: number, counters: 1 }
  if @row is some(before) {
    if number == (before.first + before.counters) % @counter.cycle() {
      row = Row { ..before, counters: before.counters + 1 }
    } else {
      @has_seen_miscount = true
    }
  }

  @row = row
  @seen = at + @rhythm.subframe_bits()
  if row.counters < counters_to_vouch { return none }

  // Whole frames may have been lost anywhere in the subframe of the first counter or of the last.
  subframes = (row.counters - 1) * @rhythm.markers.size - 1
  var run = if row.counters == counters_to_vouch {
    @empty_run_after(row)
  } else {
    @last_run else panic("a row that vouches has a run")
  }

  @framed += (subframes - run.subframes) * @rhythm.subframe_bits()
  run.subframes = subframes
  @last_run = run
  @has_seen_ambiguity = false
  @has_seen_miscount = false
  run
}

// The row's run begins with the subframe after its first counter's, which may be in the next frame.
fn Auditor.empty_run_after(self, row: Row) -> Run {
  start = row.start + @rhythm.subframe_bits()
  phase = (@counter.phase + 1) % @rhythm.markers.size
  frame = (row.first + (@counter.phase + 1) / @rhythm.markers.size) % @counter.cycle()
  tick = runs.tick_after(@rhythm, @last_run, start, phase, frame, @counter.cycle())
  Run {
    start,
    tick,
    phase,
    frame,
    subframes: 0,
    follows_ambiguity: @has_seen_ambiguity,
    follows_miscount: @has_seen_miscount,
  }
}
