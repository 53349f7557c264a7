// Gives the tracker's runs their times, in a layout with no counter. It frames all of their
// subframes, apart from those that the bench has sent before.
import bytes { Bytes }
import ./rhythm { Rhythm }
import ./runs { MarkedRun, Run }
import ./tracker { Tracker }

part upgrades/timekeeper

pub type Timekeeper {
  pub readonly rhythm: Rhythm,
  pub readonly seen: Size,  // the bits that the tracker has settled
  pub readonly framed: Size,
  pub readonly last_run: Run?,
  pub readonly has_seen_ambiguity: Bool = false,  // from the last run to the tracker's last
}
  claim @framed <= @seen
  claim if @last_run is some(run) { run.exact_end(@rhythm) <= @seen }

pub Timekeeper is Bytes

pub fn Timekeeper.new(rhythm: Rhythm) -> Timekeeper {
  claim result.seen == 0 and result.framed == 0 and result.last_run is none

  Timekeeper { rhythm, seen: 0, framed: 0, last_run: none }
}

pub fn Timekeeper.skipped(self) -> Size { @seen - @framed }

// Whether the last run reaches as far as the tracker has got.
pub fn Timekeeper.is_framing(self) -> Bool { @last_run?.end(@rhythm) == @seen }

// Takes in the runs that the tracker has just found, and returns its own runs that began or grew.
pub fn Timekeeper.receive(edit self, tracker: Tracker, marked: [MarkedRun]) -> List<Run> {
  require every i in 1..marked.size { marked[i - 1].end(@rhythm) < marked[i].start }

  // **Only what the markers vouch for is framed.**
  claim every run in result {
    any each in marked { run.is_end_of(@rhythm, each) }
  }

  claim result.sum(run => run.untimed().bits_from(@rhythm, old @seen)) == @framed - old @framed
  claim @framed >= old @framed and @skipped() >= (old self).skipped()

  var changed = List<Run>()
  for done, each in marked {
    invariant @seen == if done == 0 { old @seen } else { marked[done - 1].end(@rhythm) }
    invariant @seen >= old @seen

    if @follow(each) is some(run) { changed.push(run) }
  }

  @catch_up(tracker)
  changed
}

pub fn Timekeeper.catch_up(edit self, tracker: Tracker) {
  require tracker.settled() >= @seen

  @seen = tracker.settled()
}

// Takes in the part of the tracker's run that's new.
fn Timekeeper.follow(edit self, marked: MarkedRun) -> Run? {
  require marked.end(@rhythm) >= @seen

  claim @seen == marked.end(@rhythm)
  claim if result is some(run) {
    @last_run == run
      and run.is_end_of(@rhythm, marked)
      and @framed == old @framed + run.untimed().bits_from(@rhythm, old @seen)
  } else {
    @last_run == old @last_run and @framed == old @framed
  }

  // **A run's time comes from the last run and the markers,** and stays as it is while it grows.
  claim if old @last_run is some(last) and marked.start <= last.start {
    result is some(run) and run == Run { ..last, subframes: run.subframes }
  } else {
    spec placed = runs.timed_by_markers(@rhythm, old @last_run, marked)
    result?.start == placed?.start and result?.tick == placed?.tick
  }

  if @last_run is some(last) and marked.start <= last.start { return @extend_run(last, marked) }

  if marked.follows_ambiguity { @has_seen_ambiguity = true }
  run = runs.timed_by_markers(@rhythm, @last_run, marked) else {
    @seen = marked.end(@rhythm)
    return none
  }

  @begin_run(run)
}

fn Timekeeper.extend_run(edit self, last: Run, marked: MarkedRun) -> Run {
  require @seen == last.end(@rhythm), @seen <= marked.end(@rhythm)
  require last.is_end_of(@rhythm, MarkedRun {
    ..marked,
    subframes: (@seen - marked.start) / @rhythm.subframe_bits(),
  })

  added = (marked.end(@rhythm) - @seen) / @rhythm.subframe_bits()
  run = Run { ..last, subframes: last.subframes + added }
  @framed += added * @rhythm.subframe_bits()
  @seen = run.end(@rhythm)
  @last_run = run
  run
}

fn Timekeeper.begin_run(edit self, placed: Run) -> Run {
  require placed.start >= @seen

  run = Run { ..placed, follows_ambiguity: replace(edit @has_seen_ambiguity, false) }
  @framed += run.bits(@rhythm)
  @seen = run.end(@rhythm)
  @last_run = run
  run
}
