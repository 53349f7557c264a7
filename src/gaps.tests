import sim
import tasks
import ./bench { rig, stream, window_of }
import ./timekeeper { Timekeeper }
import ./tracker { Tracker }

// A recording with a slip in subframe 9, and its two runs.
fn with_a_slip() -> (Progress, List<Run>) {
  var bits = stream(rig, 20, (_, _) => 0), tracker = Tracker(rig), timekeeper = Timekeeper(rig)
  bits.remove_range(9 * 96 + 40, 9 * 96 + 48)
  marked = tracker.receive(window_of(bits))
  runs = timekeeper.receive(tracker, marked)
  (Progress.by_markers(tracker, timekeeper), runs)
}

fn map_of(progress: Progress, runs: [Run]) -> List<Gap> {
  var survey = Survey(progress.rhythm), map = List<Gap>()
  for run in runs { map.push(survey.add(run)) }
  map + survey.finish(progress)
}

fn is_refused(progress: Progress, runs: [Run]) -> Bool {
  _ = tasks.isolated(() => map_of(progress, runs)) catch _ { return true }
  false
}

test "a map is only finished if it was given each of the recording's runs, in order" {
  sim.allow_panics(3)
  (progress, runs) = with_a_slip()
  expect map_of(progress, runs).map(gap => gap.cause) == [:start, :slip(-8), :pending]
  expect is_refused(progress, runs[..1]) and is_refused(progress, runs[1..])
  expect is_refused(progress, runs.reversed())
}
