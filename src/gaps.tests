import sim
import tasks
import ./bench { rig, stream, window_of }
import ./tracker { Tracker }

// A recording with a slip in subframe 9, and its two runs.
fn with_a_slip() -> (Tracker, List<Run>) {
  var bits = stream(rig, 20, (_, _) => 0), tracker = Tracker(rig)
  bits.remove_range(9 * 96 + 40, 9 * 96 + 48)
  runs = tracker.receive(window_of(bits))
  (tracker, runs)
}

fn map_of(tracker: Tracker, runs: [Run]) -> List<Gap> {
  var survey = Survey(tracker.rhythm), map = List<Gap>()
  for run in runs { map.push(survey.add(run)) }
  map + survey.finish(Progress.by_markers(tracker))
}

fn is_refused(tracker: Tracker, runs: [Run]) -> Bool {
  _ = tasks.isolated(() => map_of(tracker, runs)) catch _ { return true }
  false
}

test "a map is only finished if it was given each of the tracker's runs, in order" {
  sim.allow_panics(3)
  (tracker, runs) = with_a_slip()
  expect map_of(tracker, runs).map(gap => gap.cause) == [:start, :slip(-8), :pending]
  expect is_refused(tracker, runs[..1]) and is_refused(tracker, runs[1..])
  expect is_refused(tracker, runs.reversed())
}
