// What follows the tracker. It decides which of the subframes that the markers vouch for are
// framed, and gives them their times. Which kind a recording has is chosen here, once, when it's
// opened.
import bytes { Bytes }
import ./auditor { Auditor }
import ./counter { Counter }
import ./progress { Progress }
import ./rhythm { Rhythm }
import ./runs { MarkedRun, Run }
import ./timekeeper { Timekeeper }
import ./tracker { Tracker }
import ./window { Window }

pub type Framer = by_markers(Timekeeper) | by_counter(Auditor)

pub Framer is Bytes

pub fn Framer.new(rhythm: Rhythm, counter: Counter?) -> Framer {
  match counter {
    none => :by_markers(Timekeeper(rhythm))
    some(found) => :by_counter(Auditor(rhythm, found))
  }
}

// The counter that numbers its frames.
pub fn Framer.counter(self) -> read Counter? {
  match self {
    :by_markers(_) => none
    :by_counter(auditor) => auditor.counter
  }
}

// Takes in the runs that the tracker has just found in `window`, and returns its own runs that
// began or grew.
pub fn Framer.receive(
  edit self,
  tracker: Tracker,
  marked: [MarkedRun],
  window: Window,
) -> List<Run> {
  match edit self {
    :by_markers(timekeeper) => timekeeper.receive(tracker, marked)
    :by_counter(auditor) => auditor.receive(tracker, marked, window)
  }
}

// Takes in the bits that the tracker has skipped.
pub fn Framer.catch_up(edit self, tracker: Tracker) {
  match edit self {
    :by_markers(timekeeper) => timekeeper.catch_up(tracker)
    :by_counter(auditor) => auditor.catch_up(tracker)
  }
}

pub fn Framer.progress(self, tracker: Tracker) -> Progress {
  match self {
    :by_markers(timekeeper) => Progress.by_markers(tracker, timekeeper)
    :by_counter(auditor) => Progress.by_counter(tracker, auditor)
  }
}
