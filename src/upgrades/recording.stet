// This folder has all that deals with recordings that earlier builds saved. They're upgraded as
// they're read, so no other code meets one.
part of state

import ../auditor { Auditor }
import ../timekeeper { Timekeeper }
import ../tracker { TrackerV1 }

// It has an auditor if its layout has a counter. If not, it has a timekeeper only if it was fed by
// a build that had them.
data RecordingV1 {
  layout: Name,
  tracker: TrackerV1,
  auditor: Auditor? = none,
  timekeeper: Timekeeper? = none,
}

pub RecordingV1 is store.Row

pub Recording is store.Row {
  version = 2

  fn upgrade(take old: RecordingV1) -> Recording {
    framer: Framer = match (old.auditor, old.timekeeper) {
      (some(auditor), _) => :by_counter(auditor)
      (none, some(timekeeper)) => :by_markers(timekeeper)
      (none, none) => :by_markers(Timekeeper.taking_over_from(old.tracker))
    }

    Recording { layout: old.layout, tracker: old.tracker.upgraded(), framer }
  }
}
