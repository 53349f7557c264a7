part of timekeeper

import ../tracker { TrackerV1 }

// Before there were timekeepers, the tracker gave its runs their times, and they were all framed.
pub fn Timekeeper.taking_over_from(tracker: TrackerV1) -> Timekeeper {
  claim result.framed == tracker.framed and result.skipped() == tracker.skipped
  claim result.last_run == tracker.last_run

  Timekeeper {
    rhythm: tracker.rhythm,
    seen: tracker.framed + tracker.skipped,
    framed: tracker.framed,
    last_run: tracker.last_run,
  }
}
