// What's known of a recording's bits at one moment. Every reply about a recording is made from
// this.
import ./auditor { Auditor }
import ./rhythm { Rhythm }
import ./runs { Run }
import ./timekeeper { Timekeeper }
import ./tracker { Tracker }
import ./window { ByteCount }

pub type Progress {
  pub readonly rhythm: Rhythm,
  pub readonly received_bytes: ByteCount,
  pub readonly framed: Size,
  pub readonly skipped: Size,
  pub readonly pending: Size,
  pub readonly last_run: Run?,
  pub readonly can_grow: Bool,            // whether later bits may add to the last run
  pub readonly has_seen_ambiguity: Bool,  // since the last run
  pub readonly has_seen_miscount: Bool,   // likewise
}
  // **Every bit is counted.**
  claim @framed + @skipped + @pending == 8 * @received_bytes
  claim if @last_run is some(run) { run.exact_end(@rhythm) <= @framed + @skipped }

pub fn Progress.by_markers(tracker: Tracker, timekeeper: Timekeeper) -> Progress {
  require timekeeper.seen == tracker.settled()
  claim result.framed == timekeeper.framed and result.skipped == timekeeper.skipped()
  claim result.pending == tracker.pending and result.last_run == timekeeper.last_run

  Progress {
    rhythm: timekeeper.rhythm,
    received_bytes: tracker.received_bytes,
    framed: timekeeper.framed,
    skipped: timekeeper.skipped(),
    pending: tracker.pending,
    last_run: timekeeper.last_run,
    can_grow: tracker.mode is :locked and timekeeper.is_framing(),
    has_seen_ambiguity: timekeeper.has_seen_ambiguity or tracker.has_seen_ambiguity,
    has_seen_miscount: false,
  }
}

pub fn Progress.by_counter(tracker: Tracker, auditor: Auditor) -> Progress {
  require auditor.seen == tracker.settled()
  claim result.framed == auditor.framed and result.skipped == auditor.skipped()
  claim result.received_bytes == tracker.received_bytes and result.last_run == auditor.last_run

  Progress {
    rhythm: auditor.rhythm,
    received_bytes: tracker.received_bytes,
    framed: auditor.framed,
    skipped: auditor.skipped(),
    pending: tracker.pending + auditor.seen - auditor.settled(),
    last_run: auditor.last_run,
    can_grow: auditor.is_vouching(),
    has_seen_ambiguity: auditor.has_seen_ambiguity or tracker.has_seen_ambiguity,
    has_seen_miscount: auditor.has_seen_miscount,
  }
}
